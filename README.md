# Still Owed

A web page that untangles a long email thread, and shows which questions and promises are still
open. It has no server, and the mail stays in your browser. It's written in Stet, whose pages are
experimental, and has been tried only in Chromium.

1. **Paste a thread,** or try the example. It's split into messages, oldest first, and repeated
   quotations are folded. A message that survives only as a quotation is recovered.
2. **Click a sentence,** or drag over any words, to mark a question or a promise. "Review next" goes
   through the likely ones, and `?` lists the keys.
3. **Click whatever answered it,** and say whether that was fully or partly. If the words only ask
   for news of it, choose "Chases".
4. **Press an item's pencil** to say which others it's waiting on, or that it was settled outside the
   thread, such as by phone.
5. **Copy the handover note,** which says who owes what to whom, and for how long. It also says what
   was chased, what's waiting, and what's ready to follow up.

"Add mail" takes more emails, older or newer, and keeps your marks. If marked words turn out to be
someone else's, the mark and its links follow them, in threads that are already saved too. Two marks
that turn out to be on one question become one. "Edit the pasted text" keeps them too, though a date
is corrected. Both ask before they lose a mark, but see "Limits" for two tabs and for merged links.

    stet run --watch    # serves the page, and needs Node 22.15 or later
    stet prove
    stet test           # the page tests need Chromium
    stet release        # writes the site to site/dist

## The rules

Every rule on this page holds only within the limits at its end. Each rule below says which part of it is
proved. These are **only tested, for every rule:**

- **Reading the paste.** The proofs start from a thread that has already been read. So they don't cover
  separating the emails without losing a line, splitting lines into words, the names and dates, the
  order of the messages, or which words are copies of which.
- **Keeping marks through "Add mail" and "Edit the pasted text".** Whatever is kept obeys the rules. But
  it isn't proved that each mark stays on its own words, that the right marks become one, or that the
  page asks before it loses a mark, a link or a date. The same goes for marks that an older version saved.
- **The page itself:** what it draws, what each button and key does, all that the pencil's "Save" writes,
  today's date, Undo and the browser's storage.

The proofs also say nothing of a step that stops with an internal error. That a selection lies within
its message is checked on every call.

**A question that's quoted many times counts once, even if it was rewrapped.**

- Proved: no word belongs to two items. Words that were recognized as a copy lead to their original in an
  earlier message, and can't be marked again if that's marked. A mark is refused only if some of its words
  are already marked.
- Only tested: that a copy is recognized, though it was rewrapped, trimmed, added to, reformatted or
  gathered with others.

**Replies typed between quoted lines are never folded away.**

- Proved: a line of text is folded only if it's quoted, and every word was matched to the same word in an
  earlier message. From a new word to the end of its sentence, nothing is folded. Every line is laid out,
  in a fold or outside one.
- Only tested: that a reply's words aren't mistaken for copies.

Two words count as the same though their emphasis, quotation marks or dashes differ, or an address in
angle brackets is attached to one. So a change in such an address may be folded away.

**Nor is a reply folded away as a heading.**

- Proved: a heading has only header lines, or is at most three lines that end in "wrote:". An unquoted
  heading is folded only if the next words are quoted. Any other line is kept as text, even between two
  headers.
- Only tested: what counts as a header line, and that a reply that looks like one isn't taken for one.

**Repeated quotations are folded.**

- Proved: a quoted line whose every word was matched to an earlier one is folded if the next five lines
  are such copies too, unless it finishes a reply's sentence.
- Only tested: the lines that are nearer to a reply, and which gathered sentences are left unmatched so
  that they show.

**An answer can't precede its question.**

- Proved: words can be linked as an answer exactly when they come after the question, in the thread's
  order. Earlier words can't become an answer by being quoted later.

**A partial answer leaves it open.**

- Proved: a link stays full or partial, as it was given. An item is open exactly when it has no full
  answer, in the thread or outside it. Its wait runs to today, or to the day that it was settled.

**A day outside the thread counts as a full answer.**

- Proved: the day is refused exactly when it's after today or before the item's own day, and there's a
  reason to show for each refusal. No item is ever settled outside the thread before its own day. Giving
  or clearing the day changes nothing else. The wait ends on that day, unless the thread's first full
  answer is dated that day or earlier.
- Only tested: which answer a waiting item cites.

**A reminder is no debt, and never precedes what it chases.**

- Proved: words can be linked as a reminder exactly when their original comes after the item. Chasing adds
  no item and settles none. No word both answers and chases one item, so a reminder replaces an answer on
  the same words, and leaves the others alone.
- Only tested: that its sentence isn't offered for review, and how many times an item was chased.

**No item waits on itself.**

- Proved: there's never a circle, whatever was saved and however the marks or the mail change. One item is
  stopped from waiting on another only if that would close a circle. Waiting settles nothing and restarts
  no clock. An item is ready exactly when it's open and waits on some others, all of them settled.

**A change does just what was asked.**

- Proved: marking adds one open item, where the selected words were first written. Linking, chasing,
  unlinking, and setting the names, due date or remark change only that part of that item. Unmarking takes
  away the item and any waiting to or from it, and nothing else. A refused change changes nothing.
- A selection may have words from several places, as in a trimmed quotation. Then just its longest stretch
  is marked or linked. That it's the longest isn't proved.

**The page shows the marks that were made.**

- Proved: while the mail is unchanged, marks read back just as they were saved, with all their links and
  details. The list of threads then counts the open ones as the note does.

**The note says who owes what to whom, and for how long.**

- Proved: it has every open item once, under its own two names, and lists nothing settled as owed. An entry
  has the item's words, its wait, its answers' words and its remark. It has a line if the item was chased or
  settled outside the thread, and while it's open, one for each item that it waits on. The counts are right,
  and the copied text has the whole note.
- Only tested: that the due date appears. The dates and message numbers that an entry cites, and who it
  says answered or chased. Who owes an item that has no To line. What the summary calls ready or not yet
  reviewed. The wording and order of the lines, and that the oldest debt comes first.

These rules are only tested:

- **Changing the mail never drops a mark without asking, nor moves it to another question.**
- **A question or promise that's quoted word for word counts once, and stays its writer's.**
- **The order in which dated emails are pasted or added never changes who wrote what.**
- **An email and one that it quotes are two messages, and the quoted one comes first.**

Reading is tested on hand-written imitations of Gmail, Outlook and Apple Mail, and on generated
conversations in which it's known who typed each word. Those are pasted in any order, added to and
corrected. They mix mail programs, zones, clocks that are a little out, headings of every layout, footers,
links and warnings. Their quotations are trimmed, rewrapped and reformatted, with replies typed anywhere.
Some have replies, emails, names and dates that are easy to confuse. Others ask one question about several
domains, gather sentences from several emails, reply below their quotations, quote parts of an email that
wasn't pasted, or have clocks that are up to 26 hours out.

## Reminders and waiting

Two rules always hold. **No item waits on itself, directly or through others,** settled ones included.
**A reminder is no debt, and never precedes what it chases.** Neither kind of link settles an item or
restarts its clock.

- As with an answer, a copy stands for its original, and one sentence may chase several items and be
  marked in its own right too. A sentence that chases something isn't offered for review.
- For any one item, the same words are an answer or a reminder, and the newer link replaces the older.
- The note has one line for an item's reminders, even once it's settled, such as "Chased twice, last by
  Maya Okafor (22 Feb, message 6)." It counts messages, so two reminders in one message are one.
- An item may wait on any others, earlier or later, open or settled. While it's open it has a line for
  each, in the order that they were written: "Waiting on Q3, which Priya Nair owes.", or from that one's
  first full answer, "No longer waiting on Q3, answered 15 Feb, message 5."
- It's ready to follow up once all such lines say "No longer". Its card and the note's summary say so.
- Unmarking an item ends all waiting on it.
- Two marks that become one keep the links of both, apart from any waiting between the two, and one of
  two answers on the same words. A reminder that would then precede its item is left out, and so is one
  link of any circle. The page tells of those last two as of any lost link.

Some smaller decisions:

- The box by a selection lists the open items. "Show settled" lists the others, so that a reminder
  that's noticed after the answer can still be linked. A further answer can be too.
- The pencil's list leaves out any item that would close a circle, and names those below the field.
- If a change to the mail makes the same words both an answer and a reminder for one item, the answer is
  kept, so that no reminder reopens a debt. The page tells of the lost reminder. It also tells of one
  whose words turn out to be a copy of the item itself.
- The link that a circle loses is the one that closes it, taking the waiting items in the order that
  they were written before the change.
- A waiting line on a card leads to the other item's words in the thread.

## Settled outside the thread

An item's pencil has the date "Settled outside the thread on", and its remark can say how. The date
counts as a full answer on that day, and clearing it takes that away. Three rules always hold. **The
cards, the note and the list of threads agree on what's still owed. Settling one item settles no other,
and restarts no clock. Like any answer, the date can't precede its item.**

- The card and the note say "Answered outside the thread (12 Feb).", or "Kept" for a promise, below any
  linked answers and above any reminders.
- An item that waits on it says "No longer waiting on Q3, answered 12 Feb, outside the thread.", and may
  be ready to follow up.
- If it has a full answer in the thread too, both show. The earlier day ends its wait, and is the one
  that waiting items cite. The thread's answer wins a tie, and loses if it has no date.
- A date after today is refused. The pencil says why, and saves none of its fields.
- The date is saved, undone and redone, and goes through "Add mail" and "Edit the pasted text" as a
  linked answer does. Two marks that become one keep the earlier date.

Some smaller decisions:

- A date before the day on the item's original is refused too. That day itself is allowed. An item that
  has no date takes any day up to today.
- If a change to the mail would put the item after its date, the date is lost as a link would be, and
  the page asks first. If that's the earlier of two marks' dates, the other is kept. Otherwise the later
  of the two goes without a word.
- Of several full answers in the thread, the one that's compared with the date is the first, as it's the
  one that would otherwise end the wait.
- Only the pencil compares the date with today. So a saved date still counts if the device's clock is
  put back, though that item's pencil then saves nothing until the date is changed or has come.

## Sentences that are worded alike

When the mail changes, each keeps its own marks and links. The words around them show which is which.
If the words before point to one and the words after to another, those on the sentence's own line decide,
and then those in its paragraph. If the words show no difference, and there are as many such sentences
as before, their order decides. Otherwise the mark counts as lost, and the page asks.

## Headings

A heading's sender, date and recipients are read, in emails and quotations alike, though:

- Its Subject runs on for one or two more lines before the next header.
- Other lines of the form "Name: value" stand between its headers.
- One blank line stands between each header and the next, throughout.

Such a heading needs an address in its From line, and a date that can be read. Its extra lines show as
text, since one may be a reply, and they play no part in telling emails apart. A line that reads as a
sentence, such as "Cc: me on it, and I will send it tonight.", is text too. Whatever follows the last
known header is the email's text. Where a heading isn't spaced throughout, a blank line ends it.

Apple Mail puts its "wrote:" line inside the quotation, and the email that it names may begin by quoting
another. Where that inner quotation has no heading, the layout can't show whose the lines are. Then **a
"wrote:" line that opens a quotation, has ", at " before its time and is above a blank line names the writer
of the lines that have as many ">" as it does.** Any other names the writer of those that have one more.

## One message or two

An email that's pasted in its own right keeps that text and that time. Words that were typed into a
copy of it belong to the earliest message whose copy has them in that place. But if two emails
each quote it directly, and add the same three words or fewer, each writer keeps their own. What's
added by "Add mail" goes below the line "===== Added mail =====", and is never part of an email above.

**If an email wasn't pasted, whatever stands behind ">" under its writer's name is theirs,** though another
quotation lacks it. Its message is put together from all such quotations, in any order of pasting. Two of
them that have one sender, one minute and a sentence in common are of one email.

Outlook for Mac heads its quotations with a line such as "Date: Monday, 1 February 2027 at 04:00". So **a
Date line that has the weekday in full, "at" before the time, and no zone is read just as if it said
"Sent:".** In what follows it counts as a Sent line.

Two emails are different if one quotes the other, directly or through others, if one person quotes
them with different times, or if one was sent after the other had been quoted. **Where the paste
can't settle it, a quotation is a copy of an email if the sender, the time and the words all fit:**

- The times fit if they're within 26 hours, and a zone and a few minutes could explain the gap.
- The words fit if some were cut, added or both, but none swapped for others. A shared greeting,
  signature or footer isn't enough. If the two show the very same minute, some may be swapped too.
- If several pasted emails fit, it's a copy of the one that has the most of its words.

A cut mark such as "[...]" or "[snip]" is no swap. Nor is a server's warning about outside mail, or an
address in angle brackets that's attached to a link's text. Added words may show in the quoter's
message.

Nor are the four kinds of reformatting that are listed under "Whose sentence it is". **The cost is that
a quotation of an email that wasn't pasted may be taken for a copy of one that differs only in those
ways.** Its changed lines show in the quoter's message. A sentence that's all blanked counts as a cut
mark, and "Is it paid yet?" is still a swap for "Is it paid?". Two emails that are each pasted in their
own right stay two, though only a link differs.

A sentence that has both lost and gained words is a swap. So is another greeting or signature in place
of the sender's, and a new question above a trimmed text that keeps none of the email's own. Other words
that stand just where some were cut are a swap too, unless:

- Only a greeting, signature or footer was cut there.
- Or they're statements, the quotation keeps one of the email's questions, and the layout shows the
  cut. A cut mark after them does. Below the question, so does a mark before them, a cut that runs on
  through the signature, or their being in the paragraph above the cut. At the top, so does their
  being a paragraph above an email that has lost its greeting and begins in mid-paragraph.

## Whose sentence it is

**A question or promise behind ">" that's word for word in an earlier email is a copy,** though the
quotation draws on several emails, changes their order or is rewrapped. It could also be a reply that was
typed in the same words. So where it doesn't line up with the email that's quoted, it's shown in gray, and
isn't folded unless it's a question of four words or more on lines of its own.

Within a copy of an email, a sentence stays its writer's if it was only reformatted:

- A bullet, an emoji or another sign is changed or dropped. That includes punctuation.
- A web address is rewritten, or broken across lines. One bare name for another, such as "b.example"
  for "a.example", is a swap.
- A character outside ASCII is garbled or replaced, as in "JosÃ©", "Jos?" or "Jose".
- Words are blanked by "[redacted]", "[removed]" or asterisks.

It isn't offered for review again, marking any of it marks the original, and it can't answer a later
question. Its changed lines show in the quoter's message. This rule has two limits:

- **Where an ordinary word or number is swapped for another, even to mend a typo, the statement is all
  the quoter's.** So is any other that has both lost and gained words, since it may be a reply that's
  worded like what was cut. Words in scripts such as Russian and Japanese are ordinary too. A question
  stays a copy if it keeps most of its words, and its first or its last.
- **A reply that differs from a cut sentence only in the four ways above may count as a copy.** Its new
  parts still show.

## What the brief left open

- A question is owed by the first person on the To line, and a promise is owed to them. With no To
  line, it's whoever wrote next, or else last. The pencil on an item changes that, and adds a due
  date or a remark.
- A person goes by the fullest name that can only be theirs. So mail to a desk's bare address is owed by
  that address if several agents use it. A one-word name or a desk's name that's used at two domains is
  two people, such as "Support at hostwell.example". Any other name is one person wherever it's used.
- A wait is in calendar days, from the date on the original to today or to the first full answer, in
  the thread or outside it. Dates are shown as they were written.
- An answer may come later in its question's own message. One sentence may answer several items, and
  be a promise too.
- A message comes after those that it quotes by name, since clocks differ. Dates decide the rest.
  Where they tie, a reply comes after the message that has the words that it quotes.
- If an email has words behind ">" that no earlier email has, it comes after the first that has them as its
  own, provided that one is dated at most 26 hours later and doesn't itself quote this one.
- A question that's typed out again with no quoting may be a new debt. The page points out that its
  words match, and you decide.
- 3/4/2027 is 3 April, unless its time has AM or PM. That's wrong for Australia, and for Americans with
  a 24-hour clock.

## Limits

Where a way around one changes the mail, do that in "Edit the pasted text".

### Reading

- It reads mail as a mail program shows it, with English headers. It doesn't decode raw MIME or
  HTML. If it splits a thread wrongly, "Edit the pasted text" lets you add or correct headers.
- A heading that's unusual in any other way than those under "Headings" ends there, and the rest of it
  shows as text. Then its date may be missing, or its email may run on from the one above. So may one
  that has only a name and a day, unless the paste begins that way. Gmail's conversation view isn't
  read, though its printout is.
- A quoted heading's extra lines count as the quoter's words if the original's heading lacks them. So
  the end of a wrapped Subject may be offered as their question.
- A To line with commas and no addresses or quotes may be split wrongly, as in "Tom, Priya" or "van der
  Berg, Tom".
- An email that's pasted twice with Date lines is two if the words or the times differ, even by a
  server's warning or footer, a rewritten link or a zone.
- Quoted words that have neither a heading nor an original count as the quoter's own. So such a
  question's debt runs the wrong way until the pencil corrects it.
- A reply that's typed into a quotation with nothing to set it apart is found by comparing that with
  the original. If the original wasn't pasted, the reply shows in the recovered message, under the
  wrong name, and can be linked there. If the reply only repeats the original's words, it may be
  taken for a quotation. If it only adds to a sentence that was cut, or changes a few words of a cut
  question, it's shown, but the words that it shares count as copies.
- A statement that was reformatted and also trimmed is the quoter's, even if it's a promise, and one
  that was added to in its middle may be too. If it has also lost its bullet, a reply that's typed right
  above it may make a second email.
- A reply that has the very form of a heading may be read as one, such as "From:" and "To:" lines with
  addresses that are typed into an Outlook copy, or "On 2 Feb 2027 at 10:00 Jo wrote:". Rewording it
  in "Edit the pasted text" settles it.
- An answer that's typed in place of one of the email's sentences, with no sign of the cut, is a
  swap, and makes a second email. Greetings, signatures, footers and warnings are known by the sender's
  name and their usual English wording, so an unusual one counts as part of what the email says. Giving
  the quotation its original's time settles both.
- Outlook heads a printout just as it does a quotation, with a Sent line. One that's pasted right
  below a later email is taken to be quoted by it, unless it repeats part of that email's trail to
  the minute, or the trail has already reached the thread's first email. So printouts may be misread
  if their trails were trimmed or their clocks disagree. Changing "Sent:" to "Date:" on each email's
  own heading settles it. A printout from Outlook for Mac already says "Date:", so there take out the
  "at", shorten the weekday or add a zone.
- Headers that have a Date line, and neither ">" marks nor a line such as "Original Message", begin
  an email in its own right. If a mail program quotes that way, change that "Date:" to "Sent:".
- Details in an email's text, such as "From: OldReg Ltd" above a "To:" line and a date or an address, start a
  new email, unless you reword the "From:".
- A From line whose address is wrapped onto the next line isn't read, so its email runs on from the one
  above until you join the two lines.
- A date such as "2027-02-01T09:00:00Z" isn't read, nor is a zone such as "IST", so write "1 Feb 2027 09:00
  +0530".
- A no-break space between Outlook's "From:" and a name with no address makes the quotation a second email,
  until you type an ordinary space there.
- A quoted time such as "16.00" or "16:00:00 Greenwich Mean Time" becomes part of its writer's name
  throughout the note, until you change it to "16:00".
- Two emails that have one sender, one minute and the same words are one though their To lines differ, so
  change one's time by a minute to keep both debts.
- A quotation's To line doesn't tell it from a pasted email that said the same to someone else, so add the
  email that it really quotes.
- An answer that quotes nothing and is dated before its question, as it may be from another zone, can't be
  linked or moved, so give both Date lines their zones.
- The page doesn't warn that a reply which was typed into an Outlook copy may be under the wrong name, so add
  the original with the copy's own time, or correct the names in the pencil.
- If the original wasn't pasted, the tail of a quoted line that has lost its ">" may be the quoter's, until
  you put the ">" back.
- An answer that's only an address in angle brackets right against the question, or that's given by deleting
  the other choices, is folded away, so open the fold to see it, and settle the item by its pencil.
- So is an answer that's given only by emphasis, as in "One / \*Two\*", with the same way around it.
- A sentence may be cut in two at an abbreviation such as "no.", or where a short line comes before a capital,
  so drag over the whole of it.

### Alike, gathered and trimmed sentences

- **Alike sentences.** An edit that puts a new line in a marked one's place, with the same question in it,
  passes for a correction, and the mark stays there. An edit that takes out one of several in a single
  paragraph may ask about its neighbor's mark too, so mark that again afterward. A quotation of just
  the question, with none of the words around it, leads to the first that's worded so, so mark it in the
  original. Opening a saved thread never asks, and a mark that was saved by one of the first versions goes to the
  nearest such sentence.
- **Gathered sentences.** Only those that the page would offer for review are looked for, so mark any other
  promise in its writer's own email. They have to be word for word and behind ">". A new question or promise
  that's typed behind ">" in an earlier one's very words counts as a copy too, so take off its ">". If a
  quotation's heading fits no pasted email's time, or it fits only by a zone and there are new words too, it may
  be another email, whose questions are offered again. Giving it its original's time settles that. So is one
  offered again that's gathered under the heading of an email that wasn't pasted, until you add that email.
- **Apple Mail.** Where the rule under "Headings" guesses wrongly, a reply and the words that it quotes
  change hands. Giving each quotation a "wrote:" line with one ">" fewer than its text settles it.
- **An email that wasn't pasted.** A reply that was typed behind ">" in any quotation of it shows under its
  writer's name, and so does a server's warning. Words that only a second forward or Outlook copy has, with no
  ">", are that quoter's. Quotations with no sentence in common may be two messages, and so may those that show
  different times, which can offer a question twice. Two questions that stand in the same place in two
  quotations, and differ by a word or only in the line above, count as one. Adding the original settles all of
  these.
- **A clock that's behind.** The order doesn't change if the writer's email is dated more than 26 hours
  later, if either has no date, or for a greeting, a footer, a reformatted sentence or a few words beside a
  longer quotation. It changes wrongly if a later email happens to say what was typed behind ">", or quoted from an
  email that wasn't pasted. Correct the date in the first case, and take off the ">" or add that email in the
  second.

### Marks and names

- An open pencil's "Save" erases what another tab has since saved for that item, such as the day that it was
  settled, so keep a thread in one tab.
- "Go ahead" on a loss erases any mail and marks that another tab saved while the page was asking, and Undo
  brings them back.
- If two marks become one, and the same words answered one fully and the other partly, only the earlier
  mark's link is kept and nothing is asked, so check that item and link it again.
- Two marks that become one keep the earlier mark's due date without a word, even if the other was sooner, and
  the pencil changes it.
- An item that's dated ahead of your own day can't be settled outside the thread until that day comes, and
  adding such an original asks to lose an earlier date, so write its Date line in your own zone.
- One address under several names, such as "Tom Becker" and "Thomas Becker", is several people, until you
  spell them alike in the pasted text or choose one in the pencil.
- A name that was chosen in the pencil doesn't follow a fuller spelling in added mail, so choose it again.
- The newest item's number is used again once it's unmarked, so a note that was already handed over may mean
  another item by it, unless you mark the new one first.
- The list of threads counts the marks as they were last saved. So it counts a question that was
  once marked twice as two, until that thread's marks or mail next change.
- A mark or link that an older version saved may break a rule as the thread is now read. It's left
  out, and the list of debts says how many were, until the marks or mail next change.
- The keyboard selects a whole sentence. Selecting more or less needs a pointer.

### Speed

- Each change checks every wait for a circle again. With 60 items that each wait on all the later ones,
  which is 1,770 links, a change took about a second in a test in Chromium.
- A list of hundreds of similar lines, each of them changed in a quotation, is slow to read. Pasting 300
  rewritten links took 13 s in a test in Chromium. It's twice the work if the quotation shows another
  time.
- A long trail that was wrapped without repeating its ">" marks can freeze the page, for 71 s with 300 lines
  of a log through 19 replies, so cut the log from the quotations before you paste.
- An edit to an email that has one marked question 300 times over, with no other words, takes several seconds.

## The code

In site/src, `mail/` reads a paste, `rules/` has the rules and their claims, `state/` has the vars,
`views/` draws the page, and `example/` builds the example thread.

It uses Stet's look, icons, avatars, panes, undo, tabs, dialogs, toasts, tooltips, shortcuts, combobox
with its MultiSelect, and floating panel. It leaves out extra/data_table, since each item is a card with its answers inside
it; uploads, since mail is pasted; and menus, since the box by a selection has several buttons to a
row and no button that opens it.
