# Still Owed

A web page that untangles a long email thread, and shows which questions and promises are still
open. It has no server, and the mail stays in your browser. It's written in Stet, whose pages are
experimental, and has been tried only in Chromium.

1. **Paste a thread,** or try the example. It's split into messages, oldest first, and repeated
   quotations are folded. A message that survives only as a quotation is recovered.
2. **Click a sentence,** or drag over any words, to mark a question or a promise. "Review next" goes
   through the likely ones, and `?` lists the keys.
3. **Click whatever answered it,** and say whether that was fully or partly. If the words only ask
   for news of it, choose "Chases".
4. **Press an item's pencil** to say which others it's waiting on, or that it was settled outside the
   thread, such as by phone.
5. **Copy the handover note,** which says who owes what to whom, and for how long. It also says what
   was chased, what's waiting, and what's ready to follow up.

"Add mail" takes more emails, older or newer, and keeps your marks. If marked words turn out to be
someone else's, the mark and its links follow them, in threads that are already saved too. Two marks
that turn out to be on one question become one. "Edit the pasted text" keeps them too, though a date
is corrected, and asks before it loses any.

    stet run --watch    # serves the page, and needs Node 22.15 or later
    stet prove
    stet test           # the page tests need Chromium
    stet release        # writes the site to site/dist

## The rules

The proofs start from a thread that has already been read. **Reading it is only tested,** apart from
the form of a heading: finding the headers, separating and ordering the messages, and deciding which
words are copies. That's tried on hand-written imitations of Gmail, Outlook and Apple Mail, and on
generated conversations in which it's known who typed each word. Those mix mail programs, zones,
footers, links, warnings, trimmed and rewrapped quotations and clocks that are a little out, and are
pasted in any order. Their replies are typed anywhere in a copy, and some begin or end as a cut
sentence or an earlier reply does. Generated lists are also quoted with their signs, links and accents
changed and words blanked, in the same zone or another, beside replies that differ from them by a word
or a number. Other generated pastes have headings of every layout, or emails, names and dates that are
easy to confuse, or are added to and corrected.

| Rule | Proved | Only tested |
|-|-|-|
| A question that's quoted many times counts once, even if it was rewrapped | No word belongs to two items. Marking a traced copy of a marked question is refused. A mark is refused only if some of its words are already marked. A copy always leads to words that were first written in an earlier message: the same word, unless it was found to be reformatted | That each copy is traced, wherever its lines break, and though it was trimmed, added to or reformatted. Which words a reformatted part stands for |
| Replies typed between quoted lines are never folded away | A line of text is folded only if it's quoted and all its words are the same as earlier ones that they're traced to. A sentence with a new word isn't folded from there to its end. The layout has every line, folded or not as was chosen | That a reply's words aren't taken for copies, and that no line is lost while the emails are separated |
| Nor is a reply folded away as a heading | What's kept as a heading has only header lines, or is at most three lines that end in "wrote:". An unquoted one is folded only if the next words are quoted. A message's other lines keep their words, even between two headers | What counts as a header line, that a reply of that form isn't taken for a heading, and that the lines between headers go to the right message |
| Repeated quotations are folded | A quoted line whose words are all traced and unchanged is folded if the next five are such lines too, unless it ends a reply's sentence | That the lines nearer to a reply fold as they should |
| An answer can't precede its question | Every answer begins after its question ends, in the thread's order, and no other link to an item is refused. Earlier words can't become an answer by being quoted later | That the thread's order is right |
| A partial answer leaves it open | A link is kept as full or partial, as it was given. An item is open exactly when it has no full answer, in the thread or outside it. Its wait runs to today, or to the day that it was settled | That the messages' dates are right |
| A day outside the thread counts as a full answer | It's refused exactly when it's after today or before its item's day, and the pencil has a reason to give for just those days. No day that's shown precedes its item, whatever was saved and however the mail changes. Giving or clearing it changes nothing else, in that item or any other. The wait ends on that day, unless the first full answer in the thread has a date that's no later | The wording, which answer a waiting item cites, that a refusal saves none of the pencil's fields, and which day is kept or said to be lost when the mail changes or two marks become one |
| A reminder is no debt, and never precedes what it chases | Every reminder begins after its item ends, and none that does is refused. A copy chases from where it was first written. Chasing adds no item and settles none, and leaves the answers alone unless it takes one's place. No word both answers and chases one item | That its sentence isn't offered for review, how many times an item was chased, and the wording |
| No item waits on itself | There's never a circle, whatever was saved and however the marks or the mail change. A wait between two marked items is refused only if it would close one. Waiting changes no item, so it settles none and restarts no clock. An item is ready exactly when it's open and waits on some others, all of them settled | Which choices the pencil offers, and which links are kept or said to be lost when two marks become one |
| A change does just what was asked | Marking adds one open item, on the selected words' original. Linking, chasing, unlinking, unmarking and editing change only that part of that item, except that unmarking also ends just the waits to and from it. A refused change changes nothing | That each button and key makes the right change |
| The page shows the marks that were made | Whatever marks are saved read back the same from the same thread, with their answers, reminders, waits, terms and days settled outside the thread. The list of threads counts their open items as the note does | The browser's storage, Undo, and finding the words again when the mail has changed or an older version saved them |
| The note says who owes what to whom, and for how long | It has every open item once, under its own two names, with its words, wait, answers, due date and remark, a line if it was chased, and one for each item that it waits on. Where settled items are listed, one that was settled outside the thread has a line for that. Its summary says more than the counts exactly when something is ready or unreviewed. Nothing settled is listed as owed, its counts are right, and the copied text has all of it | Which names are one person, who is taken to owe an item when there's no To line, how dates, deadlines and the lines on chasing, waiting and settling are worded, the order of an entry's lines, which items the summary names, and that the oldest debt comes first |
| The order in which dated emails are pasted or added never changes who wrote what | Nothing | All of it, within the limits below |
| An email and one that it quotes are two messages, and the quoted one comes first | Nothing | All of it, within the limits below |

Two words count as the same though their emphasis, quotation marks or dashes differ, or an address in
angle brackets is attached to one. So a change in such an address may be folded away.

The proofs stop at the values that the views are given. What the page draws from those is only tested.
They say nothing of a call that panics. That a selection lies within its message is checked at run
time.

## Reminders and waiting

Two rules always hold. **No item waits on itself, directly or through others,** settled ones included.
**A reminder is no debt, and never precedes what it chases.** Neither kind of link settles an item or
restarts its clock.

- As with an answer, a copy stands for its original, and one sentence may chase several items and be
  marked in its own right too. A sentence that chases something isn't offered for review.
- For any one item, the same words are an answer or a reminder, and the newer link replaces the older.
- The note has one line for an item's reminders, even once it's settled, such as "Chased twice, last by
  Maya Okafor (22 Feb, message 6)." It counts messages, so two reminders in one message are one.
- An item may wait on any others, earlier or later, open or settled. While it's open it has a line for
  each, in the order that they were written: "Waiting on Q3, which Priya Nair owes.", or from that one's
  first full answer, "No longer waiting on Q3, answered 15 Feb, message 5."
- It's ready to follow up once all such lines say "No longer". Its card and the note's summary say so.
- Unmarking an item ends all waiting on it.
- Two marks that become one keep the links of both, apart from any waiting between the two. A reminder
  that would then precede its item is left out, and so is one link of any circle. The page tells of
  these as of any lost link.

Some smaller decisions:

- The box by a selection lists the open items. "Show settled" lists the others, so that a reminder
  that's noticed after the answer can still be linked. A further answer can be too.
- The pencil's list leaves out any item that would close a circle, and names those below the field.
- If a change to the mail makes the same words both an answer and a reminder for one item, the answer is
  kept, so that no reminder reopens a debt. The page tells of the lost reminder. It also tells of one
  whose words turn out to be a copy of the item itself.
- The link that a circle loses is the one that closes it, taking the waiting items in the order that
  they were written before the change.
- A waiting line on a card leads to the other item's words in the thread.

## Settled outside the thread

An item's pencil has the date "Settled outside the thread on", and its remark can say how. The date
counts as a full answer on that day, and clearing it takes that away. Three rules always hold. **The
cards, the note and the list of threads agree on what's still owed. Settling one item settles no other,
and restarts no clock. Like any answer, the date can't precede its item.**

- The card and the note say "Answered outside the thread (12 Feb).", or "Kept" for a promise, below any
  linked answers and above any reminders.
- An item that waits on it says "No longer waiting on Q3, answered 12 Feb, outside the thread.", and may
  be ready to follow up.
- If it has a full answer in the thread too, both show. The earlier day ends its wait, and is the one
  that waiting items cite. The thread's answer wins a tie, and loses if it has no date.
- A date after today is refused. The pencil says why, and saves none of its fields.
- The date is saved, undone and redone, and goes through "Add mail" and "Edit the pasted text" as a
  linked answer does. Two marks that become one keep the earlier date.

Some smaller decisions:

- A date before the day on the item's original is refused too. That day itself is allowed. An item that
  has no date takes any day up to today.
- If a change to the mail would put the item after its date, the date is lost as a link would be, and
  the page asks first. If that's the earlier of two marks' dates, the other is kept. Otherwise the later
  of the two goes without a word.
- Of several full answers in the thread, the one that's compared with the date is the first, as it's the
  one that would otherwise end the wait.
- Only the pencil compares the date with today. So a saved date still counts if the device's clock is
  put back, though that item's pencil then saves nothing until the date is changed or has come.

## Headings

A heading's sender, date and recipients are read, in emails and quotations alike, though:

- Its Subject runs on for one or two more lines before the next header.
- Other lines of the form "Name: value" stand between its headers.
- One blank line stands between each header and the next, throughout.

Such a heading needs an address in its From line, and a date that can be read. Its extra lines show as
text, since one may be a reply, and they play no part in telling emails apart. A line that reads as a
sentence, such as "Cc: me on it, and I will send it tonight.", is text too. Whatever follows the last
known header is the email's text. Where a heading isn't spaced throughout, a blank line ends it.

## One message or two

An email that's pasted in its own right keeps that text and that time. Words that were typed into a
copy of it belong to the earliest message whose copy has them in that place. But if two emails
each quote it directly, and add the same three words or fewer, each writer keeps their own. What's
added by "Add mail" goes below the line "===== Added mail =====", and is never part of an email above.

Outlook for Mac heads its quotations with a line such as "Date: Monday, 1 February 2027 at 04:00". So **a
Date line that has the weekday in full, "at" before the time, and no zone is read just as if it said
"Sent:".** In what follows it counts as a Sent line.

Two emails are different if one quotes the other, directly or through others, if one person quotes
them with different times, or if one was sent after the other had been quoted. **Where the paste
can't settle it, a quotation is a copy of an email if the sender, the time and the words all fit:**

- The times fit if they're within 26 hours, and a zone and a few minutes could explain the gap.
- The words fit if some were cut, added or both, but none swapped for others. A shared greeting,
  signature or footer isn't enough. If the two show the very same minute, some may be swapped too.
- If several pasted emails fit, it's a copy of the one that has the most of its words.

A cut mark such as "[...]" or "[snip]" is no swap. Nor is a server's warning about outside mail, or an
address in angle brackets that's attached to a link's text. Added words may show in the quoter's
message.

Nor are the four kinds of reformatting that are listed under "Whose sentence it is". **The cost is that
a quotation of an email that wasn't pasted may be taken for a copy of one that differs only in those
ways.** Its changed lines show in the quoter's message. A sentence that's all blanked counts as a cut
mark, and "Is it paid yet?" is still a swap for "Is it paid?". Two emails that are each pasted in their
own right stay two, though only a link differs.

A sentence that has both lost and gained words is a swap. So is another greeting or signature in place
of the sender's, and a new question above a trimmed text that keeps none of the email's own. Other words
that stand just where some were cut are a swap too, unless:

- Only a greeting, signature or footer was cut there.
- Or they're statements, the quotation keeps one of the email's questions, and the layout shows the
  cut. A cut mark after them does. Below the question, so does a mark before them, a cut that runs on
  through the signature, or their being in the paragraph above the cut. At the top, so does their
  being a paragraph above an email that has lost its greeting and begins in mid-paragraph.

## Whose sentence it is

Within a copy of an email, a sentence stays its writer's if it was only reformatted:

- A bullet, an emoji or another sign is changed or dropped. That includes punctuation.
- A web address is rewritten, or broken across lines. One bare name for another, such as "b.example"
  for "a.example", is a swap.
- A character outside ASCII is garbled or replaced, as in "JosÃ©", "Jos?" or "Jose".
- Words are blanked by "[redacted]", "[removed]" or asterisks.

It isn't offered for review again, marking any of it marks the original, and it can't answer a later
question. Its changed lines show in the quoter's message. This rule has two limits:

- **Where an ordinary word or number is swapped for another, even to mend a typo, the statement is all
  the quoter's.** So is any other that has both lost and gained words, since it may be a reply that's
  worded like what was cut. Words in scripts such as Russian and Japanese are ordinary too. A question
  stays a copy if it keeps most of its words, and its first or its last.
- **A reply that differs from a cut sentence only in the four ways above may count as a copy.** Its new
  parts still show.

## What the brief left open

- A question is owed by the first person on the To line, and a promise is owed to them. With no To
  line, it's whoever wrote next, or else last. The pencil on an item changes that, and adds a due
  date or a remark.
- A person goes by the fullest name that can only be theirs. So mail to a desk's bare address is owed by
  that address if several agents use it. A one-word name or a desk's name that's used at two domains is
  two people, such as "Support at hostwell.example". Any other name is one person wherever it's used.
- A wait is in calendar days, from the date on the original to today or to the first full answer, in
  the thread or outside it. Dates are shown as they were written.
- An answer may come later in its question's own message. One sentence may answer several items, and
  be a promise too.
- A message comes after those that it quotes by name, since clocks differ. Dates decide the rest.
  Where they tie, a reply comes after the message that has the words that it quotes.
- A question that's typed out again with no quoting may be a new debt. The page points out that its
  words match, and you decide.
- 3/4/2027 is 3 April, unless its time has AM or PM. That's wrong for Australia, and for Americans with
  a 24-hour clock.

## Limits

- It reads mail as a mail program shows it, with English headers. It doesn't decode raw MIME or
  HTML. If it splits a thread wrongly, "Edit the pasted text" lets you add or correct headers.
- A heading that's unusual in any other way than those under "Headings" ends there, and the rest of it
  shows as text. Then its date may be missing, or its email may run on from the one above. So may one
  that has only a name and a day, unless the paste begins that way. Gmail's conversation view isn't
  read, though its printout is.
- A quoted heading's extra lines count as the quoter's words if the original's heading lacks them. So
  the end of a wrapped Subject may be offered as their question.
- A To line with commas and no addresses or quotes may be split wrongly, as in "Tom, Priya" or "van der
  Berg, Tom".
- An email that's pasted twice with Date lines is two if the words or the times differ, even by a
  server's warning or footer, a rewritten link or a zone.
- Quoted words that have neither a heading nor an original count as the quoter's own. So such a
  question's debt runs the wrong way until the pencil corrects it.
- A reply that's typed into a quotation with nothing to set it apart is found by comparing that with
  the original. If the original wasn't pasted, the reply shows in the recovered message, under the
  wrong name, and can be linked there. If the reply only repeats the original's words, it may be
  taken for a quotation. If it only adds to a sentence that was cut, or changes a few words of a cut
  question, it's shown, but the words that it shares count as copies.
- A statement that was reformatted and also trimmed is the quoter's, even if it's a promise, and one
  that was added to in its middle may be too. If it has also lost its bullet, a reply that's typed right
  above it may make a second email.
- A reply that has the very form of a heading may be read as one, such as "From:" and "To:" lines with
  addresses that are typed into an Outlook copy, or "On 2 Feb 2027 at 10:00 Jo wrote:". Rewording it
  in "Edit the pasted text" settles it.
- An answer that's typed in place of one of the email's sentences, with no sign of the cut, is a
  swap, and makes a second email. Greetings, signatures, footers and warnings are known by the sender's
  name and their usual English wording, so an unusual one counts as part of what the email says. Giving
  the quotation its original's time settles both.
- Outlook heads a printout just as it does a quotation, with a Sent line. One that's pasted right
  below a later email is taken to be quoted by it, unless it repeats part of that email's trail to
  the minute, or the trail has already reached the thread's first email. So printouts may be misread
  if their trails were trimmed or their clocks disagree. Changing "Sent:" to "Date:" on each email's
  own heading settles it. A printout from Outlook for Mac already says "Date:", so there take out the
  "at", shorten the weekday or add a zone.
- Headers that have a Date line, and neither ">" marks nor a line such as "Original Message", begin
  an email in its own right. If a mail program quotes that way, change that "Date:" to "Sent:".
- The list of threads counts the marks as they were last saved. So it counts a question that was
  once marked twice as two, until that thread's marks or mail next change.
- A mark or link that an older version saved may break a rule as the thread is now read. It's left
  out, and the list of debts says how many were, until the marks or mail next change.
- Each change checks every wait for a circle again. With 60 items that each wait on all the later ones,
  which is 1,770 links, a change took about a second in a test in Chromium.
- The keyboard selects a whole sentence. Selecting more or less needs a pointer.
- A list of hundreds of similar lines, each of them changed in a quotation, is slow to read. Pasting 300
  rewritten links took 13 s in a test in Chromium. It's twice the work if the quotation shows another
  time.

## The code

In site/src, `mail/` reads a paste, `rules/` has the rules and their claims, `state/` has the vars,
`views/` draws the page, and `example/` builds the example thread.

It uses Stet's look, icons, avatars, panes, undo, tabs, dialogs, toasts, tooltips, shortcuts, combobox
with its MultiSelect, and floating panel. It leaves out extra/data_table, since each item is a card with its answers inside
it; uploads, since mail is pasted; and menus, since the box by a selection has several buttons to a
row and no button that opens it.
