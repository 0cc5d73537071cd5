# Still Owed

Still Owed is a web page for a support agent who takes over a long email thread. It splits the thread
into messages, oldest first, and folds away the repeated quotations. You mark the questions and promises
and link them to their answers, and it writes a handover note that says who owes what to whom, and for
how long. It has no server, and the mail stays in your browser.

It's written in Stet, whose pages are experimental, and has been tried only in Chromium. To start it, run
this with Node 22.15 or later, and open the address that it prints.

    stet run --watch

## An example

Paste this thread, and press "Untangle it".

```
From: Maya Okafor <maya@tern.example>
Date: 1 Feb 2027 09:00
To: Tom Becker <tom@hostwell.example>
Subject: Transfer

Is the domain still locked? Can you refund the second charge?

From: Tom Becker <tom@hostwell.example>
Date: 3 Feb 2027 10:00
To: Maya Okafor <maya@tern.example>
Subject: Re: Transfer

On 1 Feb 2027 09:00, Maya Okafor wrote:
> Is the domain still locked?
No, it was unlocked yesterday.
> Can you refund the second charge?
I will ask billing today.
```

1. In Maya's message, click "Is the domain still locked?" and press "Question". It becomes Q1.
2. Click "Can you refund the second charge?" and press "Question". It becomes Q2.
3. In Tom's message, click "No, it was unlocked yesterday." and press "Fully" beside Q1.
4. Click "I will ask billing today." and press "Partly" beside Q2.
5. Click that sentence again, and press "Promise". It becomes P3.
6. Open "Handover", and press "Copy".

On 1 March 2027, that gives this note. On another day, its date and the open waits will differ.

```
Handover: Transfer
As of 1 Mar 2027, after 2 messages: 2 still owed, 1 settled.

Tom Becker owes Maya Okafor
- Q2 “Can you refund the second charge?”
  Asked 1 Feb, message 1; open 28 days.
  Partly answered by Tom Becker (3 Feb, message 2): “I will ask billing today.”
- P3 “I will ask billing today.”
  Promised 3 Feb, message 2; open 26 days.

Settled
- Q1 “Is the domain still locked?”
  Asked 1 Feb, message 1; answered after 2 days.
  Answered by Tom Becker (3 Feb, message 2): “No, it was unlocked yesterday.”
```

A marked question or promise is called an *item*. You can also drag over any words to mark them. "Review
next" goes through the likely sentences, and `?` lists the keys. If some words only ask for news of an
item, choose "Chases" to link them as a *reminder*. An item's pencil says which others it's waiting on,
or that it was settled outside the thread, such as by phone. "Add mail" takes more emails, older or newer,
and "Edit the pasted text" corrects them. "Try it on an example" opens a thread of twenty emails.

## What is proved, and what is only tested

These rules are proved, for a thread that has already been read:

- **A question counts once, if its copies were recognized.** Those lead to their original in an earlier
  message, and no word belongs to two items. A mark is refused only if some of its words are already marked.
- **Only what was taken for a copy is folded away.** A line of text is folded only if it's quoted, and each
  of its words was matched to the same word in an earlier message.
- **Nothing answers or chases an item before it's written.** Words can be linked exactly when their
  original comes after the item in the thread's order, so quoting them later doesn't help. A day outside
  the thread is refused exactly when it's before the item's own day or after today, and there's a reason to
  show.
- **A partial answer leaves an item open.** It's open exactly when it has no full answer, in the thread or
  outside it. A reminder is no debt and settles nothing, and waiting settles nothing and restarts no clock.
- **No item waits on itself,** directly or through others, settled or not, whatever was saved and however
  the marks or the mail change. One is stopped from waiting on another only if that would close a circle.
- **A change does just what was asked,** and one that's refused changes nothing.
- **Marks read back just as they were saved,** with all their links and details, while the mail is
  unchanged. The list of threads then counts the open ones as the note does.
- **The note has every open item once,** under its own two names, and lists nothing settled as owed. Its
  counts are right, and the copied text has all of it.

These things are only tested:

- **Reading the paste.** That covers separating the emails without losing a line, their words, names, dates
  and order, and what counts as a heading. It also covers recognizing each copy, and not mistaking a reply
  for a copy or a heading.
- **Keeping marks when the mail changes,** or when an older version saved them. What's kept obeys the rules
  above. It isn't proved that each mark stays on its own words, that the right marks become one, or that the
  page asks before it loses a mark, a link or a date.
- **The page itself.** That covers what it draws, each button and key, all that the pencil's "Save" writes,
  today's date, Undo and the browser's storage.
- **Each of the other rules below,** apart from the sentences that begin "It's proved".

The proofs say nothing of a step that stops with an internal error. That a selection lies within its
message is checked on every call. Every rule holds only within the [limits](#limits).

## The other rules

### Marks and answers

- It's proved that marking adds one open item, where the selected words were first written, and that
  unmarking takes away that item and any waiting to or from it, and nothing else.
- It's proved that linking, chasing, unlinking, and setting the names, due date, remark or day outside the
  thread change only that part of that item, and that a link stays full or partial, as it was given.
- A selection may have words from several places, as in a trimmed quotation. Then just its longest stretch
  is marked or linked.
- An answer may come later in its question's own message. One sentence may answer or chase several items,
  and be marked in its own right too.
- The box by a selection lists the open items. "Show settled" lists the others, so that a further answer,
  or a reminder that's noticed after the answer, can still be linked.
- A question that's typed out again with no quoting may be a new debt. The page points out that its words
  match, and you decide.

### Who owes what, and for how long

- A question is owed by the first person on the To line, and a promise is owed to them. With no To line,
  it's whoever wrote next, or else last. The pencil changes that, and adds a due date or a remark.
- A person goes by the fullest name that can only be theirs. So mail to a desk's bare address is owed by
  that address if several agents use it. A one-word name or a desk's name that's used at two domains is two
  people, such as "Support at hostwell.example". Any other name is one person wherever it's used.
- A wait is in calendar days, from the date on the original. It's proved that it runs to today, or to the
  day that the item was settled. Dates are shown as they were written.
- The cards, the note and the list of threads agree on what's still owed. The note has the oldest debt
  first, and gives any due date.
- It's proved that an entry in the note has the item's words, its wait, its answers' words and its remark,
  a line if it was chased or settled outside the thread, and while it's open, a line for each item that it
  waits on. The lines' wording and order, the dates, message numbers and people that they cite, and what the
  summary calls ready or not yet reviewed are only tested.

### Reminders and waiting

- For any one item, the same words are an answer or a reminder, and the newer link replaces the older. It's
  proved that no word is both, and that a reminder leaves the item's other answers alone.
- A reminder restarts no clock, and its sentence isn't offered for review.
- The note has one line for an item's reminders, even once it's settled, such as "Chased twice, last by
  Maya Okafor (22 Feb, message 6)." It counts messages, so two reminders in one message are one.
- An item may wait on any others, earlier or later, open or settled. The pencil's list leaves out any that
  would close a circle, and names those below the field.
- An item's waiting lines are in the order that the others were written. Each says "Waiting on Q3, which
  Priya Nair owes.", or from that one's first full answer, "No longer waiting on Q3, answered 15 Feb,
  message 5." On a card, the line leads to the other item's words in the thread.
- It's proved that an item is ready to follow up exactly when it's open and waits on some others, all of
  them settled. Its card and the note's summary say so.

### Settled outside the thread

- The pencil has the date "Settled outside the thread on", and its remark can say how. The date counts as a
  full answer on that day, and clearing it takes that away. It settles no other item, and restarts no clock.
  It's saved, undone and redone as a linked answer is.
- The day on the item's original is allowed, and an item that has no date takes any day up to today. It's
  proved that no item is ever settled outside the thread before its own day. If the pencil refuses a date,
  it says why, and saves none of its fields.
- The card and the note say "Answered outside the thread (12 Feb).", or "Kept" for a promise, below any
  linked answers and above any reminders. An item that waits on it says "No longer waiting on Q3, answered
  12 Feb, outside the thread.", and may be ready to follow up.
- If the item has full answers in the thread too, all of them show, and the first is compared with the date.
  It's proved that the wait ends on the date, unless that answer is dated that day or earlier. So the answer
  wins a tie, and loses if it has no date. Waiting items cite whichever ended the wait.
- Only the pencil compares the date with today. So a saved date still counts if the device's clock is put
  back, though that item's pencil then saves nothing until the date is changed or has come.

### Adding and correcting mail

- **Changing the mail never drops a mark without asking, nor moves it to another question.** "Add mail" and
  "Edit the pasted text" keep the marks, links and days outside the thread, though a date is corrected.
  See the limits for two tabs, and for the links of two marks that become one.
- What's added goes below the line "===== Added mail =====", and is never part of an email above.
- If marked words turn out to be someone else's, the mark and its links follow them, in threads that are
  already saved too.
- Sentences that are worded alike each keep their own marks and links, and the words around them show which
  is which. If the words before point to one and the words after to another, those on the sentence's own
  line decide, and then those in its paragraph. If the words show no difference, and there are as many such
  sentences as before, their order decides. Otherwise the mark counts as lost.
- Two marks that turn out to be on one question become one. That keeps the links of both, apart from any
  waiting between the two, and one of two answers on the same words. Of two days outside the thread it keeps
  the earlier, and the later goes without a word.
- A link that would break a rule after the change counts as lost, so the page asks first:
  - A reminder is lost if it would precede its item, or its words turn out to be a copy of the item. It's
    also lost if the same words become an answer to that item, so that no reminder reopens a debt.
  - A day outside the thread is lost if the item would come after it. If that's the earlier of two marks'
    days, the other is kept.
  - A circle loses the link that closes it, taking the waiting items in the order that they were written
    before the change.

### Folding

- **Repeated quotations are folded, but a reply that's typed between quoted lines never is,** even if it
  looks like a heading.
- It's proved that every line is laid out, in a fold or outside one, and that nothing is folded from a new
  word to the end of its sentence.
- It's proved that a quoted line whose every word was matched is folded if the next five lines are such
  copies too, unless it finishes a reply's sentence. Lines that are nearer to a reply may show.
- It's proved that a heading has only header lines, or is at most three lines that end in "wrote:", that any
  other line is kept as text, even between two headers, and that an unquoted heading is folded only if the
  next words are quoted.
- Two words count as the same though their emphasis, quotation marks or dashes differ, or an address in
  angle brackets is attached to one. So a change in such an address may be folded away.

### Whose sentence it is

**A question or promise behind ">" that's word for word in an earlier email is a copy, and stays its
writer's.** That holds though the quotation is rewrapped, trimmed or added to, changes the order, or
*gathers* sentences from several emails. It could also be a reply that was typed in the same words. So where
it doesn't line up with the email that's quoted, it's shown in gray, and isn't folded unless it's a question
of four words or more on lines of its own.

Within a copy of an email, a sentence also stays its writer's if it was only *reformatted*, in these ways:

- A bullet, an emoji or another sign is changed or dropped. That includes punctuation.
- A web address is rewritten, or broken across lines. One bare name for another, such as "b.example" for
  "a.example", is a swap.
- A character outside ASCII is garbled or replaced, as in "JosÃ©", "Jos?" or "Jose".
- Words are blanked by "[redacted]", "[removed]" or asterisks.

Such a sentence isn't offered for review again, marking any of it marks the original, and it can't answer a
later question. Its changed lines show in the quoter's message.

Where an ordinary word or number is swapped for another, even to mend a typo, the statement is all the
quoter's. So is any other that has both lost and gained words, since it may be a reply that's worded like
what was cut. Words in scripts such as Russian and Japanese are ordinary too. A question stays a copy if it
keeps most of its words, and its first or its last.

An email that's pasted in its own right keeps that text and that time. Words that were typed into a copy of
it belong to the earliest message whose copy has them in that place. But if two emails each quote it
directly, and add the same three words or fewer, each writer keeps their own.

An email that survives only as a quotation is recovered. **Whatever stands behind ">" under its writer's
name is theirs,** though another quotation lacks it. Its message is put together from all such quotations,
in any order of pasting. Two of them that have one sender, one minute and a sentence in common are of one
email.

### The order of messages

- The order in which dated emails are pasted or added never changes who wrote what.
- A message comes after those that it quotes by name, since clocks differ.
- If an email has words behind ">" that no earlier email has, it comes after the first that has them as its
  own, provided that one is dated at most 26 hours later and doesn't itself quote this one.
- Dates decide the rest. Where they tie, a reply comes after the message that has the words that it quotes.

### One message or two

Two emails are different if one quotes the other, directly or through others, if one person quotes them with
different times, or if one was sent after the other had been quoted. Two that are each pasted in their own
right stay two, though only a link differs. **Where the paste can't settle it, a quotation is a copy of an
email if the sender, the time and the words all fit:**

- The times fit if they're within 26 hours, and a zone and a few minutes could explain the gap.
- The words fit if some were cut, added or both, but none swapped for others. A shared greeting, signature
  or footer isn't enough. If the two show the very same minute, some may be swapped too. Added words may
  show in the quoter's message.
- If several pasted emails fit, it's a copy of the one that has the most of its words.

A cut mark such as "[...]" or "[snip]" is no swap, and a sentence that's all blanked counts as a cut mark.
Nor is a server's warning about outside mail a swap, or an address in angle brackets that's attached to a
link's text. Nor is reformatting, though "Is it paid yet?" is still a swap for "Is it paid?".

A sentence that has both lost and gained words is a swap. So is another greeting or signature in place of
the sender's, and a new question above a trimmed text that keeps none of the email's own. Other words that
stand just where some were cut are a swap too, except in two cases:

- Only a greeting, signature or footer was cut there.
- They're statements, the quotation keeps one of the email's questions, and the layout shows the cut. A cut
  mark after them does. Below the question, so does a mark before them, a cut that runs on through the
  signature, or their being in the paragraph above the cut. At the top, so does their being a paragraph
  above an email that has lost its greeting and begins in mid-paragraph.

### Headings and dates

A heading's sender, date and recipients are read, in emails and quotations alike, even in these cases:

- Its Subject runs on for one or two more lines before the next header.
- Other lines of the form "Name: value" stand between its headers.
- One blank line stands between each header and the next, throughout.

Such a heading needs an address in its From line, and a date that can be read. Its extra lines show as text,
since one may be a reply, and they play no part in telling emails apart. A line that reads as a sentence,
such as "Cc: me on it, and I will send it tonight.", is text too. Whatever follows the last known header is
the email's text. Where a heading isn't spaced throughout, a blank line ends it.

Apple Mail puts its "wrote:" line inside the quotation, and the email that it names may begin by quoting
another. Where that inner quotation has no heading, the layout can't show whose the lines are. Then a
"wrote:" line that opens a quotation, has ", at " before its time and is above a blank line names the writer
of the lines that have as many ">" as it does. Any other names the writer of those that have one more.

Outlook for Mac heads its quotations with a line such as "Date: Monday, 1 February 2027 at 04:00". So a Date
line that has the weekday in full, "at" before the time, and no zone counts as a Sent line, here and below.

The date 3/4/2027 is 3 April, unless its time has AM or PM. That's wrong for Australia, and for Americans
with a 24-hour clock.

## Limits

The subjects that you're likeliest to meet come first. Where a way around a limit changes the mail, do that
in "Edit the pasted text".

### What can be pasted

- The page reads mail as a mail program shows it, with English headers. It doesn't decode raw MIME or HTML.
  Gmail's conversation view isn't read, though its printout is. If a thread is split wrongly, add or correct
  its headers.
- Quoted words that have neither a heading nor an original count as the quoter's own. So such a question's
  debt runs the wrong way until the pencil corrects it.

### Marks and names

- A sentence may be cut in two at an abbreviation such as "no.", or where a short line comes before a
  capital, so drag over the whole of it. That needs a pointer, since the keyboard selects a whole sentence.
- One address under several names, such as "Tom Becker" and "Thomas Becker", is several people, until you
  spell them alike in the pasted text or choose one in the pencil.
- A name that was chosen in the pencil doesn't follow a fuller spelling in added mail, so choose it again.
- A To line with commas and no addresses or quotes may be split wrongly, as in "Tom, Priya" or "van der
  Berg, Tom".
- The newest item's number is used again once it's unmarked, so a note that was already handed over may mean
  another item by it, unless you mark the new one first.

### Replies that are typed into a quotation

- A reply with nothing to set it apart is found by comparing the quotation with its original. If the
  original wasn't pasted, a reply that was typed behind ">" in any quotation of it, or into an Outlook copy,
  shows in the recovered message, under the wrong name, and can be linked there. The page doesn't warn of
  this. Add the original with the copy's own time, or correct the names in the pencil.
- A reply that only repeats the original's words may be taken for a quotation. A new question or promise
  that's typed behind ">" in an earlier one's very words counts as a copy, so take off its ">".
- A reply that only adds to a sentence that was cut, or changes a few words of a cut question, is shown, but
  the words that it shares count as copies. One that differs from a cut sentence only as reformatting would
  may count as a copy too, though its new parts still show.
- An answer that's typed in place of one of the email's sentences, with no sign of the cut, is a swap, and
  makes a second email. Giving the quotation its original's time settles that.
- An answer is folded away if it's only an address in angle brackets right against the question, is given by
  deleting the other choices, or is given only by emphasis, as in "One / \*Two\*". Open the fold to see it,
  and settle the item by its pencil.
- A reply that has the very form of a heading may be read as one, such as "From:" and "To:" lines with
  addresses that are typed into an Outlook copy, or "On 2 Feb 2027 at 10:00 Jo wrote:". Rewording it settles
  that.

### Dates and order

- An answer that quotes nothing and is dated before its question, as it may be from another zone, can't be
  linked or moved, so give both Date lines their zones.
- Quoted words that no heading accounts for don't change the order if their writer's email is dated more
  than 26 hours later, or if either has no date. Nor does a greeting, a footer, a reformatted sentence or a
  few words beside a longer quotation. Correct the date in those cases.
- The order changes wrongly if a later email happens to say what was typed behind ">", or what was quoted
  from an email that wasn't pasted. Take off the ">", or add that email.
- An item that's dated ahead of your own day can't be settled outside the thread until that day comes, and
  adding such an original asks to lose an earlier date, so write its Date line in your own zone.
- A date such as "2027-02-01T09:00:00Z" isn't read, nor is a zone such as "IST", so write "1 Feb 2027 09:00
  +0530".
- A quoted time such as "16.00" or "16:00:00 Greenwich Mean Time" becomes part of its writer's name
  throughout the note, until you change it to "16:00".

### An email that wasn't pasted

Adding the original settles the first three of these.

- A server's warning that stands behind ">" in any quotation of it shows under its writer's name. Words that
  only a second forward or Outlook copy has, with no ">", are that quoter's.
- Quotations with no sentence in common may be two messages, and so may those that show different times,
  which can offer a question twice. A sentence that's gathered under its heading is offered again too.
- Two questions that stand in the same place in two quotations, and differ by a word or only in the line
  above, count as one.
- A quotation of it may be taken for a copy of another email that differs only as reformatting would. Its
  changed lines show in the quoter's message.
- The tail of a quoted line that has lost its ">" may be the quoter's, until you put the ">" back.

### One email that's read as two, or two as one

- An email that's pasted twice with Date lines is two if the words or the times differ, even by a server's
  warning or footer, a rewritten link or a zone.
- Greetings, signatures, footers and warnings are known by the sender's name and their usual English
  wording. So an unusual one counts as part of what the email says, and may make a quotation a second email.
  Giving the quotation its original's time settles that.
- Outlook heads a printout just as it does a quotation, with a Sent line. One that's pasted right below a
  later email is taken to be quoted by it, unless it repeats part of that email's trail to the minute, or
  the trail has already reached the thread's first email. So printouts may be misread if their trails were
  trimmed or their clocks disagree. Changing "Sent:" to "Date:" on each email's own heading settles it. A
  printout from Outlook for Mac already says "Date:", so there take out the "at", shorten the weekday or add
  a zone.
- Two emails that have one sender, one minute and the same words are one though their To lines differ, so
  change one's time by a minute to keep both debts.
- A quotation's To line doesn't tell it from a pasted email that said the same to someone else, so add the
  email that it really quotes.

### Unusual headings

- A heading that's unusual in any other way than those under "Headings and dates" ends there, and the rest
  of it shows as text. Then its date may be missing, or its email may run on from the one above. So may one
  that has only a name and a day, unless the paste begins that way.
- A From line whose address is wrapped onto the next line isn't read, so its email runs on from the one
  above until you join the two lines.
- Headers that have a Date line, and neither ">" marks nor a line such as "Original Message", begin an email
  in its own right. If a mail program quotes that way, change that "Date:" to "Sent:".
- Details in an email's text, such as "From: OldReg Ltd" above a "To:" line and a date or an address, start
  a new email, unless you reword the "From:".
- A quoted heading's extra lines count as the quoter's words if the original's heading lacks them. So the
  end of a wrapped Subject may be offered as their question.
- Where the rule for Apple Mail's "wrote:" line guesses wrongly, a reply and the words that it quotes change
  hands. Giving each quotation a "wrote:" line with one ">" fewer than its text settles it.
- A no-break space between Outlook's "From:" and a name with no address makes the quotation a second email,
  until you type an ordinary space there.

### Gathered, reformatted and alike sentences

- A gathered sentence has to be word for word and behind ">". Only those that the page would offer for
  review are looked for, so mark any other promise in its writer's own email.
- If a gathering's heading fits no pasted email's time, or it fits only by a zone and there are new words
  too, it may be another email, whose questions are offered again. Giving it its original's time settles that.
- A statement that was reformatted and also trimmed is the quoter's, even if it's a promise, and one that
  was added to in its middle may be too. If it has also lost its bullet, a reply that's typed right above it
  may make a second email.
- If an email asks one question several times, a quotation of just the question, with none of the words
  around it, leads to the first that's worded so. Mark it in the original.

### Changing the mail, two tabs and older threads

- An open pencil's "Save" erases what another tab has since saved for that item, such as the day that it was
  settled, so keep a thread in one tab.
- "Go ahead" on a loss erases any mail and marks that another tab saved while the page was asking, and Undo
  brings them back.
- If two marks become one, and the same words answered one fully and the other partly, only the earlier
  mark's link is kept and nothing is asked, so check that item and link it again.
- Two marks that become one keep the earlier mark's due date without a word, even if the other was sooner,
  and the pencil changes it.
- An edit that puts a new line in a marked one's place, with the same question in it, passes for a
  correction, and the mark stays there.
- An edit that takes out one of several alike sentences in a single paragraph may ask about its neighbor's
  mark too, so mark that again afterward.
- Opening a saved thread never asks. A mark that one of the first versions saved goes to the nearest
  sentence that's worded like it.
- A mark or link that an older version saved may break a rule as the thread is now read. It's left out, and
  the list of debts says how many were, until the marks or mail next change.
- The list of threads counts the marks as they were last saved. So it counts a question that was once marked
  twice as two, until that thread's marks or mail next change.

### Speed

- A long trail that was wrapped without repeating its ">" marks can freeze the page, for 71 s with 300 lines
  of a log through 19 replies, so cut the log from the quotations before you paste.
- A list of hundreds of similar lines, each of them changed in a quotation, is slow to read. Pasting 300
  rewritten links took 13 s in a test in Chromium. It's twice the work if the quotation shows another time.
- Each change checks every wait for a circle again. With 60 items that each wait on all the later ones,
  which is 1,770 links, a change took about a second in a test in Chromium.
- An edit to an email that has one marked question 300 times over, with no other words, takes several seconds.

## The code

    stet test           # the page tests need Chromium
    stet prove
    stet release        # writes the site to site/dist

In site/src, `mail/` reads a paste, `rules/` has the rules and their claims, `state/` has the vars, `views/`
draws the page, and `example/` builds the thread of twenty emails.

### How a paste is read

`read_thread` in mail/tracing.stet takes these steps, and letters.stet runs the first six.

1. lines.stet counts each line's ">" marks, and headings.stet finds the headings.
2. appearances.stet finds each place where an email appears, whether it's pasted or quoted.
3. quoting.stet works out which appearance quotes which.
4. originals.stet decides which appearances are of one email. copies.stet judges whether their words fit,
   once restoring.stet has undone any reformatting.
5. order.stet puts the emails in order.
6. bodies.stet gives each email its lines, and piecing.stet puts together one that wasn't pasted.
7. splitting.stet turns those lines into words, and sentences.stet says where their sentences begin.
8. tracing.stet traces each quotation to an earlier message. align.stet lines up their words,
   reformatting.stet finds the reformatted sentences, and replies.stet finds replies that were passed on.
9. gathered.stet looks for gathered questions and promises among what's left.

Only the paste and the marks are saved, so a thread is read again each time that it's opened. In `rules/`,
saved.stet has what's saved, anchor.stet finds a mark's words again, and placing.stet puts the marks back.
correction.stet carries them over when the mail changes.

### Where a rule's tests are

The helpers that tests share are all in `testing/`. Build a paste with email_builders.tests, check how it's
read with readings.tests, and drive the page with visits.tests. The files that end in `_thread.tests` have
ready-made emails, and saved_marks.tests has marks as older versions saved them.

| Subject | Its .tests files |
|-|-|
| Marks and answers | rules/ledger, rules/marking, views/picker |
| Who owes what | rules/note, mail/people, views/owed, views/terms, views/handover |
| Reminders and waiting | chasing_and_waiting |
| Settled outside the thread | settling_outside |
| Adding and correcting mail | rules/correction, rules/alike, rules/saved, mail/adding, views/more_mail |
| Folding | rules/folding, rules/layout |
| Whose sentence it is | In mail/: tracing, typing, gathering, reformatting, reformatted_lists, lost_emails |
| The order of messages | mail/order, mail/letters |
| One message or two | In mail/: originals, copies, letters, trimming, lookalikes |
| Headings and dates | In mail/: headings, header_layouts, wrote_lines, dates |
| Whole threads | In mail/: real_mail, conversations, inboxes |
| The example above | readme |

Reading is tested on hand-written imitations of Gmail, Outlook and Apple Mail, and on generated
conversations in which it's known who typed each word. Those are pasted in any order, added to and
corrected. They mix mail programs, zones, clocks that are up to 26 hours out, headings of every layout,
footers, links and warnings. Their quotations are trimmed, rewrapped, reformatted and gathered, with replies
typed anywhere. Some have replies, emails, names, dates and questions that are easy to confuse, or quote
parts of an email that wasn't pasted.

### Stet's parts

The page uses Stet's look, icons, avatars, panes, undo, tabs, dialogs, toasts, tooltips, shortcuts, combobox
with its MultiSelect, and floating panel. It leaves out extra/data_table, since each item is a card with its
answers inside it; uploads, since mail is pasted; and menus, since the box by a selection has several
buttons to a row and no button that opens it.
