# Reviews

## 8 January 2027, at d7b1f86

I tried about 75 hand-written pastes in many mail programs' forms, and marked, settled, added mail,
edited, undid and reloaded in Chromium, with two tabs and on a phone's screen too. Settling outside the
thread kept to its rules in one tab. Full storage is reported. 30,000 random pastes were read, marked
and corrected with no panic. Pasting 60 emails with full trails (2 MB) and marking two took about 6 s.

There are four bugs, each seen in Chromium. Today is 1 March 2027 throughout.

### Bug 1. "Add mail" and "Edit the pasted text" drop an open debt without asking

Paste this, mark both questions, and link "Yes, since Monday." fully to Q1. The note says "1 still
owed, 1 settled", and Tom owes Q2, on tern.shop.

```
From: Tom Becker <tom@hostwell.example>
Date: 3 Feb 2027 10:00
To: Maya Okafor <maya@tern.example>
Subject: Re: Transfer

On 1 Feb 2027 09:00, Maya Okafor wrote:
> We are moving tern.example. Is it unlocked?
Yes, since Monday.
> We are also moving tern.shop. Is it unlocked?
```

Then add Maya's own email by "Add mail":

```
From: Maya Okafor <maya@tern.example>
Date: 1 Feb 2027 09:00
To: Tom Becker <tom@hostwell.example>
Subject: Transfer

Hi Tom,

Thanks for your call this morning.

We are moving tern.example. Is it unlocked?
We are also moving tern.shop. Is it unlocked?
```

**Right:** Q2 is still owed. README.md says that both ways of changing the mail keep the marks, and
that the page asks before it loses any.

**Seen:** Q2 is gone, and nothing is asked. The page says "No new messages." and "Everything that
you've marked is settled." The note and the list of threads say "0 still owed". The only sign is that
the sentence is offered for review again.

- If only the question on tern.shop was marked, its mark moves to the one on tern.example.
- Or paste Maya's email alone, mark both, settle Q1 outside the thread on 12 February, and take out her
  first two paragraphs by "Edit the pasted text". Q2 goes in the same way. Undo brings it back.

### Bug 2. Sentences that are gathered into one quotation count twice, and the debt runs backward

Paste this, and mark the sentences that are offered.

```
From: Tom Becker <tom@hostwell.example>
Date: 1 Feb 2027 09:00
To: Maya Okafor <maya@tern.example>
Subject: Transfer

I will refund the second charge this week.

From: Tom Becker <tom@hostwell.example>
Date: 3 Feb 2027 09:00
To: Maya Okafor <maya@tern.example>
Subject: Transfer

I will send you the auth code tomorrow morning.

From: Maya Okafor <maya@tern.example>
Date: 8 Feb 2027 09:00
To: Tom Becker <tom@hostwell.example>
Subject: Transfer

You said:

> I will refund the second charge this week.
> I will send you the auth code tomorrow morning.

Neither has happened.
```

**Right:** two promises, both Tom's. SPEC.md traces quoted copies to their originals, and counts a
question once "even if its lines were rewrapped". These are word for word, and their originals are in
the paste, so README.md's limit on words with no original doesn't apply.

**Seen:** three are offered. The note says "3 still owed", and under "Maya Okafor owes Tom Becker" has
P3 “I will refund the second charge this week.”

- Questions do the same once they're rewrapped. Let Maya ask "Will our email keep working during the
  move?" on 1 February and "Can you refund the second charge on my card?" on the 3rd. If Tom quotes each
  on its own line, there are two. If he quotes them as below, there are three, and Maya owes Tom her own
  first question.

  ```
  > Will our email keep working during the move? Can you refund the
  > second charge on my card?
  ```

- So does a quotation of one email in another order, even under its right "wrote:" line. Tom's two
  promises, quoted last first, make one of them Maya's too. "Is it paid?" is offered twice if it was
  written above "Is the domain still locked?" and is quoted below it.

### Bug 3. Of two emails that ask different people the same thing in one minute, one vanishes

```
From: Priya Nair <priya@northgate.example>
Date: 5 Feb 2027 11:00
To: Maya Okafor <maya@tern.example>
Subject: Transfer

Can you approve the transfer?

From: Priya Nair <priya@northgate.example>
Date: 5 Feb 2027 11:00
To: Tom Becker <tom@hostwell.example>
Subject: Transfer

Can you approve the transfer?
```

**Right:** two messages, so that Maya and Tom each owe Priya an answer. Each was pasted in its own
right, and their To lines differ. A registrar's desk may well send such a pair.

**Seen:** one message, to Maya, with no warning. Tom appears nowhere, and his debt can't be marked.
Pasted in the other order, only Tom owes it. The times 11:00:05 and 11:00:48 give one message too, and
11:00 and 11:01 give two.

### Bug 4. An open pencil erases a date that another tab has saved

Open one thread in two tabs, with an open item Q2. Press its pencil in the first. In the second, settle
Q2 outside the thread on 12 February. The first tab's figures now count it as settled. There, type the
remark "Urgent." and press "Save".

**Right:** Q2 has the remark and stays settled, or the page warns. Nobody cleared the date.

**Seen:** the date is gone, with no warning, and the note has Q2 as "open 28 days".

### For the owner to decide

Each of these may be deliberate, and I saw each. I left out those that you've already ruled on.

1. **Should details in an email's text be able to start a new email?** Priya writes "The transfer order
   is:", then the lines "From: OldReg Ltd", "To: Northgate" and "Date: 3 Feb 2027 14:00", then "I will
   submit it tomorrow." The note says "OldReg Ltd owes Northgate". Two addresses after "From:" and "To:"
   split an email too.
2. **Should the page warn that it can't tell who typed a reply?** If Tom types "I will do that today."
   into an Outlook copy of Maya's email, and hers wasn't pasted, the promise is hers. It's hers too if he
   types it in place of one of her sentences and the times differ by a zone, and then her question is
   offered twice.
3. **Should a quotation's To line count?** Priya's email to Maya at 11:00 is pasted, and Tom quotes the
   same words, sent to him at 11:05. They're one message, and only Maya owes the answer.
4. **Should one address be one person?** Mail to "Tom Becker", "Thomas Becker" and the bare address, all
   tom@hostwell.example, gives three debtors.
5. **Should the agent be able to reorder messages?** With no zones and no quotation, an answer at 11:30
   in New York comes before its question at 16:00 in London, and so can't be linked to it.
6. **Should these replies show?** An answer that's only an address in angle brackets, typed right against
   the question, is folded away. So is one given by deleting all but one of the listed choices.
7. **Should an item that's dated ahead of the reader be able to be settled?** One sent on 2 March at
   08:00 +1300 refuses 1 March as too early, and 2 March as after today. And if it was settled on the day
   that a quotation showed, adding its original from such a zone loses the date, though the page asks.
8. **Which due date should two marks keep when they become one?** Of 20 March and an overdue 10 February,
   the earlier mark's 20 March was kept, and nothing was said.
9. **Should a sentence run on past an abbreviation or a short wrapped line?** "Can you refund invoice no.
   4471?" is offered as "4471?". A question is also cut in two where a short line comes before a capital,
   and both halves may be offered. Dragging mends either.
10. **Should a wrapped From line be read?** If its address is on the next line, the quoted email runs on
    from the one above, and its question is owed the wrong way.

## 8 January 2027, a second look, at db54afa

I looked where the review above didn't, in the released page in Chromium: emails that survive only as
quotations, one mail program's quoting inside another's, 60 forms of date and recipient, and 3,200
generated threads in which some emails weren't pasted. I also tried Back and a second tab while the page
was asking, double clicks, drags, keys in dialogs, half-typed dates and a reload during a save. Zone
files, logs, tables and Japanese through 20 emails were each read in under 2 s, but for question 11.
Nothing panicked.

There are six more bugs. The numbers carry on from above, and today is 1 March 2027 again.

### Bug 5. When Apple Mail quotes a reply that was typed below its question, the promise changes hands

Tom answered below Maya's question, and she replied from an iPhone. Paste this, and mark both sentences
that are offered.

```
From: Maya Okafor <maya@tern.example>
Date: 8 Feb 2027 09:00
To: Tom Becker <tom@hostwell.example>
Subject: Re: Transfer

It has not arrived.

> On 3 Feb 2027, at 09:00, Tom Becker <tom@hostwell.example> wrote:
>
> On 1 Feb 2027 09:00, Maya Okafor <maya@tern.example> wrote:
>> Can you refund the second charge?
>
> I will refund it on Friday.
```

**Right:** three messages, and Tom owes Maya both, his promise for 26 days. The headings and the ">"
marks say who wrote each line, and README.md says that a message that survives only as a quotation is
recovered. It's read rightly if Tom's "wrote:" line has no ">", as in Gmail, or if he begins "Hi Maya,".

**Seen:** two messages, and Tom's is missing. The note has his promise under "Maya Okafor owes Tom
Becker", as "Promised 8 Feb, message 2; open 21 days.", and her question under "Someone owes Maya Okafor".

- Pasting Maya's first email too leaves the promise hers.
- If Tom's quotation has no "wrote:" line, his message has her question in place of his promise. With her
  first email pasted, the question is then offered twice.

### Bug 6. A trimmed forward takes an email's other questions from their writer

Paste this, and mark the three questions. The note rightly says that Tom owes Maya all three.

```
From: Tom Becker <tom@hostwell.example>
Date: 3 Feb 2027 09:00
To: Maya Okafor <maya@tern.example>
Subject: Re: Transfer

I am looking into these.

On 1 Feb 2027 09:00, Maya Okafor <maya@tern.example> wrote:
> Is the domain still locked?
> Can you refund the second charge?
> Will our email keep working?
```

Then add this by "Add mail". Tom passed on just the question that's for the registrar.

```
From: Tom Becker <tom@hostwell.example>
Date: 4 Feb 2027 09:00
To: Priya Nair <priya@northgate.example>
Subject: Fwd: Transfer

One for you.

---------- Forwarded message ---------
From: Maya Okafor <maya@tern.example>
Date: 1 Feb 2027 09:00
To: Tom Becker <tom@hostwell.example>
Subject: Transfer

Is the domain still locked?
```

**Right:** Tom still owes all three, from 1 February. They stand behind ">" under Maya's name, and the
forward only cuts words. README.md lets added words show in the quoter's message, but nobody added any.

**Seen:** nothing is asked, and Q2 and Q3 move to "Maya Okafor owes Tom Becker", as "Asked 3 Feb, message
2; open 26 days."

- It's the same if both are pasted at once, or if the trimmed copy is Outlook's.
- Two ">" quotations that overlap do it too. If Tom quotes her first two questions and Priya her last
  two, the third is Priya's.

### Bug 7. A question counts twice if it's quoted with no heading by someone whose clock is behind

```
From: Maya Okafor <maya@tern.example>
Date: 1 Feb 2027 16:00
To: Tom Becker <tom@hostwell.example>
Subject: Transfer

Can you refund the second charge?

From: Tom Becker <tom@hostwell.example>
Date: 1 Feb 2027 11:30
To: Maya Okafor <maya@tern.example>
Subject: Re: Transfer

> Can you refund the second charge?

Yes, it is refunded.
```

**Right:** one question, Maya's. SPEC.md counts a quoted question once, and its original is in the paste,
word for word. README.md says that dates decide the order here, but not that a quotation may then count
again. Unlike question 5 above, the paste shows which came first.

**Seen:** it's offered twice. With both marked, the note says "2 still owed", and Maya owes Tom her own
question. His answer can't be linked to her original. A clock that's two minutes slow does the same:
16:00 +0000 and 15:58 +0000.

### Bug 8. "Go ahead" erases mail and marks that another tab has saved

Open a thread with two marked questions in two tabs. In the first, take Q1's words out by "Edit the pasted
text" and press "Save", so that it asks "Lose 1 mark or link?". In the second, add an email and mark its
question as Q3. Then press "Go ahead" in the first.

**Right:** only Q1 is lost, or the page asks again.

**Seen:** the added email and Q3 are gone from both tabs, with no warning. Undo in the first tab brings
them back. This is like bug 4, but needs no pencil.

### Bug 9. When two marks become one, a full answer can be lost without asking

Paste bug 7's first email and this, whose quoted date is read as 2 January.

```
From: Tom Becker <tom@hostwell.example>
Date: 3 Feb 2027 09:00
To: Maya Okafor <maya@tern.example>
Subject: Re: Transfer

On 2/1/27 16:00, Maya Okafor wrote:
> Can you refund the second charge?

It is refunded.
```

Mark both copies of the question. Link "It is refunded." partly to Q1, and then fully to Q2. Correct
"2/1/27" to "1 Feb 2027" by "Edit the pasted text".

**Right:** the question is settled, or the page asks. README.md says that two marks that become one keep
the links of both, and that the newer link on the same words replaces the older.

**Seen:** nothing is asked, and only the partial link is left. The note goes from "1 still owed, 1
settled" to "1 still owed, 0 settled". Linked fully to Q1 and then partly to Q2, it says "0 still owed".

### Bug 10. Part of a quoted time becomes part of a person's name, throughout the note

Paste bug 7's first email and this, and mark the question.

```
From: Tom Becker <tom@hostwell.example>
Date: 3 Feb 2027 09:00
To: Maya Okafor <maya@tern.example>
Subject: Re: Transfer

Billing has it.

> On 1 Feb 2027, at 16.00, Maya Okafor <maya@tern.example> wrote:
>
> Can you refund the second charge?
```

**Right:** "Tom Becker owes Maya Okafor", as both emails' own headers spell her. Danish and Finnish
settings write a time with a dot.

**Seen:** "Tom Becker owes Maya Okafor 16.00", and she has that name on her own email too. With "at
16:00:00 Greenwich Mean Time," she's "Greenwich Mean Time, Maya Okafor".

### For the owner to decide

As above, I saw each, and left out those that you've ruled on.

11. **Should a long, badly wrapped trail be quicker to read?** Maya's email has 300 lines of a mail log.
    Each of 19 replies quotes it all, and wraps at 76 columns without repeating the ">" marks. The last
    email alone (68 KB) froze the page for 71 s, and for 35 s when it was opened again. With 100 lines it
    took 6 s, and with the marks repeated, about 1 s.
12. **Whose is the tail of a quoted line that has lost its ">"?** If the original wasn't pasted, "> Before
    we move anything else over to you this month, could you tell me" is Maya's, and the next line, "whether
    the second charge will be refunded?", is offered as Tom's question.
13. **Should a name that was chosen in the pencil follow the thread's spelling?** Give Q2 to "Tom", and add
    mail that spells him "Tom Becker". His other debts move to the full name, and the note has two debtors.
14. **Should a number be used again?** Unmark the newest item, Q2, and mark another question. That's now
    Q2, though a note that was already handed over means the old one.
15. **Should an answer that's given by emphasis show?** Maya offers "One / Two", and Tom's copy says "One /
    \*Two\*". It's folded away. README.md says that emphasis doesn't count, but not that this is the cost.
16. **Should these headers be read?** "Date: 2027-02-01T09:00:00Z" gives no date, and so no wait. "18:00:00
    IST" is put after its answer at "9:30:00 AM EST". And if Outlook's "From:" has a no-break space after it
    and a name with no address, its quotation is a second email, whose question is offered again.
