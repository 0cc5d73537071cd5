# Reviews

## 8 January 2027, at d7b1f86

I tried about 75 hand-written pastes in many mail programs' forms, and marked, settled, added mail,
edited, undid and reloaded in Chromium, with two tabs and on a phone's screen too. Settling outside the
thread kept to its rules in one tab. Full storage is reported. 30,000 random pastes were read, marked
and corrected with no panic. Pasting 60 emails with full trails (2 MB) and marking two took about 6 s.

There are four bugs, each seen in Chromium. Today is 1 March 2027 throughout.

### Bug 1. "Add mail" and "Edit the pasted text" drop an open debt without asking

Paste this, mark both questions, and link "Yes, since Monday." fully to Q1. The note says "1 still
owed, 1 settled", and Tom owes Q2, on tern.shop.

```
From: Tom Becker <tom@hostwell.example>
Date: 3 Feb 2027 10:00
To: Maya Okafor <maya@tern.example>
Subject: Re: Transfer

On 1 Feb 2027 09:00, Maya Okafor wrote:
> We are moving tern.example. Is it unlocked?
Yes, since Monday.
> We are also moving tern.shop. Is it unlocked?
```

Then add Maya's own email by "Add mail":

```
From: Maya Okafor <maya@tern.example>
Date: 1 Feb 2027 09:00
To: Tom Becker <tom@hostwell.example>
Subject: Transfer

Hi Tom,

Thanks for your call this morning.

We are moving tern.example. Is it unlocked?
We are also moving tern.shop. Is it unlocked?
```

**Right:** Q2 is still owed. README.md says that both ways of changing the mail keep the marks, and
that the page asks before it loses any.

**Seen:** Q2 is gone, and nothing is asked. The page says "No new messages." and "Everything that
you've marked is settled." The note and the list of threads say "0 still owed". The only sign is that
the sentence is offered for review again.

- If only the question on tern.shop was marked, its mark moves to the one on tern.example.
- Or paste Maya's email alone, mark both, settle Q1 outside the thread on 12 February, and take out her
  first two paragraphs by "Edit the pasted text". Q2 goes in the same way. Undo brings it back.

### Bug 2. Sentences that are gathered into one quotation count twice, and the debt runs backward

Paste this, and mark the sentences that are offered.

```
From: Tom Becker <tom@hostwell.example>
Date: 1 Feb 2027 09:00
To: Maya Okafor <maya@tern.example>
Subject: Transfer

I will refund the second charge this week.

From: Tom Becker <tom@hostwell.example>
Date: 3 Feb 2027 09:00
To: Maya Okafor <maya@tern.example>
Subject: Transfer

I will send you the auth code tomorrow morning.

From: Maya Okafor <maya@tern.example>
Date: 8 Feb 2027 09:00
To: Tom Becker <tom@hostwell.example>
Subject: Transfer

You said:

> I will refund the second charge this week.
> I will send you the auth code tomorrow morning.

Neither has happened.
```

**Right:** two promises, both Tom's. SPEC.md traces quoted copies to their originals, and counts a
question once "even if its lines were rewrapped". These are word for word, and their originals are in
the paste, so README.md's limit on words with no original doesn't apply.

**Seen:** three are offered. The note says "3 still owed", and under "Maya Okafor owes Tom Becker" has
P3 “I will refund the second charge this week.”

- Questions do the same once they're rewrapped. Let Maya ask "Will our email keep working during the
  move?" on 1 February and "Can you refund the second charge on my card?" on the 3rd. If Tom quotes each
  on its own line, there are two. If he quotes them as below, there are three, and Maya owes Tom her own
  first question.

  ```
  > Will our email keep working during the move? Can you refund the
  > second charge on my card?
  ```

- So does a quotation of one email in another order, even under its right "wrote:" line. Tom's two
  promises, quoted last first, make one of them Maya's too. "Is it paid?" is offered twice if it was
  written above "Is the domain still locked?" and is quoted below it.

### Bug 3. Of two emails that ask different people the same thing in one minute, one vanishes

```
From: Priya Nair <priya@northgate.example>
Date: 5 Feb 2027 11:00
To: Maya Okafor <maya@tern.example>
Subject: Transfer

Can you approve the transfer?

From: Priya Nair <priya@northgate.example>
Date: 5 Feb 2027 11:00
To: Tom Becker <tom@hostwell.example>
Subject: Transfer

Can you approve the transfer?
```

**Right:** two messages, so that Maya and Tom each owe Priya an answer. Each was pasted in its own
right, and their To lines differ. A registrar's desk may well send such a pair.

**Seen:** one message, to Maya, with no warning. Tom appears nowhere, and his debt can't be marked.
Pasted in the other order, only Tom owes it. The times 11:00:05 and 11:00:48 give one message too, and
11:00 and 11:01 give two.

### Bug 4. An open pencil erases a date that another tab has saved

Open one thread in two tabs, with an open item Q2. Press its pencil in the first. In the second, settle
Q2 outside the thread on 12 February. The first tab's figures now count it as settled. There, type the
remark "Urgent." and press "Save".

**Right:** Q2 has the remark and stays settled, or the page warns. Nobody cleared the date.

**Seen:** the date is gone, with no warning, and the note has Q2 as "open 28 days".

### For the owner to decide

Each of these may be deliberate, and I saw each. I left out those that you've already ruled on.

1. **Should details in an email's text be able to start a new email?** Priya writes "The transfer order
   is:", then the lines "From: OldReg Ltd", "To: Northgate" and "Date: 3 Feb 2027 14:00", then "I will
   submit it tomorrow." The note says "OldReg Ltd owes Northgate". Two addresses after "From:" and "To:"
   split an email too.
2. **Should the page warn that it can't tell who typed a reply?** If Tom types "I will do that today."
   into an Outlook copy of Maya's email, and hers wasn't pasted, the promise is hers. It's hers too if he
   types it in place of one of her sentences and the times differ by a zone, and then her question is
   offered twice.
3. **Should a quotation's To line count?** Priya's email to Maya at 11:00 is pasted, and Tom quotes the
   same words, sent to him at 11:05. They're one message, and only Maya owes the answer.
4. **Should one address be one person?** Mail to "Tom Becker", "Thomas Becker" and the bare address, all
   tom@hostwell.example, gives three debtors.
5. **Should the agent be able to reorder messages?** With no zones and no quotation, an answer at 11:30
   in New York comes before its question at 16:00 in London, and so can't be linked to it.
6. **Should these replies show?** An answer that's only an address in angle brackets, typed right against
   the question, is folded away. So is one given by deleting all but one of the listed choices.
7. **Should an item that's dated ahead of the reader be able to be settled?** One sent on 2 March at
   08:00 +1300 refuses 1 March as too early, and 2 March as after today. And if it was settled on the day
   that a quotation showed, adding its original from such a zone loses the date, though the page asks.
8. **Which due date should two marks keep when they become one?** Of 20 March and an overdue 10 February,
   the earlier mark's 20 March was kept, and nothing was said.
9. **Should a sentence run on past an abbreviation or a short wrapped line?** "Can you refund invoice no.
   4471?" is offered as "4471?". A question is also cut in two where a short line comes before a capital,
   and both halves may be offered. Dragging mends either.
10. **Should a wrapped From line be read?** If its address is on the next line, the quoted email runs on
    from the one above, and its question is owed the wrong way.
