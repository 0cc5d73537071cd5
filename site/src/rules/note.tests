import ../mail/tracing { read_thread }
import ../testing/email_builders { february, zoned_email }
import ./item { Terms }
import ./marking { chase, link, mark, settle_outside }
import ./passage { Passage }
import ./waiting { Wait }

const emails = read_thread(
  zoned_email("Maya", "Tom", 1, "Is it locked? Is it paid?")
    + zoned_email("Tom", "Maya", 3, "Half is paid. Which card, please? I will check.")
    + zoned_email("Tom", "Maya", 6, "It is unlocked.")
    + zoned_email("Tom", "Maya", 8, "Yes, still unlocked.")
)

fn sentence(message: Size, number: Size) -> Passage {
  Passage { message, start: 3 * number, end: 3 * number + 3 }
}

test "the note says who owes what to whom, and for how long" {
  var ledger = Ledger()
  locked = mark(edit ledger, emails, :question, sentence(0, 0))
  paid = mark(edit ledger, emails, :question, sentence(0, 1))
  _ = mark(edit ledger, emails, :question, sentence(1, 1))
  check = mark(edit ledger, emails, :promise, sentence(1, 2))
  link(edit ledger, emails, locked, sentence(3, 0), :fully)
  link(edit ledger, emails, locked, sentence(2, 0), :fully)
  link(edit ledger, emails, paid, sentence(1, 0), :partly)
  ledger.set_terms(check, Terms {
    owed_by: "Tom",
    owed_to: "Maya",
    due: february(9),
    remark: "Call",
  })

  expected = """
    Handover: Transfer
    As of 10 Feb 2027, after 4 messages: 3 still owed, 1 settled.

    Tom owes Maya
    - Q2 “Is it paid?”
      Asked 1 Feb, message 1; open 9 days.
      Partly answered by Tom (3 Feb, message 2): “Half is paid.”
    - P4 “I will check.”
      Promised 3 Feb, message 2; open 7 days.
      Due 9 Feb, 1 day overdue.
      Remark: Call

    Maya owes Tom
    - Q3 “Which card, please?”
      Asked 3 Feb, message 2; open 7 days.

    Settled
    - Q1 “Is it locked?”
      Asked 1 Feb, message 1; answered after 5 days.
      Answered by Tom (6 Feb, message 3): “It is unlocked.”
      Answered by Tom (8 Feb, message 4): “Yes, still unlocked.”

    """

  expect write_note(emails, ledger, february(10), true).as_text() == expected
  expect not write_note(emails, ledger, february(9), true).as_text().contains("overdue")
}

test "a date in the future, or none at all, gives no false wait" {
  (source, expected) = each(
    (emails, "Asked 1 Feb, message 1; open less than a day."),
    (read_thread("Is it locked?"), "Asked on an unknown date, message 1; open."),
  )

  var ledger = Ledger()
  _ = mark(edit ledger, source, :question, sentence(0, 0))
  note = write_note(source, ledger, Date { year: 2027, month: 1, day: 31 }, true)
  expect note.parts[0].entries[0].details == [expected]
}

test "an answer that has no date settles its question, with no wait" {
  undated = read_thread("Is it locked? No, it isn't.")
  var ledger = Ledger()
  id = mark(edit ledger, undated, :question, sentence(0, 0))
  link(edit ledger, undated, id, sentence(0, 1), :fully)
  note = write_note(undated, ledger, february(1), true)
  expect note.parts.map(part => part.heading) == ["Settled"]
  expect note.parts[0].entries[0].details[0] == "Asked on an unknown date, message 1; answered."
}

test "being chased and waiting stand between the answers and the remark, and what's ready is named" {
  var ledger = Ledger()
  paid = mark(edit ledger, emails, :question, sentence(0, 1))
  locked = mark(edit ledger, emails, :question, sentence(0, 0))
  check = mark(edit ledger, emails, :promise, sentence(1, 2))
  for id in [paid, locked] { ledger.add_wait(Wait { id, other: check }) }
  for message in [3, 2] {
    link(edit ledger, emails, check, sentence(message, 0), :fully)
  }

  chase(edit ledger, emails, paid, sentence(1, 1))
  link(edit ledger, emails, paid, sentence(1, 0), :partly)
  ledger.set_terms(paid, Terms { owed_by: "Tom", owed_to: "Maya", remark: "Call" })

  note = write_note(emails, ledger, february(10), true).with_unreviewed(1)
  expect note.summary.cut_text(": ").1
    == "2 still owed, 1 settled. Ready to follow up: Q2, Q1. Not yet reviewed: 1 possible question or promise."
  expect note.parts[0].entries[1].details[1..] == [
    "Partly answered by Tom (3 Feb, message 2): “Half is paid.”",
    "Chased once, by Tom (3 Feb, message 2).",
    "No longer waiting on P3, kept 6 Feb, message 3.",
    "Remark: Call",
  ]

  // One that's ready is still open, so it holds up whatever waits on it.
  ledger.add_wait(Wait { id: paid, other: locked })
  ledger.set_terms(locked, Terms { owed_by: "Priya", owed_to: "Maya" })
  later = write_note(emails, ledger, february(10), true)
  expect later.summary.ends_with("1 settled. Ready to follow up: Q2.")
  expect later.parts[1].entries[0].details[3] == "Waiting on Q2, which Priya owes."
}

test "an item can be settled outside the thread from its own day until today, and on no other" {
  var ledger = Ledger()
  check = mark(edit ledger, emails, :promise, sentence(1, 2))
  today = february(10)
  expect settle_outside(edit ledger, emails, check, february(2), today) fails :answer_too_early
  expect settle_outside(edit ledger, emails, check, february(11), today) fails :after_today
  expect ledger.is_open(check)

  (day, waited) = each((february(3), "the same day"), (today, "after 7 days"))
  settle_outside(edit ledger, emails, check, day, today)
  expect write_note(emails, ledger, today, true).parts[0].entries[0].details
    == ["Promised 3 Feb, message 2; kept {waited}.", "Kept outside the thread ({day.day} Feb)."]
}

test "the earlier day ends the wait, and the thread's answer wins a tie but loses with no date" {
  (sent, day, waited, cited) = each(
    ("6 Feb 2027 09:00", february(5), "4 days", "5 Feb, outside the thread"),
    ("6 Feb 2027 23:59", february(6), "5 days", "6 Feb, message 2"),
    ("6 Feb 2027 09:00", february(7), "5 days", "6 Feb, message 2"),
    ("", february(7), "6 days", "7 Feb, outside the thread"),
  )

  source = read_thread(
    zoned_email("Maya", "Tom", 1, "Is it locked? Is it paid?")
      + "From: Tom <Tom@a.example>\nDate: {sent}\nSubject: Re: Transfer\n\nIt is unlocked."
  )

  var ledger = Ledger()
  locked = mark(edit ledger, source, :question, sentence(0, 0))
  paid = mark(edit ledger, source, :question, sentence(0, 1))
  ledger.add_wait(Wait { id: paid, other: locked })
  link(edit ledger, source, locked, sentence(1, 0), :fully)
  settle_outside(edit ledger, source, locked, day, february(10))

  note = write_note(source, ledger, february(10), true)
  expect note.parts[0].entries[0].details
    == ["Asked 1 Feb, message 1; open 9 days.", "No longer waiting on Q1, answered {cited}."]
  details = note.parts[1].entries[0].details
  expect details.size == 3 and details[0] == "Asked 1 Feb, message 1; answered after {waited}."
  expect details[1].starts_with("Answered by Tom")
  expect details[2] == "Answered outside the thread ({day.day} Feb)."
}

test "an item that has no date can be settled outside the thread, with no wait" {
  undated = read_thread("Is it locked?")
  var ledger = Ledger()
  id = mark(edit ledger, undated, :question, sentence(0, 0))
  settle_outside(edit ledger, undated, id, february(1), february(10))
  expect write_note(undated, ledger, february(10), true).parts[0].entries[0].details
    == ["Asked on an unknown date, message 1; answered.", "Answered outside the thread (1 Feb)."]
}
