import ../mail/pastes { mail }
import ../mail/tracing { read_thread }
import ./item { Terms }
import ./marking { chase, link, mark }
import ./passage { Passage }
import ./waiting { Wait }

const emails = read_thread(
  mail("Maya", "Tom", 1, "Is it locked? Is it paid?")
    + mail("Tom", "Maya", 3, "Half is paid. Which card, please? I will check.")
    + mail("Tom", "Maya", 6, "It is unlocked.")
    + mail("Tom", "Maya", 8, "Yes, still unlocked.")
)

fn sentence(message: Size, number: Size) -> Passage {
  Passage { message, start: 3 * number, end: 3 * number + 3 }
}

fn february(day: time.Day) -> Date { Date { year: 2027, month: 2, day } }

test "the note says who owes what to whom, and for how long" {
  var ledger = Ledger()
  locked = mark(edit ledger, emails, :question, sentence(0, 0))
  paid = mark(edit ledger, emails, :question, sentence(0, 1))
  _ = mark(edit ledger, emails, :question, sentence(1, 1))
  check = mark(edit ledger, emails, :promise, sentence(1, 2))
  link(edit ledger, emails, locked, sentence(3, 0), :fully)
  link(edit ledger, emails, locked, sentence(2, 0), :fully)
  link(edit ledger, emails, paid, sentence(1, 0), :partly)
  ledger.set_terms(check, Terms {
    owed_by: "Tom",
    owed_to: "Maya",
    due: february(9),
    remark: "Call",
  })

  expected = """
    Handover: Transfer
    As of 10 Feb 2027, after 4 messages: 3 still owed, 1 settled.

    Tom owes Maya
    - Q2 “Is it paid?”
      Asked 1 Feb, message 1; open 9 days.
      Partly answered by Tom (3 Feb, message 2): “Half is paid.”
    - P4 “I will check.”
      Promised 3 Feb, message 2; open 7 days.
      Due 9 Feb, 1 day overdue.
      Remark: Call

    Maya owes Tom
    - Q3 “Which card, please?”
      Asked 3 Feb, message 2; open 7 days.

    Settled
    - Q1 “Is it locked?”
      Asked 1 Feb, message 1; answered after 5 days.
      Answered by Tom (6 Feb, message 3): “It is unlocked.”
      Answered by Tom (8 Feb, message 4): “Yes, still unlocked.”

    """

  expect write_note(emails, ledger, february(10), true).as_text() == expected
  expect not write_note(emails, ledger, february(9), true).as_text().contains("overdue")
}

test "a date in the future, or none at all, gives no false wait" {
  (source, expected) = each(
    (emails, "Asked 1 Feb, message 1; open less than a day."),
    (read_thread("Is it locked?"), "Asked on an unknown date, message 1; open."),
  )

  var ledger = Ledger()
  _ = mark(edit ledger, source, :question, sentence(0, 0))
  note = write_note(source, ledger, Date { year: 2027, month: 1, day: 31 }, true)
  expect note.parts[0].entries[0].details == [expected]
}

test "an answer that has no date settles its question, with no wait" {
  undated = read_thread("Is it locked? No, it isn't.")
  var ledger = Ledger()
  id = mark(edit ledger, undated, :question, sentence(0, 0))
  link(edit ledger, undated, id, sentence(0, 1), :fully)
  note = write_note(undated, ledger, february(1), true)
  expect note.parts.map(part => part.heading) == ["Settled"]
  expect note.parts[0].entries[0].details[0] == "Asked on an unknown date, message 1; answered."
}

test "being chased and waiting stand between the answers and the remark, and what's ready is named" {
  var ledger = Ledger()
  paid = mark(edit ledger, emails, :question, sentence(0, 1))
  locked = mark(edit ledger, emails, :question, sentence(0, 0))
  check = mark(edit ledger, emails, :promise, sentence(1, 2))
  for id in [paid, locked] { ledger.add_wait(Wait { id, other: check }) }
  for message in [3, 2] {
    link(edit ledger, emails, check, sentence(message, 0), :fully)
  }

  chase(edit ledger, emails, paid, sentence(1, 1))
  link(edit ledger, emails, paid, sentence(1, 0), :partly)
  ledger.set_terms(paid, Terms { owed_by: "Tom", owed_to: "Maya", remark: "Call" })

  note = write_note(emails, ledger, february(10), true).with_unreviewed(1)
  expect note.summary.cut_text(": ").1
    == "2 still owed, 1 settled. Ready to follow up: Q2, Q1. Not yet reviewed: 1 possible question or promise."
  expect note.parts[0].entries[1].details[1..] == [
    "Partly answered by Tom (3 Feb, message 2): “Half is paid.”",
    "Chased once, by Tom (3 Feb, message 2).",
    "No longer waiting on P3, kept 6 Feb, message 3.",
    "Remark: Call",
  ]

  // One that's ready is still open, so it holds up whatever waits on it.
  ledger.add_wait(Wait { id: paid, other: locked })
  ledger.set_terms(locked, Terms { owed_by: "Priya", owed_to: "Maya" })
  later = write_note(emails, ledger, february(10), true)
  expect later.summary.ends_with("1 settled. Ready to follow up: Q2.")
  expect later.parts[1].entries[0].details[3] == "Waiting on Q2, which Priya owes."
}
