// Each test marks a thread in which some emails only repeat earlier words, and then corrects the
// paste so that those are quotations.
import time
import ../testing/email_builders { february, zoned_email }
import ./ledger { Ledger }
import ./marking { chase, link, mark, settle_outside }
import ./waiting { Wait }

// Each email is one sentence of three words. Those that start with "~" are the repeats.
fn paste_of(emails: [Str], quote_mark: Str) -> Text {
  List
    .filled_by(emails.size, at => {
      zoned_email("Maya", "Tom", at + 1, emails[at].replace("~", quote_mark))
    })
    .join("")
}

fn email(message: Size) -> Passage { Passage { message, start: 0, end: 3 } }

// The marks afterward, and how many were said to be lost.
fn once_quoted(emails: [Str], ledger: Ledger) -> (Ledger, Int) {
  (was, paste) = (paste_of(emails, ""), paste_of(emails, "> "))
  before = read_thread(was)
  items = save_items(before, ledger)
  change = Correction(before, was, paste)
  (restore(change.after, change.carry(items)), change.count_lost(items))
}

fn with_questions(thread: Thread, messages: [Size]) -> Ledger {
  var ledger = Ledger()
  for message in messages { _ = mark(edit ledger, thread, :question, email(message)) }
  ledger
}

test "two marks that become one keep the reminders of both, and a shared one once" {
  emails: [Str] = [
    "Is it paid?", "Any news yet?", "~Is it paid?", "Please do reply.", "Still no word.",
  ]
  thread = read_thread(paste_of(emails, ""))
  var ledger = with_questions(thread, [0, 2])
  for (id, message) in [(1, 1), (2, 3), (1, 4), (2, 4)] {
    chase(edit ledger, thread, id, email(message))
  }

  (kept, lost) = once_quoted(emails, ledger)
  expect kept.items.keys() == [1] and lost == 0
  expect kept.items[1].reminders.map(it => it.message).sorted() == [1, 3, 4]
}

test "a reminder that turns out to quote earlier words, or the item's own, is said to be lost" {
  emails: [Str] = ["Any news yet?", "Is it paid?", each("~Any news yet?", "~Is it paid?")]
  thread = read_thread(paste_of(emails, ""))
  var ledger = with_questions(thread, [1])
  chase(edit ledger, thread, 1, email(2))
  expect once_quoted(emails, ledger) == (with_questions(thread, [1]), 1)
}

test "words that answered one mark and chased its twin stay an answer, and the loss is told" {
  emails: [Str] = ["Is it paid?", "~Is it paid?", "It is paid."]
  thread = read_thread(paste_of(emails, ""))
  var ledger = with_questions(thread, [0, 1])
  (answered, chased) = each((1, 2), (2, 1))
  link(edit ledger, thread, answered, email(2), :fully)
  chase(edit ledger, thread, chased, email(2))

  (kept, lost) = once_quoted(emails, ledger)
  expect not kept.is_open(1) and kept.items[1].reminders.is_empty() and lost == 1
}

fn waiting(thread: Thread, messages: [Size], pairs: [(Int, Int)]) -> Ledger {
  var ledger = with_questions(thread, messages)
  for (id, other) in pairs {
    ledger.add_wait(Wait { id, other }) catch _ { continue }
  }

  ledger
}

// Q4 will become Q1, and Q5 will become Q2.
const with_twins: [Str] = [
  "Is it paid?", "Who has it?", "Why so slow?", "~Is it paid?", "~Who has it?",
]

test "two marks that become one keep the waits of both, apart from any between them" {
  thread = read_thread(paste_of(with_twins, ""))
  ledger = waiting(thread, [0, 1, 2, 3, 4], [each((1, 4), (4, 1)), (4, 3), (2, 1), (5, 4)])
  expect once_quoted(with_twins, ledger) == (waiting(thread, [0, 1, 2], [(1, 3), (2, 1)]), 0)
}

test "a circle that a merger would make loses one link, and that's told" {
  thread = read_thread(paste_of(with_twins, ""))
  ledger = waiting(thread, [0, 1, 2, 3, 4], [(1, 2), (5, 3), (3, 4)])
  (kept, lost) = once_quoted(with_twins, ledger)
  expect kept.waits.all.size == 2 and lost == 1
}

type Id = Int where 1 <= it <= 5

test "a merger makes no wait up, and loses one only to a circle" (pairs: List<(Id, Id)>) {
  thread = read_thread(paste_of(with_twins, ""))
  ledger = waiting(thread, [0, 1, 2, 3, 4], pairs.map(((id, other)) => (Int(id), Int(other))))
  merged = ledger.waits.all
    .map(it => Wait { id: (it.id - 1) % 3 + 1, other: (it.other - 1) % 3 + 1 })
    .filter(it => it.id != it.other)

  (kept, lost) = once_quoted(with_twins, ledger)
  missing = merged.filter(wait => not kept.waits.all.has(wait))
  expect kept.waits.all.all(wait => merged.has(wait)) and lost == missing.size
  for wait in merged {
    expect kept.waits.leading_to(wait.id).has(wait.other) == missing.has(wait)
  }
}

test "two marks that become one keep the earlier day that's possible, and tell of one that isn't" {
  emails: [Str] = ["Is it paid?", "~Is it paid?"]
  was = paste_of(emails, "")
  before = read_thread(was)

  // The question's date is corrected to the day in `asked`.
  cases: [(List<time.Day?>, Int, time.Day?, Int)] = [
    ([5, 8], 1, 5, 0),
    ([5, 5], 1, 5, 0),
    ([5, none], 1, 5, 0),
    ([5, 8], 5, 5, 0),
    ([5, 8], 6, 8, 1),
    ([5, none], 6, none, 1),
    ([5, 8], 9, none, 2),
  ]

  (days, asked, kept, lost) = cases[each(0..cases.size)]
  var ledger = with_questions(before, [0, 1])
  for at, id in each([1, 2], [2, 1]) {
    settle_outside(edit ledger, before, id, days[at].map(february), february(20))
  }

  paste = paste_of(emails, "> ").replace(" 2 Feb", " 12 Feb").replace(" 1 Feb", " {asked} Feb")
  change = Correction(before, was, paste)
  items = save_items(before, ledger)
  expect change.carry(items).map(it => it.settled_outside) == [kept.map(february)]
  expect change.count_lost(items) == lost
}
