// Where each item stands today, and who owes what to whom.
import time { Date, days_between }
import ./item { Answer, Item }
import ./ledger { Ledger, are_in_order }
import ./passage { Passage }
import ./thread { Thread }

pub fn date_of(thread: Thread, passage: Passage) -> Date? {
  thread.messages[passage.message].date()
}

// No day is known to precede words that have no date.
pub fn precedes(day: Date, thread: Thread, passage: Passage) -> Bool {
  date_of(thread, passage) is some(written) and day < written
}

pub fn answers_in_order(item: Item) -> List<Answer> {
  claim is_permutation(result, item.answers)
  claim every later, answer in result {
    every earlier in 0..later { not result[earlier].passage.follows(answer.passage) }
  }

  item.answers.sorted_by(answer => (answer.passage.message, answer.passage.start))
}

pub fn reminders_in_order(item: Item) -> List<Passage> {
  claim is_permutation(result, item.reminders)
  claim every later, reminder in result {
    every earlier in 0..later { not result[earlier].follows(reminder) }
  }

  item.reminders.sorted_by(reminder => (reminder.message, reminder.start))
}

// The last in the thread, whichever was linked last.
pub fn last_reminder(item: Item) -> Passage? {
  claim (result is none) == item.reminders.is_empty()
  claim if result is some(last) {
    item.reminders.has(last) and every other in item.reminders { other.message <= last.message }
  }

  item.reminders.max_by(reminder => reminder.message)
}

// Two reminders in one message are one.
pub fn times_chased(item: Item) -> Int { Set.of(item.reminders.map(it => it.message)).size }

fn first_full_answer(item: Item) -> Answer? {
  claim (result is none) == every answer in item.answers { answer.extent == :partly }
  claim if result is some(first) {
    first.extent == :fully and item.answers.has(first) and every other in item.answers {
      other.extent == :partly or not first.passage.follows(other.passage)
    }
  }

  answers_in_order(item).first_where(answer => answer.extent == :fully)
}

pub type Settlement = in_thread(Answer) | outside(Date)

// What ends the wait: the first full answer in the thread, or the day outside it if that's earlier.
pub fn settlement(thread: Thread, item: Item) -> Settlement? {
  claim (result is none) == item.is_open()
  claim if result is some(:in_thread(answer)) { answer == first_full_answer(item) }
  claim if result is some(:outside(day)) { day == item.settled_outside }

  // The thread's answer wins a tie, and loses if it has no date.
  claim if item.settled_outside is some(day) and first_full_answer(item) is some(answer) {
    (result is some(:in_thread(_))) == (date_of(thread, answer.passage) is some(on) and on <= day)
  }

  first = first_full_answer(item)
  day = item.settled_outside else return Settlement.in_thread(try first)
  if first is some(answer) and date_of(thread, answer.passage) is some(on) and on <= day {
    :in_thread(answer)
  } else {
    :outside(day)
  }
}

// Calendar days from the asking until it was settled, or until today. It's none if a date is
// missing.
pub fn days_waited(thread: Thread, item: Item, today: Date) -> Int? {
  spec asked = date_of(thread, item.passage)
  spec until = match settlement(thread, item) {
    some(:in_thread(it)) => date_of(thread, it.passage)
    some(:outside(day)) => day
    none => today
  }

  claim (result is none) == (asked is none or until is none)
  claim if asked is some(from) and until is some(to) { result == max(0, days_between(from, to)) }

  // A partial answer doesn't stop the clock.
  claim if item.is_open() and asked is some(from) and from < today {
    result is some(days) and days > 0 and from.plus_days(days) == today
  }

  // Nobody is said to have waited past the day that they were told, whatever was written later.
  claim if item.settled_outside is some(told) and asked is some(from) and from <= told {
    result is some(days) and days <= days_between(from, told)
  }

  end = match settlement(thread, item) {
    some(:in_thread(answer)) => try date_of(thread, answer.passage)
    some(:outside(day)) => day
    none => today
  }

  // In a zone that's ahead of the reader's, a message may be dated tomorrow.
  max(0, days_between(try date_of(thread, item.passage), end))
}

pub fn days_overdue(item: Item, today: Date) -> Int? {
  claim (result is not none) == (item.is_open() and item.terms.due is some(due) and due < today)
  claim if result is some(days) { item.terms.due?.plus_days(days) == today }

  late = days_between(try item.terms.due, today)
  if item.is_open() and late > 0 { late } else { none }
}

// What it was waiting on has all been settled, so it's time to pass the news on.
pub fn is_ready(ledger: Ledger, item: Item) -> Bool {
  spec is_waiting = any wait in ledger.waits.all { wait.id == item.id }
  spec is_held_up = any wait in ledger.waits.all {
    wait.id == item.id and ledger.is_open(wait.other)
  }

  claim result == (item.is_open() and is_waiting and not is_held_up)

  awaited = ledger.awaited_by(item.id)
  item.is_open() and not awaited.is_empty() and awaited.all(other => not other.is_open())
}

// All that one person owes another.
pub data Debt { owed_by: Text, owed_to: Text, items: List<Item> }

fn parties(item: Item) -> (Text, Text) { (item.terms.owed_by, item.terms.owed_to) }

pub spec fn owed(ledger: Ledger, by: Text, to: Text) -> [Item] {
  ledger.in_order().filter(item => item.is_open()).filter(item => parties(item) == (by, to))
}

spec fn have_their_own_names(all: [Debt]) -> Bool {
  every i, a in all {
    every j, b in all { i == j or a.owed_by != b.owed_by or a.owed_to != b.owed_to }
  }
}

// The oldest debt comes first.
pub fn debts(ledger: Ledger) -> List<Debt> {
  // Nothing that's open is left out.
  claim every item in ledger.in_order() {
    if item.is_open() {
      any debt in result { debt.items.has(item) }
    }
  }

  // Nobody is charged with what's settled, or with what someone else owes.
  claim every debt in result {
    every item in debt.items {
      item.is_open() and item.terms.owed_by == debt.owed_by and item.terms.owed_to == debt.owed_to
    }
  }

  // No item is listed twice, in one debt or in two.
  claim every i, one in result {
    every j, other in result {
      every m, a in one.items {
        every n, b in other.items { a.id != b.id or (i == j and m == n) }
      }
    }
  }

  // A debt has all that's open between its two names, in the order that it was written.
  claim every debt in result {
    not debt.items.is_empty() and debt.items == owed(ledger, debt.owed_by, debt.owed_to)
  }

  claim have_their_own_names(result)

  open = ledger.in_order().filter(item => item.is_open())
  prove are_in_order(open)
  var all = List<Debt>()
  for at, item in open {
    invariant have_their_own_names(all)
    invariant every debt in all { are_in_order(debt.items) }
    invariant every debt in all {
      every other in open {
        if parties(other) == (debt.owed_by, debt.owed_to) { debt.items.has(other) }
      }
    }

    invariant every debt in all {
      every other in debt.items { ledger.items.get(other.id) == other }
    }

    invariant every done in open[..at] {
      any debt in all { debt.items.has(done) }
    }

    if all.any(debt => debt.items.has(item)) { continue }

    (owed_by, owed_to) = parties(item)
    all.push(Debt {
      owed_by,
      owed_to,
      items: open.filter(other => parties(other) == parties(item)),
    })
  }

  all
}

pub fn settled(ledger: Ledger) -> List<Item> {
  claim every item in result { not item.is_open() and ledger.items.get(item.id) == item }
  claim every _, item in ledger.items { item.is_open() or result.has(item) }
  claim result.size == ledger.items.size - ledger.count_open()

  items = ledger.in_order()
  prove items.size == ledger.items.size
  prove items.filter(item => item.is_open()).size == ledger.count_open() by {
    permutation_filter(items, ledger.items.values(), item => item.is_open())
  }

  proof permutation_partition(items, item => item.is_open(), item => not item.is_open())
  items.filter(item => not item.is_open())
}
