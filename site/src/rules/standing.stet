// Where each item stands today, and who owes what to whom.
import time { Date, days_between }
import ./item { Answer, Item }
import ./ledger { Ledger }
import ./passage { Passage }
import ./thread { Thread }

pub fn date_of(thread: Thread, passage: Passage) -> Date? {
  thread.messages[passage.message].date()
}

pub fn answers_in_order(item: Item) -> List<Answer> {
  item.answers.sorted_by(answer => (answer.passage.message, answer.passage.start))
}

// The wait ends at the first full answer.
pub fn settling_answer(item: Item) -> Answer? {
  answers_in_order(item).first_where(answer => answer.extent == :fully)
}

// Calendar days from the asking until it was settled, or until today. It's none if a date is
// missing.
pub fn days_waited(thread: Thread, item: Item, today: Date) -> Int? {
  end = if settling_answer(item) is some(answer) {
    try date_of(thread, answer.passage)
  } else {
    today
  }

  // In a zone that's ahead of the reader's, a message may be dated tomorrow.
  max(0, days_between(try date_of(thread, item.passage), end))
}

pub fn days_overdue(item: Item, today: Date) -> Int? {
  late = days_between(try item.terms.due, today)
  if item.is_open() and late > 0 { late } else { none }
}

// All that one person owes another.
pub data Debt { owed_by: Text, owed_to: Text, items: List<Item> }

fn parties(item: Item) -> (Text, Text) { (item.terms.owed_by, item.terms.owed_to) }

// The oldest debt comes first.
pub fn debts(ledger: Ledger) -> List<Debt> {
  // Nothing that's open is left out.
  claim every item in ledger.in_order() {
    if item.is_open() {
      any debt in result { debt.items.has(item) }
    }
  }

  // Nobody is charged with what's settled, or with what someone else owes.
  claim every debt in result {
    every item in debt.items {
      item.is_open() and item.terms.owed_by == debt.owed_by and item.terms.owed_to == debt.owed_to
    }
  }

  open = ledger.in_order().filter(item => item.is_open())
  var all = List<Debt>()
  for at, item in open {
    invariant every done in open[..at] {
      any debt in all { debt.items.has(done) }
    }

    if all.any(debt => debt.items.has(item)) { continue }

    (owed_by, owed_to) = parties(item)
    all.push(Debt {
      owed_by,
      owed_to,
      items: open.filter(other => parties(other) == parties(item)),
    })
  }

  all
}

pub fn settled(ledger: Ledger) -> List<Item> {
  ledger.in_order().filter(item => not item.is_open())
}
