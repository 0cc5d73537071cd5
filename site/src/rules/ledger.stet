// All that has been marked in a thread. Other files can't write its fields, so the claims on the
// type hold whatever the page does.
import time { Date }
import ./item { Answer, Item, Kind, Terms }
import ./passage { Passage }
import ./waiting { Wait, Waits, leads }

pub type Ledger { pub readonly items: Map<Int, Item>, pub readonly waits: Waits }
  claim every id, item in @items { item.id == id }
  // No word belongs to two items.
  claim every i, a in @items {
    every j, b in @items { i == j or not a.passage.overlaps(b.passage) }
  }
  // No answer precedes its question.
  claim every _, item in @items {
    every answer in item.answers { answer.passage.follows(item.passage) }
  }
  // No word answers one item twice, so none can be both a full and a partial answer to it.
  claim every _, item in @items { are_apart(item.answers) }
  // No reminder precedes what it chases.
  claim every _, item in @items {
    every reminder in item.reminders { reminder.follows(item.passage) }
  }
  // No word chases one item twice, or both chases it and answers it.
  claim every _, item in @items {
    share_no_word(item.reminders) and are_all_clear(item.reminders, item.answers)
  }
  // Only what's marked can wait, or be waited on.
  claim every wait in @waits.all { @items.has(wait.id) and @items.has(wait.other) }

pub spec fn are_apart(answers: [Answer]) -> Bool {
  every i, a in answers {
    every j, b in answers { i == j or not a.passage.overlaps(b.passage) }
  }
}

pub spec fn share_no_word(reminders: [Passage]) -> Bool {
  every i, a in reminders {
    every j, b in reminders { i == j or not a.overlaps(b) }
  }
}

pub spec fn are_all_clear(reminders: [Passage], answers: [Answer]) -> Bool {
  every reminder in reminders {
    every answer in answers { not reminder.overlaps(answer.passage) }
  }
}

// Whether the two have the same waits and items, leaving aside the item with this id.
pub spec fn Ledger.differs_only_at(self, other: Ledger, id: Int) -> Bool {
  identical(@waits, other.waits)
    and every rest: Int { rest == id or @items.get(rest) == other.items.get(rest) }
}

// Whether `after` is `before` with this answer last, and with just the other links that it
// doesn't touch.
pub spec fn is_linked(before: Item, after: Item, answer: Answer) -> Bool {
  after == Item { ..before, answers: after.answers, reminders: after.reminders }
    and after.answers == clear_of(before.answers, answer.passage) + [answer]
    and after.reminders == reminders_clear_of(before.reminders, answer.passage)
}

// The same for a reminder.
pub spec fn is_chased(before: Item, after: Item, reminder: Passage) -> Bool {
  after == Item { ..before, answers: after.answers, reminders: after.reminders }
    and after.answers == clear_of(before.answers, reminder)
    and after.reminders == reminders_clear_of(before.reminders, reminder) + [reminder]
}

pub spec fn clear_of(answers: [Answer], passage: Passage) -> [Answer] {
  answers.filter(answer => not answer.passage.overlaps(passage))
}

pub spec fn reminders_clear_of(reminders: [Passage], passage: Passage) -> [Passage] {
  reminders.filter(reminder => not reminder.overlaps(passage))
}

pub type Refusal =
  | already_marked
  | id_in_use
  | no_such_item
  | answer_too_early
  | reminder_too_early
  | after_today
  | circle

pub fn Ledger.new() -> Ledger { Ledger { items: Map(), waits: Waits() } }

pub fn Ledger.item_at(self, passage: Passage) -> Item? {
  claim (result is none) == every _, item in @items { not item.passage.overlaps(passage) }
  claim if result is some(item) {
    @items.get(item.id) == item and item.passage.overlaps(passage)
  }

  @items.values().first_where(item => item.passage.overlaps(passage))
}

pub fn Ledger.mark(edit self, id: Int, kind: Kind, passage: Passage, terms: Terms) {
  spec is_new = every _, item in old @items { not item.passage.overlaps(passage) }
  claim succeeds == (is_new and not (old @items).has(id))
  claim if fails { identical(self, old self) }
  claim if succeeds { @items.get(id) == Item { id, kind, passage, terms } }
  claim every other, item in old @items { @items.get(other) == item }
  claim @differs_only_at(old self, id)

  if @items.has(id) { fail Refusal.id_in_use }
  if @items.any((_, item) => item.passage.overlaps(passage)) { fail Refusal.already_marked }
  @items[id] = Item { id, kind, passage, terms }
}

pub fn Ledger.unmark(edit self, id: Int) {
  claim not @items.has(id)
  claim every rest: Int { rest == id or @items.get(rest) == (old @items).get(rest) }

  // Its id may be given to another item, which mustn't inherit any waiting.
  claim every wait: Wait {
    @waits.all.has(wait) == ((old @waits).all.has(wait) and wait.id != id and wait.other != id)
  }

  @waits.end_those_of(id)
  @waits.end_those_on(id)
  _ = @items.swap_remove(id)
}

pub fn Ledger.set_terms(edit self, id: Int, terms: Terms) {
  claim succeeds == (old @items).has(id)
  claim if fails { identical(self, old self) }
  claim if (old @items).get(id) is some(before) { @items.get(id) == Item { ..before, terms } }
  claim @differs_only_at(old self, id)

  edit item = @items.get(id) else fail Refusal.no_such_item
  item.terms = terms
}

// The ledger has no dates to compare this with, so `marking.settle_outside` does that.
pub fn Ledger.set_settled_outside(edit self, id: Int, day: Date?) {
  claim succeeds == (old @items).has(id)
  claim if fails { identical(self, old self) }
  claim if (old @items).get(id) is some(before) {
    @items.get(id) == Item { ..before, settled_outside: day }
  }

  claim @differs_only_at(old self, id)

  edit item = @items.get(id) else fail Refusal.no_such_item
  item.settled_outside = day
}

// Links an answer, in place of any earlier link from the same words to this item.
pub fn Ledger.link(edit self, id: Int, answer: Answer) {
  spec before = (old @items).get(id)
  claim succeeds == (before is some(item) and answer.passage.follows(item.passage))
  claim if fails { identical(self, old self) }
  claim if succeeds and answer.extent == :fully { not @is_open(id) }
  claim if answer.extent == :partly and old @is_open(id) { @is_open(id) }
  claim if succeeds and before is some(item) { is_linked(item, @items[id], answer) }
  claim @differs_only_at(old self, id)

  edit item = @items.get(id) else fail Refusal.no_such_item
  if not answer.passage.follows(item.passage) { fail Refusal.answer_too_early }

  drop_links(edit item, answer.passage)
  item.answers.push(answer)
}

// Links a reminder, in place of any earlier link from the same words to this item.
pub fn Ledger.chase(edit self, id: Int, reminder: Passage) {
  spec before = (old @items).get(id)
  claim succeeds == (before is some(item) and reminder.follows(item.passage))
  claim if fails { identical(self, old self) }
  claim if succeeds and before is some(item) { is_chased(item, @items[id], reminder) }
  claim @differs_only_at(old self, id)

  // It settles nothing, and reopens nothing unless it takes an answer's place.
  claim if old @is_open(id) { @is_open(id) }
  claim if before is some(item) and item.answer_at(reminder) is none {
    @items[id].answers == item.answers
  }

  edit item = @items.get(id) else fail Refusal.no_such_item
  if not reminder.follows(item.passage) { fail Refusal.reminder_too_early }

  drop_links(edit item, reminder)
  item.reminders.push(reminder)
}

pub fn Ledger.unlink(edit self, id: Int, passage: Passage) {
  claim succeeds == (old @items).has(id)
  claim if fails { identical(self, old self) }
  claim if (old @items).get(id) is some(before) {
    @items.get(id) is some(after)
      and after == Item { ..before, answers: after.answers, reminders: after.reminders }
      and after.answers == clear_of(before.answers, passage)
      and after.reminders == reminders_clear_of(before.reminders, passage)
  }

  claim @differs_only_at(old self, id)

  // Taking an answer away never settles anything.
  claim if old @is_open(id) { @is_open(id) }

  edit item = @items.get(id) else fail Refusal.no_such_item
  drop_links(edit item, passage)
}

fn drop_links(edit item: Item, passage: Passage) {
  item.answers.retain(answer => not answer.passage.overlaps(passage))
  item.reminders.retain(reminder => not reminder.overlaps(passage))
}

pub fn Ledger.add_wait(edit self, wait: Wait) {
  spec are_marked = (old @items).has(wait.id) and (old @items).has(wait.other)
  claim succeeds == (are_marked and not leads((old @waits).all, wait.other, wait.id))
  claim if fails { identical(self, old self) }
  claim every it: Wait {
    @waits.all.has(it) == ((old @waits).all.has(it) or (succeeds and it == wait))
  }

  // Waiting settles nothing, and restarts no clock.
  claim identical(@items, old @items)

  if not @items.has(wait.id) or not @items.has(wait.other) { fail Refusal.no_such_item }
  if not @waits.add(wait) { fail Refusal.circle }
}

pub fn Ledger.stop_waiting(edit self, id: Int) {
  claim every it: Wait {
    @waits.all.has(it) == ((old @waits).all.has(it) and it.id != id)
  }

  claim identical(@items, old @items)

  @waits.end_those_of(id)
}

pub fn Ledger.is_open(self, id: Int) -> Bool { @items.get(id) is some(item) and item.is_open() }

pub fn Ledger.count_open(self) -> Size { @items.values().count(item => item.is_open()) }

pub spec fn are_in_order(items: [Item]) -> Bool {
  every later, item in items {
    every earlier in 0..later { item.passage.follows(items[earlier].passage) }
  }
}

// The items in the order that they were written.
pub fn Ledger.in_order(self) -> List<Item> {
  claim is_permutation(result, @items.values())
  claim are_in_order(result)

  @items.values().sorted_by(item => (item.passage.message, item.passage.start))
}

// The items that this one is waiting on, open or settled, in the order that they were written.
pub fn Ledger.awaited_by(self, id: Int) -> List<Item> {
  claim every item in result {
    @items.get(item.id) == item and @waits.all.has(Wait { id, other: item.id })
  }

  claim every wait in @waits.all { wait.id != id or result.has(@items[wait.other]) }
  claim are_in_order(result)

  own = @waits.all.keys().filter(wait => wait.id == id)
  own.map(wait => @items[wait.other]).sorted_by(item => (item.passage.message, item.passage.start))
}
