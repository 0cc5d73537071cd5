// What's saved of a thread. Everything else is worked out from this.
import json { Json }
import time { Date }
import ./anchor { Anchor, anchor_at }
import ./item { Answer, Extent, Item, Kind, Terms }
import ./ledger { Ledger, are_all_clear, are_apart, share_no_word }
import ./marking { fits, usual_terms }
import ./passage { Passage }
import ./standing { precedes }
import ./thread { Thread }
import ./waiting { Wait, fits_back_in, leads }

pub data SavedAnswer { anchor: Anchor, extent: Extent }

// A name is saved only if it was chosen by hand, so that the others follow the thread's spelling.
// `waits_on` has the ids of other items.
pub data SavedItem {
  id: Int,
  kind: Kind,
  anchor: Anchor,
  owed_by: Text?,
  owed_to: Text?,
  due: Date?,
  remark: Text,
  answers: List<SavedAnswer>,
  reminders: List<Anchor> = [],
  waits_on: List<Int> = [],
  settled_outside: Date? = none,
}

// `dismissed` has the cues that turned out to be neither questions nor promises.
pub data SavedThread {
  title: Text,
  paste: Text,
  created: Moment,
  items: List<SavedItem> = [],
  dismissed: List<Anchor> = [],
}

SavedThread is Json

// Whether this has all that there is to know of the item, apart from what it waits on.
spec fn SavedItem.records(self, item: Item, thread: Thread) -> Bool {
  (@id, @kind, @settled_outside) == (item.id, item.kind, item.settled_outside)
    and @anchor.is_at(thread, item.passage)
    and @terms(usual_terms(thread, item.kind, item.passage.message)) == item.terms
    and records_answers(@answers, item.answers, thread)
    and records_reminders(@reminders, item.reminders, thread)
}

spec fn records_answers(saved: [SavedAnswer], answers: [Answer], thread: Thread) -> Bool {
  saved.size == answers.size and every i, answer in answers {
    saved[i].extent == answer.extent and saved[i].anchor.is_at(thread, answer.passage)
  }
}

spec fn records_reminders(saved: [Anchor], reminders: [Passage], thread: Thread) -> Bool {
  saved.size == reminders.size
    and every i, reminder in reminders { saved[i].is_at(thread, reminder) }
}

spec fn records_all(saved: [SavedItem], items: [Item], thread: Thread) -> Bool {
  saved.size == items.size and every i, item in items { saved[i].records(item, thread) }
}

spec fn records_waits(saved: [SavedItem], ledger: Ledger) -> Bool {
  every wait: Wait { ledger.waits.all.has(wait) == has_wait(saved, wait) }
}

spec fn has_wait(saved: [SavedItem], wait: Wait) -> Bool {
  any item in saved { item.id == wait.id and item.waits_on.has(wait.other) }
}

fn waits_in(items: [SavedItem]) -> List<Wait> {
  claim every wait: Wait { result.has(wait) == has_wait(items, wait) }

  items.flat_map(item => item.waits_on.map(other => Wait { id: item.id, other }))
}

pub fn save_items(thread: Thread, ledger: Ledger) -> List<SavedItem> {
  proved require fits(ledger, thread)
  claim records_all(result, ledger.in_order(), thread) and records_waits(result, ledger)

  // The page shows only what it reads back, so this carries each claim on a change to the screen.
  claim if restore(thread, result) returns shown { shown == ledger }

  ledger.in_order().map(item => save_item(thread, ledger, item))
}

fn save_item(thread: Thread, ledger: Ledger, item: Item) -> SavedItem {
  claim result.records(item, thread)
  claim every other: Int {
    result.waits_on.has(other) == ledger.waits.all.has(Wait { id: item.id, other })
  }

  usual = usual_terms(thread, item.kind, item.passage.message)
  Terms { owed_by, owed_to, due, remark } = item.terms
  SavedItem {
    id: item.id,
    kind: item.kind,
    anchor: anchor_at(thread, item.passage),
    owed_by: if owed_by == usual.owed_by { none } else { owed_by },
    owed_to: if owed_to == usual.owed_to { none } else { owed_to },
    due,
    remark,
    answers: item.answers.map(it => SavedAnswer {
      anchor: anchor_at(thread, it.passage),
      extent: it.extent,
    }),
    reminders: item.reminders.map(it => anchor_at(thread, it)),
    waits_on: ledger.awaited_by(item.id).map(other => other.id),
    settled_outside: item.settled_outside,
  }
}

// Marks go back in through the ledger's own rules. One whose words have gone, or that would now
// break a rule, is left out. The thread has to be read from the paste that they were saved with,
// though an older version may have read it another way. For any other paste, use a `Correction`.
pub fn restore(thread: Thread, items: [SavedItem]) -> Ledger {
  claim fits(result, thread)
  claim every saved: Ledger {
    if is_saved_as(saved, items, thread) and records_waits(items, saved) { result == saved }
  }

  var ledger = restore_items(thread, items)
  restore_waits(edit ledger, thread, items)
  ledger
}

fn restore_items(thread: Thread, items: [SavedItem]) -> Ledger {
  claim fits(result, thread) and result.waits.all.is_empty()
  claim every saved: Ledger {
    if is_saved_as(saved, items, thread) { result.items == saved.items }
  }

  var ledger = Ledger()
  for at, (passage, item) in locate(thread, items) {
    invariant fits(ledger, thread) and ledger.waits.all.is_empty()
    invariant every saved: Ledger {
      if is_saved_as(saved, items, thread) { has_just(ledger, saved.in_order()[..at]) }
    }

    prove every saved: Ledger {
      if is_saved_as(saved, items, thread) {
        wanted = saved.in_order()[at]
        item.records(wanted, thread)
          and passage == wanted.passage
          and has_room_for(ledger, wanted, thread)
      }
    }

    restore_item(edit ledger, thread, passage, item)
  }

  ledger
}

spec fn has_room_for(ledger: Ledger, item: Item, thread: Thread) -> Bool {
  not ledger.items.has(item.id)
    and can_answer(item.answers, item.passage, thread)
    and can_chase(item.reminders, item.passage, thread)
    and are_all_clear(item.reminders, item.answers)
    and not (item.settled_outside is some(day) and precedes(day, thread, item.passage))
    and every _, other in ledger.items { not other.passage.overlaps(item.passage) }
}

fn restore_item(edit ledger: Ledger, thread: Thread, passage: Passage, item: SavedItem) {
  proved require fits(ledger, thread) and thread.is_original(passage)
  claim fits(ledger, thread) and ledger.differs_only_at(old ledger, item.id)
  claim every wanted: Item {
    if item.records(wanted, thread)
        and passage == wanted.passage
        and has_room_for(old ledger, wanted, thread) {
      ledger.items.get(item.id) == wanted
    }
  }

  terms = item.terms(usual_terms(thread, item.kind, passage.message))
  ledger.mark(item.id, item.kind, passage, terms) catch _ { return }
  ledger.set_settled_outside(item.id, item.settled_in_time(thread, passage)) catch _ {
    panic("the item was just marked")
  }

  // Answers go last, so that words that have become both stay an answer, and no debt is reopened.
  restore_reminders(edit ledger, thread, item)
  restore_answers(edit ledger, thread, item)
}

spec fn is_saved_as(ledger: Ledger, items: [SavedItem], thread: Thread) -> Bool {
  fits(ledger, thread) and records_all(items, ledger.in_order(), thread)
}

spec fn has_just(ledger: Ledger, items: [Item]) -> Bool {
  (every item in items { ledger.items.get(item.id) == item }) and every id, _ in ledger.items {
    any item in items { item.id == id }
  }
}

fn SavedItem.terms(self, usual: Terms) -> Terms {
  Terms {
    owed_by: @owed_by else usual.owed_by,
    owed_to: @owed_to else usual.owed_to,
    due: @due,
    remark: @remark,
  }
}

// A change to the mail may have put the item after the day that it was settled on.
fn SavedItem.settled_in_time(self, thread: Thread, passage: Passage) -> Date? {
  day = try @settled_outside
  if precedes(day, thread, passage) { none } else { day }
}

// Whether these could all be linked to an item on these words, each as it is.
spec fn can_answer(answers: [Answer], asked: Passage, thread: Thread) -> Bool {
  are_apart(answers) and every answer in answers {
    thread.is_original(answer.passage) and answer.passage.follows(asked)
  }
}

fn restore_answers(edit ledger: Ledger, thread: Thread, item: SavedItem) {
  proved require fits(ledger, thread)
  proved require ledger.items.get(item.id) is some(marked) and marked.answers.is_empty()
  spec before = (old ledger).items[item.id]
  claim fits(ledger, thread) and ledger.differs_only_at(old ledger, item.id)
  claim every answers: List<Answer> {
    if records_answers(item.answers, answers, thread)
        and can_answer(answers, before.passage, thread)
        and are_all_clear(before.reminders, answers) {
      ledger.items.get(item.id) == Item { ..before, answers }
    }
  }

  for at, answer in item.answers {
    invariant fits(ledger, thread) and ledger.differs_only_at(old ledger, item.id)
    invariant ledger.items.get(item.id) is some(now)
      and now == Item { ..before, answers: now.answers, reminders: now.reminders }
    invariant every answers: List<Answer> {
      if records_answers(item.answers, answers, thread)
          and can_answer(answers, before.passage, thread)
          and are_all_clear(before.reminders, answers) {
        ledger.items[item.id].answers == answers[..at]
          and ledger.items[item.id].reminders == before.reminders
      }
    }

    found = answer.anchor.find_in(thread, :whole_thread) else continue
    ledger.link(item.id, Answer { passage: found, extent: answer.extent }) catch _ { continue }
  }
}

spec fn can_chase(reminders: [Passage], asked: Passage, thread: Thread) -> Bool {
  share_no_word(reminders)
    and every reminder in reminders { thread.is_original(reminder) and reminder.follows(asked) }
}

fn restore_reminders(edit ledger: Ledger, thread: Thread, item: SavedItem) {
  proved require fits(ledger, thread)
  proved require ledger.items.get(item.id) is some(marked)
    and marked.answers.is_empty()
    and marked.reminders.is_empty()
  spec before = (old ledger).items[item.id]
  claim fits(ledger, thread) and ledger.differs_only_at(old ledger, item.id)
  claim ledger.items.get(item.id) is some(now)
    and now == Item { ..before, reminders: now.reminders }
  claim every reminders: List<Passage> {
    if records_reminders(item.reminders, reminders, thread)
        and can_chase(reminders, before.passage, thread) {
      ledger.items[item.id].reminders == reminders
    }
  }

  for at, anchor in item.reminders {
    invariant fits(ledger, thread) and ledger.differs_only_at(old ledger, item.id)
    invariant ledger.items.get(item.id) is some(now)
      and now == Item { ..before, reminders: now.reminders }
    invariant every reminders: List<Passage> {
      if records_reminders(item.reminders, reminders, thread)
          and can_chase(reminders, before.passage, thread) {
        ledger.items[item.id].reminders == reminders[..at]
      }
    }

    found = anchor.find_in(thread, :whole_thread) else continue
    ledger.chase(item.id, found) catch _ { continue }
  }
}

// A wait between two marks that have become one is left out, and so is one that closes a circle.
fn restore_waits(edit ledger: Ledger, thread: Thread, items: [SavedItem]) {
  proved require ledger.waits.all.is_empty()
  claim identical(ledger.items, old ledger.items)
  claim every saved: Ledger {
    if saved.items == ledger.items and records_waits(items, saved) { ledger.waits == saved.waits }
  }

  waits = waits_in(items)
  for at, wait in waits {
    invariant identical(ledger.items, old ledger.items)
    invariant every saved: Ledger {
      if saved.items == ledger.items and records_waits(items, saved) {
        every it: Wait { ledger.waits.all.has(it) == waits[..at].has(it) }
      }
    }

    prove every saved: Ledger {
      if saved.items == ledger.items and records_waits(items, saved) {
        ledger.items.has(wait.id)
          and ledger.items.has(wait.other)
          and not leads(ledger.waits.all, wait.other, wait.id)
      }
    } by {
      fits_back_in(saved.waits, ledger.waits, wait)
    }

    found = wait_as_shown(wait, thread, items, ledger) else continue
    ledger.add_wait(found) catch _ { continue }
  }
}

fn wait_as_shown(wait: Wait, thread: Thread, items: [SavedItem], shown: Ledger) -> Wait? {
  claim if shown.items.has(wait.id) and shown.items.has(wait.other) { result == wait }

  Wait {
    id: try id_as_shown(wait.id, thread, items, shown),
    other: try id_as_shown(wait.other, thread, items, shown),
  }
}

// A mark that has become one with another goes by that one's id.
fn id_as_shown(id: Int, thread: Thread, items: [SavedItem], shown: Ledger) -> Int? {
  if shown.items.has(id) { return id }
  (try items.first_where(item => item.id == id)).shown_as(thread, shown)?.id
}

spec fn are_located(found: [(Passage, SavedItem)], saved: [SavedItem], items: [Item]) -> Bool {
  found.size <= min(saved.size, items.size)
    and every i, it in found { it == (items[i].passage, saved[i]) }
}

// Two marks that turn out to be on copies of the same words become one.
fn locate(thread: Thread, items: [SavedItem]) -> List<(Passage, SavedItem)> {
  claim every it in result { thread.is_original(it.0) }
  claim every saved: Ledger {
    if is_saved_as(saved, items, thread) {
      result.size == items.size and are_located(result, items, saved.in_order())
    }
  }

  var found = List<(Passage, SavedItem)>()
  for at, item in items {
    invariant every saved: Ledger {
      if is_saved_as(saved, items, thread) {
        found.size == at and are_located(found, items, saved.in_order())
      }
    }

    passage = item.anchor.find_in(thread, :whole_thread) else continue
    if found.find_where(it => it.0.overlaps(passage) and it.1.kind == item.kind) is some(twin) {
      found[twin].1.absorb(item, thread, passage)
    } else {
      found.push((passage, item))
    }
  }

  found
}

// Where their terms differ, this one wins. Its links go last, since a link replaces an earlier one.
fn SavedItem.absorb(edit self, twin: SavedItem, thread: Thread, passage: Passage) {
  claim (@id, @kind, @anchor) == old (@id, @kind, @anchor)
  claim @answers == twin.answers + old @answers
  claim @reminders == twin.reminders + old @reminders

  // Of the days on which the two were settled, it keeps the earliest that the item doesn't follow.
  spec days = [old @settled_outside, twin.settled_outside]
  claim if @settled_outside is some(kept) { days.has(kept) and not precedes(kept, thread, passage) }
  claim every it in days {
    if it is some(day) and not precedes(day, thread, passage) {
      @settled_outside is some(kept) and kept <= day
    }
  }

  if @owed_by is none { @owed_by = twin.owed_by }
  if @owed_to is none { @owed_to = twin.owed_to }
  if @due is none { @due = twin.due }
  if @remark != twin.remark { @remark = "{@remark} {twin.remark}".trim() }
  @answers = twin.answers + @answers
  @reminders = twin.reminders + @reminders
  @settled_outside = [self, twin].filter_map(it => it.settled_in_time(thread, passage)).min()
}

// How many saved marks and links aren't among those that are shown. An older version of the page
// may have read their paste in a way that allowed them. Two that have become one are both still
// there. A wait between them is no loss, and nor is the later of the days that they were settled
// on.
pub fn count_left_out(thread: Thread, items: [SavedItem], shown: Ledger) -> Int {
  lost_waits = waits_in(items).count(saved => {
    wait = wait_as_shown(saved, thread, items, shown) else return true
    wait.id != wait.other and not shown.waits.all.has(wait)
  })

  lost_waits + items.sum(saved => {
    links = saved.answers.size + saved.reminders.size + Int(saved.settled_outside is not none)
    item = saved.shown_as(thread, shown) else return 1 + links
    is_day_lost = saved.settled_outside is some(day)
      and not (item.settled_outside is some(kept) and kept <= day)
    lost_answers = saved.answers.count(answer => {
      found = answer.anchor.find_in(thread, :whole_thread) else return true
      item.answer_at(found) is none
    })

    Int(is_day_lost) + lost_answers + saved.reminders.count(anchor => {
      found = anchor.find_in(thread, :whole_thread) else return true
      item.reminder_at(found) is none
    })
  })
}

fn SavedItem.shown_as(self, thread: Thread, shown: Ledger) -> Item? {
  found = try @anchor.find_in(thread, :whole_thread)
  shown.items.values().first_where(item => item.kind == @kind and item.passage.overlaps(found))
}

// The marks as they'd be saved today. An older version of the page may have read their paste
// another way.
pub fn refresh(thread: Thread, items: [SavedItem]) -> List<SavedItem> {
  save_items(thread, restore(thread, items))
}

// For the list of threads, which shouldn't have to read each one's mail.
pub fn SavedThread.count_open(self) -> Int { @items.count(item => item.is_open()) }

fn SavedItem.is_open(self) -> Bool {
  @settled_outside is none and @answers.all(answer => answer.extent == :partly)
}

// The list gives the count that the thread's own page and its note do.
pub proof fn list_agrees_with_ledger(saved: SavedThread, thread: Thread, ledger: Ledger) {
  require records_all(saved.items, ledger.in_order(), thread)
  claim saved.count_open() == ledger.count_open()

  items = ledger.in_order()
  prove every i, item in items { saved.items[i].is_open() == item.is_open() }
  prove every n in 0..=items.size {
    saved.items[..n].count(it => it.is_open()) == items[..n].count(it => it.is_open())
  }

  prove saved.items[..items.size].count(it => it.is_open()) == saved.count_open()
}
