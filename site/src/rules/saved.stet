// What's saved of a thread. Everything else is worked out from this. saving.stet writes it,
// placing.stet reads it back with the help of twins.stet, and losses.stet counts what didn't fit.
import json { Json }
import time { Date }
import ./anchor { Anchor }
import ./item { Answer, Extent, Item, Kind, Terms }
import ./ledger { Ledger }
import ./marking { fits, usual_terms }
import ./passage { Passage }
import ./standing { precedes }
import ./thread { Thread }
import ./waiting { Wait }

pub data SavedAnswer { anchor: Anchor, extent: Extent }

// A name is saved only if it was chosen by hand, so that the others follow the thread's spelling.
// `waits_on` has the ids of other items.
pub data SavedItem {
  id: Int,
  kind: Kind,
  anchor: Anchor,
  owed_by: Text?,
  owed_to: Text?,
  due: Date?,
  remark: Text,
  answers: List<SavedAnswer>,
  reminders: List<Anchor> = [],
  waits_on: List<Int> = [],
  settled_outside: Date? = none,
}

// `dismissed` has the cues that turned out to be neither questions nor promises.
pub data SavedThread {
  title: Text,
  paste: Text,
  created: Moment,
  items: List<SavedItem> = [],
  dismissed: List<Anchor> = [],
}

SavedThread is Json

// Whether this has all that there is to know of the item, apart from what it waits on.
pub spec fn SavedItem.records(self, item: Item, thread: Thread) -> Bool {
  (@id, @kind, @settled_outside) == (item.id, item.kind, item.settled_outside)
    and @anchor.is_at(thread, item.passage)
    and @terms(usual_terms(thread, item.kind, item.passage.message)) == item.terms
    and records_answers(@answers, item.answers, thread)
    and records_reminders(@reminders, item.reminders, thread)
}

pub spec fn records_answers(saved: [SavedAnswer], answers: [Answer], thread: Thread) -> Bool {
  saved.size == answers.size and every i, answer in answers {
    saved[i].extent == answer.extent and saved[i].anchor.is_at(thread, answer.passage)
  }
}

pub spec fn records_reminders(saved: [Anchor], reminders: [Passage], thread: Thread) -> Bool {
  saved.size == reminders.size
    and every i, reminder in reminders { saved[i].is_at(thread, reminder) }
}

pub spec fn records_all(saved: [SavedItem], items: [Item], thread: Thread) -> Bool {
  saved.size == items.size and every i, item in items { saved[i].records(item, thread) }
}

pub spec fn is_saved_as(ledger: Ledger, items: [SavedItem], thread: Thread) -> Bool {
  fits(ledger, thread) and records_all(items, ledger.in_order(), thread)
}

pub spec fn records_waits(saved: [SavedItem], ledger: Ledger) -> Bool {
  every wait: Wait { ledger.waits.all.has(wait) == has_wait(saved, wait) }
}

spec fn has_wait(saved: [SavedItem], wait: Wait) -> Bool {
  any item in saved { item.id == wait.id and item.waits_on.has(wait.other) }
}

pub fn waits_in(items: [SavedItem]) -> List<Wait> {
  claim every wait: Wait { result.has(wait) == has_wait(items, wait) }

  items.flat_map(item => item.waits_on.map(other => Wait { id: item.id, other }))
}

pub fn SavedItem.terms(self, usual: Terms) -> Terms {
  Terms {
    owed_by: @owed_by else usual.owed_by,
    owed_to: @owed_to else usual.owed_to,
    due: @due,
    remark: @remark,
  }
}

// A change to the mail may have put the item after the day that it was settled on.
pub fn SavedItem.settled_in_time(self, thread: Thread, passage: Passage) -> Date? {
  day = try @settled_outside
  if precedes(day, thread, passage) { none } else { day }
}

// For the list of threads, which shouldn't have to read each one's mail.
pub fn SavedThread.count_open(self) -> Int { @items.count(item => item.is_open()) }

fn SavedItem.is_open(self) -> Bool {
  @settled_outside is none and @answers.all(answer => answer.extent == :partly)
}

// The list gives the count that the thread's own page and its note do.
pub proof fn list_agrees_with_ledger(saved: SavedThread, thread: Thread, ledger: Ledger) {
  require records_all(saved.items, ledger.in_order(), thread)
  claim saved.count_open() == ledger.count_open()

  items = ledger.in_order()
  prove every i, item in items { saved.items[i].is_open() == item.is_open() }
  prove every n in 0..=items.size {
    saved.items[..n].count(it => it.is_open()) == items[..n].count(it => it.is_open())
  }

  prove saved.items[..items.size].count(it => it.is_open()) == saved.count_open()
}
