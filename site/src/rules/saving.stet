// Turns the marks into what's saved.
import ./anchor { anchor_at }
import ./item { Item, Terms }
import ./ledger { Ledger }
import ./marking { fits, usual_terms }
import ./placing { restore }
import ./saved { SavedAnswer, SavedItem, records_all, records_waits }
import ./thread { Thread }
import ./waiting { Wait }

pub fn save_items(thread: Thread, ledger: Ledger) -> List<SavedItem> {
  proved require fits(ledger, thread)
  claim records_all(result, ledger.in_order(), thread) and records_waits(result, ledger)

  // The page shows only what it reads back, so this carries each claim on a change to the screen.
  claim if restore(thread, result) returns shown { shown == ledger }

  ledger.in_order().map(item => save_item(thread, ledger, item))
}

fn save_item(thread: Thread, ledger: Ledger, item: Item) -> SavedItem {
  claim result.records(item, thread)
  claim every other: Int {
    result.waits_on.has(other) == ledger.waits.all.has(Wait { id: item.id, other })
  }

  usual = usual_terms(thread, item.kind, item.passage.message)
  Terms { owed_by, owed_to, due, remark } = item.terms
  SavedItem {
    id: item.id,
    kind: item.kind,
    anchor: anchor_at(thread, item.passage),
    owed_by: if owed_by == usual.owed_by { none } else { owed_by },
    owed_to: if owed_to == usual.owed_to { none } else { owed_to },
    due,
    remark,
    answers: item.answers.map(it => SavedAnswer {
      anchor: anchor_at(thread, it.passage),
      extent: it.extent,
    }),
    reminders: item.reminders.map(it => anchor_at(thread, it)),
    waits_on: ledger.awaited_by(item.id).map(other => other.id),
    settled_outside: item.settled_outside,
  }
}

// The marks as they'd be saved today. An older version of the page may have read their paste
// another way.
pub fn refresh(thread: Thread, items: [SavedItem]) -> List<SavedItem> {
  save_items(thread, restore(thread, items))
}
