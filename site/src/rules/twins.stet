// Two marks that turn out to be on copies of the same words are twins, and become one.
import ./item { Item }
import ./ledger { Ledger }
import ./passage { Passage }
import ./saved { SavedItem, is_saved_as }
import ./standing { precedes }
import ./thread { Thread }
import ./waiting { Wait }

pub spec fn are_located(found: [(Passage, SavedItem)], saved: [SavedItem], items: [Item]) -> Bool {
  found.size <= min(saved.size, items.size)
    and every i, it in found { it == (items[i].passage, saved[i]) }
}

// Each mark that's still found, with its words, and with any twins taken into it.
pub fn locate(thread: Thread, items: [SavedItem]) -> List<(Passage, SavedItem)> {
  claim every it in result { thread.is_original(it.0) }
  claim every saved: Ledger {
    if is_saved_as(saved, items, thread) {
      result.size == items.size and are_located(result, items, saved.in_order())
    }
  }

  var found = List<(Passage, SavedItem)>()
  for at, item in items {
    invariant every saved: Ledger {
      if is_saved_as(saved, items, thread) {
        found.size == at and are_located(found, items, saved.in_order())
      }
    }

    passage = item.anchor.find_in(thread, :whole_thread) else continue
    if found.find_where(it => it.0.overlaps(passage) and it.1.kind == item.kind) is some(twin) {
      absorb(edit found[twin].1, item, thread, passage)
    } else {
      found.push((passage, item))
    }
  }

  found
}

// Where their terms differ, `item` wins. Its links go last, since a link replaces an earlier one.
fn absorb(edit item: SavedItem, twin: SavedItem, thread: Thread, passage: Passage) {
  claim (item.id, item.kind, item.anchor) == old (item.id, item.kind, item.anchor)
  claim item.answers == twin.answers + old item.answers
  claim item.reminders == twin.reminders + old item.reminders

  // Of the days on which the two were settled, it keeps the earliest that the item doesn't follow.
  spec days = [old item.settled_outside, twin.settled_outside]
  claim if item.settled_outside is some(kept) {
    days.has(kept) and not precedes(kept, thread, passage)
  }

  claim every it in days {
    if it is some(day) and not precedes(day, thread, passage) {
      item.settled_outside is some(kept) and kept <= day
    }
  }

  if item.owed_by is none { item.owed_by = twin.owed_by }
  if item.owed_to is none { item.owed_to = twin.owed_to }
  if item.due is none { item.due = twin.due }
  if item.remark != twin.remark { item.remark = "{item.remark} {twin.remark}".trim() }
  item.answers = twin.answers + item.answers
  item.reminders = twin.reminders + item.reminders
  item.settled_outside = [item, twin].filter_map(it => it.settled_in_time(thread, passage)).min()
}

// The item that a saved mark is now, or has become one with.
pub fn item_as_shown(saved: SavedItem, thread: Thread, shown: Ledger) -> Item? {
  found = try saved.anchor.find_in(thread, :whole_thread)
  shown.items.values().first_where(item => item.kind == saved.kind and item.passage.overlaps(found))
}

pub fn wait_as_shown(wait: Wait, thread: Thread, items: [SavedItem], shown: Ledger) -> Wait? {
  claim if shown.items.has(wait.id) and shown.items.has(wait.other) { result == wait }

  Wait {
    id: try id_as_shown(wait.id, thread, items, shown),
    other: try id_as_shown(wait.other, thread, items, shown),
  }
}

// A mark that has become one with another goes by that one's id.
fn id_as_shown(id: Int, thread: Thread, items: [SavedItem], shown: Ledger) -> Int? {
  if shown.items.has(id) { return id }
  item_as_shown(try items.first_where(item => item.id == id), thread, shown)?.id
}
