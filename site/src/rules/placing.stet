// Puts saved marks back in their thread.
import ./item { Answer, Item }
import ./ledger { Ledger, are_all_clear, are_apart, share_no_word }
import ./marking { fits, usual_terms }
import ./passage { Passage }
import ./saved {
  SavedItem, is_saved_as, records_answers, records_reminders, records_waits, waits_in,
}
import ./standing { precedes }
import ./thread { Thread }
import ./twins { locate, wait_as_shown }
import ./waiting { Wait, fits_back_in, leads }

// Marks go back in through the ledger's own rules. One whose words have gone, or that would now
// break a rule, is left out. The thread has to be read from the paste that they were saved with,
// though an older version may have read it another way. For any other paste, use a `Correction`.
pub fn restore(thread: Thread, items: [SavedItem]) -> Ledger {
  claim fits(result, thread)
  claim every saved: Ledger {
    if is_saved_as(saved, items, thread) and records_waits(items, saved) { result == saved }
  }

  var ledger = restore_items(thread, items)
  restore_waits(edit ledger, thread, items)
  ledger
}

fn restore_items(thread: Thread, items: [SavedItem]) -> Ledger {
  claim fits(result, thread) and result.waits.all.is_empty()
  claim every saved: Ledger {
    if is_saved_as(saved, items, thread) { result.items == saved.items }
  }

  var ledger = Ledger()
  for at, (passage, item) in locate(thread, items) {
    invariant fits(ledger, thread) and ledger.waits.all.is_empty()
    invariant every saved: Ledger {
      if is_saved_as(saved, items, thread) { has_just(ledger, saved.in_order()[..at]) }
    }

    prove every saved: Ledger {
      if is_saved_as(saved, items, thread) {
        wanted = saved.in_order()[at]
        item.records(wanted, thread)
          and passage == wanted.passage
          and has_room_for(ledger, wanted, thread)
      }
    }

    restore_item(edit ledger, thread, passage, item)
  }

  ledger
}

spec fn has_just(ledger: Ledger, items: [Item]) -> Bool {
  (every item in items { ledger.items.get(item.id) == item }) and every id, _ in ledger.items {
    any item in items { item.id == id }
  }
}

spec fn has_room_for(ledger: Ledger, item: Item, thread: Thread) -> Bool {
  not ledger.items.has(item.id)
    and can_answer(item.answers, item.passage, thread)
    and can_chase(item.reminders, item.passage, thread)
    and are_all_clear(item.reminders, item.answers)
    and not (item.settled_outside is some(day) and precedes(day, thread, item.passage))
    and every _, other in ledger.items { not other.passage.overlaps(item.passage) }
}

fn restore_item(edit ledger: Ledger, thread: Thread, passage: Passage, item: SavedItem) {
  proved require fits(ledger, thread) and thread.is_original(passage)
  claim fits(ledger, thread) and ledger.differs_only_at(old ledger, item.id)
  claim every wanted: Item {
    if item.records(wanted, thread)
        and passage == wanted.passage
        and has_room_for(old ledger, wanted, thread) {
      ledger.items.get(item.id) == wanted
    }
  }

  terms = item.terms(usual_terms(thread, item.kind, passage.message))
  ledger.mark(item.id, item.kind, passage, terms) catch _ { return }
  ledger.set_settled_outside(item.id, item.settled_in_time(thread, passage)) catch _ {
    panic("the item was just marked")
  }

  // Answers go last, so that words that have become both stay an answer, and no debt is reopened.
  restore_reminders(edit ledger, thread, item)
  restore_answers(edit ledger, thread, item)
}

// Whether these could all be linked to an item on these words, each as it is.
spec fn can_answer(answers: [Answer], asked: Passage, thread: Thread) -> Bool {
  are_apart(answers) and every answer in answers {
    thread.is_original(answer.passage) and answer.passage.follows(asked)
  }
}

fn restore_answers(edit ledger: Ledger, thread: Thread, item: SavedItem) {
  proved require fits(ledger, thread)
  proved require ledger.items.get(item.id) is some(marked) and marked.answers.is_empty()
  spec before = (old ledger).items[item.id]
  claim fits(ledger, thread) and ledger.differs_only_at(old ledger, item.id)
  claim every answers: List<Answer> {
    if records_answers(item.answers, answers, thread)
        and can_answer(answers, before.passage, thread)
        and are_all_clear(before.reminders, answers) {
      ledger.items.get(item.id) == Item { ..before, answers }
    }
  }

  for at, answer in item.answers {
    invariant fits(ledger, thread) and ledger.differs_only_at(old ledger, item.id)
    invariant ledger.items.get(item.id) is some(now)
      and now == Item { ..before, answers: now.answers, reminders: now.reminders }
    invariant every answers: List<Answer> {
      if records_answers(item.answers, answers, thread)
          and can_answer(answers, before.passage, thread)
          and are_all_clear(before.reminders, answers) {
        ledger.items[item.id].answers == answers[..at]
          and ledger.items[item.id].reminders == before.reminders
      }
    }

    found = answer.anchor.find_in(thread, :whole_thread) else continue
    ledger.link(item.id, Answer { passage: found, extent: answer.extent }) catch _ { continue }
  }
}

spec fn can_chase(reminders: [Passage], asked: Passage, thread: Thread) -> Bool {
  share_no_word(reminders)
    and every reminder in reminders { thread.is_original(reminder) and reminder.follows(asked) }
}

fn restore_reminders(edit ledger: Ledger, thread: Thread, item: SavedItem) {
  proved require fits(ledger, thread)
  proved require ledger.items.get(item.id) is some(marked)
    and marked.answers.is_empty()
    and marked.reminders.is_empty()
  spec before = (old ledger).items[item.id]
  claim fits(ledger, thread) and ledger.differs_only_at(old ledger, item.id)
  claim ledger.items.get(item.id) is some(now)
    and now == Item { ..before, reminders: now.reminders }
  claim every reminders: List<Passage> {
    if records_reminders(item.reminders, reminders, thread)
        and can_chase(reminders, before.passage, thread) {
      ledger.items[item.id].reminders == reminders
    }
  }

  for at, anchor in item.reminders {
    invariant fits(ledger, thread) and ledger.differs_only_at(old ledger, item.id)
    invariant ledger.items.get(item.id) is some(now)
      and now == Item { ..before, reminders: now.reminders }
    invariant every reminders: List<Passage> {
      if records_reminders(item.reminders, reminders, thread)
          and can_chase(reminders, before.passage, thread) {
        ledger.items[item.id].reminders == reminders[..at]
      }
    }

    found = anchor.find_in(thread, :whole_thread) else continue
    ledger.chase(item.id, found) catch _ { continue }
  }
}

// A wait between two marks that have become one is left out, and so is one that closes a circle.
fn restore_waits(edit ledger: Ledger, thread: Thread, items: [SavedItem]) {
  proved require ledger.waits.all.is_empty()
  claim identical(ledger.items, old ledger.items)
  claim every saved: Ledger {
    if saved.items == ledger.items and records_waits(items, saved) { ledger.waits == saved.waits }
  }

  waits = waits_in(items)
  for at, wait in waits {
    invariant identical(ledger.items, old ledger.items)
    invariant every saved: Ledger {
      if saved.items == ledger.items and records_waits(items, saved) {
        every it: Wait { ledger.waits.all.has(it) == waits[..at].has(it) }
      }
    }

    prove every saved: Ledger {
      if saved.items == ledger.items and records_waits(items, saved) {
        ledger.items.has(wait.id)
          and ledger.items.has(wait.other)
          and not leads(ledger.waits.all, wait.other, wait.id)
      }
    } by {
      fits_back_in(saved.waits, ledger.waits, wait)
    }

    found = wait_as_shown(wait, thread, items, ledger) else continue
    ledger.add_wait(found) catch _ { continue }
  }
}
