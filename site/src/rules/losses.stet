// Counts what's saved but couldn't be put back, so that the page can say so.
import ./ledger { Ledger }
import ./saved { SavedItem, waits_in }
import ./thread { Thread }
import ./twins { item_as_shown, wait_as_shown }
import ./waiting { Wait }

// How many saved marks and links aren't among those that are shown. An older version of the page
// may have read their paste in a way that allowed them. Two that have become one are both still
// there.
pub fn count_left_out(thread: Thread, items: [SavedItem], shown: Ledger) -> Int {
  waits_in(items).count(wait => is_wait_lost(wait, thread, items, shown))
    + items.sum(saved => count_lost_from(saved, thread, shown))
}

// A wait between two marks that have become one is no loss.
fn is_wait_lost(saved: Wait, thread: Thread, items: [SavedItem], shown: Ledger) -> Bool {
  wait = wait_as_shown(saved, thread, items, shown) else return true
  wait.id != wait.other and not shown.waits.all.has(wait)
}

// Of a mark, its answers, its reminders and the day that it was settled outside the thread.
fn count_lost_from(saved: SavedItem, thread: Thread, shown: Ledger) -> Int {
  links = saved.answers.size + saved.reminders.size + Int(saved.settled_outside is not none)
  item = item_as_shown(saved, thread, shown) else return 1 + links

  lost_answers = saved.answers.count(answer => {
    found = answer.anchor.find_in(thread, :whole_thread) else return true
    item.answer_at(found) is none
  })

  lost_reminders = saved.reminders.count(anchor => {
    found = anchor.find_in(thread, :whole_thread) else return true
    item.reminder_at(found) is none
  })

  // The later of two twins' days is no loss.
  is_day_lost =
    saved.settled_outside is some(day) and not (item.settled_outside is some(kept) and kept <= day)
  lost_answers + lost_reminders + Int(is_day_lost)
}
