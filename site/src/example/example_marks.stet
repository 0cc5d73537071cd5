// The example comes half marked, so that it shows both the result and the work that leads to it.
import ../mail/words { keys }
import ../rules/anchor { Anchor }
import ../rules/item { Extent, Kind }
import ../rules/ledger { Ledger }
import ../rules/marking
import ../rules/passage { Passage }
import ../rules/thread { Thread }
import ../rules/waiting { Wait }

const items: [(Kind, Str)] = [
  (:question, "Is the domain still locked at the old registrar?"),
  (:question, "Will our email keep working while the transfer goes through?"),
  (:question, "Why is the transfer being held?"),
  (:question, "Are the existing MX records copied over, or do we have to enter them again?"),
  (:question, "Could you get a fresh authorisation code from your old provider?"),
  (:question, "Can you refund the second charge?"),
  (:promise, "I'll resubmit the transfer today."),
  (:promise, "I will ask our compliance team to review the hold within three working days."),
]

const answers: [(Int, Extent, Str)] = [
  (1, :fully, "No, it was unlocked the day you asked."),
  (2, :partly, "I need to check the mail records with Northgate."),
  (3, :fully, "The registry rejected the authorisation code, which had expired."),
  (5, :fully, "The new code is in your secure form now."),
  (6, :partly, "I have passed the double charge to our billing team."),
  (7, :fully, "Priya, I have resubmitted the transfer with a new code."),
]

const reminders: [(Int, Str)] = [
  (2, "Bringing this one back to the top, because I still don't know about our email."),
  (6, "I've just had my card statement, and both charges are still on it."),
]

pub fn example_ledger(thread: Thread) -> Ledger {
  claim if succeeds { marking.fits(result, thread) }

  var ledger = Ledger()
  for (kind, text) in items {
    _ = marking.mark(edit ledger, thread, kind, find(thread, text))
  }

  for (id, extent, text) in answers {
    marking.link(edit ledger, thread, id, find(thread, text), extent)
  }

  for (id, text) in reminders { marking.chase(edit ledger, thread, id, find(thread, text)) }

  // Tom can't answer for Maya's email until Priya answers for the MX records.
  ledger.add_wait(Wait { id: 2, other: 4 })
  ledger
}

fn find(thread: Thread, text: Str) -> Passage {
  anchor = Anchor { keys: keys(text), sender: "", sent: none, message: 0, start: 0 }
  anchor.find_in(thread, :whole_thread) else panic("the story doesn't say: {text}")
}
