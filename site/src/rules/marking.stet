// Marks what a person has selected. A selection may be in any quoted copy, and stands for its
// original.
import ./item { Answer, Extent, Item, Kind, Terms }
import ./ledger { Ledger }
import ./passage { Passage }
import ./thread { Thread }

// Whether every selected word is one of `original`'s, or a copy of one.
spec fn is_from(thread: Thread, selected: Passage, original: Passage) -> Bool {
  every word in selected.start..selected.end {
    original.has(thread.first_written(selected.message, word))
  }
}

// Returns the new item's id.
pub fn mark(edit ledger: Ledger, thread: Thread, kind: Kind, selected: Passage) -> Int {
  require thread.holds(selected)

  // A question counts once, whichever of its copies is selected.
  claim every _, item in old ledger.items {
    if is_from(thread, selected, item.passage) { fails }
  }

  claim if fails { identical(ledger, old ledger) }

  // Nothing else is refused.
  spec original = thread.original_of(selected)
  claim if fails {
    any _, item in old ledger.items { item.passage.overlaps(original) }
  }

  passage = thread.original_of(selected)
  id = (ledger.items.keys().max() else 0) + 1
  ledger.mark(id, kind, passage, usual_terms(thread, kind, passage.message))
  id
}

pub fn link(edit ledger: Ledger, thread: Thread, id: Int, selected: Passage, extent: Extent) {
  require thread.holds(selected)

  // Words from before the question don't become an answer by being quoted after it.
  claim if succeeds and (old ledger.items).get(id) is some(item) {
    any word in selected.start..selected.end {
      thread.first_written(selected.message, word).message >= item.passage.message
    }
  }

  ledger.link(id, Answer { passage: thread.original_of(selected), extent })
}

// Words that were typed out again may be an unmarked quotation, or the same question put to someone
// else. Only a person can tell, so the page points out the match and leaves it to them.
pub fn same_wording(ledger: Ledger, thread: Thread, passage: Passage) -> Item? {
  text = comparable(thread, passage)
  ledger.in_order().first_where(item => text.contains(comparable(thread, item.passage)))
}

fn comparable(thread: Thread, passage: Passage) -> Text {
  thread.words(passage).map(word => word.key.lower_ascii()).join(" ")
}

// A question is owed to its writer, and a promise by its writer.
pub fn usual_terms(thread: Thread, kind: Kind, message: Size) -> Terms {
  writer = thread.messages[message].sender
  reader = likely_reader(thread, message)
  match kind {
    :question => Terms { owed_by: reader, owed_to: writer }
    :promise => Terms { owed_by: writer, owed_to: reader }
  }
}

// A quoted message seldom says who it went to, so the guess is whoever wrote next, or else last.
fn likely_reader(thread: Thread, at: Size) -> Text {
  message = thread.messages[at]
  senders = thread.messages.map(other => other.sender)
  candidates = message.to + senders[at..] + senders[..at].reversed()
  candidates.first_where(name => name != message.sender) else "Someone"
}
