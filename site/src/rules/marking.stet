// Marks what a person has selected. A selection may be in any quoted copy, and stands for its
// original.
import time { Date }
import ./item { Answer, Extent, Item, Kind, Terms }
import ./ledger { Ledger, Refusal, is_chased, is_linked }
import ./passage { Passage }
import ./standing { date_of, precedes }
import ./thread { Thread }

// Whether every mark and link is on words where they were first written, and nothing was settled
// outside the thread before it was written.
pub spec fn fits(ledger: Ledger, thread: Thread) -> Bool {
  every _, item in ledger.items {
    thread.is_original(item.passage)
      and (every answer in item.answers { thread.is_original(answer.passage) })
      and (every reminder in item.reminders { thread.is_original(reminder) })
      and not (item.settled_outside is some(day) and precedes(day, thread, item.passage))
  }
}

// Returns the new item's id.
pub fn mark(edit ledger: Ledger, thread: Thread, kind: Kind, selected: Passage) -> Int {
  require thread.holds(selected)

  // A question counts once, whichever of its copies is selected.
  claim every _, item in old ledger.items {
    if thread.is_from(selected, item.passage) { fails }
  }

  claim if fails { identical(ledger, old ledger) }

  // Nothing else is refused.
  spec original = thread.original_of(selected)
  claim if fails {
    any _, item in old ledger.items { item.passage.overlaps(original) }
  }

  // It adds one open item, on the words where they were first written, and changes no other.
  claim if succeeds {
    not (old ledger.items).has(result)
      and ledger.differs_only_at(old ledger, result)
      and ledger.items.get(result) is some(item)
      and item.kind == kind
      and item.passage == original
      and item.answers.is_empty()
      and item.reminders.is_empty()
      and item.settled_outside is none
      and item.terms == usual_terms(thread, kind, original.message)
  }

  claim if fits(old ledger, thread) { fits(ledger, thread) }

  passage = thread.original_of(selected)
  id = (ledger.items.keys().max() else 0) + 1
  ledger.mark(id, kind, passage, usual_terms(thread, kind, passage.message))
  id
}

pub fn link(edit ledger: Ledger, thread: Thread, id: Int, selected: Passage, extent: Extent) {
  require thread.holds(selected)

  // Words from before the question don't become an answer by being quoted after it.
  spec before = (old ledger.items).get(id)
  claim if succeeds and before is some(item) {
    any word in selected.start..selected.end {
      spot = thread.first_written(selected.message, word).first()
      (spot.message, spot.word) >= (item.passage.message, item.passage.end)
    }
  }

  // Nothing else is refused.
  spec original = thread.original_of(selected)
  claim succeeds == (before is some(item) and original.follows(item.passage))
  claim if fails { identical(ledger, old ledger) }

  // The answer is kept as it was given, so only a full one settles the item.
  claim if succeeds and before is some(item) {
    is_linked(item, ledger.items[id], Answer { passage: original, extent })
  }

  claim if succeeds and extent == :fully { not ledger.is_open(id) }
  claim if extent == :partly and (old ledger).is_open(id) { ledger.is_open(id) }
  claim ledger.differs_only_at(old ledger, id)
  claim if fits(old ledger, thread) { fits(ledger, thread) }

  ledger.link(id, Answer { passage: thread.original_of(selected), extent })
}

pub fn chase(edit ledger: Ledger, thread: Thread, id: Int, selected: Passage) {
  require thread.holds(selected)

  // Words from before the item don't become a reminder by being quoted after it.
  spec before = (old ledger.items).get(id)
  spec original = thread.original_of(selected)
  claim succeeds == (before is some(item) and original.follows(item.passage))
  claim if fails { identical(ledger, old ledger) }
  claim if succeeds and before is some(item) { is_chased(item, ledger.items[id], original) }

  // A reminder is no debt, and settles none.
  claim every any_id: Int { ledger.items.has(any_id) == (old ledger.items).has(any_id) }
  claim if (old ledger).is_open(id) { ledger.is_open(id) }
  claim ledger.differs_only_at(old ledger, id)
  claim if fits(old ledger, thread) { fits(ledger, thread) }

  ledger.chase(id, thread.original_of(selected))
}

// Gives the day on which an item was settled outside the thread, or takes it away.
pub fn settle_outside(edit ledger: Ledger, thread: Thread, id: Int, day: Date?, today: Date) {
  // It's refused just if it hasn't come yet, or is before the item's own day.
  spec before = (old ledger.items).get(id)
  claim succeeds
    == (before is some(item)
      and if day is some(given) {
        given <= today and if date_of(thread, item.passage) is some(written) { written <= given }
      })

  claim if fails { identical(ledger, old ledger) }
  claim if succeeds and before is some(item) {
    ledger.items.get(id) == Item { ..item, settled_outside: day }
  }

  claim if succeeds and day is not none { not ledger.is_open(id) }

  // Settling one item settles no other, and restarts no clock.
  claim ledger.differs_only_at(old ledger, id)
  claim if fits(old ledger, thread) { fits(ledger, thread) }

  passage = ledger.items.get(id)?.passage else fail Refusal.no_such_item
  if day is some(given) {
    if given > today { fail Refusal.after_today }
    if precedes(given, thread, passage) { fail Refusal.answer_too_early }
  }

  ledger.set_settled_outside(id, day)
}

// Words that were typed out again may be an unmarked quotation, or the same question put to someone
// else. Only a person can tell, so the page points out the match and leaves it to them.
pub fn same_wording(ledger: Ledger, thread: Thread, passage: Passage) -> Item? {
  text = comparable(thread, passage)
  ledger.in_order().first_where(item => text.contains(comparable(thread, item.passage)))
}

fn comparable(thread: Thread, passage: Passage) -> Text {
  thread.words(passage).map(word => word.key.lower_ascii()).join(" ")
}

// A question is owed to its writer, and a promise by its writer.
pub fn usual_terms(thread: Thread, kind: Kind, message: Size) -> Terms {
  spec sender = thread.messages[message].sender
  claim sender == if kind == :question { result.owed_to } else { result.owed_by }
  claim result.due is none and result.remark == ""

  // The other party is the first on the To line, unless that's the writer.
  claim if thread.messages[message].to.first() is some(first) and first != sender {
    first == if kind == :question { result.owed_by } else { result.owed_to }
  }

  writer = thread.messages[message].sender
  reader = likely_reader(thread, message)
  match kind {
    :question => Terms { owed_by: reader, owed_to: writer }
    :promise => Terms { owed_by: writer, owed_to: reader }
  }
}

// A quoted message seldom says who it went to, so the guess is whoever wrote next, or else last.
fn likely_reader(thread: Thread, at: Size) -> Text {
  message = thread.messages[at]
  senders = thread.messages.map(other => other.sender)
  candidates = message.to + senders[at..] + senders[..at].reversed()
  candidates.first_where(name => name != message.sender) else "Someone"
}
