// Cuts a sentence into pieces that are each highlighted in one way. A quoted copy is highlighted as
// its original is.
import ./item { Extent, Kind }
import ./ledger { Ledger }
import ./passage { Passage, Spot }
import ./thread { Thread }

// What the highlighted words are to the item.
pub type Role = itself | answer(Extent) | reminder

pub data Highlight { id: Int, tag: Text, kind: Kind, role: Role, passage: Passage }

pub fn highlights(ledger: Ledger) -> List<Highlight> {
  var all = List<Highlight>()
  for item in ledger.in_order() {
    own = Highlight {
      id: item.id,
      tag: item.tag(),
      kind: item.kind,
      role: :itself,
      passage: item.passage,
    }

    all.push(own)
    for answer in item.answers {
      all.push(Highlight { ..own, role: :answer(answer.extent), passage: answer.passage })
    }

    for passage in item.reminders { all.push(Highlight { ..own, role: :reminder, passage }) }
  }

  all
}

fn Highlight.is_on(self, thread: Thread, message: Size, word: Size) -> Bool {
  spec it = thread.messages[message].words[word]
  claim if it.stands_for is some(replaced) {
    result == @passage.overlaps(replaced)
  } else {
    result == @passage.has(it.origin else Spot { message, word })
  }

  @passage.overlaps(thread.first_written(message, word))
}

// `ending` has those of its highlights that end here, which is where their tags are drawn.
pub data Piece {
  passage: Passage,
  is_copy: Bool,
  highlights: List<Highlight>,
  ending: List<Highlight>,
}

spec fn are_end_to_end(all: [Piece], message: Int, start: Int, end: Int) -> Bool {
  (all.last()?.passage.end else start) == end and every at, piece in all {
    piece.passage.message == message
      and piece.passage.start == if at == 0 { start } else { all[at - 1].passage.end }
  }
}

pub fn pieces(thread: Thread, all: [Highlight], sentence: Passage) -> List<Piece> {
  // Every word is drawn, once and in order.
  claim are_end_to_end(result, sentence.message, sentence.start, sentence.end)

  // Each has the highlights that are on its original, and no others.
  claim every piece in result {
    every word in piece.passage.start..piece.passage.end {
      piece.highlights == all.filter(it => it.is_on(thread, sentence.message, word))
    }
  }

  var found = List<Piece>()
  for word in sentence.start..sentence.end {
    invariant are_end_to_end(found, sentence.message, sentence.start, word)

    original = thread.first_written(sentence.message, word)
    here = all.filter(highlight => highlight.is_on(thread, sentence.message, word))
    ending = here.filter(highlight => highlight.passage.end <= original.end)
    if found.last()?.highlights == here {
      edit piece = found[found.size - 1]
      piece.passage.end += 1
      piece.ending = ending
    } else {
      passage = Passage { ..sentence, start: word, end: word + 1 }
      found.push(Piece {
        passage,
        is_copy: original.message != sentence.message,
        highlights: here,
        ending,
      })
    }
  }

  found
}

pub fn Piece.kind(self) -> Kind? { @highlights.first_where(it => it.role == :itself)?.kind }

pub fn Piece.is_answer(self) -> Bool { @highlights.any(it => it.role is :answer(_)) }

pub fn Piece.is_reminder(self) -> Bool { @highlights.any(it => it.role == :reminder) }

// The words that the bytes from `from` up to `to` touch, in the text that begins at `first`.
pub fn words_touched(thread: Thread, first: Spot, from: Int, to: Int) -> Passage? {
  var touched: Passage? = none, offset = 0
  for i, word in thread.messages[first.message].words[first.word..] {
    if i > 0 and word.follows_space { offset += 1 }
    if offset >= to { break }

    offset += word.text.size
    at = first.word + i
    if offset > from {
      touched = Passage { message: first.message, start: touched?.start else at, end: at + 1 }
    }
  }

  touched
}
