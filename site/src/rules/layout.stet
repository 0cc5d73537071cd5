// Arranges a message for reading: lines are joined into paragraphs, and cut into sentences.
import ../mail/sentences { goes_on }
import ../mail/words { ends_sentence }
import ./folding { folds }
import ./message { Message, Row, has_a_row }
import ./passage { Passage }
import ./thread { Thread }

pub data Sentence { passage: Passage, starts_line: Bool }

pub data Paragraph { depth: Size, heading: Text?, sentences: List<Sentence> = [] }

pub data Section { is_folded: Bool, line_count: Int = 0, paragraphs: List<Paragraph> = [] }

spec fn Section.has(self, word: Int) -> Bool {
  any paragraph in @paragraphs { has_word(paragraph.sentences, word) }
}

spec fn has_word(sentences: [Sentence], word: Int) -> Bool {
  any sentence in sentences { sentence.passage.start <= word < sentence.passage.end }
}

spec fn Section.has_heading(self, text: Text) -> Bool {
  any paragraph in @paragraphs { paragraph.heading == text }
}

// Whether the row's words and heading are in a section that's folded, or in one that isn't.
spec fn is_placed(row: Row, all: [Section], is_folded: Bool) -> Bool {
  any section in all {
    section.is_folded == is_folded
      and (if row.heading is some(text) { section.has_heading(text) })
      and every word in row.start..row.end { section.has(word) }
  }
}

// Whether the section's last sentence, if it has one, ends here.
spec fn Section.stops_at(self, end: Int) -> Bool {
  paragraph = @paragraphs.last() else return true
  sentence = paragraph.sentences.last() else return true
  sentence.passage.end == end
}

pub fn sections(thread: Thread, number: Size) -> List<Section> {
  require number < thread.messages.size

  // Each line that isn't blank is laid out, and is folded or not as `folds` chose.
  spec email = thread.messages[number]
  spec chosen = folds(email)
  claim every at, row in email.rows { row.is_blank() or is_placed(row, result, chosen[at]) }

  // So every word that was first written here can be read without opening a fold.
  claim every at, word in email.words {
    if word.origin is none {
      any section in result { not section.is_folded and section.has(at) }
    }
  }

  message = thread.messages[number]
  var all = List<Section>()
  for at, is_folded in folds(message) {
    invariant every done, row in message.rows[..at] {
      row.is_blank() or is_placed(row, all, chosen[done])
    }

    invariant if all.last() is some(last) { at > 0 and last.stops_at(message.rows[at - 1].end) }

    if message.rows[at].is_blank() { continue }

    if all.last()?.is_folded != is_folded { all.push(Section { is_folded }) }
    all[all.size - 1].add_row(thread, number, at)
  }

  prove every at, word in message.words {
    if word.origin is none {
      any i, row in message.rows { row.start <= at < row.end and not chosen[i] }
    }
  } by {
    has_a_row(message.rows, message.words.size, at)
  }

  all
}

pub fn Section.sentences(self) -> List<Sentence> { @paragraphs.flat_map(it => it.sentences) }

fn Section.add_row(edit self, thread: Thread, number: Size, at: Size) {
  proved require number < thread.messages.size and at < thread.messages[number].rows.size
  spec added = thread.messages[number].rows[at]
  proved require @stops_at(added.start)
  claim @is_folded == old @is_folded and @stops_at(added.end)
  claim every word: Size {
    @has(word) == ((old self).has(word) or added.start <= word < added.end)
  }

  claim every text: Text {
    @has_heading(text) == ((old self).has_heading(text) or added.heading == text)
  }

  message = thread.messages[number]
  row = message.rows[at]
  continues = not @paragraphs.is_empty() and are_one_paragraph(message, message.rows[at - 1], row)
  if not continues {
    @paragraphs.push(Paragraph { depth: row.depth, heading: row.heading })
  }

  if row.has_words() { @line_count += 1 }
  starts_line = continues and not was_wrapped(message, message.rows[at - 1], row)
  add_words(edit @paragraphs[@paragraphs.size - 1].sentences, thread, number, row, starts_line)
}

fn add_words(
  edit sentences: List<Sentence>,
  thread: Thread,
  number: Size,
  row: Row,
  starts_line: Bool,
) {
  proved require if sentences.last() is some(last) { last.passage.end == row.start }
  claim if sentences.last() is some(last) { last.passage.end == row.end }
  claim every word: Size {
    has_word(sentences, word) == (has_word(old sentences, word) or row.start <= word < row.end)
  }

  for word in row.start..row.end {
    is_break = word == row.start and starts_line
    if sentences.is_empty() or is_break or starts_sentence(thread, number, word) {
      passage = Passage { message: number, start: word, end: word + 1 }
      sentences.push(Sentence { passage, starts_line: is_break })
    } else {
      sentences[sentences.size - 1].passage.end += 1
    }
  }
}

fn are_one_paragraph(message: Message, above: Row, row: Row) -> Bool {
  above.has_words()
    and row.has_words()
    and above.depth == row.depth
    and has_own_words(message, above) == has_own_words(message, row)
}

// This sets a reply apart from the copies around it. So it goes by whose the words are, and not by
// whether they must show: a reformatted or gathered line stays in its quotation's paragraph.
fn has_own_words(message: Message, row: Row) -> Bool {
  row.has_words()
    and (row.depth == 0 or message.words[row.start..row.end].any(word => word.is_own()))
}

// This decides what one click selects, once the words have been traced. A reply that's typed onto
// the end of a quoted line is a sentence of its own.
fn starts_sentence(thread: Thread, number: Size, at: Size) -> Bool {
  before = thread.messages[number].words[at - 1]
  word = thread.messages[number].words[at]
  if before.is_own() != word.is_own() { return true }

  // A reformatted copy stops where its original does, and not at a "Jos?" that stands for "José".
  original = before.stands_for else return ends_sentence(before.key)
  word.stands_for != original and ends_sentence(thread.words(original)[original.size() - 1].key)
}

const narrowest_wrap = 56

// Whether a mail program broke the line here. A break that the writer typed, as in a list, is kept.
fn was_wrapped(message: Message, above: Row, row: Row) -> Bool {
  // An address that was broken across lines is still in one piece.
  stands_for = message.words[row.start].stands_for
  if stands_for is not none and stands_for == message.words[row.start - 1].stands_for {
    return true
  }

  next = message.words[row.start].text
  is_numbered = next.size <= 3 and next[0].is_digit() and next[next.size - 1] is '.' | ')'
  if is_numbered or next is "-" | "*" | "•" { return false }

  width = message.words[above.start..above.end].sum(word => word.text.size + 1)
  width + next.size >= narrowest_wrap or goes_on(message.words[row.start])
}
