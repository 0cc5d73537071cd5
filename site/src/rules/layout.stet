// Arranges a message for reading: lines are joined into paragraphs, and cut into sentences.
import ../mail/words { ends_sentence }
import ./folding { folds, is_new }
import ./message { Message, Row }
import ./passage { Passage }

pub data Sentence { passage: Passage, starts_line: Bool }

// `is_new` is false for a paragraph that only repeats an earlier message.
pub data Paragraph { depth: Size, is_new: Bool, heading: Text?, sentences: List<Sentence> = [] }

pub data Section { is_folded: Bool, line_count: Int = 0, paragraphs: List<Paragraph> = [] }

// `number` is the message's position in its thread.
pub fn sections(message: Message, number: Size) -> List<Section> {
  var all = List<Section>()
  for at, is_folded in folds(message) {
    row = message.rows[at]
    if not row.has_words() and row.heading is none { continue }

    if all.last()?.is_folded != is_folded { all.push(Section { is_folded }) }
    all[all.size - 1].add_row(message, number, at)
  }

  all
}

pub fn Section.sentences(self) -> List<Sentence> { @paragraphs.flat_map(it => it.sentences) }

fn Section.add_row(edit self, message: Message, number: Size, at: Size) {
  row = message.rows[at]
  continues = not @paragraphs.is_empty() and are_one_paragraph(message, message.rows[at - 1], row)
  if not continues {
    @paragraphs.push(Paragraph {
      depth: row.depth,
      is_new: is_new(message, row),
      heading: row.heading,
    })
  }

  if row.has_words() { @line_count += 1 }
  starts_line = continues and not was_wrapped(message, message.rows[at - 1], row)
  edit sentences = @paragraphs[@paragraphs.size - 1].sentences
  for word in row.start..row.end {
    is_break = word == row.start and starts_line
    if sentences.is_empty() or is_break or starts_sentence(message, word) {
      passage = Passage { message: number, start: word, end: word + 1 }
      sentences.push(Sentence { passage, starts_line: is_break })
    } else {
      sentences[sentences.size - 1].passage.end += 1
    }
  }
}

fn are_one_paragraph(message: Message, above: Row, row: Row) -> Bool {
  above.has_words()
    and row.has_words()
    and above.depth == row.depth
    and is_new(message, above) == is_new(message, row)
}

// A reply that's typed onto the end of a quoted line is a sentence of its own.
fn starts_sentence(message: Message, at: Size) -> Bool {
  before = message.words[at - 1]
  ends_sentence(before.key) or (before.origin is none) != (message.words[at].origin is none)
}

const narrowest_wrap = 56

// Whether a mail program broke the line here. A break that the writer typed, as in a list, is kept.
fn was_wrapped(message: Message, above: Row, row: Row) -> Bool {
  next = message.words[row.start].text
  is_numbered = next.size <= 3 and next[0].is_digit() and next[next.size - 1] is '.' | ')'
  if is_numbered or next is "-" | "*" | "•" { return false }

  width = message.words[above.start..above.end].sum(word => word.text.size + 1)
  width + next.size >= narrowest_wrap or next[0] is 'a'..='z'
}
