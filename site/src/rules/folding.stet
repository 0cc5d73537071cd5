// Decides which lines of a message are folded away.
import ./message { Message, Row }

// A line that says something here: it has words, and is either unquoted or not wholly a copy.
pub fn is_new(message: Message, row: Row) -> Bool {
  row.has_words()
    and (row.depth == 0 or message.words[row.start..row.end].any(word => word.origin is none))
}

// A reply makes little sense without the end of the paragraph that it's replying to.
const context_rows = 4

fn is_context(message: Message, at: Size) -> Bool {
  var has_paragraph_ended = false
  for row in message.rows[at..min(at + context_rows + 2, message.rows.size)] {
    if is_new(message, row) { return true }
    if row.heading is not none or (has_paragraph_ended and row.has_words()) { return false }
    if not row.has_words() { has_paragraph_ended = true }
  }

  false
}

// Says for each row whether it's folded.
pub fn folds(message: Message) -> List<Bool> {
  claim result.size == message.rows.size

  // Nothing is hidden but quoted copies of earlier words.
  claim every at, row in message.rows {
    every word in row.start..row.end {
      if result[at] { row.depth > 0 and message.words[word].origin is not none }
    }
  }

  List.filled_by(message.rows.size, at => {
    not is_new(message, message.rows[at]) and not is_context(message, at)
  })
}
