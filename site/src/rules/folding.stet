// Decides which lines of a message are folded away.
import ./message { Message, Row }

// A line that says something here: it has words, and is either unquoted or not wholly a copy.
pub fn is_new(message: Message, row: Row) -> Bool {
  row.has_words()
    and (row.depth == 0 or message.words[row.start..row.end].any(word => word.origin is none))
}

// A reply makes little sense without the end of the paragraph that it's replying to.
const context_rows = 4

fn is_context(message: Message, at: Size) -> Bool {
  var has_paragraph_ended = false
  for row in message.rows[at..min(at + context_rows + 2, message.rows.size)] {
    if is_new(message, row) { return true }
    if row.heading is not none or (has_paragraph_ended and row.has_words()) { return false }
    if not row.has_words() { has_paragraph_ended = true }
  }

  false
}

// Something that was typed here could pass for a heading, so one that leads to no quotation is
// shown.
fn is_stray_heading(message: Message, at: Size) -> Bool {
  row = message.rows[at]
  if row.heading is none or row.depth > 0 { return false }
  (message.rows[at..].first_where(below => below.has_words())?.depth else 0) == 0
}

// Says for each row whether it's folded.
pub fn folds(message: Message) -> List<Bool> {
  claim result.size == message.rows.size

  // Nothing is hidden but quoted copies of earlier words.
  claim every at, row in message.rows {
    every word in row.start..row.end {
      if result[at] { row.depth > 0 and message.words[word].origin is not none }
    }
  }

  // A line that was taken for a heading is hidden only if it's quoted, or the next words are.
  claim every at, row in message.rows {
    if result[at] and row.heading is not none and row.depth == 0 {
      any next in at..message.rows.size {
        below = message.rows[next]
        below.depth > 0
          and below.start < below.end
          and every above in message.rows[at..next] { above.start == above.end }
      }
    }
  }

  // A quoted copy is hidden, unless there's something new in the few lines from it on.
  claim every at, _ in message.rows {
    near = message.rows[at..min(at + 6, message.rows.size)]
    if every row in near { is_quoted_copy(message, row) } { result[at] }
  }

  List.filled_by(message.rows.size, at => {
    not (is_new(message, message.rows[at])
      or is_context(message, at)
      or is_stray_heading(message, at))
  })
}

spec fn is_quoted_copy(message: Message, row: Row) -> Bool {
  row.depth > 0
    and row.end <= message.words.size
    and every word in row.start..row.end { message.words[word].origin is not none }
}
