// Decides which lines of a message are folded away.
import ../mail/words { ends_sentence }
import ./message { Message, Row, Word }

// Whether the line is unquoted, or has a word that can't be folded. It needn't have any of its
// writer's own, since a reformatted or gathered copy has to show too.
fn must_show(message: Message, row: Row) -> Bool {
  row.has_words()
    and (row.depth == 0 or message.words[row.start..row.end].any(word => word.must_show()))
}

// A reply makes little sense without the end of the paragraph that it's replying to.
const context_rows = 4

fn is_context(message: Message, at: Size) -> Bool {
  var has_paragraph_ended = false
  for row in message.rows[at..min(at + context_rows + 2, message.rows.size)] {
    if must_show(message, row) { return true }
    if row.heading is not none or (has_paragraph_ended and row.has_words()) { return false }
    if not row.has_words() { has_paragraph_ended = true }
  }

  false
}

fn opens_paragraph(message: Message, at: Size) -> Bool {
  at == 0
    or not message.rows[at - 1].has_words()
    or message.rows[at - 1].depth != message.rows[at].depth
}

// Whether a sentence that has a new word is unfinished after these words, given whether one was
// before.
fn ends_mid_reply(words: [Word], starts_mid_reply: Bool) -> Bool {
  claim result == ((starts_mid_reply and has_no_stop(words)) or has_unfinished_reply(words))

  var is_mid_reply = starts_mid_reply
  for word in words {
    is_mid_reply = (is_mid_reply or word.must_show()) and not ends_sentence(word.key)
  }

  is_mid_reply
}

// Something that was typed here could pass for a heading, so one that leads to no quotation is
// shown.
fn is_stray_heading(message: Message, at: Size) -> Bool {
  row = message.rows[at]
  if row.heading is none or row.depth > 0 { return false }
  (message.rows[at..].first_where(below => below.has_words())?.depth else 0) == 0
}

// Says for each row whether it's folded.
pub fn folds(message: Message) -> List<Bool> {
  claim result.size == message.rows.size

  // Nothing is hidden but quoted copies of earlier words.
  claim every at, row in message.rows {
    every word in row.start..row.end {
      if result[at] { row.depth > 0 and message.words[word].origin is not none }
    }
  }

  // A line that was taken for a heading is hidden only if it's quoted, or the next words are.
  claim every at, row in message.rows {
    if result[at] and row.heading is not none and row.depth == 0 {
      any next in at..message.rows.size {
        below = message.rows[next]
        below.depth > 0
          and below.start < below.end
          and every above in message.rows[at..next] { above.start == above.end }
      }
    }
  }

  // Even if some of a reply's words are taken for copies, its sentence isn't cut short.
  claim every at, _ in message.rows {
    if ends_a_reply(message, at) { not result[at] }
  }

  // A quoted copy is hidden, unless it ends such a sentence or something new comes soon after it.
  claim every at, _ in message.rows {
    near = message.rows[at..min(at + 6, message.rows.size)]
    if not ends_a_reply(message, at) and every row in near { is_quoted_copy(message, row) } {
      result[at]
    }
  }

  var all = List<Bool>(), is_mid_reply = false
  for at, row in message.rows {
    invariant is_mid_reply == is_unfinished(message, at - 1)
    invariant all.size == at and every done, it in message.rows[..at] {
      if all[done] and it.has_words() { is_quoted_copy(message, it) }
    }

    is_rest = is_mid_reply and not opens_paragraph(message, at)
    all.push(
      not (must_show(message, row)
        or is_rest
        or is_context(message, at)
        or is_stray_heading(message, at))
    )
    is_mid_reply = ends_mid_reply(message.words[row.start..row.end], is_rest)
  }

  all
}

spec fn ends_a_reply(message: Message, at: Size) -> Bool {
  at < message.rows.size and is_unfinished(message, at - 1) and not opens_paragraph(message, at)
}

// Whether the row ends partway through a sentence that has a new word, on it or on the rows above.
spec fn is_unfinished(message: Message, at: Int) -> Bool {
  decreases at + 1

  row = message.rows.get(at) else return false
  if row.end > message.words.size { return false }

  words = message.words[row.start..row.end]
  is_rest = at > 0 and not opens_paragraph(message, at) and is_unfinished(message, at - 1)
  (is_rest and has_no_stop(words)) or has_unfinished_reply(words)
}

spec fn has_unfinished_reply(words: [Word]) -> Bool {
  any i, word in words {
    word.origin is none and every later in i..words.size { not ends_sentence(words[later].key) }
  }
}

spec fn has_no_stop(words: [Word]) -> Bool {
  every word in words { not ends_sentence(word.key) }
}

spec fn is_quoted_copy(message: Message, row: Row) -> Bool {
  row.depth > 0
    and row.end <= message.words.size
    and every word in row.start..row.end { message.words[word].origin is not none }
}
