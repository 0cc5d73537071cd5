// One email, as a list of words that each know where they were first written.
import time { Date }
import ./passage { Passage, Spot }

// Tracing settles two things about a word: whose it is, and whether it may be folded away.
pub data Word {
  text: Text,
  // What's compared to recognize a copy.
  key: Text,
  follows_space: Bool,
  // The same word in an earlier message, if this is surely a copy of it. No other word is folded.
  origin: Spot? = none,
  // The earlier words that it counts as, if `origin` alone doesn't give them. This says whose it
  // is, and has no part in folding. So a changed bullet or link can be its writer's and still show,
  // and so can a gathered sentence, which might be a reply in the same words.
  stands_for: Passage? = none,
}

// Whether it's something that its message's writer said.
pub fn Word.is_own(self) -> Bool { @origin is none and @stands_for is none }

// Whether it can't be folded away. That's so of its writer's own words, and of some that aren't.
pub fn Word.must_show(self) -> Bool { @origin is none }

// Makes it count as a copy of an earlier word, though one that isn't sure enough to fold.
pub fn Word.show_as_copy_of(edit self, earlier: Spot) {
  claim @must_show() and not @is_own() and @copied() == earlier.passage()

  @origin = none
  @stands_for = earlier.passage()
}

// The earlier words that it's a copy of, or stands for.
pub fn Word.copied(self) -> Passage? { @stands_for else (try @origin).passage() }

// A line, which has the words from `start` up to `end`. A line such as "Maya wrote:" has none, and
// keeps its text in `heading`.
pub data Row { depth: Size, start: Size, end: Size, heading: Text? = none }
  where start <= end and (heading is none or start == end)

// The words from `start` up to `end` stand under a heading for an earlier message. `sent` is the
// time that the heading gives.
pub data Excerpt { message: Size, sent: Moment?, start: Size, end: Size }

pub data Message {
  sender: Text,
  to: List<Text> = [],
  // The time on the writer's clock, read as if it were UTC.
  sent: Moment? = none,
  subject: Text = "",
  // Whether it survives only as a quotation in another message.
  is_recovered: Bool = false,
  words: List<Word>,
  rows: List<Row>,
  excerpts: List<Excerpt> = [],
}

// Whether each of so many words is in just one row, and in order.
pub spec fn share_out(rows: [Row], word_count: Int) -> Bool {
  (rows.last()?.end else 0) == word_count and every at, row in rows {
    row.end <= word_count and row.start == if at == 0 { 0 } else { rows[at - 1].end }
  }
}

pub proof fn has_a_row(rows: [Row], word_count: Int, word: Int) {
  require share_out(rows, word_count) and 0 <= word < word_count
  claim any row in rows { row.start <= word < row.end }
}

pub fn Message.date(self) -> Date? { @sent.map(time.date) }

pub fn Row.has_words(self) -> Bool { @start < @end }

pub fn Row.is_blank(self) -> Bool { not @has_words() and @heading is none }

pub spec fn Word.spaced(self) -> [u8] {
  if @follows_space { " ".bytes + @text.bytes } else { @text.bytes }
}

spec fn spelled(words: [Word]) -> [u8] {
  first = words.first() else return []
  first.text.bytes + words[1..].flat_map(word => word.spaced())
}

pub fn spell(words: [Word]) -> Text {
  claim result == spelled(words)

  var text = ""
  for i, word in words {
    if i > 0 and word.follows_space { text.push(' ') }
    text.add(word.text)
  }

  text
}
