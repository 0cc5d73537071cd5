// One email, as a list of words that each know where they were first written.
import time { Date }
import ./passage { Spot }

// `key` is what's compared to recognize a copy. `origin` is none if the word was first written
// here.
pub data Word { text: Text, key: Text, follows_space: Bool, origin: Spot? = none }

// A line, which has the words from `start` up to `end`. A line such as "Maya wrote:" has none, and
// keeps its text in `heading`.
pub data Row { depth: Size, start: Size, end: Size, heading: Text? = none } where start <= end

// The words from `start` up to `end` stand under a heading for an earlier message. `sent` is the
// time that the heading gives.
pub data Excerpt { message: Size, sent: Moment?, start: Size, end: Size }

pub data Message {
  sender: Text,
  to: List<Text> = [],
  // The time on the writer's clock, read as if it were UTC.
  sent: Moment? = none,
  subject: Text = "",
  // Whether it survives only as a quotation in another message.
  is_recovered: Bool = false,
  words: List<Word>,
  rows: List<Row>,
  excerpts: List<Excerpt> = [],
}

pub fn Message.date(self) -> Date? { @sent.map(time.date) }

pub fn Row.has_words(self) -> Bool { @start < @end }

pub fn spell(words: [Word]) -> Text {
  var text = ""
  for i, word in words {
    if i > 0 and word.follows_space { text.push(' ') }
    text.add(word.text)
  }

  text
}
