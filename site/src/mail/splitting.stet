// Splits lines into a message's words and rows.
import ../rules/message { Message, Row, Word }
import ./headings { Heading }
import ./lines { Line }
import ./words { tokens }

// The message has no sender yet, and all its words are its own. `found` has the lines' headings.
pub fn untraced(lines: [Line], found: [Heading]) -> Message {
  // No line is lost: each has all its words, or is part of a heading and keeps its text.
  claim result.rows.size == lines.size
  claim every at, line in lines {
    row = result.rows[at]
    row.depth == line.depth
      and if any heading in found { heading.has(at) } {
        row.heading == line.text
      } else {
        row.heading is none and row.end - row.start == tokens(line.text).size
      }
  }

  var words = List<Word>(), rows = List<Row>()
  for at, line in lines {
    start = words.size
    if found.any(heading => heading.has(at)) {
      rows.push(Row { depth: line.depth, start, end: start, heading: line.text })
      continue
    }

    for token in tokens(line.text) {
      words.push(Word { text: token.text, key: token.key, follows_space: token.follows_space })
    }

    rows.push(Row { depth: line.depth, start, end: words.size })
  }

  Message { sender: "", words, rows }
}

// For a text that's only to be compared with another, and has no quotations or headings.
pub fn plain_text(texts: [Text]) -> Message {
  untraced(texts.map(text => Line { depth: 0, text }), [])
}

// What a word comes first in.
pub type Opening = nothing | line | paragraph

// One for each word. A paragraph begins below a row that has no words, or is at another depth.
pub fn openings_in(rows: [Row]) -> List<Opening> {
  var openings = List.filled(rows.last()?.end else 0, Opening.nothing)
  for at, row in rows {
    if not row.has_words() { continue }

    continues = rows.get(at - 1) is some(above) and above.has_words() and above.depth == row.depth
    openings[row.start] = if continues { :line } else { :paragraph }
  }

  openings
}

expect openings_in(plain_text(["a b", "c", "", "d"]).rows)
  == [:paragraph, :nothing, :line, :paragraph]
