// Lines of mail, with their quotation marks counted and taken off.
import unicode
import ./links

// `depth` is the number of times that the line has been quoted. If it begins a heading, `letter`
// comes to hold the position in the thread of the letter that it introduces. A quotation such as
// Outlook's is given a depth too, though it `lacks_marks`.
pub data Line { depth: Size, text: Text, letter: Size? = none, lacks_marks: Bool = false }

pub fn read_lines(source: Str) -> List<Line> {
  text = source.replace("\r\n", "\n").replace("\r", "\n").replace("\u{feff}", "")
  links.unwrap_addresses(text.lines().map(read_line))
}

fn read_line(raw: Str) -> Line {
  var depth = 0, rest = unicode.trim(raw)
  while rest.strip_prefix(">") is some(after) {
    depth += 1
    rest = unicode.trim(after)
  }

  Line { depth, text: rest }
}

pub fn Line.is_blank(self) -> Bool { @text.is_empty() }

expect read_line(" > >> Is 3 > 2?\u{a0}") == Line { depth: 3, text: "Is 3 > 2?" }
expect read_lines("a\r\n>\rb").map(line => line.depth) == [0, 1, 0]
