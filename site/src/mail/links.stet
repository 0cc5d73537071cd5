// A mail program quotes a link as its text and then its address, as in "here<https://a.example>".
// The original may show only the text, so the two are compared without the address.
import unicode
import ./lines { Line }

// It stood at byte `at` of what's left of its line. `text` has its brackets, and any space before.
pub data Address { at: Size, text: Text }

// Returns the line without its links' addresses, and those that say more than their text does.
pub fn take_addresses(line: Str) -> (Text, List<Address>) {
  spaced = unicode.words(line).join(" ")
  pieces = spaced.split_text("<")
  var kept = "", before: Text = pieces[0], taken = List<Address>()
  for piece in pieces[1..] {
    (link, after) = piece.cut('>')
    text = before.trim_end()
    target = link.trim_prefix("mailto:").trim_prefix("https://").trim_prefix("http://")
    is_repeat = target != link and text.ends_with(target)
    is_attached = if text == "" {
      before == "" and kept != ""
    } else {
      is_link_text(before, after else "")
    }

    if after is some(rest) and (is_repeat or (is_address(link) and is_attached)) {
      kept.add(text)
      if not is_repeat {
        taken.push(Address { at: kept.size, text: "{before[text.size..]}<{link}>" })
      }

      before = rest
    } else {
      kept.add(before)
      before = "<{piece}"
    }
  }

  (kept + before, taken)
}

const schemes: [Str] = ["https://", "http://", "www.", "mailto:", "tel:", "ftp://", "file://"]

pub fn is_address(text: Str) -> Bool {
  schemes.any(scheme => text.lower_ascii().starts_with(scheme)) and not text.has(' ')
}

// Gmail leaves a space before the address. But one that follows a sentence, or ends a line, may
// have been typed there as a reply.
fn is_link_text(before: Str, after: Str) -> Bool {
  not before.ends_with(" ") or (is_mid_sentence(before.trim_end()) and after != "")
}

fn is_mid_sentence(text: Str) -> Bool {
  text.bytes.last() is some(last) and last is not '.' | '?' | '!' | ':'
}

// Puts an address that was wrapped back on the line that has its link's text.
pub fn unwrap_addresses(take all: List<Line>) -> List<Line> {
  var kept = List<Line>()
  for line in take all {
    if link_start(kept, line) is some(start) {
      text = kept[start..].map(it => it.text).join("") + line.text
      kept.truncate(start)
      kept.push(Line { ..line, text })
    } else {
      kept.push(line)
    }
  }

  kept
}

// If `line` opens with an address or the end of one, this is the line above where its link began.
fn link_start(above: [Line], line: Line) -> Size? {
  (end, some(after)) = line.text.cut(' ').0.cut('>') else return none
  if end.strip_prefix("<") is some(address) {
    // Only punctuation shows that this one is part of a sentence, and wasn't typed as a reply.
    last = try above.last()
    is_link = last.depth == line.depth and is_address(address) and is_mid_sentence(last.text)
    return if is_link and after != "" { above.size - 1 } else { none }
  }

  start = try above.find_last_where(it => {
    it.depth != line.depth or it.is_blank() or it.text.find_in(ascii_set(" <>")) is not none
  })

  opening = try above[start].text.cut_last('<').1
  is_open = above[start].depth == line.depth and is_address(opening) and not opening.has('>')
  if is_open { start } else { none }
}
