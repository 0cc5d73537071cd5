// Quotations are compared a word at a time, so that it doesn't matter where their lines break.
// A word ends wherever a mail program might wrap a line: at a space, after a hyphen or a slash,
// and around each character of a script that's written without spaces.
import unicode
import ./links { Address }

// `key` is the word without what a mail program may have changed in quoting it.
pub data Token { text: Text, key: Text, follows_space: Bool }

pub fn tokens(line: Str) -> List<Token> {
  if not line.has('<') { return with_stray_marks_absorbed(split(line)) }

  (plain, addresses) = links.take_addresses(line)
  var found = split(plain)
  put_back(edit found, plain, addresses)
  with_stray_marks_absorbed(found)
}

fn split(line: Str) -> List<Token> {
  var found = List<Token>()
  for chunk in unicode.words(line) {
    for i, part in parts(chunk) {
      found.push(Token { text: part, key: key_of(part), follows_space: i == 0 })
    }
  }

  found
}

// A link's address is still shown, in the word that it was attached to.
fn put_back(edit found: List<Token>, plain: Str, addresses: [Address]) {
  var count = 0, end = 0
  for address in addresses {
    while end < address.at and count < found.size {
      word = found[count].text
      end += word.size + (plain[end..].find_bytes(word) else panic("the words are from this line"))
      count += 1
    }

    edit text = found[count - 1].text
    at = text.size - (end - address.at)
    text = "{text[..at]}{address.text}{text[at..]}"
  }
}

// What a word's key would be if its link's address were compared too.
pub fn key_with_address(word: Str) -> Text { split(word).map(token => token.key).join("") }

pub fn keys(line: Str) -> List<Text> { tokens(line).map(token => token.key) }

fn parts(chunk: Str) -> List<Str> {
  var found = List<Str>(), start = 0, may_break = false
  for (at, c) in unicode.char_indices(chunk) {
    is_wide = unicode.char_width(c) == 2
    is_joiner = c is '-' | '/'
    if at > start and (is_wide or (may_break and not is_joiner)) {
      found.push(chunk[start..at])
      start = at
    }

    may_break = is_wide or is_joiner
  }

  found.push(chunk[start..])
  found
}

const emphasis = ascii_set("*_")

fn key_of(word: Str) -> Text {
  var key = ""
  for c in word.trim_chars(emphasis).chars {
    match c {
      '‘' | '’' => key.push('\'')
      '“' | '”' => key.push('"')
      '–' | '—' => key.push('-')
      '…' => key.add("...")
      else => key.push_char(c)
    }
  }

  key
}

// A careless rewrap leaves the old ">" marks in the middle of a line. They're still shown, as part
// of the word before, but they aren't compared.
fn with_stray_marks_absorbed(take found: List<Token>) -> List<Token> {
  var kept = List<Token>()
  for token in take found {
    if not kept.is_empty() and token.text.bytes.all(byte => byte == '>') {
      kept[kept.size - 1].text.add(if token.follows_space { " {token.text}" } else { token.text })
    } else {
      kept.push(token)
    }
  }

  kept
}

const closers = ascii_set("\"')]")

fn ends_with_any(key: Str, marks: [Str]) -> Bool {
  bare = key.trim_end_chars(closers)
  marks.any(mark => bare.ends_with(mark))
}

pub fn ends_question(key: Str) -> Bool { ends_with_any(key, ["?", "?!", "？", "؟"]) }

const abbreviations: [Str] = ["e.g.", "i.e.", "Mr.", "Mrs.", "Ms.", "Dr.", "vs.", "approx."]

pub fn ends_sentence(key: Str) -> Bool {
  ends_question(key) or (ends_with_any(key, [".", "!", "。", "！"]) and not abbreviations.has(key))
}
