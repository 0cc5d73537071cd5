// Tells whether a sentence has only been reformatted. It's compared a character at a time, since
// garbling may join words or split them. Signs and spaces may come and go, but every ordinary
// letter and digit has to be accounted for.
import codec
import text_search
import unicode
import ../rules/message { Word }
import ./links
import ./splitting { Opening }

// Words run together, with a line feed where a line broke. `offsets` says where each begins,
// `letters` where there's something other than a sign, and `addresses` where each web address does.
pub type Spelling {
  chars: List<Char>,
  offsets: List<Size>,
  letters: List<Size>,
  addresses: Map<Size, Address>,
}

// A bare name such as "tern.example" isn't sure, since it may be a file's.
data Address { end: Size, is_sure: Bool }

pub fn Spelling.new(words: [Word], openings: [Opening]) -> Spelling {
  var chars = List<Char>(), offsets = List<Size>()
  for i, word in words {
    if i > 0 and word.follows_space {
      chars.push(if openings[i] == :nothing { ' ' } else { '\n' })
    }

    offsets.push(chars.size)
    for c in compared(word).chars { chars.push(c) }
  }

  var letters = List<Size>()
  for at, c in chars {
    if not is_sign(c) { letters.push(at) }
  }

  var spelling = Spelling { chars, offsets, letters, addresses: Map() }, at = 0
  while at < chars.size {
    end = spelling.chunk_end(at)
    if find_address(spelling.text(at, end)) is some((start, is_sure)) {
      spelling.addresses[at + start] = Address { end, is_sure }
    }

    at = end + 1
  }

  spelling
}

const blanks: [Str] = ["[redacted]", "[removed]"]

// Every blank becomes asterisks, and those around a word for emphasis are left out.
fn compared(word: Word) -> Text {
  var text: Text = word.text
  bare = text.trim_end_chars(ascii_set(".,:;?!)"))
  if bare.starts_with("*") and bare.ends_with("*") and has_plain(bare) {
    return text.replace("*", "")
  }

  for blank in blanks {
    while text.lower_ascii().find_bytes(blank) is some(at) {
      text = "{text[..at]}**{text[at + blank.size..]}"
    }
  }

  text
}

pub fn is_blanked(word: Word) -> Bool {
  word.text.find_in(ascii_set("*[")) is not none and compared(word).contains("**")
}

// Returns how many characters come before it, and whether it's sure.
fn find_address(chunk: Str) -> (Size, Bool)? {
  if chunk.find_bytes("://") is some(colon) {
    return (unicode.split_suffix_where(chunk[..colon], is_plain).0.char_count(), true)
  }

  (signs, rest) = unicode.split_prefix_where(chunk, c => not is_plain(c))
  (host, path) = rest.cut('/')
  ending = try unicode.trim_where(host, c => not is_plain(c)).cut_last('.').1
  if host.has('@') or ending.size < 2 or ending[0] is not 'a'..='z' { return none }
  (signs.char_count(), path is not none or host.starts_with("www."))
}

// Whether this, at the start of a line, reads as more of an address from the line above.
pub fn is_like_address_tail(chunk: Str) -> Bool {
  chunk.find_in(ascii_set("/%=&")) is not none
    and chunk.chars.any(c => c is 'a'..='z' | 'A'..='Z')
    and not chunk.contains("://")
}

pub fn is_plain(c: Char) -> Bool { c is 'a'..='z' | 'A'..='Z' | '0'..='9' }

pub fn has_plain(text: Str) -> Bool { text.chars.any(is_plain) }

fn is_ascii(c: Char) -> Bool { c.utf8_size() == 1 }

// Such letters make whole words, so one in place of another is a swap, and isn't garbling.
fn is_other_script(c: Char) -> Bool {
  not is_ascii(c)
    and (unicode.is_digit(c) or unicode.script(c) is not :latin | :common | :inherited | :unknown)
}

// An accented letter counts as a sign, since that's what garbling makes of one.
fn is_sign(c: Char) -> Bool { not is_plain(c) and not is_other_script(c) }

pub fn has_only_signs(text: Str) -> Bool { text.chars.all(is_sign) }

fn is_garbled(c: Char) -> Bool {
  c is '?' | '\u{fffd}' or (not is_ascii(c) and unicode.script(c) == :latin)
}

// A word processor's bullets are letters of another font.
const usual_bullets: [Str] = ["•", "-", "*", "o", "l", "v"]

// Some have a letter or a number, as in "2)".
pub fn is_bullet(chunk: Str) -> Bool {
  label = chunk.trim_chars(ascii_set("()"))
  has_only_signs(chunk)
    or usual_bullets.has(chunk)
    or chunk == "[x]"
    or (chunk.ends_with(")") and (label.size == 1 or label.to_int() is not none))
}

table usual_spelling(c: Char) -> Str {
  '£'                      => "gbp"
  '€'                      => "eur"
  '¥'                      => "jpy"
  '©'                      => "c"
  '®'                      => "r"
  '°'                      => "deg"
  '×'                      => "x"
  'ä' or 'Ä'               => "ae"
  'ö' or 'Ö' or 'ø' or 'Ø' => "oe"
  'ü' or 'Ü'               => "ue"
  'å' or 'Å'               => "aa"
  else                     => ""
}

// The ways in which a character outside ASCII may be written without it, in lower case.
fn spellings(c: Char) -> List<Text> {
  text = "{c}"
  escaped = text.bytes.map(byte => "={codec.hex([byte])}").join("")
  [text_search.fold(unicode.nfkd(text)).replace("\u{2044}", "/"), usual_spelling(c), escaped]
}

// Beyond either end it's a space.
fn Spelling.at(self, at: Int) -> Char { @chars.get(at) else ' ' }

fn Spelling.text(self, start: Size, end: Size) -> Text {
  var text = ""
  for c in @chars[start..end] { text.push_char(c) }
  text
}

fn Spelling.skip(self, at: Size, is_part: fn(Char) -> Bool) -> Size {
  @chars[at..].find_where(c => not is_part(c)).map(size => at + size) else @chars.size
}

fn Spelling.chunk_end(self, at: Size) -> Size {
  @skip(at, c => not c.is_space() and (is_ascii(c) or unicode.char_width(c) < 2))
}

// The text from this word up to the next space.
pub fn Spelling.chunk(self, word: Size) -> Text {
  @text(@offsets[word], @skip(@offsets[word], c => not c.is_space()))
}

// Where an address may end, since any line below it may begin with its tail.
fn Spelling.ends(self, address: Address, is_tail: fn(Str) -> Bool) -> List<Size> {
  var all: List<Size> = [address.end], end = address.end
  while @at(end) == '\n' and is_tail(@text(end + 1, @chunk_end(end + 1))) {
    end = @chunk_end(end + 1)
    all.push(end)
  }

  all
}

fn Spelling.is_in_address(self, at: Size) -> Bool {
  @addresses.any((start, address) => start < at < address.end)
}

// Where the text goes on after what stands here, if that may be left out: a sign, a face such as
// ":-D", a link's address in angle brackets, or the bullet at `start`.
fn Spelling.after_sign(self, at: Size, start: Size) -> List<Size> {
  var ends = List<Size>()
  c = @chars.get(at) else return ends
  if is_sign(c) { ends.push(at + 1) }
  if at == start and is_bullet(@text(at, @chunk_end(at))) { ends.push(@chunk_end(at)) }
  if c == '<' {
    end = @skip(at, it => it != '>' and not it.is_space())
    if links.is_address(@text(at + 1, end)) { ends.push(end) }
  }

  if c is ':' | ';' and @at(at - 1).is_space() {
    ends.push(@skip(at + 1, it => it is 'a'..='z' | 'A'..='Z' | '-' | '_'))
  }

  ends
}

// A quick test that spares spelling most sentences out: the first words that aren't the same are
// both ordinary ones, and begin differently.
pub fn plainly_differ(original: [Word], quoted: [Word]) -> Bool {
  (ours, theirs) = (without_bullet(original), without_bullet(quoted))
  for i in 0..min(ours.size, theirs.size) {
    (one, other) = (ours[i].key[..], theirs[i].key[..])
    if one != other {
      return first_letter(ours[i]) is some(a) and first_letter(theirs[i]) is some(b) and a != b
    }

    if one.has('/') or one.has('.') { break }
  }

  false
}

fn without_bullet(words: [Word]) -> [Word] {
  if usual_bullets.has(words[0].text) { words[1..] } else { words }
}

// This is none if the word may be an address or a bullet, or begins with a sign or a blank.
fn first_letter(word: Word) -> Char? {
  first = try word.text.chars.next()
  has_marks = word.text.trim_end_chars(ascii_set(".")).find_in(ascii_set("./:)")) is not none
  if has_marks or is_sign(first) { none } else { first }
}

// A position in the original, and one in the copy.
data Place { original: Size, quoted: Size }

fn Place.reversed(self) -> Place { Place { original: @quoted, quoted: @original } }

// Each word of `quoted` before which a copy of this may end, if it begins at the word `first`. If
// both are quotations, either may be the one that was reformatted.
pub fn Spelling.copy_ends(
  self,
  quoted: Spelling,
  first: Size,
  may_be_reversed: Bool = false,
) -> List<Size> {
  start = quoted.offsets[first]
  var reached = Set<Place>(), waiting: List<Place> = [Place { original: 0, quoted: start }]
  var ends = List<Size>()
  while waiting.pop() is some(place) {
    if not reached.add(place) { continue }

    is_done = place.original == @chars.size
    if is_done and quoted.word_after(place.quoted) is some(end) and end > first { ends.push(end) }

    for at in @after_sign(place.original, 0) { waiting.push(Place { ..place, original: at }) }
    for at in quoted.after_sign(place.quoted, start) {
      waiting.push(Place {
        ..place,
        quoted: if is_done { at } else { quoted.past_middle(at, start) },
      })
    }

    waiting.append(@steps(quoted, place))
    if may_be_reversed {
      waiting.append(quoted.steps(self, place.reversed()).map(it => it.reversed()))
    }
  }

  ends.sorted()
}

// A long run of signs is looked at only this near its ends. Otherwise each sign in one row of a
// table would be tried against each in the other's.
const run_margin = 8

fn Spelling.past_middle(self, at: Size, start: Size) -> Size {
  next = @letters.partition_point(letter => letter < at)
  run_start = max(start, @letters.get(next - 1) else 0)
  run_end = @letters.get(next) else @chars.size
  if at - run_start > run_margin { max(at, run_end - run_margin) } else { at }
}

// The word that begins here, or the count of them at the end.
fn Spelling.word_after(self, at: Size) -> Size? {
  word = @offsets.partition_point(offset => offset < at)
  if (@offsets.get(word) else @chars.size) == at { word } else { none }
}

// The places that can be reached by taking something in the copy for something in the original.
fn Spelling.steps(self, quoted: Spelling, place: Place) -> List<Place> {
  (i, j) = (place.original, place.quoted)
  ours = @chars.get(i) else return []
  var next = @past_addresses(quoted, place)

  // A blank that has just been passed may hide any amount, and garbling any of another script.
  passed = quoted.at(j - 1)
  if (passed == '*' and quoted.at(j - 2) == '*') or (is_other_script(ours) and is_garbled(passed)) {
    next.push(Place { ..place, original: i + 1 })
  }

  theirs = quoted.chars.get(j) else return next
  if not is_sign(ours) and (theirs == '*' or (ours == theirs and @is_joined_alike(quoted, place))) {
    next.push(Place { original: i + 1, quoted: j + 1 })
  }

  if is_plain(ours) or ours.is_space() { return next }
  for end in quoted.after_spelling(j, ours) { next.push(Place { original: i + 1, quoted: end }) }

  // As in "JosГ©".
  if not is_ascii(ours)
      and is_sign(ours)
      and is_other_script(theirs)
      and (is_plain(@at(i - 1)) or is_plain(@at(i + 1))) {
    next.push(Place { ..place, quoted: j + 1 })
  }

  next
}

// Where the text goes on, if it spells out here a sign or a character that's outside ASCII.
fn Spelling.after_spelling(self, at: Size, c: Char) -> List<Size> {
  if @at(at) == '&' {
    end = @skip(at + 1, it => is_plain(it) or it == '#')
    return if @at(end) == ';' { [end] } else { [] }
  }

  if is_ascii(c) { return [] }

  // An emoji may become "(y)" or "[smile]", and Outlook draws a smile as a J of another font.
  is_emoji = c is '\u{2600}'..='\u{27bf}' | '\u{1f000}'..='\u{1faff}'
  if is_emoji and @at(at) is '(' | '[' | '<' | '=' { return [@chunk_end(at)] }
  if is_emoji and @at(at) == 'J' { return [at + 1] }

  if not is_plain(@at(at)) and not (@at(at) == '=' and is_plain(@at(at + 1))) { return [] }
  spellings(c).filter_map(spelling => {
    end = min(at + spelling.size, @chars.size)
    if end > at and @text(at, end).lower_ascii() == spelling { end } else { none }
  })
}

// Any address may be rewritten as any other. The original's tail has to look like one, or a word
// could be swapped just below it.
fn Spelling.past_addresses(self, quoted: Spelling, place: Place) -> List<Place> {
  ours = @addresses.get(place.original) else return []
  theirs = quoted.addresses.get(place.quoted) else return []
  is_same = @chars[place.original..ours.end] == quoted.chars[place.quoted..theirs.end]
  if is_same or not (ours.is_sure or theirs.is_sure) { return [] }

  @ends(ours, is_like_address_tail).flat_map(original => {
    quoted.ends(theirs, _ => true).map(end => Place { original, quoted: end })
  })
}

// Whether the same character is joined to the one before it in both, as far as that matters:
// "nowhere" isn't "now here", and 100 isn't 1.00.
fn Spelling.is_joined_alike(self, quoted: Spelling, place: Place) -> Bool {
  (i, j) = (place.original, place.quoted)
  (ours, theirs) = (@at(i - 1), quoted.at(j - 1))
  if not is_plain(@chars[i]) or not is_ascii(ours) or theirs == '*' { return true }

  is_split = (@chars[i].is_digit() and ours.is_digit() != theirs.is_digit())
    or (is_plain(ours) and theirs.is_space() and is_plain(quoted.at(j - 2)))
    or (is_plain(theirs) and ours.is_space() and is_plain(@at(i - 2)))
  not is_split
    or (theirs == '\n' and @is_in_address(i))
    or (ours == '\n' and quoted.is_in_address(j))
}
