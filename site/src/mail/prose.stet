// Picks out what an email says from what surrounds that in all of its writer's mail.
import ./span { Span }
import ./words { ends_question, ends_sentence }

// A `signature` is a line that only the sender would write, such as their name. The `footer` is the
// rest of the closing: "Kind regards" above that, and an address or a legal notice below.
pub type Part = greeting | body | signature | footer

// A word, and where it stands. A line that has no full stop counts as a sentence too.
pub data Term { key: Text, sentence: Size, part: Part, opens_paragraph: Bool }

// `terms` leaves out a server's warning, and marks such as "[snip]". `cuts` says where those stood.
pub data Prose { terms: List<Term> = [], sentences: List<Span> = [], cuts: List<Size> = [] }

pub fn Prose.at(self, span: Span) -> [Term] { @terms[span.start..span.end] }

pub fn Prose.keys(self, span: Span) -> List<Text> { @at(span).map(term => term.key) }

// The keys of each sentence that isn't part of the greeting or the closing.
pub fn Prose.body(self) -> List<List<Text>> {
  @sentences.filter(it => @terms[it.start].part == :body).map(it => @keys(it))
}

// Whether it has these words, one after another.
pub fn Prose.says(self, wanted: [Text]) -> Bool {
  for start in 0..=@terms.size - wanted.size {
    if @terms[start].key != wanted[0] { continue }
    if @keys(Span { start, end: start + wanted.size }) == wanted { return true }
  }

  false
}

// Whether a paragraph begins here.
pub fn Prose.breaks_at(self, at: Size) -> Bool { @terms.get(at)?.opens_paragraph == true }

// A `sentence` is the same however it's wrapped. A `line` also ends where the next line doesn't
// begin in lower case.
pub type Piece = sentence | line

pub fn Prose.split(self, span: Span, piece: Piece) -> List<Span> {
  var pieces = List<Span>()
  for at in span.start..span.end {
    is_start = at == span.start
      or (not @is_mid_sentence(at)
        and (piece == :line or @breaks_at(at) or ends_sentence(@terms[at - 1].key)))
    if is_start { pieces.push(Span { start: at, end: at }) }
    pieces[pieces.size - 1].end += 1
  }

  pieces
}

pub fn Prose.is_mid_sentence(self, at: Size) -> Bool {
  0 < at < @terms.size and @terms[at - 1].sentence == @terms[at].sentence
}

// The sentence that has words on both sides of the span.
pub fn Prose.sentence_around(self, span: Span) -> Size? {
  sentence = (try @terms.get(span.start - 1)).sentence
  if @terms.get(span.end)?.sentence == sentence { sentence } else { none }
}

// `lines` has the keys of each line's words, and `sender` is the name of their writer.
pub fn read_prose(lines: [List<Text>], sender: Str) -> Prose {
  all = without_warning(find_sentences(lines))
  parts = find_parts(all.filter(it => not it.is_cut_mark), words.keys(sender).map(plain))

  var prose = Prose {}
  for it in all {
    (start, sentence) = (prose.terms.size, prose.sentences.size)
    if it.is_cut_mark {
      prose.cuts.push(start)
      continue
    }

    prose.sentences.push(Span { start, end: start + it.keys.size })
    for i, key in it.keys {
      opens_paragraph = i == 0 and it.opens_paragraph
      prose.terms.push(Term { key, sentence, part: parts[sentence], opens_paragraph })
    }
  }

  prose
}

// `has_loose_stop` is for a full stop that's a word by itself, as it is after an emoji.
data Sentence {
  keys: List<Text> = [],
  opens_paragraph: Bool,
  is_cut_mark: Bool,
  has_loose_stop: Bool = false,
}

const ornaments = ascii_set("[]()<>.-")

fn find_sentences(lines: [List<Text>]) -> List<Sentence> {
  var all = List<Sentence>(), opens_paragraph = true
  for line in lines {
    if line.is_empty() { opens_paragraph = true }
    is_remark = is_cut_remark(line)
    for i, key in with_marks_apart(line) {
      is_mark = is_remark or is_cut_mark(key)
      if key == "." and not all.is_empty() { all[all.size - 1].has_loose_stop = true }
      if key.trim_chars(ornaments).is_empty() and not is_mark and line is not ["--"] { continue }

      is_new_line = i == 0 and key.get(0) is not some('a'..='z')
      if opens_paragraph or is_new_line or is_mark or all[all.size - 1].is_over() {
        all.push(Sentence { opens_paragraph, is_cut_mark: is_mark })
      }

      all[all.size - 1].keys.push(key)
      opens_paragraph = false
    }
  }

  all
}

// A mark may be typed right against a word, as in "[...]refund".
fn with_marks_apart(line: [Text]) -> List<Str> {
  var apart = List<Str>()
  for key in line {
    if not key.contains("...") {
      apart.push(key)
      continue
    }

    mark = if key.contains("[...]") { "[...]" } else { "..." }
    if key.starts_with(mark) { apart.push(mark) }
    apart.push(key.trim_prefix(mark).trim_suffix(mark))
    if key.ends_with(mark) { apart.push(mark) }
  }

  apart
}

const cut_words: [Str] = ["cut", "snipped", "trimmed", "deleted", "removed", "omitted", "hidden"]

pub fn is_cut_mark(key: Str) -> Bool {
  bare = key.trim_chars(ornaments)
  if bare.is_empty() { return key.contains("..") }

  is_bracketed =
    key.ends_with("]") or key.ends_with(">") or (key.starts_with("(") and key.ends_with(")"))
  bare.equals_no_case_ascii("snip") or (is_bracketed and cut_words.has(bare.lower_ascii()))
}

// A line such as "[Quoted text hidden]".
fn is_cut_remark(line: [Text]) -> Bool {
  [first, .., last] = line else return false
  first.starts_with("[")
    and is_cut_mark(last)
    and line.find_where(it => it.has(']')) == line.size - 1
}

fn Sentence.is_over(self) -> Bool {
  @is_cut_mark
    or @has_loose_stop
    or @is_finished()
    or @keys is ["--"]
    or (@ends_with_comma() and @is_hello())
}

fn Sentence.is_finished(self) -> Bool { ends_sentence(@keys[@keys.size - 1]) }

fn Sentence.is_question(self) -> Bool { ends_question(@keys[@keys.size - 1]) }

fn Sentence.breaks_off(self) -> Bool { @keys[@keys.size - 1].bytes.all(byte => byte is 'a'..='z') }

fn Sentence.ends_with_comma(self) -> Bool { @keys[@keys.size - 1].ends_with(",") }

fn Sentence.opens_with(self, any_of: [Str]) -> Bool { any_of.has(plain(@keys[0])) }

fn Sentence.mentions(self, any_of: [Str]) -> Bool { @keys.any(key => any_of.has(plain(key))) }

const punctuation = ascii_set("[]().,:!-")

fn plain(key: Str) -> Text { key.trim_chars(punctuation).lower_ascii() }

const alarms: [Str] = ["caution", "warning", "attention", "notice", "alert", "external", "this"]
const mail_words: [Str] = ["email", "mail", "message", "sender"]

// Many servers put "CAUTION: This email came from outside" at the top, with some advice.
fn without_warning(take all: List<Sentence>) -> List<Sentence> {
  var end = 0
  for at, it in all {
    if it.is_question() { break }

    is_alarm = it.opens_with(alarms) and (it.keys.size == 1 or it.mentions(mail_words))
    is_warning = (is_alarm and it.mentions(["external", "outside"]))
      or it.keys is ["You", "don't", "often", "get", "email", ..]
    is_advice = end > 0 and (it.mentions(["click", "links", "sender"]) or it.opens_with(["learn"]))
    is_wrapped = end > 0 and not it.opens_paragraph and all[at - 1].breaks_off()
    if is_advice or is_wrapped or is_warning {
      end = at + 1
    } else if not is_alarm or it.keys.size > 1 {
      break
    }
  }

  all.remove_range(0, end)
  all
}

fn find_parts(all: [Sentence], name: [Text]) -> List<Part> {
  start = if all.first() is some(first) and first.is_greeting() { 1 } else { 0 }

  // An email may open with its writer's name too, so a signature comes after its first real
  // sentence.
  notice = all.find_where(it => it.is_notice()) else all.size
  opening = all[..notice].find_where(it => {
    it.is_finished() and not it.is_greeting() and not it.is_courtesy() and not it.signs(name)
  }) else 0

  var closing =
    all[opening..notice].find_where(it => it.signs(name)).map(i => opening + i) else notice
  while closing > start and all[closing - 1].is_courtesy() { closing -= 1 }

  postscript = all.find_where(it => it.opens_with(["ps", "p.s"])) else all.size
  List.filled_by(all.size, at => {
    if at < start { return Part.greeting }
    if at < closing or postscript <= at < notice { return :body }
    if all[at].signs(name) { :signature } else { :footer }
  })
}

const hellos: [Str] = ["hi", "hello", "hey", "dear", "greetings", "morning", "afternoon"]

fn Sentence.is_hello(self) -> Bool { @opens_with(hellos) }

fn Sentence.is_greeting(self) -> Bool {
  is_short = @keys.size <= 3 and not @is_question()
  if @is_hello() { is_short or @ends_with_comma() } else { is_short and @ends_with_comma() }
}

// "Maya Okafor, Tern Outdoor" signs an email, and "Maya, I will ask" doesn't.
fn Sentence.signs(self, name: [Text]) -> Bool {
  if @keys is ["--"] | ["Sent", "from", ..] { return true }

  first = plain(@keys[0])
  is_initial = first.size == 1 and @keys.size == 1 and name.any(it => it.starts_with(first))
  if is_initial { return true }
  if not name.has(first) or @is_question() { return false }

  next = @keys[1..min(3, @keys.size)]
  is_full_name = not @is_finished() and next.any(key => name.has(plain(key)))
  is_full_name or next.all(key => key[0] is not 'a'..='z')
}

const courtesies: [Str] = [
  "thanks", "thank", "you", "many", "very", "so", "much", "again", "in", "advance", "for", "your",
  "help", "time", "patience", "and", "with", "all", "the", "best", "kind", "warm", "regards",
  "wishes", "cheers", "yours", "sincerely", "faithfully",
]

fn Sentence.is_courtesy(self) -> Bool { @keys.all(key => courtesies.has(plain(key))) }

fn Sentence.is_notice(self) -> Bool {
  @opens_with(["confidentiality", "disclaimer"])
    or (@opens_with(["this"]) and @mentions(mail_words) and @mentions(["confidential", "intended"]))
}
