// Where sentences begin, for tracing quotations. A quotation's lines may have been broken anywhere,
// so there only a full stop or a paragraph is sure. A message that's quoted has its writer's own
// lines too, and `Sentences` goes by those as well.
//
// Two other files cut text into sentences for other ends. prose.stet has to keep greetings,
// signatures and cut marks apart, and rules/layout.stet decides what one click selects.
import ../rules/message { Message, Word, spell }
import ./span { Span }
import ./spelling { is_bullet }
import ./splitting { Opening, openings_in }
import ./words { ends_sentence }

// Whether one begins here however the lines are wrapped. `opening` is that of the word at `at`.
pub fn surely_begins(words: [Word], at: Size, opening: Opening) -> Bool {
  opening == :paragraph or ends_sentence(words[at - 1].key)
}

// Whether one surely does, or this follows a colon or a bullet that leads in to it.
pub fn clearly_begins(words: [Word], at: Size, opening: Opening) -> Bool {
  if surely_begins(words, at, opening) { return true }
  words[at - 1].key.ends_with(":") or is_bullet(words[at - 1].text)
}

// Whether one clearly does, or could, since the line above may just have no full stop.
pub fn may_begin(words: [Word], at: Size, opening: Opening) -> Bool {
  clearly_begins(words, at, opening) or (opening == :line and not goes_on(words[at]))
}

// Whether the word carries on the sentence before it, as one in lower case does.
pub fn goes_on(word: Word) -> Bool { word.text[0] is 'a'..='z' }

// The same for a sentence that may have been reformatted. There an "o" may be a bullet, and a
// number may be the rest of a link that was broken.
pub fn goes_on_if_reformatted(word: Word) -> Bool {
  (goes_on(word) or word.text[0].is_digit()) and not is_bullet(word.text)
}

// A message's sentences. One starts wherever that's sure, below a line that its writer broke, and
// at each end of a reply that's typed into a quotation.
pub type Sentences {
  pub readonly all: List<Span>,
  // For each word, what it comes first in, whether the writer typed it into a quotation, and
  // whether it starts a sentence.
  pub readonly openings: List<Opening>,
  pub readonly is_typed: List<Bool>,
  starts: List<Bool>,
}

pub fn Sentences.new(message: Message) -> Sentences {
  var is_typed = List<Bool>()
  for row in message.rows {
    for word in message.words[row.start..row.end] { is_typed.push(row.depth > 0 and word.is_own()) }
  }

  openings = openings_in(message.rows)
  var all = List<Span>(), starts = typed_breaks(message)
  for at, opening in openings {
    if starts[at] or surely_begins(message.words, at, opening) or is_typed[at] != is_typed[at - 1] {
      starts[at] = true
      all.push(Span { start: at, end: at })
    }

    all[all.size - 1].end += 1
  }

  Sentences { all, openings, is_typed, starts }
}

// Says for each word whether it opens a line that its writer broke, and no mail program did, such
// as the one below a greeting.
fn typed_breaks(message: Message) -> List<Bool> {
  var breaks = List.filled(message.words.size, false)
  for paragraph in message.rows.chunks_by(row => (row.depth, row.has_words())) {
    if not paragraph[0].has_words() { continue }

    texts = paragraph.map(row => spell(message.words[row.start..row.end]))

    // An address on a line of its own may be wider than the paragraph was wrapped.
    widest =
      texts.filter(it => it.has(' ') or not it.has('/')).map(it => it.char_count()).max() else 0
    var bullet: Str = message.words[paragraph[0].start].text
    for above, row in paragraph[1..] {
      before = message.words[row.start - 1].text
      next = message.words[row.start].text
      had_room = texts[above].char_count() + next.char_count() < widest
        and not before.bytes.all(it => it is 'a'..='z')
      breaks[row.start] =
        not goes_on(message.words[row.start]) and (had_room or before.ends_with(","))
      if not is_bullet(next) { continue }

      // A list's items need no full stops, but a dash may also have been wrapped here by chance.
      if next == bullet or (next.ends_with(")") and is_bullet(bullet)) { breaks[row.start] = true }
      if breaks[row.start] or before.ends_with(":") or ends_sentence(before) { bullet = next }
    }
  }

  breaks
}

// This and `opens_line` are true just past the last word too.
pub fn Sentences.start_at(self, at: Size) -> Bool { at == @starts.size or @starts[at] }

pub fn Sentences.opens_line(self, at: Size) -> Bool { @openings.get(at) != :nothing }

// `words` are the message's.
pub fn Sentences.may_start_at(self, words: [Word], at: Size) -> Bool {
  @start_at(at) or may_begin(words, at, @openings[at])
}

// Whether a sentence could end before this word. One that has a full stop goes on until that.
pub fn Sentences.may_end_at(self, words: [Word], at: Size) -> Bool {
  if @start_at(at) { return true }
  @opens_line(at) and @may_start_at(words, at) and not ends_sentence(words[@around(at).end - 1].key)
}

pub fn Sentences.around(self, word: Size) -> Span {
  var start = word, end = word + 1
  while not @start_at(start) { start -= 1 }
  while not @start_at(end) { end += 1 }
  Span { start, end }
}

// The span has to begin and end as sentences do.
pub fn Sentences.within(self, span: Span) -> [Span] {
  from = @all.partition_point(it => it.start < span.start)
  @all[from..@all.partition_point(it => it.start < span.end)]
}
