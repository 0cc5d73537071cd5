// A message as something that quotations may be copied from, and the runs of words that they have
// in common with it.
import ../rules/message { Excerpt, Message, Row, Word, spell }
import ./span { Span }
import ./spelling { Spelling, has_only_signs, is_bullet }
import ./splitting { Opening, openings_in }
import ./words { ends_question, ends_sentence }

// `size` words at `at` in the quotation are the same as those at `from` in the source.
pub data Run { at: Size, from: Size, size: Size }

pub fn Run.end(self) -> Size { @at + @size }

pub fn Run.is_only_signs(self, words: [Word]) -> Bool {
  words[@at..@end()].all(word => has_only_signs(word.key))
}

pub fn Run.covers(self, row: Row) -> Bool { @at <= row.start and row.end <= @end() }

// The part of a run that's from these words of the source.
pub fn Run.part(self, from: Size, to: Size) -> Run {
  Run { at: @at + from - @from, from, size: to - from }
}

// An earlier message's words, with the positions at which each key appears. `is_typed` says which
// of them its writer typed into a quotation, and
// `opens_sentence` which are first in their sentences. Its first quotation comes after
// `top_size` of them.
pub type Source {
  pub readonly words: List<Word>,
  positions: Map<Text, List<Size>>,
  pub readonly is_typed: List<Bool>,
  openings: List<Opening>,
  opens_sentence: List<Bool>,
  sentences: List<Span>,
  pub readonly top_size: Size,
  excerpts: List<Excerpt>,
  // Whether it's a quotation too. Then it may be the one that was reformatted.
  pub readonly is_copy: Bool,
}

pub fn Source.new(message: Message, is_copy: Bool) -> Source {
  var positions = Map<Text, List<Size>>(), is_typed = List<Bool>()
  for row in message.rows {
    for at in row.start..row.end {
      positions.get_or_insert(message.words[at].key, []).push(at)
      is_typed.push(row.depth > 0 and message.words[at].is_own())
    }
  }

  top_size = message.rows.first_where(row => row.depth > 0 or row.heading is not none)?.start
    else message.words.size
  var opens_sentence = typed_breaks(message), sentences = List<Span>()
  for at in 0..message.words.size {
    if opens_sentence[at]
        or is_typed[at] != is_typed[at - 1]
        or ends_sentence(message.words[at - 1].key) {
      opens_sentence[at] = true
      sentences.push(Span { start: at, end: at })
    }

    sentences[sentences.size - 1].end += 1
  }

  Message { words, excerpts, .. } = message
  Source {
    words,
    positions,
    is_typed,
    openings: openings_in(message.rows),
    opens_sentence,
    sentences,
    top_size,
    excerpts,
    is_copy,
  }
}

// Says for each word whether it opens a paragraph, or a line such as the one below a greeting.
fn typed_breaks(message: Message) -> List<Bool> {
  var breaks = List.filled(message.words.size, false)
  for paragraph in message.rows.chunks_by(row => (row.depth, row.has_words())) {
    if not paragraph[0].has_words() { continue }

    breaks[paragraph[0].start] = true
    texts = paragraph.map(row => spell(message.words[row.start..row.end]))

    // An address on a line of its own may be wider than the paragraph was wrapped.
    widest =
      texts.filter(it => it.has(' ') or not it.has('/')).map(it => it.char_count()).max() else 0
    var bullet: Str = message.words[paragraph[0].start].text
    for above, row in paragraph[1..] {
      before = message.words[row.start - 1].text
      next = message.words[row.start].text
      had_room = texts[above].char_count() + next.char_count() < widest
        and not before.bytes.all(it => it is 'a'..='z')
      breaks[row.start] = next[0] is not 'a'..='z' and (had_room or before.ends_with(","))
      if not is_bullet(next) { continue }

      // A list's items need no full stops, but a dash may also have been wrapped here by chance.
      if next == bullet or (next.ends_with(")") and is_bullet(bullet)) { breaks[row.start] = true }
      if breaks[row.start] or before.ends_with(":") or ends_sentence(before) { bullet = next }
    }
  }

  breaks
}

// Whether a line ends before this word, as one does after the last.
pub fn Source.opens_line(self, at: Size) -> Bool { @openings.get(at) != :nothing }

fn Source.starts_sentence(self, at: Size) -> Bool { at == @words.size or @opens_sentence[at] }

// Whether a sentence could begin here, as it may below a line that has no full stop.
pub fn Source.may_begin_at(self, at: Size) -> Bool {
  @starts_sentence(at)
    or (@opens_line(at) and @words[at].text[0] is not 'a'..='z')
    or @words[at - 1].key.ends_with(":")
    or is_bullet(@words[at - 1].text)
}

// Whether a sentence could end before this word. One that has a full stop goes on until that.
pub fn Source.may_end_at(self, at: Size) -> Bool {
  if @starts_sentence(at) { return true }
  @opens_line(at) and @may_begin_at(at) and not ends_sentence(@words[@sentence_at(at).end - 1].key)
}

pub fn Source.sentence_at(self, word: Size) -> Span {
  var start = word, end = word + 1
  while not @starts_sentence(start) { start -= 1 }
  while not @starts_sentence(end) { end += 1 }
  Span { start, end }
}

// The span has to begin and end as sentences do.
pub fn Source.sentences_in(self, span: Span) -> [Span] {
  from = @sentences.partition_point(it => it.start < span.start)
  @sentences[from..@sentences.partition_point(it => it.start < span.end)]
}

pub fn Source.is_whole(self, run: Run) -> Bool {
  @starts_sentence(run.from) and @starts_sentence(run.from + run.size)
}

// If the run begins a sentence, this is as much of it as ends one.
pub fn Source.whole_sentences(self, run: Run) -> Run? {
  if not @starts_sentence(run.from) { return none }
  for size in reverse 1..=run.size {
    if @starts_sentence(run.from + size) { return Run { ..run, size } }
  }

  none
}

pub fn Source.positions_of(self, key: Str) -> [Size] { @positions.get(key) else [] }

pub fn Source.has_at(self, from: Size, words: [Word]) -> Bool {
  for i, word in words {
    if @words.get(from + i)?.key != word.key { return false }
  }

  true
}

// How many words the run would have, if it went on each way for as long as they're the same.
pub fn Source.count_shared(self, words: [Word], run: Run) -> Int {
  var start = 0, end = run.size
  while start < min(run.at, run.from)
      and words[run.at - start - 1].key == @words[run.from - start - 1].key {
    start += 1
  }

  while words.get(run.at + end) is some(word) and @words.get(run.from + end)?.key == word.key {
    end += 1
  }

  start + end
}

// The words under its own heading for the `original` of a quotation, or else all of them.
pub fn Source.part_for(self, original: Size?) -> Span {
  same = @excerpts.filter(it => it.message == original)
  Span { start: same.first()?.start else 0, end: same.last()?.end else @words.size }
}

pub fn Source.spelling(self, span: Span) -> Spelling {
  Spelling(@words[span.start..span.end], @openings[span.start..span.end])
}

// Fewer words than this could be the same by chance.
pub const convincing_size = 4

// Whether the run is too long to be chance, or begins with a whole sentence of the message's own.
// Below the top that has to be a question, since anyone may type a reply such as "Yes, it is."
// again.
pub fn Source.is_telling(self, run: Run) -> Bool {
  if run.size >= convincing_size { return true }
  if not @words[run.from].is_own() { return false }
  if not @opens_line(run.from) and not ends_sentence(@words[run.from - 1].key) { return false }

  shared = @words[run.from..run.from + run.size]
  shared.any(word => ends_question(word.key))
    or (run.from < @top_size and shared[1..].any(word => ends_sentence(word.key)))
}

// Whether the run has the whole of a question that's too long to be chance.
pub fn Source.has_question(self, run: Run) -> Bool {
  for at in run.from..run.from + run.size {
    if not ends_question(@words[at].key) { continue }

    question = @sentence_at(at)
    if question.start >= run.from and question.size() >= convincing_size { return true }
  }

  false
}

// Whether the run is just a few words from a longer line.
pub fn Source.is_scrap(self, run: Run) -> Bool {
  is_line = @opens_line(run.from) and @opens_line(run.from + run.size)
  not is_line and not @is_telling(run)
}

// Whether the run is all from a typed reply, and begins or ends in the middle of a sentence.
pub fn Source.is_scrap_of_reply(self, run: Run) -> Bool {
  end = run.from + run.size
  not @is_typed[run.from..end].has(false) and (@is_mid_reply(run.from) or @is_mid_reply(end))
}

fn Source.is_mid_reply(self, at: Size) -> Bool {
  0 < at < @words.size
    and @is_typed[at - 1]
    and @is_typed[at]
    and not ends_sentence(@words[at - 1].key)
}
