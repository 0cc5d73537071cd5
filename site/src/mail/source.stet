// A message as something that quotations may be copied from, and the runs of words that they have
// in common with it.
import ../rules/message { Excerpt, Message, Row, Word }
import ./sentences { Sentences }
import ./span { Span }
import ./spelling { Spelling, has_only_signs }
import ./words { ends_question, ends_sentence }

// `size` words at `at` in the quotation are the same as those at `from` in the source.
pub data Run { at: Size, from: Size, size: Size }

pub fn Run.end(self) -> Size { @at + @size }

pub fn Run.is_only_signs(self, words: [Word]) -> Bool {
  words[@at..@end()].all(word => has_only_signs(word.key))
}

pub fn Run.covers(self, row: Row) -> Bool { @at <= row.start and row.end <= @end() }

// The part of a run that's from these words of the source.
pub fn Run.part(self, from: Size, to: Size) -> Run {
  Run { at: @at + from - @from, from, size: to - from }
}

pub type Source {
  pub readonly words: List<Word>,
  pub readonly sentences: Sentences,
  // The positions at which each key appears.
  positions: Map<Text, List<Size>>,
  // How many come before its first quotation.
  pub readonly top_size: Size,
  excerpts: List<Excerpt>,
  // Whether it's a quotation too. Then it may be the one that was reformatted.
  pub readonly is_copy: Bool,
}

pub fn Source.new(message: Message, is_copy: Bool) -> Source {
  var positions = Map<Text, List<Size>>()
  for at, word in message.words { positions.get_or_insert(word.key, []).push(at) }

  top_size = message.rows.first_where(row => row.depth > 0 or row.heading is not none)?.start
    else message.words.size
  Message { words, excerpts, .. } = message
  Source { words, sentences: Sentences(message), positions, top_size, excerpts, is_copy }
}

pub fn Source.is_whole(self, run: Run) -> Bool {
  @sentences.start_at(run.from) and @sentences.start_at(run.from + run.size)
}

// If the run begins a sentence, this is as much of it as ends one.
pub fn Source.whole_sentences(self, run: Run) -> Run? {
  if not @sentences.start_at(run.from) { return none }
  for size in reverse 1..=run.size {
    if @sentences.start_at(run.from + size) { return Run { ..run, size } }
  }

  none
}

pub fn Source.positions_of(self, key: Str) -> [Size] { @positions.get(key) else [] }

pub fn Source.has_at(self, from: Size, words: [Word]) -> Bool {
  for i, word in words {
    if @words.get(from + i)?.key != word.key { return false }
  }

  true
}

// How many words the run would have, if it went on each way for as long as they're the same.
pub fn Source.count_shared(self, words: [Word], run: Run) -> Int {
  var start = 0, end = run.size
  while start < min(run.at, run.from)
      and words[run.at - start - 1].key == @words[run.from - start - 1].key {
    start += 1
  }

  while words.get(run.at + end) is some(word) and @words.get(run.from + end)?.key == word.key {
    end += 1
  }

  start + end
}

// The words under its own heading for the `original` of a quotation, or else all of them.
pub fn Source.part_for(self, original: Size?) -> Span {
  same = @excerpts.filter(it => it.message == original)
  Span { start: same.first()?.start else 0, end: same.last()?.end else @words.size }
}

pub fn Source.spelling(self, span: Span) -> Spelling {
  Spelling(@words[span.start..span.end], @sentences.openings[span.start..span.end])
}

// Fewer words than this could be the same by chance.
pub const convincing_size = 4

// Whether the run is too long to be chance, or begins with a whole sentence of the message's own.
// Below the top that has to be a question, since anyone may type a reply such as "Yes, it is."
// again.
pub fn Source.is_telling(self, run: Run) -> Bool {
  if run.size >= convincing_size { return true }
  if not @words[run.from].is_own() { return false }
  if not @sentences.opens_line(run.from) and not ends_sentence(@words[run.from - 1].key) {
    return false
  }

  shared = @words[run.from..run.from + run.size]
  shared.any(word => ends_question(word.key))
    or (run.from < @top_size and shared[1..].any(word => ends_sentence(word.key)))
}

// Whether the run has the whole of a question that's too long to be chance.
pub fn Source.has_question(self, run: Run) -> Bool {
  for at in run.from..run.from + run.size {
    if not ends_question(@words[at].key) { continue }

    question = @sentences.around(at)
    if question.start >= run.from and question.size() >= convincing_size { return true }
  }

  false
}

// Whether the run is just a few words from a longer line.
pub fn Source.is_scrap(self, run: Run) -> Bool {
  is_line = @sentences.opens_line(run.from) and @sentences.opens_line(run.from + run.size)
  not is_line and not @is_telling(run)
}

// Whether the run is all from a typed reply, and begins or ends in the middle of a sentence.
pub fn Source.is_scrap_of_reply(self, run: Run) -> Bool {
  end = run.from + run.size
  not @sentences.is_typed[run.from..end].has(false)
    and (@is_mid_reply(run.from) or @is_mid_reply(end))
}

fn Source.is_mid_reply(self, at: Size) -> Bool {
  0 < at < @words.size
    and @sentences.is_typed[at - 1]
    and @sentences.is_typed[at]
    and not ends_sentence(@words[at - 1].key)
}
