// Lines up a quotation with the message that it quotes, as a diff would. Whatever is left over was
// typed by the quoter. The matches have to keep their order, so a "Yes" that's typed into a
// quotation isn't mistaken for a "Yes" somewhere else in the thread.
import ../rules/message { Row, Word }
import ./prose { is_cut_mark }
import ./sentences { goes_on }
import ./source { Run, Source, convincing_size }
import ./span { Span }
import ./spelling { is_blanked }
import ./words { ends_question, ends_sentence }

// Quoted lines with no heading or unquoted line among them.
pub data Quotation {
  rows: List<Row>,
  // The messages that the headings above it name, the nearest first.
  cited: List<Size>,
  // Whether it has a quotation within it, or is within one.
  is_nested: Bool,
  // The message that it was found to be a copy of, if it's the first under its heading.
  original: Size? = none,
  // The lines that follow it with no blank between, as far as one that ends a sentence. They may be
  // the rest of its last line.
  rows_below: List<Row> = [],
  // The words that follow a blank line.
  paragraph_starts: List<Size> = [],
}

// Adds the row that's at this position among a message's `rows`.
pub fn Quotation.add_row(edit self, rows: [Row], at: Size) {
  @rows.push(rows[at])
  if at > 0 and not rows[at - 1].has_words() { @paragraph_starts.push(rows[at].start) }
}

pub fn Quotation.end(self) -> Size { @rows[@rows.size - 1].end }

pub fn Quotation.size(self) -> Int { @end() - @rows[0].start }

// The words of the quotation and of the source that lie between two runs. If they're known to have
// no whole sentence in common, `limit` is the most words that any run in them can have.
data Gap { start: Size, end: Size, source_start: Size, source_end: Size, limit: Size? = none }

// `words` are those of the whole message that the quotation is in. If the source is its original,
// the top is matched first, since the trail below may have the same warning or reply as was added
// here.
pub fn align(words: [Word], quotation: Quotation, source: Source, is_original: Bool) -> List<Run> {
  start = quotation.rows[0].start
  end = start + quotation.size()
  var gaps: List<Gap> = [Gap { start, end, source_start: 0, source_end: source.words.size }]
  var runs = List<Run>()
  while gaps.pop() is some(gap) {
    at_top = if is_original and runs.is_empty() {
      run_at_top(words, quotation, source, gap)
    } else {
      none
    }

    longest = at_top else longest_run(words, quotation, source, gap) else continue
    (run, limit) = (trimmed(longest.run, words, quotation.rows, source), longest.limit)
    gaps.push(Gap { ..gap, end: run.at, source_end: run.from, limit })
    gaps.push(Gap { ..gap, start: run.at + run.size, source_start: run.from + run.size, limit })
    runs.push(run)
  }

  runs.filter(run => {
    not (source.is_scrap(run) and is_in_reply(run, runs, words, quotation))
      and not is_reworded(run, runs, words, quotation, source)
  })
}

// Whether the run's sentence has both lost and gained words, given all the `runs` that are traced.
pub fn is_reworded(
  run: Run,
  runs: [Run],
  words: [Word],
  quotation: Quotation,
  source: Source,
) -> Bool {
  is_remnant(run, runs, words, source) and is_among_new_words(run, runs, words, quotation)
}

// Whether the run is from a sentence that has lost words. A question doesn't count if it has kept
// most of them and one of its ends, since it mustn't be asked twice for a word that was put right.
fn is_remnant(run: Run, runs: [Run], words: [Word], source: Source) -> Bool {
  sentence = source.sentences.around(run.from)
  kept = runs.filter(it => it.from < sentence.end and sentence.start < it.from + it.size)
  size = kept.sum(it => it.size)
  if size >= sentence.size() and not is_pieced_together(sentence, kept, words, source) {
    return false
  }

  if not ends_question(source.words[sentence.end - 1].key) { return true }

  // What seems to be its start may be a line of its own, such as "Good morning".
  opens_question =
    source.sentences.opens_line(run.from) and source.words[run.from].key.get(0) is some('A'..='Z')
  if opens_question and run.size > 1 and run.from + run.size == sentence.end { return false }

  has_an_end = kept
    .filter(it => not it.is_only_signs(words))
    .any(it => it.from == sentence.start or it.from + it.size == sentence.end)
  not (has_an_end and 2 * size > sentence.size())
}

// Two replies that are both worded like a sentence may have all of its words between them.
fn is_pieced_together(sentence: Span, kept: [Run], words: [Word], source: Source) -> Bool {
  kept.any(run => {
    next = kept.first_where(it => it.from == run.from + run.size)?.at else run.end()
    between = words[run.end()..next]
    shared = source.words[sentence.start..sentence.end].count(
      word => between.any(it => it.key == word.key)
    )
    between.any(word => ends_sentence(word.key))
      and not ends_sentence(words[next - 1].key)
      and shared >= min(convincing_size, sentence.size() / 2)
  })
}

// Whether the run's sentence in the quotation has words that aren't the source's. A remnant there
// is part of a reply that's worded like what was cut, however its lines break.
fn is_among_new_words(run: Run, runs: [Run], words: [Word], quotation: Quotation) -> Bool {
  first = quotation.rows[0].start
  var start = run.at, end = run.end()
  while start > first and not quotation.breaks_at(start, runs, words) { start -= 1 }
  while end < quotation.end() and not quotation.breaks_at(end, runs, words) { end += 1 }

  marks = words[start..end].count(word => is_cut_mark(word.key))
  runs.sum(it => max(0, min(end, it.end()) - max(start, it.at))) + marks < end - start
}

// Whether a sentence or a paragraph ends before this word, or a mark such as "[...]" stands there.
// Unlike `surely_begins`, this knows what's traced, and so can pass over a "Jos?" that's not.
fn Quotation.breaks_at(self, at: Size, runs: [Run], words: [Word]) -> Bool {
  (ends_sentence(words[at - 1].key) and not is_stand_in(at - 1, runs, words))
    or @paragraph_starts.has(at)
    or [at - 1, at].any(it => {
      key = words[it].key
      (is_cut_mark(key) and not is_stand_in(it, runs, words)) or key.contains("...")
    })
}

// Whether this is a blank, or a garbled word such as "Jos?", after which its sentence goes on.
fn is_stand_in(at: Size, runs: [Run], words: [Word]) -> Bool {
  (words[at].key.ends_with("?") or is_blanked(words[at]))
    and words.get(at + 1) is some(next)
    and goes_on(next)
    and not runs.any(run => run.at <= at < run.end())
}

// A reply may begin or end with the same few words as a sentence that was cut beside it. Then at
// least half of its sentence is left over, or all that they share is a sign.
fn is_in_reply(run: Run, runs: [Run], words: [Word], quotation: Quotation) -> Bool {
  if quotation.rows.any(row => run.covers(row)) { return false }

  first = quotation.rows[0].start
  var start = run.at, end = run.end()
  while start > first and not ends_sentence(words[start - 1].key) { start -= 1 }
  while end < first + quotation.size() and not ends_sentence(words[end - 1].key) { end += 1 }

  inside = runs.filter(it => it.at < end and start < it.end())
  if inside.any(it => it.at == run.end() or it.end() == run.at) { return false }
  if run.is_only_signs(words) { return true }
  2 * inside.sum(it => min(end, it.end()) - max(start, it.at)) <= end - start
}

// `limit` is for the gaps on either side. Without it, each line of a long list would be sought
// among all the lines that are left.
data Longest { run: Run, limit: Size? = none }

fn run_at_top(words: [Word], quotation: Quotation, source: Source, whole: Gap) -> Longest? {
  top = Gap { ..whole, source_end: source.top_size }
  run = (try longest_run(words, quotation, source, top)).run
  if source.is_telling(run) { Longest { run } } else { none }
}

// Whole sentences come first, since a longer part of one may be from a reply that's much like it.
fn longest_run(words: [Word], quotation: Quotation, source: Source, gap: Gap) -> Longest? {
  var longest: Run? = none, whole: Run? = none, limit: Size = 0
  enough = min(gap.end - gap.start, gap.limit else gap.end)
  for at in gap.start..gap.end {
    if gap.end - at <= (whole?.size else 0) or longest?.size == enough { break }

    for from in source.positions_of(words[at].key) {
      if not (gap.source_start <= from < gap.source_end) { continue }

      size = shared_size(words[at..gap.end], source.words[from..gap.source_end], quotation)
      run = Run { at, from, size }
      limit = max(limit, size)
      if size > (longest?.size else 0) and is_convincing(run, quotation, source, gap) {
        longest = run
      }

      if size > (whole?.size else 0) and source.whole_sentences(run) is some(it) {
        if it.size > (whole?.size else 0) and source.is_telling(it) { whole = it }
      }
    }
  }

  if whole is some(run) { Longest { run } } else { Longest { run: try longest, limit } }
}

// How many words the two begin with in common.
fn shared_size(quoted: [Word], source: [Word], quotation: Quotation) -> Size {
  room = min(quoted.size, source.size)
  for i in 0..room {
    if quoted[i].key != source[i].key { return i }

    // What the source had itself quoted would be two levels deep by now. At one level, it's a stock
    // phrase that has been typed again.
    if not source[i].is_own() and not quotation.is_nested { return i }
  }

  room
}

fn is_convincing(run: Run, quotation: Quotation, source: Source, gap: Gap) -> Bool {
  // One reply may be worded much like another, so a part of it has to fill a line.
  if source.is_scrap_of_reply(run) and not quotation.rows.any(row => run.covers(row)) {
    return false
  }

  resumes = run.from == gap.source_start or run.from + run.size == gap.source_end
  run.size == quotation.size() or resumes or source.is_telling(run)
}

// A reply may begin or end with the same words as the quoted text beside it. Stopping at the ends
// of sentences, or else of lines, leaves those to the reply. What's cut off can still be matched
// later.
fn trimmed(run: Run, words: [Word], rows: [Row], source: Source) -> Run {
  end = run.from + run.size
  first = source.sentences.around(run.from)
  last = source.sentences.around(end - 1)
  whole_start = if first.start == run.from { run.from } else { first.end }
  whole_end = if last.end == end { end } else { last.start }
  if whole_start < whole_end { return run.part(whole_start, whole_end) }

  is_head_longer = first.end - run.from >= end - first.end
  within = if first == last {
    run
  } else if is_head_longer {
    run.part(run.from, first.end)
  } else {
    run.part(first.end, end)
  }

  covered = rows.filter(row => within.covers(row))
  (some(top), some(bottom)) = (covered.first(), covered.last()) else return within
  at = sentence_start(words, within, top.start) else top.start
  Run { at, from: run.from + at - run.at, size: bottom.end - at }
}

// Where a word's sentence begins, if that's within the run.
fn sentence_start(words: [Word], run: Run, word: Size) -> Size? {
  from = max(run.at - 1, 0)
  stop = try words[from..word].find_last_where(it => ends_sentence(it.key))
  from + stop + 1
}
