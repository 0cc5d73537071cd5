// Lines up a quotation with the message that it quotes, as a diff would. Whatever is left over was
// typed by the quoter. The matches have to keep their order, so a "Yes" that's typed into a
// quotation isn't mistaken for a "Yes" somewhere else in the thread.
import ../rules/message { Message, Row, Word }
import ./words { ends_sentence }

// Quoted lines with no heading or unquoted line among them.
pub data Quotation {
  rows: List<Row>,
  // The messages that the headings above it name, the nearest first.
  cited: List<Size>,
  // Whether it has a quotation within it, or is within one.
  is_nested: Bool,
  row_below: Row? = none,
}

pub fn Quotation.size(self) -> Int { @rows[@rows.size - 1].end - @rows[0].start }

// An earlier message's words, with the positions at which each key appears. `is_typed` says which
// of them its writer typed into a quotation.
pub type Source { words: List<Word>, positions: Map<Text, List<Size>>, is_typed: List<Bool> }

pub fn Source.new(message: Message) -> Source {
  var positions = Map<Text, List<Size>>(), is_typed = List<Bool>()
  for row in message.rows {
    for at in row.start..row.end {
      positions.get_or_insert(message.words[at].key, []).push(at)
      is_typed.push(row.depth > 0 and message.words[at].origin is none)
    }
  }

  Source { words: message.words, positions, is_typed }
}

// Whether the run is all from a typed reply, and begins or ends in the middle of a sentence.
fn Source.is_scrap_of_reply(self, run: Run) -> Bool {
  end = run.from + run.size
  not @is_typed[run.from..end].has(false) and (@is_mid_reply(run.from) or @is_mid_reply(end))
}

fn Source.is_mid_reply(self, at: Size) -> Bool {
  0 < at < @words.size
    and @is_typed[at - 1]
    and @is_typed[at]
    and not ends_sentence(@words[at - 1].key)
}

pub fn Source.has_at(self, from: Size, words: [Word]) -> Bool {
  for i, word in words {
    if @words.get(from + i)?.key != word.key { return false }
  }

  true
}

// `size` words at `at` in the quotation are the same as those at `from` in the source.
pub data Run { at: Size, from: Size, size: Size }

fn Run.covers(self, row: Row) -> Bool { @at <= row.start and row.end <= @at + @size }

// The words of the quotation and of the source that lie between two runs.
data Gap { start: Size, end: Size, source_start: Size, source_end: Size }

// Fewer words than this could be the same by chance.
pub const convincing_size = 4

// `words` are those of the whole message that the quotation is in.
pub fn align(words: [Word], quotation: Quotation, source: Source) -> List<Run> {
  start = quotation.rows[0].start
  end = start + quotation.size()
  var gaps: List<Gap> = [Gap { start, end, source_start: 0, source_end: source.words.size }]
  var runs = List<Run>()
  while gaps.pop() is some(gap) {
    run = trimmed(longest_run(words, quotation, source, gap) else continue, words, quotation.rows)
    gaps.push(Gap { ..gap, end: run.at, source_end: run.from })
    gaps.push(Gap { ..gap, start: run.at + run.size, source_start: run.from + run.size })
    runs.push(run)
  }

  runs
}

fn longest_run(words: [Word], quotation: Quotation, source: Source, gap: Gap) -> Run? {
  var longest: Run? = none
  for at in gap.start..gap.end {
    if gap.end - at <= (longest?.size else 0) { break }

    for from in source.positions.get(words[at].key) else continue {
      if not (gap.source_start <= from < gap.source_end) { continue }

      size = shared_size(words[at..gap.end], source.words[from..gap.source_end], quotation)
      run = Run { at, from, size }
      if size > (longest?.size else 0) and is_convincing(run, quotation, source, gap) {
        longest = run
      }
    }
  }

  longest
}

// How many words the two begin with in common.
fn shared_size(quoted: [Word], source: [Word], quotation: Quotation) -> Size {
  room = min(quoted.size, source.size)
  for i in 0..room {
    if quoted[i].key != source[i].key { return i }

    // What the source had itself quoted would be two levels deep by now. At one level, it's a stock
    // phrase that has been typed again.
    if source[i].origin is not none and not quotation.is_nested { return i }
  }

  room
}

fn is_convincing(run: Run, quotation: Quotation, source: Source, gap: Gap) -> Bool {
  // One reply may be worded much like another, so a part of it has to fill a line.
  if source.is_scrap_of_reply(run) and not quotation.rows.any(row => run.covers(row)) {
    return false
  }

  resumes = run.from == gap.source_start or run.from + run.size == gap.source_end
  run.size >= convincing_size or run.size == quotation.size() or resumes
}

// A reply may begin with the same word as the quoted text after it. Stopping at the ends of lines,
// or else of sentences, leaves that word to the reply. What's cut off can still be matched later.
fn trimmed(run: Run, words: [Word], rows: [Row]) -> Run {
  end = run.at + run.size
  covered = rows.filter(row => run.covers(row))
  if covered.first() is some(first) and covered.last() is some(last) {
    return Run {
      at: first.start,
      from: run.from + first.start - run.at,
      size: last.end - first.start,
    }
  }

  last_stop = words[run.at..end].find_last_where(word => ends_sentence(word.key)) else return run
  if 2 * last_stop < run.size { run } else { Run { ..run, size: last_stop + 1 } }
}
