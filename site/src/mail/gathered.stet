// Someone who's chasing answers may gather questions and promises from several emails behind ">",
// in any order and at any width. Lining a quotation up with one email leaves those over.
import ../rules/cues { likely_kind }
import ../rules/message { Message, Word }
import ../rules/passage { Spot }
import ./lines { Line }
import ./sentences { clearly_begins, goes_on, may_begin }
import ./source { Run, Source, convincing_size }
import ./span { Span }
import ./splitting { Opening, openings_in }
import ./words { ends_sentence }

// Each that's word for word in an earlier email counts as a copy of that. It isn't folded, since it
// could also be a reply that was typed in the same words.
pub fn trace_gathered(edit message: Message, lines: [Line], sources: [Source]) {
  places = places_of(message, lines)
  for stretch in unsettled_stretches(message.words, places) {
    var at = stretch.start
    while at < stretch.end {
      search = Search { message, places, rest: Span { start: at, end: stretch.end } }
      (source, run) = search.best_copy(sources) else {
        at += 1
        continue
      }

      for i in 0..run.size {
        message.words[at + i].show_as_copy_of(Spot { message: source, word: run.from + i })
      }

      at = run.end()
    }
  }
}

// Where each word stands.
data Places { is_behind_mark: List<Bool>, openings: List<Opening> }

fn places_of(message: Message, lines: [Line]) -> Places {
  var is_behind_mark = List<Bool>()
  for at, row in message.rows {
    is_behind_mark.grow_by(row.end - row.start, row.depth > 0 and not lines[at].lacks_marks)
  }

  Places { is_behind_mark, openings: openings_in(message.rows) }
}

// From one full stop to the next, wherever a question or a promise has untraced words behind ">".
fn unsettled_stretches(words: [Word], places: Places) -> List<Span> {
  var found = List<Span>(), start = 0, is_unsettled = false
  for at, word in words {
    if word.is_own() and places.is_behind_mark[at] { is_unsettled = true }
    if at + 1 < words.size and not ends_sentence(word.key) { continue }

    if is_unsettled and is_debt(words[start..=at]) { found.push(Span { start, end: at + 1 }) }
    (start, is_unsettled) = (at + 1, false)
  }

  found
}

fn is_debt(words: [Word]) -> Bool { likely_kind(words.map(word => word.key)) is not none }

// Looks for a copy that begins with the `rest` of a stretch.
type Search { message: read Message, places: read Places, rest: Span }

// Of several, it's the one that has most of the words around it too, then the one that a heading
// names, and then the latest.
fn Search.best_copy(self, sources: [Source]) -> (Size, Run)? {
  at = @rest.start
  if not @places.is_behind_mark[at] or not @may_begin_copy() { return none }

  words = @message.words[..]
  named = @message.excerpts.first_where(it => it.start <= at < it.end)?.message
  var found = List<(Size, Run)>()
  for number, source in reverse sources {
    for from in source.positions_of(words[at].key) {
      found.push((number, @copy_from(source, from) else continue))
    }
  }

  found.min_by(((number, run)) => (-sources[number].count_shared(words, run), number != named))
}

// Gathered sentences need no full stops, so one may also begin right after the last one's copy.
fn Search.may_begin_copy(self) -> Bool {
  (words, at) = (@message.words[..], @rest.start)
  may_begin(words, at, @places.openings[at])
    or (not words[at - 1].is_own() and not goes_on(words[at]))
}

fn Search.copy_from(self, source: Source, from: Size) -> Run? {
  words = @message.words[@rest.start..@rest.end]
  var size = 0
  while size < words.size
      and source.words.get(from + size) is some(word)
      and word.key == words[size].key
      and word.is_own() {
    size += 1
  }

  // It ends at the full stop, or else where a sentence may end in both.
  while 0 < size < words.size {
    is_end = @places.openings[@rest.start + size] == :paragraph or not goes_on(words[size])
    if is_end and source.sentences.may_end_at(source.words, from + size) { break }
    size -= 1
  }

  run = Run { at: @rest.start, from, size }
  if not words[..size].any(word => word.is_own()) or run.is_only_signs(@message.words) {
    return none
  }

  // Two people may each type a few words such as "I will check." into a quotation.
  opens_sentence = source.sentences.may_start_at(source.words, from)
  is_convincing = if size < convincing_size {
    opens_sentence and not source.sentences.is_typed[from]
  } else {
    opens_sentence or clearly_begins(@message.words, @rest.start, @places.openings[@rest.start])
  }

  if is_convincing and is_debt(words[..size]) { run } else { none }
}
