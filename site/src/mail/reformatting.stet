// Finds the sentences that a quotation has only reformatted. Lining up the words leaves those to
// the quoter, since they've both lost and gained some.
import diff
import ../rules/message { Word }
import ../rules/passage { Passage, Spot }
import ./align { Quotation }
import ./sentences { goes_on_if_reformatted, surely_begins }
import ./source { Run, Source }
import ./span { Span }
import ./spelling { Spelling, has_only_signs, has_plain, is_blanked, is_bullet }
import ./splitting { Opening }
import ./words { ends_sentence }

// The `quoted` words stand for the source's `original` ones. `kept` has each that's still the same.
pub data Reformatted { quoted: Span, original: Span, kept: List<Run> }

// `runs` are what lining up the words found. Those that are whole sentences stay as they are, and
// this looks between them.
pub fn find_reformatted(
  words: [Word],
  quotation: Quotation,
  source: Source,
  runs: [Run],
) -> List<Reformatted> {
  end = quotation.rows_below.last()?.end else quotation.end()
  part = source.part_for(quotation.original)
  whole = runs
    .filter(run => source.is_whole(run) and not run.is_only_signs(words))
    .sorted_by(run => run.at)
  var found = List<Reformatted>(), last = Run { at: quotation.rows[0].start, from: 0, size: 0 }
  for next in whole + [Run { at: end, from: source.words.size, size: 0 }] {
    quoted = Span { start: last.end(), end: next.at }
    original = Span { start: max(last.from + last.size, part.start), end: min(next.from, part.end) }
    if quoted.start < min(quoted.end, quotation.end()) and original.size() > 0 {
      found.append(Search { words, quotation, source, quoted, original }.find_all())
    }

    last = next
  }

  found
}

// The copy of all of `original` that `quoted` begins with.
pub fn find_at_start(
  words: [Word],
  quotation: Quotation,
  source: Source,
  quoted: Span,
  original: Span,
) -> Reformatted? {
  search = Search { words, quotation, source, quoted, original }
  search.copy_at(search.paragraph(quoted), quoted.start, original, original.start)
}

// A part of the quotation, and the part of the source that it may be from.
type Search {
  words: [Word],
  quotation: read Quotation,
  source: read Source,
  quoted: Span,
  original: Span,
}

// A paragraph of the quotation, or as much of it as is being searched.
data Paragraph { span: Span, openings: List<Opening>, keys: Set<Text>, spelling: Spelling }

fn Paragraph.opening_at(self, at: Size) -> Opening { @openings[at - @span.start] }

fn Search.find_all(self) -> List<Reformatted> {
  var found = List<Reformatted>(), unused = @candidates()
  if not unused.any(sentence => @may_have(sentence)) { return found }

  for paragraph in @paragraphs() {
    for at in paragraph.span.start..min(paragraph.span.end, @quotation.end()) {
      taken = found.last()?.quoted.end else @quoted.start
      if at < taken or not (at == taken or @may_begin_reformatted(paragraph, at)) { continue }

      resumes_at: Size? = if at == taken {
        found.last()?.original.end else @original.start
      } else {
        none
      }

      copies = unused.filter_map(sentence => @copy_at(paragraph, at, sentence, resumes_at))

      // Of sentences that are alike, it's the first of those that it has most words of.
      best = copies.min_by(
        it => (@source.sentences.within(it.original).size, -it.count_telling(@words))
      ) else continue

      // Words that haven't changed at all were turned down as too few, and need a copy above them.
      follows_copy = not found.is_empty() and resumes_at == best.original.start
      if best.is_unchanged_text(@words) and not follows_copy { continue }

      unused.retain(it => not it.overlaps(best.original))
      found.push(best)
    }
  }

  found
}

// The source's sentences that the quotation's might be copies of.
fn Search.candidates(self) -> List<Span> {
  // What the source had itself quoted would be two levels deep by now.
  var all = @source.sentences.within(@original)
    .filter(it => @quotation.is_nested or @source.words[it.start].is_own())

  // A blank may hide what looked like the end of a sentence, as in "J. Smith".
  if @words[@quoted.start..@quoted.end].any(word => is_blanked(word)) {
    for i in 1..all.size {
      if all[i - 1].end == all[i].start { all.push(Span { ..all[i - 1], end: all[i].end }) }
    }
  }

  all
}

// Most gaps have only a reply, and aren't worth spelling out.
fn Search.may_have(self, sentence: Span) -> Bool {
  original = @source.words[sentence.start..sentence.end]
  for at in @quoted.start..@quoted.end {
    if not spelling.plainly_differ(original, @words[at..@quoted.end]) { return true }
  }

  false
}

// A blank line in the middle of a sentence doesn't end one.
fn Search.paragraphs(self) -> List<Paragraph> {
  ends = @quotation.paragraph_starts.filter(
    at => @quoted.start < at < @quoted.end and not goes_on_if_reformatted(@words[at])
  )

  var all = List<Paragraph>(), start = @quoted.start
  for end in ends + [@quoted.end] {
    all.push(@paragraph(Span { start, end }))
    start = end
  }

  all
}

fn Search.paragraph(self, span: Span) -> Paragraph {
  var openings = List.filled(span.size(), Opening.nothing)
  for rows in [@quotation.rows[..], @quotation.rows_below[..]] {
    for row in rows[rows.partition_point(it => it.start < span.start)..] {
      if row.start >= span.end { break }
      openings[row.start - span.start] = :line
    }
  }

  openings[0] = :paragraph
  words = @words[span.start..span.end]
  Paragraph {
    span,
    openings,
    keys: Set.of(words.map(word => word.key)),
    spelling: Spelling(words, openings),
  }
}

// Reformatting may have dropped a full stop or changed a bullet. So unlike `may_begin`, this takes
// any line, even one in lower case, and any place beside a sign.
fn Search.may_begin_reformatted(self, paragraph: Paragraph, at: Size) -> Bool {
  if surely_begins(@words, at, paragraph.opening_at(at)) { return true }

  // This ends the sentence above, and isn't a bullet.
  if paragraph.spelling.chunk(at - paragraph.span.start).ends_with(".") { return false }

  // A blank could stand for the start of anything, so it has to be where a sentence surely begins.
  opening =
    @words[at..paragraph.span.end].first_where(it => is_blanked(it) or not has_only_signs(it.key))
  if opening is some(word) and is_blanked(word) { return false }

  before = @words[at - 1].key
  paragraph.opening_at(at) == :line
    or (@words[at].follows_space and (has_only_signs(before) or has_only_signs(@words[at].key)))
}

fn Search.copy_at(
  self,
  paragraph: Paragraph,
  at: Size,
  sentence: Span,
  resumes_at: Size?,
) -> Reformatted? {
  top = paragraph.span.start
  original = @source.words[sentence.start..sentence.end]
  if spelling.plainly_differ(original, @words[at..paragraph.span.end]) { return none }

  is_last = sentence.end == @original.end
  shares_word = original.any(word => paragraph.keys.has(word.key))
  if resumes_at != sentence.start and not is_last and not shares_word { return none }

  ends = @source.spelling(sentence)
    .copy_ends(paragraph.spelling, at - top, @source.is_copy)
    .map(end => top + end)
    .filter(end => @may_end(paragraph, end, sentence))
  end = try (ends.first_where(
    end => not @is_cut_short(paragraph, Span { start: at, end }, original)
  ) else ends.first())

  // Such a sign may be a reply to the sentence above, as a "👍" is.
  if opens_with_added_sign(@words[at..end], original) { return none }

  var kept = List<Run>()
  for change in diff.items(@words[at..end].map(it => it.text), original.map(it => it.text)) {
    if change is :same(i, j) {
      kept.push(Run { at: at + i, from: sentence.start + j, size: 1 })
    }
  }

  // A short sentence, or one that has kept no word, has to be in its place.
  is_in_place = resumes_at == sentence.start or (is_last and end == @quoted.end)
  is_telling = @source.is_telling(Run { at, from: sentence.start, size: sentence.size() })
  if not is_in_place and (kept.is_empty() or not is_telling) { return none }
  Reformatted { quoted: Span { start: at, end }, original: sentence, kept }
}

// Whether it begins with more signs than the original has for them to stand for.
fn opens_with_added_sign(quoted: [Word], original: [Word]) -> Bool {
  room = original.find_where(it => has_plain(it.key) and not is_bullet(it.key)) else return false
  signs = quoted.find_where(it => not has_only_signs(it.key) or is_blanked(it)) else quoted.size
  quoted[..signs].count(it => it.follows_space) > original[..room].count(it => it.follows_space)
}

// Whether the quotation's sentence seems to stop here. If it runs on, it says more than `original`.
fn Search.may_end(self, paragraph: Paragraph, end: Size, original: Span) -> Bool {
  last = @words[end - 1].key
  if end == paragraph.span.end or ends_sentence(last) { return true }

  next = @words[end]
  if @source.words.get(original.end)?.key == next.key { return true }

  original_last = @source.words[original.end - 1].key
  if paragraph.opening_at(end) == :line {
    not (ends_sentence(original_last) and (goes_on_if_reformatted(next) or is_blanked(next)))
  } else {
    last == original_last and not goes_on_if_reformatted(next)
  }
}

// Whether what comes next looks like the rest of a changed ending, such as a link's tail.
fn Search.is_cut_short(self, paragraph: Paragraph, quoted: Span, original: [Word]) -> Bool {
  end = quoted.end
  (last, original_last) = (@words[end - 1].key, original[original.size - 1].key)
  if end == paragraph.span.end or last == original_last { return false }

  next = paragraph.spelling.chunk(end - paragraph.span.start)
  if not @words[end].follows_space { return true }
  if not ends_sentence(last) {
    if is_blanked(@words[end - 1]) or has_only_signs(next) or has_only_signs(original_last) {
      return true
    }
  }

  if not has_only_signs(next) {
    return original_last.ends_with(next) or spelling.is_like_address_tail(next)
  }

  // Each of several words may have become question marks.
  last.ends_with("??")
    and not opens_with_added_sign(@words[quoted.start..end + 1].reversed(), original.reversed())
}

fn Reformatted.is_unchanged_text(self, words: [Word]) -> Bool {
  @kept.size == @quoted.size() == @original.size()
    and not @kept.all(run => run.is_only_signs(words))
}

// Any two addresses may begin with "https://".
fn Reformatted.count_telling(self, words: [Word]) -> Int {
  @kept.count(run => not words[run.at].key.ends_with("//"))
}

pub fn Reformatted.overlaps(self, run: Run) -> Bool {
  @quoted.overlaps(Span { start: run.at, end: run.end() })
    or @original.overlaps(Span { start: run.from, end: run.from + run.size })
}

// The changed words stand for those that they replaced. Where some were only dropped or only added,
// the kept word beside them is taken in too, so that the whole stands for the whole.
pub fn Reformatted.apply(self, edit words: List<Word>, message: Size) {
  for run in @kept { words[run.at].origin = Spot { message, word: run.from } }

  var changes = List<(Span, Span)>(), at = @quoted.start, from = @original.start
  for next in @kept + [Run { at: @quoted.end, from: @original.end, size: 0 }] {
    var changed = Span { start: at, end: next.at }, replaced = Span { start: from, end: next.from }
    is_lopsided = changed.is_empty() != replaced.is_empty()
    if is_lopsided and at == @quoted.start {
      (changed.end, replaced.end) = (changed.end + 1, replaced.end + 1)
    } else if is_lopsided {
      (changed.start, replaced.start) = (at - 1, from - 1)
    }

    // The first kept word may be beside two changes.
    if changes.last() is some((last, _)) and changed.start < last.end {
      (changed.start, replaced.start) = (@quoted.start, @original.start)
    }

    if not changed.is_empty() { changes.push((changed, replaced)) }
    (at, from) = (next.at + 1, next.from + 1)
  }

  for (changed, replaced) in changes {
    for word in changed.start..changed.end {
      words[word].stands_for = Passage { message, start: replaced.start, end: replaced.end }
    }
  }
}
