// Finds the sentences that a quotation has only reformatted. Lining up the words leaves those to
// the quoter, since they've both lost and gained some.
import diff
import unicode
import ../rules/message { Word }
import ../rules/passage { Passage, Spot }
import ./align { Quotation, Run, Source }
import ./prose { Span }
import ./spelling { Spelling, has_only_signs, has_plain, is_blanked, is_bullet, is_plain }
import ./words { ends_sentence }

// The `quoted` words stand for the source's `original` ones. `kept` has each that's still the same.
pub data Reformatted { quoted: Span, original: Span, kept: List<Run> }

// `runs` are what lining up the words found. Those that are whole sentences stay as they are, and
// this looks between them.
pub fn find_reformatted(
  words: [Word],
  quotation: Quotation,
  source: Source,
  runs: [Run],
) -> List<Reformatted> {
  end = quotation.rows_below.last()?.end else quotation.end()
  whole = runs.filter(run => source.is_whole(run)).sorted_by(run => run.at)
  var found = List<Reformatted>(), last = Run { at: quotation.rows[0].start, from: 0, size: 0 }
  for next in whole + [Run { at: end, from: source.words.size, size: 0 }] {
    quoted = Span { start: last.end(), end: next.at }
    original = Span { start: last.from + last.size, end: next.from }
    if quoted.start < min(quoted.end, quotation.end()) and not original.is_empty() {
      found.append(Search { words, quotation, source, quoted, original }.find_all())
    }

    last = next
  }

  found
}

// The copy of all of `original` that `quoted` begins with.
pub fn find_at_start(
  words: [Word],
  quotation: Quotation,
  source: Source,
  quoted: Span,
  original: Span,
) -> Reformatted? {
  search = Search { words, quotation, source, quoted, original }
  whole = Sentence { span: original, spelling: source.spelling(original) }
  search.copy_at(search.paragraph(quoted), quoted.start, whole, original.start)
}

// A part of the quotation, and the part of the source that it may be from.
type Search {
  words: [Word],
  quotation: read Quotation,
  source: read Source,
  quoted: Span,
  original: Span,
}

data Sentence { span: Span, spelling: Spelling }

// A paragraph of the quotation, or as much of it as is being searched.
data Paragraph { span: Span, opens_line: List<Bool>, spelling: Spelling }

fn Search.find_all(self) -> List<Reformatted> {
  var found = List<Reformatted>(), unused = @candidates()
  if unused.is_empty() { return found }

  for paragraph in @paragraphs() {
    for at in paragraph.span.start..min(paragraph.span.end, @quotation.end()) {
      taken = found.last()?.quoted.end else @quoted.start
      if at < taken or not (at == taken or @may_begin(paragraph, at)) { continue }

      resumes_at: Size? = if at == taken {
        found.last()?.original.end else @original.start
      } else {
        none
      }

      copies = unused.filter_map(sentence => @copy_at(paragraph, at, sentence, resumes_at))

      // Of sentences that are alike, it's the first of those that it has most words of.
      best = copies.min_by(
        it => (@source.sentences_in(it.original).size, -it.count_telling(@words))
      ) else continue

      // One that hasn't changed at all was turned down as too short, and needs a copy above it.
      if best.is_unchanged() and (found.is_empty() or resumes_at != best.original.start) {
        continue
      }

      unused.retain(it => not it.span.overlaps(best.original))
      found.push(best)
    }
  }

  found
}

// The source's sentences that are worth spelling out. Their ordinary words all have to be in the
// quotation, unless that has a blank or the source may have been reformatted itself.
fn Search.candidates(self) -> List<Sentence> {
  quoted = @words[@quoted.start..@quoted.end]
  has_blank = quoted.any(word => is_blanked(word))
  var present = Set<Text>()
  for word in quoted {
    for part in unicode.split_where(word.key, c => not is_plain(c)) { present.add(part) }
  }

  // What the source had itself quoted would be two levels deep by now.
  spans = @source.sentences_in(@original).filter(span => {
    (@quotation.is_nested or @source.words[span.start].is_own())
      and (has_blank or @source.is_recovered or @source.has_words_among(span, present))
  })

  // A blank may hide what looked like the end of a sentence, as in "J. Smith".
  var joined = List<Span>()
  for i in 1..spans.size {
    if has_blank and spans[i - 1].end == spans[i].start {
      joined.push(Span { ..spans[i - 1], end: spans[i].end })
    }
  }

  (spans + joined).map(span => Sentence { span, spelling: @source.spelling(span) })
}

// A blank line in the middle of a sentence doesn't end one.
fn Search.paragraphs(self) -> List<Paragraph> {
  ends = @quotation.paragraph_starts.filter(
    at => @quoted.start < at < @quoted.end and not seems_to_go_on(@words[at])
  )

  var all = List<Paragraph>(), start = @quoted.start
  for end in ends + [@quoted.end] {
    all.push(@paragraph(Span { start, end }))
    start = end
  }

  all
}

fn Search.paragraph(self, span: Span) -> Paragraph {
  var opens_line = List.filled(span.size(), false)
  for rows in [@quotation.rows[..], @quotation.rows_below[..]] {
    for row in rows[rows.partition_point(it => it.start < span.start)..] {
      if row.start >= span.end { break }
      opens_line[row.start - span.start] = true
    }
  }

  Paragraph { span, opens_line, spelling: Spelling(@words[span.start..span.end], opens_line) }
}

fn seems_to_go_on(word: Word) -> Bool {
  word.text[0] is 'a'..='z' | '0'..='9' and not is_bullet(word.text)
}

fn Search.may_begin(self, paragraph: Paragraph, at: Size) -> Bool {
  before = @words[at - 1].key
  if at == paragraph.span.start or ends_sentence(before) { return true }

  // This ends the sentence above, and isn't a bullet.
  if paragraph.spelling.chunk(at - paragraph.span.start).ends_with(".") { return false }

  // A blank could stand for the start of anything, so it has to be where a sentence surely begins.
  opening =
    @words[at..paragraph.span.end].first_where(it => is_blanked(it) or not has_only_signs(it.key))
  if opening is some(word) and is_blanked(word) { return false }

  paragraph.opens_line[at - paragraph.span.start]
    or (@words[at].follows_space and (has_only_signs(before) or has_only_signs(@words[at].key)))
}

fn Search.copy_at(
  self,
  paragraph: Paragraph,
  at: Size,
  sentence: Sentence,
  resumes_at: Size?,
) -> Reformatted? {
  top = paragraph.span.start
  original = @source.words[sentence.span.start..sentence.span.end]
  ends = sentence.spelling.copy_ends(paragraph.spelling, at - top, @source.is_recovered)
    .map(end => top + end)
    .filter(end => @may_end(paragraph, end, sentence.span))
  end = try (ends.first_where(
    end => not @is_cut_short(paragraph, Span { start: at, end }, original)
  ) else ends.first())

  // Such a sign may be a reply to the sentence above, as a "👍" is.
  if opens_with_added_sign(@words[at..end], original) { return none }

  var kept = List<Run>()
  for change in diff.items(@words[at..end].map(it => it.text), original.map(it => it.text)) {
    if change is :same(i, j) {
      kept.push(Run { at: at + i, from: sentence.span.start + j, size: 1 })
    }
  }

  // A short sentence, or one that has kept no word, has to be in its place.
  is_in_place =
    resumes_at == sentence.span.start or (end, sentence.span.end) == (@quoted.end, @original.end)
  is_telling = @source.is_telling(Run { at, from: sentence.span.start, size: sentence.span.size() })
  if not is_in_place and (kept.is_empty() or not is_telling) { return none }
  Reformatted { quoted: Span { start: at, end }, original: sentence.span, kept }
}

// Whether it begins with more signs than the original has for them to stand for.
fn opens_with_added_sign(quoted: [Word], original: [Word]) -> Bool {
  room = original.find_where(it => has_plain(it.key) and not is_bullet(it.key)) else return false
  signs = quoted.find_where(it => not has_only_signs(it.key) or is_blanked(it)) else quoted.size
  quoted[..signs].count(it => it.follows_space) > original[..room].count(it => it.follows_space)
}

// Whether the quotation's sentence seems to stop here. If it runs on, it says more than `original`.
fn Search.may_end(self, paragraph: Paragraph, end: Size, original: Span) -> Bool {
  last = @words[end - 1].key
  if end == paragraph.span.end or ends_sentence(last) { return true }

  next = @words[end]
  if @source.words.get(original.end)?.key == next.key { return true }

  original_last = @source.words[original.end - 1].key
  if paragraph.opens_line[end - paragraph.span.start] {
    not (ends_sentence(original_last) and (seems_to_go_on(next) or is_blanked(next)))
  } else {
    last == original_last and not seems_to_go_on(next)
  }
}

// Whether what comes next looks like the rest of a changed ending, such as a link's tail.
fn Search.is_cut_short(self, paragraph: Paragraph, quoted: Span, original: [Word]) -> Bool {
  end = quoted.end
  (last, original_last) = (@words[end - 1].key, original[original.size - 1].key)
  if end == paragraph.span.end or last == original_last { return false }

  next = paragraph.spelling.chunk(end - paragraph.span.start)
  if not @words[end].follows_space { return true }
  if not ends_sentence(last) and (has_only_signs(next) or has_only_signs(original_last)) {
    return true
  }

  if not has_only_signs(next) {
    return original_last.ends_with(next) or spelling.is_like_address_tail(next)
  }

  // Each of several words may have become question marks.
  last.ends_with("??")
    and not opens_with_added_sign(@words[quoted.start..end + 1].reversed(), original.reversed())
}

fn Reformatted.is_unchanged(self) -> Bool { @kept.size == @quoted.size() == @original.size() }

// Any two addresses may begin with "https://".
fn Reformatted.count_telling(self, words: [Word]) -> Int {
  @kept.count(run => not words[run.at].key.ends_with("//"))
}

pub fn Reformatted.overlaps(self, run: Run) -> Bool {
  @quoted.overlaps(Span { start: run.at, end: run.end() })
    or @original.overlaps(Span { start: run.from, end: run.from + run.size })
}

// The changed words stand for those that they replaced. Where some were only dropped or only added,
// the kept word beside them is taken in too, so that the whole stands for the whole.
pub fn Reformatted.apply(self, edit words: List<Word>, message: Size) {
  var at = @quoted.start, from = @original.start
  for next in @kept + [Run { at: @quoted.end, from: @original.end, size: 0 }] {
    if next.size > 0 { words[next.at].origin = Spot { message, word: next.from } }

    var (changed, replaced) =
      (Span { start: at, end: next.at }, Span { start: from, end: next.from })
    if changed.is_empty() != replaced.is_empty() {
      if at == @quoted.start {
        (changed.end, replaced.end) = (changed.end + 1, replaced.end + 1)
      } else {
        changed.start -= 1
        replaced.start = words[changed.start].stands_for?.start else (replaced.start - 1)
      }
    }

    for word in changed.start..changed.end {
      words[word].stands_for = Passage { message, start: replaced.start, end: replaced.end }
    }

    (at, from) = (next.at + 1, next.from + 1)
  }
}
