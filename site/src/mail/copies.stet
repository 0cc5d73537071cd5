// Tells a copy of an email, which may have had words cut and added, from another email that's much
// like it, which has words of its own in place of some.
import diff
import ./prose { Piece, Prose, Term }
import ./span { Span }
import ./words { ends_question, ends_sentence }

// A "Yes." can be cut out of many a longer email, but not this many words, or two that end a
// sentence.
const least_telling_size = 3

// If both are quotations, either may be the one that was altered.
pub fn is_copy(email: Prose, quoted: Prose, may_be_reversed: Bool) -> Bool {
  kept = kept_words(email, quoted)
  if is_made_from(email, quoted, kept) { return true }
  may_be_reversed
    and is_made_from(quoted, email, kept.map(it => Kept { email: it.quoted, quoted: it.email }))
}

pub fn count_added(email: Prose, quoted: Prose) -> Int {
  quoted.terms.size - kept_words(email, quoted).size
}

// Whether the other has one of its sentences that's too telling to be chance. One that follows a
// statement which the other lacks doesn't count, since it may be about that.
pub fn shares_sentence(one: Prose, other: Prose) -> Bool {
  var stands_alone = true
  for keys in one.body() {
    (is_shared, is_question) = (other.says(keys), ends_question(keys[keys.size - 1]))
    if is_shared and stands_alone and (is_question or keys.size > least_telling_size) {
      return true
    }

    stands_alone = is_shared or is_question
  }

  false
}

fn is_made_from(email: Prose, quoted: Prose, kept: [Kept]) -> Bool {
  gaps = gaps_around(kept, ends(email, quoted))
  said = kept.map(it => it.email).filter(at => email.terms[at].part == :body)
  question = said.first_where(at => ends_question(email.terms[at].key))
  if gaps.any(gap => gap.is_swap(email, quoted, question)) { return false }
  if has_reworded_sentence(gaps, email, quoted) { return false }
  if question is not none { return true }

  // A quoter asks about what they've kept, below it. A question above it stands for what's missing.
  says_less = gaps.any(gap => has_body(email.at(gap.cut)))
  top = kept.first_where(it => email.terms[it.email].part == :body)?.quoted else 0
  if says_less and quoted.terms[..top].any(it => ends_question(it.key)) { return false }
  if said.size >= least_telling_size { return true }
  if said is [_, last] and ends_sentence(email.terms[last].key) { return true }

  // They share little more than a greeting and a closing, which all of a person's emails have.
  is_closed = kept.any(it => email.terms[it.email].part is :signature | :footer)
  if kept.size == quoted.terms.size {
    // Nothing was added. It's another email only if it reads as a whole one.
    if not quoted.cuts.is_empty() { return true }
    if kept.is_empty() { return false }
    is_one_stretch = kept[kept.size - 1].email - kept[0].email < kept.size
    return is_one_stretch or not (says_less and is_closed)
  }

  if says_less { return false }
  if not said.is_empty() { return true }

  // Any email may close with all that a "Thanks, Maya" says, so a reply counts only below that.
  is_closed and not has_body(quoted.terms[..kept[kept.size - 1].quoted])
}

// Whether one sentence has both lost and gained words in its middle.
fn has_reworded_sentence(gaps: [Gap], email: Prose, quoted: Prose) -> Bool {
  var shortened = Set<Size>(), lengthened = Set<Size>()
  for gap in gaps {
    sentence = email.sentence_around(gap.cut) else continue
    if quoted.sentence_around(gap.added) is none { continue }
    if gap.added.is_empty() { shortened.add(sentence) } else { lengthened.add(sentence) }
  }

  shortened.keys().any(sentence => lengthened.has(sentence))
}

fn has_body(terms: [Term]) -> Bool { terms.any(term => term.part == :body) }

// A word's position in each of the two.
data Kept { email: Size, quoted: Size }

fn Kept.plus(self, count: Size) -> Kept { Kept { email: @email + count, quoted: @quoted + count } }

fn ends(email: Prose, quoted: Prose) -> Kept {
  Kept { email: email.terms.size, quoted: quoted.terms.size }
}

// What each has between two words that they share.
data Gap { cut: Span, added: Span }

fn Gap.has_both(self) -> Bool { not @cut.is_empty() and not @added.is_empty() }

fn between(start: Kept, end: Kept) -> Gap {
  Gap {
    cut: Span { start: start.email, end: end.email },
    added: Span { start: start.quoted, end: end.quoted },
  }
}

fn gaps_around(kept: [Kept], end: Kept) -> List<Gap> {
  var gaps = List<Gap>(), next = Kept { email: 0, quoted: 0 }
  for it in kept {
    if it != next { gaps.push(between(next, it)) }
    next = it.plus(1)
  }

  if next != end { gaps.push(between(next, end)) }
  gaps
}

// Whole sentences are matched first. Otherwise a short one could lose out to the stray words that a
// long reply shares with a long cut.
fn kept_words(email: Prose, quoted: Prose) -> List<Kept> {
  between(Kept { email: 0, quoted: 0 }, ends(email, quoted)).kept_pieces(email, quoted, :sentence)
}

fn Gap.kept_pieces(self, email: Prose, quoted: Prose, piece: Piece) -> List<Kept> {
  if not @has_both() { return [] }

  var ours = email.split(@cut, piece)
  if piece == :line { ours = telling_lines(email, ours) }

  theirs = quoted.split(@added, piece)
  var kept = List<Kept>(), next = Kept { email: @cut.start, quoted: @added.start }
  for change in diff.items(ours.map(it => email.keys(it)), theirs.map(it => quoted.keys(it))) {
    :same(i, j) = change else continue
    start = Kept { email: ours[i].start, quoted: theirs[j].start }
    kept.append(between(next, start).kept_below(email, quoted, piece))
    for at in 0..ours[i].size() { kept.push(start.plus(at)) }
    next = start.plus(ours[i].size())
  }

  end = Kept { email: @cut.end, quoted: @added.end }
  kept + between(next, end).kept_below(email, quoted, piece)
}

fn Gap.kept_below(self, email: Prose, quoted: Prose, piece: Piece) -> List<Kept> {
  match piece {
    :sentence => @kept_pieces(email, quoted, :line)
    :line => @kept_words(email, quoted)
  }
}

// Those that have a word of their own, since a wrapped "Friday." may be the end of any sentence.
fn telling_lines(email: Prose, lines: [Span]) -> List<Span> {
  var counts = Map<Str, Int>()
  for line in lines {
    for term in email.at(line) { counts.get_or_insert(term.key, 0) += 1 }
  }

  lines.filter(line => email.at(line).any(term => counts[term.key] == 1))
}

// Two sentences share words only by chance, unless those come to half of each or all of one.
fn Gap.kept_words(self, email: Prose, quoted: Prose) -> List<Kept> {
  if not @has_both() { return [] }

  var found = List<Kept>(), ours = Map<Size, Int>(), theirs = Map<Size, Int>()
  for change in diff.items(email.keys(@cut), quoted.keys(@added)) {
    :same(i, j) = change else continue
    found.push(Kept { email: @cut.start + i, quoted: @added.start + j })
    ours.get_or_insert(email.terms[@cut.start + i].sentence, 0) += 1
    theirs.get_or_insert(quoted.terms[@added.start + j].sentence, 0) += 1
  }

  found.filter(it => percent(email, it.email, ours) + percent(quoted, it.quoted, theirs) >= 100)
}

// How much of a word's sentence was matched, given the count for each sentence.
fn percent(prose: Prose, word: Size, counts: Map<Size, Int>) -> Int {
  sentence = prose.terms[word].sentence
  100 * counts[sentence] / prose.sentences[sentence].size()
}

// Words that are added just where others were cut are a swap, unless something shows that the
// quoter did both. `question` is where the first question that the two share ends in the email.
fn Gap.is_swap(self, email: Prose, quoted: Prose, question: Size?) -> Bool {
  if not @has_both() { return false }

  // A quoter doesn't reword a sentence, or greet and sign for the sender.
  added = quoted.at(@added)
  if email.is_mid_sentence(@cut.start) and quoted.is_mid_sentence(@added.start) { return true }
  if email.is_mid_sentence(@cut.end) and quoted.is_mid_sentence(@added.end) { return true }
  if added.any(it => it.part is :greeting | :signature) { return true }

  is_statement =
    added.any(it => ends_sentence(it.key)) and not added.any(it => ends_question(it.key))
  if not has_body(email.at(@cut)) { return not (is_statement or has_body(added)) }
  not (is_statement and question is some(at) and @shows_cut(email, quoted, at < @cut.start))
}

// Whether the layout shows that the added words don't stand for the cut ones.
fn Gap.shows_cut(self, email: Prose, quoted: Prose, follows_question: Bool) -> Bool {
  above = email.terms.get(@cut.start - 1)
  is_unfinished = above is some(last) and last.part == :body and not ends_sentence(last.key)
  if is_unfinished and not quoted.cuts.has(@added.start) { return false }
  if quoted.cuts.has(@added.end) { return true }

  cut = email.at(@cut)
  if not follows_question {
    // A paragraph of its own, above an email that has lost its greeting and begins partway through.
    return cut[0].part == :greeting
      and quoted.breaks_at(@added.end)
      and not email.breaks_at(@cut.end)
  }

  // An answer that's beside a cut mark, in place of the closing, or in its question's paragraph.
  has_closing = cut.any(it => it.part != :body) or not ends_sentence(cut[cut.size - 1].key)
  quoted.cuts.any(at => @added.start <= at < @added.end)
    or (has_closing and @cut.end == email.terms.size)
    or (email.breaks_at(@cut.start) and not quoted.breaks_at(@added.start))
}
