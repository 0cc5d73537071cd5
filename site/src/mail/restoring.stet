// Puts an email's own words back wherever a quotation has only reformatted them. What still differs
// then was really cut, added or swapped.
import diff
import ../rules/message { Message, Row, Word }
import ./comparing { Change, copied_sentences }
import ./prose { is_cut_mark }
import ./sentences { surely_begins }
import ./source { Source }
import ./span { Span }
import ./spelling { Spelling, has_only_signs, is_blanked, is_bullet }
import ./splitting { Opening, openings_in, plain_text }

// Returns the keys of each of the quotation's lines. If the email is a quotation too, it may be the
// one that was reformatted.
pub fn restore(email: [Text], quoted: [Text], may_be_reversed: Bool) -> List<List<Text>> {
  (email_text, quoted_text) = (plain_text(email), plain_text(quoted))
  sentences = copied_sentences(quoted_text, Source(email_text, is_copy: may_be_reversed))

  (ours, theirs) = (Draft(email_text), Draft(quoted_text))
  pair = Pair { email: ours, quoted: theirs, may_be_reversed }
  parts = pair.changed_words().filter(part => not sentences.any(it => it.overlaps(part)))
  restored =
    theirs.without((sentences + parts).sorted_by(it => (it.quoted.start, it.quoted.end)), ours)
  restored.rows().map(row => restored.words[row.start..row.end].map(word => word.key))
}

// The words of an email, or of a quotation as far as it has been restored.
type Draft { words: List<Word> = [], openings: List<Opening> = [] }

fn Draft.new(take text: Message) -> Draft {
  openings = openings_in(text.rows)
  Draft { words: take text.words, openings }
}

fn Draft.rows(self) -> List<Row> {
  var rows = List<Row>()
  for at, opening in @openings {
    for _ in 0..Int(opening) { rows.push(Row { depth: 0, start: at, end: at }) }
    rows[rows.size - 1].end += 1
  }

  rows
}

// The changes have to be in the quotation's order.
fn Draft.without(self, changes: [Change], email: Draft) -> Draft {
  var restored = Draft {}, at = 0
  for Change { original, quoted } in changes {
    restored.extend(self, Span { start: at, end: quoted.start })
    start = restored.words.size

    // A sentence that's all blanked could be any email's, so it only shows that one was cut.
    if @is_blanked_sentence(quoted) {
      restored.words.push(Word { text: "[...]", key: "[...]", follows_space: true })
      restored.openings.push(:nothing)
    } else {
      restored.extend(email, original)
    }

    if not original.is_empty() and not quoted.is_empty() {
      restored.openings[start] = @openings[quoted.start]
    }

    at = quoted.end
  }

  restored.extend(self, Span { start: at, end: @words.size })
  restored
}

fn Draft.extend(edit self, other: Draft, span: Span) {
  @words.extend(other.words[span.start..span.end])
  @openings.extend(other.openings[span.start..span.end])
}

// Whether this is surely between two sentences, or after the last.
fn Draft.is_between_sentences(self, at: Size) -> Bool {
  at == @words.size or surely_begins(@words, at, @openings[at])
}

fn Draft.is_blanked_sentence(self, span: Span) -> Bool {
  own = @words[span.start..span.end]
  own.any(word => is_blanked(word))
    and own.all(
      word => has_only_signs(word.key) or (is_blanked(word) and word.key.starts_with("["))
    )
    and [span.start, span.end].all(at => @is_between_sentences(at) or @openings[at] == :line)
}

type Pair { email: read Draft, quoted: read Draft, may_be_reversed: Bool }

// The reformatted parts of sentences, for those that have also been trimmed or added to.
fn Pair.changed_words(self) -> List<Change> {
  (ours, theirs) = (@email.chunks(), @quoted.chunks())
  var changes = List<Change>(), i = 0, j = 0
  last = diff.ItemChange.same(ours.size - 1, theirs.size - 1)
  for step in diff.items(@email.spell(ours), @quoted.spell(theirs)) + [last] {
    :same(next_i, next_j) = step else continue
    if next_i > i or next_j > j {
      changes.append(@changes_in(ours[i..=next_i], theirs[j..=next_j]))
    }

    (i, j) = (next_i + 1, next_j + 1)
  }

  changes
}

// A chunk has the words between two spaces, such as all of an address. This is where each begins,
// and then where the last ends.
fn Draft.chunks(self) -> List<Size> {
  List
    .filled_by(@words.size + 1, at => Size(at))
    .filter(at => @words.get(at)?.follows_space != false)
}

fn Draft.spell(self, chunks: [Size]) -> List<Text> {
  List.filled_by(chunks.size - 1, i => @words[chunks[i]..chunks[i + 1]].map(it => it.text).join(""))
}

// `cut` and `added` have the bounds of each one's chunks, between two that they share. If there's
// more to those than reformatting, it's looked for at their ends.
fn Pair.changes_in(self, cut: [Size], added: [Size]) -> List<Change> {
  whole = Change { original: across(cut), quoted: across(added) }
  if @is_reformatting(whole) { return [whole] }

  var changes = List<Change>(), ours = cut, theirs = added
  while @change_at_an_end(ours, theirs) is some(change) {
    changes.push(change)
    (ours, theirs) = (beside(change.original, ours), beside(change.quoted, theirs))
  }

  changes
}

fn across(bounds: [Size]) -> Span { Span { start: bounds[0], end: bounds[bounds.size - 1] } }

// The bounds that are left once a span is taken from one end.
fn beside(span: Span, bounds: [Size]) -> [Size] {
  if span.start == bounds[0] {
    bounds[bounds.partition_point(it => it < span.end)..]
  } else {
    bounds[..bounds.partition_point(it => it <= span.start)]
  }
}

// How many of the email's chunks may become how many of the quotation's, the likeliest first.
const likely_sizes: [(Size, Size)] = [(1, 1), (1, 2), (2, 1)]

fn Pair.change_at_an_end(self, cut: [Size], added: [Size]) -> Change? {
  likely_sizes
    .filter(((m, n)) => m < cut.size and n < added.size)
    .flat_map(((m, n)) => [
      Change { original: across(cut[..=m]), quoted: across(added[..=n]) },
      Change {
        original: across(cut[cut.size - 1 - m..]),
        quoted: across(added[added.size - 1 - n..]),
      },
    ])
    .first_where(change => not @moves_stop(change) and @is_reformatting(change))
}

const stops = ascii_set(".,:;?!")

// "Is it paid?" and "Is it paid yet?" end differently, and don't just differ in a question mark.
fn Pair.moves_stop(self, change: Change) -> Bool {
  ours = @email.words[change.original.end - 1].key
  theirs = @quoted.words[change.quoted.end - 1].key
  theirs.trim_end_chars(stops) == ours
    or (ours.trim_end_chars(stops) != ours and theirs.trim_end_chars(stops) == theirs)
}

fn Pair.is_reformatting(self, change: Change) -> Bool {
  Change { original, quoted } = change
  ours = @email.words[original.start..original.end]
  theirs = @quoted.words[quoted.start..quoted.end]
  if @email.opens_with_label(original) or @quoted.opens_with_label(quoted) { return false }
  if ours.is_empty() or theirs.is_empty() {
    // Between sentences, a sign that's only dropped or only added is no swap as it is.
    return not @email.is_between_sentences(original.start)
      and (ours + theirs).all(it => has_only_signs(it.key) and not is_cut_mark(it.key))
  }

  not spelling.plainly_differ(ours, theirs)
    and @email.spelling(original)
      .copy_ends(@quoted.spelling(quoted), 0, @may_be_reversed)
      .has(theirs.size)
}

// In the middle of a sentence, a "(7)" is a number, and isn't a bullet.
fn Draft.opens_with_label(self, span: Span) -> Bool {
  if span.is_empty() or @is_between_sentences(span.start) { return false }

  first = @words[span.start].text
  is_bullet(first) and not has_only_signs(first)
}

fn Draft.spelling(self, span: Span) -> Spelling {
  Spelling(@words[span.start..span.end], @openings[span.start..span.end])
}
