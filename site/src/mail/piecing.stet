// An email that wasn't pasted may survive as several quotations, each trimmed in its own way. This
// puts them together.
import ../rules/message { Message, Word, spell }
import ./comparing { trace_to }
import ./headings
import ./lines { Line }
import ./prose { is_cut_mark }
import ./sentences { Sentences }
import ./source { Source }
import ./span { Span }
import ./splitting { plain_text }
import ./words { ends_question, ends_sentence }

// Whether `other` has any words of its own that `body` lacks.
pub fn adds_to(body: [Line], other: [Line]) -> Bool {
  Comparison(body, other).other.words.any(is_missing)
}

// `body` with each sentence that only the `others` have, in its place.
pub fn pieced_together(take body: List<Line>, take others: List<List<Line>>) -> List<Line> {
  while not others.is_empty() {
    // One that has nothing in common with it yet may be placed once the rest are in.
    next = others.find_where(it => Comparison(body, it).other.words.any(word => not word.is_own()))
      else 0
    body = Comparison(body, others.remove(next)).filled_in(body)
  }

  body
}

fn is_missing(word: Word) -> Bool { word.is_own() and not is_cut_mark(word.key) }

// The words that two versions have as their writer's own, with the `other`'s traced to the `known`.
type Comparison { known: Message, other: Message }

fn Comparison.new(body: [Line], other: [Line]) -> Comparison {
  var both = Comparison { known: own_words(body), other: own_words(other) }

  // Both are quotations, so either may be the one that was reformatted.
  trace_to(edit both.other, Source(both.known, is_copy: true))
  for sentence in Sentences(both.other).all.filter(it => both.is_about_something_else(it)) {
    for edit word in both.other.words[sentence.start..sentence.end] {
      (word.origin, word.stands_for) = (none, none)
    }
  }

  both
}

// Whether a question that seems to be in both follows, on its line, a statement that the other
// lacks.
fn Comparison.is_about_something_else(self, sentence: Span) -> Bool {
  original = @other.words[sentence.start].copied() else return false
  ends_question(@other.words[sentence.end - 1].key)
    and follows_statement(@other, sentence.start)
    and follows_statement(@known, original.start)
    and @other.words[sentence.start - 1].is_own()
    and not @other.words.any(word => word.copied()?.end == original.start)
}

fn follows_statement(message: Message, at: Size) -> Bool {
  if message.rows.any(row => row.start == at) { return false }

  key = message.words[at - 1].key
  ends_sentence(key) and not ends_question(key) and not is_cut_mark(key)
}

// It has a row for each line, which is empty for one that's quoted or is part of a heading.
fn own_words(lines: [Line]) -> Message {
  found = headings.find_in_letter(lines)
  plain_text(List.filled_by(lines.size, at => {
    is_own = lines[at].depth == 0 and not found.any(heading => heading.has(at))
    if is_own { lines[at].text } else { "" }
  }))
}

// `body` has the known version's lines.
fn Comparison.filled_in(self, body: [Line]) -> List<Line> {
  known = Sentences(@known)
  var added = Map<Size, List<Line>>()
  for sentence in @missing_sentences() {
    added.get_or_insert(@place_for(sentence, known), []).append(@lines_of(sentence))
  }

  var lines: List<Line> = added.get(0) else []
  for at, row in @known.rows {
    var start = row.start
    for end in row.start + 1..=row.end {
      more = added.get(end) else continue
      lines.push(Line { ..body[at], text: spell(@known.words[start..end]) })
      lines.extend(more)
      start = end
    }

    if start == row.start {
      lines.push(body[at])
    } else if start < row.end {
      lines.push(Line { ..body[at], text: spell(@known.words[start..row.end]) })
    }
  }

  lines
}

// One that the known version has elsewhere was only moved, unless it's beside a new statement that
// it may be about.
fn Comparison.missing_sentences(self) -> List<Span> {
  words = @other.words[..]
  untraced = @untraced_sentences()
  new = untraced.filter(it => {
    wanted = words[it.start..it.end]
    count_in(@known.words, wanted) < count_in(words, wanted)
  })

  statements = new.filter(it => not ends_question(words[it.end - 1].key))
  untraced.filter(it => {
    new.has(it) or statements.any(other => other.end == it.start or other.start == it.end)
  })
}

// A few words that differ within a sentence aren't among them.
fn Comparison.untraced_sentences(self) -> List<Span> {
  sentences = Sentences(@other)
  var found = List<Span>()
  for sentence in sentences.all {
    var start = sentence.start
    for part in @other.words[sentence.start..sentence.end].chunks_by(is_missing) {
      end = start + part.size
      if is_missing(part[0]) and [start, end].all(at => sentences.may_start_at(@other.words, at)) {
        found.push(Span { start, end })
      }

      start = end
    }
  }

  found
}

fn count_in(words: [Word], wanted: [Word]) -> Int {
  var count = 0
  for start in 0..=words.size - wanted.size {
    if words[start].key != wanted[0].key { continue }
    if words[start..start + wanted.size].map(it => it.key) == wanted.map(it => it.key) {
      count += 1
    }
  }

  count
}

// How many of the known words it goes after. It follows what it followed in the other version, or
// else precedes what it preceded.
fn Comparison.place_for(self, sentence: Span, known: Sentences) -> Size {
  above = @other.words[..sentence.start].last_where(word => not word.is_own())?.copied()
  below = @other.words[sentence.end..].first_where(word => not word.is_own())?.copied()
  var at = above?.end else below?.start else @known.words.size
  while not known.may_start_at(@known.words, at) {
    at += if above is none { -1 } else { 1 }
  }

  at
}

// As they stand in the other version, with any blank line on either side.
fn Comparison.lines_of(self, sentence: Span) -> List<Line> {
  rows = @other.rows[..]
  top = rows.partition_point(row => row.end <= sentence.start)
  bottom = rows.partition_point(row => row.end < sentence.end)

  // The short end of a line would pass for a sentence by itself.
  var texts: List<Text> = if rows[top].start == sentence.start {
    rows[top..=bottom].map(row => spell(@other.words[row.start..min(row.end, sentence.end)]))
  } else {
    [spell(@other.words[sentence.start..sentence.end])]
  }

  if rows.get(top - 1) is some(row) and row.start == sentence.start { texts.insert(0, "") }
  if rows.get(bottom + 1) is some(row) and row.end == sentence.end { texts.push("") }
  texts.map(text => Line { depth: 0, text })
}
