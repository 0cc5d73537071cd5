// Puts messages in the order that they were sent. Dates can mislead, since many have no zone, so a
// message always comes after those that it quotes, and dates only decide the rest.
import ../rules/cues { likely_kind }
import ./align { convincing_size }
import ./appearances { Appearance }
import ./lines { Line }
import ./prose { Prose, Span, read_prose }
import ./words

// Returns the positions of the originals. `originals` has one for each appearance.
pub fn oldest_first(lines: [Line], all: [Appearance], originals: [Size]) -> List<Size> {
  moments = estimate_moments(all)

  var quoted = List.filled(all.size, List<Size>())
  for at, appearance in all {
    host = originals[appearance.quoter else continue]
    if host != originals[at] { quoted[host].push(originals[at]) }
  }

  var waiting = List.filled_by(all.size, at => Size(at)).filter(at => originals[at] == at)
  var tied = Map<Size, Size>()
  for at in waiting {
    if unnamed_sources(lines, all, at, waiting) is [source] { tied[at] = source }
  }

  if runs_newest_first(all) and all[0].heading.envelope.sent is not none { waiting.reverse() }
  waiting.sort_by(at => moments[at])

  wordings = List.filled_by(all.size, at => Wording(lines, all, originals, at))
  var placed = List<Size>(), quoted_so_far = Set<Text>()
  while not waiting.is_empty() {
    at = next_to_place(waiting, placed, quoted, tied)

    // Words behind ">" that no earlier message has show that its clock is behind their writer's.
    new_words = wordings[at].quoted.filter(it => {
      not quoted_so_far.has(it) and not placed.any(other => wordings[other].own.contains(it))
    })

    source = waiting.first_where(other => {
      may_precede(all[other], all[at])
        and new_words.any(it => wordings[other].own.contains(it))
        and not quoted[at].has(other)
        and not comes_after(other, at, quoted)
    })

    if source is some(earlier) {
      quoted[at].push(earlier)
    } else {
      for sentence in wordings[at].quoted { quoted_so_far.add(sentence) }
      waiting.retain(it => it != at)
      placed.push(at)
    }
  }

  placed
}

// A `tied` message that has a line in common is the weakest sign of order. If messages still seem
// to quote each other in a circle, the earliest date breaks it.
fn next_to_place(
  waiting: [Size],
  placed: [Size],
  quoted: [List<Size>],
  tied: Map<Size, Size>,
) -> Size {
  var first_ready: Size? = none
  for at in waiting {
    if not quoted[at].all(other => placed.has(other)) { continue }

    other = tied.get(at) else return at
    if placed.has(other) or comes_after(other, at, quoted) { return at }
    if first_ready is none { first_ready = at }
  }

  first_ready else waiting[0]
}

fn may_precede(source: Appearance, quoter: Appearance) -> Bool {
  source.sent() is some(one) and quoter.sent() is some(other) and not one.is_far_after(other)
}

// Whether one is the other or quotes it, directly or through others.
fn comes_after(later: Size, earlier: Size, quoted: [List<Size>]) -> Bool {
  var reached = Set<Size>(), waiting: List<Size> = [later]
  while waiting.pop() is some(at) {
    if reached.add(at) { waiting.extend(quoted[at]) }
  }

  reached.has(earlier)
}

// What a message says between its greeting and its closing, and its sentences behind ">" that no
// heading accounts for.
data Wording { own: Text = "", quoted: List<Text> = [] }

fn Wording.new(lines: [Line], all: [Appearance], originals: [Size], at: Size) -> Wording {
  var wording = Wording {}
  if originals[at] != at { return wording }

  // A few words such as "Yes." may be a reply, unless there's nothing else for it to quote.
  rows = unheaded_lines(lines, all, at).map(line => words.keys(line.text))
  var sentences = whole_sentences(read_prose(rows, ""))
  if sentences.any(it => is_telling(it)) { sentences.retain(it => is_telling(it)) }

  for i, it in all {
    if originals[i] != at and it.quoter != at { continue }

    original = all[originals[i]]
    is_marked = it.has_marks(all) and it.keys != original.keys
    if i == at or (is_marked and originals[i] == at and original.is_copy()) {
      wording.own.add(spaced(it.prose.body().flat_map(keys => keys)))
    } else if is_marked and originals[i] != at and not original.is_copy() {
      sentences.append(whole_sentences(it.prose).filter(keys => is_telling(keys)))
    }
  }

  wording.quoted = sentences.map(keys => spaced(keys))
  wording
}

fn is_telling(keys: [Text]) -> Bool {
  keys.size >= convincing_size or likely_kind(keys) is not none
}

// Those of its body, which are the same however they're wrapped.
fn whole_sentences(prose: Prose) -> List<List<Text>> {
  bounds: List<Size> = [0] + prose.cuts + [prose.terms.size]
  List
    .filled_by(bounds.size - 1, i => Span { start: bounds[i], end: bounds[i + 1] })
    .flat_map(span => prose.split(span, :sentence))
    .map(span => prose.at(span).filter(it => it.part == :body).map(it => it.key))
    .filter(keys => not keys.is_empty())
}

fn spaced(keys: [Text]) -> Text { " {keys.join(" ")} " }

// The lines that a message quotes above its first heading. Its other lines are left blank.
fn unheaded_lines(lines: [Line], all: [Appearance], at: Size) -> List<Line> {
  lines[all[at].heading.end..all.get(at + 1)?.heading.start else lines.size].map(
    line => if line.depth > all[at].depth { line } else { Line { depth: 0, text: "" } }
  )
}

// If a message opens a quotation with no heading, these are the others that have its first line and
// whose dates tie with its own.
fn unnamed_sources(lines: [Line], all: [Appearance], at: Size, others: [Size]) -> List<Size> {
  line = unheaded_lines(lines, all, at).first_where(it => not it.is_blank()) else return []
  quoted = spaced(words.keys(line.text))
  others.filter(other => {
    other != at and are_tied(all[at], all[other]) and spaced(all[other].keys).contains(quoted)
  })
}

fn are_tied(a: Appearance, b: Appearance) -> Bool {
  (some(one), some(other)) = (a.sent(), b.sent()) else return false
  if one.has_time() and other.has_time() { one.is_same(other) } else { one.date() == other.date() }
}

fn runs_newest_first(all: [Appearance]) -> Bool {
  clocks = all.filter(it => it.depth == 0).map(it => it.heading.envelope.sent?.clock)
  [top, .., some(bottom)] = clocks else return false
  if top is some(clock) { clock > bottom } else { true }
}

// A message with no date goes beside the one that quotes it, or else after all that are above it.
fn estimate_moments(all: [Appearance]) -> List<Moment> {
  zoned = all.filter_map(it => it.sent()).filter(stamp => stamp.offset is not none)
  usual_offset = zoned.min_by(stamp => (stamp.moment(0s), stamp.clock))?.offset else 0s

  var moments = List<Moment>()
  for appearance in all {
    moments.push(match appearance.sent() {
      some(sent) if sent.has_time() => sent.moment(usual_offset)
      some(sent) => last_on_day(sent.moment(usual_offset), moments)
      none => appearance.quoter.map(i => moments[i]) else moments.max() else Moment.epoch()
    })
  }

  moments
}

fn last_on_day(midnight: Moment, moments: [Moment]) -> Moment {
  moments.filter(moment => midnight <= moment < midnight + 24h).max() else midnight
}
