// Puts messages in the order that they were sent. Dates can mislead, since many have no zone, so
// they decide only what these three signs leave open. The surest comes first.
//
// 1. A message comes after those that it quotes under a heading.
// 2. If it has words behind ">" that no earlier message has, it comes after their writer's.
// 3. If its first quoted line has no heading, and just one message whose date ties with its own has
//    that line, it comes after that one.
import ../rules/cues { likely_kind }
import ./appearances { Appearance }
import ./chains { reaches }
import ./lines { Line }
import ./prose { Prose, read_prose }
import ./source { convincing_size }
import ./span { Span }
import ./words

// Returns the positions of the originals. `originals` has one for each appearance.
pub fn oldest_first(lines: [Line], all: [Appearance], originals: [Size]) -> List<Size> {
  waiting = by_date(all, originals)
  var lineup = Lineup {
    waiting,
    comes_after: quoted_by_heading(all, originals),
    wordings: List.filled_by(all.size, at => Wording(lines, all, originals, at)),
    tied_sources: tied_sources(lines, all, waiting),
  }

  while not lineup.waiting.is_empty() {
    next = lineup.next_ready()
    match lineup.unplaced_source(next, all) {
      some(source) => lineup.comes_after[next].push(source)
      none => lineup.place(next)
    }
  }

  lineup.placed
}

// The messages are placed one at a time. Each goes by its original's position.
type Lineup {
  // Those that are still to be placed, by date.
  waiting: List<Size>,
  // For each, the messages that have to be placed first. The first sign gives these, and the second
  // adds to them as it's found.
  comes_after: List<List<Size>>,
  wordings: List<Wording>,
  // What the third sign says. It gives way to the others.
  tied_sources: Map<Size, Size>,
  placed: List<Size> = [],
  // The `quoted_sentences` of all that are placed.
  quoted_so_far: Set<Text> = Set(),
}

// If messages seem to quote each other in a circle, the earliest date breaks it.
fn Lineup.next_ready(self) -> Size {
  var first_ready: Size? = none
  for at in @waiting {
    if not @comes_after[at].all(other => @placed.has(other)) { continue }

    source = @tied_sources.get(at) else return at
    if @placed.has(source) or @has_to_follow(source, at) { return at }
    if first_ready is none { first_ready = at }
  }

  first_ready else @waiting[0]
}

// The second sign. Words behind ">" that no placed message has show that the quoter's clock is
// behind their writer's.
fn Lineup.unplaced_source(self, quoter: Size, all: [Appearance]) -> Size? {
  new_sentences = @wordings[quoter].quoted_sentences.filter(it => {
    not @quoted_so_far.has(it) and not @placed.any(other => @wordings[other].own.contains(it))
  })

  @waiting.first_where(other => {
    may_precede(all[other], all[quoter])
      and new_sentences.any(it => @wordings[other].own.contains(it))
      and not @comes_after[quoter].has(other)
      and not @has_to_follow(other, quoter)
  })
}

fn may_precede(source: Appearance, quoter: Appearance) -> Bool {
  source.sent() is some(one) and quoter.sent() is some(other) and not one.is_far_after(other)
}

// Whether one is the other or has to come after it, directly or through others.
fn Lineup.has_to_follow(self, later: Size, earlier: Size) -> Bool {
  reaches(later, earlier, at => @comes_after[at])
}

fn Lineup.place(edit self, at: Size) {
  for sentence in @wordings[at].quoted_sentences { @quoted_so_far.add(sentence) }
  @waiting.retain(it => it != at)
  @placed.push(at)
}

// The first sign. For each message, those that any appearance of it quotes under a heading.
fn quoted_by_heading(all: [Appearance], originals: [Size]) -> List<List<Size>> {
  var quoted = List.filled(all.size, List<Size>())
  for at, appearance in all {
    quoter = originals[appearance.quoter else continue]
    if quoter != originals[at] { quoted[quoter].push(originals[at]) }
  }

  quoted
}

// What a message says between its greeting and its closing, and its sentences behind ">" that no
// heading accounts for.
data Wording { own: Text = "", quoted_sentences: List<Text> = [] }

fn Wording.new(lines: [Line], all: [Appearance], originals: [Size], at: Size) -> Wording {
  var wording = Wording {}
  if originals[at] != at { return wording }

  // A few words such as "Yes." may be a reply, unless there's nothing else for it to quote.
  rows = unheaded_lines(lines, all, at).map(line => words.keys(line.text))
  var sentences = whole_sentences(read_prose(rows, ""))
  if sentences.any(it => is_telling(it)) { sentences.retain(it => is_telling(it)) }

  for i, it in all {
    if originals[i] != at and it.quoter != at { continue }

    original = all[originals[i]]
    is_marked = it.has_marks(all) and it.keys != original.keys
    if i == at or (is_marked and originals[i] == at and original.is_copy()) {
      wording.own.add(spaced(it.prose.body().flat_map(keys => keys)))
    } else if is_marked and originals[i] != at and not original.is_copy() {
      sentences.append(whole_sentences(it.prose).filter(keys => is_telling(keys)))
    }
  }

  wording.quoted_sentences = sentences.map(keys => spaced(keys))
  wording
}

fn is_telling(keys: [Text]) -> Bool {
  keys.size >= convincing_size or likely_kind(keys) is not none
}

// Those of its body, which are the same however they're wrapped.
fn whole_sentences(prose: Prose) -> List<List<Text>> {
  bounds: List<Size> = [0] + prose.cuts + [prose.terms.size]
  List
    .filled_by(bounds.size - 1, i => Span { start: bounds[i], end: bounds[i + 1] })
    .flat_map(span => prose.split(span, :sentence))
    .map(span => prose.at(span).filter(it => it.part == :body).map(it => it.key))
    .filter(keys => not keys.is_empty())
}

fn spaced(keys: [Text]) -> Text { " {keys.join(" ")} " }

// The lines that a message quotes above its first heading. Its other lines are left blank.
fn unheaded_lines(lines: [Line], all: [Appearance], at: Size) -> List<Line> {
  lines[all[at].heading.end..all.get(at + 1)?.heading.start else lines.size].map(
    line => if line.depth > all[at].depth { line } else { Line { depth: 0, text: "" } }
  )
}

// The third sign, for each of the `messages` that has it.
fn tied_sources(lines: [Line], all: [Appearance], messages: [Size]) -> Map<Size, Size> {
  var sources = Map<Size, Size>()
  for at in messages {
    if unnamed_sources(lines, all, at, messages) is [source] { sources[at] = source }
  }

  sources
}

// If a message opens a quotation with no heading, these are the others that have its first line and
// whose dates tie with its own.
fn unnamed_sources(lines: [Line], all: [Appearance], at: Size, others: [Size]) -> List<Size> {
  line = unheaded_lines(lines, all, at).first_where(it => not it.is_blank()) else return []
  quoted = spaced(words.keys(line.text))
  others.filter(other => {
    other != at and are_tied(all[at], all[other]) and spaced(all[other].keys).contains(quoted)
  })
}

fn are_tied(a: Appearance, b: Appearance) -> Bool {
  (some(one), some(other)) = (a.sent(), b.sent()) else return false
  if one.has_time() and other.has_time() { one.is_same(other) } else { one.date() == other.date() }
}

// The originals' positions. Where their dates tie, they keep to the paste's direction.
fn by_date(all: [Appearance], originals: [Size]) -> List<Size> {
  var messages = List.filled_by(all.size, at => Size(at)).filter(at => originals[at] == at)
  if runs_newest_first(all) and all[0].heading.envelope.sent is not none { messages.reverse() }

  moments = estimate_moments(all)
  messages.sorted_by(at => moments[at])
}

fn runs_newest_first(all: [Appearance]) -> Bool {
  clocks = all.filter(it => it.depth == 0).map(it => it.heading.envelope.sent?.clock)
  [top, .., some(bottom)] = clocks else return false
  if top is some(clock) { clock > bottom } else { true }
}

// A message with no date goes beside the one that quotes it, or else after all that are above it.
fn estimate_moments(all: [Appearance]) -> List<Moment> {
  zoned = all.filter_map(it => it.sent()).filter(stamp => stamp.offset is not none)
  usual_offset = zoned.min_by(stamp => (stamp.moment(0s), stamp.clock))?.offset else 0s

  var moments = List<Moment>()
  for appearance in all {
    moments.push(match appearance.sent() {
      some(sent) if sent.has_time() => sent.moment(usual_offset)
      some(sent) => last_on_day(sent.moment(usual_offset), moments)
      none => appearance.quoter.map(i => moments[i]) else moments.max() else Moment.epoch()
    })
  }

  moments
}

fn last_on_day(midnight: Moment, moments: [Moment]) -> Moment {
  moments.filter(moment => midnight <= moment < midnight + 24h).max() else midnight
}
