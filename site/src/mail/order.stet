// Puts messages in the order that they were sent. Dates can mislead, since many have no zone, so a
// message always comes after those that it quotes, and dates only decide the rest.
import ./appearances { Appearance }
import ./lines { Line }
import ./words

// Returns the positions of the originals. `originals` has one for each appearance.
pub fn oldest_first(lines: [Line], all: [Appearance], originals: [Size]) -> List<Size> {
  moments = estimate_moments(all)

  var quoted = List.filled(all.size, List<Size>())
  for at, appearance in all {
    host = originals[appearance.quoter else continue]
    if host != originals[at] { quoted[host].push(originals[at]) }
  }

  var waiting = List.filled_by(all.size, at => Size(at)).filter(at => originals[at] == at)
  for at in waiting {
    if unnamed_sources(lines, all, at, waiting) is [source] { quoted[at].push(source) }
  }

  if runs_newest_first(all) and all[0].heading.envelope.sent is not none { waiting.reverse() }
  waiting.sort_by(at => moments[at])

  var placed = List<Size>()
  while not waiting.is_empty() {
    // If messages seem to quote each other in a circle, the earliest date breaks it.
    next = waiting.find_where(at => quoted[at].all(other => placed.has(other))) else 0
    placed.push(waiting.remove(next))
  }

  placed
}

// If a message opens a quotation with no heading, these are the others that have its first line and
// whose dates tie with its own.
fn unnamed_sources(lines: [Line], all: [Appearance], at: Size, others: [Size]) -> List<Size> {
  own = lines[all[at].heading.end..all.get(at + 1)?.heading.start else lines.size]
  line = own.first_where(it => it.depth > all[at].depth and not it.is_blank()) else return []
  quoted = " {words.keys(line.text).join(" ")} "
  others.filter(other => {
    other != at
      and are_tied(all[at], all[other])
      and " {all[other].keys.join(" ")} ".contains(quoted)
  })
}

fn are_tied(a: Appearance, b: Appearance) -> Bool {
  (some(one), some(other)) = (a.sent(), b.sent()) else return false
  if one.has_time() and other.has_time() { one.is_same(other) } else { one.date() == other.date() }
}

fn runs_newest_first(all: [Appearance]) -> Bool {
  clocks = all.filter(it => it.depth == 0).map(it => it.heading.envelope.sent?.clock)
  [top, .., some(bottom)] = clocks else return false
  if top is some(clock) { clock > bottom } else { true }
}

// A message with no date goes beside the one that quotes it, or else after all that are above it.
fn estimate_moments(all: [Appearance]) -> List<Moment> {
  zoned = all.filter_map(it => it.sent()).filter(stamp => stamp.offset is not none)
  usual_offset = zoned.min_by(stamp => (stamp.moment(0s), stamp.clock))?.offset else 0s

  var moments = List<Moment>()
  for appearance in all {
    moments.push(match appearance.sent() {
      some(sent) if sent.has_time() => sent.moment(usual_offset)
      some(sent) => last_on_day(sent.moment(usual_offset), moments)
      none => appearance.quoter.map(i => moments[i]) else moments.max() else Moment.epoch()
    })
  }

  moments
}

fn last_on_day(midnight: Moment, moments: [Moment]) -> Moment {
  moments.filter(moment => midnight <= moment < midnight + 24h).max() else midnight
}
