// Puts messages in the order that they were sent. Dates can mislead, since many have no zone, so a
// message always comes after those that it quotes, and dates only decide the rest.
import ./appearances { Appearance }

// Returns the positions of the originals. `originals` has one for each appearance.
pub fn oldest_first(all: [Appearance], originals: [Size]) -> List<Size> {
  quoters = find_quoters(all, originals)
  moments = estimate_moments(all, quoters)

  var quoted = List.filled(all.size, List<Size>())
  for at, quoter in quoters {
    host = originals[quoter else continue]
    if host != originals[at] { quoted[host].push(originals[at]) }
  }

  var waiting = List.filled_by(all.size, at => at).filter(at => originals[at] == at)
  if runs_newest_first(all) and all[0].heading.envelope.sent is not none { waiting.reverse() }
  waiting.sort_by(at => moments[at])

  var placed = List<Size>()
  while not waiting.is_empty() {
    // If messages seem to quote each other in a circle, the earliest date breaks it.
    next = waiting.find_where(at => quoted[at].all(other => placed.has(other))) else 0
    placed.push(waiting.remove(next))
  }

  placed
}

// For each appearance, the one that it's quoted in.
fn find_quoters(all: [Appearance], originals: [Size]) -> List<Size?> {
  is_trail = runs_newest_first(all)
  List.filled_by(all.size, at => {
    heading = all[at].heading
    is_in_trail = is_trail and heading.style == :outlook and not originals[..at].has(originals[at])
    if not all[at].is_quotation() and not is_in_trail { return none }

    above = try all[..at].find_last_where(other => other.depth <= heading.depth)
    if all[at].depth == 0 and is_surely_after(all[at], all[above]) { none } else { above }
  })
}

fn is_surely_after(a: Appearance, b: Appearance) -> Bool {
  (some(first), some(second)) = (a.heading.envelope.sent, b.heading.envelope.sent) else return false
  first.is_surely_after(second)
}

fn runs_newest_first(all: [Appearance]) -> Bool {
  clocks = all.filter(it => it.depth == 0).map(it => it.heading.envelope.sent?.clock)
  [top, .., some(bottom)] = clocks else return false
  if top is some(clock) { clock > bottom } else { true }
}

// A message with no date goes beside the one that quotes it, or else after all that are above it.
fn estimate_moments(all: [Appearance], quoters: [Size?]) -> List<Moment> {
  usual_offset = all.filter_map(it => it.heading.envelope.sent?.offset).first() else 0s

  var moments = List<Moment>()
  for at, appearance in all {
    moments.push(match appearance.heading.envelope.sent {
      some(sent) if sent.has_time() => sent.moment(usual_offset)
      some(sent) => last_on_day(sent.moment(usual_offset), moments)
      none => quoters[at].map(i => moments[i]) else moments.max() else Moment.epoch()
    })
  }

  moments
}

fn last_on_day(midnight: Moment, moments: [Moment]) -> Moment {
  moments.filter(moment => midnight <= moment < midnight + 24h).max() else midnight
}
