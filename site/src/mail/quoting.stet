// Works out which appearance each one is quoted in, and so which were pasted in their own right.
// Outlook quotes without any ">", as a trail of ever older messages below the new one, and heads
// them just as it does a printout. So most of the work is to find where each trail ends.
import ./appearances { Appearance }
import ./dates { few_minutes }

// Fills in each appearance's `quoter`, `has_trail`, `zone`, `may_be_printout` and `is_below_reply`.
pub fn with_quoters(take all: List<Appearance>) -> List<Appearance> {
  replied_to = Set.of(all.filter_map(it => it.heading.envelope.subject_replied_to()))
  for at in 0..all.size {
    all[at].quoter = possible_quoter(all, at, replied_to)
    above = all[all[at].quoter else continue].heading
    is_anothers = not above.envelope.sender.could_be(all[at].heading.envelope.sender)
    all[at].is_below_reply = above.style == :plain and is_anothers
  }

  // Zones help to find the trails' ends, and in turn depend on them.
  set_zones(edit all)
  for trail in possible_trails(all) {
    for i in find_tops(trail.map(at => all[at])) { all[trail[i]].quoter = none }
  }

  set_zones(edit all)
  for at, route in routes(all) {
    if all[at].quoter is some(quoter) { all[quoter].has_trail = true }
    is_bare = all[at].depth == 0 and all[at].heading.style == :outlook
    all[at].may_be_printout = is_bare and all[route.top].heading.style == :outlook
  }

  all
}

fn possible_quoter(all: [Appearance], at: Size, replied_to: Set<Text>) -> Size? {
  this = all[at]
  if this.opens_paste { return none }

  above = try all[..at].find_last_where(other => other.depth <= this.quoter_depth)
  if this.depth > 0 { return above }
  if this.heading.style == :plain or is_surely_after(this, all[above]) { return none }
  if this.is_quotation() { return above }

  // A thread's first email has no trail, and nor has one that quotes with ">".
  is_first = replied_to.has(all[above].heading.envelope.subject)
  if is_first or above != at - 1 { none } else { above }
}

fn is_surely_after(a: Appearance, b: Appearance) -> Bool {
  a.sent() is some(first) and b.sent() is some(second) and first.is_surely_after(second)
}

fn possible_trails(all: [Appearance]) -> List<List<Size>> {
  var trails = List<List<Size>>()
  for at, appearance in all {
    if appearance.quoter is none { trails.push([]) }
    if appearance.depth == 0 { trails[trails.size - 1].push(at) }
  }

  trails
}

// What looks like one trail may be several emails that have run together. Then a new one begins
// wherever an email comes round again, or the clock stops going back.
fn find_tops(trail: [Appearance]) -> List<Size> {
  var tops = List<Size>()
  if is_one_trail(trail) { return tops }

  for i in 1..trail.size {
    is_repeat = trail[tops.last() else 0..i].any(other => other.is_repeat_of(trail[i]))
    is_later = not trail[i].is_quotation() and not goes_back(trail[i - 1], trail[i])
    if is_repeat or is_later { tops.push(i) }
  }

  tops
}

// Each time in a trail is on its quoter's clock, so the times in the middle may go either way.
fn is_one_trail(trail: [Appearance]) -> Bool {
  [top, next, ..] = trail else return true
  bottom = trail[trail.size - 1]

  // Printouts that don't lead back to the first email are suspect if any two of them look alike.
  is_suspect = top.heading.style == :outlook and not is_reply_to(top, bottom)
  for i, this in trail {
    for other in trail[..i] {
      if other.is_repeat_of(this) { return false }
      if is_suspect and appearances.likeness(other, this) != :different { return false }
    }
  }

  goes_back(top, bottom) or (not is_suspect and goes_back(top, next))
}

fn is_reply_to(reply: Appearance, first: Appearance) -> Bool {
  reply.heading.envelope.subject_replied_to() == first.heading.envelope.subject
}

fn goes_back(above: Appearance, below: Appearance) -> Bool {
  to = below.heading.envelope.sent else return false
  from = above.heading.envelope.sent else return true

  // Below a Date line, or below a reply to its subject, it gets the benefit of the doubt.
  if above.heading.style != :plain and not is_reply_to(above, below) {
    return to.clock < from.clock
  }

  to.clock < from.clock + if from.has_time() { few_minutes } else { 24h }
}

// A quoted time is in its quoter's zone, which that person's own emails may give.
fn set_zones(edit all: List<Appearance>) {
  zoned = all
    .filter(it => it.quoter is none and it.heading.envelope.sent?.offset is not none)
    .filter_map(it => (it.heading.envelope.sender, try it.heading.envelope.sent))

  for at in 0..all.size {
    host = all[at].quoter else at
    writer = all[host].heading.envelope
    if all[host].quoter is none and writer.sent?.offset is some(offset) {
      all[at].zone = offset
      continue
    }

    when = writer.sent?.clock else Moment.epoch()
    stamps = zoned.filter(it => it.0.could_be(writer.sender)).map(it => it.1)
    all[at].zone = stamps.min_by(stamp => ((stamp.clock - when).abs(), stamp.moment(0s)))?.offset
  }
}

// For each appearance, how many hands it has passed through, and the email that it was pasted in.
pub data Route { hands: Int, top: Size }

pub fn routes(all: [Appearance]) -> List<Route> {
  var found = List<Route>()
  for at, appearance in all {
    found.push(match appearance.quoter {
      some(quoter) => Route { ..found[quoter], hands: found[quoter].hands + 1 }
      none => Route { hands: 0, top: at }
    })
  }

  found
}
