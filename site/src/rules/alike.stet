// An email may have the same words in several places, such as "Is it unlocked?" for each of two
// domains. Given two versions of it, this tells which place in one is which in the other.
import ./message { Message, Row, Word }
import ./passage { Passage }

// The words of `message` from `start` up to `end`, and the `places` among them that are alike.
pub data Version { message: read Message, start: Size, end: Size, places: List<Passage> }

// It's `gone` if its words are all some other place's, and `unclear` if they may be.
pub type Counterpart = found(Passage) | gone | unclear

// What has become of `marked`, which is one of `was`'s places. The words around each decide, and
// their order if those are the same.
pub fn find_counterpart(marked: Passage, was: Version, now: Version) -> Counterpart {
  index = was.places.find(marked) else panic("it's one of the places")
  in_order = if was.places.size == now.places.size { now.places.get(index) } else { none }
  fits = now.places.map(place => was.fit(marked, now, place))
  rivals = was.places.filter(it => it != marked)
  for fit in fits {
    wins_tie = fit.now == in_order
    if fits.all(other => other == fit or was.prefers(fit, other, wins_tie: wins_tie))
        and rivals.all(
          rival => was.prefers(fit, was.fit(rival, now, fit.now), wins_tie: wins_tie)
        ) {
      return :found(fit.now)
    }
  }

  are_taken = fits.all(fit => rivals.any(rival => was.prefers(was.fit(rival, now, fit.now), fit)))
  if are_taken { :gone } else { :unclear }
}

// The most words around `marked` that any of `now`'s places has too.
pub fn count_shared(marked: Passage, was: Version, now: Version) -> Int {
  now.places.map(place => was.fit(marked, now, place).shared).map(it => it.before + it.after).max()
    else 0
}

// A number of words on each side of a place.
data Reach { before: Int, after: Int }

fn Reach.covers(self, other: Reach) -> Bool { @before >= other.before and @after >= other.after }

fn Reach.within(self, limit: Reach) -> Reach {
  Reach { before: min(@before, limit.before), after: min(@after, limit.after) }
}

// A place in each version, and how far the words around them are the same.
data Fit { was: Passage, now: Passage, shared: Reach }

fn Version.fit(self, place: Passage, now: Version, other: Passage) -> Fit {
  (ours, theirs) = (@message.words[..], now.message.words[..])
  shared = Reach {
    before: count_same(ours[@start..place.start], theirs[now.start..other.start], backward: true),
    after: count_same(ours[place.end..@end], theirs[other.end..now.end]),
  }

  // Of two that stand side by side, either may be the one that's left among the lines around them.
  is_in_doubt = @places.size != now.places.size
    and @places.any(it => it.end == place.start or it.start == place.end)
  Fit {
    was: place,
    now: other,
    shared: if is_in_doubt { shared.within(@reach(place, :line)) } else { shared },
  }
}

fn count_same(a: [Word], b: [Word], backward: Bool = false) -> Int {
  size = min(a.size, b.size)
  for i in 0..size {
    (at_a, at_b) = if backward { (a.size - 1 - i, b.size - 1 - i) } else { (i, i) }
    if a[at_a].key != b[at_b].key { return i }
  }

  size
}

// Whether `one` is the better fit. If it has more of the words on one side and fewer on the other,
// those on the place's own line decide, and then those in its paragraph.
fn Version.prefers(self, one: Fit, other: Fit, wins_tie: Bool = false) -> Bool {
  if one.shared == other.shared { return wins_tie }
  if one.shared.covers(other.shared) { return true }
  if other.shared.covers(one.shared) { return false }

  for scope in Scope.all {
    ours = one.shared.within(@reach(one.was, scope))
    theirs = other.shared.within(@reach(other.was, scope))
    if ours != theirs { return ours.covers(theirs) }
  }

  false
}

type Scope = line | paragraph

// How far the place's line or paragraph goes on each side of it.
fn Version.reach(self, place: Passage, scope: Scope) -> Reach {
  rows = @message.rows[..]
  var top = rows.partition_point(row => row.end <= place.start)
  var bottom = rows.partition_point(row => row.end < place.end)
  if scope == :paragraph {
    while top > 0 and go_together(rows[top - 1], rows[top]) { top -= 1 }
    while bottom + 1 < rows.size and go_together(rows[bottom], rows[bottom + 1]) { bottom += 1 }
  }

  Reach { before: place.start - rows[top].start, after: rows[bottom].end - place.end }
}

// A reply goes with the quoted lines above it, and not with those below.
fn go_together(above: Row, below: Row) -> Bool {
  above.has_words() and below.has_words() and below.depth <= above.depth
}
