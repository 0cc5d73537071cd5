// Decides which appearances are of one message, and which of them stands for it.
import ./appearances { Appearance }
import ./quoting { Route }

// For each appearance, the position of the one that best stands for its message.
pub fn find_originals(all: [Appearance]) -> List<Size> {
  var originals: List<Size> = List.filled(all.size, 0), chosen = List<Size>()
  for at in best_first(all) {
    likenesses = chosen.map(other => appearances.likeness(all[other], all[at]))
    best = likenesses.find(:certain) else likenesses.find(:likely) else likenesses.find(:possible)
    if best is some(same) {
      originals[at] = chosen[same]
    } else {
      originals[at] = at
      chosen.push(at)
    }
  }

  originals
}

// The positions of all the appearances, from the most faithful. Ties go by the emails that they
// were pasted in, and not by where those stand in the paste.
pub fn best_first(all: [Appearance]) -> List<Size> {
  routes = quoting.routes(all)
  ranks = List.filled_by(all.size, at => {
    top = all[routes[at].top]
    sent = top.sent()?.moment(0s) else Moment.epoch()
    (rank(all, at, routes[at]), sent, top.heading.envelope.sender.name[..], top.keys[..])
  })

  List.filled_by(all.size, at => Size(at)).sorted_by(at => ranks[at])
}

// The lowest is best. An email that was pasted in its own right comes first. Of its copies, the
// best still has what it quoted, has passed through the fewest hands, and is the least trimmed.
fn rank(all: [Appearance], at: Size, route: Route) -> List<Int> {
  this = all[at]
  size = this.keys.size
  lacks_trail = if all.get(at + 1)?.quoter == at { 0 } else { 1 }
  if this.quoter is none { return [0, if this.heading.style == :plain { 0 } else { 1 }, lacks_trail] }
  if this.depth > 0 { return [1, lacks_trail, 2, -size, route.hands] }

  // Below a printout, this may be the original after all, and then it has nothing typed into it.
  may_be_printout = this.heading.style == :outlook and all[route.top].heading.style == :outlook
  if may_be_printout { [1, lacks_trail, 0, size, route.hands] } else { [1, lacks_trail, 1, route.hands, -size] }
}
