// Decides which appearances are of one message, and which of them stands for it.
import ../rules/cues { likely_kind }
import ./appearances { Appearance, Doubt }
import ./chains { reaches }
import ./copies
import ./dates { Stamp, few_minutes }
import ./quoting { Route }

// For each appearance, the position of the one that best stands for its message. The surest matches
// are made first, since each one may rule out others.
pub fn find_originals(all: [Appearance]) -> List<Size> {
  var groups = Groups(all), chosen = List<Size>()
  for at in best_first(all) {
    // With no ">" marks, emails that were forwarded together may only seem to quote each other.
    same = chosen.first_where(other => {
      all[other].is_repeat_of(all[at])
        and not stands_apart(all[at], all[other])
        and not groups.either_quotes(other, at, needs_marks: true)
    })

    if same is some(original) and not has_rival(all, chosen, original, at) {
      groups.join(original, at)
    } else {
      chosen.push(at)
    }
  }

  routes = quoting.routes(all)
  for (original, other) in likeliest_pairs(all, chosen, groups) {
    if groups.members[other].any(at => stands_apart(all[at], all[original])) { continue }
    if groups.either_quotes(original, other) { continue }

    ours = groups.members[original].map(at => all[at])
    is_ruled_out = groups.members[other].any(at => {
      is_too_late(all[original], all[routes[at].top]) or ours.any(it => clash(all, it, all[at]))
    })

    if not ours.is_empty() and not is_ruled_out { groups.join(original, other) }
  }

  join_overlapping(edit groups, all, chosen)
  best = List.filled_by(all.size, at => with_trail(all, at, groups.members[at]))
  groups.originals.map(at => best[at])
}

// Two quotations of an email that wasn't pasted may have little in common, or be linked only by a
// third. `chosen` has every group's original, the best first.
fn join_overlapping(edit groups: Groups, all: [Appearance], chosen: [Size]) {
  lost = chosen.filter(at => all[at].is_copy())
  var is_done = false
  while not is_done {
    is_done = true
    for i, other in lost {
      original = lost[..i].first_where(it => {
        groups.members[it].any(a => groups.members[other].any(b => overlap(all, all[a], all[b])))
          and not groups.either_quotes(it, other)
      }) else continue

      groups.join(original, other)
      is_done = false
    }
  }
}

// Whether they have one sender, one minute and a sentence in common, and either is behind ">".
fn overlap(all: [Appearance], a: Appearance, b: Appearance) -> Bool {
  (one, other) = (a.heading.envelope, b.heading.envelope)
  a.has_time_of(b)
    and one.sent?.has_time() == true
    and one.sender.is_known()
    and other.sender.is_known()
    and one.sender.could_be(other.sender)
    and (a.has_marks(all) or b.has_marks(all))
    and (copies.shares_sentence(a.prose, b.prose) or copies.shares_sentence(b.prose, a.prose))
}

// Whether an email that seems to be pasted in its own right can't be the same as another. If it
// says more, it would have to be a quotation after all, in the email above it.
fn stands_apart(this: Appearance, original: Appearance) -> Bool {
  if this.quoter is not none { return false }
  not this.echoes(original) or (this.opens_paste and this.count_added_to(original) > 0)
}

// Whether an email that's pasted in its own right fits too, and has more of the copy's words. A
// zone can give a copy of one email the very minute of another.
fn has_rival(all: [Appearance], chosen: [Size], original: Size, at: Size) -> Bool {
  added = all[at].count_added_to(all[original])
  added > 0 and chosen.any(rival => {
    if all[rival].quoter is not none { return false }

    is_alike = appearances.likeness(all[rival], all[at]) != :different
    (is_alike or appearances.may_be_copies(all[rival], all[at]))
      and all[at].count_added_to(all[rival]) < added
      and (is_alike or all[at].is_reformatting_of(all[rival]))
  })
}

// Of a lost email's equal copies, one that still has its trail also has the replies typed there.
fn with_trail(all: [Appearance], original: Size, copies: [Size]) -> Size {
  if all[original].quoter is none { return original }
  copies.first_where(at => all[at].has_trail and all[at].keys == all[original].keys) else original
}

data Quoter { at: Size, uses_marks: Bool }

// The appearances that have been found to be one message. `members` and `quoters` are kept at the
// position of each group's original.
type Groups { originals: List<Size>, members: List<List<Size>>, quoters: List<Set<Quoter>> }

fn Groups.new(all: [Appearance]) -> Groups {
  var groups = Groups { originals: [], members: [], quoters: List.filled(all.size, Set<Quoter>()) }
  for at, appearance in all {
    groups.originals.push(at)
    groups.members.push([at])
    quoter = appearance.quoter else continue
    groups.quoters[at].add(Quoter { at: quoter, uses_marks: appearance.has_marks(all) })
  }

  groups
}

fn Groups.join(edit self, original: Size, other: Size) {
  for at in replace(edit @members[other], []) {
    @originals[at] = original
    @members[original].push(at)
  }

  for quoter in replace(edit @quoters[other], Set()) {
    @quoters[original].add(Quoter { ..quoter, at: @originals[quoter.at] })
  }
}

fn Groups.either_quotes(self, a: Size, b: Size, needs_marks: Bool = false) -> Bool {
  @quotes(a, b, needs_marks) or @quotes(b, a, needs_marks)
}

// Whether one message quotes a different one, directly or through others.
fn Groups.quotes(self, later: Size, earlier: Size, needs_marks: Bool) -> Bool {
  reaches(earlier, later, message => {
    var next = List<Size>()
    for quoter in @quoters[message] {
      if quoter.uses_marks or not needs_marks { next.push(@originals[quoter.at]) }
    }

    next
  })
}

// The pairs that might be one message, each with its better appearance first.
fn likeliest_pairs(all: [Appearance], chosen: [Size], groups: Groups) -> List<(Size, Size)> {
  var doubts = List<((Bool, Doubt), (Size, Size))>()
  for i, b in chosen {
    // A quotation that could be made from several pasted emails goes with the one that has most of
    // it.
    fits = originals_for(all, b, chosen[..i], groups)
    fewest = fewest_added(all, fits)
    for Fit { original, added } in fits {
      doubts.push(((added > fewest, appearances.doubt(all[original], all[b])), (original, b)))
    }
  }

  doubts.sorted_by(it => it.0).map(it => it.1)
}

// An appearance that another may be a copy of, and how many words that would have added to it.
data Fit { original: Size, added: Int }

fn fewest_added(all: [Appearance], fits: [Fit]) -> Int {
  fits.filter(it => all[it.original].quoter is none).map(it => it.added).min() else Int.max_value()
}

fn originals_for(all: [Appearance], at: Size, candidates: [Size], groups: Groups) -> List<Fit> {
  this = all[at]
  alike = candidates.filter(other => appearances.likeness(all[other], this) != :different)
  var fits = alike.map(original => Fit { original, added: this.count_added_to(all[original]) })

  // It's slow to tell what was reformatted, so that's asked only where it could make a difference.
  fewest = fewest_added(all, fits)
  if fewest == 0 { return fits }

  for original in candidates {
    if alike.has(original) or not appearances.may_be_copies(all[original], this) { continue }

    added = this.count_added_to(all[original])
    if added <= fewest
        and not groups.either_quotes(original, at)
        and this.is_reformatting_of(all[original]) {
      fits.push(Fit { original, added })
    }
  }

  if fewest_added(all, fits) < Int.max_value() { return fits }
  fits + gathered_from(all, at, candidates)
    .map(original => Fit { original, added: this.count_added_to(all[original]) })
}

// A quotation behind ">" may only gather questions and promises from emails that are pasted. Then
// it swaps nothing, and these are the ones that its heading could name.
fn gathered_from(all: [Appearance], at: Size, candidates: [Size]) -> List<Size> {
  this = all[at]
  quoter = all[this.quoter else return []]
  if not this.has_marks(all) { return [] }

  emails = candidates.filter(it => all[it].quoter is none and not is_too_late(all[it], quoter))
  sentences = this.prose.sentences.map(it => this.prose.keys(it))
  debts = sentences.filter(keys => likely_kind(keys) is not none)
  if debts.size < 2 or not sentences.all(keys => emails.any(it => all[it].prose.says(keys))) {
    return []
  }

  emails.filter(it => {
    appearances.may_be_copies(all[it], this) and debts.any(keys => all[it].prose.says(keys))
  })
}

// Whether an email was sent too late to be quoted anywhere in another.
fn is_too_late(email: Appearance, other: Appearance) -> Bool {
  sent = email.heading.envelope.sent else return false
  limit = other.heading.envelope.sent else return false
  email.quoter is none and sent.is_surely_after(Stamp { ..limit, clock: limit.clock + few_minutes })
}

// Whether one person quoted both, at different times. No zone can explain that.
fn clash(all: [Appearance], a: Appearance, b: Appearance) -> Bool {
  (some(i), some(j)) = (a.quoter, b.quoter) else return false
  (some(one), some(other)) = (a.sent(), b.sent()) else return false
  quoter = all[i].heading.envelope.sender
  if a.may_be_printout or b.may_be_printout or not quoter.is_known() { return false }

  are_apart = not one.is_close(other) and (one.clock - other.clock).abs() > few_minutes
  one.has_time() and other.has_time() and are_apart and quoter == all[j].heading.envelope.sender
}

// The positions of all the appearances, from the most faithful. Ties go by the emails that they
// were pasted in, and not by where those stand in the paste.
pub fn best_first(all: [Appearance]) -> List<Size> {
  routes = quoting.routes(all)
  ranks = List.filled_by(all.size, at => {
    top = all[routes[at].top]
    sent = top.sent()?.moment(0s) else Moment.epoch()
    (rank(all[at], routes[at]), sent, top.heading.envelope.sender.name[..], top.keys[..])
  })

  List.filled_by(all.size, at => Size(at)).sorted_by(at => ranks[at])
}

// The lowest is best. An email that was pasted in its own right comes first, then the copy that has
// passed through the fewest hands, and among those with ">" marks, which are often trimmed, the
// fullest.
fn rank(this: Appearance, route: Route) -> (Int, Int, Int) {
  size = this.keys.size
  if this.quoter is none {
    return (0, if this.heading.style == :plain { 0 } else { 1 }, if this.has_trail { 0 } else { 1 })
  }

  // If this is the original after all, it's the one that has nothing typed into it.
  if this.may_be_printout { return (1, size, route.hands) }
  if this.depth == 0 { (2, route.hands, -size) } else { (3, -size, route.hands) }
}
