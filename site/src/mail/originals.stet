// Decides which appearances are of one message, and which of them stands for it.
import ../rules/cues { likely_kind }
import ./appearances { Appearance, Doubt }
import ./chains { reaches }
import ./copies
import ./dates { Stamp, few_minutes }
import ./quoting { Route }

// For each appearance, the position of the one that best stands for its message. The surest matches
// are made first, since each one may rule out others.
pub fn find_originals(all: [Appearance]) -> List<Size> {
  var groups = Groups(all), chosen = List<Size>()
  for at in best_first(all) {
    // With no ">" marks, emails that were forwarded together may only seem to quote each other.
    same = chosen.first_where(other => {
      all[other].is_repeat_of(all[at])
        and not stands_apart(all[at], all[other])
        and not groups.either_quotes(other, at, needs_marks: true)
    })

    if same is some(original) and not has_rival(all, chosen, original, at) {
      groups.join(original, at)
    } else {
      chosen.push(at)
    }
  }

  routes = quoting.routes(all)
  for Pairing { original, other, .. } in likeliest_pairs(all, chosen, groups) {
    if groups.members[other].any(at => stands_apart(all[at], all[original])) { continue }
    if groups.either_quotes(original, other) { continue }

    ours = groups.members[original].map(at => all[at])
    is_ruled_out = groups.members[other].any(at => {
      is_too_late(all[original], all[routes[at].top]) or ours.any(it => clash(all, it, all[at]))
    })

    if not ours.is_empty() and not is_ruled_out { groups.join(original, other) }
  }

  join_overlapping(edit groups, all, chosen)
  best = List.filled_by(all.size, at => with_trail(all, at, groups.members[at]))
  groups.originals.map(at => best[at])
}

// Two quotations of an email that wasn't pasted may have little in common, or be linked only by a
// third. `chosen` has every group's original, the best first.
fn join_overlapping(edit groups: Groups, all: [Appearance], chosen: [Size]) {
  lost = chosen.filter(at => all[at].is_copy())
  var is_done = false
  while not is_done {
    is_done = true
    for i, other in lost {
      original = lost[..i].first_where(it => {
        groups.members[it].any(a => groups.members[other].any(b => overlap(all, all[a], all[b])))
          and not groups.either_quotes(it, other)
      }) else continue

      groups.join(original, other)
      is_done = false
    }
  }
}

// Whether they have one sender, one minute and a sentence in common, and either is behind ">".
fn overlap(all: [Appearance], a: Appearance, b: Appearance) -> Bool {
  (one, other) = (a.heading.envelope, b.heading.envelope)
  a.has_time_of(b)
    and one.sent?.has_time() == true
    and one.sender.is_known()
    and other.sender.is_known()
    and one.sender.could_be(other.sender)
    and (a.has_marks(all) or b.has_marks(all))
    and (copies.shares_sentence(a.prose, b.prose) or copies.shares_sentence(b.prose, a.prose))
}

// Whether an email that seems to be pasted in its own right can't be the same as another. If it
// says more, it would have to be a quotation after all, in the email above it.
fn stands_apart(this: Appearance, original: Appearance) -> Bool {
  if this.quoter is not none { return false }
  not this.echoes(original) or (this.opens_paste and this.count_added_to(original) > 0)
}

// Whether an email that's pasted in its own right fits too, and has more of the copy's words. A
// zone can give a copy of one email the very minute of another.
fn has_rival(all: [Appearance], chosen: [Size], original: Size, at: Size) -> Bool {
  added = all[at].count_added_to(all[original])
  added > 0 and chosen.any(rival => {
    if all[rival].quoter is not none { return false }

    is_alike = appearances.likeness(all[rival], all[at]) != :different
    (is_alike or appearances.may_be_copies(all[rival], all[at]))
      and all[at].count_added_to(all[rival]) < added
      and (is_alike or all[at].is_reformatting_of(all[rival]))
  })
}

// Of a lost email's equal copies, one that still has its trail also has the replies typed there.
fn with_trail(all: [Appearance], original: Size, copies: [Size]) -> Size {
  if all[original].quoter is none { return original }
  copies.first_where(at => all[at].has_trail and all[at].keys == all[original].keys) else original
}

data Quoter { at: Size, uses_marks: Bool }

// The appearances that have been found to be one message. `members` and `quoters` are kept at the
// position of each group's original.
type Groups { originals: List<Size>, members: List<List<Size>>, quoters: List<Set<Quoter>> }

fn Groups.new(all: [Appearance]) -> Groups {
  var groups = Groups { originals: [], members: [], quoters: List.filled(all.size, Set<Quoter>()) }
  for at, appearance in all {
    groups.originals.push(at)
    groups.members.push([at])
    quoter = appearance.quoter else continue
    groups.quoters[at].add(Quoter { at: quoter, uses_marks: appearance.has_marks(all) })
  }

  groups
}

fn Groups.join(edit self, original: Size, other: Size) {
  for at in replace(edit @members[other], []) {
    @originals[at] = original
    @members[original].push(at)
  }

  for quoter in replace(edit @quoters[other], Set()) {
    @quoters[original].add(Quoter { ..quoter, at: @originals[quoter.at] })
  }
}

fn Groups.either_quotes(self, a: Size, b: Size, needs_marks: Bool = false) -> Bool {
  @quotes(a, b, needs_marks) or @quotes(b, a, needs_marks)
}

// Whether one message quotes a different one, directly or through others.
fn Groups.quotes(self, later: Size, earlier: Size, needs_marks: Bool) -> Bool {
  reaches(earlier, later, message => {
    var next = List<Size>()
    for quoter in @quoters[message] {
      if quoter.uses_marks or not needs_marks { next.push(@originals[quoter.at]) }
    }

    next
  })
}

// Two appearances that might be one message. The `original` is the more faithful.
data Pairing { original: Size, other: Size, has_fuller_fit: Bool, doubt: Doubt }

// A quotation that could be made from several pasted emails goes with the one that has most of it.
fn likeliest_pairs(all: [Appearance], chosen: [Size], groups: Groups) -> List<Pairing> {
  var pairs = List<Pairing>()
  for i, other in chosen {
    fits = originals_for(all, other, chosen[..i], groups)
    fewest = fewest_added(all, fits)
    for Fit { original, added } in fits {
      has_fuller_fit = fewest is some(count) and count < added
      doubt = appearances.doubt(all[original], all[other])
      pairs.push(Pairing { original, other, has_fuller_fit, doubt })
    }
  }

  pairs.sorted_by(it => (it.has_fuller_fit, it.doubt))
}

// An appearance that another may be a copy of, and how many words that would have added to it.
data Fit { original: Size, added: Int }

fn Fit.new(all: [Appearance], at: Size, original: Size) -> Fit {
  Fit { original, added: all[at].count_added_to(all[original]) }
}

// Among the emails that are pasted in their own right. It's none if none of those fits.
fn fewest_added(all: [Appearance], fits: [Fit]) -> Int? {
  fits.filter(it => all[it.original].quoter is none).map(it => it.added).min()
}

// The candidates that it may be a copy of: as it stands, once reformatting is allowed for, or as a
// gathering. The last two are slow, and are tried only while no pasted email fits well enough.
fn originals_for(all: [Appearance], at: Size, candidates: [Size], groups: Groups) -> List<Fit> {
  alike = candidates.filter(it => appearances.likeness(all[it], all[at]) != :different)
  var fits = alike.map(original => Fit(all, at, original))

  fewest = fewest_added(all, fits)
  if fewest != 0 {
    fits.append(
      reformatted_from(all, at, candidates.filter(it => not alike.has(it)), groups, fewest)
    )
  }

  if fewest_added(all, fits) is none {
    fits.append(gathered_from(all, at, candidates).map(original => Fit(all, at, original)))
  }

  fits
}

// It's slow to tell what was reformatted, so that's not asked of a candidate to which it would add
// more than `most_added` words.
fn reformatted_from(
  all: [Appearance],
  at: Size,
  candidates: [Size],
  groups: Groups,
  most_added: Int?,
) -> List<Fit> {
  candidates
    .filter(it => appearances.may_be_copies(all[it], all[at]))
    .map(original => Fit(all, at, original))
    .filter(it => {
      not (most_added is some(limit) and it.added > limit)
        and not groups.either_quotes(it.original, at)
        and all[at].is_reformatting_of(all[it.original])
    })
}

// A quotation behind ">" may only gather questions and promises from emails that are pasted. Then
// it swaps nothing, and these are the ones that its heading could name.
fn gathered_from(all: [Appearance], at: Size, candidates: [Size]) -> List<Size> {
  this = all[at]
  quoter = all[this.quoter else return []]
  if not this.has_marks(all) { return [] }

  emails = candidates.filter(it => all[it].quoter is none and not is_too_late(all[it], quoter))
  sentences = this.prose.sentences.map(it => this.prose.keys(it))
  debts = sentences.filter(keys => likely_kind(keys) is not none)
  if debts.size < 2 or not sentences.all(keys => emails.any(it => all[it].prose.says(keys))) {
    return []
  }

  emails.filter(it => {
    appearances.may_be_copies(all[it], this) and debts.any(keys => all[it].prose.says(keys))
  })
}

// Whether an email was sent too late to be quoted anywhere in another.
fn is_too_late(email: Appearance, other: Appearance) -> Bool {
  sent = email.heading.envelope.sent else return false
  limit = other.heading.envelope.sent else return false
  email.quoter is none and sent.is_surely_after(Stamp { ..limit, clock: limit.clock + few_minutes })
}

// Whether one person quoted both, at different times. No zone can explain that.
fn clash(all: [Appearance], a: Appearance, b: Appearance) -> Bool {
  (some(i), some(j)) = (a.quoter, b.quoter) else return false
  (some(one), some(other)) = (a.sent(), b.sent()) else return false
  quoter = all[i].heading.envelope.sender
  if a.may_be_printout or b.may_be_printout or not quoter.is_known() { return false }

  are_apart = not one.is_close(other) and (one.clock - other.clock).abs() > few_minutes
  one.has_time() and other.has_time() and are_apart and quoter == all[j].heading.envelope.sender
}

// The positions of all the appearances, from the most faithful. Ties go by the emails that they
// were pasted in, and not by where those stand in the paste.
pub fn best_first(all: [Appearance]) -> List<Size> {
  routes = quoting.routes(all)
  ranks = List.filled_by(all.size, at => {
    top = all[routes[at].top]
    sent = top.sent()?.moment(0s) else Moment.epoch()
    (rank(all[at], routes[at]), sent, top.heading.envelope.sender.name[..], top.keys[..])
  })

  List.filled_by(all.size, at => Size(at)).sorted_by(at => ranks[at])
}

// How an appearance comes to be in the paste, from the most faithful way. A `printout` seems to be
// quoted, but may have been pasted in its own right. The last two are quotations without ">" marks
// and with them.
type Arrival = pasted | printout | unmarked | marked

// The lowest is best. Its fields are compared in order, and each way of arriving uses just some.
data Rank {
  arrival: Int,
  is_headed_as_copy: Bool = false,
  lacks_trail: Bool = false,
  // `hands`, where that counts for more than the size.
  unmarked_hands: Int = 0,
  // The number of its words, which is negative where the fullest is best.
  size: Int = 0,
  // How many hands it has passed through.
  hands: Int = 0,
}

Rank is Ordered

fn rank(this: Appearance, route: Route) -> Rank {
  (size, hands) = (this.keys.size, route.hands)
  if this.quoter is none {
    is_headed_as_copy = this.heading.style != :plain
    Rank { arrival: Int(Arrival.pasted), is_headed_as_copy, lacks_trail: not this.has_trail }
  } else if this.may_be_printout {
    // If this is the original after all, it's the one that has nothing typed into it.
    Rank { arrival: Int(Arrival.printout), size, hands }
  } else if this.depth == 0 {
    Rank { arrival: Int(Arrival.unmarked), unmarked_hands: hands, size: -size }
  } else {
    // These are often trimmed, so the fullest is best, however far it has come.
    Rank { arrival: Int(Arrival.marked), size: -size, hands }
  }
}
