// Separates a paste into its letters, each just once and the oldest first. A letter is a message
// whose quotations haven't been traced yet.
import ./appearances { Appearance }
import ./dates { Stamp }
import ./lines { Line, read_lines }
import ./order
import ./people { Mailbox }

pub data Letter {
  sender: Text,
  to: List<Text>,
  sent: Stamp?,
  subject: Text,
  // Whether it survives only as a quotation in another letter.
  is_recovered: Bool,
  mailbox: Mailbox,
  lines: List<Line>,
}

pub fn separate(source: Str) -> List<Letter> {
  lines = read_lines(source)
  all = appearances.find_appearances(lines).filter(it => it.depth == 0 or not it.keys.is_empty())
  originals = find_originals(all)
  bodies = gather_bodies(lines, all, originals)
  everyone = all.flat_map(it => [it.heading.envelope.sender] + it.heading.envelope.to)

  order.oldest_first(all, originals).map(at => {
    // A copy's heading may say what the original's leaves out.
    copies = List.filled_by(all.size, i => i).filter(i => originals[i] == at)
    envelopes = [all[at].heading.envelope] + copies.map(i => all[i].heading.envelope)
    mailbox = envelopes.map(it => it.sender).first_where(it => it.is_known()) else Mailbox {}
    to = envelopes.map(it => it.to).first_where(it => not it.is_empty()) else []

    Letter {
      sender: mailbox.usual_name(everyone),
      to: to.map(recipient => recipient.usual_name(everyone)),
      sent: envelopes.filter_map(it => it.sent).first(),
      subject: envelopes[0].subject,
      is_recovered: all[at].is_quotation(),
      mailbox,
      lines: bodies[at],
    }
  })
}

// For each appearance, the position of the one that best stands for its message.
fn find_originals(all: [Appearance]) -> List<Size> {
  steps = trail_steps(all)
  best_first = List.filled_by(all.size, i => i).sorted_by(i => rank(all[i], steps[i]))

  var originals: List<Size> = List.filled(all.size, 0), chosen = List<Size>()
  for at in best_first {
    likenesses = chosen.map(other => appearances.likeness(all[other], all[at]))
    best = likenesses.find(:certain) else likenesses.find(:likely) else likenesses.find(:possible)
    if best is some(same) {
      originals[at] = chosen[same]
    } else {
      originals[at] = at
      chosen.push(at)
    }
  }

  originals
}

// The lowest is best: a message by itself, then the copy that has passed through the fewest hands,
// and among those with ">" marks, which are often trimmed, the fullest.
fn rank(appearance: Appearance, step: Int) -> (Int, Int) {
  if appearance.depth > 0 { return (2, -appearance.keys.size) }
  (if appearance.is_quotation() and step > 0 { 1 } else { 0 }, step)
}

// Outlook quotes without any ">", as a trail of ever older messages below the new one. This says
// how far down such a trail each appearance is, where 0 is the top.
fn trail_steps(all: [Appearance]) -> List<Int> {
  var steps = List<Int>(), step = -1, above: Stamp? = none
  for appearance in all {
    if appearance.depth == 0 {
      sent = appearance.heading.envelope.sent
      is_older = sent is some(this) and above is some(that) and this.clock < that.clock
      step = if is_older or appearance.is_quotation() { step + 1 } else { 0 }
      above = sent
    }

    steps.push(step)
  }

  steps
}

// The lines of each original. A copy that has no ">" marks becomes a quotation in the letter above
// it, so that any replies typed into it are found there.
fn gather_bodies(lines: [Line], all: [Appearance], originals: [Size]) -> List<List<Line>> {
  steps = trail_steps(all)
  var bodies = List.filled(all.size, List<Line>()), seen = Set<(Size, List<Text>)>()
  for at, appearance in all {
    if originals[at] != at { continue }
    bodies[at] = appearance.body(lines)
    seen.add((at, copy appearance.keys))
  }

  var host = originals.first() else 0, is_pasted_again = false
  for at, appearance in all {
    if appearance.depth > 0 { continue }
    if originals[at] == at {
      host = at
      is_pasted_again = false
      continue
    }

    version = (originals[at], copy appearance.keys)
    stands_alone = steps[at] == 0 or appearance.heading.style == :plain
    is_pasted_again = seen.has(version) and (is_pasted_again or stands_alone)
    seen.add(version)
    if is_pasted_again { continue }

    whole = lines[appearance.heading.start..appearance.end]
    bodies[host].append(whole.map(line => Line { ..line, depth: line.depth + 1 }))
  }

  bodies
}
