// Separates a paste into its letters, each just once and the oldest first. A letter is a message
// whose quotations haven't been traced yet.
import ./appearances { Appearance }
import ./dates { Stamp }
import ./lines { Line, read_lines }
import ./order
import ./originals { best_first, find_originals }
import ./people { Mailbox }
import ./piecing
import ./quoting

pub data Letter {
  sender: Text,
  to: List<Text>,
  sent: Stamp?,
  subject: Text,
  // Whether it survives only as a quotation in another letter.
  is_recovered: Bool,
  // Whether it seems to be one, even if it's headed as a printout would be.
  is_copy: Bool,
  mailbox: Mailbox,
  lines: List<Line>,
}

// What's added is kept below this line, so that it can't run on into the email above, or be taken
// for a quotation in it.
const divider = "\n===== Added mail =====\n"

pub fn with_added(source: Str, more: Str) -> Text { "{source}\n{divider}\n{more}" }

// Whether `source` still has every line that `was` did, apart from its headings.
pub fn has_all_text_of(source: Str, was: Str) -> Bool {
  wanted = was.split_text(divider).flat_map(paste => appearances.text_lines(read_lines(paste)))
  var count = 0
  for line in read_lines(source) {
    if wanted.get(count) == line.text { count += 1 }
  }

  count == wanted.size
}

pub fn separate(source: Str) -> List<Letter> {
  var lines = List<Line>(), found = List<Appearance>()
  for paste in source.split_text(divider) {
    own = read_lines(paste)
    found.append(appearances.find_appearances(own).map(it => it.moved_down(lines.size)))
    lines.append(own)
  }

  all = quoting.with_quoters(without_empty(found))
  originals = find_originals(all)
  in_order = order.oldest_first(lines, all, originals)
  for at, it in all {
    lines[it.heading.start].letter = in_order.find(originals[at])
  }

  ranked = best_first(all)
  var bodies = gather_bodies(lines, all, originals, ranked)
  gather_extras(edit bodies, lines, all, originals)
  mentioned = ranked.flat_map(at => [all[at].heading.envelope.sender] + all[at].heading.envelope.to)
  everyone = Set.of(mentioned).keys()

  in_order.map(at => {
    // A copy's heading may say what the original's leaves out.
    copies = ranked.filter(i => originals[i] == at)
    envelopes = [all[at].heading.envelope] + copies.map(i => all[i].heading.envelope)
    mailbox = envelopes.map(it => it.sender).first_where(it => it.is_known()) else Mailbox {}
    to = envelopes.map(it => it.to).first_where(it => not it.is_empty()) else []

    Letter {
      sender: mailbox.usual_name(everyone),
      to: to.map(recipient => recipient.usual_name(everyone)),
      sent: envelopes.filter_map(it => it.sent).first(),
      subject: envelopes[0].subject,
      is_recovered: all[at].is_quotation(),
      is_copy: all[at].is_copy(),
      mailbox,
      lines: bodies[at],
    }
  })
}

// A quotation with no words counts only if it holds another, which a reply may be typed into.
fn without_empty(found: [Appearance]) -> List<Appearance> {
  var kept = List<Appearance>()
  for at, it in found {
    holds_another = at + 1 < found.size and found[at + 1].quoter_depth >= it.depth
    if it.depth == 0 or not it.keys.is_empty() or holds_another { kept.push(it) }
  }

  kept
}

// The lines of each original. A copy that has no ">" marks of its own becomes a quotation in the
// letter above it, so that any replies typed into it are found there.
fn gather_bodies(
  lines: [Line],
  all: [Appearance],
  originals: [Size],
  ranked: [Size],
) -> List<List<Line>> {
  routes = quoting.routes(all)

  // A copy adds nothing to another that has the same original, marks and words.
  versions = List.filled_by(all.size, at => (originals[at], all[at].depth > 0, all[at].keys[..]))
  var bodies = List.filled(all.size, List<Line>()), seen = Set<(Size, Bool, [Text])>()
  var is_pieced = List.filled(all.size, false)
  for at, appearance in all {
    top = routes[at].top
    if originals[at] == at {
      pieced = pieced_body(lines, all, at, ranked.filter(it => originals[it] == at))
      is_pieced[at] = pieced is not none
      bodies[at] = pieced else appearance.body(lines)
    }

    if originals[at] == at or originals[top] == top { seen.add(versions[at]) }
  }

  // For each appearance, the letter that takes the copies below it. Some letter already has the
  // lines above `gathered_end`.
  var hosts = List<Size?>(), gathered_end = 0
  for at, appearance in all {
    top = routes[at].top
    var host = if above_in_trail(all, at) is some(above) { hosts[above] } else { none }
    if host is none and appearance.heading.start >= gathered_end { host = originals[top] }

    if originals[at] == at {
      // Once others have added to it, this is just one more trimmed copy.
      if is_pieced[at] and appearance.quoter is not none and host is some(letter) {
        bodies[letter].append(as_quotation(lines, appearance))
      }

      hosts.push(at)
      gathered_end = max(gathered_end, appearance.end)
    } else if originals[top] != top and (not seen.add(versions[at]) or appearance.opens_paste) {
      // An email that's pasted again adds only what's new in it.
      hosts.push(originals[at])
    } else {
      if host is some(letter) {
        bodies[letter].append(as_quotation(lines, appearance))
        gathered_end = max(gathered_end, appearance.end)
      }

      hosts.push(host)
    }
  }

  bodies
}

// If an email wasn't pasted, whatever stands behind ">" in any of its `copies` is its own. This is
// none if they add nothing to the `best`.
fn pieced_body(lines: [Line], all: [Appearance], best: Size, copies: [Size]) -> List<Line>? {
  if not all[best].is_copy() { return none }

  var parts: List<Size> = [best]
  for at in copies {
    if all[at].has_marks(all)
        and not parts.any(it => all[it].keys == all[at].keys)
        and piecing.adds_to(all[best].body(lines), all[at].body(lines)) {
      parts.push(at)
    }
  }

  if parts.size == 1 { return none }

  // The others fit best into the fullest. But one that no email quotes has nowhere else to be
  // shown.
  if all[best].quoter is not none { parts.sort_by(at => -all[at].prose.terms.size) }
  piecing.pieced_together(all[parts[0]].body(lines), parts[1..].map(at => all[at].body(lines)))
}

// An email that's pasted again may have other lines among its headers, and one may be a reply.
fn gather_extras(
  edit bodies: List<List<Line>>,
  lines: [Line],
  all: [Appearance],
  originals: [Size],
) {
  if all.all(it => it.heading.extras.is_empty()) { return }

  var gathered = Set.of(bodies.flat_map(body => body.map(line => line.text)))
  for at, route in quoting.routes(all) {
    for extra in all[at].heading.extras {
      text = lines[extra].text
      if gathered.add(text) {
        bodies[originals[route.top]].append([Line { depth: 0, text: "" }, Line { depth: 0, text }])
      }
    }
  }
}

fn above_in_trail(all: [Appearance], at: Size) -> Size? {
  above = try all[..at].find_last_where(other => other.depth <= all[at].depth)
  is_in_trail =
    all[at].depth == 0 or (all[above].depth == all[at].depth and all[at].quoter == above)
  if is_in_trail { above } else { none }
}

// Lines with fewer marks than it has were typed by a later quoter.
fn as_quotation(lines: [Line], appearance: Appearance) -> List<Line> {
  lines[appearance.heading.start..appearance.end]
    .filter(line => line.depth >= appearance.depth)
    .map(line => Line {
      ..line,
      depth: line.depth - appearance.depth + 1,
      lacks_marks: line.depth == appearance.quoter_depth,
    })
}
