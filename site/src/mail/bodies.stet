// Decides which lines of a paste each letter has. A copy that has no ">" marks of its own becomes a
// quotation in the letter above it, so that any replies typed into it are found there.
import ./appearances { Appearance }
import ./lines { Line }
import ./piecing
import ./quoting

// Returns a list of lines for each appearance, which is empty unless that's an original. `ranked`
// has the appearances' positions, from the most faithful.
pub fn find_bodies(
  lines: [Line],
  all: [Appearance],
  originals: [Size],
  ranked: [Size],
) -> List<List<Line>> {
  var roles = find_roles(all, originals), bodies = List.filled(all.size, List<Line>())
  for at, appearance in all {
    if originals[at] != at { continue }

    pieced = pieced_body(lines, all, at, ranked.filter(it => originals[it] == at))
    if pieced is not none and appearance.quoter is not none { roles[at] = :trimmed_original }
    bodies[at] = pieced else appearance.body(lines)
  }

  for at, host in find_hosts(all, originals, roles) {
    if roles[at] is :quoted_copy | :trimmed_original and host is some(letter) {
      bodies[letter].append(as_quotation(lines, all[at]))
    }
  }

  add_extras(edit bodies, lines, all, originals)
  bodies
}

// An `original` gives its letter its lines, and a `quoted_copy` is a quotation in another letter. A
// `trimmed_original` does both, since other quotations have added to it. A `repeat` does neither.
type Role = original | trimmed_original | quoted_copy | repeat

// An email that's pasted again adds only what's new in it, and the rest of it is a repeat.
fn find_roles(all: [Appearance], originals: [Size]) -> List<Role> {
  routes = quoting.routes(all)
  is_pasted_again = routes.map(route => originals[route.top] != route.top)

  // A copy adds nothing to another that has the same original, marks and words.
  versions = List.filled_by(all.size, at => (originals[at], all[at].depth > 0, all[at].keys[..]))
  var seen = Set<(Size, Bool, [Text])>()
  for at, version in versions {
    if originals[at] == at or not is_pasted_again[at] { seen.add(version) }
  }

  var roles = List<Role>()
  for at, version in versions {
    if originals[at] == at {
      roles.push(:original)
    } else if is_pasted_again[at] and (not seen.add(version) or all[at].opens_paste) {
      roles.push(:repeat)
    } else {
      roles.push(:quoted_copy)
    }
  }

  roles
}

// For each appearance, the letter that it would be a quotation in. That's none if some letter has
// its lines already, as it does those behind its own ">" marks.
fn find_hosts(all: [Appearance], originals: [Size], roles: [Role]) -> List<Size?> {
  routes = quoting.routes(all)
  var hosts = List<Size?>(), first_free_line = 0
  for at, appearance in all {
    // The rest of a trail goes wherever the appearance above it did.
    var host: Size? = none
    if above_in_trail(all, at) is some(above) {
      host = if roles[above] == :quoted_copy { hosts[above] } else { originals[above] }
    }

    if host is none and appearance.heading.start >= first_free_line {
      host = originals[routes[at].top]
    }

    is_taken = originals[at] == at or (roles[at] == :quoted_copy and host is not none)
    if is_taken { first_free_line = max(first_free_line, appearance.end) }
    hosts.push(host)
  }

  hosts
}

fn above_in_trail(all: [Appearance], at: Size) -> Size? {
  above = try all[..at].find_last_where(other => other.depth <= all[at].depth)
  is_in_trail =
    all[at].depth == 0 or (all[above].depth == all[at].depth and all[at].quoter == above)
  if is_in_trail { above } else { none }
}

// Lines with fewer marks than it has were typed by a later quoter.
fn as_quotation(lines: [Line], appearance: Appearance) -> List<Line> {
  lines[appearance.heading.start..appearance.end]
    .filter(line => line.depth >= appearance.depth)
    .map(line => Line {
      ..line,
      depth: line.depth - appearance.depth + 1,
      lacks_marks: line.depth == appearance.quoter_depth,
    })
}

// If an email wasn't pasted, whatever stands behind ">" in any of its `copies` is its own. This is
// none if they add nothing to the `best`.
fn pieced_body(lines: [Line], all: [Appearance], best: Size, copies: [Size]) -> List<Line>? {
  if not all[best].is_copy() { return none }

  var parts: List<Size> = [best]
  for at in copies {
    if all[at].has_marks(all)
        and not parts.any(it => all[it].keys == all[at].keys)
        and piecing.adds_to(all[best].body(lines), all[at].body(lines)) {
      parts.push(at)
    }
  }

  if parts.size == 1 { return none }

  // The others fit best into the fullest. But one that no email quotes has nowhere else to be
  // shown.
  if all[best].quoter is not none { parts.sort_by(at => -all[at].prose.terms.size) }
  piecing.pieced_together(all[parts[0]].body(lines), parts[1..].map(at => all[at].body(lines)))
}

// An email that's pasted again may have other lines among its headers, and one may be a reply.
fn add_extras(edit bodies: List<List<Line>>, lines: [Line], all: [Appearance], originals: [Size]) {
  if all.all(it => it.heading.extras.is_empty()) { return }

  var present = Set.of(bodies.flat_map(body => body.map(line => line.text)))
  for at, route in quoting.routes(all) {
    for extra in all[at].heading.extras {
      text = lines[extra].text
      if present.add(text) {
        bodies[originals[route.top]].append([Line { depth: 0, text: "" }, Line { depth: 0, text }])
      }
    }
  }
}
