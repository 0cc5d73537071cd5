// Separates a paste into its letters, each just once and the oldest first. A letter is a message
// whose quotations haven't been traced yet.
import ./appearances { Appearance }
import ./bodies { find_bodies }
import ./dates { Stamp }
import ./lines { Line, read_lines }
import ./order
import ./originals { best_first, find_originals }
import ./people { Mailbox }
import ./quoting

pub data Letter {
  sender: Text,
  to: List<Text>,
  sent: Stamp?,
  subject: Text,
  // Whether it survives only as a quotation in another letter.
  is_recovered: Bool,
  // Whether it seems to be one, even if it's headed as a printout would be.
  is_copy: Bool,
  mailbox: Mailbox,
  lines: List<Line>,
}

// What's added is kept below this line, so that it can't run on into the email above, or be taken
// for a quotation in it.
const divider = "\n===== Added mail =====\n"

pub fn with_added(source: Str, more: Str) -> Text { "{source}\n{divider}\n{more}" }

// Whether `source` still has every line that `was` did, apart from its headings.
pub fn has_all_text_of(source: Str, was: Str) -> Bool {
  wanted = was.split_text(divider).flat_map(paste => appearances.text_lines(read_lines(paste)))
  var count = 0
  for line in read_lines(source) {
    if wanted.get(count) == line.text { count += 1 }
  }

  count == wanted.size
}

pub fn separate(source: Str) -> List<Letter> {
  var lines = List<Line>(), found = List<Appearance>()
  for paste in source.split_text(divider) {
    own = read_lines(paste)
    found.append(appearances.find_appearances(own).map(it => it.moved_down(lines.size)))
    lines.append(own)
  }

  all = quoting.with_quoters(without_empty(found))
  originals = find_originals(all)
  in_order = order.oldest_first(lines, all, originals)
  for at, it in all {
    lines[it.heading.start].letter = in_order.find(originals[at])
  }

  ranked = best_first(all)
  bodies = find_bodies(lines, all, originals, ranked)
  mentioned = ranked.flat_map(at => [all[at].heading.envelope.sender] + all[at].heading.envelope.to)
  everyone = Set.of(mentioned).keys()

  in_order.map(at => {
    // A copy's heading may say what the original's leaves out.
    copies = ranked.filter(i => originals[i] == at)
    envelopes = [all[at].heading.envelope] + copies.map(i => all[i].heading.envelope)
    mailbox = envelopes.map(it => it.sender).first_where(it => it.is_known()) else Mailbox {}
    to = envelopes.map(it => it.to).first_where(it => not it.is_empty()) else []

    Letter {
      sender: mailbox.usual_name(everyone),
      to: to.map(recipient => recipient.usual_name(everyone)),
      sent: envelopes.filter_map(it => it.sent).first(),
      subject: envelopes[0].subject,
      is_recovered: all[at].is_quotation(),
      is_copy: all[at].is_copy(),
      mailbox,
      lines: bodies[at],
    }
  })
}

// A quotation with no words counts only if it holds another, which a reply may be typed into.
fn without_empty(found: [Appearance]) -> List<Appearance> {
  var kept = List<Appearance>()
  for at, it in found {
    holds_another = at + 1 < found.size and found[at + 1].quoter_depth >= it.depth
    if it.depth == 0 or not it.keys.is_empty() or holds_another { kept.push(it) }
  }

  kept
}
