// Makes up an email that asks the same question about several domains, and changes the mail. It's
// known which question is about which domain, and so where each mark belongs.
import ../mail/letters { with_added }
import ../mail/tracing { read_thread }
import ../mail/transfer { email, maya, quoted, tom, wrote }
import ./correction { Correction }
import ./cues { find_cues }
import ./ledger { Ledger }
import ./marking
import ./saved { restore, save_items }
import ./thread { Thread }

type Domain = shop | blog | mail | wiki | news

// Whether each domain is named before its question or after it, and what sets the pair apart.
type Layout = line_before | line_after | paragraph_before | paragraph_after

data Asking { domains: List<Domain>, has_greeting: Bool, has_closing: Bool }

const question = "Is it unlocked?"

fn Layout.about(self, domain: Domain) -> Text {
  named = "We are moving {domain.name}.example."
  match self {
    :line_before => "{named} {question}\n"
    :line_after => "{question} {named}\n"
    :paragraph_before => "{named}\n{question}\n\n"
    :paragraph_after => "{question}\n{named}\n\n"
  }
}

fn Asking.text(self, layout: Layout) -> Text {
  greeting = if @has_greeting { "Hi Tom,\n\nThanks for your call this morning.\n\n" } else { "" }
  closing = if @has_closing { "\nRegards,\nMaya" } else { "" }
  "{greeting}{Set.of(@domains).keys().map(it => layout.about(it)).join("")}{closing}"
}

fn Asking.keeping(self, domains: [Domain]) -> Asking {
  Asking { ..self, domains: @domains.filter(it => domains.has(it)) }
}

// Each mark's id, and the domain that's named beside it.
fn subjects(thread: Thread, ledger: Ledger, layout: Layout) -> List<(Int, Text)> {
  ledger.in_order()
    .map(item => {
      at = if layout is :line_before | :paragraph_before {
        item.passage.start - 1
      } else {
        item.passage.end + 3
      }

      (item.id, thread.messages[item.passage.message].words[at].text)
    })
    .sorted()
}

// Marks the questions that aren't `skipped`, and changes the paste. Every mark has to be on its own
// question if that's among those that are `left`, and otherwise be counted as lost.
fn expect_marks_follow(was: Str, paste: Str, layout: Layout, skipped: [Bool], left: [Domain]) {
  before = read_thread(was)
  var ledger = Ledger()
  for i, cue in find_cues(before) {
    if skipped.get(i) != true { _ = marking.mark(edit ledger, before, cue.kind, cue.passage) }
  }

  items = save_items(before, ledger)
  change = Correction(before, was, paste)
  kept = subjects(before, ledger, layout)
    .filter(((_, name)) => left.any(it => name == "{it.name}.example."))
  expect subjects(change.after, restore(change.after, change.carry(items)), layout) == kept
  expect change.count_lost(items) == items.size - kept.size
}

// README.md's limit: a line that takes another's place may pass for a correction of it. So an edit
// either takes questions out or puts them in, and may also change their order.
test "an edit leaves each mark on its own question, or counts it as lost" (
  all: Asking,
  other: Asking,
  layout: Layout,
  skipped: List<Bool>,
) {
  fewer = other.keeping(all.domains)
  (one, another) = each((all, fewer), (fewer, all))
  (was, paste) = (email(maya, tom, 1, one.text(layout)), email(maya, tom, 1, another.text(layout)))
  expect_marks_follow(was, paste, layout, skipped, another.domains)
}

test "marks in a trimmed quotation go to their own questions when the email is added" (
  sent: Asking,
  kept: List<Domain>,
  layout: Layout,
  skipped: List<Bool>,
) {
  copied = Set.of(sent.keeping(kept).domains).keys().map(it => quoted(layout.about(it).trim()))
  between = each("\n>\n", "\nYes.\n")
  was = email(tom, maya, 3, "{wrote(maya, 1)}\n{copied.join(between)}")
  paste = with_added(was, email(maya, tom, 1, sent.text(layout)))
  expect_marks_follow(was, paste, layout, skipped, sent.domains)
}

test "marks stay on their own questions when a heading is put between two emails" (
  first: Asking,
  second: Asking,
  layout: Layout,
  skipped: List<Bool>,
) {
  rest = second.keeping(Domain.all.filter(it => not first.domains.has(it)))
  was = email(maya, tom, 1, "{first.text(layout)}\n\n{rest.text(layout)}")
  paste = email(maya, tom, 1, first.text(layout))
    + email(maya, tom, each(1, 5), rest.text(layout), clock: "15:00")
  expect_marks_follow(was, paste, layout, skipped, Domain.all)
}
