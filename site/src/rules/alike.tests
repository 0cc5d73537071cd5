// Makes up an email that asks the same question about several domains, and changes the mail. It's
// known which question is about which domain, and so where each mark belongs.
import test_tabs { BrowserTab, css }
import ../mail/letters { with_added }
import ../mail/tracing { read_thread }
import ../testing/email_builders { email, gmail_wrote, maya, quoted, tom }
import ../testing/visits {
  add_mail, correct, details, mark, mark_offered, note_lines, open_thread, settle,
}
import ./correction { Correction }
import ./cues { find_cues }
import ./ledger { Ledger }
import ./marking
import ./placing { restore }
import ./saving { save_items }
import ./thread { Thread }

type Domain = shop | blog | mail | wiki | news

// Whether each domain is named before its question or after it, and what sets the pair apart.
type Layout = line_before | line_after | paragraph_before | paragraph_after

data Asking { domains: List<Domain>, has_greeting: Bool, has_closing: Bool }

const question = "Is it unlocked?"

fn Layout.about(self, domain: Domain) -> Text {
  named = "We are moving {domain.name}.example."
  match self {
    :line_before => "{named} {question}\n"
    :line_after => "{question} {named}\n"
    :paragraph_before => "{named}\n{question}\n\n"
    :paragraph_after => "{question}\n{named}\n\n"
  }
}

fn Asking.text(self, layout: Layout) -> Text {
  greeting = if @has_greeting { "Hi Tom,\n\nThanks for your call this morning.\n\n" } else { "" }
  closing = if @has_closing { "\nRegards,\nMaya" } else { "" }
  "{greeting}{Set.of(@domains).keys().map(it => layout.about(it)).join("")}{closing}"
}

fn Asking.keeping(self, domains: [Domain]) -> Asking {
  Asking { ..self, domains: @domains.filter(it => domains.has(it)) }
}

// Each mark's id, and the domain that's named beside it.
fn subjects(thread: Thread, ledger: Ledger, layout: Layout) -> List<(Int, Text)> {
  ledger.in_order()
    .map(item => {
      at = if layout is :line_before | :paragraph_before {
        item.passage.start - 1
      } else {
        item.passage.end + 3
      }

      (item.id, thread.messages[item.passage.message].words[at].text)
    })
    .sorted()
}

// Marks the questions that aren't `skipped`, and changes the paste. Every mark has to be on its own
// question if that's among those that are `left`, and otherwise be counted as lost.
fn expect_marks_follow(was: Str, paste: Str, layout: Layout, skipped: [Bool], left: [Domain]) {
  before = read_thread(was)
  var ledger = Ledger()
  for i, cue in find_cues(before) {
    if skipped.get(i) != true { _ = marking.mark(edit ledger, before, cue.kind, cue.passage) }
  }

  items = save_items(before, ledger)
  change = Correction(before, was, paste)
  kept = subjects(before, ledger, layout)
    .filter(((_, name)) => left.any(it => name == "{it.name}.example."))
  expect subjects(change.after, restore(change.after, change.carry(items)), layout) == kept
  expect change.count_lost(items) == items.size - kept.size
}

// README.md's limit: a line that takes another's place may pass for a correction of it. So an edit
// either takes questions out or puts them in, and may also change their order.
test "an edit leaves each mark on its own question, or counts it as lost" (
  all: Asking,
  other: Asking,
  layout: Layout,
  skipped: List<Bool>,
) {
  fewer = other.keeping(all.domains)
  (one, another) = each((all, fewer), (fewer, all))
  (was, paste) = (email(maya, tom, 1, one.text(layout)), email(maya, tom, 1, another.text(layout)))
  expect_marks_follow(was, paste, layout, skipped, another.domains)
}

test "marks in a trimmed quotation go to their own questions when the email is added" (
  sent: Asking,
  kept: List<Domain>,
  layout: Layout,
  skipped: List<Bool>,
) {
  copied = Set.of(sent.keeping(kept).domains).keys().map(it => quoted(layout.about(it).trim()))
  between = each("\n>\n", "\nYes.\n")
  was = email(tom, maya, 3, "{gmail_wrote(maya, 1)}\n{copied.join(between)}")
  paste = with_added(was, email(maya, tom, 1, sent.text(layout)))
  expect_marks_follow(was, paste, layout, skipped, sent.domains)
}

test "marks stay on their own questions when a heading is put between two emails" (
  first: Asking,
  second: Asking,
  layout: Layout,
  skipped: List<Bool>,
) {
  rest = second.keeping(Domain.all.filter(it => not first.domains.has(it)))
  was = email(maya, tom, 1, "{first.text(layout)}\n\n{rest.text(layout)}")
  paste = email(maya, tom, 1, first.text(layout))
    + email(maya, tom, each(1, 5), rest.text(layout), clock: "15:00")
  expect_marks_follow(was, paste, layout, skipped, Domain.all)
}

// Marks just the sentence that's offered at `index`, and says where that is among those that are
// offered after the change. It's none if the page would ask.
fn carried(was: Str, paste: Str, index: Size) -> Size? {
  before = read_thread(was)
  var ledger = Ledger()
  _ = marking.mark(edit ledger, before, :question, find_cues(before)[index].passage)
  items = save_items(before, ledger)
  change = Correction(before, was, paste)
  shown = restore(change.after, change.carry(items)).in_order()
  expect change.count_lost(items) == 1 - shown.size
  find_cues(change.after).find_where(cue => shown.any(item => item.passage == cue.passage))
}

fn mayas(text: Str) -> Text { email(maya, tom, 1, text) }

test "where the words around them are the same or all changed, their order decides" {
  (was, now) = each(
    ("Hi Tom,\n\n{question}\n{question}\n{question}", "{question}\n{question}\n{question}"),
    ("A. {question} B. {question} C. {question}", "D. {question} E. {question} F. {question}"),
  )

  index = each(0..3)
  expect carried(mayas(was), mayas(now), index) == index
}

test "where nothing shows which of two is left, the page asks" {
  (above, below) = (each("", "About the domains:\n"), each("", "\nMaya"))
  was = mayas("{above}{question}\n{question}{below}")
  expect carried(was, mayas("{above}{question}{below}"), each(0..2)) is none
}

const two_domains = "The shop is moving. {question}\nSo is the blog. {question}"

test "bare quotations of the two go by their order, and one alone is asked about" {
  reply = email(tom, maya, 3, "{gmail_wrote(maya, 1)}\n> {question}\nYes.\n> {question}\nNo.")
  index = each(0..2)
  expect carried(reply, with_added(reply, mayas(two_domains)), index) == index

  one = email(tom, maya, 3, "{gmail_wrote(maya, 1)}\n> {question}\nYes.")
  expect carried(one, with_added(one, mayas(two_domains)), 0) is none
}

test "a mark whose line is taken out doesn't reach the other question through a quotation" {
  reply = email(
    tom,
    maya,
    3,
    "{gmail_wrote(maya, 1)}\n{quoted(two_domains)}".replace("\n> So", "\nYes.\n> So"),
  )
  edited = mayas("So is the blog. {question}") + reply
  expect carried(mayas(two_domains) + reply, edited, 0) is none
  expect carried(mayas(two_domains) + reply, edited, 1) == 0
}

test "nor does it move to the same words in another email, or in its own email's trail" {
  later = email(maya, tom, 1, "So is teh blog. {question}", clock: "15:00")
  was = mayas("The shop is moving. {question}") + later
  expect carried(was, mayas("The shop is moving.") + later.replace("teh", "the"), 0) is none

  trail = "{gmail_wrote(maya, 1)}\n> {question}"
  chaser = mayas(question) + email(maya, tom, 3, "Hi Tom,\n\n{question}\n\nMaya\n{trail}")
  expect carried(chaser, chaser.replace("\n\n{question}\n\nMaya", "\n\nMaya"), 1) is none
}

// On the page, where Maya asks about two domains.
const opening = "Hi Tom,\n\nThanks for your call this morning.\n\n"
const about_example = "We are moving tern.example. Is it unlocked?\n"
const about_shop = "We are also moving tern.shop. Is it unlocked?\n"
const mayas_email = email(maya, tom, 1, "{opening}{about_example}{about_shop}")

const toms_email = email(
  tom,
  maya,
  3,
  "On 1 Feb 2027 09:00, Maya Okafor wrote:\n> {about_example}Yes, since Monday.\n> {about_shop}",
  clock: "10:00",
)

// The lines of Maya's message that have the question, each with any tags.
fn tagged(tab: BrowserTab) -> List<Text> {
  tab.texts(css("#message-0 :is(.piece, .tag)")).filter(it => it.contains("tern.") or it[0] == 'Q')
}

const example = "We are moving tern.example."
const shop = "We are also moving tern.shop."

test "two questions that are worded alike keep their own marks when their email is added"
    with test_tabs {
  set_time_limit(2m)
  tab = open_thread(toms_email)
  mark_offered(tab, ["q", "q"])
  mark(tab, 1, "Yes, since Monday.", "Fully answers Q1")
  add_mail(tab, mayas_email)
  expect tab.count(css("dialog")) == 0 and tagged(tab) == [example, "Q1", shop, "Q2"]
  expect note_lines(tab)[..4] == [
    "As of 1 Mar 2027, after 2 messages: 1 still owed, 1 settled.",
    "Tom Becker owes Maya Okafor",
    "Q2 “Is it unlocked?”",
    "Asked 1 Feb, message 1; open 28 days.",
  ]
}

test "a mark on just the second of them stays there" with test_tabs {
  set_time_limit(2m)
  tab = open_thread(toms_email)
  for key in ["n", "n", "q"] { tab.press(key) }
  expect tagged(tab) == [example, shop, "Q1"]
  add_mail(tab, mayas_email)
  expect tab.count(css("dialog")) == 0 and tagged(tab) == [example, shop, "Q1"]
}

test "they keep their marks through an edit, which asks before it takes one of them out"
    with test_tabs {
  set_time_limit(2m)
  tab = open_thread(mayas_email)
  mark_offered(tab, ["q", "q"])
  settle(tab, "Q1", "2027-02-12")
  correct(tab, mayas_email.replace(opening, ""))
  expect tab.count(css("dialog")) == 0 and tagged(tab) == [example, "Q1", shop, "Q2"]
  expect details(tab, "Q1")[1] == "Answered outside the thread (12 Feb)."
  expect details(tab, "Q2") == ["Asked 1 Feb, message 1; open 28 days."]

  tab.click("Undo")
  correct(tab, mayas_email.replace(about_example, ""))
  expect tab.is_visible("Lose 2 marks or links?")
  expect tab.has_text(css("body"), "missing or can't be told from others like them")
  tab.click("Go ahead")
  expect tagged(tab) == [shop, "Q2"]
  expect note_lines(tab)[0] == "As of 1 Mar 2027, after 1 message: 1 still owed, 0 settled."
}
