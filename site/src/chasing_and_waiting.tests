// A thread that drags: Maya keeps asking Tom for news, and Tom has passed her question on to Priya.
import test_tabs { BrowserTab, css, wait }
import ./visits { mark, open_thread, piece }

with test_tabs

const dragging_thread = """
  From: Maya Okafor <maya@tern.example>
  Date: Mon, 1 Feb 2027 09:00
  To: Tom Becker <tom@hostwell.example>
  Subject: Transfer

  Will our email keep working? Can you refund the second charge?

  From: Tom Becker <tom@hostwell.example>
  Date: Wed, 3 Feb 2027 10:00
  To: Priya Nair <priya@northgate.example>
  Subject: Transfer

  Are the MX records copied over?

  From: Priya Nair <priya@northgate.example>
  Date: Fri, 5 Feb 2027 11:00
  To: Tom Becker <tom@hostwell.example>
  Subject: Re: Transfer

  I will ask our DNS team.

  From: Maya Okafor <maya@tern.example>
  Date: Wed, 10 Feb 2027 09:00
  To: Tom Becker <tom@hostwell.example>
  Subject: Re: Transfer

  Any news on our email? We really need to know.

  From: Priya Nair <priya@northgate.example>
  Date: Mon, 15 Feb 2027 11:00
  To: Tom Becker <tom@hostwell.example>
  Subject: Re: Transfer

  The MX records are copied over.

  From: Maya Okafor <maya@tern.example>
  Date: Mon, 22 Feb 2027 09:00
  To: Tom Becker <tom@hostwell.example>
  Subject: Re: Transfer

  Where are we with both of these?

  On Wed, 10 Feb 2027 at 09:00, Maya Okafor <maya@tern.example> wrote:
  > Any news on our email? We really need to know.

  """

const any_news = "Any news on our email?"
const both = "Where are we with both of these?"
const copied_over = "The MX records are copied over."

// The first four sentences that are offered become Q1, Q2, Q3 and P4.
fn open_marked() -> BrowserTab {
  tab = open_thread(dragging_thread)
  for key in ["n", "q", "n", "q", "n", "q", "n", "p"] { tab.press(key) }
  tab
}

fn copied_note(tab: BrowserTab) -> Text {
  tab.click("Handover")
  tab.click("Copy")
  tab.click("Owed")
  tab.copied() else panic("the note wasn't copied")
}

// The lines of an item's entry in the note, below its words.
fn details(tab: BrowserTab, tag: Str) -> List<Text> {
  rest = copied_note(tab).cut_text("\n- {tag} ").1 else panic("{tag} isn't in the note")
  lines = rest.lines()[1..]
  end = lines.find_where(line => not line.starts_with("  ")) else lines.size
  lines[..end].map(line => Text(line.trim()))
}

const first_asked = "Asked 1 Feb, message 1; open 28 days."

test "a copy chases for its original, and two reminders in one message count once" {
  set_time_limit(2m)
  tab = open_marked()
  tab.click(css("#message-5 .fold"))
  mark(tab, 5, any_news, "Chases Q1")
  mark(tab, 3, "We really need to know.", "Chases Q1")
  chased: List<Text> = [first_asked, "Chased once, by Maya Okafor (10 Feb, message 4)."]
  expect details(tab, "Q1") == chased
  expect tab.texts(css("#message-3 .tag.reminder")) == ["chases Q1", "chases Q1"]
  expect tab.count(css("#message-3 .piece.reminder")) == 2 and tab.count(css(".answer")) == 0
  expect tab.texts(css(".cue")) == [both]

  mark(tab, 5, both, "Question")
  tab.click(piece(5, any_news))
  expect tab.is_visible("Chases Q2") and not tab.is_visible("Chases Q5")
  tab.press("escape")

  tab.click("Unlink “{any_news}” from Q1")
  expect tab.texts(css(".cue")) == [any_news] and details(tab, "Q1") == chased
}

test "one sentence chases several items and is marked too, and the cards list their reminders" {
  set_time_limit(2m)
  tab = open_marked()
  for button in ["Chases Q1", "Chases Q2", "Question"] { mark(tab, 5, both, button) }
  mark(tab, 3, any_news, "Chases Q1")
  expect tab.texts(css("#message-5 .tag")) == ["chases Q1", "chases Q2", "Q5"]
  expect tab.texts(css("#item-1 .reminder :is(small, .words)")) == [
    "Chased by Maya Okafor (10 Feb, message 4)",
    any_news,
    "Chased by Maya Okafor (22 Feb, message 6)",
    both,
  ]

  expect details(tab, "Q1")
    == [first_asked, "Chased twice, last by Maya Okafor (22 Feb, message 6)."]
  tab.click(css("#item-2 .reminder .plain"))
  expect tab.is_focused(piece(5, both))

  // Pressing "Chases" again takes that one link away.
  mark(tab, 5, both, "Chases Q2")
  expect tab.texts(css("#message-5 .tag")) == ["chases Q1", "Q5"]
}

test "an item that's already settled can be chased, and stays settled" {
  set_time_limit(2m)
  tab = open_marked()
  mark(tab, 4, copied_over, "Fully answers Q1")
  tab.click(piece(3, any_news))
  expect not tab.is_visible("Chases Q1")
  tab.click("Show settled")
  tab.click("Chases Q1")
  wait(1s)
  tab.reload()
  wait(100ms)
  expect details(tab, "Q1") == [
    "Asked 1 Feb, message 1; answered after 14 days.",
    "Answered by Priya Nair (15 Feb, message 5): “{copied_over}”",
    "Chased once, by Maya Okafor (10 Feb, message 4).",
  ]

  tab.click(piece(3, any_news))
  expect tab.attribute("Chases Q1", "aria-pressed") == "true"
}
