// Reminders, and items that wait on others.
import test_tabs { BrowserTab, css, open_tab, role, wait }
import ./testing/dragging_thread { any_news, copied_over, older_mail, open_marked }
import ./testing/visits {
  add_mail, choose_awaited, copied_note, details, let_wait, mark, open_example, piece, reload,
}

with test_tabs

const both = "Where are we with both of these?"

const first_asked = "Asked 1 Feb, message 1; open 28 days."

test "a copy chases for its original, and two reminders in one message count once" {
  set_time_limit(2m)
  tab = open_marked()
  tab.click(css("#message-5 .fold"))
  mark(tab, 5, any_news, "Chases Q1")
  mark(tab, 3, "We really need to know.", "Chases Q1")
  chased: List<Text> = [first_asked, "Chased once, by Maya Okafor (10 Feb, message 4)."]
  expect details(tab, "Q1") == chased
  expect tab.texts(css("#message-3 .tag.reminder")) == ["chases Q1", "chases Q1"]
  expect tab.count(css("#message-3 .piece.reminder")) == 2 and tab.count(css(".answer")) == 0
  expect tab.texts(css(".cue")) == [both]

  mark(tab, 5, both, "Question")
  tab.click(piece(5, any_news))
  expect tab.is_visible("Chases Q2") and not tab.is_visible("Chases Q5")
  tab.press("escape")

  tab.click("Unlink “{any_news}” from Q1")
  expect tab.texts(css(".cue")) == [any_news] and details(tab, "Q1") == chased
}

test "one sentence chases several items and is marked too, and the cards list their reminders" {
  set_time_limit(2m)
  tab = open_marked()
  for button in ["Chases Q1", "Chases Q2", "Question"] { mark(tab, 5, both, button) }
  mark(tab, 3, any_news, "Chases Q1")
  expect tab.texts(css("#message-5 .tag")) == ["chases Q1", "chases Q2", "Q5"]
  expect tab.texts(css("#item-1 .reminder :is(small, .words)")) == [
    "Chased by Maya Okafor (10 Feb, message 4)",
    any_news,
    "Chased by Maya Okafor (22 Feb, message 6)",
    both,
  ]

  expect details(tab, "Q1")
    == [first_asked, "Chased twice, last by Maya Okafor (22 Feb, message 6)."]
  tab.click(css("#item-2 .reminder .plain"))
  expect tab.is_focused(piece(5, both))

  // Pressing "Chases" again takes that one link away.
  mark(tab, 5, both, "Chases Q2")
  expect tab.texts(css("#message-5 .tag")) == ["chases Q1", "Q5"]
}

test "an item that's already settled can be chased, and stays settled" {
  set_time_limit(2m)
  tab = open_marked()
  mark(tab, 4, copied_over, "Fully answers Q1")
  tab.click(piece(3, any_news))
  expect not tab.is_visible("Chases Q1")
  tab.click("Show settled")
  tab.click("Chases Q1")
  reload(tab)
  expect details(tab, "Q1") == [
    "Asked 1 Feb, message 1; answered after 14 days.",
    "Answered by Priya Nair (15 Feb, message 5): “{copied_over}”",
    "Chased once, by Maya Okafor (10 Feb, message 4).",
  ]

  tab.click(piece(3, any_news))
  expect tab.attribute("Chases Q1", "aria-pressed") == "true"
}

fn open_linked() -> BrowserTab {
  tab = open_marked()
  mark(tab, 3, any_news, "Chases Q1")
  for button in ["Chases Q1", "Chases Q2"] { mark(tab, 5, both, button) }
  for other in ["P4", "Q3"] { let_wait(tab, "Q1", other) }
  tab
}

const linked_note = """
  Handover: Transfer
  As of 1 Mar 2027, after 6 messages: 4 still owed, 0 settled.

  Tom Becker owes Maya Okafor
  - Q1 “Will our email keep working?”
    Asked 1 Feb, message 1; open 28 days.
    Chased twice, last by Maya Okafor (22 Feb, message 6).
    Waiting on Q3, which Priya Nair owes.
    Waiting on P4, which Priya Nair owes.
  - Q2 “Can you refund the second charge?”
    Asked 1 Feb, message 1; open 28 days.
    Chased once, by Maya Okafor (22 Feb, message 6).

  Priya Nair owes Tom Becker
  - Q3 “Are the MX records copied over?”
    Asked 3 Feb, message 2; open 26 days.
  - P4 “I will ask our DNS team.”
    Promised 5 Feb, message 3; open 24 days.

  """

const on_q3 = "Waiting on Q3, which Priya Nair owes."
const on_p4 = "Waiting on P4, which Priya Nair owes."
const chased_twice = "Chased twice, last by Maya Okafor (22 Feb, message 6)."

test "the note says what was chased and what's waiting, and a card's line leads to the other item" {
  set_time_limit(2m)
  tab = open_linked()
  expect tab.count(css(".cues")) == 0 and copied_note(tab) == linked_note
  expect tab.texts(css("#item-1 .waiting")) == [on_q3, on_p4]
  tab.click(on_p4)
  expect tab.is_focused(piece(2, "I will ask our DNS team."))

  tab.click("Edit Q1")
  tab.click("Remove: Q3 Are the MX records copied over?")
  tab.click("Save")
  expect tab.texts(css(".waiting")) == [on_p4]
  tab.click("Undo")
  expect tab.texts(css(".waiting")) == [on_q3, on_p4]
  tab.click("Redo")
  expect tab.texts(css(".waiting")) == [on_p4]
}

test "an item is ready once all that it waits on has a full answer, and its own clock runs on" {
  set_time_limit(2m)
  tab = open_linked()
  mark(tab, 4, copied_over, "Partly answers Q3")
  expect details(tab, "Q1") == [first_asked, chased_twice, on_q3, on_p4]

  answered = "No longer waiting on Q3, answered 15 Feb, message 5."
  mark(tab, 4, copied_over, "Fully answers Q3")
  expect details(tab, "Q1") == [first_asked, chased_twice, answered, on_p4]
  expect tab.count(css(".ready")) == 0 and not copied_note(tab).contains("Ready")

  kept = "No longer waiting on P4, kept 15 Feb, message 5."
  mark(tab, 4, copied_over, "Fully answers P4")
  expect details(tab, "Q1") == [first_asked, chased_twice, answered, kept]
  expect copied_note(tab).lines()[1].ends_with("2 still owed, 2 settled. Ready to follow up: Q1.")
  expect tab.texts(css(".ready :is(.tag, .badge, .waiting)"))
    == ["Q1", "Ready to follow up", answered, kept]
}

test "a settled item keeps its Chased line, and has its waiting lines back when it's reopened" {
  set_time_limit(2m)
  tab = open_linked()
  mark(tab, 4, copied_over, "Fully answers Q1")
  expect details(tab, "Q1") == [
    "Asked 1 Feb, message 1; answered after 14 days.",
    "Answered by Priya Nair (15 Feb, message 5): “{copied_over}”",
    chased_twice,
  ]

  expect tab.texts(css(".debt .tag")) == ["Q2", "Q3", "P4"] and tab.count(css(".waiting")) == 0
  mark(tab, 4, copied_over, "Chases Q1")
  expect copied_note(tab) == linked_note.replace("Chased twice", "Chased 3 times")
}

fn choices(tab: BrowserTab) -> List<Text> {
  tab.click("Waiting on")
  tab.texts(role(:option)).map(text => Text(text.cut(' ').0))
}

test "a choice that would make a circle isn't offered, and the page says why" {
  set_time_limit(2m)
  tab = open_marked()
  let_wait(tab, "Q1", "Q3")
  let_wait(tab, "Q3", "P4")
  if each(false, true) { mark(tab, 4, copied_over, "Fully answers Q3") }

  tab.click("Edit P4")
  why = "No item may wait on itself, directly or through others. So P4 can't wait on what already waits on it: Q1, Q3."
  expect tab.texts(css("#waits-hint")) == [why] and choices(tab) == ["Q2"]
  tab.type("Waiting on", "Q1")
  expect tab.is_visible("Nothing to choose. {why}")
  tab.press("escape")
  tab.click("Cancel")

  tab.click("Edit Q2")
  choose_awaited(tab, "mx records")
  expect choices(tab) == ["Q1", "P4"]
  choose_awaited(tab, "Q1")
  tab.click("Save")
  expect tab.texts(css("#item-2 .waiting")).map(line => line.contains(" on Q1,")) == [true, false]
}

test "the prompt in “Waiting on” shows only while nothing is chosen" {
  set_time_limit(2m)
  tab = open_marked()
  tab.click("Edit Q1")
  expect tab.attribute("Waiting on", "placeholder") == "Choose other items"
  choose_awaited(tab, "Q3")
  expect tab.attribute("Waiting on", "placeholder") is none
  tab.click("Remove: Q3 Are the MX records copied over?")
  expect tab.attribute("Waiting on", "placeholder") == "Choose other items"
}

test "two tabs can't make a circle between them" {
  set_time_limit(2m)
  tab = open_marked()
  wait(1s)
  other = open_tab(tab.address())
  wait(1s)
  tab.click("Edit Q1")
  choose_awaited(tab, "Q3")
  let_wait(other, "Q3", "Q1")
  wait(1s)
  expect tab.count(css(".chip")) == 0 and tab.has_text(css("#waits-hint"), "waits on it: Q3.")
  tab.click("Save")
  wait(1s)
  expect tab.texts(css(".waiting")) == ["Waiting on Q1, which Tom Becker owes."]
  expect other.texts(css(".waiting")) == tab.texts(css(".waiting"))
}

test "unmarking ends the waiting, and both kinds of link outlast Undo, a reload and older mail" {
  set_time_limit(2m)
  tab = open_linked()
  tab.click("Unmark P4")
  mark(tab, 2, "I will ask our DNS team.", "Promise")
  expect tab.is_visible("Edit P4") and tab.texts(css(".waiting")) == [on_q3]
  for _ in 0..2 { tab.click("Undo") }
  expect copied_note(tab) == linked_note
  reload(tab)
  expect copied_note(tab) == linked_note

  add_mail(tab, older_mail)
  var expected = linked_note.replace("after 6 messages", "after 7 messages")
  for n in reverse 1..=6 {
    expected = expected.replace("message {n}", "message {n + 1}")
  }

  expect copied_note(tab) == expected
}

const asked_again = """
  From: Tom Becker <tom@hostwell.example>
  Date: Wed, 24 Feb 2027 10:00
  To: Priya Nair <priya@northgate.example>
  Subject: Re: Transfer

  Are the MX records copied over?

  """

// Marks Q3's words again as Q5, makes the links, and then has those words be a quotation.
fn merge_after(links: [(Str, Str)]) -> BrowserTab {
  question = "Are the MX records copied over?"
  tab = open_marked()
  add_mail(tab, asked_again)
  mark(tab, 6, question, "Question")
  for (tag, other) in links { let_wait(tab, tag, other) }

  tab.click("Edit the pasted text")
  parts = tab.value("Pasted text").split_text(question).map(part => Text(part))
  tab.type("Pasted text", "{parts[0]}{question}{parts[1]}> {question}{parts[2]}")
  tab.click("Save")
  tab
}

test "when two marks become one, the page asks before a circle loses a link" {
  set_time_limit(3m)
  tab = merge_after([("Q1", "Q3"), ("Q5", "Q1"), ("Q2", "Q5")])
  expect tab.is_visible("Lose 1 mark or link?")
  tab.click("Go ahead")
  expect tab.texts(css(".item .tag")) == ["Q1", "Q2", "Q3", "P4"]
  expect [1, 2, 3].map(id => tab.texts(css("#item-{id} .waiting")).join(" ")) == [on_q3, on_q3, ""]
}

test "a wait between two marks that become one goes without a word" {
  set_time_limit(3m)
  tab = merge_after([("Q5", "Q3")])
  expect tab.count(css("dialog")) == 0 and tab.count(css(".item")) == 4
  expect tab.count(css(".waiting")) == 0
}

test "a reminder can be linked by the keyboard" {
  set_time_limit(2m)
  tab = open_marked()
  tab.press("n")
  for _ in 0..20 {
    if not tab.is_focused("Chases Q2") { tab.press("tab") }
  }

  tab.press("enter")
  expect tab.texts(css("#message-3 .tag")) == ["chases Q2"] and tab.is_focused(piece(3, any_news))
}

test "both kinds of link can be made on a phone" {
  set_time_limit(2m)
  tab = open_marked()
  tab.resize(360, 640)
  tab.tap(piece(3, any_news))
  expect not tab.overflows_horizontally(css("html, .picker, .picker ul"))
  tab.tap("Chases Q1")
  for target in ["Owed", "Edit Q1", "Waiting on", css(".choice", showing: "MX records"), "Save"] {
    tab.tap(target)
    expect not tab.overflows_horizontally(css("html, .scroller, dialog"))
  }

  expect tab.texts(css("#item-1 :is(.reminder .words, .waiting)")) == [any_news, on_q3]
  tab.tap(on_q3)
  wait(1s)
  expect tab.is_focused(piece(1, "Are the MX records copied over?"))
}

test "the example and the help show both kinds of link" {
  set_time_limit(2m)
  tab = open_example()
  expect copied_note(tab).contains(": 4 still owed, 4 settled. Not yet reviewed")
  expect details(tab, "Q2")[2..] == [
    "Chased once, by Maya Okafor (17 Feb, message 12).",
    "Waiting on Q4, which Priya Nair owes.",
  ]
  expect details(tab, "Q6")[2..] == ["Chased once, by Maya Okafor (25 Feb, message 18)."]
  tab.click("Help")
  expect tab.has_text(css("dialog"), "“Chases”") and tab.has_text(css("dialog"), "waiting on")
}
