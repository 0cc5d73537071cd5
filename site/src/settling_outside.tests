// Tom often rings Maya instead of writing, so no words in the thread answer her.
import test_tabs { BrowserTab, css, open_tab, wait }
import ./testing/dragging_thread { any_news, copied_over, older_mail, open_marked }
import ./testing/visits {
  add_mail, copied_note, details, let_wait, mark, open_example, piece, reload, settle,
  settled_field,
}

with test_tabs

const rang_note = """
  Handover: Transfer
  As of 1 Mar 2027, after 6 messages: 3 still owed, 1 settled. Not yet reviewed: 2 possible questions or promises.

  Tom Becker owes Maya Okafor
  - Q1 “Will our email keep working?”
    Asked 1 Feb, message 1; open 28 days.

  Priya Nair owes Tom Becker
  - Q3 “Are the MX records copied over?”
    Asked 3 Feb, message 2; open 26 days.
  - P4 “I will ask our DNS team.”
    Promised 5 Feb, message 3; open 24 days.

  Settled
  - Q2 “Can you refund the second charge?”
    Asked 1 Feb, message 1; answered after 11 days.
    Answered outside the thread (12 Feb).
    Remark: Tom rang her.

  """

fn open_after_call() -> BrowserTab {
  tab = open_marked()
  tab.click("Edit Q2")
  tab.type(settled_field, "2027-02-12")
  tab.paste("Remark for the note", "Tom rang her.")
  tab.click("Save")
  tab
}

test "the note, the cards, the map and the list of threads all count a call as an answer" {
  set_time_limit(2m)
  tab = open_after_call()
  expect copied_note(tab) == rang_note
  expect tab.texts(css(".owed dd")) == ["3", "28 days", "1"]
  expect tab.texts(css(".settled :is(.tag, .wait, .answer)"))
    == ["Q2", "answered after 11 days", "Answered outside the thread (12 Feb)."]
  expect tab.is_visible("Go to message 1, which has 1 open")

  tab.click(piece(4, copied_over))
  expect tab.is_visible("Fully answers Q1") and not tab.is_visible("Fully answers Q2")
  tab.press("escape")
  tab.click("All threads")
  expect tab.texts(css(".list small"))[0].starts_with("3 still owed")
}

test "a fold no longer says that an item is open once it's settled outside the thread" {
  set_time_limit(2m)
  tab = open_example()
  settle(tab, "Q6", "2027-03-01")
  expect tab.texts(css("#message-17 .repeats")) == ["· repeats Q4, still open"]
}

test "the date outlasts a reload, older mail and another change in the pencil" {
  set_time_limit(2m)
  tab = open_after_call()
  reload(tab)
  expect copied_note(tab) == rang_note

  add_mail(tab, older_mail)
  tab.click("Edit Q2")
  expect tab.value(settled_field) == "2027-02-12"
  tab.click("Save")
  expect details(tab, "Q2") == [
    "Asked 1 Feb, message 2; answered after 11 days.",
    "Answered outside the thread (12 Feb).",
    "Remark: Tom rang her.",
  ]
}

test "an item that waits on others is ready once they're settled outside the thread" {
  set_time_limit(2m)
  tab = open_marked()
  for other in ["Q3", "P4"] { let_wait(tab, "Q1", other) }
  settle(tab, "Q3", "2027-02-08")
  settle(tab, "P4", "2027-03-01")
  expect details(tab, "Q3")
    == ["Asked 3 Feb, message 2; answered after 5 days.", "Answered outside the thread (8 Feb)."]
  expect details(tab, "P4")
    == ["Promised 5 Feb, message 3; kept after 24 days.", "Kept outside the thread (1 Mar)."]

  answered = "No longer waiting on Q3, answered 8 Feb, outside the thread."
  kept = "No longer waiting on P4, kept 1 Mar, outside the thread."
  expect details(tab, "Q1") == ["Asked 1 Feb, message 1; open 28 days.", answered, kept]
  expect copied_note(tab).lines()[1].contains(": 2 still owed, 2 settled. Ready to follow up: Q1.")
  expect tab.texts(css(".ready :is(.tag, .badge, .waiting)"))
    == ["Q1", "Ready to follow up", answered, kept]
}

test "an answer in the thread and a date both show, and the earlier ends the wait" {
  set_time_limit(2m)
  tab = open_marked()
  let_wait(tab, "Q1", "Q3")
  mark(tab, 4, copied_over, "Fully answers Q3")
  for (day, waited, cited) in [
    (12, 9, "12 Feb, outside the thread"),
    (15, 12, "15 Feb, message 5"),
    (20, 12, "15 Feb, message 5"),
  ] {
    settle(tab, "Q3", "2027-02-{day}")
    expect details(tab, "Q3") == [
      "Asked 3 Feb, message 2; answered after {waited} days.",
      "Answered by Priya Nair (15 Feb, message 5): “{copied_over}”",
      "Answered outside the thread ({day} Feb).",
    ]

    expect details(tab, "Q1")[1..] == ["No longer waiting on Q3, answered {cited}."]
  }
}

test "the line stands between answers and reminders, and clearing the date can be undone" {
  set_time_limit(2m)
  tab = open_marked()
  mark(tab, 4, copied_over, "Partly answers Q1")
  mark(tab, 3, any_news, "Chases Q1")
  settle(tab, "Q1", "2027-02-23")

  partly = "Partly answered by Priya Nair (15 Feb, message 5): “{copied_over}”"
  outside = "Answered outside the thread (23 Feb)."
  chased = "Chased once, by Maya Okafor (10 Feb, message 4)."
  settled: List<Text> = ["Asked 1 Feb, message 1; answered after 22 days.", partly, outside, chased]
  expect details(tab, "Q1") == settled
  expect tab.texts(css("#item-1 :is(.answer, .reminder) small")) == [
    "Partly answered by Priya Nair (15 Feb, message 5)",
    outside,
    "Chased by Maya Okafor (10 Feb, message 4)",
  ]

  settle(tab, "Q1", "")
  reopened: List<Text> = ["Asked 1 Feb, message 1; open 28 days.", partly, chased]
  expect details(tab, "Q1") == reopened
  tab.click("Undo")
  expect details(tab, "Q1") == settled
  tab.click("Redo")
  expect details(tab, "Q1") == reopened
}

test "the pencil says why it refuses a date, and saves nothing" {
  set_time_limit(2m)
  (tag, day, why) = each(
    ("Q2", "2027-03-02", "Q2 can't be settled after today, 1 Mar 2027."),
    ("P4", "2027-02-04", "P4 can't be settled before it was promised, on 5 Feb 2027."),
  )

  tab = open_marked()
  before = copied_note(tab)
  tab.click("Edit {tag}")
  tab.paste("Remark for the note", "Tom rang her.")
  tab.type(settled_field, day)
  tab.click("Save")
  expect tab.texts(css("dialog [role=alert]")) == [why] and tab.is_focused(settled_field)
  tab.click("Cancel")
  expect copied_note(tab) == before and before.contains(": 4 still owed, 0 settled.")
}

test "a date that's half rubbed out doesn't reopen the item" {
  set_time_limit(2m)
  tab = open_after_call()
  tab.click("Edit Q2")
  tab.press_in(settled_field, "backspace")
  tab.click("Save")
  tab.click("Cancel")
  expect copied_note(tab) == rang_note
}

test "the keys still work once a card has moved to “Settled”, and undo the pencil in one step" {
  set_time_limit(2m)
  tab = open_after_call()
  tab.press("ctrl+z")
  expect details(tab, "Q2") == ["Asked 1 Feb, message 1; open 28 days."]
}

test "the page asks before a corrected date puts an item after the day that it was settled" {
  set_time_limit(2m)
  tab = open_marked()
  settle(tab, "Q2", "2027-02-01")
  tab.click("Edit the pasted text")
  tab.type("Pasted text", tab.value("Pasted text").replace("Mon, 1 Feb", "Tue, 2 Feb"))
  tab.click("Save")
  expect tab.is_visible("Lose 1 mark or link?")
  tab.click("Go ahead")
  expect details(tab, "Q2") == ["Asked 2 Feb, message 1; open 27 days."]
  tab.click("All threads")
  expect tab.texts(css(".list small"))[0].starts_with("4 still owed")
}

test "an open pencil refuses a date that another tab's correction has made too early" {
  set_time_limit(2m)
  tab = open_marked()
  wait(1s)
  other = open_tab(tab.address())
  wait(1s)
  tab.click("Edit Q2")
  tab.type(settled_field, "2027-02-01")
  other.click("Edit the pasted text")
  other.type("Pasted text", other.value("Pasted text").replace("Mon, 1 Feb", "Tue, 2 Feb"))
  other.click("Save")
  wait(1s)
  tab.click("Save")
  expect tab.is_visible("Q2 can't be settled before it was asked, on 2 Feb 2027.")
  wait(1s)
  expect other.count(css(".settled")) == 0
}

test "on a phone, every field of the pencil can be reached, and the note is the same" {
  set_time_limit(2m)
  tab = open_marked()
  tab.resize(360, 640)
  for target in ["Owed", "Edit Q2"] { tab.tap(target) }
  for target in [
    "Owed by",
    "Owed to",
    "Due date",
    "Waiting on",
    settled_field,
    "Remark for the note",
    "Save",
  ] {
    tab.focus(target)
    box = tab.bounding_box(target)
    expect box.x >= 0.0
      and box.x + box.width <= 360.0
      and box.y >= 0.0
      and box.y + box.height <= 640.0
    expect not tab.overflows_horizontally(css("html, dialog"))
  }

  tab.type(settled_field, "2027-02-12")
  tab.paste("Remark for the note", "Tom rang her.")
  tab.tap("Save")
  expect copied_note(tab) == rang_note
}

test "the help tells of the date" {
  set_time_limit(2m)
  tab = open_marked()
  tab.click("Help")
  expect tab.has_text(css("dialog"), "“{settled_field}”")
}
