import test_tabs { css, wait }
import ../testing/visits {
  mark, note_lines, open_example, open_thread, piece, reload, short_thread,
}

with test_tabs

test "the example's debts are grouped, aged and counted" {
  set_time_limit(2m)
  tab = open_example()
  expect tab.texts(css(".owed dd")) == ["4", "23 days", "4"]
  expect tab.texts(css(".parties")) == ["Tom Becker owes Maya Okafor", "Priya Nair owes Tom Becker"]
  expect tab.texts(css(".debt .tag")) == ["Q2", "Q6", "Q4", "P8"]
  expect tab.texts(css(".debt .wait"))
    == ["open 23 days", "open 19 days", "open 22 days", "open 16 days"]
  expect tab.texts(css(".settled .wait")) == [
    "answered after 1 day",
    "answered after 2 days",
    "answered after 1 day",
    "kept the same day",
  ]

  // Messages 7, 10, 14, 15, 18, 19 and 20 descend from the sixth.
  expect tab.texts(css("#item-6 .source"))
    == ["Asked 10 Feb, message 6 · quoted in 7 later messages"]
}

test "a partial answer leaves a question owed, and a full one settles it until it's unlinked" {
  set_time_limit(2m)
  tab = open_thread(short_thread)
  mark(tab, 0, "Was the fee ever paid?", "Question")
  mark(tab, 1, "I will call the registrar.", "Partly answers Q1")
  expect tab.texts(css(".owed dd")) == ["1", "28 days", "0"]
  mark(tab, 2, "Half was paid in January.", "Fully answers Q1")
  expect tab.texts(css(".owed dd")) == ["0", "–", "1"]
  expect tab.texts(css(".wait")) == ["answered after 21 days"]
  tab.click("Unlink “Half was paid in January.” from Q1")
  expect tab.texts(css(".wait")) == ["open 28 days"]
}

test "the waits grow if the page is left open overnight" {
  set_time_limit(2m)
  tab = open_example()
  wait(16h)
  expect tab.texts(css("#item-2 .wait")) == ["open 24 days"]
}

test "on a phone, everything fits, and an item leads to its place in the thread" {
  set_time_limit(2m)
  tab = open_example()
  tab.resize(360, 740)
  tab.click("Owed")
  expect not tab.overflows_horizontally(css("html, .scroller"))
  tab.click(css("#item-6 > .words"))
  wait(1s)
  expect tab.is_focused(piece(5, "Can you refund the second charge?"))
  expect not tab.overflows_horizontally(css("html, .reading"))
}

test "marks, links and terms are the same after a reload, and the list of threads counts them" {
  set_time_limit(2m)
  tab = open_thread(short_thread)
  mark(tab, 0, "Is the domain still locked?", "Question")
  mark(tab, 0, "Was the fee ever paid?", "Question")
  mark(tab, 1, "I will call the registrar.", "Promise")
  mark(tab, 1, "No, it isn't.", "Fully answers Q1")
  mark(tab, 2, "Half was paid in January.", "Partly answers Q2")
  tab.click("Edit P3")
  tab.type("Remark for the note", "By phone")
  tab.click("Save")

  reload(tab)
  expect tab.count(css(".owed .warning")) == 0
  expect note_lines(tab)[1..] == [
    "Tom owes Maya",
    "Q2 “Was the fee ever paid?”",
    "Asked 1 Feb, message 1; open 28 days.",
    "Partly answered by Maya (22 Feb, message 3): “Half was paid in January.”",
    "P3 “I will call the registrar.”",
    "Promised 3 Feb, message 2; open 26 days.",
    "Remark: By phone",
    "Settled",
    "Q1 “Is the domain still locked?”",
    "Asked 1 Feb, message 1; answered after 2 days.",
    "Answered by Tom (3 Feb, message 2): “No, it isn't.”",
  ]

  tab.click("All threads")
  expect tab.has_text(css("li small"), "2 still owed")
}
