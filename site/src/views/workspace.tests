import test_tabs { css, open_tab, wait }
import ../testing/visits { open_example, open_thread, piece, short_thread }

with test_tabs

test "a change can be undone and redone" {
  set_time_limit(2m)
  tab = open_example()
  expect tab.is_disabled("Undo")
  tab.click("Unmark Q2")
  tab.click("Undo")
  expect tab.count(css("#item-2 .answer")) == 1 and tab.is_disabled("Undo")
  tab.press("ctrl+shift+z")
  expect tab.count(css("#item-2")) == 0 and tab.is_disabled("Redo")
}

test "Undo doesn't reach into another thread" {
  set_time_limit(2m)
  tab = open_example()
  tab.click("Unmark Q2")
  tab.click("All threads")
  expect tab.has_text(css("li small"), "3 still owed")
  tab.click("Try it on an example")
  expect tab.is_disabled("Undo")
}

test "a dialog that's left by the Back button doesn't follow to the next thread" {
  set_time_limit(2m)
  tab = open_example()
  tab.click("Edit Q2")
  expect tab.count(css("dialog")) == 1
  tab.back()
  tab.click("Try it on an example")
  expect tab.count(css("dialog")) == 0
}

test "two tabs keep each other's changes, and neither can undo the other's" {
  set_time_limit(2m)
  first = open_example()
  wait(1s)
  second = open_tab(first.address())
  first.click("Unmark Q2")
  wait(1s)
  second.click("Unmark Q4")
  wait(1s)
  for tab in [first, second] { expect tab.texts(css(".debt .tag")) == ["Q6", "P8"] }
  expect first.is_disabled("Undo")
}

test "a thread can be marked from the keyboard, and a key pressed twice marks once" {
  set_time_limit(2m)
  tab = open_thread(short_thread)
  for key in ["q", "n", "q", "enter", "q", "p", "n", "n", "p", "n", "escape"] { tab.press(key) }
  expect tab.texts(css(".item > .words"))
    == ["Is the domain still locked?", "I will call the registrar."]
  expect tab.texts(css(".item .tag")) == ["Q1", "P2"]
  expect tab.is_focused(piece(2, "Who has the rest?")) and tab.count(css(".picker")) == 0
  tab.press("?")
  expect tab.is_visible("Drop the selection")
}
