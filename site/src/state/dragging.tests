import test_tabs { BrowserTab, css }
import ../testing/email_builders { zoned_email }
import ../testing/visits { open_thread, piece }

with test_tabs

const first = "Déjà-vu, naïveté, café: is it paid?"
const second = "Otherwise, why not?"

// Drags from the last few pixels of one sentence to the first few of another.
fn drag_between(tab: BrowserTab, from: Str, to: Str) {
  tab.point_at(from, tab.bounding_box(from).width - 15.0, 8.0)
  tab.pointer_down()
  tab.point_at(to, 20.0, 8.0)
  expect tab.count(css(".picker")) == 0
  tab.pointer_up()
}

test "a drag selects the whole words that it touches" {
  set_time_limit(2m)
  tab = open_thread(zoned_email("Maya", "Tom", 1, "{first} {second}"))
  drag_between(tab, piece(0, first), piece(0, second))
  tab.click("Question")
  expect tab.texts(css(".item > .words")) == ["paid? Otherwise,"]
  expect tab.texts(css(".piece.question")) == ["paid?", "Otherwise,"]
  expect tab.count(css(".picker")) == 0

  tab.click(piece(0, "why not?"))
  expect tab.texts(css(".picker blockquote")) == ["why not?"]
}

test "a drag into the next message stops at the end of its own, and Escape drops it" {
  set_time_limit(2m)
  tab = open_thread(zoned_email("Maya", "Tom", 1, first) + zoned_email("Tom", "Maya", 3, second))
  drag_between(tab, piece(0, first), piece(1, second))
  expect tab.texts(css(".picker blockquote")) == ["paid?"]
  tab.press("escape")
  expect tab.count(css(".picker")) == 0
}
