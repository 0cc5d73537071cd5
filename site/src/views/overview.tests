import test_tabs { css, wait }
import ../testing/visits { open_example }

with test_tabs

test "the map shows which messages have open items, and joins each question to its answer" {
  set_time_limit(2m)
  tab = open_example()
  expect tab.texts(css("nav li")) == ["Maya Okafor", "Tom Becker", "Priya Nair"]
  expect tab.texts(css(".dot.has-open")) == ["1", "3", "6", "9"]
  expect tab.count(css("path.fully")) == 4 and tab.count(css("path.partly")) == 2

  // The partial answer that's left runs from Maya's sixth message to Tom's seventh.
  tab.click("Unmark Q2")
  expect tab.attribute(css("path.partly"), "d") == "M11 1 C12 1 12 3 13 3"
  dots = tab.bounding_boxes(css(".dot"))
  expect dots[5].y < dots[6].y < dots[8].y and dots[5].x < dots[6].x

  tab.click(css(".dot", text: "9"))
  wait(1s)
  expect 100.0 < tab.bounding_box(css("#message-8")).y < 300.0
}
