import test_tabs { css }
import ../visits { mark, open_thread, piece, short_thread }

with test_tabs

const fee = "Was the fee ever paid?"

test "a question that's marked in a rewrapped copy is marked at its original, and counts once" {
  set_time_limit(2m)
  tab = open_thread(short_thread)
  tab.click(css("#message-2 .fold"))
  tab.click(piece(2, fee))
  expect tab.has_text(css(".origin"), "Quoted from Maya (1 Feb, message 1).")
  tab.click("Question")
  expect tab.texts(css("#message-0 .piece.question")) == [fee]

  tab.click(css("#message-1 .fold", showing: "2 quoted lines"))
  tab.click(piece(1, fee))
  expect tab.texts(css(".marked")) == ["Marked as Q1"] and not tab.is_visible("Question")
  tab.click("Go to the original")
  expect tab.is_focused(piece(0, fee))

  tab.press("enter")
  tab.click("Unmark")
  expect tab.count(css("article .question")) == 0
}

test "earlier words aren't offered as an answer, even where they're quoted later" {
  set_time_limit(2m)
  tab = open_thread(short_thread)
  mark(tab, 1, "I will call the registrar.", "Promise")
  tab.click(css("#message-2 .fold"))
  tab.click(piece(each(0, 2), fee))
  expect tab.texts(css(".too-early")) == ["It can't answer the 1 open item written after it."]
  expect not tab.is_visible("Fully answers P1")

  tab.click(css("h1"))
  tab.click(piece(2, "Half was paid in January."))
  expect tab.is_visible("Fully answers P1")
}

test "a link can be made, changed and taken away" {
  set_time_limit(2m)
  tab = open_thread(short_thread)
  mark(tab, 0, fee, "Question")
  mark(tab, 2, "Half was paid in January.", "Partly answers Q1")
  expect tab.texts(css("article .tag.answer")) == ["partly answers Q1"]
  mark(tab, 2, "Half was paid in January.", "Fully answers Q1")
  expect tab.texts(css("article .tag.answer")) == ["answers Q1"]
  mark(tab, 2, "Half was paid in January.", "Fully answers Q1")
  expect tab.count(css("article .answer")) == 0
}
