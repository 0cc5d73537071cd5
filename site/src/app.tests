import test_tabs { css, wait }
import ./visits { open_example, open_start, open_thread, short_thread }

with test_tabs

test "a paste is separated into messages, with its repeats folded and its replies showing" {
  tab = open_thread(short_thread)
  expect tab.texts(css("article h2")) == ["Maya to Tom", "Tom to Maya", "Maya to Tom"]
  expect tab.texts(css("#message-1 small")) == ["3 Feb 2027, 09:00 · #2"]
  expect tab.texts(css("#message-1 .fold")) == ["1 quoted line", "2 quoted lines"]

  shown: List<Text> = ["I will call the registrar.", "Is the domain still locked?", "No, it isn't."]
  expect tab.texts(css("#message-1 p")) == shown
  tab.click(css("#message-1 .fold", text: "2 quoted lines"))
  expect tab.texts(css("#message-1 p")) == shown + ["Was the fee ever paid?"]
}

test "a fold says which open items it repeats" {
  tab = open_example()
  expect tab.texts(css("#message-11 .repeats")) == ["· repeats Q2, still open"]
  expect tab.texts(css("#message-17 .repeats")) == ["· repeats Q4, Q6, still open"]
}

test "nothing can be untangled until something is pasted" {
  tab = open_start()
  tab.type("Email thread", "  ")
  expect tab.is_disabled("Untangle it")
}

test "a thread is kept until it's deleted" {
  tab = open_thread(short_thread)
  wait(1s)
  tab.reload()
  wait(100ms)
  expect tab.count(css("article")) == 3

  tab.click("All threads")
  tab.click("Delete Transfer")
  tab.click("Cancel")
  expect tab.is_visible("Your threads")
  tab.click("Delete Transfer")
  tab.click("Delete")
  expect not tab.is_visible("Your threads")
  tab.back()
  expect tab.is_visible("That thread isn't saved in this browser.")
}
