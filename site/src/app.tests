import test_tabs { css }
import ./testing/email_builders { apple_wrote, zoned_email }
import ./testing/visits { open_example, open_start, open_thread, reload, short_thread }

with test_tabs

test "a paste is separated into messages, with its repeats folded and its replies showing" {
  set_time_limit(2m)
  tab = open_thread(short_thread)
  expect tab.texts(css("article h2")) == ["Maya to Tom", "Tom to Maya", "Maya to Tom"]
  expect tab.texts(css("#message-1 small")) == ["3 Feb 2027, 09:00 · #2"]
  expect tab.texts(css("#message-1 .fold")) == ["1 quoted line", "2 quoted lines"]

  shown: List<Text> = ["I will call the registrar.", "Is the domain still locked?", "No, it isn't."]
  expect tab.texts(css("#message-1 p")) == shown
  tab.click(css("#message-1 .fold", text: "2 quoted lines"))
  expect tab.texts(css("#message-1 p")) == shown + ["Was the fee ever paid?"]
}

test "a wrapped reply shows whole, though it ends as the sentence that was cut for it did" {
  set_time_limit(2m)
  asked =
    zoned_email("Maya", "Tom", 1, "Can you refund it?\nI have to tell the bank today.\n\nMaya")
  copied = "> Can you refund it?\n> I will ask our billing team about it\n> today.\n>\n> Maya"
  tab = open_thread(asked + zoned_email("Tom", "Maya", 3, "{apple_wrote("Maya", 1)}\n{copied}"))
  expect tab.texts(css("#message-1 .piece:not(.copy)"))
    == ["I will ask our billing team about it today."]
  expect tab.texts(css("#message-1 .fold")) == ["1 quoted line"]
}

test "a message that's only quoted is recovered, and its copy is drawn as one" {
  set_time_limit(2m)
  tab = open_thread("On 1 Feb 2027 09:00, Maya wrote:\n> Is it locked?\nNo.")
  expect tab.texts(css("article h2")) == ["Maya", "Unknown sender"]
  expect tab.texts(css("article:has(.badge) h2")) == ["Maya"]
  expect tab.texts(css(".piece.copy")) == ["Is it locked?"]
  expect tab.texts(css("#message-1 .piece:not(.copy)")) == ["No."]
}

test "a fold says which open items it repeats" {
  set_time_limit(2m)
  tab = open_example()
  expect tab.texts(css("#message-11 .repeats")) == ["· repeats Q2, still open"]
  expect tab.texts(css("#message-17 .repeats")) == ["· repeats Q4, Q6, still open"]
}

test "nothing can be untangled until something is pasted" {
  set_time_limit(2m)
  tab = open_start()
  tab.type("Email thread", "  ")
  expect tab.is_disabled("Untangle it")
}

test "a thread is kept until it's deleted" {
  set_time_limit(2m)
  tab = open_thread(short_thread)
  reload(tab)
  expect tab.count(css("article")) == 3

  tab.click("All threads")
  tab.click("Delete Transfer")
  tab.click("Cancel")
  expect tab.is_visible("Your threads")
  tab.click("Delete Transfer")
  tab.click("Delete")
  expect not tab.is_visible("Your threads")
  tab.back()
  expect tab.is_visible("That thread isn't saved in this browser.")
}

// Each email quotes all those before it, which comes to about a megabyte.
fn long_thread() -> Text {
  var paste = "", quoted = ""
  for number in 0..60 {
    sender = if number % 2 == 0 { "Maya <m@a>" } else { "Tom <t@b>" }
    sent = "{1 + number / 3} Feb 2027 1{number % 3}:00"
    filler = "We have looked at the account and the order once more.\n".repeat(4)
    body = "What became of step {number} of the transfer?\n{filler}{quoted}"
    paste.add("From: {sender}\nDate: {sent}\n\n{body}\n\n")
    quoted = "On {sent}, {sender} wrote:\n> {body.replace("\n", "\n> ")}"
  }

  paste
}

test "sixty emails that each quote the rest have sixty questions" {
  set_time_limit(3m)
  tab = open_thread(long_thread())
  expect tab.count(css("article")) == 60 and tab.count(css(".fold")) == 59
  expect tab.texts(css(".cues b")) == ["60 sentences"]
  for key in ["n", "q"] { tab.press(key) }
  expect tab.has_text(css(".source"), "quoted in 59 later messages")
}

test "random use doesn't break the page" {
  set_time_limit(3m)
  open_example().run_random_steps(80)
}
