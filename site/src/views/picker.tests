import test_tabs { css }
import ../mail/letters { with_added }
import ../testing/chased_thread { chased_thread, january_email }
import ../testing/email_builders { zoned_email }
import ../testing/visits {
  add_mail, correct, mark, open_example, open_thread, piece, reload, short_thread,
}

with test_tabs

const fee = "Was the fee ever paid?"

test "a question that's marked in a rewrapped copy is marked at its original, and counts once" {
  set_time_limit(2m)
  tab = open_thread(short_thread)
  tab.click(css("#message-2 .fold"))
  tab.click(piece(2, fee))
  expect tab.has_text(css(".origin"), "Quoted from Maya (1 Feb, message 1).")
  tab.click("Question")
  expect tab.texts(css("#message-0 .piece.question")) == [fee]

  tab.click(css("#message-1 .fold", showing: "2 quoted lines"))
  tab.click(piece(1, fee))
  expect tab.texts(css(".marked")) == ["Marked as Q1"] and not tab.is_visible("Question")
  tab.click("Go to the original")
  expect tab.is_focused(piece(0, fee))

  tab.press("enter")
  tab.click("Unmark")
  expect tab.count(css("article .question")) == 0
}

test "earlier words aren't offered as an answer, even where they're quoted later" {
  set_time_limit(2m)
  tab = open_thread(short_thread)
  mark(tab, 1, "I will call the registrar.", "Promise")
  tab.click(css("#message-2 .fold"))
  tab.click(piece(each(0, 2), fee))
  expect tab.texts(css(".too-early")) == ["It can't answer the 1 open item written after it."]
  expect not tab.is_visible("Fully answers P1")

  tab.click(css("h1"))
  tab.click(piece(2, "Half was paid in January."))
  expect tab.is_visible("Fully answers P1")
}

test "open items are offered, with the writer's own debts first" {
  set_time_limit(2m)
  tab = open_example()
  tab.click(piece(12, "Please see below."))
  expect tab.texts(css(".picker li .tag")) == ["P8", "Q4", "Q6", "Q2"]
}

test "a link can be made, changed and taken away" {
  set_time_limit(2m)
  tab = open_thread(short_thread)
  mark(tab, 0, fee, "Question")
  mark(tab, 2, "Half was paid in January.", "Partly answers Q1")
  expect tab.texts(css("article .tag.answer")) == ["partly answers Q1"]
  mark(tab, 2, "Half was paid in January.", "Fully answers Q1")
  expect tab.texts(css("article .tag.answer")) == ["answers Q1"]
  mark(tab, 2, "Half was paid in January.", "Fully answers Q1")
  expect tab.count(css("article .answer")) == 0
}

test "the cues can be reviewed in turn, and the note admits to those that haven't been" {
  set_time_limit(2m)
  tab = open_thread(short_thread)
  expect tab.texts(css(".cues b")) == ["4 sentences"] and tab.count(css(".piece.cue")) == 4

  for (text, button) in [("Is the domain still locked?", "Question"), (fee, "Neither")] {
    tab.click("Review next")
    expect tab.texts(css(".picker blockquote")) == [text]
    tab.click(button)
  }

  // One that's passed over comes round again.
  for text in ["I will call the registrar.", "Who has the rest?", "I will call the registrar."] {
    tab.click("Review next")
    expect tab.texts(css(".picker blockquote")) == [text]
  }

  tab.click("Handover")
  expect tab.has_text(css(".summary"), "Not yet reviewed: 2 possible questions or promises.")
}

test "a question that's typed out again is pointed out as a repeat" {
  set_time_limit(2m)
  tab = open_thread(short_thread + zoned_email("Tom", "Maya", 24, "{fee}\n\nYes."))
  mark(tab, 0, fee, "Question")
  tab.click(piece(3, fee))
  expect tab.has_text(css(".repeat"), "Q1 has these same words.")
}

test "a sentence that's neither stays so through Undo, a reload, older mail and a corrected date" {
  set_time_limit(2m)
  tab = open_thread(chased_thread)
  expect tab.texts(css(".cues b")) == ["4 sentences"]
  mark(tab, 0, "How are you?", "Neither")
  expect tab.texts(css(".cues b")) == ["3 sentences"]
  tab.click("Undo")
  expect tab.texts(css(".cues b")) == ["4 sentences"]
  tab.click("Redo")
  expect tab.texts(css(".cues b")) == ["3 sentences"]

  reload(tab)
  expect tab.texts(css(".cues b")) == ["3 sentences"]
  add_mail(tab, january_email)
  expect tab.count(css("article")) == 5 and tab.texts(css(".cues b")) == ["3 sentences"]
  correct(tab, with_added(chased_thread.replace("1 Feb", "30 Jan"), january_email))
  expect tab.texts(css("#message-1 small")) == ["30 Jan 2027, 09:00 · #2"]
  expect tab.texts(css(".cues b")) == ["3 sentences"]
}
