import test_tabs { css }
import time { Date }
import ../example/example { example_paste }
import ../mail/pastes { mail }
import ../mail/samples { mayas_question, toms_promise }
import ../visits { mark, note_lines, open_example, open_thread, refund_note, short_thread }

with test_tabs

test "marks keep their words when older mail is added" {
  set_time_limit(2m)
  tab = open_example()
  tab.click("Add mail")
  tab.paste("More mail", mail("Jo", "Tom", 1, "Hello."))
  tab.click("Add")
  expect tab.is_visible("1 new message.") and tab.texts(css(".owed dd")) == ["4", "23 days", "4"]
  expect tab.texts(css("#message-6 .piece.question")) == ["Can you refund the second charge?"]
  tab.click("Undo")
  expect tab.count(css("article")) == 20
}

test "mail that's already here isn't added twice" {
  set_time_limit(2m)
  tab = open_example()
  before = tab.texts(css("article, .item"))
  tab.click("Add mail")
  tab.paste("More mail", example_paste(Date { year: 2027, month: 3, day: 1 }))
  tab.click("Add")
  expect tab.is_visible("No new messages.") and tab.texts(css("article, .item")) == before
}

test "a message with no headers can be given a sender and a day, and comes last on that day" {
  set_time_limit(2m)
  tab = open_thread(short_thread)
  tab.click("Add mail")
  tab.paste("More mail", "I have it.")
  tab.type("Who wrote it?", "Jo")
  tab.type("On what day?", "2027-02-22")
  tab.click("Add")
  expect tab.texts(css("#message-3 :is(h2, small, p)")) == ["Jo", "22 Feb 2027 · #4", "I have it."]
}

test "an edit that would lose marks asks first" {
  set_time_limit(2m)
  tab = open_example()
  tab.click("Edit the pasted text")
  tab.type("Pasted text", "Hi")
  tab.click("Save")
  expect tab.is_visible("Lose 14 marks or links?")
  tab.click("Keep editing")
  expect tab.value("Pasted text") == "Hi" and tab.count(css(".item")) == 8
  tab.click("Save")
  tab.click("Go ahead")
  expect tab.texts(css("article h2")) == ["Unknown sender"] and tab.count(css(".item")) == 0
  tab.click("Undo")
  expect tab.count(css(".item")) == 8
}

test "a promise that's typed into a copy is its writer's, though the original is pasted last" {
  set_time_limit(2m)
  tab = open_thread(toms_promise + mayas_question)
  expect tab.texts(css("article small")) == ["1 Feb 2027, 09:12 · #1", "3 Feb 2027, 11:40 · #2"]
  expect tab.texts(css(".cues b")) == ["2 sentences"]
  mark(tab, 0, "Can you refund the second charge?", "Question")
  mark(tab, 1, "I will ask billing today.", "Promise")
  expect note_lines(tab) == refund_note
}

test "a mark follows its words when the original shows that they're someone else's" {
  set_time_limit(2m)
  tab = open_thread(toms_promise)
  mark(tab, 0, "Can you refund the second charge?", "Question")
  mark(tab, 0, "I will ask billing today.", "Promise")
  tab.click("Add mail")
  tab.paste("More mail", mayas_question)
  tab.click("Add")
  expect tab.is_visible("No new messages.")
  expect note_lines(tab) == refund_note
}

test "mail that was typed up by hand doesn't run on into the last message" {
  set_time_limit(2m)
  tab = open_thread(mayas_question)
  tab.click("Add mail")
  tab.paste("More mail", "From: Tom Becker\nDate: 3 Feb 2027\n\nI will ask billing today.")
  tab.click("Add")
  expect tab.texts(css("article small")) == ["1 Feb 2027, 09:12 · #1", "3 Feb 2027 · #2"]
  mark(tab, 0, "Can you refund the second charge?", "Question")
  mark(tab, 1, "I will ask billing today.", "Promise")
  expect note_lines(tab) == refund_note
}
