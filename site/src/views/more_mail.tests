import test_tabs { css }
import time { Date }
import ../example/example { example_paste }
import ../testing/chased_thread { first_email, refund_question }
import ../testing/email_builders { email, maya, tom, zoned_email }
import ../testing/refund_thread { mayas_question, refund_note, toms_promise }
import ../testing/visits {
  add_mail, correct, details, mark, note_lines, open_example, open_thread, short_thread,
}

with test_tabs

test "marks keep their words when older mail is added" {
  set_time_limit(2m)
  tab = open_example()
  add_mail(tab, zoned_email("Jo", "Tom", 1, "Hello."))
  expect tab.is_visible("1 new message.") and tab.texts(css(".owed dd")) == ["4", "23 days", "4"]
  expect tab.texts(css("#message-6 .piece.question")) == ["Can you refund the second charge?"]
  tab.click("Undo")
  expect tab.count(css("article")) == 20
}

test "mail that's already here isn't added twice" {
  set_time_limit(2m)
  tab = open_example()
  before = tab.texts(css("article, .item"))
  add_mail(tab, example_paste(Date { year: 2027, month: 3, day: 1 }))
  expect tab.is_visible("No new messages.") and tab.texts(css("article, .item")) == before
}

test "a message with no headers can be given a sender and a day, and comes last on that day" {
  set_time_limit(2m)
  tab = open_thread(short_thread)
  tab.click("Add mail")
  tab.paste("More mail", "I have it.")
  tab.type("Who wrote it?", "Jo")
  tab.type("On what day?", "2027-02-22")
  tab.click("Add")
  expect tab.texts(css("#message-3 :is(h2, small, p)")) == ["Jo", "22 Feb 2027 · #4", "I have it."]
}

test "an edit that would lose marks asks first" {
  set_time_limit(2m)
  tab = open_example()
  tab.click("Edit the pasted text")
  tab.type("Pasted text", "Hi")
  tab.click("Save")
  expect tab.is_visible("Lose 17 marks or links?")
  tab.click("Keep editing")
  expect tab.value("Pasted text") == "Hi" and tab.count(css(".item")) == 8
  tab.click("Save")
  tab.click("Go ahead")
  expect tab.texts(css("article h2")) == ["Unknown sender"] and tab.count(css(".item")) == 0
  tab.click("Undo")
  expect tab.count(css(".item")) == 8
}

test "a promise that's typed into a copy is its writer's, though the original is pasted last" {
  set_time_limit(2m)
  tab = open_thread(toms_promise + mayas_question)
  expect tab.texts(css("article small")) == ["1 Feb 2027, 09:12 · #1", "3 Feb 2027, 11:40 · #2"]
  expect tab.texts(css(".cues b")) == ["2 sentences"]
  mark(tab, 0, "Can you refund the second charge?", "Question")
  mark(tab, 1, "I will ask billing today.", "Promise")
  expect note_lines(tab) == refund_note
}

test "a mark follows its words when the original shows that they're someone else's" {
  set_time_limit(2m)
  tab = open_thread(toms_promise)
  mark(tab, 0, "Can you refund the second charge?", "Question")
  mark(tab, 0, "I will ask billing today.", "Promise")
  add_mail(tab, mayas_question)
  expect tab.is_visible("No new messages.")
  expect note_lines(tab) == refund_note
}

test "mail that was typed up by hand doesn't run on into the last message" {
  set_time_limit(2m)
  tab = open_thread(mayas_question)
  add_mail(tab, "From: Tom Becker\nDate: 3 Feb 2027\n\nI will ask billing today.")
  expect tab.texts(css("article small")) == ["1 Feb 2027, 09:12 · #1", "3 Feb 2027 · #2"]
  mark(tab, 0, "Can you refund the second charge?", "Question")
  mark(tab, 1, "I will ask billing today.", "Promise")
  expect note_lines(tab) == refund_note
}

const asked = zoned_email("Maya", "Tom", 1, "Is it locked?")

test "marks are kept when their email's date is corrected" {
  set_time_limit(2m)
  tab = open_thread(asked)
  mark(tab, 0, "Is it locked?", "Question")
  correct(tab, asked.replace("1 Feb", "4 Feb"))
  expect tab.count(css("dialog")) == 0 and tab.texts(css(".wait")) == ["open 25 days"]
}

test "a link whose email is taken out doesn't move to the same word in the next" {
  set_time_limit(2m)
  next = zoned_email("Tom", "Maya", 4, "Yes. It is paid.")
  tab = open_thread(asked + zoned_email("Tom", "Maya", 3, "Yes. It is locked.") + next)
  mark(tab, 0, "Is it locked?", "Question")
  mark(tab, 1, "Yes.", "Fully answers Q1")
  correct(tab, asked + next)
  expect tab.is_visible("Lose 1 mark or link?")
  tab.click("Go ahead")
  expect tab.texts(css(".wait")) == ["open 28 days"]
}

test "two marks become one with no talk of loss, when a date that was days out is corrected" {
  set_time_limit(2m)
  paste = asked + zoned_email("Tom", "Maya", 3, "On 1/2/2027 9:00 am, Maya wrote:\n> Is it locked?")
  tab = open_thread(paste)
  for message in [0, 1] { mark(tab, message, "Is it locked?", "Question") }
  correct(tab, paste.replace("1/2/2027", "1 Feb 2027"))
  expect tab.count(css("dialog")) == 0 and tab.texts(css(".wait")) == ["open 28 days"]
}

test "a mark is kept when its email is both reworded and redated, by up to 26 hours" {
  set_time_limit(2m)
  tab = open_thread(first_email)
  mark(tab, 0, refund_question, "Question")
  reworded = first_email.replace("How are you?", "Hello.")
  correct(tab, reworded.replace("1 Feb 2027 09:00", "2 Feb 2027 11:00"))
  expect tab.count(css("dialog")) == 0
  expect details(tab, "Q1") == ["Asked 2 Feb, message 1; open 27 days."]

  tab.click("Undo")
  correct(tab, reworded.replace("1 Feb 2027 09:00", "2 Feb 2027 11:01"))
  expect tab.is_visible("Lose 1 mark or link?")
}

test "two marks that become one keep the earlier one's due date, and both remarks" {
  set_time_limit(2m)
  toms = email(tom, maya, 2, "{refund_question}\n\nLet me see.")
  tab = open_thread(first_email + toms)
  for message in [0, 1] { mark(tab, message, refund_question, "Question") }
  for (tag, due, remark) in [
    ("Q1", "2027-03-20", "Rang twice."), ("Q2", "2027-02-10", "Card ends 4417."),
  ] {
    tab.click("Edit {tag}")
    tab.type("Due date", due)
    tab.paste("Remark for the note", remark)
    tab.click("Save")
  }

  correct(tab, first_email + toms.replace(refund_question, "> {refund_question}"))
  expect tab.count(css("dialog")) == 0 and tab.texts(css(".item .tag")) == ["Q1"]
  expect details(tab, "Q1")[1..] == ["Due 20 Mar.", "Remark: Rang twice. Card ends 4417."]
}
