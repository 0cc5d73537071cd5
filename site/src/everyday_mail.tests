// What the page shows of Tom's request and Maya's reply, as everyday mail programs write them.
import test_tabs { BrowserTab, css }
import ./mail/unusual_headings { mayas_promise, with_organization, with_wrapped_subject }
import ./testing/auth_code_thread { mayas_reply, safe_link, three_debts, toms_link, toms_request }
import ./testing/saved_marks { saved_mark }
import ./testing/visits { mark, note_lines, open_saved, open_thread, piece }

with test_tabs

const question = "Can you send the auth code?"
const upload = "I will upload the form to {toms_link} by Friday."
const rewritten = upload.replace(toms_link, safe_link)
const promise = "I will send it tonight."

fn expect_three_debts(tab: BrowserTab) {
  expect tab.texts(css("article small")) == ["1 Feb 2027, 09:00 · #1", "3 Feb 2027, 11:00 · #2"]
  expect tab.texts(css(".cues b")) == ["3 sentences"]
  mark(tab, 0, question, "Question")
  mark(tab, 0, upload, "Promise")
  mark(tab, 1, promise, "Promise")
  expect note_lines(tab) == three_debts()
}

test "a quotation from another zone whose link was rewritten leaves each debt its writer's" {
  set_time_limit(2m)
  tab = open_thread(toms_request + mayas_reply(safe_link))
  expect tab.is_visible(piece(1, rewritten))
  expect_three_debts(tab)
}

test "a thread that was saved with that quotation as another email opens with three debts" {
  set_time_limit(2m)
  tab = open_saved(toms_request + mayas_reply(safe_link), [
    saved_mark(1, :question, question, "Tom Becker", "01T04:00", (0, 2)),
    saved_mark(2, :promise, rewritten, "Tom Becker", "01T04:00", (0, 13)),
    saved_mark(3, :promise, promise, "Tom Becker", "01T04:00", (0, 8)),
    saved_mark(4, :question, question, "Tom Becker", "01T09:00", (1, 2)),
    saved_mark(5, :promise, upload, "Tom Becker", "01T09:00", (1, 8)),
  ])

  expect tab.count(css(".owed .warning")) == 0
  expect note_lines(tab) == three_debts()
}

test "an email whose Subject wraps has its date, and its promise has a wait" {
  set_time_limit(2m)
  expect_three_debts(open_thread(toms_request + mayas_promise(with_wrapped_subject)))
}

test "a promise that was saved while its email ran on from Tom's is Maya's" {
  set_time_limit(2m)
  tab = open_saved(toms_request + mayas_promise(with_organization), [
    saved_mark(1, :question, question, "Tom Becker", "01T09:00", (0, 2)),
    saved_mark(2, :promise, upload, "Tom Becker", "01T09:00", (0, 8)),
    saved_mark(3, :promise, promise, "Tom Becker", "01T09:00", (0, 41)),
  ])

  expect tab.count(css(".owed .warning")) == 0
  expect note_lines(tab) == three_debts()
}
