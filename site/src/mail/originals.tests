// One message or two: whether a quotation that shows another time is a copy of an email.
// trimming.tests and lookalikes.tests make up more such pastes.
import test_tabs { BrowserTab, css }
import ../rules/passage { Passage }
import ../testing/auth_code_thread {
  code_promise, code_question, expect_three_debts, mayas_reply, safe_link, three_debts, toms_link,
  toms_list, toms_request, upload_promise,
}
import ../testing/email_builders { in_either_order, warning }
import ../testing/readings { count_messages, note_of, said_in, shown_in }
import ../testing/refund_thread {
  billed_twice, linked_signature, refund_note, signed_question, toms_reply, toms_reply_above_copy,
  typed_promise,
}
import ../testing/saved_marks { saved_mark }
import ../testing/visits { mark, note_lines, open_saved, open_thread, piece }
import ./tracing { read_thread }

test "a reformatted quotation from another zone is no second email, and its changed line shows" {
  (original, quoted) = each(
    (toms_link, safe_link),
    ("José", "JosÃ©"),
    ("the portal 🙂", "the portal :)"),
    ("folder XK29", "folder [redacted]"),
  )

  paste = in_either_order(toms_request.replace(toms_link, original), mayas_reply(quoted))
  expect note_of(paste) == three_debts(link: original)
  expect shown_in(paste, 1).has("I will upload the form to {quoted} by Friday.")
}

test "nor is one whose signature has a rewritten link" {
  rewritten = "https://safe.tern.example/?u=77"
  paste = in_either_order(
    toms_request.replace("\nTom\n", "\nTom\nhttps://hostwell.example/help\n"),
    mayas_reply(toms_link).replace("\nTom\n", "\nTom\n{rewritten}\n"),
  )

  expect note_of(paste) == three_debts()
  expect shown_in(paste, 1).any(it => it.contains(rewritten))
}

test "another word beside a rewritten link still makes another email" {
  reply = mayas_reply(safe_link).replace("by Friday", "by Monday")
  expect count_messages(in_either_order(toms_request, reply)) == 3
}

test "of two emails that differ only in a link, a quotation is of the one that has its link" {
  link = "https://portal.example/forms2"
  again = toms_request.replace("09:00", "10:00").replace(toms_link, link)
  reply = mayas_reply(link).replace("4:00", each("4:00", "9:00"))
  thread = read_thread(in_either_order(toms_request + again, reply))
  expect thread.messages.size == 3
  expect thread.original_of(Passage { message: 2, start: 6, end: 12 })
    == Passage { message: 1, start: 2, end: 8 }
}

test "of two quotations that fit one email, its copy is the one that wasn't changed" {
  exact = mayas_reply(toms_link).replace("4:00", "8:00")
  other = mayas_reply(safe_link).replace("4:00", each("7:00", "9:00")).replace("11:00", "12:30")
  thread = read_thread(toms_request + in_either_order(exact, other))
  expect thread.messages.count(it => it.sender == "Tom Becker") == 2
  expect thread.messages.count(it => it.words.any(word => word.key == "?u=9d41")) == 1
  expect thread.messages.any(
    it => it.sender == "Tom Becker" and it.words.any(word => word.key == "?u=9d41")
  )
}

test "emails that are each pasted in their own right stay two, though only a link differs" {
  (first, second) = each(("Date:", "Date:"), ("Date:", "Sent:"), ("Sent:", "Sent:"))
  clock = each("09:00", "09:02", "10:00")
  again =
    toms_request.replace("09:00", clock).replace(toms_link, safe_link).replace("Date:", second)
  expect count_messages(in_either_order(toms_request.replace("Date:", first), again)) == 2
}

test "a reformatted quotation is a copy though its clock is ahead of its quoter's own Date line" {
  reply = mayas_reply(safe_link).replace("Wed, 3 Feb", "Mon, 1 Feb").replace("4:00 AM", "2:00 PM")
  said = said_in(in_either_order(toms_request, reply))
  expect said.size == 2 and said[1] == "Maya Okafor: My answer is below. I will send it tonight."
}

test "a reformatted quotation is a copy of an email that was pasted with no heading" {
  headless = toms_request.cut_text("\n\n").1 else panic("it has a heading")
  reply = mayas_reply(safe_link).replace("I will send it tonight.\n", "")
  said = said_in(headless + reply)
  expect said.size == 2 and said[1] == "Maya Okafor: My answer is below."
}

test "a lost email counts once, whichever of its quotations from two zones was reformatted" {
  (plain, changed) =
    each((toms_link, safe_link), ("José", "Jose"), ("folder XK29", "folder [redacted]"))
  (first, second) = each((plain, changed), (changed, plain))
  mayas = mayas_reply(first).replace("I will send it tonight.\n", "")
  jos = mayas
    .replace(first, second)
    .replace("4:00", "10:00")
    .replace("From: Maya Okafor <maya@", "From: Jo <jo@")
  said = said_in(in_either_order(mayas, jos.replace("11:00", "12:00")))
  expect said[1..] == ["Maya Okafor: My answer is below.", "Jo: My answer is below."]
}

test "a statement that's reformatted and also trimmed is the quoter's, but makes no second email" {
  trimmed = each(
    "I will upload to {safe_link} by Friday.",
    "I will upload the form to {safe_link}.",
    "I will upload the form to {safe_link} [...]",
  )

  reply =
    mayas_reply(toms_link).replace("I will upload the form to {toms_link} by Friday.", trimmed)
  expect count_messages(in_either_order(toms_request, reply)) == 2
}

test "what only looks like reformatting still makes another email" {
  (original, quoted) = each(
    ("Can you send the code?", "Can you send the code again?"),
    ("Can you ask José?", "Can you ask JosÃ© again?"),
    ("Can you send form (7) to José?", "Can you send form (8) to JosÃ©?"),
    ("Can you open a.example now?", "Can you open b.example now?"),
    ("Can you use code X7 today?", "Can you use code [redacted] tomorrow?"),
    ("Can you send the code?", "**********\nIs the domain locked?"),
    ("Can you send the code?", "[redacted]\nIs the domain locked?"),
    ("Can you send the code?", "[removed]\nI will unlock the domain."),
  )

  paste = toms_list(original, quoted, form: :outlook).replace("9:00 AM", "4:00 AM")
  expect count_messages(paste) == 3
}

test "a sentence that's all blanked is no swap" {
  blank = each("[redacted]", "[removed]", "**** ****")
  paste = toms_list(
    "Can you send the code?\nMy PIN is 1234.",
    "Can you send the code?\n{blank}",
    form: :outlook,
  )
  expect count_messages(paste.replace("9:00 AM", "4:00 AM")) == 2
}

test "a reformatted quotation goes with its email, and not with a chaser that repeats its question" {
  chaser = toms_request
    .replace("09:00", "10:00")
    .replace("I will upload the form to {toms_link} by Friday.\n", "")
  reply = mayas_reply(safe_link).replace("4:00", each("4:00", "10:00"))
  expect said_in(in_either_order(toms_request + chaser, reply))[2..]
    == ["Maya Okafor: My answer is below. I will send it tonight."]
}

// What the page shows of Tom's request, and Maya's reply from another zone.
const rewritten_upload = upload_promise.replace(toms_link, safe_link)

test "a quotation from another zone whose link was rewritten leaves each debt its writer's"
    with test_tabs {
  set_time_limit(2m)
  tab = open_thread(toms_request + mayas_reply(safe_link))
  expect tab.is_visible(piece(1, rewritten_upload))
  expect_three_debts(tab)
}

test "a thread that was saved with that quotation as another email opens with three debts"
    with test_tabs {
  set_time_limit(2m)
  tab = open_saved(toms_request + mayas_reply(safe_link), [
    saved_mark(1, :question, code_question, "Tom Becker", "01T04:00", (0, 2)),
    saved_mark(2, :promise, rewritten_upload, "Tom Becker", "01T04:00", (0, 13)),
    saved_mark(3, :promise, code_promise, "Tom Becker", "01T04:00", (0, 8)),
    saved_mark(4, :question, code_question, "Tom Becker", "01T09:00", (1, 2)),
    saved_mark(5, :promise, upload_promise, "Tom Becker", "01T09:00", (1, 8)),
  ])

  expect tab.count(css(".owed .warning")) == 0
  expect note_lines(tab) == three_debts()
}

// What it shows when Tom's copy of Maya's email isn't quite what she sent.
const question = "Can you refund the second charge?"
const promise = "I will ask billing today."

fn expect_two_debts(tab: BrowserTab) {
  expect tab.texts(css("article small")) == ["1 Feb 2027, 09:12 · #1", "3 Feb 2027, 10:40 · #2"]
  expect tab.texts(css(".cues b")) == ["2 sentences"]
  mark(tab, 0, question, "Question")
  mark(tab, 1, promise, "Promise")
  expect note_lines(tab) == refund_note
}

test "a copy in which a link is spelled out isn't another email" with test_tabs {
  set_time_limit(2m)
  reply = typed_promise(each("10:12", "9:13"), linked_signature)
  expect_two_debts(open_thread(in_either_order(signed_question, reply)))
}

test "a copy that has a promise where the signature was isn't another email" with test_tabs {
  set_time_limit(2m)
  expect_two_debts(
    open_thread(in_either_order(signed_question, typed_promise(each("10:12", "9:13"), "")))
  )
}

test "a copy that has gained a warning and lost its signature isn't another email" with test_tabs {
  set_time_limit(2m)
  reply = toms_reply_above_copy(promise, each("10:12", "9:13"), "{warning}\n\n{billed_twice}")
  tab = open_thread(in_either_order(signed_question, reply))
  expect tab.has_text(css("#message-1"), "CAUTION")
    and not tab.has_text(css("#message-0"), "CAUTION")
  expect_two_debts(tab)
}

test "a copy that has a mark for what was cut isn't another email" with test_tabs {
  set_time_limit(2m)
  heading = "On Mon, 1 Feb 2027 at {each("10:12", "9:13")}, Maya Okafor <maya@tern.example> wrote:"
  reply = toms_reply("{heading}\n> {each("[...]", "[snip]")}\n> {question}\n\n{promise}")
  expect_two_debts(open_thread(in_either_order(signed_question, reply)))
}

test "another question between the same greeting and signature is another email" with test_tabs {
  set_time_limit(2m)
  other = "Is the domain still locked?"
  reply =
    toms_reply_above_copy(promise, "10:12", "{warning}\n\nHi Tom,\n\n{other}\n{linked_signature}")
  tab = open_thread(in_either_order(signed_question, reply))
  expect tab.texts(css("article small"))
    == ["1 Feb 2027, 09:12 · #1", "1 Feb 2027, 10:12 · #2", "3 Feb 2027, 10:40 · #3"]
  mark(tab, 0, question, "Question")
  mark(tab, 1, other, "Question")
  expect note_lines(tab)[1..] == [
    "Tom Becker owes Maya Okafor",
    "Q1 “{question}”",
    "Asked 1 Feb, message 1; open 28 days.",
    "Q2 “{other}”",
    "Asked 1 Feb, message 2; open 28 days.",
  ]
}

test "a thread that was saved with the copy as another email opens with two debts" with test_tabs {
  set_time_limit(2m)
  tab = open_saved(in_either_order(signed_question, typed_promise("10:12", linked_signature)), [
    saved_mark(1, :question, question, "Maya Okafor", "01T09:12", (0, 9)),
    saved_mark(2, :question, question, "Maya Okafor", "01T10:12", (1, 9)),
    saved_mark(3, :promise, promise, "Maya Okafor", "01T10:12", (1, 15)),
  ])

  expect tab.count(css(".owed .warning")) == 0
  expect note_lines(tab) == refund_note.map(line => line.replace("P2", "P3"))
}
