// What the page shows when Tom's copy of Maya's email isn't quite what she sent.
import test_tabs { BrowserTab, css }
import ./rules/saved { SavedAnswer }
import ./testing/email_builders { in_either_order, warning }
import ./testing/refund_thread {
  billed_twice, linked_signature, refund_note, signed_question, toms_reply, toms_reply_above_copy,
  typed_promise,
}
import ./testing/saved_marks { saved_anchor, saved_mark }
import ./testing/visits { mark, note_lines, open_saved, open_thread }

with test_tabs

const question = "Can you refund the second charge?"
const promise = "I will ask billing today."

fn expect_two_debts(tab: BrowserTab) {
  expect tab.texts(css("article small")) == ["1 Feb 2027, 09:12 · #1", "3 Feb 2027, 10:40 · #2"]
  expect tab.texts(css(".cues b")) == ["2 sentences"]
  mark(tab, 0, question, "Question")
  mark(tab, 1, promise, "Promise")
  expect note_lines(tab) == refund_note
}

test "a copy in which a link is spelled out isn't another email" {
  set_time_limit(2m)
  reply = typed_promise(each("10:12", "9:13"), linked_signature)
  expect_two_debts(open_thread(in_either_order(signed_question, reply)))
}

test "a copy that has a promise where the signature was isn't another email" {
  set_time_limit(2m)
  expect_two_debts(
    open_thread(in_either_order(signed_question, typed_promise(each("10:12", "9:13"), "")))
  )
}

test "a copy that has gained a warning and lost its signature isn't another email" {
  set_time_limit(2m)
  reply = toms_reply_above_copy(promise, each("10:12", "9:13"), "{warning}\n\n{billed_twice}")
  tab = open_thread(in_either_order(signed_question, reply))
  expect tab.has_text(css("#message-1"), "CAUTION")
    and not tab.has_text(css("#message-0"), "CAUTION")
  expect_two_debts(tab)
}

test "a copy that has a mark for what was cut isn't another email" {
  set_time_limit(2m)
  heading = "On Mon, 1 Feb 2027 at {each("10:12", "9:13")}, Maya Okafor <maya@tern.example> wrote:"
  reply = toms_reply("{heading}\n> {each("[...]", "[snip]")}\n> {question}\n\n{promise}")
  expect_two_debts(open_thread(in_either_order(signed_question, reply)))
}

test "another question between the same greeting and signature is another email" {
  set_time_limit(2m)
  other = "Is the domain still locked?"
  reply =
    toms_reply_above_copy(promise, "10:12", "{warning}\n\nHi Tom,\n\n{other}\n{linked_signature}")
  tab = open_thread(in_either_order(signed_question, reply))
  expect tab.texts(css("article small"))
    == ["1 Feb 2027, 09:12 · #1", "1 Feb 2027, 10:12 · #2", "3 Feb 2027, 10:40 · #3"]
  mark(tab, 0, question, "Question")
  mark(tab, 1, other, "Question")
  expect note_lines(tab)[1..] == [
    "Tom Becker owes Maya Okafor",
    "Q1 “{question}”",
    "Asked 1 Feb, message 1; open 28 days.",
    "Q2 “{other}”",
    "Asked 1 Feb, message 2; open 28 days.",
  ]
}

test "a thread that was saved with the copy as another email opens with two debts" {
  set_time_limit(2m)
  tab = open_saved(in_either_order(signed_question, typed_promise("10:12", linked_signature)), [
    saved_mark(1, :question, question, "Maya Okafor", "01T09:12", (0, 9)),
    saved_mark(2, :question, question, "Maya Okafor", "01T10:12", (1, 9)),
    saved_mark(3, :promise, promise, "Maya Okafor", "01T10:12", (1, 15)),
  ])

  expect tab.count(css(".owed .warning")) == 0
  expect note_lines(tab) == refund_note.map(line => line.replace("P2", "P3"))
}

test "saved marks and links that can't be placed any more aren't dropped without a word" {
  set_time_limit(2m)

  // The answer came after the question only while the copy was read as another email.
  var asked = saved_mark(1, :question, question, "Maya Okafor", "01T09:12", (0, 9))
  answer = saved_anchor("We were billed twice", "Maya Okafor", "01T10:12", (1, 2))
  asked.answers.push(SavedAnswer { anchor: answer, extent: :fully })
  same_words = saved_mark(2, :promise, question, "Maya Okafor", "01T10:12", (1, 9))

  tab = open_saved(signed_question + typed_promise("10:12", linked_signature), [asked, same_words])
  expect tab.has_text(css(".owed .warning"), "2 saved marks or links couldn't be placed")
  expect tab.texts(css(".debt .tag")) == ["Q1"]
  mark(tab, 1, promise, "Promise")
  expect tab.count(css(".owed .warning")) == 0
}
