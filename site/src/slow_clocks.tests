// Tom quotes Maya's question with no heading, and his clock is behind hers.
import test_tabs { css }
import ./testing/email_builders { email, maya, tom }
import ./testing/readings { offered }
import ./testing/saved_marks { saved_mark }
import ./testing/visits { details, mark, mark_offered, note_lines, open_saved, open_thread }

const question = "Can you refund the second charge?"
const answer = "Yes, it is refunded."

fn exchange(asked: Str, answered: Str) -> Text {
  email(maya, tom, 1, question, clock: asked)
    + email(tom, maya, 1, "> {question}\n\n{answer}", clock: answered)
}

test "her question comes first and counts once, and his answer settles it" with test_tabs {
  set_time_limit(2m)
  tab = open_thread(each(exchange("16:00", "11:30"), exchange("16:00 +0000", "15:58 +0000")))
  expect tab.texts(css(".cues b")) == ["1 sentence"]
  mark_offered(tab, ["q"])
  expect tab.texts(css("#message-0 .piece.question")) == [question]
  mark(tab, 1, answer, "Fully answers Q1")
  expect details(tab, "Q1")[0] == "Asked 1 Feb, message 1; answered the same day."
}

test "a thread that was saved with both copies marked opens with one, which Tom owes"
    with test_tabs {
  set_time_limit(2m)
  tab = open_saved(exchange("16:00", "11:30"), [
    saved_mark(1, :question, question, "Tom Becker", "01T11:30", (0, 0)),
    saved_mark(2, :question, question, "Maya Okafor", "01T16:00", (1, 0)),
  ])

  expect tab.count(css(".owed .warning")) == 0
    and note_lines(tab) == [
      "As of 1 Mar 2027, after 2 messages: 1 still owed, 0 settled.",
      "Tom Becker owes Maya Okafor",
      "Q1 “{question}”",
      "Asked 1 Feb, message 1; open 28 days.",
    ]
}

test "an email in which she types it out again stays last, and is offered too" {
  paste = exchange("16:00", each("16:30", "11:30")) + email(maya, tom, 1, question, clock: "18:00")
  expect offered(paste) == ["1 Maya Okafor: {question}", "3 Maya Okafor: {question}"]
}
