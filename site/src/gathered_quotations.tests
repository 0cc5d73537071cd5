// Someone who's chasing answers gathers sentences into one quotation.
import test_tabs { css }
import ./testing/email_builders { email, gmail_wrote, maya, quoted, tom }
import ./testing/readings { offered }
import ./testing/saved_marks { saved_mark }
import ./testing/visits { mark_offered, note_lines, open_saved, open_thread }

const refund = "I will refund the second charge this week."
const code = "I will send you the auth code tomorrow morning."

fn chaser(quotation: Str) -> Text {
  email(maya, tom, 8, "You said:\n\n{quotation}\n\nNeither has happened.")
}

const gathered =
  email(tom, maya, 1, refund) + email(tom, maya, 3, code) + chaser(quoted("{refund}\n{code}"))

const two_promises: List<Text> = [
  "As of 1 Mar 2027, after 3 messages: 2 still owed, 0 settled.",
  "Tom Becker owes Maya Okafor",
  "P1 “{refund}”",
  "Promised 1 Feb, message 1; open 28 days.",
  "P2 “{code}”",
  "Promised 3 Feb, message 2; open 26 days.",
]

test "promises that are gathered from two emails count once, and stay their writer's"
    with test_tabs {
  set_time_limit(2m)
  tab = open_thread(gathered)
  expect tab.texts(css(".cues b")) == ["2 sentences"]
  expect tab.texts(css("#message-2 .piece:not(.copy)")) == ["You said:", "Neither has happened."]
  mark_offered(tab, ["p", "p"])
  expect note_lines(tab) == two_promises
}

test "a thread that was saved with one of them marked twice opens with two" with test_tabs {
  set_time_limit(2m)
  tab = open_saved(gathered, [
    saved_mark(1, :promise, refund, "Tom Becker", "01T09:00", (0, 0)),
    saved_mark(2, :promise, code, "Tom Becker", "03T09:00", (1, 0)),
    saved_mark(3, :promise, refund, "Maya Okafor", "08T09:00", (2, 2)),
  ])

  expect tab.count(css(".owed .warning")) == 0 and note_lines(tab) == two_promises
}

test "promises that are quoted in another order count once" {
  paste = email(tom, maya, 1, "{refund}\n{code}")
    + chaser("{gmail_wrote(tom, 1)}\n{quoted("{code}\n{refund}")}")
  expect offered(paste) == ["1 Tom Becker: {refund}", "1 Tom Becker: {code}"]
}

test "so does a short question" {
  (paid, locked) = ("Is it paid?", "Is the domain still locked?")
  paste = email(maya, tom, 1, "{paid}\n{locked}")
    + email(tom, maya, 3, "{quoted("{locked}\n{paid}")}\n\nYes to both.")
  expect offered(paste) == ["1 Maya Okafor: {paid}", "1 Maya Okafor: {locked}"]
}

test "questions that are gathered and rewrapped count once" {
  first = "Will our email keep working during the move?"
  second = "Can you refund the second charge on my card?"
  reply = "> {first} Can you refund the\n> second charge on my card?\n\nYes to both."
  paste = email(maya, tom, 1, first) + email(maya, tom, 3, second) + email(tom, maya, 8, reply)
  expect offered(paste) == ["1 Maya Okafor: {first}", "2 Maya Okafor: {second}"]
}
