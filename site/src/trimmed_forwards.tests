// Maya's email wasn't pasted. Tom quotes all three of her questions, and then forwards just one.
import test_tabs { css }
import ./testing/email_builders { email, gmail_wrote, maya, priya, quoted, tom }
import ./testing/readings { note_of, offered }
import ./testing/saved_marks { saved_mark }
import ./testing/visits { add_mail, mark_offered, note_lines, open_saved, open_thread }

const locked = "Is the domain still locked?"
const refund = "Can you refund the second charge?"
const working = "Will our email keep working?"

fn quoting(questions: [Str]) -> Text { "{gmail_wrote(maya, 1)}\n{quoted(questions.join("\n"))}" }

const reply =
  email(tom, maya, 3, "I am looking into these.\n\n{quoting([locked, refund, working])}")

const rule = "---------- Forwarded message ---------\n"
const forward = email(tom, priya, 4, "One for you.\n\n{rule}{email(maya, tom, 1, locked)}")
const asked = "Asked 1 Feb, message 1; open 28 days."

const three_questions: List<Text> = [
  "As of 1 Mar 2027, after 3 messages: 3 still owed, 0 settled.",
  "Tom Becker owes Maya Okafor",
  "Q1 “{locked}”",
  asked,
  "Q2 “{refund}”",
  asked,
  "Q3 “{working}”",
  asked,
]

test "marked questions stay Maya's when a forward of one of them is added" with test_tabs {
  set_time_limit(2m)
  tab = open_thread(reply)
  mark_offered(tab, ["q", "q", "q"])
  add_mail(tab, forward)
  expect tab.count(css("dialog")) == 0 and note_lines(tab) == three_questions
}

test "they're hers again in a thread that was saved while two were taken for Tom's" with test_tabs {
  set_time_limit(2m)
  tab = open_saved(reply + forward, [
    saved_mark(1, :question, locked, "Maya Okafor", "01T09:00", (0, 0)),
    saved_mark(2, :question, refund, "Tom Becker", "03T09:00", (1, 10)),
    saved_mark(3, :question, working, "Tom Becker", "03T09:00", (1, 16)),
  ])

  expect tab.count(css(".owed .warning")) == 0 and note_lines(tab) == three_questions
}

test "they're hers in either order, and if the trimmed copy is Outlook's" {
  trimmed = each(forward, forward.replace(rule, "").replace("Date: 1 Feb", "Sent: 1 Feb"))
  expect note_of(each(reply + trimmed, trimmed + reply)) == three_questions
}

test "a promise that's typed among them with no \">\" is Tom's" {
  promise = "I will ask billing today."
  typed = reply.replace(refund, "{refund}\n{promise}")
  expect note_of(each(typed + forward, forward + typed))[1..]
    == three_questions[1..] + ["P4 “{promise}”", "Promised 3 Feb, message 2; open 26 days."]
}

test "two quotations that only overlap give all three" {
  toms = reply.replace("\n> {working}", "")
  priyas = email(priya, maya, 4, quoting([refund, working]))
  expect offered(each(toms + priyas, priyas + toms))
    == [locked, refund, working].map(it => "1 Maya Okafor: {it}")
}
