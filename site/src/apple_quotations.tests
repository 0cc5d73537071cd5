// Tom answered below Maya's question, and her Apple Mail quotes all of that.
import test_tabs { css }
import ./testing/email_builders { email, gmail_wrote, maya, tom }
import ./testing/saved_marks { saved_mark }
import ./testing/visits { mark_offered, note_lines, open_saved, open_thread }

with test_tabs

const question = "Can you refund the second charge?"
const promise = "I will refund it on Friday."
const toms_heading = "> {gmail_wrote(maya, 1)}\n"

const chaser = email(maya, tom, 8, """
  It has not arrived.

  > On 3 Feb 2027, at 09:00, {tom} wrote:
  >
  {toms_heading}>> {question}
  >
  > {promise}
  """)

const toms_debts: List<Text> = [
  "As of 1 Mar 2027, after 3 messages: 2 still owed, 0 settled.",
  "Tom Becker owes Maya Okafor",
  "Q1 “{question}”",
  "Asked 1 Feb, message 1; open 28 days.",
  "P2 “{promise}”",
  "Promised 3 Feb, message 2; open 26 days.",
]

test "Tom's message is recovered, and he owes both the answer and his promise" {
  set_time_limit(2m)
  first = email(maya, tom, 1, question)
  tab = open_thread(each(chaser, first + chaser, first + chaser.replace(toms_heading, "")))
  expect tab.texts(css(".cues b")) == ["2 sentences"]
  mark_offered(tab, ["q", "p"])
  expect note_lines(tab) == toms_debts
}

test "his promise is his in a thread that was saved while it was taken for Maya's" {
  set_time_limit(2m)
  tab = open_saved(chaser, [
    saved_mark(1, :question, question, "Maya Okafor", "01T09:00", (0, 0)),
    saved_mark(2, :promise, promise, "Maya Okafor", "08T09:00", (1, 10)),
  ])

  expect tab.count(css(".owed .warning")) == 0 and note_lines(tab) == toms_debts
}
