// Maya asks for a refund, Tom makes two promises, and she gathers both behind ">" to chase him.
import test_tabs { BrowserTab }
import ./email_builders { email, maya, quoted, tom }
import ./visits { mark, open_thread }

pub const refund_question = "Can you refund the second charge?"
pub const billing_promise = "I will ask billing today."
const code_promise = "I will send the auth code tomorrow."

pub const first_email = email(maya, tom, 1, "How are you? {refund_question}")

pub const chaser_text =
  "You said:\n\n{quoted("{billing_promise}\n{code_promise}")}\n\nNeither has happened."

pub const chased_thread = first_email
  + email(tom, maya, 3, billing_promise)
  + email(tom, maya, 5, code_promise)
  + email(maya, tom, 8, chaser_text)

pub const january_email =
  email(tom, maya, 28, "Your transfer has begun.").replace("28 Feb", "28 Jan")

// The refund question is Q1, and the promises are P2 and P3.
pub fn open_with_three_marks() -> BrowserTab {
  tab = open_thread(chased_thread)
  mark(tab, 0, refund_question, "Question")
  mark(tab, 1, billing_promise, "Promise")
  mark(tab, 2, code_promise, "Promise")
  tab
}
