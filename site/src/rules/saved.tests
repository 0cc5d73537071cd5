import ../mail/pastes { mail }
import ../mail/tracing { read_thread }
import ./passage { Passage }

const earlier = mail("Tom", "Maya", 1, "Yes.")
const asked = mail("Maya", "Tom", 3, "Hi. Is it locked?")
const answered = mail("Tom", "Maya", 5, "Yes.")

fn marks() -> List<SavedItem> {
  emails = read_thread(asked + answered)
  var marked = Ledger()
  id = marking.mark(edit marked, emails, :question, Passage { message: 0, start: 1, end: 4 })
  marking.link(edit marked, emails, id, Passage { message: 1, start: 0, end: 1 }, :fully)
  expect restore(emails, save_items(emails, marked)) == marked
  save_items(emails, marked)
}

test "marks stay on their words when older mail is added" {
  found = restore(read_thread(asked + answered + earlier), marks()).in_order()[0]
  expect found.passage == Passage { message: 1, start: 1, end: 4 }
  expect found.answers.map(it => it.passage.message) == [2]
}

test "a link whose message has gone doesn't move to the same word elsewhere" {
  emails = read_thread(asked + mail("Tom", "Maya", 9, "Yes."))
  expect restore(emails, marks()).is_open(1) and count_lost(emails, marks()) == 1
}

test "a name that wasn't chosen by hand follows the thread" {
  fuller = "From: Tom Becker <tom@a.example>\nDate: 9 Feb 2027 09:00\n\nHello."
  found = restore(read_thread(asked + answered + fuller), marks()).in_order()[0]
  expect found.terms.owed_by == "Tom Becker" and not found.is_open()
}
