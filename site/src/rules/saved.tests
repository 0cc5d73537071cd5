import json
import test_tabs { css }
import ../mail/tracing { read_thread }
import ../testing/email_builders { footer, original_message, warning, zoned_email }
import ../testing/refund_thread {
  linked_signature, mayas_question, signed_question, toms_promise, two_zones, typed_promise,
}
import ../testing/saved_marks { are_in_own_emails, saved_anchor, saved_item, saved_mark }
import ../testing/visits { mark, open_saved }
import ./anchor { anchor_at }
import ./correction { Correction }
import ./losses { count_left_out }
import ./marking
import ./placing { restore }
import ./saving { save_items }
import ./waiting { Wait }

const earlier = zoned_email("Tom", "Maya", 1, "Yes.")
const asked = zoned_email("Maya", "Tom", 3, "Hi. Is it locked?")
const answered = zoned_email("Tom", "Maya", 5, "Yes.")

fn marks() -> List<SavedItem> {
  emails = read_thread(asked + answered)
  var marked = Ledger()
  id = marking.mark(edit marked, emails, :question, Passage { message: 0, start: 1, end: 4 })
  marking.link(edit marked, emails, id, Passage { message: 1, start: 0, end: 1 }, :fully)
  expect restore(emails, save_items(emails, marked)) == marked
  save_items(emails, marked)
}

test "marks stay on their words when older mail is added" {
  emails = read_thread(asked + answered + earlier)
  expect are_in_own_emails(marks(), emails)
  found = restore(emails, marks()).in_order()[0]
  expect found.passage == Passage { message: 1, start: 1, end: 4 }
  expect found.answers.map(it => it.passage.message) == [2]
}

test "a link whose message has gone doesn't move to the same word elsewhere" {
  later = zoned_email("Tom", "Maya", 9, "Yes.")
  was = asked + answered + later
  change = Correction(read_thread(was), was, asked + later)
  expect marks()[0].answers[0].anchor.find_in(change.after, :its_email) is none

  shown = restore(change.after, change.carry(marks()))
  expect shown.is_open(1) and count_left_out(change.after, marks(), shown) == 1
  expect change.count_lost(marks()) == 1
}

test "a name that wasn't chosen by hand follows the thread" {
  fuller = "From: Tom Becker <tom@a.example>\nDate: 9 Feb 2027 09:00\n\nHello."
  emails = read_thread(asked + answered + fuller)
  expect are_in_own_emails(marks(), emails)
  found = restore(emails, marks()).in_order()[0]
  expect found.terms.owed_by == "Tom Becker" and not found.is_open()
}

test "a mark stays in its own message, though its writer said the same earlier that day" {
  date = each("3 Feb 2027", "3 Feb 2027 09:00")
  paste = ["It is paid.", "It is unlocked."]
    .map(text => "From: Tom\nDate: {date}\nSubject: Help\n\nYes. {text}\n\n")
    .join("")
  marked = anchor_at(read_thread(paste), Passage { message: 1, start: 0, end: 1 })
  emails = read_thread(paste + zoned_email("Maya", "Tom", 1, "Is it paid? Is it locked?"))
  expect marked.find_in(emails, :its_email).map(it => emails.text(Passage { ..it, end: 4 }))
    == "Yes. It is unlocked."
}

// The anchors below are those that the first version saved, when it misread these pastes.
test "a question that was saved twice becomes one, with the links and remarks of both" {
  question = "Can you refund the second charge?"
  answer = saved_anchor("I will ask billing today.", "Maya Okafor", "01T10:12", (0, 6))
  var items: List<SavedItem> = [
    saved_item(1, :question, saved_anchor(question, "Maya Okafor", "01T10:12", (0, 0)), []),
    saved_item(3, :question, saved_anchor(question, "Maya Okafor", "01T10:12", (0, 11)), [answer]),
  ]

  items[1].remark = "Urgent"
  emails = read_thread(toms_promise + mayas_question)
  expect are_in_own_emails(items, emails)
  found = restore(emails, items).in_order()
  expect found.map(it => "{it.tag()} {it.terms.remark}") == ["Q1 Urgent"]
  expect found[0].answers.map(it => it.passage) == [Passage { message: 1, start: 10, end: 15 }]
}

test "a link that was saved under the wrong name follows its words" {
  question = saved_anchor("Why is the transfer being held?", "Tom Becker", "02T15:30", (1, 0))
  answer = saved_anchor("The code had expired.", "Tom Becker", "02T15:30", (1, 12))
  (emails, item) = (read_thread(two_zones), saved_item(1, :question, question, [answer]))
  expect are_in_own_emails([item], emails)
  found = restore(emails, [item]).in_order()
  expect found[0].answers.map(it => it.passage) == [Passage { message: 1, start: 10, end: 14 }]
}

test "a saved mark follows its words into a message that has been told apart since" {
  trail = [
    ("Priya", "14:37", "Can you send the ID?\n{footer} Ref 2"),
    ("Tom", "11:20", "It is X7."),
    ("Priya", "09:12", "What is the code?\n{footer} Ref 1"),
  ].map(((name, clock, text)) => "From: {name}\nSent: 3 Feb 2027 {clock}\n\n{text}\n")

  emails = read_thread(zoned_email("Tom", "Priya", 4, "Ok.\n{trail.join("")}"))
  item = saved_item(1, :question, saved_anchor("What is the code?", "Tom", "03T11:20", (0, 3)), [])
  found = restore(emails, [item]).in_order()
  expect found.map(it => it.passage) == [Passage { message: 0, start: 0, end: 4 }]
}

test "a mark on a typed reply doesn't settle for the same word in the original" {
  reply = zoned_email("Tom", "Maya", 3, original_message("Maya", 1, "Yes. Is it paid?\nYes."))
  (start, message) = each((0, 0), (4, 1))
  marked = anchor_at(read_thread(reply), Passage { message: 0, start, end: start + 1 })
  emails = read_thread(reply + zoned_email("Maya", "Tom", 1, "Yes. Is it paid?"))
  expect marked.find_in(emails, :its_email) == Passage { message, start, end: start + 1 }
}

test "a mark that was saved with a link's address among its words is still found" {
  text = "Is this<https://a.example/7> the bill <https://a.example/8>?"
  old_keys: List<Text> = [
    "Is", "this<https://", "a.example/", "7>", "the", "bill", "<https://", "a.example/", "8>?",
  ]
  marked = Anchor { ..saved_anchor("", "Maya", "01T09:00", (0, 1)), keys: old_keys }
  emails = read_thread(zoned_email("Maya", "Tom", 1, "Hi. {text} Bye."))
  expect marked.find_in(emails, :its_email).map(it => emails.text(it)) == text
}

test "a saved wait on nothing, or in a circle, is left out" {
  emails = read_thread(asked + answered)
  var items: List<SavedItem> = [
    saved_item(1, :question, anchor_at(emails, Passage { message: 0, start: 1, end: 4 }), []),
    saved_item(2, :question, anchor_at(emails, Passage { message: 1, start: 0, end: 1 }), []),
  ]

  items[0].waits_on = [2, 9]
  items[1].waits_on = [1]
  shown = restore(emails, items)
  expect shown.waits.all.keys() == [Wait { id: 1, other: 2 }]
  expect count_left_out(emails, items, shown) == 2
}

test "a mark that was saved before there were reminders and waits has none" {
  stored = """
    \{"title":"Transfer","paste":"","created":"2027-02-04T09:00:00Z","dismissed":[],"items":
    [\{"id":1,"kind":"question","owed_by":null,"owed_to":null,"due":null,"remark":"","answers":[],
    "anchor":\{"keys":["Is","it","locked?"],"sender":"Maya","sent":null,"message":0,"start":1}}]}
    """

  emails = read_thread(asked)
  var marked = Ledger()
  _ = marking.mark(edit marked, emails, :question, Passage { message: 0, start: 1, end: 4 })
  expect restore(emails, json.decode<SavedThread>(stored).items) == marked
}

test "saved marks and links that can't be placed any more aren't dropped without a word"
    with test_tabs {
  set_time_limit(2m)
  (question, promise) = ("Can you refund the second charge?", "I will ask billing today.")

  // The answer came after the question only while the copy was read as another email.
  var item = saved_mark(1, :question, question, "Maya Okafor", "01T09:12", (0, 9))
  answer = saved_anchor("We were billed twice", "Maya Okafor", "01T10:12", (1, 2))
  item.answers.push(SavedAnswer { anchor: answer, extent: :fully })
  same_words = saved_mark(2, :promise, question, "Maya Okafor", "01T10:12", (1, 9))

  tab = open_saved(signed_question + typed_promise("10:12", linked_signature), [item, same_words])
  expect tab.has_text(css(".owed .warning"), "2 saved marks or links couldn't be placed")
  expect tab.texts(css(".debt .tag")) == ["Q1"]
  mark(tab, 1, promise, "Promise")
  expect tab.count(css(".owed .warning")) == 0
}
