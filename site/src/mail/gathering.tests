// Makes up emails that have questions and promises, and a chaser that quotes any of those, in any
// order and at any width. Several are worded much like one another.
import test_tabs { css }
import unicode/wrapping
import ../rules/passage { Passage }
import ../testing/chased_thread {
  billing_promise, chased_thread, chaser_text, open_with_three_marks, refund_question,
}
import ../testing/email_builders { email, gmail_wrote, maya, priya, quoted, tom }
import ../testing/readings { offered, shown_in }
import ../testing/saved_marks { saved_mark }
import ../testing/visits {
  add_mail, correct, details, mark, mark_offered, note_lines, open_saved, open_thread, piece,
}
import ./tracing { read_thread }

table Debt | text: Str {
  why      | "Why?"
  paid     | "Is it paid?"
  first    | "Can you refund the first charge on my card?"
  second   | "Can you refund the second charge on my card?"
  call     | "I will call."
  code     | "I will send you the auth code tomorrow morning."
  form     | "I will send you the signed form tomorrow morning."
  confirm  | "Please confirm the new address."
}

type Number = Int where 0 <= it <= 2
type Width = Int where 12 <= it <= 99

// A heading names the email that the first quoted sentence is from.
type Heading = left_out | exact | other_zone | undated

// `homes` says which email each debt is in. With `has_filler`, a statement follows each.
data Chase {
  homes: [Number; 8],
  has_filler: Bool,
  gathered: List<Debt>,
  heading: Heading,
  runs_on: Bool,
  width: Width,
}

fn day(number: Int) -> Int { 1 + 3 * number }

fn Chase.emails(self) -> Text {
  List
    .filled_by(3, number => {
      debts = Debt.all.filter(it => @homes[Int(it)] == number)
      lines =
        debts.map(it => if @has_filler { "{it.text}\nSee note {Int(it)}." } else { "{it.text}" })
      email(tom, maya, day(number), "Hi Maya,\n\n{lines.join("\n")}\n\nRegards,\nTom")
    })
    .join("")
}

fn Chase.chaser(self, sentences: [Text]) -> Text {
  sent = day(@homes[Int(@gathered[0])])
  heading: Text = match @heading {
    :left_out => ""
    :exact => gmail_wrote(tom, sent)
    :other_zone => gmail_wrote(tom, sent).replace("09:00", "04:00")
    :undated => "Tom Becker wrote:"
  }

  paragraphs: List<Text> = if @runs_on { [sentences.join(" ")] } else { sentences }
  rows = paragraphs.flat_map(it => {
    wrapping.at_spaces(it, F64(@width), word => F64(word.size)).map(row => Text(row))
  })

  email(maya, tom, 20, "You said this.\n\n{heading}\n{quoted(rows.join("\n"))}\n\nWe are waiting.")
}

test "each quoted question or promise is a copy of its own original, and isn't offered" (
  it: Chase,
) {
  set_time_limit(2m)
  if it.gathered.is_empty() { return }

  sentences = Set.of(it.gathered).keys().map(debt => Text(debt.text))
  paste = it.emails() + it.chaser(sentences)
  expect offered(paste) == offered(it.emails())

  thread = read_thread(paste)
  expect thread.messages.size == 4
  var start = 3
  for sentence in sentences {
    end = start + sentence.words().list().size
    expect thread.text(thread.original_of(Passage { message: 3, start, end })) == sentence
    start = end
  }
}

// Maya's reply is word for word one of Tom's sentences, so it can't be told from a quotation.
test "a reply that's typed among them still shows" (drawn: Chase, typed: Debt) {
  set_time_limit(2m)
  if drawn.gathered.is_empty() or drawn.gathered.has(typed) or typed.text.ends_with("?") { return }

  it = Chase { ..drawn, heading: :exact, has_filler: true }
  home = it.homes[Int(it.gathered[0])]
  if it.homes[Int(typed)] == home { return }

  own = Debt.all.filter(debt => it.homes[Int(debt)] == home)
  sentences = own.map(debt => "{debt.text} See note {Int(debt)}.")
  paste = it.emails() + it.chaser(sentences[..1] + [Text(typed.text)] + sentences[1..])
  expect shown_in(paste, 3).join(" ").contains(typed.text)
}

const elsewhere = email(tom, maya, 3, "The registry has your form, and it is all in order.")

// What's offered in the last email, which quotes `elsewhere` and then `text`.
fn offered_beside(earlier: Str, text: Str) -> List<Text> {
  reply = email(maya, tom, 8, "> The registry has your form, and it is all in order.\n{text}")
  offered(email(tom, maya, 1, earlier) + elsewhere + reply).filter(it => it.starts_with("3"))
}

test "a gathered sentence needs no full stop, bullet or line of its own, and may lose a \">\"" {
  (earlier, text) = each(
    (
      "I will refund the fee\nI will send the code",
      "> I will send the code\n> I will refund the fee",
    ),
    ("To do:\n- I will refund the fee.\n- Is it paid?", "> Is it paid? I will refund the fee."),
    ("Hi Maya, can you send the code?", "> can you send the code?"),
    ("I will refund the second charge.", "> I will refund the\nsecond\n> charge."),
  )

  expect offered_beside(earlier, text) == []
}

test "a sentence that only begins or ends as an earlier one does is the quoter's" {
  (earlier, typed) = each(
    ("I will send\nXK29 today.", "I will send\nXK30 today."),
    ("I will call", "I will call\nyou on Monday."),
    ("Can you refund the second charge?", "Who is going to\nrefund the second charge?"),
  )

  expect offered_beside(earlier, quoted(typed)).size == 1
}

test "words that aren't behind \">\" are their writer's, though they were said before" {
  promise = "I will refund the fee."
  expect offered_beside(promise, promise) == ["3 Maya Okafor: {promise}"]
}

test "a quotation that swaps a word is no gathering, though that's below what looks like a signature" {
  text = "I will call. I will send plan\nB. I will send the order today."
  quotation =
    "{gmail_wrote(tom, 1).replace("09:00", "04:00")}\n{quoted(text.replace("order", "invoice"))}"
  paste = email(tom, maya, 1, text) + email(maya, tom, 3, quotation)
  expect read_thread(paste).messages.size == 3
}

// Maya gathers two of Tom's promises into one quotation.
const refund = "I will refund the second charge this week."
const code = "I will send you the auth code tomorrow morning."

fn chaser(quotation: Str) -> Text {
  email(maya, tom, 8, "You said:\n\n{quotation}\n\nNeither has happened.")
}

const gathered =
  email(tom, maya, 1, refund) + email(tom, maya, 3, code) + chaser(quoted("{refund}\n{code}"))

const two_promises: List<Text> = [
  "As of 1 Mar 2027, after 3 messages: 2 still owed, 0 settled.",
  "Tom Becker owes Maya Okafor",
  "P1 “{refund}”",
  "Promised 1 Feb, message 1; open 28 days.",
  "P2 “{code}”",
  "Promised 3 Feb, message 2; open 26 days.",
]

test "promises that are gathered from two emails count once, and stay their writer's"
    with test_tabs {
  set_time_limit(2m)
  tab = open_thread(gathered)
  expect tab.texts(css(".cues b")) == ["2 sentences"]
  expect tab.texts(css("#message-2 .piece:not(.copy)")) == ["You said:", "Neither has happened."]
  mark_offered(tab, ["p", "p"])
  expect note_lines(tab) == two_promises
}

test "a thread that was saved with one of them marked twice opens with two" with test_tabs {
  set_time_limit(2m)
  tab = open_saved(gathered, [
    saved_mark(1, :promise, refund, "Tom Becker", "01T09:00", (0, 0)),
    saved_mark(2, :promise, code, "Tom Becker", "03T09:00", (1, 0)),
    saved_mark(3, :promise, refund, "Maya Okafor", "08T09:00", (2, 2)),
  ])

  expect tab.count(css(".owed .warning")) == 0 and note_lines(tab) == two_promises
}

test "promises that are quoted in another order count once" {
  paste = email(tom, maya, 1, "{refund}\n{code}")
    + chaser("{gmail_wrote(tom, 1)}\n{quoted("{code}\n{refund}")}")
  expect offered(paste) == ["1 Tom Becker: {refund}", "1 Tom Becker: {code}"]
}

test "so does a short question" {
  (paid, locked) = ("Is it paid?", "Is the domain still locked?")
  paste = email(maya, tom, 1, "{paid}\n{locked}")
    + email(tom, maya, 3, "{quoted("{locked}\n{paid}")}\n\nYes to both.")
  expect offered(paste) == ["1 Maya Okafor: {paid}", "1 Maya Okafor: {locked}"]
}

test "questions that are gathered and rewrapped count once" {
  first = "Will our email keep working during the move?"
  second = "Can you refund the second charge on my card?"
  reply = "> {first} Can you refund the\n> second charge on my card?\n\nYes to both."
  paste = email(maya, tom, 1, first) + email(maya, tom, 3, second) + email(tom, maya, 8, reply)
  expect offered(paste) == ["1 Maya Okafor: {first}", "2 Maya Okafor: {second}"]
}

test "a gathered sentence leads to its original, and answers for that" with test_tabs {
  set_time_limit(2m)
  tab = open_thread(chased_thread)
  mark(tab, 0, refund_question, "Question")
  tab.click(piece(3, billing_promise))
  expect tab.has_text(css(".origin"), "Quoted from Tom Becker (3 Feb, message 2).")
  tab.click("Partly answers Q1")
  expect details(tab, "Q1") == [
    "Asked 1 Feb, message 1; open 28 days.",
    "Partly answered by Tom Becker (3 Feb, message 2): “{billing_promise}”",
  ]
}

test "gathered sentences are folded once they're quoted in turn, and still count once"
    with test_tabs {
  set_time_limit(2m)
  tab = open_with_three_marks()
  reply = "Sorry for the delay.\n\n{gmail_wrote(maya, 8)}\n{quoted(chaser_text)}"
  add_mail(tab, email(tom, maya, 10, reply))
  expect tab.texts(css(".piece.cue")) == ["How are you?"]
  for id in [2, 3] {
    expect tab.has_text(css("#item-{id} .source"), "quoted in 2 later messages")
  }

  expect tab.texts(css("#message-4 .fold")) == ["4 quoted lines · repeats P2, P3, still open"]
}

test "a promise in an earlier one's very words is new once its \">\" is taken off" with test_tabs {
  set_time_limit(2m)
  tab = open_thread(chased_thread + email(priya, maya, 10, quoted(billing_promise)))
  expect tab.texts(css(".cues b")) == ["4 sentences"]
  correct(tab, chased_thread + email(priya, maya, 10, billing_promise))
  expect tab.texts(css(".cues b")) == ["5 sentences"]
}
