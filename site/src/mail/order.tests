// Makes up replies that quote with no heading, from clocks that are hours apart.
import test_tabs { css }
import unicode/wrapping
import ../testing/email_builders { email, gmail_wrote, maya, priya, quoted, tom }
import ../testing/readings { offered }
import ../testing/saved_marks { saved_mark }
import ../testing/visits { details, mark, mark_offered, note_lines, open_saved, open_thread }
import ./tracing { read_thread }

type Minutes = Int where 0 <= it <= 1560
type Width = Int where 16 <= it <= 99

// Any two are dated within 26 hours, in whichever order. It quotes all of its parent, or just the
// question.
data Reply { parent: u8, dated: Minutes, trims: Bool, width: Width, place: u8 }

type Replies = List<Reply> where 1 <= it.size <= 5

fn question(number: Int) -> Text { "What became of order {number} at the registry?" }

fn dated(number: Int, minutes: Int, body: Str) -> Text {
  clock = "{((minutes + 1) / 60 % 24).zero_pad(2)}:{((minutes + 1) % 60).zero_pad(2)} +0000"
  email([maya, tom, priya][number % 3], maya, 1 + (minutes + 1) / 1440, body, clock: clock)
}

test "each comes after the email that it quotes, and each question is offered once" (all: Replies) {
  set_time_limit(2m)

  var bodies = List<Text>(), pasted = List<(u8, Text)>()
  for number, it in all {
    var body = "Hello,\n\n{question(number)}"
    if number > 0 {
      parent = Int(it.parent) % number
      rows = wrapping.at_spaces(question(parent), F64(it.width), word => F64(word.size))
      body.add("\n\n{quoted(if it.trims { rows.join("\n") } else { bodies[parent] })}\n\nYes.")
    }

    pasted.push((it.place, dated(number, it.dated, body)))
    bodies.push(body)
  }

  found = offered(pasted.sorted().map(it => it.1).join(""))
  expect found.size == all.size
  places = List.filled_by(
    all.size,
    number => found.find_where(it => it.ends_with(question(number))) else panic("it's offered"),
  )
  for number in 1..all.size {
    expect places[Int(all[number].parent) % number] < places[number]
  }
}

fn senders(paste: Str) -> List<Text> {
  read_thread(paste).messages.map(it => Text(it.sender.cut(' ').0))
}

const asked = "Can you refund the second charge?"

test "the email that has the words may be dated up to 26 hours later, and no more" {
  zone = each("", " +0000")
  reply = email(tom, maya, 1, "> {asked}\n\nYes.", clock: "09:00{zone}")
  expect senders(reply + email(maya, tom, 2, asked, clock: "11:00{zone}")) == ["Maya", "Tom"]
  expect senders(reply + email(maya, tom, 2, asked, clock: "11:01{zone}")) == ["Tom", "Maya"]
}

test "a short sentence is enough, and so is one that's gathered under another email's heading" {
  earlier = email(priya, tom, 1, "Is the domain still locked?")
  (said, quotation) = each(
    ("It is paid.", "> It is paid."),
    ("Hi Tom,\nWe paid.\nAny news?\nMaya", "> Hi Tom,\n> Any news?"),
    (asked, "{gmail_wrote(priya, 1)}\n> Is the domain still locked?\n> {asked}"),
  )

  paste = earlier + email(tom, maya, 3, quotation) + email(maya, tom, 3, said, clock: "14:00")
  expect senders(paste) == ["Priya", "Maya", "Tom"]
}

test "dates still decide if the words are a footer, a short reply, or already in an earlier email" {
  (first, quotation, later) = each(
    ("Hello.", "> Who has it?\n> {notice}", "Any news?\n\nMaya\n{notice}"),
    ("Who has it?", "> Who has it?\n> Not me.", "Not me."),
    ("> {asked}", "> {asked}", asked),
  )

  paste = email(priya, tom, 1, first)
    + email(tom, maya, 5, quotation)
    + email(maya, tom, 5, later, clock: "14:00")
  expect senders(paste) == ["Priya", "Tom", "Maya"]
}

const notice = "Tern Outdoor has moved to the new shop on the quay."

test "an email doesn't come after one that quotes it, though that has its quoted words too" {
  reply = "> {asked}\nI will ask billing today."
  chaser = "{asked}\n\n{gmail_wrote(tom, 1)}\n> I will ask billing today."
  paste = email(tom, maya, 1, reply)
    + email(maya, tom, 1, chaser, clock: "14:00")
    + email(priya, tom, 1, "Hello.", clock: "15:00")
  expect senders(paste) == ["Tom", "Maya", "Priya"]

  // With no heading, either may be quoting the other. That holds back no later email.
  expect senders(paste.replace(gmail_wrote(tom, 1), ""))[2] == "Priya"
}

// Tom quotes Maya's question with no heading, and his clock is behind hers.
const answer = "Yes, it is refunded."

fn exchange(asked_at: Str, answered_at: Str) -> Text {
  email(maya, tom, 1, asked, clock: asked_at)
    + email(tom, maya, 1, "> {asked}\n\n{answer}", clock: answered_at)
}

test "her question comes first and counts once, and his answer settles it" with test_tabs {
  set_time_limit(2m)
  tab = open_thread(each(exchange("16:00", "11:30"), exchange("16:00 +0000", "15:58 +0000")))
  expect tab.texts(css(".cues b")) == ["1 sentence"]
  mark_offered(tab, ["q"])
  expect tab.texts(css("#message-0 .piece.question")) == [asked]
  mark(tab, 1, answer, "Fully answers Q1")
  expect details(tab, "Q1")[0] == "Asked 1 Feb, message 1; answered the same day."
}

test "a thread that was saved with both copies marked opens with one, which Tom owes"
    with test_tabs {
  set_time_limit(2m)
  tab = open_saved(exchange("16:00", "11:30"), [
    saved_mark(1, :question, asked, "Tom Becker", "01T11:30", (0, 0)),
    saved_mark(2, :question, asked, "Maya Okafor", "01T16:00", (1, 0)),
  ])

  expect tab.count(css(".owed .warning")) == 0
    and note_lines(tab) == [
      "As of 1 Mar 2027, after 2 messages: 1 still owed, 0 settled.",
      "Tom Becker owes Maya Okafor",
      "Q1 “{asked}”",
      "Asked 1 Feb, message 1; open 28 days.",
    ]
}

test "an email in which she types it out again stays last, and is offered too" {
  paste = exchange("16:00", each("16:30", "11:30")) + email(maya, tom, 1, asked, clock: "18:00")
  expect offered(paste) == ["1 Maya Okafor: {asked}", "3 Maya Okafor: {asked}"]
}
