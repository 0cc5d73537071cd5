// Whole pastes, in the shapes that mail programs and people really give them.
import time { Date }
import ../example/example { example_paste }
import ../rules/cues { find_cues }
import ../rules/marking { usual_terms }
import ../rules/message { spell }
import ../testing/email_builders { apple_wrote, maya, original_message, zoned_email }
import ../testing/refund_thread {
  mayas_chaser, mayas_opener, mayas_question, toms_promise, toms_reply_above_copy, two_zones,
}
import ./tracing { read_thread }

fn said(paste: Str) -> List<Text> {
  read_thread(paste).messages
    .map(it => "{it.sender}: {spell(it.words.filter(word => word.origin is none))}")
}

const question = "Is the domain still locked at the old registrar?"
const expected: List<Text> = ["Maya Okafor: {question}", "Tom: No."]

test "a loose or inexact attribution doesn't make a second message" {
  attribution = each(
    "Maya wrote:",
    "On Monday, Maya wrote:",
    "On Mon, 1 Feb 2027, Maya Okafor wrote:",
    "On Feb 1, at 9:00 AM, Maya <m@a> wrote:",
    "On 1 Feb 2027 09:07, Maya Okafor wrote:",
    "On 1 Feb 2027 09:00, Tern Bakery via Helpdesk <desk@b> wrote:",
  )

  first = "From: Maya Okafor <m@a>\nDate: 1 Feb 2027 09:00\n\n{question}\n"
  expect said(first + zoned_email("Tom", "Jo", 3, "{attribution}\n> {question}\nNo.")) == expected
}

test "a thread that was typed up by hand" {
  paste = "From: Maya Okafor\nDate: 2027-02-01\n{question}\n---\nFrom: Tom\nDate: 2027-02-03\nNo."
  expect said(paste) == expected
}

test "Gmail's printout" {
  paste = """
    Maya Okafor <m@a.example>\tMon, Feb 1, 2027 at 9:00 AM
    To: t@b.example
    {question}
    Tom <t@b.example>\tWed, Feb 3, 2027 at 2:10 PM
    To: Maya Okafor <m@a.example>
    No.
    """

  expect said(paste) == expected
}

test "Apple Mail, and formatted mail that has lost its marks" {
  heading = "On 1 Feb 2027, at 09:00, Maya Okafor <m@a> wrote:"
  quoted = each("> {heading}\n>\n> {question}", "{heading}\n\n{question}")
  expect said(zoned_email("Tom", "Jo", 3, "No.\n\n{quoted}")) == expected
}

test "a reply right under a quoted header isn't taken for part of it" {
  reply = each(
    "Date: it moves on Friday.",
    "Attachments: none came through.",
    "Ask Jo <jo@c.example> instead.",
  )
  copied = "-----Original Message-----\nFrom: Maya\nSent: 1 Feb 2027 09:00\nTo: Tom\n"
  paste = zoned_email("Maya", "Tom", 1, question)
    + zoned_email("Tom", "Maya", 3, "{copied}{reply}\n{question}")
  expect said(paste) == ["Maya: {question}", "Tom: {reply}"]
}

test "a short message in Outlook's trail isn't taken for part of a longer one" {
  later = "-----Original Message-----\nFrom: Tom\nSent: 3 Feb 2027 11:00\n\nYes.\nTom Becker\n"
  paste = zoned_email(
    "Maya",
    "Tom",
    5,
    "Good.\n{later}{original_message("Tom", 3, "Yes. I think so.\nTom Becker")}",
  )
  expect said(paste) == ["Tom: Yes. I think so. Tom Becker", "Tom: Yes. Tom Becker", "Maya: Good."]
}

test "the example's last email alone gives back all that it descends from" {
  whole = example_paste(Date { year: 2027, month: 3, day: 1 })
  last = "From: Maya" + (whole.cut_last_text("\nFrom: Maya").1 else "")
  all = said(whole)
  recovered = said(last)
  expect recovered.size == 7 and recovered[2..] == [4, 5, 17, 18, 19].map(at => all[at])

  // With no original to compare it to, Priya's reply stays where she typed it, in Tom's message.
  expect recovered[0].contains("held? The registry rejected")
}

test "a message that's pasted again with other headers and line breaks is still one message" {
  date = each("Mon, 1 Feb 2027 09:00", "1 Feb 2027", "")
  again = "From: Maya\nDate: {date}\nSubject:\n\n{question.replace(" at ", "\nat ")}\n"
  first = zoned_email("Maya", "Tom", 1, question)
  expect said(each(first + again, again + first)) == ["Maya: {question}"]
}

const refund: List<Text> = [
  "Maya Okafor: Can you refund the second charge?",
  "Tom Becker: My answer is below. I will ask billing today.",
  "Maya Okafor: What did billing say?",
]

test "an email keeps its own text and time when its reply is pasted above it" {
  paste = toms_promise + mayas_question
  thread = read_thread(paste)
  expect said(paste) == refund[..2] and find_cues(thread).size == 2
  expect thread.messages[0].sent == time.parse("2027-02-01T09:12:00Z")
}

test "three emails say the same in each of their six orders" {
  var rest: List<Text> = [mayas_question, toms_promise, mayas_chaser]
  first = rest.remove(each(0..3))
  second = rest.remove(each(0..2))
  paste = first + second + rest[0]
  expect said(paste) == refund and find_cues(read_thread(paste)).size == 3
}

test "Outlook's trail is followed through two zones" {
  expect said(two_zones) == [
    "Tom Becker: Why is the transfer being held?",
    "Priya Nair: See my answer below. The code had expired.",
    "Tom Becker: I will get a new code.",
    "Priya Nair: Do you have the new code yet?",
  ]

  expect find_cues(read_thread(two_zones)).size == 3
}

test "Outlook's printouts are told from its quotations by where the thread began" {
  printed = [mayas_question, toms_promise, mayas_chaser].map(email => {
    email.replace("Date:", "Sent:").replace(" +0000", "").replace(" +0100", "")
  })

  var rest: List<Text> = copy printed
  first = rest.remove(each(0..3))
  second = rest.remove(each(0..2))
  expect said(first + second + rest[0]) == refund
  expect said(toms_promise + printed[0]) == refund[..2]
}

test "where dates tie, a reply comes after what it quotes, even if it doesn't say whose that is" {
  dates: List<Text> = ["3 Feb 2027", "3 Feb 2027 09:00"]
  asked = "From: Maya Okafor <m@a>\nDate: {dates[each(0..2)]}\n\n{question}\n\n"
  quoted = each(question, question.replace(" at ", "\n> at "))
  answered = "From: Tom <t@b>\nDate: {dates[each(0..2)]}\n\n> {quoted}\nNo.\n\n"
  expect said(each(asked + answered, answered + asked)) == expected
}

test "an email that has no words above its copy of another is still a message" {
  inner = each(
    "From: Maya\nSent: 1 Feb 2027 09:00\n\n{question}\nNo.",
    "{apple_wrote("Maya", 1)}\n> {question}\n> No.",
  )
  quoted = "On 3 Feb 2027 14:00, Tom wrote:\n> {inner.replace("\n", "\n> ")}"
  paste = zoned_email("Maya", "Tom", 1, question)
    + zoned_email("Tom", "Maya", 3, "Soon.")
    + zoned_email("Maya", "Tom", 5, "Good.\n{quoted}")
  expect said(paste) == ["Maya: {question}", "Tom: Soon.", "Tom: No.", "Maya: Good."]
}

test "a lost email is recovered from its fullest copy, though another has more of its trail" {
  heading = each(apple_wrote("Tom", 3), "Tom wrote:")
  trimmed = zoned_email("Jo", "Tom", 5, "Hm.\n{heading}\n> {apple_wrote("Maya", 1)}\n>> {question}")
  whole = zoned_email("Maya", "Tom", 7, "Good.\n{apple_wrote("Tom", 3)}\n> No.")
  expect said(each(trimmed + whole, whole + trimmed))
    == ["Maya: {question}", "Tom: No.", "Jo: Hm.", "Maya: Good."]
}

test "a question counts once, though a link in it is spelled out in the copy" {
  (asked, quoted) = each(
    ("Is a.example down?", "Is a.example<http://a.example/> down?"),
    ("Have you seen the invoice?", "Have you seen the invoice<https://a.example/bill-7?to=me>?"),
    ("Have you seen the invoice?", "Have you seen the invoice <https://a.example/7>?"),
    ("Have you seen the invoice?", "Have you seen the invoice\n<https://a.example/7>?"),
    ("Have you seen the invoice?", "Have you seen the invoice<https://a.example/\nbill-\n7>?"),
    ("Can you call me?", "Can you call me<tel:+441947000000>?"),
  )

  paste = mayas_opener(asked) + toms_reply_above_copy("No.", each("9:12", "10:12"), quoted)
  expect said(paste) == ["Maya Okafor: {asked}", "Tom Becker: No."]
}

fn from_to(sender: Str, to: Str, day: Int, body: Str) -> Text {
  "From: {sender}\nTo: {to}\nDate: {day} Feb 2027 09:00\n\n{body}\n\n"
}

fn debts(paste: Str) -> List<Text> {
  thread = read_thread(paste)
  find_cues(thread).map(cue => {
    terms = usual_terms(thread, cue.kind, cue.passage.message)
    "{terms.owed_by} owes {terms.owed_to}"
  })
}

test "the reseller's and the registrar's desks stay two, though both are called Support" {
  (reseller, registrar) = ("Support <help@hostwell.example>", "Support <help@northgate.example>")
  paste =
    from_to(maya, reseller, 1, "Is it locked?") + from_to(reseller, registrar, 3, "Why is it held?")
  expect debts(paste) == [
    "Support at hostwell.example owes Maya Okafor",
    "Support at northgate.example owes Support at hostwell.example",
  ]
}

test "one agent isn't given the debts of another whose name has theirs in it, or of their desk" {
  paste = from_to(maya, "help@northgate.example", 1, "Is it locked?")
    + from_to("Dan <help@northgate.example>", maya, 3, "I will refund the fee.")
    + from_to("Jordan <help@northgate.example>", maya, 5, "I will send the code.")
  expect debts(paste) == [
    "help@northgate.example owes Maya Okafor",
    "Dan owes Maya Okafor",
    "Jordan owes Maya Okafor",
  ]
}

test "a zone in an attribution doesn't hide its writer, or become part of their name" {
  when = each(
    "Mon, 2027-02-01 at 09:00 +0000,",
    "Mon, Feb 01, 2027 at 09:00:00AM +0000,",
    "Monday, February 1, 2027, 10:00:00 AM GMT+1,",
  )

  reply = from_to("Tom", maya, 3, "No.\n\nOn {when} {maya} wrote:\n> Is it locked?")
  paste = each(reply, from_to(maya, "Tom", 1, "Is it locked?") + reply)
  expect said(paste) == ["Maya Okafor: Is it locked?", "Tom: No."]
}
