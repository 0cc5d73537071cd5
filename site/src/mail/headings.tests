import test_tabs { css }
import ../testing/auth_code_thread {
  code_promise, code_question, expect_three_debts, mayas_reply, safe_link, sent_line, three_debts,
  toms_link, toms_request, upload_promise,
}
import ../testing/email_builders { in_either_order, warning }
import ../testing/readings { count_messages, note_of, said_in, shown_in }
import ../testing/saved_marks { saved_mark }
import ../testing/visits { note_lines, open_saved, open_thread }
import ./lines { read_lines }

fn summary(text: Str) -> List<Text> {
  find_headings(read_lines(text)).map(heading => {
    "{heading.start}..{heading.end} {heading.style.name} {heading.envelope.sender.name}"
  })
}

test "finds each kind of heading, and takes no line of the text after it" {
  (text, expected) = each(
    ("From: Maya <m@a>\nTo: Tom <t@b>,\n Jo <j@c>\nYes.", "0..3 plain Maya"),
    ("*From:* Maya\n*Sent:* 4 Feb 2027 15:12\nNote: it's off", "0..2 outlook Maya"),
    ("Hi\n-----Original Message-----\nFrom: Maya\nSubject: Help\n", "1..4 forwarded Maya"),
    ("Maya <m@a>\tThu, Feb 4, 2027 at 3:12 PM\nTo: t@b\nHi", "0..2 plain Maya"),
    ("On it.\nOn Thu, Feb 4, 2027 at 3:12 PM Maya <\nm@a> wrote:\n> Hi", "1..3 attribution Maya"),
    ("> On 4 Feb 2027, at 15:12, Maya <m@a> wrote:", "0..1 attribution Maya"),
    ("On 2/4/27 3:12 PM, Maya wrote:", "0..1 attribution Maya"),
  )

  expect summary(text) == [expected]
}

test "an unusual name isn't taken for a sentence" {
  name = each(
    "M. Okafor",
    "maya j. okafor",
    "Maya van der Berg",
    "Hostwell Inc. Support",
    "hostwell support",
    "you",
    "it support <it@a.example>",
    "the Hostwell team <help@a.example>",
  )

  expect summary("On 4 Feb 2027, at 15:12, {name} wrote:\n> Hi")
    == ["0..1 attribution {name.cut_text(" <").0}"]
}

test "an email that opens with a quotation is found below one that ends with one" {
  heading = each(
    "From: Tom <t@b>\nDate: 4 Feb 2027",
    "From: Tom\nSubject:",
    "Tom <t@b> 4 Feb 2027 15:12\nTo: m@a",
  )
  expect summary("Hello\n> Hi\n\n{heading}\n\n> Is it paid?\nYes.") == ["3..5 plain Tom"]
}

test "ordinary text that resembles a heading isn't one" {
  text = each(
    "The transfer is:\n\nFrom: OldHost\nTo: NewHost\nDate: 4 Feb 2027",
    "On Monday the registry wrote:",
    "On 4 Feb 2027 the registry wrote:",
    "No, it isn't. As you wrote:\n> Hi",
    "Yes, Maya wrote:\n> Hi",
    "No. Maya wrote:\n> Hi",
    "From: noreply@a.example",
    "-----\n\nThanks",
  )

  expect summary(text) == []
}

test "a To line may be wrapped" {
  found = find_headings(read_lines("From: m@a\nTo: Tom <t@b>,\n Jo <j@c>\nSubject: Re: Help"))
  expect found[0].envelope.to.map(mailbox => mailbox.name) == ["Tom", "Jo"]
  expect found[0].envelope.subject == "Re: Help"
}

test "a Date line is read as a Sent line if it has the whole weekday, \"at\" and no zone" {
  weekday = each("Thursday, ", "thursday ", "Thu, ", "")
  day = each("4 February 2027", "February 4, 2027", "2027-02-04")
  link = each(" at ", ", at ", " ")
  clock = each("15:12", "15:12:40", "3:12 PM", "3:12\u{202f}pm", "3:12PM", "3:12 p.m.")
  zone = each("", " +0100", " -0000", " GMT", " GMT+1", " IST", " (CET)", " Pacific Time")
  date = "{weekday}{day}{link}{clock}{zone}"
  [as_date, as_sent] = ["Date", "Sent"].map(
    name => find_headings(read_lines("From: Maya <m@a>\n{name}: {date}"))
  ) else panic("there are two")

  is_macs = weekday.size > "Thu, ".size and link != " " and zone == ""
  expect as_date
    == as_sent.map(it => Heading { ..it, style: if is_macs { :outlook } else { :plain } })
}

// Gmail's printout has no Date line.
expect summary("Maya <m@a> Thursday, February 4, 2027 at 3:12 PM\nTo: t@b") == ["0..2 plain Maya"]

const from_maya = "From: Maya <m@a>"
const dated = "Date: 4 Feb 2027 15:12"

test "an unusual heading ends at its last known header" {
  (text, expected) = each(
    ("{from_maya}\nSubject: a\nb\nc\n{dated}\nNote: d\nYes.", "0..5"),
    ("{from_maya}\n{dated}\nSubject: a\nb\nc\nd\nTo: t@b", "0..3"),
    ("{from_maya}\n{dated}\nYes.\nTo: t@b", "0..2"),
    ("{from_maya}\n{dated}\nhttps://a.example\nTo: t@b", "0..2"),
    ("{from_maya}\n{dated}\n\nTo: t@b", "0..2"),
    ("{from_maya}\n\n{dated}\n\nNote: d\n\nYes.", "0..3"),
    ("{from_maya}\n\n{dated}\n\n\nTo: t@b", "0..3"),
    ("{from_maya}\n\n{dated}\n\nSubject: a\n\nYes.\n\nTo: t@b", "0..5"),
    ("> *From:* Maya <m@a>\n>\n> *Sensitivity:* Low\n>\n> {dated}", "0..5"),
  )

  expect summary(text) == ["{expected} plain Maya"]
}

test "an unusual heading needs an address, a date, and any spacing throughout" {
  text = each(
    "From: Maya\nOrganization: Tern\n{dated}",
    "From: Maya\n\n{dated}",
    "{from_maya}\nOrganization: Tern\nDate: soon\nTo: t@b",
    "{from_maya}\n\nTo: t@b\n\nSubject: a",
    "{from_maya}\n\n{dated}\nTo: t@b",
    "{from_maya}\n\n{dated}\nOrganization: Tern\nTo: t@b",
    "{from_maya}\nOrganization: Tern\n\n{dated}",
  )

  expect summary(text) == []
}

test "a Subject that runs on is read whole, and so are the recipients beside other lines" {
  to = each("t@b\nSender: Jo <j@c>", "Tom <t@b>,\nJo <j@c>", "t@b, Jo, me")
  found = find_headings(read_lines("{from_maya}\nSubject: a\nb\nX-Id: 7\nTo: {to}\n{dated}"))
  expect found.map(it => (it.envelope.subject, it.envelope.to[0].address)) == [("a b", "t@b")]
}

// Whole threads, whose headings have a Subject that wraps, have other lines, or are spaced out.
const from_line = "From: Maya Okafor <maya@tern.example>"
const date_line = "Date: Wed, 3 Feb 2027 11:00"
const to_line = "To: Tom Becker <tom@hostwell.example>"
const subject_line = "Subject: RE: Transfer"

const plain_heading = [from_line, subject_line, date_line, to_line].join("\n")
const spaced_heading = plain_heading.replace("\n", "\n\n")

const with_organization =
  plain_heading.replace(from_line, "{from_line}\nOrganization: Tern Outdoor")

const with_wrapped_subject = plain_heading.replace(
  "RE: Transfer",
  "Re: [Ticket 48213] Transfer of tern-outdoor.example from Northgate to\nHostwell is still pending",
)

fn mayas_promise(heading: Str) -> Text { "{heading}\n\n{code_promise}\n\n" }

test "an email whose heading is a little unusual has its own sender, date and recipient" {
  heading = each(with_wrapped_subject, with_organization, spaced_heading)
  expect note_of(in_either_order(toms_request, mayas_promise(heading))) == three_debts()
}

test "a quotation whose heading is spaced out is still a copy" {
  reply = mayas_reply(toms_link)
    .replace("\n{sent_line}\n", "\n\n{sent_line}\n\n")
    .replace("\nSubject: Transfer", "\n\nSubject: Transfer")
  expect note_of(in_either_order(toms_request, reply)) == three_debts()
}

test "what follows the last known header is the email's text, though it looks like a header" {
  (gap, text) =
    (each("\n", "\n\n"), each("Update: {code_promise}", "Cc: me on it, and {code_promise}"))
  paste = in_either_order(toms_request, "{each(plain_heading, spaced_heading)}{gap}{text}\n\n")
  expect said_in(paste)[1] == "Maya Okafor: {text}" and shown_in(paste, 1) == [text]
  expect note_of(paste) == three_debts().map(line => line.replace(code_promise, text))
}

test "an email whose Subject wraps has its date, and its promise has a wait" with test_tabs {
  set_time_limit(2m)
  expect_three_debts(open_thread(toms_request + mayas_promise(with_wrapped_subject)))
}

test "a promise that was saved while its email ran on from Tom's is Maya's" with test_tabs {
  set_time_limit(2m)
  tab = open_saved(toms_request + mayas_promise(with_organization), [
    saved_mark(1, :question, code_question, "Tom Becker", "01T09:00", (0, 2)),
    saved_mark(2, :promise, upload_promise, "Tom Becker", "01T09:00", (0, 8)),
    saved_mark(3, :promise, code_promise, "Tom Becker", "01T09:00", (0, 41)),
  ])

  expect tab.count(css(".owed .warning")) == 0
  expect note_lines(tab) == three_debts()
}

// Outlook for Mac heads its quotations with a Date line, where other versions say "Sent".
test "Outlook for Mac's quotation is no second email" {
  date = each("Monday, 1 February 2027 at 04:00", "Monday, February 1, 2027 at 9:00 AM")
  reply = mayas_reply(each(toms_link, safe_link))
    .replace(sent_line, "Date: {date}")
    .replace("Hi Maya,", each("Hi Maya,", "{warning}\n\nHi Maya,"))
  expect note_of(in_either_order(toms_request, reply)) == three_debts()
}

test "an email that's sent again an hour later, with an ordinary Date line, is still another" {
  again = toms_request.replace("09:00", "10:00")
  expect count_messages(in_either_order(toms_request, again)) == 2
}
