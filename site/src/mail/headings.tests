import ./lines { read_lines }

fn summary(text: Str) -> List<Text> {
  find_headings(read_lines(text)).map(heading => {
    "{heading.start}..{heading.end} {heading.style.name} {heading.envelope.sender.name}"
  })
}

test "finds each kind of heading, and takes no line of the text after it" {
  (text, expected) = each(
    ("From: Maya <m@a>\nTo: Tom <t@b>,\n Jo <j@c>\nYes.", "0..3 plain Maya"),
    ("*From:* Maya\n*Sent:* 4 Feb 2027 15:12\nNote: it's off", "0..2 outlook Maya"),
    ("Hi\n-----Original Message-----\nFrom: Maya\nSubject: Help\n", "1..4 forwarded Maya"),
    ("Maya <m@a>\tThu, Feb 4, 2027 at 3:12 PM\nTo: t@b\nHi", "0..2 plain Maya"),
    ("On it.\nOn Thu, Feb 4, 2027 at 3:12 PM Maya <\nm@a> wrote:\n> Hi", "1..3 attribution Maya"),
    ("> On 4 Feb 2027, at 15:12, Maya <m@a> wrote:", "0..1 attribution Maya"),
    ("On 2/4/27 3:12 PM, Maya wrote:", "0..1 attribution Maya"),
  )

  expect summary(text) == [expected]
}

test "an unusual name isn't taken for a sentence" {
  name = each(
    "M. Okafor",
    "maya j. okafor",
    "Maya van der Berg",
    "Hostwell Inc. Support",
    "hostwell support",
    "you",
    "it support <it@a.example>",
    "the Hostwell team <help@a.example>",
  )

  expect summary("On 4 Feb 2027, at 15:12, {name} wrote:\n> Hi")
    == ["0..1 attribution {name.cut_text(" <").0}"]
}

test "an email that opens with a quotation is found below one that ends with one" {
  heading = each(
    "From: Tom <t@b>\nDate: 4 Feb 2027",
    "From: Tom\nSubject:",
    "Tom <t@b> 4 Feb 2027 15:12\nTo: m@a",
  )
  expect summary("Hello\n> Hi\n\n{heading}\n\n> Is it paid?\nYes.") == ["3..5 plain Tom"]
}

test "ordinary text that resembles a heading isn't one" {
  text = each(
    "The transfer is:\n\nFrom: OldHost\nTo: NewHost\nDate: 4 Feb 2027",
    "On Monday the registry wrote:",
    "On 4 Feb 2027 the registry wrote:",
    "No, it isn't. As you wrote:\n> Hi",
    "Yes, Maya wrote:\n> Hi",
    "No. Maya wrote:\n> Hi",
    "From: noreply@a.example",
    "-----\n\nThanks",
  )

  expect summary(text) == []
}

test "a To line may be wrapped" {
  found = find_headings(read_lines("From: m@a\nTo: Tom <t@b>,\n Jo <j@c>\nSubject: Re: Help"))
  expect found[0].envelope.to.map(mailbox => mailbox.name) == ["Tom", "Jo"]
  expect found[0].envelope.subject == "Re: Help"
}

test "a Date line is read as a Sent line if it has the whole weekday, \"at\" and no zone" {
  weekday = each("Thursday, ", "thursday ", "Thu, ", "")
  day = each("4 February 2027", "February 4, 2027", "2027-02-04")
  link = each(" at ", ", at ", " ")
  clock = each("15:12", "15:12:40", "3:12 PM", "3:12\u{202f}pm", "3:12PM", "3:12 p.m.")
  zone = each("", " +0100", " -0000", " GMT", " GMT+1", " IST", " (CET)", " Pacific Time")
  date = "{weekday}{day}{link}{clock}{zone}"
  [as_date, as_sent] = ["Date", "Sent"].map(
    name => find_headings(read_lines("From: Maya <m@a>\n{name}: {date}"))
  ) else panic("there are two")

  is_macs = weekday.size > "Thu, ".size and link != " " and zone == ""
  expect as_date
    == as_sent.map(it => Heading { ..it, style: if is_macs { :outlook } else { :plain } })
}

// Gmail's printout has no Date line.
expect summary("Maya <m@a> Thursday, February 4, 2027 at 3:12 PM\nTo: t@b") == ["0..2 plain Maya"]

const from_maya = "From: Maya <m@a>"
const dated = "Date: 4 Feb 2027 15:12"

test "an unusual heading ends at its last known header" {
  (text, expected) = each(
    ("{from_maya}\nSubject: a\nb\nc\n{dated}\nNote: d\nYes.", "0..5"),
    ("{from_maya}\n{dated}\nSubject: a\nb\nc\nd\nTo: t@b", "0..3"),
    ("{from_maya}\n{dated}\nYes.\nTo: t@b", "0..2"),
    ("{from_maya}\n{dated}\nhttps://a.example\nTo: t@b", "0..2"),
    ("{from_maya}\n{dated}\n\nTo: t@b", "0..2"),
    ("{from_maya}\n\n{dated}\n\nNote: d\n\nYes.", "0..3"),
    ("{from_maya}\n\n{dated}\n\n\nTo: t@b", "0..3"),
    ("{from_maya}\n\n{dated}\n\nSubject: a\n\nYes.\n\nTo: t@b", "0..5"),
    ("> *From:* Maya <m@a>\n>\n> *Sensitivity:* Low\n>\n> {dated}", "0..5"),
  )

  expect summary(text) == ["{expected} plain Maya"]
}

test "an unusual heading needs an address, a date, and any spacing throughout" {
  text = each(
    "From: Maya\nOrganization: Tern\n{dated}",
    "From: Maya\n\n{dated}",
    "{from_maya}\nOrganization: Tern\nDate: soon\nTo: t@b",
    "{from_maya}\n\nTo: t@b\n\nSubject: a",
    "{from_maya}\n\n{dated}\nTo: t@b",
    "{from_maya}\n\n{dated}\nOrganization: Tern\nTo: t@b",
    "{from_maya}\nOrganization: Tern\n\n{dated}",
  )

  expect summary(text) == []
}

test "a Subject that runs on is read whole, and so are the recipients beside other lines" {
  to = each("t@b\nSender: Jo <j@c>", "Tom <t@b>,\nJo <j@c>", "t@b, Jo, me")
  found = find_headings(read_lines("{from_maya}\nSubject: a\nb\nX-Id: 7\nTo: {to}\n{dated}"))
  expect found.map(it => (it.envelope.subject, it.envelope.to[0].address)) == [("a b", "t@b")]
}
