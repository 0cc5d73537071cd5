// Makes up headings whose headers come in any order, spaced out or not, with a Subject that may
// wrap and with other lines among them. Some of those are replies that were typed there.
import time
import ../rules/cues { find_cues }
import ../rules/layout { sections }
import ../rules/thread { Thread }
import ../testing/email_builders { maya, quoted, tom }
import ./tracing { read_thread }

table Other | opening: Str {
  firm      | "Organization: Tern Outdoor"
  mailer    | "X-Mailer:Post"
  ticket    | "Ticket ID: 48213"
  update    | "Update: I will send form"
  like_copy | "Cc: me on it, and I will send form"
  like_date | "Date: it is moving, so I will send form"
}

type TailSize = Int where 0 <= it <= 2

// `places` puts the four known headers in order, and each other line follows one of the first
// three.
data Layout { places: [u8; 4], is_spaced: Bool, tail: TailSize, others: List<(u8, Other)> }
  where others.size <= 3

// Each extra line has a word that no other has, which begins with `tag`.
fn Layout.heading(self, headers: [Text], tag: Str) -> Text {
  order = List.filled_by(4, i => i).sorted_by(i => @places[i])
  var all = List<Text>()
  for place, i in order {
    var header = copy headers[i]
    if header.starts_with("Subject") and place < 3 {
      for line in 0..@tail { header.add("\nis still pending {tag}s{line}") }
    }

    all.push(header)
    for number, (after, other) in @others {
      if Int(after) % 3 == place { all.push("{other.opening} {tag}o{number} today.") }
    }
  }

  all.join(if @is_spaced { "\n\n" } else { "\n" })
}

const toms_text = "Hi Maya,\n\nCan you send the auth code?\n\nRegards,\nTom"

type Manner = outlook | mac_outlook | forwarded | marked

// What an email may end with, right above the next one's heading.
table Ending   | text: Str {
  nothing      | ""
  like_copy    | "Cc: me on it, and I will call #maya-end"
  like_subject | "Subject: to approval #maya-end"
  like_date    | "Date: 5 March 2027 #maya-end"
}

data Exchange {
  toms: Layout,
  mayas: Layout,
  quoted: Layout,
  manner: Manner,
  ending: Ending,
  // How Tom's email is headed if it's pasted a second time.
  again: Layout?,
  is_reply_first: Bool,
}

fn toms_email(layout: Layout, date_line: Str, tag: Str) -> Text {
  headers: List<Text> = ["From: {tom}", "{date_line}", "To: {maya}", "Subject: Transfer"]
  "{layout.heading(headers, tag)}\n\n{toms_text}\n\n"
}

fn Exchange.paste(self) -> Text {
  sent = "Sent: Monday, February 1, 2027 4:00 AM"
  date_line = if @manner == :mac_outlook { "Date: Monday, 1 February 2027 at 04:00" } else { sent }
  copied = toms_email(@quoted, date_line, "#maya-quoted-")
  quotation = match @manner {
    :outlook | :mac_outlook => copied
    :forwarded => "-----Original Message-----\n{copied}"
    :marked => quoted(copied)
  }

  headers: List<Text> = [
    "From: {maya}",
    "Date: Wed, 3 Feb 2027 11:00",
    "To: {tom}",
    "Subject: RE: Transfer",
  ]
  reply = "{@mayas.heading(headers, "#maya-")}\n\nSee below.\n\n{@ending.text}\n\n{quotation}\n\n"

  date = "Date: Mon, 1 Feb 2027 09:00"
  email = toms_email(@toms, date, "#tom-")
    + (@again.map(it => toms_email(it, date, "#tom-again-")) else "")
  if @is_reply_first { reply + email } else { email + reply }
}

// The tagged words that a message shows as its own, without a fold being opened.
fn tags_in(thread: Thread, number: Size) -> List<Text> {
  sections(thread, number)
    .filter(it => not it.is_folded)
    .flat_map(it => it.sentences())
    .flat_map(it => thread.text(it.passage).words().list().map(word => "{word}"))
    .filter(word => word.starts_with("#"))
    .sorted()
}

test "however its headers are laid out, an email has its sender, date and recipient" (
  it: Exchange,
) {
  set_time_limit(2m)

  thread = read_thread(it.paste())
  expect thread.messages.map(email => (email.sender, email.to.join(""), email.sent)) == [
    ("Tom Becker", "Maya Okafor", time.parse("2027-02-01T09:00:00Z")),
    ("Maya Okafor", "Tom Becker", time.parse("2027-02-03T11:00:00Z")),
  ]

  expect find_cues(thread).filter(cue => cue.kind == :question).map(cue => cue.passage.message)
    == [0]
}

test "each other line in or beside a heading shows in its writer's message" (it: Exchange) {
  set_time_limit(2m)

  paste = it.paste()
  thread = read_thread(paste)
  for number, writer in ["#tom", "#maya"] {
    typed = paste.words().list().filter(word => word.starts_with(writer)).map(word => "{word}")
    expect tags_in(thread, number) == typed.sorted()
  }

  expect find_cues(thread).count(cue => cue.kind == :promise) == paste.count("I will")
}
