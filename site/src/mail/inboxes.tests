// Makes up inboxes, whose writers use several mail programs in several zones. Some of the emails
// are pasted, in any order, and it's known who wrote what, when, and in reply to which.
import time { Date }
import unicode/wrapping
import ../rules/anchor { anchor_at }
import ../rules/correction { Correction }
import ../rules/cues { find_cues }
import ../rules/message { Message, spell }
import ../rules/wording { long_date }
import ../testing/email_builders { footer, quoted, warning }
import ./letters { with_added }
import ./tracing { read_thread }

table Person | called: Str {
  maya       | "Maya Okafor"
  tom        | "Tom Becker"
  priya      | "Priya Nair"
}

table Zone | label: Str | minutes: Int {
  london   | "+0000"    | 0
  berlin   | "+0100"    | 60
  boston   | "-0500"    | -300
  delhi    | "+0530"    | 330
}

type Program = outlook | old_outlook | mac_outlook | gmail | apple
type Quarters = Int where 0 <= it <= 60
type Drift = Int where -4 <= it <= 4
type FooterFate = kept | cut | snipped
type Width = Int where 16 <= it <= 72
type Spot = top | below_question | beside_question | end

// Every email's reply is the same but for a number. One ends as the footer does, which may be cut.
table Wording | ending: Str {
  short       | "today."
  long        | "to the registry today, and will let you know what they say as soon as I hear from them."
  like_footer | "to the registry, which will read it and delete it."
}

data Turn {
  // How many emails back the one that it answers is.
  back: u8,
  writer: Person,
  program: Program,
  wait: Quarters,
  // How many minutes out it is about when its parent was sent.
  drift: Drift,
  types_into_copy: (Spot, Wording)?,
  // The width at which it wraps all that it quotes.
  width: Width?,
  // Which of its parent's words is a link, whose address it spells out.
  link: u8?,
  adds_warning: Bool,
  footer_fate: FooterFate,
  // Whether it leaves out all that its parent had quoted.
  trims: Bool,
  is_left_out: Bool,
  place: u8,
}

// How the pasted emails give their times. Outlook's printouts say "Sent", as its quotations do.
type Dating = with_zone | without_zone | printout

data Inbox { zones: [Zone; 3], dating: Dating, has_footers: Bool, first: Turn, replies: List<Turn> }
  where replies.size <= 7

data Email {
  turn: Turn,
  sent: Moment,
  subject: Text,
  text: Text,
  typed: Text = "",
  quotation: Text = "",
  // The emails that it has copies of, from its parent back.
  quoted: List<Size> = [],
}

// README.md's limit: printouts can't always be told from quotations if they come from several
// zones, have been trimmed, or quote a time that's later than their own.
fn Inbox.zone(self, person: Person) -> Zone {
  @zones[if @dating == :printout { 0 } else { Int(person) }]
}

fn Inbox.allowed(self, turn: Turn) -> Turn {
  if @dating != :printout { return turn }
  drift = if turn.wait == 0 { min(turn.drift, 0) } else { turn.drift }
  Turn { ..turn, trims: false, footer_fate: :kept, drift }
}

fn Zone.clock(self, moment: Moment) -> Moment { moment + 1m * @minutes }

fn written(clock: Moment) -> Text {
  of_day = time.time_of_day(clock)
  "{long_date(time.date(clock))} {of_day.hour.zero_pad(2)}:{of_day.minute.zero_pad(2)}"
}

const weekdays: [Str] = [
  "Monday", "Tuesday", "Wednesday", "Thursday", "Friday", "Saturday", "Sunday",
]

fn mac_date_line(clock: Moment) -> Text {
  weekday = weekdays[time.date(clock).weekday() - 1]
  "Date: {weekday}, {written(clock).replace("2027 ", "2027 at ")}"
}

fn Email.sender(self) -> Text { "{@turn.writer.called} <{@turn.writer.name}@a.example>" }

const address = "<https://a.example/help-desk/?order=7>"

fn with_address(text: Str, link: u8?) -> Text {
  var all: List<Text> = text.split_text(" ").map(word => "{word}")
  at = Int(link else return text) % all.size
  linked = all[at].trim_end_chars(ascii_set(".,?"))
  all[at] = "{linked}{address}{all[at][linked.size..]}"
  all.join(" ")
}

fn trimmed(text: Str, turn: Turn) -> Text {
  match turn.footer_fate {
    :kept => text
    :cut => text.cut('\n').0
    :snipped => "{text.cut('\n').0}\n[snip]"
  }
}

fn with_reply(text: Str, typed: Str, turn: Turn) -> Text {
  (question, rest) = text.cut('\n')
  match turn.types_into_copy?.0 else Spot.end {
    :top => "{typed}\n{text}"
    :below_question => "{question}\n{typed}\n{rest else ""}"
    :beside_question => "{question} {typed}\n{rest else ""}"
    :end => "{text}\n{typed}"
  }
}

const heading_starts: [Str] = ["From: ", "Sent: ", "Date: ", "Subject: ", "On ", "-----"]

// Each part of a line keeps the line's ">" marks.
fn rewrapped(text: Str, width: Width?) -> Text {
  room = F64(width else return text)
  text.lines()
    .flat_map(line => {
      words = line.trim_start_chars(ascii_set("> "))
      marks = line[..line.size - words.size]
      is_heading = heading_starts.any(start => words.starts_with(start))
      rows = wrapping.at_spaces(words, if is_heading { 99.0 } else { room }, word => F64(word.size))
      if words == "" { ["{line}"] } else { rows.map(row => "{marks}{row}") }
    })
    .join("\n")
}

// A mail program writes the quoted email's time in the quoter's zone.
fn quote(parent: Email, turn: Turn, zone: Zone, typed: Str) -> Text {
  clock = zone.clock(parent.sent) + if parent.turn.is_left_out { 0m } else { 1m * turn.drift }
  when = written(clock)

  // With no original, there'd be no telling what was cut or added.
  is_lost = parent.turn.is_left_out
  text = if is_lost { parent.text } else { trimmed(parent.text, turn) }
  notice: Text = if turn.adds_warning and not is_lost { "{warning}\n\n" } else { "" }
  linked = with_address("{notice}{text}", turn.link)
  start = if notice == "" { 0 } else { (linked.find_bytes("\n\n") else 0) + 2 }
  copied = "{linked[..start]}{with_reply(linked[start..], typed, turn)}"
  body = rewrapped("{copied}\n\n{if turn.trims { "" } else { parent.quotation }}", turn.width)
  headers = "From: {parent.sender()}\nSent: {when}\nSubject: {parent.subject}"
  attribution = "On {when}, {parent.sender()} wrote:"
  match turn.program {
    :outlook => "{headers}\n\n{body}"
    :old_outlook => "-----Original Message-----\n{headers}\n\n{body}"
    :mac_outlook => "{headers.replace("Sent: {when}", mac_date_line(clock))}\n\n{body}"
    :gmail => "{attribution}\n{quoted(body)}"
    :apple => quoted("{attribution}\n\n{body}")
  }
}

fn Inbox.emails(self, wording: fn(Int) -> Text) -> List<Email> {
  texts = List.filled_by(@replies.size + 1, number => {
    if @has_footers { "{wording(number)}\n{footer}\nRef 12{number}" } else { wording(number) }
  })

  var sent = Date { year: 2027, month: 2, day: 1 }.start_of_day() + 9h
  var all: List<Email> = [Email { turn: @first, sent, subject: "Transfer", text: texts[0] }]
  for drawn in @replies {
    turn = @allowed(drawn)
    number = all.size
    at = number - 1 - Int(turn.back) % number
    parent = copy all[at]

    // No two show the same minute in any zone, since a paste can't always tell those apart.
    sent = sent + 15m * turn.wait + 1m

    // README.md's limit: with no original, a reply that's typed into a copy can't be told apart.
    typed: Text = match turn.types_into_copy {
      some((_, it)) if not parent.turn.is_left_out => "I will send form x{number} {it.ending}"
      else => ""
    }

    all.push(Email {
      turn,
      sent,
      subject: "RE: Transfer",
      text: texts[number],
      typed,
      quotation: quote(parent, turn, @zone(turn.writer), typed),
      quoted: if turn.trims { [at] } else { [at] + parent.quoted },
    })
  }

  all
}

fn question(number: Int) -> Text { "What became of order {number} at the registry?" }

fn Inbox.paste(self, emails: [Email]) -> Text {
  var paste = ""
  for email in emails.filter(it => not it.turn.is_left_out).sorted_by(it => it.turn.place) {
    zone = @zone(email.turn.writer)
    when = written(zone.clock(email.sent))
    date = match @dating {
      :with_zone => "Date: {when} {zone.label}"
      :without_zone => "Date: {when}"
      :printout => "Sent: {when}"
    }

    paste.add("From: {email.sender()}\n{date}\n")
    paste.add("Subject: {email.subject}\n\n{email.text}\n\n{email.quotation}\n\n")
  }

  paste
}

// A recovered email shows its copy's addresses, and a quoter's may show a warning or a cut mark.
fn said(message: Message) -> Text {
  own = spell(message.words.filter(word => word.origin is none))
  "{message.sender}: {own.replace(address, "").replace(" {warning}", "").replace(" [snip]", "")}"
}

// A typed reply may have been trimmed from all that was pasted.
fn Email.said_in(self, paste: Str) -> Text {
  number = @typed.words().list().first_where(word => word.starts_with("x"))
  typed = if number is some(it) and paste.contains(it) { @typed } else { "" }
  "{@turn.writer.called}: {@text.replace("\n", " ")} {typed}".trim()
}

test "each email is one message, with its writer's words, after those it quotes" (inbox: Inbox) {
  set_time_limit(2m)

  emails = inbox.emails(question)
  paste = inbox.paste(emails)
  messages = read_thread(paste).messages
  found = messages.map(said)

  var shown = Set<Size>()
  for at, email in emails {
    if email.turn.is_left_out { continue }
    for number in [at] + email.quoted { shown.add(number) }
  }

  expect found.sorted() == shown.keys().map(at => emails[at].said_in(paste)).sorted()
  for email in emails.filter(it => not it.turn.is_left_out) {
    trail = [email] + email.quoted.map(at => emails[at])
    places = trail.filter_map(it => found.find(it.said_in(paste)))
    expect places == places.sorted().reversed()
    expect messages[places[0]].sent == inbox.zone(email.turn.writer).clock(email.sent)
  }
}

test "emails that quote one another stay apart, even if they all say the same" (drawn: Inbox) {
  set_time_limit(2m)

  // Each quotes all those before it, and at least the last is pasted.
  replies = drawn.replies.map(turn => Turn { ..turn, back: 0, trims: false, drift: 0 })
  var inbox = Inbox { ..drawn, replies }
  if replies.is_empty() { return }
  inbox.replies[replies.size - 1].is_left_out = false

  // Any other drift could give a copy the sender, the minute and the words of another email.
  inbox.replies[0].drift = -drawn.replies[0].drift.abs()

  emails = inbox.emails(_ => "Any news?")
  paste = inbox.paste(emails)
  expect read_thread(paste).messages.map(said) == emails.map(email => email.said_in(paste))
}

test "a mark ends up with its words' writer when mail is added" (inbox: Inbox, late: List<Bool>) {
  set_time_limit(2m)

  emails = inbox.emails(question)
  var pasted = List<Email>(), added = List<Email>()
  for at, email in emails {
    if late.get(at) == true { added.push(email) } else { pasted.push(email) }
  }

  earlier = inbox.paste(pasted)

  // Threads that were saved before "Add mail" had a divider are just run together.
  paste = each(with_added(earlier, inbox.paste(added)), earlier + inbox.paste(added))
  before = read_thread(earlier)
  added_mail = Correction(before, earlier, paste)
  after = added_mail.after
  for cue in find_cues(before) {
    text = before.text(cue.passage).replace(address, "")
    found = anchor_at(before, cue.passage).find_in(after, :whole_thread)
    expect found.map(it => after.text(it).replace(address, "")) == text
    expect found.map(it => said(after.messages[it.message]))
      == emails.map(it => it.said_in(paste)).first_where(it => it.contains(text))

    carried = added_mail.carry_dismissed([anchor_at(before, cue.passage)])
    expect carried.map(it => it.find_in(added_mail.after, :its_email)) == [found]
  }
}
