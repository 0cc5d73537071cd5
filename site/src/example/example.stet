// Builds the example thread from story.txt, quoting and rewrapping as each person's mail program
// would. It's dated back from today, so that its waits stay plausible.
//
// In the story, "# FROM TO DAYS_AGO TIME QUOTED" begins an email, where QUOTED is the number of the
// one that it replies to. "@ ENDING = REPLY" types a reply below the quoted paragraph with that
// ending.
import time { Date }
import unicode/wrapping
import ../mail/lines { Line }
import ../rules/wording { long_date }

const story: Str = embed "story.txt"
const subject = "Transfer of ternbakery.example"

table Person | mailbox: Str                             | signature: Str                       | line_width: F64 {
  maya       | "Maya Okafor <maya@ternbakery.example>"  | "Maya"                               | 68.0
  tom        | "Tom Becker <tom@hostwell.example>"      | "Tom, Hostwell Domains"              | 60.0
  priya      | "Priya Nair <support@northgate.example>" | "Priya, Northgate Registrar Support" | 76.0
}

// Each of `paragraphs` is one long line, until the email is written out.
data Email { from: Person, to: Person, sent: Text, paragraphs: List<Line> }

pub fn example_paste(today: Date) -> Text {
  var emails = List<Email>()
  for part in story.split_text("# ")[1..] {
    emails.push(compose(part.trim().lines(), emails, today))
  }

  emails.map(write_out).join("\n")
}

fn unquoted(text: Str) -> List<Line> {
  text.split('\n').list().map(line => Line { depth: 0, text: line })
}

fn person(name: Str) -> Person {
  Person.from_name(name) else panic("{name} isn't in the story")
}

fn compose(script: [Str], earlier: [Email], today: Date) -> Email {
  fields = script[0].words().list()
  from = person(fields[0])
  days_ago = fields[2].to_int() else panic("each email says how old it is")
  date = today.plus_days(-days_ago) else panic("today is too near the year 0")
  text = script[1..].filter(line => not line.starts_with("@")).join("\n")

  var paragraphs = unquoted("{text}\n\n{from.signature}\n")
  if fields.get(4)?.to_int() is some(number) {
    paragraphs.append(with_replies(quote(earlier[number - 1], from), script))
  }

  Email { from, to: person(fields[1]), sent: "{long_date(date)} {fields[3]}", paragraphs }
}

fn headers(email: Email, date_label: Str) -> Text {
  "From: {email.from.mailbox}\n{date_label}: {email.sent}\nTo: {email.to.mailbox}\nSubject: {subject}\n"
}

// The registrar's desk uses Outlook.
fn quote(email: Email, quoter: Person) -> List<Line> {
  if quoter == :priya {
    return unquoted("-----Original Message-----\n{headers(email, "Sent")}") + email.paragraphs
  }

  deeper = email.paragraphs.map(line => Line { ..line, depth: line.depth + 1 })
  unquoted("On {email.sent}, {email.from.mailbox} wrote:") + deeper
}

fn with_replies(take quoted: List<Line>, script: [Str]) -> List<Line> {
  for line in script {
    (ending, some(reply)) = (line.strip_prefix("@ ") else continue).cut_text(" = ") else continue
    at = quoted.find_where(it => it.text.ends_with(ending)) else panic("{ending} isn't quoted")
    quoted.insert(at + 1, Line { depth: 0, text: reply })
  }

  quoted
}

fn write_out(email: Email) -> Text {
  var text = "{headers(email, "Date")}\n"
  for paragraph in email.paragraphs {
    marks = "> ".repeat(paragraph.depth)
    wrapped = wrapping.at_spaces(paragraph.text, email.from.line_width, word => F64(word.size))
    text.add("{marks}{wrapped.join("\n{marks}")}\n")
  }

  text
}
