// Makes up pastes in which different emails are easy to take for one: they have few writers and
// few times, share a footer, and may say nothing. However those are read, no word may be lost.
import ../testing/email_builders { footer }
import ./tracing { read_thread }

type Writer = maya | tom
type Label = date | sent
type Manner = marked | outlook | forwarded
type Count = Int where 0 <= it <= 2

table Wait | hours: Int {
  no_time  | 0
  an_hour  | 1
}

data Reply { parent: u8, manner: Manner, types_into_copy: Bool }

data Email {
  writer: Writer,
  label: Label,
  wait: Wait,
  sentences: Count,
  has_footer: Bool,
  reply: Reply?,
  times_pasted: Count,
  place: u8,
}

type Emails = List<Email> where it.size <= 5

data Written { sender: Text, sent: Text, body: Text }

fn Written.headed(self, label: Label) -> Text {
  field = if label == :date { "Date" } else { "Sent" }
  "From: {@sender}\n{field}: {@sent}\nSubject: Transfer\n\n{@body}\n\n"
}

fn quotation(parent: Written, manner: Manner) -> Text {
  match manner {
    :marked => "On {parent.sent}, {parent.sender} wrote:\n> {parent.body.replace("\n", "\n> ")}"
    :outlook => parent.headed(:sent)
    :forwarded => "---- Forwarded message ----\n{parent.headed(:date)}"
  }
}

// Each sentence has a word that no other does, which begins with "#".
fn paste_of(emails: [Email]) -> Text {
  var all = List<Written>(), pasted = List<(u8, Text)>(), hour = 10
  for number, email in emails {
    hour += email.wait.hours
    var body = List.filled_by(email.sentences, i => "Is order #{number}.{i} paid?\n").join("")
    if email.has_footer { body.add("{footer}\n") }
    if email.reply is some(reply) and number > 0 {
      var parent = copy all[Int(reply.parent) % number]
      if reply.types_into_copy {
        parent.body = "I will send form #{number} today.\n{parent.body}"
      }

      body.add(quotation(parent, reply.manner))
    }

    name = email.writer.name
    written = Written { sender: "{name} <{name}@a.example>", sent: "3 Feb 2027 {hour}:00", body }
    pasted.push((email.place, written.headed(email.label).repeat(email.times_pasted)))
    all.push(written)
  }

  pasted.sorted_by(it => it.0).map(it => it.1).join("")
}

test "every sentence that's pasted is in the thread, as someone's own words" (emails: Emails) {
  set_time_limit(2m)

  paste = paste_of(emails)
  words = read_thread(paste).messages.flat_map(it => it.words).filter(word => word.is_own())
  missing = paste.words().list().filter(word => {
    word.starts_with("#") and not words.any(it => it.text == word)
  })

  expect missing == []
}
