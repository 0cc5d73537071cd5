// Makes up pastes that have no email in common, headed in every way that a paste can be. Adding one
// to another mustn't change how either is read.
import ../rules/message { spell }
import ./letters { with_added }
import ./tracing { read_thread }

type Form = full | by_hand | undated | printout | forwarded | unmarked_attribution | byline
type Body = question | opens_with_quotation | ends_with_quotation | resembles_headers
type Day = Int where 1 <= it <= 3

data Email { form: Form, body: Body, day: Day }

type Paste = List<Email> where 1 <= it.size <= 3

fn Email.written(self, name: Str) -> Text {
  (mailbox, day) = ("{name} <{name}@a.example>", "{@day} Feb 2027")
  heading: Text = match @form {
    :full => "From: {mailbox}\nDate: {day} 09:00\nSubject: Transfer"
    :by_hand => "From: {name}\nDate: {day}"
    :undated => "From: {mailbox}\nTo: Maya"
    :printout => "From: {mailbox}\nSent: {day} 09:00"
    :forwarded => "-----Original Message-----\nFrom: {mailbox}\nSent: {day} 09:00"
    :unmarked_attribution => "On {day} 09:00, {mailbox} wrote:"
    :byline => "{mailbox} {day} 09:00"
  }

  body: Text = match @body {
    :question => "{name}?"
    :opens_with_quotation => "> {name}?\n{name}."
    :ends_with_quotation => "{name}.\n> {name}?"
    :resembles_headers => "{name}:\nFrom: Old{name}\nTo: New{name}"
  }

  "{heading}\n\n{body}\n"
}

// Every email has a writer and words of its own.
fn text_of(paste: Paste, prefix: Str) -> Text {
  List.filled_by(paste.size, i => paste[i].written("{prefix}{i}")).join("\n")
}

fn messages_in(paste: Str) -> List<Text> {
  read_thread(paste).messages.map(it => "{it.sender}: {spell(it.words)}").sorted()
}

test "added mail is read as it would be by itself" (first: Paste, second: Paste) {
  set_time_limit(2m)

  (earlier, more) = (text_of(first, "Ann"), text_of(second, "Bo"))
  expect messages_in(with_added(earlier, more))
    == (messages_in(earlier) + messages_in(more)).sorted()
}
