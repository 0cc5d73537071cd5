// The parts that a test builds its own paste from. Every date is in February 2027.
import time { Date }

pub const maya = "Maya Okafor <maya@tern.example>"
pub const tom = "Tom Becker <tom@hostwell.example>"
pub const priya = "Priya Nair <priya@northgate.example>"

// The usual choice. It takes whole mailboxes such as `maya`, and gives no zone.
pub fn email(sender: Str, to: Str, day: Int, body: Str, clock: Str = "09:00") -> Text {
  "From: {sender}\nDate: {day} Feb 2027 {clock}\nTo: {to}\nSubject: Transfer\n\n{body}\n\n"
}

// For a test whose times have to be sure, or that needs other people. It takes first names.
pub fn zoned_email(sender: Str, to: Str, day: Int, body: Str) -> Text {
  """
    From: {sender} <{sender}@a.example>
    To: {to} <{to}@a.example>
    Date: {day} Feb 2027 09:00 +0000
    Subject: Re: Transfer

    {body}


    """
}

// The two "wrote:" lines differ by ", at", which can decide whose the lines below them are.
pub fn gmail_wrote(sender: Str, day: Int) -> Text { "On {day} Feb 2027 09:00, {sender} wrote:" }

pub fn apple_wrote(sender: Str, day: Int) -> Text { "On {day} Feb 2027, at 09:00, {sender} wrote:" }

pub fn quoted(text: Str) -> Text { "> {text.replace("\n", "\n> ")}" }

// The way that Outlook quotes a message, with no ">" marks.
pub fn original_message(sender: Str, day: Int, body: Str) -> Text {
  "-----Original Message-----\nFrom: {sender}\nSent: February {day}, 2027 9:00 AM\n\n{body}\n\n"
}

pub fn in_either_order(one: Str, other: Str) -> Text { each(one + other, other + one) }

pub const footer = "Priya Nair, Northgate Registrar Support. "
  + "This message is confidential and is meant only for the person to whom it is addressed. "
  + "If you have received it in error, please tell the sender and delete it."

pub const warning = "CAUTION: This email came from outside Hostwell."

pub fn february(day: time.Day) -> Date { Date { year: 2027, month: 2, day } }
