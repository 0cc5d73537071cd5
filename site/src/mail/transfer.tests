// Emails among Maya, Tom and Priya, headed in full. Every date is in February 2027.

pub const maya = "Maya Okafor <maya@tern.example>"
pub const tom = "Tom Becker <tom@hostwell.example>"

pub fn email(sender: Str, to: Str, day: Int, body: Str, clock: Str = "09:00") -> Text {
  "From: {sender}\nDate: {day} Feb 2027 {clock}\nTo: {to}\nSubject: Transfer\n\n{body}\n\n"
}

pub fn wrote(sender: Str, day: Int) -> Text { "On {day} Feb 2027 09:00, {sender} wrote:" }

pub fn quoted(text: Str) -> Text { "> {text.replace("\n", "\n> ")}" }
