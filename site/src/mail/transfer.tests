// Emails among Maya, Tom and Priya, headed in full. Every date is in February 2027.
import ../rules/cues { find_cues }
import ./tracing { read_thread }

pub const maya = "Maya Okafor <maya@tern.example>"
pub const tom = "Tom Becker <tom@hostwell.example>"
pub const priya = "Priya Nair <priya@northgate.example>"

pub fn email(sender: Str, to: Str, day: Int, body: Str, clock: Str = "09:00") -> Text {
  "From: {sender}\nDate: {day} Feb 2027 {clock}\nTo: {to}\nSubject: Transfer\n\n{body}\n\n"
}

pub fn wrote(sender: Str, day: Int) -> Text { "On {day} Feb 2027 09:00, {sender} wrote:" }

pub fn quoted(text: Str) -> Text { "> {text.replace("\n", "\n> ")}" }

// The sentences that are offered for review, each with its message's number and writer.
pub fn offered(paste: Str) -> List<Text> {
  thread = read_thread(paste)
  find_cues(thread).map(cue => {
    at = cue.passage.message
    "{at + 1} {thread.messages[at].sender}: {thread.text(cue.passage)}"
  })
}
