// Points out sentences that look like questions or promises. These are only hints: nothing is owed
// until a person marks it.
import ../mail/words { ends_question }
import ./item { Kind }
import ./layout
import ./passage { Passage }
import ./thread { Thread }

pub data Cue { passage: Passage, kind: Kind }

pub fn find_cues(thread: Thread) -> List<Cue> {
  var cues = List<Cue>()
  for number in 0..thread.messages.size {
    for section in layout.sections(thread, number) {
      for sentence in section.sentences() {
        words = thread.words(sentence.passage)
        if words[0].is_own() and likely_kind(words.map(word => word.key)) is some(kind) {
          cues.push(Cue { passage: sentence.passage, kind })
        }
      }
    }
  }

  cues
}

const requests: [Str] = [
  "please confirm", "please send", "please advise", "please provide", "could you",
]

const pledges: [Str] = ["i will", "i'll", "we will", "we'll", "i promise", "get back to you"]

pub fn likely_kind(keys: [Text]) -> Kind? {
  text = " {keys.map(key => key.trim_end_chars(ascii_set(".,!")).lower_ascii()).join(" ")} "
  if ends_question(keys[keys.size - 1]) or has_any(text, requests) { return :question }
  if has_any(text, pledges) { :promise } else { none }
}

fn has_any(text: Str, phrases: [Str]) -> Bool { phrases.any(phrase => text.contains(" {phrase} ")) }
