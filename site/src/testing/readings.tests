// What the reader makes of a paste, in forms that a test can compare without opening the page.
import time { Date }
import ../mail/tracing { read_thread }
import ../rules/cues { find_cues }
import ../rules/layout { sections }
import ../rules/ledger { Ledger }
import ../rules/marking
import ../rules/message { spell }
import ../rules/note { write_note }

pub fn count_messages(paste: Str) -> Int { read_thread(paste).messages.size }

// What each message says in its own right.
pub fn said_in(paste: Str) -> List<Text> {
  read_thread(paste).messages
    .map(it => "{it.sender}: {spell(it.words.filter(word => word.is_own()))}")
}

// The sentences of a message that can be read without opening a fold.
pub fn shown_in(paste: Str, number: Size) -> List<Text> {
  thread = read_thread(paste)
  sections(thread, number)
    .filter(it => not it.is_folded)
    .flat_map(it => it.sentences())
    .map(it => thread.text(it.passage))
}

// The sentences that are offered for review, each with its message's number and writer.
pub fn offered(paste: Str) -> List<Text> {
  thread = read_thread(paste)
  find_cues(thread).map(cue => {
    at = cue.passage.message
    "{at + 1} {thread.messages[at].sender}: {thread.text(cue.passage)}"
  })
}

// The note, once every sentence that's offered has been marked.
pub fn note_of(paste: Str) -> List<Text> {
  thread = read_thread(paste)
  var ledger = Ledger()
  for cue in find_cues(thread) { _ = marking.mark(edit ledger, thread, cue.kind, cue.passage) }

  written = write_note(thread, ledger, Date { year: 2027, month: 3, day: 1 }, false)
  var lines: List<Text> = [written.summary]
  for part in written.parts {
    lines.push(part.heading)
    for entry in part.entries {
      lines.append(["{entry.tag} {entry.quotation}"] + entry.details)
    }
  }

  lines
}
