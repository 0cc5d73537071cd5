import ../mail/pastes { mail }
import ../mail/tracing { read_thread }

test "each cue is found once, where it was first written" {
  emails = read_thread(
    mail("Maya", "Tom", 1, "Is it locked? The API will do. Please advise.")
      + mail("Tom", "Maya", 3, "> Is it locked?\nI’ll check.")
  )

  expect find_cues(emails).map(cue => "{cue.kind.letter} {emails.text(cue.passage)}")
    == ["Q Is it locked?", "Q Please advise.", "P I’ll check."]
}
