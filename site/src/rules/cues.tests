import ../mail/tracing { read_thread }
import ../testing/email_builders { zoned_email }

test "each cue is found once, where it was first written" {
  emails = read_thread(
    zoned_email("Maya", "Tom", 1, "Is it locked? The API will do. Please advise.")
      + zoned_email("Tom", "Maya", 3, "> Is it locked?\nI’ll check.")
  )

  expect find_cues(emails).map(cue => "{cue.kind.letter} {emails.text(cue.passage)}")
    == ["Q Is it locked?", "Q Please advise.", "P I’ll check."]
}
