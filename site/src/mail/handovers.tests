// Two emails about an auth code, and the note that should come of them however they're written.
import time { Date }
import ../rules/cues { find_cues }
import ../rules/ledger { Ledger }
import ../rules/marking
import ../rules/message { spell }
import ../rules/note { write_note }
import ../rules/layout { sections }
import ./tracing { read_thread }

pub const toms_link = "https://portal.example/forms"
pub const safe_link = "https://safe.tern.example/?u=9d41"

pub const toms_request = """
  From: Tom Becker <tom@hostwell.example>
  Date: Mon, 1 Feb 2027 09:00
  To: Maya Okafor <maya@tern.example>
  Subject: Transfer

  Hi Maya,

  Can you send the auth code?
  I will upload the form to {toms_link} by Friday.

  Regards,
  Tom


  """

pub const sent_line = "Sent: Monday, February 1, 2027 4:00 AM"

// Maya's clock is five hours behind Tom's. She types her promise into her copy, which has `link`.
pub fn mayas_reply(link: Str) -> Text {
  """
    From: Maya Okafor <maya@tern.example>
    Date: Wed, 3 Feb 2027 11:00
    To: Tom Becker <tom@hostwell.example>
    Subject: RE: Transfer

    My answer is below.

    From: Tom Becker <tom@hostwell.example>
    {sent_line}
    To: Maya Okafor <maya@tern.example>
    Subject: Transfer

    Hi Maya,

    Can you send the auth code?
    I will send it tonight.
    I will upload the form to {link} by Friday.

    Regards,
    Tom


    """
}

pub fn in_either_order(one: Str, other: Str) -> Text { each(one + other, other + one) }

// The note, once every sentence that's offered has been marked.
pub fn note_of(paste: Str) -> List<Text> {
  thread = read_thread(paste)
  var ledger = Ledger()
  for cue in find_cues(thread) { _ = marking.mark(edit ledger, thread, cue.kind, cue.passage) }

  written = write_note(thread, ledger, Date { year: 2027, month: 3, day: 1 }, false)
  var lines: List<Text> = [written.summary]
  for part in written.parts {
    lines.push(part.heading)
    for entry in part.entries {
      lines.append(["{entry.tag} {entry.quotation}"] + entry.details)
    }
  }

  lines
}

pub fn three_debts(link: Str = toms_link) -> List<Text> {
  [
    "As of 1 Mar 2027, after 2 messages: 3 still owed, 0 settled.",
    "Maya Okafor owes Tom Becker",
    "Q1 “Can you send the auth code?”",
    "Asked 1 Feb, message 1; open 28 days.",
    "P3 “I will send it tonight.”",
    "Promised 3 Feb, message 2; open 26 days.",
    "Tom Becker owes Maya Okafor",
    "P2 “I will upload the form to {link} by Friday.”",
    "Promised 1 Feb, message 1; open 28 days.",
  ]
}

pub fn count_messages(paste: Str) -> Int { read_thread(paste).messages.size }

// The sentences of a message that can be read without opening a fold.
pub fn shown_in(paste: Str, number: Size) -> List<Text> {
  thread = read_thread(paste)
  sections(thread, number)
    .filter(it => not it.is_folded)
    .flat_map(it => it.sentences())
    .map(it => thread.text(it.passage))
}

// What each message says in its own right.
pub fn said_in(paste: Str) -> List<Text> {
  read_thread(paste).messages
    .map(it => "{it.sender}: {spell(it.words.filter(word => word.is_own()))}")
}
