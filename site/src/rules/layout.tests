import ../mail/tracing { read_thread }
import ../testing/email_builders { zoned_email }

fn sentences_of(text: Str) -> List<Text> {
  thread = read_thread(text)
  sections(thread, 0).flat_map(it => it.sentences()).map(it => thread.text(it.passage))
}

expect sentences_of("Hi Tom,\nIs it still\nlocked? Tell me.")
  == ["Hi Tom,", "Is it still locked?", "Tell me."]

expect sentences_of("Send:\n- the code\n- your ID") == ["Send:", "- the code", "- your ID"]

test "a reformatted line shows, but only a reply is set apart from the quoted paragraph" {
  thread = read_thread(
    zoned_email("Tom", "Maya", 1, "We have your form.\n• I will send the code.")
      + zoned_email("Maya", "Tom", 3, "> We have your form.\n> - I will send the code.\n> Good.")
  )

  all = sections(thread, 1)
  expect all.map(it => it.is_folded) == [false]
  expect all[0].paragraphs.map(it => it.sentences.map(one => thread.text(one.passage)).join(" "))
    == ["We have your form. - I will send the code.", "Good."]
}

const scraps: [Str] = [
  "\n", "\n\n", "\n> ", ">", " ", "Is it locked? ", "Yes", "é-", "移管", "<mailto:", "\n-----\n",
  "\nFrom: Maya <m@a>\n", "Sent: 4 Feb 2027 09:00\n", "Date: 31 Dec 9999 23:59 -1200\n",
  "\nOn 4 Feb 2027 09:00, Maya wrote:\n", "\n-----Original Message-----", "\nFrom: Tom\nSubject:\n",
]

test "whatever is pasted, every word is laid out once and in order" (picks: List<u8>, tail: Text) {
  set_time_limit(2m)
  thread = read_thread(picks.map(pick => scraps[Int(pick) % scraps.size]).join("") + tail)
  for number, email in thread.messages {
    var next = 0
    for sentence in sections(thread, number).flat_map(it => it.sentences()) {
      expect sentence.passage.start == next
      next = sentence.passage.end
    }

    expect next == email.words.size
  }
}
