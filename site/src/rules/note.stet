// The handover note: who owes what to whom, and for how long.
import time { Date }
import ./item { Item }
import ./ledger { Ledger }
import ./standing
import ./thread { Thread }
import ./wording

pub data Entry { key tag: Text, quotation: Text, details: List<Text> }
pub data Part { heading: Text, entries: List<Entry> }
pub data Note { title: Text, summary: Text, parts: List<Part> }

pub fn write_note(thread: Thread, ledger: Ledger, today: Date, lists_settled: Bool) -> Note {
  var parts = standing.debts(ledger).map(debt => Part {
    heading: "{debt.owed_by} owes {debt.owed_to}",
    entries: debt.items.map(item => entry(thread, item, today)),
  })

  settled = standing.settled(ledger)
  tally: Text = if ledger.items.is_empty() {
    "nothing has been marked yet"
  } else {
    "{ledger.items.size - settled.size} still owed, {settled.size} settled"
  }

  if lists_settled and not settled.is_empty() {
    parts.push(Part {
      heading: "Settled",
      entries: settled.map(item => entry(thread, item, today)),
    })
  }

  length = thread.messages.size.with_noun("message", "messages")
  summary = "As of {wording.long_date(today)}, after {length}: {tally}."
  Note { title: "Handover: {wording.title(thread)}", summary, parts }
}

fn entry(thread: Thread, item: Item, today: Date) -> Entry {
  source = wording.citation(thread, item.passage)
  var details: List<Text> = ["{item.kind.made} {source}; {wording.wait(thread, item, today)}."]
  if wording.deadline(item, today) is some(deadline) { details.push("{deadline}.") }
  for answer in standing.answers_in_order(item) {
    details.push("{wording.credit(thread, item, answer)}: “{thread.text(answer.passage)}”")
  }

  if not item.terms.remark.is_empty() { details.push("Remark: {item.terms.remark}") }
  Entry { tag: item.tag(), quotation: "“{thread.text(item.passage)}”", details }
}

// A note that's written before the review is over shouldn't pass for a complete one.
pub fn Note.with_unreviewed(self, count: Int) -> Note {
  if count == 0 { return self }

  cues = count.with_noun("possible question or promise", "possible questions or promises")
  Note { ..self, summary: "{@summary} Not yet reviewed: {cues}." }
}

// Plain text, to paste into a ticket.
pub fn Note.as_text(self) -> Text {
  var text = "{@title}\n{@summary}\n"
  for part in @parts {
    text.add("\n{part.heading}\n")
    for each_entry in part.entries {
      text.add("- {each_entry.tag} {each_entry.quotation}\n")
      for detail in each_entry.details { text.add("  {detail}\n") }
    }
  }

  text
}
