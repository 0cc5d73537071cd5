// The handover note: who owes what to whom, and for how long.
import time { Date }
import ./item { Item }
import ./ledger { Ledger }
import ./standing
import ./thread { Thread }
import ./wording

pub data Entry { key tag: Text, quotation: Text, details: List<Text> }
pub data Part { heading: Text, entries: List<Entry> }
pub data Note { title: Text, summary: Text, parts: List<Part> }

// Whether the entry names the item and quotes it, and says when it was written and how it stands.
// No answer, due date or remark is left out, and nor is its being chased.
spec fn tells_of(entry: Entry, thread: Thread, item: Item, today: Date) -> Bool {
  opaque

  source = wording.citation(thread, item.passage)
  entry.tag == "{item.kind.letter}{item.id}"
    and entry.quotation == "“{thread.text(item.passage)}”"
    and entry.details.size > 0
    and entry.details[0] == "{item.kind.made} {source}; {wording.wait(thread, item, today)}."
    and (if wording.deadline(item, today) is some(due) { entry.details.has("{due}.") })
    and (if wording.chasing(thread, item) is some(line) { entry.details.has(line) })
    and (item.terms.remark == "" or entry.details.has("Remark: {item.terms.remark}"))
    and every answer in item.answers {
      entry.details.has("{wording.credit(thread, item, answer)}: “{thread.text(answer.passage)}”")
    }
}

// Whether the part has one entry for each of these items, and no other.
spec fn lists(part: Part, thread: Thread, items: [Item], today: Date) -> Bool {
  part.entries.size == items.size
    and every at, item in items { tells_of(part.entries[at], thread, item, today) }
}

pub fn write_note(thread: Thread, ledger: Ledger, today: Date, lists_settled: Bool) -> Note {
  // It has a part for each debt, then any for what's settled, and nothing else.
  spec debts = standing.debts(ledger)
  spec has_settled_part = lists_settled and ledger.count_open() < ledger.items.size
  claim result.parts.size == debts.size + Int(has_settled_part)
  claim every at, debt in debts {
    result.parts[at].heading == "{debt.owed_by} owes {debt.owed_to}"
      and lists(result.parts[at], thread, debt.items, today)
  }

  claim if has_settled_part {
    last = result.parts[debts.size]
    last.heading == "Settled" and lists(last, thread, standing.settled(ledger), today)
  }

  // The next agent hears of everything that's open, under the right names.
  claim every _, item in ledger.items {
    if item.is_open() {
      any part in result.parts {
        part.heading == "{item.terms.owed_by} owes {item.terms.owed_to}"
          and any it in part.entries { tells_of(it, thread, item, today) }
      }
    }
  }

  spec open_count = ledger.count_open()
  claim if not ledger.items.is_empty() {
    result.summary.ends_with(": {open_count} still owed, {ledger.items.size - open_count} settled.")
  }

  var parts = standing.debts(ledger).map(debt => Part {
    heading: "{debt.owed_by} owes {debt.owed_to}",
    entries: debt.items.map(item => entry(thread, item, today)),
  })

  prove every at, debt in debts { lists(parts[at], thread, debt.items, today) }
  prove every _, item in ledger.items { ledger.in_order().has(item) }
  prove every at, debt in debts {
    every item in debt.items {
      parts[at].heading == "{item.terms.owed_by} owes {item.terms.owed_to}"
        and any it in parts[at].entries { tells_of(it, thread, item, today) }
    }
  }

  settled = standing.settled(ledger)
  tally: Text = if ledger.items.is_empty() {
    "nothing has been marked yet"
  } else {
    "{ledger.items.size - settled.size} still owed, {settled.size} settled"
  }

  if lists_settled and not settled.is_empty() {
    parts.push(Part {
      heading: "Settled",
      entries: settled.map(item => entry(thread, item, today)),
    })
  }

  length = thread.messages.size.with_noun("message", "messages")
  summary = "As of {wording.long_date(today)}, after {length}: {tally}."
  Note { title: "Handover: {wording.title(thread)}", summary, parts }
}

fn entry(thread: Thread, item: Item, today: Date) -> Entry {
  claim tells_of(result, thread, item, today)

  source = wording.citation(thread, item.passage)
  var details: List<Text> = ["{item.kind.made} {source}; {wording.wait(thread, item, today)}."]
  if wording.deadline(item, today) is some(deadline) { details.push("{deadline}.") }
  for answer in standing.answers_in_order(item) {
    details.push("{wording.credit(thread, item, answer)}: “{thread.text(answer.passage)}”")
  }

  if wording.chasing(thread, item) is some(line) { details.push(line) }
  if not item.terms.remark.is_empty() { details.push("Remark: {item.terms.remark}") }
  Entry { tag: item.tag(), quotation: "“{thread.text(item.passage)}”", details }
}

// A note that's written before the review is over shouldn't pass for a complete one.
pub fn Note.with_unreviewed(self, count: Int) -> Note {
  claim result.parts == @parts and result.summary.starts_with(@summary)
  claim (result.summary == @summary) == (count == 0)

  if count == 0 { return self }

  cues = count.with_noun("possible question or promise", "possible questions or promises")
  Note { ..self, summary: "{@summary} Not yet reviewed: {cues}." }
}

spec fn Entry.printed(self) -> [u8] {
  "- {@tag} {@quotation}\n".bytes + @details.flat_map(detail => "  {detail}\n".bytes)
}

spec fn Part.printed(self) -> [u8] {
  "\n{@heading}\n".bytes + @entries.flat_map(it => it.printed())
}

// Plain text, to paste into a ticket.
pub fn Note.as_text(self) -> Text {
  claim result == "{@title}\n{@summary}\n".bytes + @parts.flat_map(part => part.printed())

  var text = "{@title}\n{@summary}\n"
  for part in @parts {
    text.add("\n{part.heading}\n")
    for each_entry in part.entries {
      text.add("- {each_entry.tag} {each_entry.quotation}\n")
      for detail in each_entry.details { text.add("  {detail}\n") }
    }
  }

  text
}
