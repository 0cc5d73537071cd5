// The handover note: who owes what to whom, and for how long.
import time { Date }
import ./item { Item }
import ./ledger { Ledger }
import ./standing
import ./thread { Thread }
import ./wording

pub data Entry { key tag: Text, quotation: Text, details: List<Text> }
pub data Part { heading: Text, entries: List<Entry> }
pub data Note { title: Text, summary: Text, parts: List<Part> }

// Whether the entry names the item and quotes it, and says when it was written and how it stands.
// No answer, due date or remark is left out, and nor is its being chased or waiting.
spec fn tells_of(entry: Entry, thread: Thread, ledger: Ledger, item: Item, today: Date) -> Bool {
  opaque

  source = wording.citation(thread, item.passage)
  entry.tag == "{item.kind.letter}{item.id}"
    and entry.quotation == "“{thread.text(item.passage)}”"
    and entry.details.size > 0
    and entry.details[0] == "{item.kind.made} {source}; {wording.wait(thread, item, today)}."
    and (if wording.deadline(item, today) is some(due) { entry.details.has("{due}.") })
    and (if wording.outside_credit(item) is some(line) { entry.details.has(line) })
    and (if wording.chasing(thread, item) is some(line) { entry.details.has(line) })
    and (every line in waiting_lines(thread, ledger, item) { entry.details.has(line) })
    and (item.terms.remark == "" or entry.details.has("Remark: {item.terms.remark}"))
    and every answer in item.answers {
      entry.details.has("{wording.credit(thread, item, answer)}: “{thread.text(answer.passage)}”")
    }
}

// Whether the part has one entry for each of these items, and no other.
spec fn lists(part: Part, thread: Thread, ledger: Ledger, items: [Item], today: Date) -> Bool {
  part.entries.size == items.size
    and every at, item in items { tells_of(part.entries[at], thread, ledger, item, today) }
}

pub fn write_note(thread: Thread, ledger: Ledger, today: Date, lists_settled: Bool) -> Note {
  // It has a part for each debt, then any for what's settled, and nothing else.
  spec debts = standing.debts(ledger)
  spec has_settled_part = lists_settled and ledger.count_open() < ledger.items.size
  claim result.parts.size == debts.size + Int(has_settled_part)
  claim every at, debt in debts {
    result.parts[at].heading == "{debt.owed_by} owes {debt.owed_to}"
      and lists(result.parts[at], thread, ledger, debt.items, today)
  }

  claim if has_settled_part {
    last = result.parts[debts.size]
    last.heading == "Settled" and lists(last, thread, ledger, standing.settled(ledger), today)
  }

  // The next agent hears of everything that's open, under the right names.
  claim every _, item in ledger.items {
    if item.is_open() {
      any part in result.parts {
        part.heading == "{item.terms.owed_by} owes {item.terms.owed_to}"
          and any it in part.entries { tells_of(it, thread, ledger, item, today) }
      }
    }
  }

  spec open_count = ledger.count_open()
  claim if not ledger.items.is_empty() {
    result.summary.ends_with(
      ": {open_count} still owed, {ledger.items.size - open_count} settled.{ready_sentence(ledger)}"
    )
  }

  var parts = standing.debts(ledger).map(debt => Part {
    heading: "{debt.owed_by} owes {debt.owed_to}",
    entries: debt.items.map(item => entry(thread, ledger, item, today)),
  })

  prove every at, debt in debts { lists(parts[at], thread, ledger, debt.items, today) }
  prove every _, item in ledger.items { ledger.in_order().has(item) }
  prove every at, debt in debts {
    every item in debt.items {
      parts[at].heading == "{item.terms.owed_by} owes {item.terms.owed_to}"
        and any it in parts[at].entries { tells_of(it, thread, ledger, item, today) }
    }
  }

  settled = standing.settled(ledger)
  tally: Text = if ledger.items.is_empty() {
    "nothing has been marked yet"
  } else {
    "{ledger.items.size - settled.size} still owed, {settled.size} settled"
  }

  if lists_settled and not settled.is_empty() {
    parts.push(Part {
      heading: "Settled",
      entries: settled.map(item => entry(thread, ledger, item, today)),
    })
  }

  length = thread.messages.size.with_noun("message", "messages")
  summary = "As of {wording.long_date(today)}, after {length}: {tally}.{ready_sentence(ledger)}"
  Note { title: "Handover: {wording.title(thread)}", summary, parts }
}

fn entry(thread: Thread, ledger: Ledger, item: Item, today: Date) -> Entry {
  claim tells_of(result, thread, ledger, item, today)

  source = wording.citation(thread, item.passage)
  var details: List<Text> = ["{item.kind.made} {source}; {wording.wait(thread, item, today)}."]
  if wording.deadline(item, today) is some(deadline) { details.push("{deadline}.") }
  for answer in standing.answers_in_order(item) {
    details.push("{wording.credit(thread, item, answer)}: “{thread.text(answer.passage)}”")
  }

  if wording.outside_credit(item) is some(line) { details.push(line) }
  if wording.chasing(thread, item) is some(line) { details.push(line) }
  details.append(waiting_lines(thread, ledger, item))
  if not item.terms.remark.is_empty() { details.push("Remark: {item.terms.remark}") }
  Entry { tag: item.tag(), quotation: "“{thread.text(item.passage)}”", details }
}

fn waiting_lines(thread: Thread, ledger: Ledger, item: Item) -> List<Text> {
  spec awaited = ledger.awaited_by(item.id)
  claim result.size == if item.is_open() { awaited.size } else { 0 }
  claim every at, line in result { line == wording.waiting_on(thread, awaited[at]) }

  if not item.is_open() { return [] }
  ledger.awaited_by(item.id).map(other => wording.waiting_on(thread, other))
}

// It follows the summary's counts, and so begins with a space.
fn ready_sentence(ledger: Ledger) -> Text {
  claim result.is_empty() == every item in ledger.in_order() { not standing.is_ready(ledger, item) }

  ready = ledger.in_order().filter(item => standing.is_ready(ledger, item))
  if ready.is_empty() { return "" }
  " Ready to follow up: {ready.map(item => item.tag()).join(", ")}."
}

// A note that's written before the review is over shouldn't pass for a complete one.
pub fn Note.with_unreviewed(self, count: Int) -> Note {
  claim result.parts == @parts and result.summary.starts_with(@summary)
  claim (result.summary == @summary) == (count == 0)

  if count == 0 { return self }

  cues = count.with_noun("possible question or promise", "possible questions or promises")
  Note { ..self, summary: "{@summary} Not yet reviewed: {cues}." }
}

spec fn Entry.printed(self) -> [u8] {
  "- {@tag} {@quotation}\n".bytes + @details.flat_map(detail => "  {detail}\n".bytes)
}

spec fn Part.printed(self) -> [u8] {
  "\n{@heading}\n".bytes + @entries.flat_map(it => it.printed())
}

// Plain text, to paste into a ticket.
pub fn Note.as_text(self) -> Text {
  claim result == "{@title}\n{@summary}\n".bytes + @parts.flat_map(part => part.printed())

  var text = "{@title}\n{@summary}\n"
  for part in @parts {
    text.add("\n{part.heading}\n")
    for each_entry in part.entries {
      text.add("- {each_entry.tag} {each_entry.quotation}\n")
      for detail in each_entry.details { text.add("  {detail}\n") }
    }
  }

  text
}
