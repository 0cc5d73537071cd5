import ../mail/tracing { read_thread }
import ../mail/words { keys }
import ./example_marks { example_ledger }

const paste = example_paste(Date { year: 2027, month: 1, day: 8 })

test "each of the twenty messages is credited with just what the story has its writer type" {
  messages = read_thread(paste).messages
  expect messages.size == 20
  for at, part in story.split_text("# ")[1..] {
    script = part.lines()
    said = script[1..].filter(line => not line.starts_with("@")).join(" ")
    replies = script.filter_map(line => line.cut_text(" = ").1).join(" ")
    signature = person(script[0].cut(' ').0).signature

    own = messages[at].words.filter(word => word.origin is none).map(word => word.key)
    expect own == keys("{said} {signature} {replies}")
  }
}

test "its marks all keep the rules" {
  open = example_ledger(read_thread(paste)).in_order().filter(item => item.is_open())
  expect open.map(item => item.tag()) == ["Q2", "Q4", "Q6", "P8"]
}
