// Makes up replies that quote with no heading, from clocks that are hours apart.
import unicode/wrapping
import ./tracing { read_thread }
import ./transfer { email, maya, offered, priya, quoted, tom }

type Minutes = Int where 0 <= it <= 1560
type Width = Int where 16 <= it <= 99

// Any two are dated within 26 hours, in whichever order. It quotes all of its parent, or just the
// question.
data Reply { parent: u8, dated: Minutes, trims: Bool, width: Width, place: u8 }

type Replies = List<Reply> where 1 <= it.size <= 5

fn question(number: Int) -> Text { "What became of order {number} at the registry?" }

fn dated(number: Int, minutes: Int, body: Str) -> Text {
  clock = "{((minutes + 1) / 60 % 24).zero_pad(2)}:{((minutes + 1) % 60).zero_pad(2)} +0000"
  email([maya, tom, priya][number % 3], maya, 1 + (minutes + 1) / 1440, body, clock: clock)
}

test "each comes after the email that it quotes, and each question is offered once" (all: Replies) {
  set_time_limit(2m)

  var bodies = List<Text>(), pasted = List<(u8, Text)>()
  for number, it in all {
    var body = "Hello,\n\n{question(number)}"
    if number > 0 {
      parent = Int(it.parent) % number
      rows = wrapping.at_spaces(question(parent), F64(it.width), word => F64(word.size))
      body.add("\n\n{quoted(if it.trims { rows.join("\n") } else { bodies[parent] })}\n\nYes.")
    }

    pasted.push((it.place, dated(number, it.dated, body)))
    bodies.push(body)
  }

  found = offered(pasted.sorted().map(it => it.1).join(""))
  expect found.size == all.size
  places = List.filled_by(
    all.size,
    number => found.find_where(it => it.ends_with(question(number))) else panic("it's offered"),
  )
  for number in 1..all.size {
    expect places[Int(all[number].parent) % number] < places[number]
  }
}
