// Makes up whole conversations, in which it's known who typed each word, and reads them back.
import unicode/wrapping
import ../rules/folding { folds }
import ../rules/ledger { Ledger }
import ../rules/marking
import ../rules/message { spell }
import ../rules/passage { Passage }
import ../rules/thread { Thread }
import ../testing/email_builders { apple_wrote, zoned_email }
import ./tracing { read_thread }

type Width = Int where 12 <= it <= 72
type Habit = top_post | between_lines | between_lines_with_marks
data Turn { parent: u8, habit: Habit, width: Width }

data Paragraph { depth: Int, text: Text, is_heading: Bool = false }

const names: [Str] = ["Maya", "Tom", "Priya"]
const answer = "Yes, it is."

fn question(number: Int) -> Text {
  "Is the domain re-locked for order {number} at the registry?"
}

fn greeting(number: Int) -> List<Paragraph> {
  ["Hello,", question(number), "Thanks"].map(text => Paragraph { depth: 0, text })
}

fn reply(number: Int, parent: Int, quoted: [Paragraph], habit: Habit) -> List<Paragraph> {
  var all = greeting(number)
  all.push(Paragraph {
    depth: 0,
    text: apple_wrote(names[parent % 3], 1 + 2 * parent),
    is_heading: true,
  })

  for paragraph in quoted {
    all.push(Paragraph { ..paragraph, depth: paragraph.depth + 1 })
    if habit != :top_post and paragraph.text == question(parent) {
      all.push(Paragraph { depth: if habit == :between_lines { 0 } else { 1 }, text: answer })
    }
  }

  all
}

fn written(paragraphs: [Paragraph], width: Int) -> Text {
  var text = ""
  for paragraph in paragraphs {
    room = if paragraph.is_heading { 99.0 } else { F64(width) }
    for line in wrapping.at_spaces(paragraph.text, room, word => F64(word.size)) {
      text.add("{"> ".repeat(paragraph.depth)}{line}\n")
    }
  }

  text
}

fn conversation(turns: [Turn]) -> List<Text> {
  var bodies: List<List<Paragraph>> = [greeting(0)]
  var mails: List<Text> = [zoned_email("Maya", "Tom", 1, written(bodies[0], 72))]
  for turn in turns {
    number = bodies.size
    parent = Int(turn.parent) % number
    body = reply(number, parent, bodies[parent], turn.habit)
    mails.push(
      zoned_email(names[number % 3], names[parent % 3], 1 + 2 * number, written(body, turn.width))
    )
    bodies.push(body)
  }

  mails
}

// Tries to mark the end of every copy of every question, and says how many items that makes.
fn questions_counted(thread: Thread) -> Int {
  var ledger = Ledger()
  for at, message in reverse thread.messages {
    for i, word in message.words {
      if word.key != "registry?" { continue }
      selected = Passage { message: at, start: i - 5, end: i + 1 }
      _ = marking.mark(edit ledger, thread, :question, selected) catch :already_marked { 0 }
    }
  }

  ledger.items.size
}

test "each word is credited to whoever typed it" (all_turns: List<Turn>, is_newest_first: Bool) {
  set_time_limit(2m)

  // February has room for this many, two days apart.
  turns = all_turns[..min(all_turns.size, 13)]
  mails = conversation(turns)
  thread = read_thread((if is_newest_first { mails.reversed() } else { mails }).join(""))

  expect thread.messages.size == turns.size + 1
  expect questions_counted(thread) == turns.size + 1
  for i, turn in turns {
    message = thread.messages[i + 1]
    typed = "Hello, {question(i + 1)} Thanks"
      + if turn.habit == :top_post { "" } else { " {answer}" }
    expect spell(message.words.filter(word => word.origin is none)) == typed
    expect folds(message).last() == true
  }
}
