// Makes up a chain of replies, whose writers type above what they quote, below it or both. Each
// mail program heads its quotation in its own way. The last email is pasted, and any of the others.
import ../testing/email_builders { email, gmail_wrote, maya, priya, quoted, tom }
import ../testing/readings { said_in }

type Program = gmail | apple | no_heading
type Posting = above | below | both

data Turn { program: Program, posting: Posting, is_parent_pasted: Bool }

type Turns = List<Turn> where 1 <= it.size <= 5

const writers: [Str] = [maya, tom, priya]

fn day(number: Int) -> Int { 1 + 2 * number }

fn Program.quote(self, parent: Int, body: Str) -> Text {
  writer = writers[parent % 3]
  match self {
    :gmail => "{gmail_wrote(writer, day(parent))}\n{quoted(body)}"
    :apple => quoted("On {day(parent)} Feb 2027, at 09:00, {writer} wrote:\n\n{body}")
    :no_heading => quoted(body)
  }
}

fn name(number: Int) -> Text { writers[number % 3].cut('<').0.trim() }

test "each email of a chain is a message with its writer's words, wherever they were typed" (
  turns: Turns,
) {
  set_time_limit(2m)

  var body = "Can you refund the second charge?", paste = ""
  var said: List<Text> = ["Maya Okafor: {body}"]
  for parent, turn in turns {
    // README.md's limit: quoted words that have neither a heading nor an original are the quoter's.
    if turn.is_parent_pasted or turn.program == :no_heading {
      paste.add(email(writers[parent % 3], writers[(parent + 1) % 3], day(parent), body))
    }

    number = parent + 1
    above: Text = if turn.posting == :below { "" } else { "Ticket {number} is open." }
    below: Text = if turn.posting == :above { "" } else { "I will send form {number} on Friday." }
    body = "{above}\n\n{turn.program.quote(parent, body)}\n\n{below}".trim()
    said.push("{name(number)}: {"{above} {below}".trim()}")
  }

  paste.add(email(writers[turns.size % 3], maya, day(turns.size), body))
  expect said_in(paste) == said
}
