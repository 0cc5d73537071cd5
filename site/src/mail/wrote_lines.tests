// Whose the lines under a "wrote:" line are.
//
// Makes up a chain of replies, whose writers type above what they quote, below it or both. Each
// mail program heads its quotation in its own way. The last email is pasted, and any of the others.
import test_tabs { css }
import ../testing/email_builders { email, gmail_wrote, maya, priya, quoted, tom }
import ../testing/readings { said_in }
import ../testing/saved_marks { saved_mark }
import ../testing/visits { mark_offered, note_lines, open_saved, open_thread }

type Program = gmail | apple | no_heading
type Posting = above | below | both

data Turn { program: Program, posting: Posting, is_parent_pasted: Bool }

type Turns = List<Turn> where 1 <= it.size <= 5

const writers: [Str] = [maya, tom, priya]

fn day(number: Int) -> Int { 1 + 2 * number }

fn Program.quote(self, parent: Int, body: Str) -> Text {
  writer = writers[parent % 3]
  match self {
    :gmail => "{gmail_wrote(writer, day(parent))}\n{quoted(body)}"
    :apple => quoted("On {day(parent)} Feb 2027, at 09:00, {writer} wrote:\n\n{body}")
    :no_heading => quoted(body)
  }
}

fn name(number: Int) -> Text { writers[number % 3].cut('<').0.trim() }

test "each email of a chain is a message with its writer's words, wherever they were typed" (
  turns: Turns,
) {
  set_time_limit(2m)

  var body = "Can you refund the second charge?", paste = ""
  var said: List<Text> = ["Maya Okafor: {body}"]
  for parent, turn in turns {
    // README.md's limit: quoted words that have neither a heading nor an original are the quoter's.
    if turn.is_parent_pasted or turn.program == :no_heading {
      paste.add(email(writers[parent % 3], writers[(parent + 1) % 3], day(parent), body))
    }

    number = parent + 1
    above: Text = if turn.posting == :below { "" } else { "Ticket {number} is open." }
    below: Text = if turn.posting == :above { "" } else { "I will send form {number} on Friday." }
    body = "{above}\n\n{turn.program.quote(parent, body)}\n\n{below}".trim()
    said.push("{name(number)}: {"{above} {below}".trim()}")
  }

  paste.add(email(writers[turns.size % 3], maya, day(turns.size), body))
  expect said_in(paste) == said
}

// Tom answered below Maya's question, and her Apple Mail quotes all of that.
const question = "Can you refund the second charge?"
const promise = "I will refund it on Friday."
const toms_heading = "> {gmail_wrote(maya, 1)}\n"

const chaser = email(maya, tom, 8, """
  It has not arrived.

  > On 3 Feb 2027, at 09:00, {tom} wrote:
  >
  {toms_heading}>> {question}
  >
  > {promise}
  """)

const toms_debts: List<Text> = [
  "As of 1 Mar 2027, after 3 messages: 2 still owed, 0 settled.",
  "Tom Becker owes Maya Okafor",
  "Q1 “{question}”",
  "Asked 1 Feb, message 1; open 28 days.",
  "P2 “{promise}”",
  "Promised 3 Feb, message 2; open 26 days.",
]

test "Tom's message is recovered, and he owes both the answer and his promise" with test_tabs {
  set_time_limit(2m)
  first = email(maya, tom, 1, question)
  tab = open_thread(each(chaser, first + chaser, first + chaser.replace(toms_heading, "")))
  expect tab.texts(css(".cues b")) == ["2 sentences"]
  mark_offered(tab, ["q", "p"])
  expect note_lines(tab) == toms_debts
}

test "his promise is his in a thread that was saved while it was taken for Maya's" with test_tabs {
  set_time_limit(2m)
  tab = open_saved(chaser, [
    saved_mark(1, :question, question, "Maya Okafor", "01T09:00", (0, 0)),
    saved_mark(2, :promise, promise, "Maya Okafor", "08T09:00", (1, 10)),
  ])

  expect tab.count(css(".owed .warning")) == 0 and note_lines(tab) == toms_debts
}
