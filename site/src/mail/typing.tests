// Makes up replies that are hard to tell from the quotation that they're typed into. Each begins or
// ends as a sentence there does, which may have been cut, or be an earlier reply. The quotations
// give the very minute and keep their questions, so they're copies though words are swapped.
import unicode/wrapping
import ../rules/cues { find_cues }
import ../rules/message { spell }
import ../testing/email_builders { apple_wrote, original_message, zoned_email }
import ./tracing { read_thread }

const names: [Str] = ["Maya", "Tom", "Priya"]

type Role = heading | question | statement
data Piece { role: Role, text: Text, depth: Int = 0 }

fn pieces_of(texts: [Text]) -> List<Piece> {
  texts.map(text => Piece { role: if text.ends_with("?") { :question } else { :statement }, text })
}

const first_email = pieces_of([
  "We were billed 2 times for the transfer.",
  "Can you refund the second charge?",
  "I have to tell the bank by 5 on Friday.",
  "Is the domain still locked at the old registrar?",
  "I will send the signed form 7 to the registry today, and let you know what they say.",
])

fn opening(number: Int) -> List<Piece> {
  pieces_of([
    "Ticket 9{number} is open.",
    "Who has order {number} now, and where is its code?",
    "Will you tell us when the registry has dealt with case {number}, and what it decided?",
  ])
}

type Count = Int where 0 <= it <= 12

// It's typed after one of the quoted pieces, and is modeled on another. It has up to `head` of that
// one's first words, and up to `tail` of its last.
data Reply { after: u8, model: u8, head: Count, tail: Count }

type Habit = outlook | marks | marks_on_replies | no_heading
type Layout = run_on | lines | paragraphs
type Width = Int where 12 <= it <= 72

// `cuts` says which of the quoted statements are left out.
data Turn {
  parent: u8,
  habit: Habit,
  layout: Layout,
  width: Width,
  cuts: [Bool; 7],
  replies: List<Reply>,
} where replies.size <= 3

type Turns = List<Turn> where it.size <= 3

// README.md's limit: a reply that only adds to a sentence, or only repeats its words, may be taken
// for a copy. So each statement has a number in it, and a reply has its own in place of its
// model's.
fn Reply.text(self, quoted: [Piece], number: Str) -> Text {
  models = quoted.filter(piece => piece.role == :statement)
  all = models[Int(@model) % models.size].text.split_text(" ")
  at = all.find_where(word => word[0].is_digit()) else panic("it has a number")
  head: Text = if @head == 0 { "Order" } else { all[..min(@head, at)].join(" ") }
  tail: Text = if @tail == 0 { "soon." } else { all[max(all.size - @tail, at + 1)..].join(" ") }

  // README.md's rule: three words or fewer may be anyone's, so a copy of those needn't be traced.
  if head.has(' ') or tail.has(' ') {
    "{head} {number} {tail}"
  } else {
    "{head} {number} goes {tail}"
  }
}

fn written(pieces: [Piece], layout: Layout, width: Int) -> Text {
  var paragraphs = List<Piece>()
  for piece in pieces {
    is_like_last =
      paragraphs.last() is some(last) and last.role != :heading and last.depth == piece.depth
    if layout == :run_on and is_like_last and piece.role != :heading {
      paragraphs[paragraphs.size - 1].text.add(" {piece.text}")
    } else {
      paragraphs.push(piece)
    }
  }

  var text = ""
  for it in paragraphs {
    room = if it.role == :heading { 99.0 } else { F64(width) }
    rows = wrapping.at_spaces(it.text, room, word => F64(word.size))
    for row in rows { text.add("{"> ".repeat(it.depth)}{row}\n") }
    if layout == :paragraphs { text.add("{">".repeat(it.depth)}\n") }
  }

  text
}

fn day(number: Int) -> Int { 1 + 2 * number }

fn heading(habit: Habit, sender: Str, sent: Int) -> List<Piece> {
  match habit {
    :outlook => [Piece { role: :heading, text: original_message(sender, sent, "").trim() }]
    :marks | :marks_on_replies => [Piece { role: :heading, text: apple_wrote(sender, sent) }]
    :no_heading => []
  }
}

// `typed` has those of its pieces that are its writer's own.
data Email { pieces: List<Piece>, typed: List<Piece>, text: Text }

fn Turn.email(self, number: Int, parent: Int, quoted: [Piece]) -> Email {
  sender = names[parent % 3]
  var typed = opening(number)
  var pieces = typed + heading(@habit, sender, day(parent))
  for at, piece in quoted {
    depth = piece.depth + if @habit == :outlook { 0 } else { 1 }
    if not (@cuts[at % 7] and piece.role == :statement) { pieces.push(Piece { ..piece, depth }) }

    for i, reply in @replies {
      if Int(reply.after) % quoted.size != at { continue }

      text = reply.text(quoted, "{number}0{i}")
      typed.push(Piece { role: :statement, text, depth: if @habit == :marks { 0 } else { depth } })
      pieces.push(typed[typed.size - 1])
    }
  }

  body = written(pieces, @layout, @width)
  Email { pieces, typed, text: zoned_email(names[number % 3], sender, day(number), body) }
}

fn conversation(turns: [Turn], width: Int) -> List<Email> {
  text = zoned_email("Maya", "Tom", 1, written(first_email, :lines, width))
  var all: List<Email> = [Email { pieces: first_email, typed: first_email, text }]
  for turn in turns {
    parent = Int(turn.parent) % all.size
    all.push(turn.email(all.size, parent, all[parent].pieces))
  }

  all
}

test "a reply keeps all its words, though it's worded like the quotation" (
  turns: Turns,
  width: Width,
) {
  set_time_limit(2m)

  emails = conversation(turns, width)
  thread = read_thread(emails.map(email => email.text).join(""))

  expect thread.messages.map(it => spell(it.words.filter(word => word.origin is none)))
    == emails.map(email => email.typed.map(piece => piece.text).join(" "))
  expect find_cues(thread).count(cue => cue.kind == :question) == 2 * emails.size
}
