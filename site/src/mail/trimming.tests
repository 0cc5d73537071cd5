// Makes up an email, and a reply whose quotation has been trimmed, added to and rewrapped. It's
// known whether that quotes the email, or another that's much like it.
import unicode/wrapping
import ../rules/cues { find_cues }
import ../rules/message { spell }
import ../rules/thread { Thread }
import ../testing/email_builders { warning }
import ../testing/refund_thread { mayas_opener, mayas_signature, toms_reply, toms_reply_above_copy }
import ./tracing { read_thread }

const greetings: [Str] = ["", "Hi Tom,", "Dear Mr Becker and all at Hostwell,", "Tom,", "Hello"]

const statements: [Str] = [
  "We were billed twice for the transfer.",
  "Our shop reopens on Friday, and it is the busiest day of the year.",
  "I have attached both of the invoices.",
  "It is urgent.",
]

const questions: [Str] = ["Can you refund the second charge?", "Any news?", "Is it paid?"]

const notice = "This message is confidential, and is meant only for the person to whom it is "
  + "addressed. If you have received it in error, please tell the sender."

const closings: [Str] = [
  "",
  mayas_signature,
  "Thanks,\nMaya",
  "Many thanks for your help.\n\nKind regards,\nM. Okafor",
  "--\nTern Outdoor Ltd\n01947 000000",
  "Sent from my phone",
  notice,
  "{mayas_signature}\n\n{notice}",
]

const warnings: [Str] = [
  "",
  warning,
  "[EXTERNAL]",
  "This message is from an external sender. Do not click links or open attachments in it.",
]

const cut_marks: [Str] = ["[...]", "[snip]", "[…]", "<snip>", "...", "[trimmed]"]
const answers: [Str] = ["I will ask billing today.", "Yes, it is.", "We have told the sender so."]

// Maya's own clock said 9:12.
const clocks: [Str] = ["10:12", "9:13", "4:08", "11:42"]

fn pick(all: [Str], drawn: u8) -> Text { all[Int(drawn) % all.size] }

type Fate = kept | cut | marked(u8)
type Layout = one_line | lines | paragraphs
type Width = Int where 20 <= it <= 99

data Quoting {
  greeting: (u8, Fate),
  // What becomes of each statement before the question, and after it.
  before: List<Fate>,
  question: u8,
  after: List<Fate>,
  closing: (u8, Fate),
  layout: Layout,
  warning: u8,
  // What Tom types under the question.
  answer: u8?,
  width: Width,
  uses_marks: Bool,
  clock: u8,
  is_reply_first: Bool,
} where before.size <= 2 and after.size <= 2

fn Fate.of(self, text: Str) -> Text {
  match self {
    :kept => text
    :marked(mark) if text != "" => pick(cut_marks, mark)
    else => ""
  }
}

fn Quoting.text(self, middle: Str) -> Text {
  body = List.filled_by(@before.size, i => @before[i].of(statements[i]))
    + [middle]
    + List.filled_by(@after.size, i => @after[i].of(statements[2 + i]))
  [
    @greeting.1.of(pick(greetings, @greeting.0)),
    body.filter(it => it != "").join([" ", "\n", "\n\n"][Int(@layout)]),
    @closing.1.of(pick(closings, @closing.0)),
  ].join("\n\n")
}

fn Quoting.untrimmed(self) -> Quoting {
  Quoting {
    ..self,
    greeting: (@greeting.0, :kept),
    before: @before.map(_ => Fate.kept),
    after: @after.map(_ => Fate.kept),
    closing: (@closing.0, :kept),
  }
}

// Maya's email has `sent` in the middle, and Tom's quotation has `quoted` there.
fn Quoting.read(self, sent: Str, quoted: Str) -> Thread {
  var copied = ""
  for paragraph in "{pick(warnings, @warning)}\n\n{@text(quoted)}".lines() {
    rows = wrapping.at_spaces(paragraph, F64(@width), word => F64(word.size))
    copied.add("{rows.join("\n")}\n")
  }

  clock = pick(clocks, @clock)
  email = mayas_opener(@untrimmed().text(sent))
  reply = if @uses_marks {
    toms_reply(
      "Noted.\nOn 1 Feb 2027 at {clock}, Maya Okafor wrote:\n> {copied.replace("\n", "\n> ")}"
    )
  } else {
    toms_reply_above_copy("Noted.", clock, copied)
  }

  read_thread(if @is_reply_first { reply + email } else { email + reply })
}

// README.md's rule: an answer that takes a statement's place is a swap, unless the cut shows.
fn Quoting.has_room_for_answer(self) -> Bool {
  gone = @after[..@after.find(:kept) else @after.size]
  loses_closing = pick(closings, @closing.0) != "" and @closing.1 != :kept
  gone.is_empty()
    or gone.any(fate => fate != :cut)
    or (gone.size == @after.size and loses_closing)
    or @layout == :paragraphs
}

fn questions_in(thread: Thread) -> List<Text> {
  find_cues(thread)
    .filter(cue => cue.kind == :question)
    .map(cue => thread.messages[cue.passage.message].sender)
}

test "a copy that's trimmed and added to is no new email, and each word is its writer's" (
  it: Quoting,
) {
  set_time_limit(2m)

  question = pick(questions, it.question)
  answer = if it.answer is some(drawn) and it.has_room_for_answer() {
    pick(answers, drawn)
  } else {
    ""
  }

  thread = it.read(question, "{question}\n{answer}")
  expect thread.messages.map(message => message.sender) == ["Maya Okafor", "Tom Becker"]
  expect questions_in(thread) == ["Maya Okafor"]

  toms =
    thread.messages[1].words.filter(word => word.origin is none and not cut_marks.has(word.text))
  expect spell(toms) == "Noted. {pick(warnings, it.warning)} {answer}".replace("  ", " ").trim()
}

const swaps: [(Str, Str)] = [
  ("Can you refund the second charge?", "Is the domain still locked?"),
  ("Can you refund the second charge?", "Can you refund the first charge?"),
  ("Can you refund the second charge?", "Could you refund the second charge?"),
  ("Can you refund the second charge?", "I will send the code."),
  ("Any news? I will call on Monday.", "Any news? I will call on Tuesday."),
  ("Any news? Is it paid?", "Any news? Who has the code?"),
  ("The site is down. Can you help?", "Mail bounces. Can you help?"),
]

test "an email that says something else stays apart, however it's trimmed" (it: Quoting, swap: u8) {
  set_time_limit(2m)

  (sent, quoted) = swaps[Int(swap) % swaps.size]
  thread = it.read(sent, quoted)
  expect thread.messages.map(message => message.sender)
    == ["Maya Okafor", "Maya Okafor", "Tom Becker"]
  expect spell(thread.messages[2].words.filter(word => word.origin is none)) == "Noted."
}

test "of two emails that a quotation could be made from, it's a copy of the one that has its words" {
  (first, second) = (questions[0], "Is the domain still locked?")
  texts = ["{statements[0]}\n{first}", "{first}\n{second}"].map(it => "{it}\n\n{mayas_signature}")
  emails = mayas_opener(texts[0]) + mayas_opener(texts[1]).replace("9:12", "11:12")
  clock = each("8:12", "9:12", "10:12", "10:15", "11:12")
  reply = toms_reply_above_copy("Noted.", clock, "{texts[each(0..2)]}\n{answers[0]}")
  thread = read_thread(each(emails + reply, reply + emails))
  expect thread.messages.size == 3
  expect spell(thread.messages[2].words.filter(word => word.origin is none))
    == "Noted. {answers[0]}"
}
