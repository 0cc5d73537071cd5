// Makes up lists whose quotations are reformatted in any mix of ways, and have replies typed into
// them that are worded the same but for a word or a number. It's known who typed each word.
import unicode
import unicode/wrapping
import ../rules/cues { find_cues }
import ../rules/layout { sections }
import ../rules/passage { Passage }
import ../rules/thread { Thread }
import ../testing/auth_code_thread { Form, toms_list }
import ../testing/email_builders { apple_wrote, zoned_email }
import ./lines { read_lines }
import ./tracing { read_thread }
import ./words { keys }

// What Tom writes, and then each thing that a quotation may make of it.
const bullets: [List<Text>] = [
  [""],
  ["•", "-", "*", "", "o", "?", "â€¢", "·", "1)"],
  ["-", "•", "*", ""],
  ["✅", "[x]", "??", ""],
]

const details: [List<Text>] = [
  ["the form", "the [redacted]", "[removed]", "*** ****", "the f***", "[REDACTED]"],
  ["XK29-77", "XK29-**", "XK29 77", "****", "[redacted]-77"],
  ["jo@tern.example", "j***@tern.example", "[removed]@tern.example"],
  ["José", "JosÃ©", "Jos?", "Jos\u{fffd}", "Jose", "Jos", "Jos=C3=A9", "Jos&eacute;", "JosГ©"],
  ["Müller’s", "Mueller's", "M?ller?s", "MÃ¼llerâ€™s", "Mllers"],
  ["Straße voilà", "Strasse voila", "StraÃŸe voilÃ\u{a0}"],
  ["Иван", "????", "Ð˜Ð²Ð°Ð½"],
  ["田中", "??", "ç”°ä¸\u{ad}"],
  ["£12", "?12", "Â£12", "GBP 12", "12"],
  ["1½ days", "1 1/2 days", "1? days"],
  [
    "them 🙂", "them :)", "them :-D", "them J", "them", "them ??", "them ðŸ™‚", "them 😀",
    "them :smile:",
  ],
  ["A → B", "A -> B", "A B"],
  ["(both)", "both", "\"both\""],
  [
    "https://portal.example/approve/8f3a", "https://safe.tern.example/?u=9d41",
    "https://portal.example/appr\nove/8f3a", "htt\nps://portal.exam\nple/approve/8f3a",
    "https://safe.tern.example/v3/__https://por\ntal.example/approve/8f3a__;!!a-b-c-d-e-f-g-h-i$",
    "https://safe.tern.example/?\nu=9d41&id=\n77", "<https://portal.example/approve/8f3a>",
    "portal.example/approve", "[removed]",
  ],
  ["www.tern.example", "http://www.tern.example/", "https://safe.tern.example/?u=7"],
]

data Pick { row: u8, column: u8 }

fn Pick.text(self, table_of: [List<Text>], is_quoted: Bool) -> Text {
  row = table_of[Int(@row) % table_of.size]
  row[if is_quoted { Int(@column) % row.size } else { 0 }]
}

table Wording | opening: Str   | stop: Str {
  promise     | "I will send"  | "."
  request     | "Please send"  | "."
  question    | "Did you send" | "?"
}

type Swap = word | number
type Fate = quoted | cut | answered(Swap) | replaced(Swap)

// `ends_with_detail` leaves out the words that come last.
data Item { bullet: Pick, wording: Wording, details: [Pick; 2], ends_with_detail: Bool, fate: Fate }

fn Item.text(self, noun: Str, number: Int, is_quoted: Bool) -> Text {
  [first, second] = @details.map(it => it.text(details, is_quoted)) else panic("there are two")
  ending = if @ends_with_detail { "" } else { " by Friday" }
  said = "{@wording.opening} {first} with {noun} {number} to {second}{ending}{@wording.stop}"
  "{@bullet.text(bullets, is_quoted)} {said}".trim()
}

// README.md's rule: a question that has had a word changed is still a copy. So a reply is worded
// like a statement.
fn Item.reply(self, number: Int) -> Text? {
  (:answered(swap) | :replaced(swap)) = @fate else return none
  if @wording == :question { return none }
  if swap == :word { @text("invoice", number, true) } else { @text("order", number + 10, true) }
}

type Layout = run_on | lines | paragraphs
type Width = Int where 24 <= it <= 72

// The last email quotes all of Maya's, if it has a width.
data Exchange { items: List<Item>, form: Form, layout: Layout, widths: (Width?, Width?, Width?) }
  where items.size <= 4

fn wrapped(text: Str, width: Width?) -> Text {
  room = F64(width else return text)
  text.lines()
    .map(line => wrapping.at_spaces(line, room, word => F64(word.char_count())).join("\n"))
    .join("\n")
}

fn Exchange.written(self, sentences: [Text], width: Width?) -> Text {
  between = match @layout {
    :run_on => " "
    :lines => "\n"
    :paragraphs => "\n\n"
  }

  // These keep the quotation a copy of the email, however much else has changed.
  above = "Here is where we stand with the transfer of the domain."
  below = "That is all that I know of, so tell me if there is more."
  wrapped("{above}\n\n{sentences.join(between)}\n\n{below}", width)
}

fn Exchange.original(self) -> Text {
  @written(List.filled_by(@items.size, at => @items[at].text("order", at, false)), @widths.0)
}

fn Exchange.quoted(self, is_reformatted: Bool) -> Text {
  var copied = List<Text>()
  for number, item in @items {
    if item.fate is :quoted | :answered(_) {
      copied.push(item.text("order", number, is_reformatted))
    }

    if item.reply(number) is some(reply) { copied.push(reply) }
  }

  @written(copied, @widths.1)
}

fn Exchange.paste(self) -> Text {
  quoted = @quoted(true)
  paste = toms_list(@original(), quoted, form: @form)
  if @widths.2 is none { return paste }

  inner = "Hi Maya,\n\n{wrapped(quoted, @widths.2)}\n\nRegards,\nTom".replace("\n", "\n>> ")
  heading = "On 3 Feb 2027, at 11:00, Maya Okafor wrote:"
  trail = "{heading}\n> Thanks Tom.\n>\n> {apple_wrote("Tom Becker", 1)}\n>> {inner}"
  paste + zoned_email("Jo", "Tom", 5, "Noted.\n\n{trail}")
}

fn unspaced(text: Str) -> Text { unicode.words(text).join("") }

// The words of a message that would be marked where they stand.
fn own_words(thread: Thread, message: Size) -> List<Passage> {
  List
    .filled_by(thread.messages[message].words.size, at => Passage {
      message,
      start: at,
      end: at + 1,
    })
    .filter(word => thread.original_of(word) == word)
}

test "a reformatted sentence is its writer's, and a reply that's like it is the quoter's" (
  exchange: Exchange,
) {
  set_time_limit(2m)

  thread = read_thread(exchange.paste())
  var typed = "Thanks Tom."
  for number, item in exchange.items { typed.add(item.reply(number) else "") }

  expect thread.messages.size == if exchange.widths.2 is none { 2 } else { 3 }
  for message in 1..thread.messages.size {
    own = own_words(thread, message)
    expect unspaced(own.map(word => thread.text(word)).join(""))
      == unspaced(if message == 1 { typed } else { "Noted." })

    // Nothing is offered for review but what was typed here.
    for cue in find_cues(thread).filter(it => it.passage.message == message) {
      expect own.count(word => cue.passage.covers(word)) == cue.passage.size()
    }
  }
}

test "whatever a quotation says that its original doesn't is shown" (exchange: Exchange) {
  set_time_limit(2m)

  thread = read_thread(exchange.paste())
  toms = thread.messages[0].words.map(word => word.key)
  for section in sections(thread, 1).filter(it => it.is_folded) {
    for sentence in section.sentences() {
      expect thread.words(sentence.passage).all(word => toms.has(word.key))
    }
  }
}

table Clock  | shown: Str {
  behind     | "4:00"
  ahead      | "11:30"
  minute_out | "9:01"
}

data Pasting { form: Form, clock: Clock, is_reply_first: Bool }

// Tom's email, and a reply whose quotation of it shows another time.
fn Pasting.read(self, original: Str, quoted: Str) -> Thread {
  (toms, rest) = toms_list(original, quoted, form: @form).cut_text("From: Maya")
  mayas = "From: Maya{rest else panic("it has her reply")}"
    .replace("9:00", @clock.shown)
    .replace("at 0", "at ")
  read_thread(if @is_reply_first { mayas + toms } else { toms + mayas })
}

test "from another zone too, a reformatted list is its writer's and the replies are the quoter's" (
  drawn: Exchange,
  pasting: Pasting,
) {
  set_time_limit(2m)

  // README.md's rule: a reply that stands just where a sentence was cut is a swap.
  var exchange = copy drawn, typed = "Thanks Tom."
  for number, item in drawn.items {
    if item.fate is :replaced(swap) { exchange.items[number].fate = :answered(swap) }
    if item.fate == :cut and typed != "Thanks Tom." { exchange.items[number].fate = :quoted }
    typed.add(item.reply(number) else "")
  }

  thread = pasting.read(exchange.original(), exchange.quoted(true))
  expect thread.messages.size == 2
  expect unspaced(own_words(thread, 1).map(word => thread.text(word)).join("")) == unspaced(typed)
}

test "a quotation that has another word or number stays another email, however it's reformatted" (
  drawn: Exchange,
  swapped: Item,
  swap: Swap,
  place: u8,
  pasting: Pasting,
) {
  set_time_limit(2m)

  var original = List<Text>(), copied = List<Text>()
  for number, item in drawn.items {
    original.push(item.text("order", number, false))
    copied.push(item.text("order", number, true))
  }

  at = Int(place) % (original.size + 1)
  original.insert(at, swapped.text("order", 7, false))
  copied.insert(
    at,
    if swap == :word { swapped.text("invoice", 7, true) } else { swapped.text("order", 17, true) },
  )
  thread =
    pasting.read(drawn.written(original, drawn.widths.0), drawn.written(copied, drawn.widths.1))
  expect thread.messages.size == 3
}

test "a sentence that's reformatted and also trimmed or added to makes no second email" (
  item: Item,
  is_trimmed: Bool,
  pasting: Pasting,
) {
  set_time_limit(2m)

  (short, long) = ("blue order", "blue and signed order")
  asked = "Can you send the auth code?"
  thread = pasting.read(
    "{asked}\n{item.text(if is_trimmed { long } else { short }, 7, false)}",
    "{asked}\n{item.text(if is_trimmed { short } else { long }, 7, true)}",
  )

  expect thread.messages.size == 2
}

test "marking a reformatted sentence marks the whole of its original" (item: Item, form: Form) {
  original = item.text("order", 7, false)
  thread = read_thread(toms_list(original, item.text("order", 7, true), form))
  sentences = sections(thread, 1).flat_map(it => it.sentences()).map(it => it.passage)
  expect sentences.map(it => thread.text(thread.original_of(it)))
    == ["Thanks Tom.", "Hi Maya,", original, "Regards,", "Tom"]
}

const scraps: [Str] = [
  " ", " ", "\n", "\n\n", "I will", "pay.", "7", "•", "-", "*", "**", "?", "é", "田", "Иван", "🙂",
  ":", "<", ">", "&", "=", "o", "https://", "a.example/", "[removed]", "1)",
]

test "whatever a quotation changes, every word is laid out" (
  picks: List<(u8, u8?)>,
  has_tails: Bool,
) {
  set_time_limit(2m)

  original = picks.map(((pick, _)) => scraps[Int(pick) % scraps.size]).join("")
  copied = picks.map(((pick, other)) => scraps[Int(other else pick) % scraps.size]).join("")
  quoted = copied.replace("\n", if has_tails { "\nand\n> " } else { "\n> " })
  thread = read_thread(
    zoned_email("Tom", "Maya", 1, original) + zoned_email("Maya", "Tom", 3, "> {quoted}")
  )
  for number, email in thread.messages {
    sentences = sections(thread, number).flat_map(it => it.sentences())
    expect sentences.sum(it => it.passage.size()) == email.words.size
  }
}

test "whatever a quotation from another zone changes, none of its words is lost" (
  picks: List<(u8, u8?)>,
  pasting: Pasting,
) {
  set_time_limit(2m)

  original = picks.map(((pick, _)) => scraps[Int(pick) % scraps.size]).join("")
  copied = picks.map(((pick, other)) => scraps[Int(other else pick) % scraps.size]).join("")
  kept = pasting.read(original, copied).messages.flat_map(it => it.words).map(word => word.key)
  expect read_lines(copied).flat_map(line => keys(line.text)).all(key => kept.has(key))
}
