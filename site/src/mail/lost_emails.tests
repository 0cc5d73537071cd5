// Makes up an email that wasn't pasted, and replies that each quote or forward some of its
// sentences.
import test_tabs { css }
import unicode/wrapping
import ../rules/anchor { anchor_at }
import ../rules/correction { Correction }
import ../rules/cues { find_cues }
import ../testing/email_builders { email, gmail_wrote, in_either_order, maya, priya, quoted, tom }
import ../testing/readings { note_of, offered, said_in }
import ../testing/saved_marks { saved_mark }
import ../testing/visits { add_mail, mark_offered, note_lines, open_saved, open_thread }
import ./letters { with_added }
import ./tracing { read_thread }

const sentences: [Str] = [
  "Is the domain still locked?",
  "Can you refund the second charge?",
  "I will send the signed form to the registry today.",
  "Who has it now?",
  "Will our email keep working during the move?",
]

type Manner = gmail | apple | forward | outlook
type Width = Int where 16 <= it <= 99

// If it's behind ">", a promise may be typed with no ">" below one of the sentences.
data Excerpt { manner: Manner, keeps: [Bool; 5], width: Width, typed_below: u8?, place: u8 }

type Excerpts = List<Excerpt> where 1 <= it.size <= 4

fn Excerpt.is_marked(self) -> Bool { @manner is :gmail | :apple }

fn Excerpt.kept(self) -> List<Text> {
  List.filled_by(5, i => i).filter(i => @keeps[i]).map(i => Text(sentences[i]))
}

fn promise(number: Int) -> Text { "I will ask desk {number} today." }

fn Excerpt.has_promise(self) -> Bool { @is_marked() and @typed_below is not none }

fn Excerpt.reply(self, number: Int) -> Text {
  var lines = List<Text>()
  for i, sentence in @kept() {
    text = wrapping.at_spaces(sentence, F64(@width), word => F64(word.size)).join("\n")
    lines.push(if @is_marked() { quoted(text) } else { text })
    if @has_promise() and Int(@typed_below else 0) % @kept().size == i {
      lines.push(promise(number))
    }
  }

  text = lines.join("\n")
  quotation = match @manner {
    :gmail => "{gmail_wrote(maya, 1)}\n{text}"
    :apple => "> On 1 Feb 2027, at 09:00, {maya} wrote:\n>\n{text}"
    :forward => "---- Forwarded message ----\n{email(maya, tom, 1, text)}"
    :outlook => email(maya, tom, 1, text).replace("Date:", "Sent:")
  }

  email([tom, priya][number % 2], maya, 3 + number, "Ticket {number} is open.\n\n{quotation}")
}

test "whatever stands behind \">\" under her name is offered once, as hers" (drawn: Excerpts) {
  set_time_limit(2m)

  all = drawn.filter(it => not it.kept().is_empty())
  replies = List.filled_by(all.size, i => (all[i].place, all[i].reply(i))).sorted().map(it => it.1)
  paste = each(replies.join(""), replies.join(with_added("", "")))
  found = offered(paste).map(it => Text(it.cut(' ').1 else ""))
  for number, it in all {
    if not it.is_marked() { continue }

    for sentence in it.kept() {
      expect found.filter(cue => cue.ends_with(sentence)) == ["Maya Okafor: {sentence}"]
    }

    typist = ["Tom Becker", "Priya Nair"][number % 2]
    expect found.has("{typist}: {promise(number)}") == it.has_promise()
  }

  // No sentence is lost, whoever it's given to.
  expect all.flat_map(it => it.kept()).all(sentence => found.any(cue => cue.ends_with(sentence)))
  expect read_thread(paste).messages.count(it => not it.is_recovered and it.sender != "Maya Okafor")
    == all.size
}

test "every mark stays on its words as more of those replies are added" (drawn: Excerpts) {
  set_time_limit(2m)

  var paste = ""
  for number, it in drawn.filter(it => not it.kept().is_empty()) {
    before = read_thread(paste)
    longer = with_added(paste, it.reply(number))
    change = Correction(before, paste, longer)
    marked = find_cues(before).map(cue => anchor_at(before, cue.passage))
    expect change.carry_dismissed(marked).map(anchor => anchor.keys)
      == marked.map(anchor => anchor.keys)
    paste = longer
  }
}

fn toms(text: Str) -> Text {
  email(tom, maya, 3, "{gmail_wrote(maya, 1)}\n{quoted(text)}")
}

fn forward(text: Str) -> Text {
  email(tom, priya, 4, "---- Forwarded message ----\n{email(maya, tom, 1, text)}")
}

test "each sentence goes in its place, and none is there twice" {
  link = "Is https://a.example/form the one?"
  (quotation, forwarded, whole) = each(
    (
      "We paid. It was late. Is it moved?",
      "Hi Tom,\n\nIt was late. Is it moved? Call me.",
      "Hi Tom, We paid. It was late. Is it moved? Call me.",
    ),
    (
      "I will send the form today. Is it paid?",
      "I will send the form [...]\nIs it paid?",
      "I will send the form today. Is it paid?",
    ),
    (
      "Is it paid? Who has it now?",
      "Why is it held? Who has it now? Is it paid?",
      "Why is it held? Who has it now? Is it paid?",
    ),
    (
      "{link.replace("a.example/form", "safe.example/u/7/1")} Is it paid?",
      "We have two forms here now. {link}",
      "We have two forms here now. {link} Is it paid?",
    ),
    ("[snip]\nIs it paid?", "Is it paid?", "Is it paid?"),
  )

  said = said_in(in_either_order(toms(quotation), forward(forwarded)))
  expect said.size == 3 and said[0] == "Maya Okafor: {whole}"
  expect said[1..].all(it => it.replace("[...]", "").replace("[snip]", "") == "Tom Becker: ")
}

test "a forward that's pasted with no email above it is filled in too" {
  alone = "---- Forwarded message ----\n{email(maya, tom, 1, sentences[0])}"
  paste = with_added(toms(sentences.join("\n")), alone)
  expect offered(paste) == sentences.map(it => "1 Maya Okafor: {it}")
}

test "words that are typed behind \">\" are still the quoter's if the email was pasted" {
  paste =
    email(maya, tom, 1, sentences[0]) + toms("{sentences[0]}\n{promise(1)}") + forward(sentences[0])
  expect offered(paste) == ["1 Maya Okafor: {sentences[0]}", "2 Tom Becker: {promise(1)}"]
}

test "a saved mark stays on its own question, though another quotation adds one that's like it" {
  lines = ["shop", "blog", "wiki"].map(it => "We are moving the {it}. Is it unlocked?")
  first = each(
    forward(lines[1..].join("\n")),
    toms(lines[1..].join("\n")).replace("blog. Is it unlocked?", "blog. Is it unlocked?\nYes."),
  )

  // An older version read Maya's message from the first alone.
  before = read_thread(first)
  index = each(0..2)
  marked = anchor_at(before, find_cues(before)[index].passage)
  after = read_thread(
    first + email(priya, maya, 5, "{gmail_wrote(maya, 1)}\n{quoted(lines[..2].join("\n"))}")
  )
  expect find_cues(after).size == 3
  expect marked.find_in(after, :whole_thread) == find_cues(after)[index + 1].passage
}

test "two quotations that ask the same of different things give two questions" {
  (shop, blog) = ("We are moving the shop.", "We are also moving the blog.")
  question = "Is it unlocked?"
  priyas = email(priya, maya, 5, "{gmail_wrote(maya, 1)}\n> {blog} {question}")
  expect said_in(in_either_order(toms("{shop} {question}"), priyas))
    == ["Maya Okafor: {blog} {question} {shop} {question}", "Tom Becker: ", "Priya Nair: "]

  // On lines of their own, the statements may both have stood above one question.
  apart = toms("{shop}\n{question}") + priyas.replace(". ", ".\n> ")
  expect offered(apart) == ["1 Maya Okafor: {question}"]
}

// Tom quotes all three of Maya's questions, and then forwards just one.
const locked = "Is the domain still locked?"
const refund = "Can you refund the second charge?"
const working = "Will our email keep working?"

fn quoting(questions: [Str]) -> Text { "{gmail_wrote(maya, 1)}\n{quoted(questions.join("\n"))}" }

const reply =
  email(tom, maya, 3, "I am looking into these.\n\n{quoting([locked, refund, working])}")

const rule = "---------- Forwarded message ---------\n"
const forward_of_one = email(tom, priya, 4, "One for you.\n\n{rule}{email(maya, tom, 1, locked)}")
const asked = "Asked 1 Feb, message 1; open 28 days."

const three_questions: List<Text> = [
  "As of 1 Mar 2027, after 3 messages: 3 still owed, 0 settled.",
  "Tom Becker owes Maya Okafor",
  "Q1 “{locked}”",
  asked,
  "Q2 “{refund}”",
  asked,
  "Q3 “{working}”",
  asked,
]

test "marked questions stay Maya's when a forward of one of them is added" with test_tabs {
  set_time_limit(2m)
  tab = open_thread(reply)
  mark_offered(tab, ["q", "q", "q"])
  add_mail(tab, forward_of_one)
  expect tab.count(css("dialog")) == 0 and note_lines(tab) == three_questions
}

test "they're hers again in a thread that was saved while two were taken for Tom's" with test_tabs {
  set_time_limit(2m)
  tab = open_saved(reply + forward_of_one, [
    saved_mark(1, :question, locked, "Maya Okafor", "01T09:00", (0, 0)),
    saved_mark(2, :question, refund, "Tom Becker", "03T09:00", (1, 10)),
    saved_mark(3, :question, working, "Tom Becker", "03T09:00", (1, 16)),
  ])

  expect tab.count(css(".owed .warning")) == 0 and note_lines(tab) == three_questions
}

test "they're hers in either order, and if the trimmed copy is Outlook's" {
  trimmed =
    each(forward_of_one, forward_of_one.replace(rule, "").replace("Date: 1 Feb", "Sent: 1 Feb"))
  expect note_of(each(reply + trimmed, trimmed + reply)) == three_questions
}

test "a promise that's typed among them with no \">\" is Tom's" {
  promise = "I will ask billing today."
  typed = reply.replace(refund, "{refund}\n{promise}")
  expect note_of(each(typed + forward_of_one, forward_of_one + typed))[1..]
    == three_questions[1..] + ["P4 “{promise}”", "Promised 3 Feb, message 2; open 26 days."]
}

test "two quotations that only overlap give all three" {
  toms = reply.replace("\n> {working}", "")
  priyas = email(priya, maya, 4, quoting([refund, working]))
  expect offered(each(toms + priyas, priyas + toms))
    == [locked, refund, working].map(it => "1 Maya Okafor: {it}")
}
