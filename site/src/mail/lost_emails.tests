// Makes up an email that wasn't pasted, and replies that each quote or forward some of its
// sentences.
import unicode/wrapping
import ./letters { with_added }
import ./tracing { read_thread }
import ./transfer { email, maya, offered, priya, quoted, tom, wrote }

const sentences: [Str] = [
  "Is the domain still locked?",
  "Can you refund the second charge?",
  "I will send the signed form to the registry today.",
  "Who has it now?",
  "Will our email keep working during the move?",
]

type Manner = gmail | apple | forward | outlook
type Width = Int where 16 <= it <= 99

// If it's behind ">", a promise may be typed with no ">" below one of the sentences.
data Excerpt { manner: Manner, keeps: [Bool; 5], width: Width, typed_below: u8?, place: u8 }

type Excerpts = List<Excerpt> where 1 <= it.size <= 4

fn Excerpt.is_marked(self) -> Bool { @manner is :gmail | :apple }

fn Excerpt.kept(self) -> List<Text> {
  List.filled_by(5, i => i).filter(i => @keeps[i]).map(i => Text(sentences[i]))
}

fn promise(number: Int) -> Text { "I will ask desk {number} today." }

fn Excerpt.has_promise(self) -> Bool { @is_marked() and @typed_below is not none }

fn Excerpt.reply(self, number: Int) -> Text {
  var lines = List<Text>()
  for i, sentence in @kept() {
    text = wrapping.at_spaces(sentence, F64(@width), word => F64(word.size)).join("\n")
    lines.push(if @is_marked() { quoted(text) } else { text })
    if @has_promise() and Int(@typed_below else 0) % @kept().size == i {
      lines.push(promise(number))
    }
  }

  text = lines.join("\n")
  quotation = match @manner {
    :gmail => "{wrote(maya, 1)}\n{text}"
    :apple => "> On 1 Feb 2027, at 09:00, {maya} wrote:\n>\n{text}"
    :forward => "---- Forwarded message ----\n{email(maya, tom, 1, text)}"
    :outlook => email(maya, tom, 1, text).replace("Date:", "Sent:")
  }

  email([tom, priya][number % 2], maya, 3 + number, "Ticket {number} is open.\n\n{quotation}")
}

test "whatever stands behind \">\" under her name is offered once, as hers" (drawn: Excerpts) {
  set_time_limit(2m)

  all = drawn.filter(it => not it.kept().is_empty())
  replies = List.filled_by(all.size, i => (all[i].place, all[i].reply(i))).sorted().map(it => it.1)
  paste = each(replies.join(""), replies.join(with_added("", "")))
  found = offered(paste).map(it => Text(it.cut(' ').1 else ""))
  for number, it in all {
    if not it.is_marked() { continue }

    for sentence in it.kept() {
      expect found.filter(cue => cue.ends_with(sentence)) == ["Maya Okafor: {sentence}"]
    }

    typist = ["Tom Becker", "Priya Nair"][number % 2]
    expect found.has("{typist}: {promise(number)}") == it.has_promise()
  }

  // No sentence is lost, whoever it's given to.
  expect all.flat_map(it => it.kept()).all(sentence => found.any(cue => cue.ends_with(sentence)))
  expect read_thread(paste).messages.count(it => not it.is_recovered and it.sender != "Maya Okafor")
    == all.size
}
