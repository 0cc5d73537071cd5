import ./pastes { mail, original_message, wrote }

fn summary(source: Str) -> List<Text> {
  separate(source).map(letter => {
    own = letter.lines.filter(line => line.depth == 0 and not line.is_blank())
    "{letter.sender}: {own.first()?.text else ""}"
  })
}

const first = mail("Maya", "Tom", 1, "Is it locked?")
const second = mail("Tom", "Maya", 3, "It isn't.")
const third = mail("Maya", "Tom", 5, "Thanks.")
const expected: List<Text> = ["Maya: Is it locked?", "Tom: It isn't.", "Maya: Thanks."]

expect separate("") == [] and separate(" \n\n") == []
expect summary("Hello?") == ["Unknown sender: Hello?"]

test "letters come out oldest first and once each, however they were pasted" {
  source =
    each(first + second + third, third + second + first, first + second + first + second + third)
  expect summary(source) == expected
  expect separate(source).all(letter => letter.lines.all(line => line.depth == 0))
}

test "letters that survive only as quotations are recovered" {
  trail = "{wrote("Tom", 3)}\n> It isn't.\n> {wrote("Maya", 1)}\n>> Is it locked?"
  expect summary(third + trail) == expected
  expect separate(third + trail).map(letter => letter.is_recovered) == [true, true, false]
}

test "Outlook's copies become quotations in the letter above them" {
  trail = original_message("Tom", 3, "It isn't.") + original_message("Maya", 1, "Is it locked?")
  source = each(first + second + third + trail, third + trail + second + first)
  expect summary(source) == expected
  expect separate(source)[2].lines.has(Line { depth: 1, text: "Is it locked?" })
}

test "a reply comes after what it quotes, even if its clock is behind" {
  quotation = each(
    "On 3 Feb 2027 17:20, Maya wrote:\n> Is it locked?",
    "-----Original Message-----\nFrom: Maya\nSent: 3 Feb 2027 17:20\n\nIs it locked?",
  )

  expect summary(second + quotation) == expected[..2]
}

test "zones are taken into account" {
  tokyo = "From: Kei <k@a>\nDate: 3 Feb 2027 17:00 +0900\n\nHello.\n"
  expect summary(second + tokyo) == ["Kei: Hello.", "Tom: It isn't."]
}

test "the same words sent on another day are another letter" {
  expect separate(first + mail("Maya", "Tom", 2, "Is it locked?")).size == 2
}

test "a top message with no headers is the newest" {
  source = "Thanks.\n\nFrom: Tom\nSent: 3 Feb 2027 09:00\n\nIt isn't."
  expect summary(source) == ["Tom: It isn't.", "Unknown sender: Thanks."]
}

test "messages that have a day but no time keep the paste's direction" {
  days = [("Maya", 1, "Is it locked?"), ("Tom", 1, "It isn't."), ("Maya", 2, "Thanks.")]
  mails =
    days.map(((name, day, text)) => "From: {name}\nDate: {day} Feb 2027\nSubject:\n\n{text}\n")
  expect summary(mails.join("")) == expected and summary(mails.reversed().join("")) == expected
}
