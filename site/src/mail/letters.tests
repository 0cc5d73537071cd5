import ../testing/email_builders { apple_wrote, footer, original_message, warning, zoned_email }

fn summary(source: Str) -> List<Text> {
  separate(source).map(letter => {
    own = letter.lines.filter(line => line.depth == 0 and not line.is_blank())
    "{letter.sender}: {own.first()?.text else ""}"
  })
}

const first = zoned_email("Maya", "Tom", 1, "Is it locked?")
const second = zoned_email("Tom", "Maya", 3, "It isn't.")
const third = zoned_email("Maya", "Tom", 5, "Thanks.")
const expected: List<Text> = ["Maya: Is it locked?", "Tom: It isn't.", "Maya: Thanks."]

expect separate("") == [] and separate(" \n\n") == []
expect summary("Hello?") == ["Unknown sender: Hello?"]

test "letters come out oldest first and once each, however they were pasted" {
  source =
    each(first + second + third, third + second + first, first + second + first + second + third)
  expect summary(source) == expected
  expect separate(source).all(letter => letter.lines.all(line => line.depth == 0))
}

test "letters that survive only as quotations are recovered" {
  trail = "{apple_wrote("Tom", 3)}\n> It isn't.\n> {apple_wrote("Maya", 1)}\n>> Is it locked?"
  expect summary(third + trail) == expected
  expect separate(third + trail).map(letter => letter.is_recovered) == [true, true, false]
}

test "Outlook's copies become quotations in the letter above them" {
  trail = original_message("Tom", 3, "It isn't.") + original_message("Maya", 1, "Is it locked?")
  source = each(first + second + third + trail, third + trail + second + first)
  expect summary(source) == expected
  expect separate(source)[2].lines.has(Line { depth: 1, text: "Is it locked?", lacks_marks: true })
}

test "a reply comes after what it quotes, even if its clock is behind" {
  quotation = each(
    "On 3 Feb 2027 17:20, Maya wrote:\n> Is it locked?",
    "-----Original Message-----\nFrom: Maya\nSent: 3 Feb 2027 17:20\n\nIs it locked?",
  )

  expect summary(second + quotation) == expected[..2]
}

test "zones are taken into account" {
  tokyo = "From: Kei <k@a>\nDate: 3 Feb 2027 17:00 +0900\n\nHello.\n"
  expect summary(second + tokyo) == ["Kei: Hello.", "Tom: It isn't."]
}

test "the same words sent on another day are another letter" {
  expect separate(first + zoned_email("Maya", "Tom", 2, "Is it locked?")).size == 2
}

test "a top message with no headers is the newest" {
  source = "Thanks.\n\nFrom: Tom\nSent: 3 Feb 2027 09:00\n\nIt isn't."
  expect summary(source) == ["Tom: It isn't.", "Unknown sender: Thanks."]
}

test "messages that have a day but no time keep the paste's direction" {
  days = [("Maya", 1, "Is it locked?"), ("Tom", 1, "It isn't."), ("Maya", 2, "Thanks.")]
  mails =
    days.map(((name, day, text)) => "From: {name}\nDate: {day} Feb 2027\nSubject:\n\n{text}\n")
  expect summary(mails.join("")) == expected and summary(mails.reversed().join("")) == expected
}

fn at(sender: Str, clock: Str, body: Str) -> Text {
  "From: {sender} <{sender}@a.example>\nDate: 3 Feb 2027 {clock}\n\n{body}\n\n"
}

fn cite(sender: Str, clock: Str, body: Str) -> Text {
  "Noted.\nOn 3 Feb 2027 {clock}, {sender} wrote:\n> {body}"
}

test "a quotation is a copy of an email if zones and a few minutes can explain its time" {
  (zone, clock, count) = each(
    ("+0000", "09:19", 2),
    ("+0530", "14:37", 2),
    ("+0000", "14:15", 2),
    ("", "14:39", 2),
    ("", "14:37", 3),
    ("+0000", "14:39", 3),
    ("+0000", "14:37", 3),
  )

  reply = at("Tom", "16:00 {zone}", cite("Priya", clock, "Any news?"))
  expect separate(at("Priya", "09:12 +0000", "Any news?") + reply).size == count
}

test "a quotation may have words cut or added, but not swapped for others" {
  (quoted, count) = each(
    ("Is order 1 paid? Yes. {footer}", 2),
    ("[snip] Is order 1 paid? {footer} [...]", 2),
    ("Is order 2 paid? {footer} Ref 99", 3),
  )

  email = at("Priya", "09:12", "Is order 1 paid? {footer} Ref 34")
  expect separate(email + at("Tom", "16:00", cite("Priya", "14:12", quoted))).size == count
}

test "the same words, a whole number of hours apart, are two emails where the paste shows that" {
  (early, late) = (cite("Priya", "09:00", "Any news?"), cite("Priya", "14:00", "Any news?"))
  source = each(
    // One quotes the other, through an email that's pasted elsewhere.
    at("Tom", "11:20", early) + at("Priya", "14:00", "Any news?\n{cite("Tom", "11:20", "Noted.")}"),
    // One person quotes both.
    at("Tom", "11:20", early) + at("Tom", "16:00", late),
    // One was sent after the other had been quoted.
    at("Tom", "11:20 +0000", early) + at("Priya", "14:00 +0000", "Any news?"),
  )

  expect separate(source).count(letter => letter.sender == "Priya") == 2
}

test "emails that are quoted side by side don't count as quoting each other" {
  question = at("Maya", "09:00", "Is it locked? Is it paid?")
  answer = at("Tom", "11:00", cite("Maya", "09:00", "Is it locked?"))
  heading = "> On 3 Feb 2027 10:00, Maya wrote:"
  body = each(
    "---- Forwarded message ----\n{question}---- Forwarded message ----\n{answer}",
    "{heading}\n> Is it locked?\nNo.\n{heading}\n> Is it paid?\nYes.",
  )

  source = question + answer + at("Jo", "12:00", "See below.\n{body}")
  expect separate(source).map(letter => letter.sender) == ["Maya", "Tom", "Jo"]
}

fn printout(sender: Str, clock: Str, body: Str) -> Text {
  at(sender, clock, body).replace("Date:", "Sent:")
}

test "printouts that each quote just one email are split where the clock goes forward" {
  clock = each("08:57", "09:03")
  source = printout("Maya", "09:00", "Is it locked?")
    + printout("Tom", "09:02", "It isn't.\n{printout("Maya", clock, "Is it locked?")}")
  expect summary(source) == expected[..2]
}

test "printouts that say the same stay apart, in any order" {
  var rest: List<Text> = [
    printout("Priya", "09:12", "Any news?"),
    printout("Tom", "11:20", "Not yet."),
    printout("Priya", "14:37", "Any news?"),
  ]

  top = rest.remove(each(0..3))
  middle = rest.remove(each(0..2))
  expect summary(top + middle + rest[0]).sorted()
    == ["Priya: Any news?", "Priya: Any news?", "Tom: Not yet."]
}

test "two printouts from one minute both stay, though they share a signature" {
  (one, other) = ("I will refund the fee.", "Why is the transfer held?")
  signed = [one, other].map(text => printout("Tom", "09:12", "{text}\n{footer}"))
  source = each(signed[0] + signed[1], signed[1] + signed[0])
  expect summary(source).sorted() == ["Tom: {one}", "Tom: {other}"]
}

test "a printout isn't taken for a copy of an email that only forwards another" {
  forward = at("Tom", "09:00", "---- Forwarded message ----\n{first}")
  promise = printout("Tom", "11:00", "I will refund the fee.")
  expect summary(each(forward + promise, promise + forward))
    == ["Maya: Is it locked?", "Tom: ", "Tom: I will refund the fee."]
}

test "two emails that have only replies typed into their quotations both keep them" {
  replies = ["No.", "It is now."].map(it => "{apple_wrote("Maya", 1)}\n> Is it locked?\n> {it}")
  later = printout("Tom", each("09:00", "14:00"), replies[1])
  letters = separate(first + at("Tom", "09:00", replies[0]) + later)
  lines = letters.filter(it => it.sender == "Tom").flat_map(it => it.lines).map(it => it.text)
  expect lines.has("No.") and lines.has("It is now.")
}

test "a printout that has only gained a warning adds nothing to the email that's already there" {
  (sent, received) = (at("Maya", "09:00", "Is it locked?"), "{warning}\n\nIs it locked?")
  source = with_added(sent + at("Tom", "11:00", "It isn't."), printout("Maya", "09:00", received))
  expect separate(source).map(it => it.lines.count(line => not line.is_blank())) == [1, 1]
}

test "a printout that's pasted twice isn't lost as a copy of an email that has only its footer" {
  asking = printout("Tom", "13:00", "Is it paid?\n{footer}")
  empty = printout("Tom", "11:00", "")
  source = asking + asking + empty + at("Tom", "12:00", "{footer}\n{empty}")
  expect summary(source) == ["Tom: ", "Tom: {footer}", "Tom: Is it paid?"]
}
