import ../rules/message { spell }
import ../testing/email_builders { apple_wrote, original_message, warning, zoned_email }

// The words that the newest message is found to have added.
fn added(paste: Str) -> Text {
  messages = read_thread(paste).messages
  spell(messages[messages.size - 1].words.filter(word => word.origin is none))
}

// The message that each word of the newest one comes from, or -1 for its own.
fn origins(paste: Str) -> List<Int> {
  messages = read_thread(paste).messages
  messages[messages.size - 1].words.map(word => word.origin?.message else -1)
}

const asked =
  zoned_email("Maya", "Tom", 1, "Is the domain still locked?\nThe fee, was it paid?\nYes or no.")

fn reply(body: Str) -> Text { asked + zoned_email("Tom", "Maya", 3, body) }

test "a rewrapped quotation is traced" {
  quoted = each(
    "> Is the domain\n> still locked? The fee,\n> was it paid?",
    "> Is the domain still\nlocked?\n> The fee, was it\npaid?",
    ">> Is the domain still\n> locked?\n>> The fee, was it paid?",
    "> Is the domain > still locked?",
  )

  expect added(reply("Checking.\n\n{quoted}")) == "Checking."
}

test "replies typed into a quotation are the replier's, however they're typed" {
  body = each(
    "> Is the domain still locked?\nThe lock is off.\n> The fee, was it paid?\nYes",
    "> Is the domain still locked?\n> The lock is off.\n> The fee, was it paid?\n> Yes\n> Yes or no.",
    "> Is the domain still locked? The lock is off.\n> The fee, was it paid? Yes\n> Yes or no.",
    original_message(
      "Maya",
      1,
      "Is the domain still locked?\nThe lock is off.\nThe fee, was it paid?\nYes\nYes or no.",
    ),
  )

  expect added(reply(body)) == "The lock is off. Yes"
}

test "an address that's typed as a reply is the replier's" {
  quoted = each("Where is the form?", "Please send the form", "Form:")
  typed = "{quoted}{each(" ", "\n> ")}<https://a.example/form>"
  paste = zoned_email("Maya", "Tom", 1, quoted)
    + zoned_email("Tom", "Maya", 3, "{apple_wrote("Maya", 1)}\n> {typed}")
  expect added(paste) == "<https://a.example/form>"
}

test "a short question is traced when all that was around it has been cut" {
  email = zoned_email("Maya", "Tom", 1, "Hi Tom,\nWe paid last week.\nAny news?\nMaya")
  expect added(
    email + zoned_email("Tom", "Maya", 3, "{apple_wrote("Maya", 1)}\n> [...]\n> Any news?\nNo.")
  ) == "[...] No."
}

test "what's added to a copy doesn't make it a copy of the last email that added the same" {
  (above, below) = each(("{warning}\n\n", ""), ("", "\nI will ask billing today."))
  paste = zoned_email("Maya", "Tom", 1, "Is it paid?")
    + zoned_email("Tom", "Maya", 3, original_message("Maya", 1, "{above}Is it paid?{below}"))
    + zoned_email("Maya", "Tom", 5, "Any news?")
    + zoned_email("Tom", "Maya", 7, original_message("Maya", 5, "{above}Any news?{below}"))
  expect added(paste) == (above + below).trim()
}

test "a reply keeps the words that it shares with a sentence beside it" {
  email =
    zoned_email("Maya", "Tom", 1, "Any news?\nI have to tell the bank today.\nThe shop opens soon.")
  copied = each(
    "Any news?\nI will ask billing today.\nThe shop opens soon.",
    "Any news? I will ask billing today.",
    "Any news?\nI will ask billing today. I\nhave to tell the bank today.",
  )

  expect added(email + zoned_email("Tom", "Maya", 3, original_message("Maya", 1, copied)))
    == "I will ask billing today."
}

test "a stock phrase that's typed again isn't taken for its earlier use" {
  phrase = "We will look into this today."
  paste = zoned_email("Tom", "Maya", 1, "{phrase}\nTom")
    + zoned_email("Maya", "Tom", 3, "Was the fee paid?\n> {phrase}\n> Tom")
    + zoned_email("Tom", "Maya", 5, "{apple_wrote("Maya", 3)}\n> Was the fee paid?\n> {phrase}")

  expect added(paste) == phrase
}

test "a reply that was typed into a quotation is traced when it's quoted in turn" {
  typed = original_message("Maya", 1, "Is the domain still locked?\nNo.")
  quoted =
    "{apple_wrote("Tom", 3)}\n> {apple_wrote("Maya", 1)}\n>> Is the domain still locked?\n>> No."
  expect origins(reply("Below.\n" + typed) + zoned_email("Maya", "Tom", 5, quoted))
    == [0, 0, 0, 0, 0, 1]
}

test "the same words in two messages are traced to the one that's cited" {
  both = zoned_email("Maya", "Tom", 1, "Any news?") + zoned_email("Tom", "Jo", 3, "Any news?")
  (cited, expected) = each((apple_wrote("Maya", 1), 0), (apple_wrote("Tom", 3), 1))
  expect origins(both + zoned_email("Jo", "Tom", 5, "{cited}\n> Any news?")) == [expected, expected]
}

test "a quotation from outside the thread isn't traced by a chance phrase" {
  notice = "Our records show the domain still locked? is a common question."
  expect added(reply("> {notice}")) == notice
}

test "questions gathered from two messages are each traced" {
  both = asked + zoned_email("Maya", "Tom", 3, "When will it be done?")
  chase =
    zoned_email("Maya", "Tom", 5, "> When will it\n> be done?\n> Is the domain\n> still locked?")
  expect origins(both + chase) == [1, 1, 1, 1, 1, 0, 0, 0, 0, 0]
}

test "a typed reply isn't pieced together from an earlier one that's much like it" {
  first = original_message("Maya", 1, "Is the domain still locked?\nI will send form 1 today.")
  second = original_message("Tom", 3, "Which form is that?\nI will send form 2 today.")
  paste = reply("Which form is that?\n{first}") + zoned_email("Maya", "Tom", 5, second)
  expect added(paste) == "I will send form 2 today."
}

test "words that are typed into a copy belong to the earliest message whose copy has them" {
  lines: List<Text> = ["Is the domain still locked?", "The fee, was it paid?", "Yes or no."]
  typed = "I will ask billing today. Sorry."
  copies = List.filled_by(4, at => {
    original_message("Maya", 1, (lines[..at] + [typed] + lines[at..]).join("\n"))
  })

  // In another place, they're another reply.
  (toms, jos) = (each(0..4), each(0..4))
  paste = reply(copies[toms]) + zoned_email("Jo", "Tom", 5, copies[jos])
  expect added(paste) == if toms == jos { "" } else { typed }
}

test "a quotation is traced to the message that it was found to be a copy of" {
  both = zoned_email("Maya", "Tom", 1, "What became of order 1?")
    + zoned_email("Maya", "Tom", 3, "What became of order 1?")
  quoted = "On 1 Feb 2027 {each("09:05", "00:00")}, Maya wrote:\n> What became of order 1?"
  expect origins(both + zoned_email("Tom", "Maya", 5, quoted)) == [0, 0, 0, 0, 0]
}

const promised = "I will send the signed form 7 to the registry today, and tell you on Friday."

const told =
  zoned_email("Maya", "Tom", 1, "Is it paid?\nThe shop is shut.\nIs it locked?\n{promised}")

fn typed_into(body: Str) -> Text {
  zoned_email("Tom", "Maya", 3, original_message("Maya", 1, body))
}

test "a reply keeps a line that it shares with a sentence that was cut" {
  typed = each(
    "We will refund it on\nFriday.",
    "I will send the signed form\nback to you.",
    "I will send the signed form\n8 to the registry today,\nand tell you on Friday.",
  )

  expect added(told + typed_into("Is it locked?\n{typed}")) == typed.replace("\n", " ")
}

test "a reply that's much like a cut sentence doesn't hide the copies around it" {
  typed = promised.replace("I will", "We can")
  expect added(told + typed_into("Is it paid?\n{typed}\nThe shop is shut.\nIs it locked?")) == typed
}

test "a long reply keeps the lines that it shares with an earlier one" {
  first = "I will send form 1 to the\nregistry today, and let you\nknow what they say."
  toms = "{apple_wrote("Maya", 1)}\n> Is it paid?\n> {first.replace("\n", "\n> ")}"
  copied = "{apple_wrote("Tom", 3)}\n> {toms.replace("\n", "\n> ").replace("form 1", "form 2")}"
  paste = told + zoned_email("Tom", "Maya", 3, toms) + zoned_email("Jo", "Tom", 5, copied)
  expect added(paste) == first.replace("\n", " ").replace("form 1", "form 2")
}

test "a question that has had a word put right is still a copy" {
  body = "Is the domain stil locked?\nThe fee, was it paid?"
  expect added(asked + typed_into(body)) == "stil"
}

test "what's left of a sentence beside a cut mark or a paragraph's end is still a copy" {
  (body, typed) = each(
    ("Is it locked?\nI will send the signed form [...]", "[...]"),
    ("Is it locked?\n[...] to the registry today, and tell you on Friday.", "[...]"),
    ("Is it locked?\nI will send the signed form\n\nThanks for that.", "Thanks for that."),
  )

  expect added(told + typed_into(body)) == typed
}

test "a question is traced in a quotation that has no heading and is mostly replies" {
  typed = "We have looked at it once more, and so has the registry."
  expect added(reply("> {typed} The fee, was it paid? {typed}")) == "{typed} {typed}"
}

test "a short reply is traced when it's passed on in a quotation that has no heading" {
  toms = "What else do you need?\n{original_message("Maya", 1, "Yes or no.\nIt is.")}"
  expect added(reply(toms) + zoned_email("Jo", "Tom", 5, "> {toms.replace("\n", "\n> ")}")) == ""
}

test "a reply that's typed right under an attribution stays its writer's when it's quoted" {
  toms = "Below.\n{apple_wrote("Maya", 1)}\nI have checked.\n> Is the domain still locked?"
  paste = reply(toms)
    + zoned_email("Jo", "Tom", 5, "{apple_wrote("Tom", 3)}\n> {toms.replace("\n", "\n> ")}")
  expect origins(paste) == [1, 1, 1, 1, 0, 0, 0, 0, 0]
}

test "a question is still a copy when a line above it has given way to one with no full stop" {
  email = zoned_email("Maya", "Tom", 1, "Good morning to you all\nAny news?")
  typed = each("[EXTERNAL]", "See below")
  expect added(email + typed_into("{typed}\nAny news?")) == typed
}

test "a long list in which every line was changed is read in seconds" {
  set_time_limit(1m)

  list = List.filled_by(1500, i => "Move shop{i}.example from the old account to the new one.")
  changed = list.map(line => line.replace("Move", "Renew"))
  paste = zoned_email("Maya", "Tom", 1, list.join("\n")) + typed_into(changed.join("\n"))
  expect added(paste) == changed.join(" ")
}
