import ../mail/tracing { read_thread }
import ../testing/email_builders { apple_wrote, original_message, quoted, zoned_email }
import ./message { spell }

const body = "Hi Tom,\n\nIs the domain still locked?\n\nWas the fee ever paid?\n\nMaya"

fn shown(reply: Str) -> List<Text> {
  message = read_thread(
    zoned_email("Maya", "Tom", 1, body) + zoned_email("Tom", "Maya", 3, reply)
  ).messages[1]
  var lines = List<Text>()
  for at, is_folded in folds(message) {
    row = message.rows[at]
    if row.has_words() and not is_folded { lines.push(spell(message.words[row.start..row.end])) }
  }

  lines
}

fn quoted_from_maya(text: Str) -> Text { "{apple_wrote("Maya", 1)}\n{quoted(text)}" }

test "a quotation below the reply is folded" {
  expect shown("Checking.\n\n" + each(quoted_from_maya(body), original_message("Maya", 1, body)))
    == ["Checking."]
}

test "a reply among quoted lines is shown, with the line that it answers" {
  answered = body.replace("locked?", "locked?\nNo.")
  reply = each(
    quoted_from_maya(body).replace("locked?", "locked?\nNo."),
    quoted_from_maya(answered),
    original_message("Maya", 1, answered),
  )

  expect shown(reply) == ["Is the domain still locked?", "No."]
}

test "a quotation that has been altered is shown" {
  expect shown(quoted_from_maya(body.replace("ever", "never"))).has("Was the fee never paid?")
}

test "a reply that looks like a heading is shown, and starts no message" {
  typed = each(
    "On 2 Feb 2027 at 10:00 the registry wrote:\nIt is unlocked.",
    "On 2 Feb 2027 at 10:00 we unlocked it. Billing wrote:\nIt is paid.",
    "From: maya@old.example\nTo: maya@new.example",
    "Jo Smith <jo@a.example> 2 Feb 2027 10:00",
  )

  gap = each("\n", "\n\n")
  reply = quoted_from_maya(body).replace("locked?\n", "locked?{gap}{typed}{gap}")
  expect shown(reply) == ["Is the domain still locked?"] + typed.lines().map(line => "{line}")
  expect read_thread(
    zoned_email("Maya", "Tom", 1, body) + zoned_email("Tom", "Maya", 3, reply)
  ).messages.size == 2
}

test "a reply that begins with a date isn't taken for the start of the heading below it" {
  typed = "On 2 Feb 2027 at 10:00 {each("we unlocked it.", "Jo unlocked it", "support told Jo.")}"
  expect shown(
    "{typed}\nMaya{each("", " <Maya@a.example>")} wrote:\n> {body.replace("\n", "\n> ")}"
  ) == [typed]
}

test "a reply that opens with a From and a To isn't folded as a header" {
  expect shown("From: OldHost\nTo: NewHost\n\n{quoted_from_maya(body)}")
    == ["From: OldHost", "To: NewHost"]
}

test "an unquoted line that's taken for a heading is shown, unless a quotation follows it" {
  (below, is_folded) = each(("\n> Hi Tom,", true), ("\nIt is paid.\n> Hi Tom,", false), ("", false))
  reply = "> Was the fee ever paid?\n{apple_wrote("Maya", 1)}{below}"
  message = read_thread(
    zoned_email("Maya", "Tom", 1, body) + zoned_email("Tom", "Maya", 3, reply)
  ).messages[1]
  expect message.rows.find_where(row => row.heading is not none).map(at => folds(message)[at])
    == is_folded
}

test "a reply is shown to the end of its sentence, though that's taken for a copy" {
  (typed, rest) =
    each(("Was the rest\nof the fee\never paid?", "Maya"), ("So, Was the\nfee ever\npaid?", "Maya"))

  expect shown(quoted_from_maya("{typed}\n{rest}")) == typed.lines().map(line => "{line}")
}
