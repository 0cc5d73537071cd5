import ../mail/pastes { mail, original_message, wrote }
import ../mail/tracing { read_thread }
import ./message { spell }

const body = "Hi Tom,\n\nIs the domain still locked?\n\nWas the fee ever paid?\n\nMaya"

fn shown(reply: Str) -> List<Text> {
  message = read_thread(mail("Maya", "Tom", 1, body) + mail("Tom", "Maya", 3, reply)).messages[1]
  var lines = List<Text>()
  for at, is_folded in folds(message) {
    row = message.rows[at]
    if row.has_words() and not is_folded { lines.push(spell(message.words[row.start..row.end])) }
  }

  lines
}

fn quoted(text: Str) -> Text { "{wrote("Maya", 1)}\n> {text.replace("\n", "\n> ")}" }

test "a quotation below the reply is folded" {
  expect shown("Checking.\n\n" + each(quoted(body), original_message("Maya", 1, body)))
    == ["Checking."]
}

test "a reply among quoted lines is shown, with the line that it answers" {
  answered = body.replace("locked?", "locked?\nNo.")
  reply = each(
    quoted(body).replace("locked?", "locked?\nNo."),
    quoted(answered),
    original_message("Maya", 1, answered),
  )

  expect shown(reply) == ["Is the domain still locked?", "No."]
}

test "a quotation that has been altered is shown" {
  expect shown(quoted(body.replace("ever", "never"))).has("Was the fee never paid?")
}
