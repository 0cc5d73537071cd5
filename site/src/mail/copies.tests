import ../testing/email_builders { warning }
import ../testing/refund_thread { billed_twice, mayas_signature }
import ./prose { read_prose }

fn read_as_mayas(text: Str) -> Prose { read_prose(text.lines().map(words.keys), "Maya Okafor") }

fn copies(email: Str, quoted: Str) -> Bool {
  is_copy(read_as_mayas(email), read_as_mayas(quoted), false)
}

const signed = "{billed_twice}\n\n{mayas_signature}"
const asked = "Can you refund the second charge?"

test "a quoter may type anything in place of the signature" {
  typed = each(
    "will do",
    "Which invoice was it?",
    "Maya, I will ask billing today.",
    "\nI will ask billing today.\n\nThanks,\nTom",
    "\nMaya Okafor\nI will ask billing today.",
  )

  expect copies(signed, "{billed_twice}\n{typed}")
}

test "a cut mark or a warning may stand where the opening was" {
  opening = each(
    "[...]",
    "...",
    "[2 lines cut]\n",
    "--- snip ---\n",
    "We were billed twice…\n",
    "{warning}\n",
    "You don't often get email from maya@tern.example. Learn why this is important\n",
    "Scanned by MailGuard.\n\n",
    "Scanned by MailGuard.\n[...]\n",
  )

  expect copies(signed, opening + asked)
}

test "other words in any part make another email" {
  (ours, theirs) = each(
    ("Tom", "Priya"),
    ("Hi Tom,", "Dear Priya,"),
    ("twice", "late"),
    ("We were billed twice for the transfer.", "The renewal was doubled too."),
    (asked, "Please send a new invoice."),
    (asked, "Can you also refund the charge?"),
    (billed_twice, "Hi Tom,\n\nIs it locked?\nWe were billed twice for the transfer."),
    ("4 Quay", "5 Quay"),
    (mayas_signature, "Sent from my phone"),
  )

  expect not copies(signed, signed.replace(ours, theirs))
}

test "a greeting and a closing aren't enough" {
  closing = "Thanks,\n{mayas_signature}"
  expect not copies("Hi Tom,\n{closing}", "Hi Tom,\n{asked}\n{closing}")
  expect not copies("Hi Tom,\n{asked}\n{closing}", "Hi Tom,\n{closing}")
  expect not copies("Hi Tom,\n{asked}\n{closing}", "Hi Tom,\n{closing}\nP.S. Is it locked?")
  expect not copies("Hi Tom,\nYes. {asked}\n{closing}", "Hi Tom,\nYes.\n{closing}")
}

test "a very short email may be added to" {
  (email, quoted) = each(
    ("Done.\n{mayas_signature}", "Done.\nGood.\n{mayas_signature}"),
    ("Thanks!", "Thanks!\nI will ask billing today."),
    ("Thanks!\n{mayas_signature}", "{warning}\n\nThanks!"),
  )

  expect copies(email, quoted)
}

// A quoter may cut a signature, but doesn't add one.
expect not copies("{billed_twice}\nI will call you.", signed)
expect copies("{asked}\nTern Outdoor Ltd\nWhitby", "{asked}\nI will ask billing today.")
expect not copies("{signed}\nP.S. I will call.", "{signed}\nP.S. The code failed.")

test "a sentence that begins with the sender's name isn't a signature" {
  opening = "We have your form.\nMaya Okafor is the owner."
  expect not copies("{opening}\n{asked}", "{opening}\nI will send the code.")
}

test "sentences that are alike aren't mixed up, however they're wrapped" {
  order = "I will send form 1 to Tom by\nFriday."
  email = "{asked}\nI will send form 0 to Tom by\nFriday.\n{order}"
  expect copies(
    email,
    "{asked}\nI will send form\n1 to Tom by Friday.\nI will send invoice 1 to Tom by\nFriday.",
  )
}

test "a full stop ends its sentence though it follows an emoji" {
  email = "{asked} I will send form 0 🙂. I will send form 1 🙂."
  expect copies(email, "{asked} I will send form 1 🙂. I will send form 11 🙂.")
}
