// Quotations that show another time than their email does, and have been reformatted too.
import ../rules/passage { Passage }
import ./handovers {
  count_messages, in_either_order, mayas_reply, note_of, safe_link, shown_in, three_debts,
  toms_link, toms_request,
}
import ./tracing { read_thread }

test "a reformatted quotation from another zone is no second email, and its changed line shows" {
  (original, quoted) = each(
    (toms_link, safe_link),
    ("José", "JosÃ©"),
    ("the portal 🙂", "the portal :)"),
    ("folder XK29", "folder [redacted]"),
  )

  paste = in_either_order(toms_request.replace(toms_link, original), mayas_reply(quoted))
  expect note_of(paste) == three_debts(link: original)
  expect shown_in(paste, 1).has("I will upload the form to {quoted} by Friday.")
}

test "nor is one whose signature has a rewritten link" {
  rewritten = "https://safe.tern.example/?u=77"
  paste = in_either_order(
    toms_request.replace("\nTom\n", "\nTom\nhttps://hostwell.example/help\n"),
    mayas_reply(toms_link).replace("\nTom\n", "\nTom\n{rewritten}\n"),
  )

  expect note_of(paste) == three_debts()
  expect shown_in(paste, 1).any(it => it.contains(rewritten))
}

test "another word beside a rewritten link still makes another email" {
  reply = mayas_reply(safe_link).replace("by Friday", "by Monday")
  expect count_messages(in_either_order(toms_request, reply)) == 3
}

test "of two emails that differ only in a link, a quotation is of the one that has its link" {
  link = "https://portal.example/forms2"
  again = toms_request.replace("09:00", "10:00").replace(toms_link, link)
  reply = mayas_reply(link).replace("4:00", each("4:00", "9:00"))
  thread = read_thread(in_either_order(toms_request + again, reply))
  expect thread.messages.size == 3
  expect thread.original_of(Passage { message: 2, start: 6, end: 12 })
    == Passage { message: 1, start: 2, end: 8 }
}
