// Outlook for Mac heads its quotations with a Date line, where other versions say "Sent".
import ../testing/auth_code_thread {
  mayas_reply, safe_link, sent_line, three_debts, toms_link, toms_request,
}
import ../testing/email_builders { in_either_order, warning }
import ../testing/readings { count_messages, note_of }

test "Outlook for Mac's quotation is no second email" {
  date = each("Monday, 1 February 2027 at 04:00", "Monday, February 1, 2027 at 9:00 AM")
  reply = mayas_reply(each(toms_link, safe_link))
    .replace(sent_line, "Date: {date}")
    .replace("Hi Maya,", each("Hi Maya,", "{warning}\n\nHi Maya,"))
  expect note_of(in_either_order(toms_request, reply)) == three_debts()
}

test "an email that's sent again an hour later, with an ordinary Date line, is still another" {
  again = toms_request.replace("09:00", "10:00")
  expect count_messages(in_either_order(toms_request, again)) == 2
}
