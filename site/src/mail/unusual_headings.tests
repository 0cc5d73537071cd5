// Headings whose Subject wraps, that have other lines among their headers, or that are spaced out.
import ../testing/auth_code_thread { mayas_reply, sent_line, three_debts, toms_link, toms_request }
import ../testing/email_builders { in_either_order }
import ../testing/readings { note_of, said_in, shown_in }

const from_line = "From: Maya Okafor <maya@tern.example>"
const date_line = "Date: Wed, 3 Feb 2027 11:00"
const to_line = "To: Tom Becker <tom@hostwell.example>"
const subject_line = "Subject: RE: Transfer"
const promise = "I will send it tonight."

const plain_heading = [from_line, subject_line, date_line, to_line].join("\n")
const spaced_heading = plain_heading.replace("\n", "\n\n")

pub const with_organization =
  plain_heading.replace(from_line, "{from_line}\nOrganization: Tern Outdoor")

pub const with_wrapped_subject = plain_heading.replace(
  "RE: Transfer",
  "Re: [Ticket 48213] Transfer of tern-outdoor.example from Northgate to\nHostwell is still pending",
)

pub fn mayas_promise(heading: Str) -> Text { "{heading}\n\n{promise}\n\n" }

test "an email whose heading is a little unusual has its own sender, date and recipient" {
  heading = each(with_wrapped_subject, with_organization, spaced_heading)
  expect note_of(in_either_order(toms_request, mayas_promise(heading))) == three_debts()
}

test "a quotation whose heading is spaced out is still a copy" {
  reply = mayas_reply(toms_link)
    .replace("\n{sent_line}\n", "\n\n{sent_line}\n\n")
    .replace("\nSubject: Transfer", "\n\nSubject: Transfer")
  expect note_of(in_either_order(toms_request, reply)) == three_debts()
}

test "what follows the last known header is the email's text, though it looks like a header" {
  (gap, text) = (each("\n", "\n\n"), each("Update: {promise}", "Cc: me on it, and {promise}"))
  paste = in_either_order(toms_request, "{each(plain_heading, spaced_heading)}{gap}{text}\n\n")
  expect said_in(paste)[1] == "Maya Okafor: {text}" and shown_in(paste, 1) == [text]
  expect note_of(paste) == three_debts().map(line => line.replace(promise, text))
}
