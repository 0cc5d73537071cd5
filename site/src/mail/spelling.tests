import ./splitting { openings_in, plain_text }

fn spelled(text: Str) -> Spelling {
  message = plain_text(text.lines().map(line => Text(line)))
  Spelling(message.words, openings_in(message.rows))
}

fn is_copy(original: Str, quoted: Str) -> Bool {
  whole = spelled(quoted)
  spelled(original).copy_ends(whole, 0).has(whole.offsets.size)
}

test "a sign may be changed or dropped" {
  (original, quoted) = each(
    ("• Pay it.", "- Pay it!"),
    ("o Pay it.", "2) Pay it"),
    ("Pay it — now", "Pay it--now"),
    ("Pay it :D", "Pay it 😀"),
    ("Pay it 🙂 now", "Pay it :smile: now"),
    ("• Pay the bill", "- Pay the bill <https://a.example/7>"),
    ("Pay it 👍 ❤️ 😀 😊 now", "Pay it (y) <3 =D J now"),
    ("• Pay & file it", "l Pay &amp; file it"),
    ("• Pay **the** bill", "Pay the bill"),
  )

  expect is_copy(original, quoted)
}

test "a web address may be rewritten, or broken anywhere in either" {
  address = "https://a.example/pay/8f3a9c2e"
  at = each(1..address.size)
  broken = "{address[..at]}\n{address[at..]}"
  expect is_copy("See {address} now.", "See {broken} now.")
  expect is_copy("See {broken} now.", "See {address} now.")
  expect is_copy("See a.example now.", "See {broken} now.") or at < "https://".size
}

test "a character outside ASCII may be garbled or replaced" {
  (original, quoted) = each(
    ("I’ll ask José.", "Iâ€™ll ask JosÃ©."),
    ("I’ll ask José.", "I=E2=80=99ll ask Jos&#233;."),
    ("I’ll ask José.", "I’ll ask Jos茅."),
    ("Ask Élise of\u{a0}Köln.", "Ask Elise of?Koeln."),
    ("Pay 12 € or ½.", "Pay 12 EUR or 1/2."),
    ("Ask Иван Петров.", "Ask ???? ??????."),
    ("・移管はいつ？", "- 移管は\nいつ?"),
  )

  expect is_copy(original, quoted)
}

test "words may be blanked" {
  quoted = each("Use [Redacted] now.", "Use code ****1234 now.", "*** code 41111234 [removed]")
  expect is_copy("Use code 41111234 now.", quoted) and is_copy("Use form 7 now.", "Use form * now.")
}

test "another word or number is never just reformatting" {
  (original, quoted) = each(
    ("• Send form 7.", "- Send form 8."),
    ("Send form (7) now.", "Send form (8) now."),
    ("Send form 18.", "Send form **8**."),
    ("Send form7.pdf now.", "Send form8.pdf now."),
    ("Write to jo@a.example.", "Write to al@a.example."),
    ("Pay £1.00.", "Pay £100."),
    ("Pay £12.", "Pay ?13."),
    ("Pay £12.", "Pay 112."),
    ("It is now here.", "It is nowhere."),
    ("I will — pay.", "I will not pay."),
    ("• I will not pay.", "* I will pay."),
    ("Ask José.", "Ask Josh."),
    ("Ask José.", "Ask Renée."),
    ("Я отправлю форму.", "Я отправлю письмо."),
    ("月曜に送ります。", "火曜に送ります。"),
    ("７日に送ります。", "８日に送ります。"),
    ("See https://a.example\ntoday.", "See https://b.example\ntomorrow."),
    ("See https://a.example today.", "See https://a.example\nnot today."),
    ("See https://a.example today.", "See billing today."),
    ("Use code X7 today.", "Use code [redacted] tomorrow."),
    ("Use code [redacted].", "Use code X7."),
  )

  expect not is_copy(original, quoted)
}
