test "a line may be wrapped after a hyphen, in a link, or anywhere in Japanese" {
  (first, second) =
    each(("It re-", "locked."), ("https://a.example/", "help"), ("移管はい", "つ？"))
  expect keys(first + second) == keys(first) + keys(second)
}

test "what mail programs change in quoting doesn't matter" {
  expect keys("It’s *still* “locked”") == keys("It's still \"locked\"")
  expect keys("Is it > > locked?") == keys("Is\u{a0}it locked?")
  expect keys("Ask a@b.example<mailto:a@b.example>?") == keys("Ask a@b.example?")
}

test "what changes the meaning does" {
  expect keys("$1.00") != keys("$100")
  expect keys("Locked?") != keys("Locked.")
  expect keys("Is <domain:name> set?") != keys("Is <domain:status> set?")
}

test "a link's address is shown, but isn't compared" {
  (before, after) =
    each(("here", ""), ("(*here*", ")?"), ("a.example/", "?"), ("移管", "は"), ("re", "-lock"))
  address = each("<https://b.example/a-b/>", "<mailto:jo@b.example>")
  line = "See {before}{address}{after} or\u{a0}{address} {before}{address}{after}"
  expect keys(line) == keys("See {before}{after} or {before}{after}")
  expect tokens(line).map(it => if it.follows_space { " {it.text}" } else { it.text }).join("")
    == " {line}".replace("\u{a0}", " ")
}

expect tokens("3 > 2").map(token => token.text).join(" ") == "3 > 2"
expect ends_sentence("done.)") and ends_sentence("why?\"") and not ends_sentence("e.g.")
expect keys("here<https://a.example><https://b.example>?") == keys("here?")
