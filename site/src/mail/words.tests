test "a line may be wrapped after a hyphen, in a link, or anywhere in Japanese" {
  (first, second) =
    each(("It re-", "locked."), ("https://a.example/", "help"), ("移管はい", "つ？"))
  expect keys(first + second) == keys(first) + keys(second)
}

test "what mail programs change in quoting doesn't matter" {
  expect keys("It’s *still* “locked”") == keys("It's still \"locked\"")
  expect keys("Is it > > locked?") == keys("Is\u{a0}it locked?")
  expect keys("Ask a@b.example<mailto:a@b.example>?") == keys("Ask a@b.example?")
}

test "what changes the meaning does" {
  expect keys("$1.00") != keys("$100")
  expect keys("Locked?") != keys("Locked.")
  expect keys("here<https://a.example>") != keys("here")
}

expect tokens("3 > 2").map(token => token.text).join(" ") == "3 > 2"
expect ends_sentence("done.)") and ends_sentence("why?\"") and not ends_sentence("e.g.")
