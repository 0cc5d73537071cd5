fn found(text: Str) -> List<Text> {
  find_appearances(read_lines(text)).map(it => {
    "{it.heading.envelope.sender.name}/{it.depth}: {it.keys.join(" ")}"
  })
}

test "each level of quoting keeps its own words" {
  text = """
    Thanks.
    On 5 Feb 2027 10:00, Tom wrote:
    > On 4 Feb 2027 09:00, Maya wrote:
    >> Is it locked?
    > No.
    >> Is it paid?
    Good.
    """

  expect found(text) == ["/0: Thanks. Good.", "Tom/1: No.", "Maya/2: Is it locked? Is it paid?"]
}

test "a word that fell off the end of a quoted line stays in its sentence" {
  start = "Could you please tell me today whether the domain is now"
  text = "On 4 Feb 2027 09:00, Maya wrote:\n> {start}\nunlocked\n> at the registry?"
  expect found(text)[1] == "Maya/1: {start} unlocked at the registry?"
}

test "a quotation is recognized across time zones, but a shared signature isn't enough" {
  signature = "Maya Okafor, Tern Bakery, 4 Harbour Street, open every day but Monday"
  (time, text, expected) = each(
    ("09:00", "Is it locked?", Likeness.certain),
    ("04:00", "Is it locked?", Likeness.likely),
    ("04:00", "Any news?", Likeness.different),
    ("04:07", "Is it locked?", Likeness.possible),
    ("04:00", "Is it", Likeness.different),
  )

  source = """
    From: Maya <m@a>
    Date: 4 Feb 2027 09:00 +0000

    Is it locked? {signature}
    On 4 Feb 2027 {time}, Maya wrote:
    > {text} {signature}
    """

  both = find_appearances(read_lines(source))
  expect likeness(both[0], both[1]) == expected
}
