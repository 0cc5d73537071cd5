import test_tabs { css }
import ../testing/email_builders { footer }
import ../testing/visits { mark, note_lines, open_example, open_thread, piece, short_thread }

with test_tabs

test "the note that's copied or downloaded is the one that's shown" {
  set_time_limit(2m)
  tab = open_example()
  for tag in ["Q2", "Q4", "P8"] { tab.click("Unmark {tag}") }
  tab.click("Handover")
  expect tab.texts(css(".note h3")) == ["Tom Becker owes Maya Okafor", "Settled"]
  tab.click("List what's settled")
  tab.click("Copy")
  tab.click("Download")

  // The story has eight cues that were never marked, and three more have just been unmarked.
  expected = """
    Handover: Transfer of ternbakery.example
    As of 1 Mar 2027, after 20 messages: 1 still owed, 4 settled. Not yet reviewed: 11 possible questions or promises.

    Tom Becker owes Maya Okafor
    - Q6 “Can you refund the second charge?”
      Asked 10 Feb, message 6; open 19 days.
      Partly answered by Tom Becker (10 Feb, message 7): “I have passed the double charge to our billing team.”
      Chased once, by Maya Okafor (25 Feb, message 18).

    """

  expect tab.copied() == expected and tab.downloads().map(file => file.text()) == [expected]
  shown = expected.lines().map(line => line.trim().trim_prefix("- ")).filter(line => line != "")
  expect tab.texts(css(".note h2, .note h3, .note p")).join("\n") == shown.join("\n")
}

test "a thread that nobody has marked isn't called settled" {
  set_time_limit(2m)
  tab = open_thread(short_thread)
  tab.click("Handover")
  unreviewed = "Not yet reviewed: 4 possible questions or promises."
  expect tab.texts(css(".summary"))
    == ["As of 1 Mar 2027, after 3 messages: nothing has been marked yet. {unreviewed}"]
}

// Tom's latest email, which quotes two that Priya wrote that day, and his answer to the first.
fn twice_in_a_day(first: Str, answer: Str, second: Str) -> Text {
  """
    From: Tom Becker <tom@hostwell.example>
    Date: Wed, 3 Feb 2027 16:00:00 +0000
    To: Priya Nair <support@northgate.example>
    Subject: Re: Transfer

    I will send it tomorrow.

    On Wed, 3 Feb 2027 at 14:37, Priya Nair <support@northgate.example> wrote:
    > {second.replace("\n", "\n> ")}
    >
    > On Wed, 3 Feb 2027 at 11:20, Tom Becker <tom@hostwell.example> wrote:
    >> {answer}
    >>
    >> On Wed, 3 Feb 2027 at 09:12, Priya Nair <support@northgate.example> wrote:
    >>> {first.replace("\n", "\n>>> ")}

    """
}

const two_footers = twice_in_a_day(
  "What is the code?\n{footer}\nRef 1234",
  "It is X7-44.",
  "Can you send the owner's ID?\n{footer}\nRef 1299",
)

const two_chasers = twice_in_a_day("Any news?", "Not yet.", "Any news?")

const four_messages: List<Text> = [
  "Priya Nair", "3 Feb 2027, 09:12 · #1",
  "Tom Becker", "3 Feb 2027, 11:20 · #2",
  "Priya Nair", "3 Feb 2027, 14:37 · #3",
  "Tom Becker to Priya Nair", "3 Feb 2027, 16:00 · #4",
]

test "two emails with one footer each keep their question" {
  set_time_limit(2m)
  tab = open_thread(two_footers)
  expect tab.texts(css("article :is(h2, small)")) == four_messages
  mark(tab, 0, "What is the code?", "Question")
  mark(tab, 2, "Can you send the owner's ID?", "Question")
  mark(tab, 1, "It is X7-44.", "Fully answers Q1")
  expect note_lines(tab)[1..] == [
    "Tom Becker owes Priya Nair",
    "Q2 “Can you send the owner's ID?”",
    "Asked 3 Feb, message 3; open 26 days.",
    "Settled",
    "Q1 “What is the code?”",
    "Asked 3 Feb, message 1; answered the same day.",
    "Answered by Tom Becker (3 Feb, message 2): “It is X7-44.”",
  ]
}

test "a question that's sent twice is two, and a reply between them can answer only the first" {
  set_time_limit(2m)
  tab = open_thread(two_chasers)
  expect tab.texts(css("article :is(h2, small)")) == four_messages
  for message in [0, 2] { mark(tab, message, "Any news?", "Question") }
  expect tab.texts(css(".debt .parties")) == ["Tom Becker owes Priya Nair"]
  expect tab.count(css(".item")) == 2
  tab.click(piece(1, "Not yet."))
  expect tab.is_visible("Fully answers Q1") and not tab.is_visible("Fully answers Q2")
}
