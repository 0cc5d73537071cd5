import test_tabs { css }
import ../visits { open_example, open_thread, short_thread }

with test_tabs

test "the note that's copied or downloaded is the one that's shown" {
  set_time_limit(2m)
  tab = open_example()
  for tag in ["Q2", "Q4", "P8"] { tab.click("Unmark {tag}") }
  tab.click("Handover")
  expect tab.texts(css(".note h3")) == ["Tom Becker owes Maya Okafor", "Settled"]
  tab.click("List what's settled")
  tab.click("Copy")
  tab.click("Download")

  // The story has eight cues that were never marked, and three more have just been unmarked.
  expected = """
    Handover: Transfer of ternbakery.example
    As of 1 Mar 2027, after 20 messages: 1 still owed, 4 settled. Not yet reviewed: 11 possible questions or promises.

    Tom Becker owes Maya Okafor
    - Q6 “Can you refund the second charge?”
      Asked 10 Feb, message 6; open 19 days.
      Partly answered by Tom Becker (10 Feb, message 7): “I have passed the double charge to our billing team.”

    """

  expect tab.copied() == expected and tab.downloads().map(file => file.text()) == [expected]
  shown = expected.lines().map(line => line.trim().trim_prefix("- ")).filter(line => line != "")
  expect tab.texts(css(".note h2, .note h3, .note p")).join("\n") == shown.join("\n")
}

test "a thread that nobody has marked isn't called settled" {
  set_time_limit(2m)
  tab = open_thread(short_thread)
  tab.click("Handover")
  unreviewed = "Not yet reviewed: 4 possible questions or promises."
  expect tab.texts(css(".summary"))
    == ["As of 1 Mar 2027, after 3 messages: nothing has been marked yet. {unreviewed}"]
}
