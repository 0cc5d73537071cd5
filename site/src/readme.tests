// Follows the example in README.md, whose two fenced blocks are the thread and the note.
import test_tabs
import ./testing/visits { copied_note, mark, open_thread }

const readme: Str = embed "../../README.md"

test "the README's example gives the note that it shows" with test_tabs {
  set_time_limit(2m)
  [_, thread, steps, note, _] = readme.split_text("```\n") else panic("it has two blocks")
  tab = open_thread(thread)
  for (message, sentence, button) in [
    (0, "Is the domain still locked?", "Question"),
    (0, "Can you refund the second charge?", "Question"),
    (1, "No, it was unlocked yesterday.", "Fully answers Q1"),
    (1, "I will ask billing today.", "Partly answers Q2"),
    (1, "I will ask billing today.", "Promise"),
  ] {
    expect steps.contains(sentence)
    mark(tab, message, sentence, button)
  }

  expect copied_note(tab) == note
}
