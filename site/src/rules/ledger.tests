const terms = Terms { owed_by: "Tom", owed_to: "Maya" }

fn words(message: Size, start: Size, end: Size) -> Passage { Passage { message, start, end } }

fn with_question() -> Ledger {
  var ledger = Ledger()
  ledger.mark(1, :question, words(2, 10, 15), terms)
  ledger
}

test "a word can't be marked twice, but its neighbor can be marked" {
  var ledger = with_question()
  expect ledger.mark(2, :promise, words(2, 14, 20), terms) fails :already_marked
  ledger.mark(2, :promise, words(2, 15, 20), terms)
  ledger.mark(3, :question, words(1, 10, 15), terms)
  expect ledger.in_order().map(item => item.tag()) == ["Q3", "Q1", "P2"]
}

test "an answer can't precede its question, or be part of it" {
  var ledger = with_question()
  passage = each(words(1, 30, 40), words(2, 0, 10), words(2, 14, 20))
  expect ledger.link(1, Answer { passage, extent: :fully }) fails :answer_too_early
}

test "only a full answer settles a question, and only while it's linked" {
  var ledger = with_question()
  ledger.link(1, Answer { passage: words(3, 0, 5), extent: :partly })
  ledger.link(1, Answer { passage: words(4, 0, 5), extent: :partly })
  expect ledger.is_open(1)
  ledger.link(1, Answer { passage: words(5, 0, 5), extent: :fully })
  expect not ledger.is_open(1)
  ledger.unlink(1, words(5, 0, 5))
  expect ledger.is_open(1)
}

test "linking the same words again replaces the link" {
  var ledger = with_question()
  ledger.link(1, Answer { passage: words(3, 0, 5), extent: :fully })
  ledger.link(1, Answer { passage: words(3, 2, 5), extent: :partly })
  expect ledger.is_open(1) and ledger.in_order()[0].answers.size == 1
}

test "a reminder can't precede what it chases, or be part of it" {
  var ledger = with_question()
  passage = each(words(1, 30, 40), words(2, 0, 10), words(2, 14, 20))
  expect ledger.chase(1, passage) fails :reminder_too_early
}

test "the same words are an answer or a reminder, whichever they were linked as last" {
  var ledger = with_question()
  ledger.chase(1, words(4, 0, 5))
  ledger.link(1, Answer { passage: words(3, 0, 5), extent: :fully })
  ledger.chase(1, words(3, 2, 5))
  expect ledger.is_open(1) and ledger.items[1].reminders == [words(4, 0, 5), words(3, 2, 5)]
  ledger.link(1, Answer { passage: words(3, 0, 3), extent: :fully })
  expect not ledger.is_open(1) and ledger.items[1].reminders == [words(4, 0, 5)]
  ledger.unlink(1, words(4, 0, 5))
  expect not ledger.is_open(1) and ledger.items[1].reminders.is_empty()
}

type FewIds = Int where 1 <= it <= 5
type WaitStep = waits(FewIds, FewIds) | stops(FewIds) | marks_anew(FewIds)

// Follows every path, which ends since there's no circle.
fn reaches(pairs: [(Int, Int)], from: Int, to: Int) -> Bool {
  from == to or pairs.any(pair => pair.0 == from and reaches(pairs, pair.1, to))
}

test "a wait is refused just when it would close a circle" (steps: List<WaitStep>) {
  var ledger = Ledger(), pairs = List<(Int, Int)>()
  for id in 1..=5 { ledger.mark(id, :question, words(5 - id, 0, 1), terms) }
  for step in steps {
    match step {
      :waits(id, other) => if reaches(pairs, other, id) {
        expect ledger.add_wait(Wait { id, other }) fails :circle
      } else {
        ledger.add_wait(Wait { id, other })
        if not pairs.has((id, other)) { pairs.push((id, other)) }
      }
      :stops(id) => {
        ledger.stop_waiting(id)
        pairs.retain(pair => pair.0 != id)
      }
      :marks_anew(id) => {
        ledger.unmark(id)
        ledger.mark(id, :promise, words(5 - id, 0, 1), terms)
        pairs.retain(pair => pair.0 != id and pair.1 != id)
      }
    }

    // The higher ids were written first.
    for id in 1..=5 {
      expected = pairs.filter(pair => pair.0 == id).map(pair => pair.1).sorted().reversed()
      expect ledger.awaited_by(id).map(item => item.id) == expected
    }
  }
}
