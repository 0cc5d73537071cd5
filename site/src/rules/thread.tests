import ./message { Row }

// Each word is given with the place that it's said to be copied from.
fn message_of(words: [(Str, Spot?)]) -> Message {
  Message {
    sender: "Maya",
    words: words.map(((text, origin)) => Word { text, key: text, follows_space: true, origin }),
    rows: [Row { depth: 0, start: 0, end: words.size }],
  }
}

fn at(message: Size, word: Size) -> Spot? { Spot { message, word } }

fn quoted_twice() -> Thread {
  var thread = Thread()
  thread.add(message_of([("Hi.", none), ("Still", none), ("locked?", none)]))
  thread.add(message_of([("Still", at(0, 1)), ("locked?", at(0, 2)), ("No.", at(0, 0))]))
  thread.add(message_of([("Oh.", at(7, 7)), ("Still", at(1, 0)), ("locked?", at(1, 1))]))
  thread
}

const question = Passage { message: 0, start: 1, end: 3 }

test "a copy of a copy leads to the original, even if the selection strays past it" {
  thread = quoted_twice()
  expect thread.original_of(Passage { message: 2, start: each(0, 1), end: 3 }) == question
  expect thread.text(question) == "Still locked?" and thread.times_quoted(question) == 2
}

test "a word that differs from its supposed source is the writer's own" {
  reply = Passage { message: 1, start: 2, end: 3 }
  expect quoted_twice().original_of(reply) == reply
}
