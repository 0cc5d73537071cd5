import ./message { Row }

// Each word is given with the place that it's said to be copied from.
fn message_of(words: [(Str, Spot?)]) -> Message {
  Message {
    sender: "Maya",
    words: words.map(((text, origin)) => Word { text, key: text, follows_space: true, origin }),
    rows: [Row { depth: 0, start: 0, end: words.size }],
  }
}

fn at(message: Size, word: Size) -> Spot? { Spot { message, word } }

fn quoted_twice() -> Thread {
  var thread = Thread()
  thread.add(message_of([("Hi.", none), ("Still", none), ("locked?", none)]))
  thread.add(message_of([("Still", at(0, 1)), ("locked?", at(0, 2)), ("No.", at(0, 0))]))
  thread.add(message_of([("Oh.", at(7, 7)), ("Still", at(1, 0)), ("locked?", at(1, 1))]))
  thread
}

const question = Passage { message: 0, start: 1, end: 3 }

test "a copy of a copy leads to the original, even if the selection strays past it" {
  thread = quoted_twice()
  expect thread.original_of(Passage { message: 2, start: each(0, 1), end: 3 }) == question
  expect thread.text(question) == "Still locked?" and thread.times_quoted(question) == 2
}

test "a word that differs from its supposed source is the writer's own" {
  reply = Passage { message: 1, start: 2, end: 3 }
  expect quoted_twice().original_of(reply) == reply
}

// Each of its words stands for those that are given with it.
fn reformatted(words: [(Str, Passage)]) -> Message {
  var message = message_of(words.map(((text, _)) => (text, at(9, 9))))
  for i, (_, passage) in words { message.words[i].stands_for = passage }
  message
}

test "words that stand for others lead to all of those, however often they're quoted" {
  var thread = quoted_twice()
  first = Passage { message: 1, start: 0, end: 1 }
  second = Passage { ..first, end: 2 }
  thread.add(reformatted([("-", first), ("***", second), ("***?", second)]))
  thread.add(message_of([("-", at(3, 0)), ("***", at(3, 1)), ("***?", at(3, 2))]))
  expect thread.original_of(Passage { message: each(3, 4), start: each(0..3), end: 3 }) == question
  expect thread.times_quoted(question) == 4
}
