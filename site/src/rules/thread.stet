// The messages of a thread, oldest first, with each quoted word traced to its original.
import ./message { Message, Word, spell }
import ./passage { Passage, Spot }

pub type Thread { pub readonly messages: List<Message> }
  claim every at, message in @messages {
    every word in message.words { is_well_traced(@messages, at, word) }
  }

// A copy points to the same word in an earlier message, and never to another copy.
spec fn is_well_traced(messages: [Message], at: Int, word: Word) -> Bool {
  origin = word.origin else return true
  if origin.message >= at or origin.message >= messages.size { return false }

  original = messages[origin.message].words.get(origin.word) else return false
  original.key == word.key and original.origin is none
}

pub fn Thread.new() -> Thread { Thread { messages: [] } }

// Adds the newest message. Its words' origins are only proposals: one that names a copy is followed
// to the original, and one that names some other word is dropped.
pub fn Thread.add(edit self, take message: Message) {
  words = message.words.map(word => Word { ..word, origin: @confirmed_origin(word) })
  @messages.push(Message { ..message, words })
}

fn Thread.confirmed_origin(self, word: Word) -> Spot? {
  proposed = try word.origin
  source = try (try @messages.get(proposed.message)).words.get(proposed.word)
  if source.key == word.key { source.origin else proposed } else { none }
}

pub fn Thread.people(self) -> List<Text> {
  var names = List<Text>()
  for message in @messages {
    for name in [message.sender] + message.to {
      if not names.has(name) { names.push(name) }
    }
  }

  names
}

pub fn Thread.holds(self, passage: Passage) -> Bool {
  passage.message < @messages.size and passage.end <= @messages[passage.message].words.size
}

pub fn Thread.words(self, passage: Passage) -> [Word] {
  @messages[passage.message].words[passage.start..passage.end]
}

pub fn Thread.text(self, passage: Passage) -> Text { spell(@words(passage)) }

// Where this word was first written, which may be where it stands.
pub fn Thread.first_written(self, message: Size, word: Size) -> Spot {
  @messages[message].words[word].origin else Spot { message, word }
}

// Where the selected words were first written. If they come from several places, this is the
// longest stretch that comes from one.
pub fn Thread.original_of(self, selected: Passage) -> Passage {
  require @holds(selected)
  claim @messages[result.message].words[result.start].origin is none
  claim any word in selected.start..selected.end {
    @first_written(selected.message, word) == result.first()
  }

  var longest = one_word(@first_written(selected.message, selected.start))
  var current = longest
  for word in selected.start + 1..selected.end {
    spot = @first_written(selected.message, word)
    continues = spot.message == current.message and spot.word == current.end
    current = if continues { Passage { ..current, end: current.end + 1 } } else { one_word(spot) }
    if current.end - current.start > longest.end - longest.start { longest = current }
  }

  longest
}

fn one_word(spot: Spot) -> Passage {
  Passage { message: spot.message, start: spot.word, end: spot.word + 1 }
}

// How many later messages quote any of this passage.
pub fn Thread.times_quoted(self, passage: Passage) -> Int {
  @messages.count(message => {
    message.words.any(word => word.origin is some(origin) and passage.has(origin))
  })
}
