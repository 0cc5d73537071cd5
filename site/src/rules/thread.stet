// The messages of a thread, oldest first, with each quoted word traced to its original.
import ./message { Message, Word, share_out, spell }
import ./passage { Passage, Spot }

pub type Thread { pub readonly messages: List<Message> }
  claim every at, message in @messages {
    every word in message.words { is_well_traced(@messages, at, word) }
  }
  claim every message in @messages { share_out(message.rows, message.words.size) }

// A copy points to the same word in an earlier message, and never to another copy.
spec fn is_well_traced(messages: [Message], at: Int, word: Word) -> Bool {
  origin = word.origin else return true
  if origin.message >= at or origin.message >= messages.size { return false }

  original = messages[origin.message].words.get(origin.word) else return false
  original.key == word.key and original.origin is none
}

pub fn Thread.new() -> Thread { Thread { messages: [] } }

// Adds the newest message. Its words' origins are only proposals: one that names a copy is followed
// to the original, and one that names some other word is dropped.
pub fn Thread.add(edit self, take message: Message) {
  proved require share_out(message.rows, message.words.size)

  // It keeps every line and word, and never makes a copy of one that wasn't said to be.
  spec count = old @messages.size
  claim @messages.size == count + 1 and @messages[..count] == old @messages
  claim @messages[count] == Message { ..old message, words: @messages[count].words }
  claim @messages[count].words.size == (old message).words.size
  claim every at, word in (old message).words {
    kept = @messages[count].words[at]
    kept == Word { ..word, origin: kept.origin }
      and (word.origin is not none or kept.origin is none)
  }

  words = message.words.map(word => Word { ..word, origin: @confirmed_origin(word) })
  @messages.push(Message { ..message, words })
}

fn Thread.confirmed_origin(self, word: Word) -> Spot? {
  proposed = try word.origin
  source = try (try @messages.get(proposed.message)).words.get(proposed.word)
  if source.key == word.key { source.origin else proposed } else { none }
}

pub fn Thread.people(self) -> List<Text> {
  var names = List<Text>()
  for message in @messages {
    for name in [message.sender] + message.to {
      if not names.has(name) { names.push(name) }
    }
  }

  names
}

pub fn Thread.holds(self, passage: Passage) -> Bool {
  passage.message < @messages.size and passage.end <= @messages[passage.message].words.size
}

pub fn Thread.words(self, passage: Passage) -> [Word] {
  @messages[passage.message].words[passage.start..passage.end]
}

pub fn Thread.text(self, passage: Passage) -> Text {
  spec own = @messages[passage.message].words
  claim result
    == own[passage.start].text.bytes
      + own[passage.start + 1..passage.end].flat_map(word => word.spaced())

  spell(@words(passage))
}

// Where this word was first written, which may be where it stands.
pub fn Thread.first_written(self, message: Size, word: Size) -> Spot {
  @messages[message].words[word].origin else Spot { message, word }
}

// Whether the passage is in the thread, and none of it is a copy.
pub spec fn Thread.is_original(self, passage: Passage) -> Bool {
  @holds(passage) and every word in passage.start..passage.end {
    @messages[passage.message].words[word].origin is none
  }
}

// Whether every selected word is one of `original`'s, or a copy of one.
pub spec fn Thread.is_from(self, selected: Passage, original: Passage) -> Bool {
  every word in selected.start..selected.end {
    original.has(@first_written(selected.message, word))
  }
}

// Whether the words from `start` on are `original`'s, or copies of them, all there and in order.
pub spec fn Thread.repeats(self, selected: Passage, start: Int, original: Passage) -> Bool {
  end = start + original.size()
  selected.start <= start and end <= selected.end and every word in start..end {
    spot = @first_written(selected.message, word)
    spot.message == original.message and spot.word == original.start + word - start
  }
}

// Where the selected words were first written. If they come from several places, this is the
// longest stretch that comes from one.
pub fn Thread.original_of(self, selected: Passage) -> Passage {
  require @holds(selected)
  claim @is_original(result)
  claim if @is_original(selected) { result == selected }

  // It has no word that wasn't selected, and a whole copy gives the whole of its original.
  claim any start in selected.start..selected.end { @repeats(selected, start, result) }
  claim every whole: Passage {
    if whole.size() == selected.size() and @repeats(selected, selected.start, whole) {
      result == whole
    }
  }

  claim any word in selected.start..selected.end {
    @first_written(selected.message, word) == result.first()
  }

  var longest = one_word(@first_written(selected.message, selected.start))
  var current = longest
  spec var longest_at = selected.start
  for word in selected.start + 1..selected.end {
    invariant @is_original(current) and @is_original(longest)
    invariant @repeats(selected, word - current.size(), current)
    invariant @repeats(selected, longest_at, longest)

    invariant every whole: Passage {
      if whole.size() == selected.size() and @repeats(selected, selected.start, whole) {
        current.first() == whole.first()
          and current.size() == word - selected.start
          and longest == current
      }
    }

    spot = @first_written(selected.message, word)
    continues = spot.message == current.message and spot.word == current.end
    current = if continues { Passage { ..current, end: current.end + 1 } } else { one_word(spot) }
    if current.size() > longest.size() {
      longest = current
      spec longest_at = word + 1 - current.size()
    }
  }

  longest
}

fn one_word(spot: Spot) -> Passage {
  Passage { message: spot.message, start: spot.word, end: spot.word + 1 }
}

// How many later messages quote any of this passage.
pub fn Thread.times_quoted(self, passage: Passage) -> Int {
  @messages.count(message => {
    message.words.any(word => word.origin is some(origin) and passage.has(origin))
  })
}
