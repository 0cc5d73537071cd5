// The messages of a thread, oldest first, with each quoted word traced to its original.
import ./message { Message, Word, share_out, spell }
import ./passage { Passage, Spot }

pub type Thread { pub readonly messages: List<Message> }
  claim every at, message in @messages {
    every word in message.words { is_well_traced(@messages, at, word) }
  }
  claim every at, message in @messages {
    every word in message.words {
      if word.stands_for is some(passage) { passage.message < at and are_own(@messages, passage) }
    }
  }
  claim every message in @messages { share_out(message.rows, message.words.size) }

// A copy points to the same word in an earlier message, and never to another copy.
spec fn is_well_traced(messages: [Message], at: Int, word: Word) -> Bool {
  origin = word.origin else return true
  if origin.message >= at or origin.message >= messages.size { return false }

  original = messages[origin.message].words.get(origin.word) else return false
  original.key == word.key
    and original.origin is none
    and (original.is_own() or word.stands_for is not none)
}

spec fn are_own(messages: [Message], passage: Passage) -> Bool {
  message = messages.get(passage.message) else return false
  passage.end <= message.words.size
    and every word in passage.start..passage.end { message.words[word].is_own() }
}

pub fn Thread.new() -> Thread { Thread { messages: [] } }

// Adds the newest message. Its words' origins are only proposals: one that names a copy is followed
// to the original, and one that names some other word is dropped. What they stand for is followed
// to the original too.
pub fn Thread.add(edit self, take message: Message) {
  proved require share_out(message.rows, message.words.size)

  // It keeps every line and word, and never makes a copy of one that wasn't said to be.
  spec count = old @messages.size
  claim @messages.size == count + 1 and @messages[..count] == old @messages
  claim @messages[count] == Message { ..old message, words: @messages[count].words }
  claim @messages[count].words.size == (old message).words.size
  claim every at, word in (old message).words {
    kept = @messages[count].words[at]
    kept == Word { ..word, origin: kept.origin, stands_for: kept.stands_for }
      and (word.origin is not none or kept.origin is none)
      and (kept.is_own() or not word.is_own())
  }

  words = message.words.map(word => @confirmed(word))
  @messages.push(Message { ..message, words })
}

fn Thread.confirmed(self, word: Word) -> Word {
  var kept = Word { ..word, origin: none, stands_for: none }
  if word.origin is some(spot) and @word_at(spot) is some(source) and source.key == word.key {
    kept.origin = source.origin else spot
    kept.stands_for = source.stands_for
  }

  if word.stands_for is some(passage) and @holds(passage) {
    kept.stands_for = @original_of(passage)
  }

  kept
}

fn Thread.word_at(self, spot: Spot) -> read Word? {
  (try @messages.get(spot.message)).words.get(spot.word)
}

pub fn Thread.people(self) -> List<Text> {
  var names = List<Text>()
  for message in @messages {
    for name in [message.sender] + message.to {
      if not names.has(name) { names.push(name) }
    }
  }

  names
}

pub fn Thread.holds(self, passage: Passage) -> Bool {
  passage.message < @messages.size and passage.end <= @messages[passage.message].words.size
}

pub fn Thread.words(self, passage: Passage) -> [Word] {
  @messages[passage.message].words[passage.start..passage.end]
}

pub fn Thread.text(self, passage: Passage) -> Text {
  spec own = @messages[passage.message].words
  claim result
    == own[passage.start].text.bytes
      + own[passage.start + 1..passage.end].flat_map(word => word.spaced())

  spell(@words(passage))
}

// Where this word was first written, which may be where it stands. That's one word, unless it was
// reformatted.
pub fn Thread.first_written(self, message: Size, word: Size) -> Passage {
  @messages[message].words[word].copied() else Spot { message, word }.passage()
}

// Whether the passage is in the thread, and none of it is a copy.
pub spec fn Thread.is_original(self, passage: Passage) -> Bool { are_own(@messages, passage) }

// Whether every selected word is one of `original`'s, or a copy of some.
pub spec fn Thread.is_from(self, selected: Passage, original: Passage) -> Bool {
  every word in selected.start..selected.end {
    original.overlaps(@first_written(selected.message, word))
  }
}

// Whether the words from `start` up to `end` are `original`'s, or copies of them, all there and in
// order.
pub spec fn Thread.repeats(
  self,
  selected: Passage,
  start: Int,
  end: Int,
  original: Passage,
) -> Bool {
  selected.start <= start < end <= selected.end
    and @first_written(selected.message, start).start == original.start
    and @first_written(selected.message, end - 1).end == original.end
    and every word in start..end {
      it = @first_written(selected.message, word)
      original.covers(it)
        and (word == start or carries_on(@first_written(selected.message, word - 1), it))
    }
}

// Whether `next` leaves nothing out after `last`, and doesn't go back. They may overlap, since
// several words can stand for one.
fn carries_on(last: Passage, next: Passage) -> Bool {
  last.message == next.message and last.start <= next.start <= last.end <= next.end
}

// Where the selected words were first written. If they come from several places, this is the
// longest stretch that comes from one.
pub fn Thread.original_of(self, selected: Passage) -> Passage {
  require @holds(selected)
  claim @is_original(result)
  claim if @is_original(selected) { result == selected }

  // It has no word that wasn't selected, and a whole copy gives the whole of its original.
  claim any start in selected.start..selected.end {
    any end in start..=selected.end { @repeats(selected, start, end, result) }
  }

  claim every whole: Passage {
    if @repeats(selected, selected.start, selected.end, whole) { result == whole }
  }

  claim any word in selected.start..selected.end {
    @first_written(selected.message, word).first() == result.first()
  }

  var last = @first_written(selected.message, selected.start)
  var longest = last, current = last

  // Where the two stretches stand in the selection, which shows that the result was selected.
  spec var current_at = selected.start
  spec var longest_at = selected.start
  spec var longest_end = selected.start + 1
  for word in selected.start + 1..selected.end {
    invariant last == @first_written(selected.message, word - 1)
    invariant @is_original(current) and @is_original(longest)
    invariant @repeats(selected, current_at, word, current)
    invariant @repeats(selected, longest_at, longest_end, longest)

    invariant every whole: Passage {
      if @repeats(selected, selected.start, selected.end, whole) {
        current_at == selected.start and longest == current
      }
    }

    next = @first_written(selected.message, word)
    if carries_on(last, next) {
      current = Passage { ..current, end: next.end }
    } else {
      current = next
      spec current_at = word
    }

    last = next
    if current.size() > longest.size() {
      longest = current
      spec longest_at = current_at
      spec longest_end = word + 1
    }
  }

  longest
}

// How many later messages quote any of this passage.
pub fn Thread.times_quoted(self, passage: Passage) -> Int {
  @messages.count(message => {
    message.words.any(word => word.copied() is some(copied) and passage.overlaps(copied))
  })
}
