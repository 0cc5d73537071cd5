// A passage's numbers change when mail is added to the thread or corrected. So a mark is saved by
// what it says, who said it and when, and is found again each time that the thread is read.
import crc
import ../mail/dates { widest_zone_gap }
import ../mail/words { key_with_address }
import ./message { Excerpt, Message, Word }
import ./passage { Passage }
import ./thread { Thread }

// `checksum` is of its whole message, and tells apart two that have the same sender and day. An
// older version of the page saved none.
pub data Anchor {
  keys: List<Text>,
  sender: Text,
  sent: Moment?,
  message: Size,
  start: Size,
  checksum: u32? = none,
}

fn checksum_of(message: Message) -> u32 {
  var sum: u32 = 0
  for word in message.words { sum = crc.crc32(sum, word.key) }
  sum
}

// Whether the anchor has this passage's place, words, writer and time.
pub spec fn Anchor.is_at(self, thread: Thread, passage: Passage) -> Bool {
  thread.holds(passage)
    and (@message, @start, @keys.size) == (passage.message, passage.start, passage.size())
    and @sender == thread.messages[@message].sender
    and @sent == thread.messages[@message].sent
    and @checksum == checksum_of(thread.messages[@message])
    and every i, key in @keys { thread.messages[@message].words[@start + i].key == key }
}

pub fn anchor_at(thread: Thread, passage: Passage) -> Anchor {
  claim result.is_at(thread, passage)

  message = thread.messages[passage.message]
  keys = thread.words(passage).map(word => word.key)
  Anchor {
    keys,
    sender: message.sender,
    sent: message.sent,
    message: passage.message,
    start: passage.start,
    checksum: checksum_of(message),
  }
}

// One that's found in no thread, for a mark whose words have gone.
pub fn Anchor.nowhere(self) -> Anchor { Anchor { ..self, keys: [] } }

// Where an anchor's words are looked for. `its_email` is whatever could be its own message, or a
// copy of that, since they may turn out to have been typed into one. `whole_thread` is for a paste
// that still has all the text that the anchor was made in, so that they're sure to be somewhere.
pub type Scope = its_email | whole_thread

// Whatever the scope, words that are in its own email are preferred.
pub fn Anchor.find_in(self, thread: Thread, scope: Scope) -> Passage? {
  claim if result is some(found) { thread.is_original(found) }

  // Words that haven't moved are found where they are, however often the thread repeats them.
  claim every passage: Passage {
    if @is_at(thread, passage) and thread.is_original(passage) { result == passage }
  }

  if @keys.is_empty() { return none }
  thread.original_of(try (@unmoved(thread) else @nearest(thread, scope)))
}

fn Anchor.unmoved(self, thread: Thread) -> Passage? {
  message = try thread.messages.get(@message)
  if message.sender != @sender or message.sent != @sent { return none }
  if @checksum != checksum_of(message) { return none }

  for i, key in @keys {
    if message.words.get(@start + i)?.key != key { return none }
  }

  Passage { message: @message, start: @start, end: @start + @keys.size }
}

fn Anchor.nearest(self, thread: Thread, scope: Scope) -> Passage? {
  var found = @sightings(thread, :its_email)
  if found.is_empty() and scope == :whole_thread { found = @sightings(thread, scope) }

  ranked = found.flat_map(it => it.places.map(place => (@distance_to(place, it, thread), place)))
  ranked.min_by(((distance, _)) => distance)?.1
}

// How far a place is from where an anchor was made. The fields are compared in order.
data Distance { remoteness: Remoteness, words_moved: Int, messages_moved: Int, is_in_copy: Bool }

Distance is Ordered

fn Anchor.distance_to(self, place: Passage, sighting: Sighting, thread: Thread) -> Distance {
  Sighting { part, remoteness, .. } = sighting
  distance = Distance {
    remoteness,
    words_moved: (place.start - part.start - @start).abs(),
    messages_moved: (part.message - @message).abs(),
    is_in_copy: place.message != part.message,
  }

  if distance.is_in_copy and @is_as_quoted(thread.messages[place.message], part, place) {
    Distance {
      ..distance,
      remoteness: Remoteness { ..remoteness, has_other_words: false },
      words_moved: 0,
    }
  } else {
    distance
  }
}

// An email that was read from one quotation may now have words from others too. This says whether
// the part is that quotation, and the place is the anchor's very own in it.
fn Anchor.is_as_quoted(self, quoter: Message, part: Excerpt, place: Passage) -> Bool {
  rows = quoter.rows[quoter.rows.partition_point(row => row.end <= part.start)..]
  var sum: u32 = 0, count = 0
  for row in rows {
    // The quoter's replies were no part of it.
    if row.depth < rows[0].depth { continue }

    for at in row.start..row.end {
      if count == @start and at != place.start { return false }

      sum = crc.crc32(sum, quoter.words[at].key)
      count += 1
    }

    if count > @start and sum == @checksum { return true }
  }

  false
}

// How unlike the anchor's own email another is. The fields are compared in order.
pub data Remoteness { time_apart: Duration, has_other_sender: Bool, has_other_words: Bool }

Remoteness is Ordered

// A whole message, or its copy of another, with the `places` there that have an anchor's words.
pub data Sighting { part: Excerpt, places: List<Passage>, remoteness: Remoteness }

pub fn Anchor.sightings(self, thread: Thread, scope: Scope) -> List<Sighting> {
  var found = List<Sighting>(), checksums = Map<Size, u32>()
  for at, message in thread.messages {
    for part in [whole(message, at)] + message.excerpts {
      if scope == :its_email and not @could_be_in(part, thread) { continue }

      places = @places_in(message, at, part)
      if places.is_empty() { continue }

      email = thread.messages[part.message]
      if not checksums.has(part.message) { checksums[part.message] = checksum_of(email) }
      remoteness = Remoteness {
        time_apart: @time_from(part, thread),
        has_other_sender: email.sender != @sender,
        has_other_words: checksums[part.message] != @checksum,
      }

      found.push(Sighting { part, places, remoteness })
    }
  }

  found
}

pub fn whole(message: Message, at: Size) -> Excerpt {
  Excerpt { message: at, sent: message.sent, start: 0, end: message.words.size }
}

// A message's time may shift by a zone when its original is added, or a missing sender or date may
// be filled in. But the same "Yes" from another day or another person isn't this one.
fn Anchor.could_be_in(self, part: Excerpt, thread: Thread) -> Bool {
  if @sent is none { return true }

  has_its_sender = thread.messages[part.message].sender == @sender
  @time_from(part, thread) <= if has_its_sender { widest_zone_gap } else { 1m }
}

fn Anchor.time_from(self, part: Excerpt, thread: Thread) -> Duration {
  min(@time_since(part.sent).abs(), @time_since(thread.messages[part.message].sent).abs())
}

fn Anchor.time_since(self, sent: Moment?) -> Duration {
  (@sent else Moment.epoch()) - (sent else Moment.epoch())
}

pub fn Anchor.places_in(self, message: Message, at: Size, part: Excerpt) -> List<Passage> {
  var places = List<Passage>()
  for start in part.start..part.end {
    size = @size_in(message.words[start..part.end]) else continue
    places.push(Passage { message: at, start, end: start + size })
  }

  places
}

// If `words` begins with the anchor's, this is how many of them it covers.
fn Anchor.size_in(self, words: [Word]) -> Size? {
  var matched = 0
  for i, word in words {
    matched += try count_keys(word, @keys[matched..])
    if matched == @keys.size { return i + 1 }
  }

  none
}

// How many of `keys` make up this word. That's one, unless an older version of the page saved them,
// which read a link and its address as several words.
fn count_keys(word: Word, keys: [Text]) -> Size? {
  if keys[0].is_empty() and not word.key.is_empty() { return none }
  if count_parts(word.key, keys) is some(count) { return count }
  if word.text.has('<') { count_parts(key_with_address(word.text), keys) } else { none }
}

fn count_parts(whole: Str, parts: [Text]) -> Size? {
  var rest = whole
  for i, part in parts {
    rest = try rest.strip_prefix(part)
    if rest.is_empty() { return i + 1 }
  }

  none
}
