// A passage's numbers change when mail is added to the thread or corrected. So a mark is saved by
// what it says, who said it and when, and is found again each time that the thread is read.
import ./message { Message }
import ./passage { Passage }
import ./thread { Thread }

pub data Anchor { keys: List<Text>, sender: Text, sent: Moment?, message: Size, start: Size }

pub fn anchor_at(thread: Thread, passage: Passage) -> Anchor {
  message = thread.messages[passage.message]
  keys = thread.words(passage).map(word => word.key)
  Anchor {
    keys,
    sender: message.sender,
    sent: message.sent,
    message: passage.message,
    start: passage.start,
  }
}

pub fn Anchor.find_in(self, thread: Thread) -> Passage? {
  if @keys.is_empty() { return none }

  var places = List<Passage>()
  for at, message in thread.messages {
    if @could_be_in(message) {
      for start in @starts_in(message) {
        places.push(Passage { message: at, start, end: start + @keys.size })
      }
    }
  }

  nearest = try places.min_by(place => {
    message = thread.messages[place.message]
    drift = ((place.start - @start).abs(), (place.message - @message).abs())
    (@time_from(message), message.sender != @sender, drift)
  })

  thread.original_of(nearest)
}

// A message's time may shift by a zone when its original is added, or a missing sender or date may
// be filled in. But the same "Yes" from another day or another person isn't this one.
fn Anchor.could_be_in(self, message: Message) -> Bool {
  if @sent is none { return true }
  @time_from(message) <= if message.sender == @sender { 26h } else { 1m }
}

fn Anchor.time_from(self, message: Message) -> Duration {
  ((message.sent else Moment.epoch()) - (@sent else Moment.epoch())).abs()
}

fn Anchor.starts_in(self, message: Message) -> List<Size> {
  var starts = List<Size>()
  for start in 0..message.words.size - @keys.size + 1 {
    var size = 0
    while size < @keys.size and message.words[start + size].key == @keys[size] { size += 1 }
    if size == @keys.size { starts.push(start) }
  }

  starts
}
