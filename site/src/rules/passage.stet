// Places in a thread. Messages are counted from the oldest, and words from the top of a message.

pub data Spot { message: Size, word: Size }

// The words of one message from `start` up to, but not including, `end`.
pub data Passage { message: Size, start: Size, end: Size } where start < end

pub fn Spot.passage(self) -> Passage { Passage { message: @message, start: @word, end: @word + 1 } }

pub fn Passage.first(self) -> Spot { Spot { message: @message, word: @start } }

pub fn Passage.last(self) -> Spot { Spot { message: @message, word: @end - 1 } }

pub fn Passage.size(self) -> Size { @end - @start }

pub fn Passage.has(self, spot: Spot) -> Bool {
  spot.message == @message and @start <= spot.word < @end
}

pub fn Passage.covers(self, other: Passage) -> Bool {
  @message == other.message and @start <= other.start and other.end <= @end
}

pub fn Passage.overlaps(self, other: Passage) -> Bool {
  claim result == (@has(other.first()) or other.has(@first()))

  @message == other.message and @start < other.end and other.start < @end
}

// Whether this begins only after `other` has ended.
pub fn Passage.follows(self, other: Passage) -> Bool {
  claim if @message != other.message { result == (@message > other.message) }
  claim if result and @message == other.message { @start > other.start and not @overlaps(other) }

  @message > other.message or (@message == other.message and @start >= other.end)
}
