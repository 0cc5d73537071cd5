// Carries the marks over when a thread's pasted text is added to or corrected. Unlike a saved mark,
// this has the thread as it was too, so it can tell which emails have changed.
import ../mail/letters { has_all_text_of }
import ../mail/tracing { read_thread }
import ./anchor { Anchor, anchor_at }
import ./message { Message }
import ./passage { Passage }
import ./saved { SavedItem, count_left_out, refresh, restore, save_items }
import ./thread { Thread }

// `is_intact` says that nothing but headings was changed or taken out.
pub type Correction { before: Thread, pub readonly after: Thread, is_intact: Bool }

// `before` is how `was` is read.
pub fn Correction.new(before: Thread, was: Str, paste: Str) -> Correction {
  Correction { before, after: read_thread(paste), is_intact: has_all_text_of(paste, was) }
}

pub fn Correction.carry(self, items: [SavedItem]) -> List<SavedItem> {
  save_items(@after, restore(@after, @moved_items(items)))
}

// How many marks and links wouldn't be carried over.
pub fn Correction.count_lost(self, items: [SavedItem]) -> Int {
  moved = @moved_items(items)
  count_left_out(@after, moved, restore(@after, moved))
}

pub fn Correction.carry_dismissed(self, dismissed: [Anchor]) -> List<Anchor> {
  dismissed.filter_map(it => @moved(anchor_at(@before, try it.find_in(@before))))
}

fn Correction.moved_items(self, items: [SavedItem]) -> List<SavedItem> {
  var all = refresh(@before, items)
  for edit item in all {
    item.anchor = @moved(item.anchor) else item.anchor.nowhere()
    for edit answer in item.answers {
      answer.anchor = @moved(answer.anchor) else answer.anchor.nowhere()
    }

    for edit anchor in item.reminders { anchor = @moved(anchor) else anchor.nowhere() }
  }

  all
}

// The anchor has to be one that was made in `before`.
fn Correction.moved(self, anchor: Anchor) -> Anchor? {
  anchor_at(@after, try (@redated(anchor) else @near(anchor) else @anywhere(anchor)))
}

// Its place in an email that's the same as its own was, but for the date.
fn Correction.redated(self, anchor: Anchor) -> Passage? {
  own = @before.messages[anchor.message]
  if is_among(own, @after) { return none }

  alike = List.filled_by(@after.messages.size, at => Size(at)).filter(at => {
    it = @after.messages[at]
    it.sender == own.sender and have_same_words(it, own) and not is_among(it, @before)
  })

  message = try alike.min_by(at => (at - anchor.message).abs())
  @after.original_of(Passage { message, start: anchor.start, end: anchor.start + anchor.keys.size })
}

// Another email that was there all along has a "Yes." of its own, and not this one.
fn Correction.near(self, anchor: Anchor) -> Passage? {
  found = try anchor.find_in(@after)
  email = @after.messages[found.message]
  is_another = is_among(email, @before) and not are_same(email, @before.messages[anchor.message])
  if is_another { none } else { found }
}

// Words that are still in the paste may have turned out to be a copy of any others.
fn Correction.anywhere(self, anchor: Anchor) -> Passage? {
  if @is_intact { anchor.find_in(@after, is_intact: true) } else { none }
}

fn is_among(email: Message, thread: Thread) -> Bool {
  thread.messages.any(other => are_same(email, other))
}

// The sender's name is left out, since its spelling depends on the other emails.
fn are_same(a: Message, b: Message) -> Bool { a.sent == b.sent and have_same_words(a, b) }

fn have_same_words(a: Message, b: Message) -> Bool {
  a.words.size == b.words.size and a.words.map(it => it.key) == b.words.map(it => it.key)
}
