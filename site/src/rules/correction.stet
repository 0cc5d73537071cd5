// Carries the marks over when a thread's pasted text is added to or corrected. Unlike a saved mark,
// this has the thread as it was too, so it can tell which emails have changed.
import ../mail/letters { has_all_text_of }
import ../mail/tracing { read_thread }
import ./alike { Counterpart, Version }
import ./anchor { Anchor, Sighting, anchor_at, whole }
import ./losses { count_left_out }
import ./message { Excerpt, Message }
import ./passage { Passage }
import ./placing { restore }
import ./saved { SavedItem }
import ./saving { refresh, save_items }
import ./thread { Thread }

// `is_intact` says that nothing but headings was changed or taken out.
pub type Correction { before: Thread, pub readonly after: Thread, is_intact: Bool }

// `before` is how `was` is read.
pub fn Correction.new(before: Thread, was: Str, paste: Str) -> Correction {
  Correction { before, after: read_thread(paste), is_intact: has_all_text_of(paste, was) }
}

pub fn Correction.carry(self, items: [SavedItem]) -> List<SavedItem> {
  save_items(@after, restore(@after, @moved_items(items)))
}

// How many marks and links wouldn't be carried over.
pub fn Correction.count_lost(self, items: [SavedItem]) -> Int {
  moved = @moved_items(items)
  count_left_out(@after, moved, restore(@after, moved))
}

pub fn Correction.carry_dismissed(self, dismissed: [Anchor]) -> List<Anchor> {
  dismissed.filter_map(it => @moved(anchor_at(@before, try it.find_in(@before, :its_email))))
}

// Each of their anchors is made afresh in `after`, or leads nowhere.
fn Correction.moved_items(self, items: [SavedItem]) -> List<SavedItem> {
  var all = refresh(@before, items)
  for edit item in all {
    item.anchor = @moved(item.anchor) else item.anchor.nowhere()
    for edit answer in item.answers {
      answer.anchor = @moved(answer.anchor) else answer.anchor.nowhere()
    }

    for edit anchor in item.reminders { anchor = @moved(anchor) else anchor.nowhere() }
  }

  all
}

// The anchor has to be one that was made in `before`.
fn Correction.moved(self, anchor: Anchor) -> Anchor? {
  own = @before.messages[anchor.message]
  marked = Passage {
    message: anchor.message,
    start: anchor.start,
    end: anchor.start + anchor.keys.size,
  }

  old_places = anchor.places_in(own, anchor.message, whole(own, anchor.message))
  search = Search { change: self, anchor, own, marked, old_places }
  anchor_at(@after, try search.original(try (search.unchanged() else search.changed())))
}

// Looks in the new thread for the words that are `marked` in the email `own` of the old one.
// `old_places` are all that it had with those words.
type Search {
  change: read Correction,
  anchor: read Anchor,
  own: read Message,
  marked: Passage,
  old_places: List<Passage>,
}

// Its place in an email that's the same as its own was, if perhaps for the date.
fn Search.unchanged(self) -> Passage? {
  Correction { before, after, .. } = @change
  is_redated = not is_among(@own, after)
  same = List.filled_by(after.messages.size, at => Size(at)).filter(at => {
    it = after.messages[at]
    if not is_redated { return are_same(it, @own) }
    it.sender == @own.sender and have_same_words(it, @own) and not is_among(it, before)
  })

  message =
    try same.min_by(at => (after.messages[at].sender != @own.sender, (at - @marked.message).abs()))
  Passage { ..@marked, message }
}

// Its place in what its email has become, or in a copy of that.
fn Search.changed(self) -> Passage? {
  Correction { after, is_intact, .. } = @change
  near = @anchor.sightings(after, :its_email)
    .filter(it => not @is_another(it.part.message))
    .sorted_by(it => (it.remoteness, -@count_shared(it), (it.part.message - @marked.message).abs()))
  var fate = @first_counterpart(near)

  // Words that are still in the paste may have turned out to be in any email.
  if fate is :gone and is_intact {
    anywhere = @anchor.sightings(after, :whole_thread)
      .sorted_by(it => (-@count_shared(it), @is_another(it.part.message), it.remoteness))
    fate = @first_counterpart(anywhere)
  }

  :found(place) = fate else return none
  if is_intact or not @is_another(after.original_of(place).message) { place } else { none }
}

fn Search.first_counterpart(self, sightings: [Sighting]) -> Counterpart {
  for it in sightings {
    fate = @counterpart(it.part, it.places)
    if fate is not :gone { return fate }
  }

  :gone
}

// Where the words at its new place were first written. A copy may have been traced to any sentence
// that's worded like it, so it has to be clear that this is the one that was marked.
fn Search.original(self, place: Passage) -> Passage? {
  after = @change.after
  original = after.original_of(place)
  if original == place { return place }

  email = after.messages[original.message]
  part = whole(email, original.message)
  places = @anchor.places_in(email, original.message, part).filter(it => is_own(email, it))
  if not places.has(original) or (places.size == 1 and @change.is_intact) { return original }
  if @counterpart(part, places) is :found(found) { after.original_of(found) } else { none }
}

// Another email that was there all along has a "Yes." of its own, and not this one.
fn Search.is_another(self, at: Size) -> Bool {
  email = @change.after.messages[at]
  not are_same(email, @own) and @change.before.messages.any(it => {
    are_same(it, email)
      or (it.sent != @own.sent and (it.sent, it.sender) == (email.sent, email.sender))
  })
}

fn Search.count_shared(self, sighting: Sighting) -> Int {
  (was, now) = @versions(sighting.part, sighting.places)
  alike.count_shared(@marked, was, now)
}

fn Search.counterpart(self, part: Excerpt, places: [Passage]) -> Counterpart {
  (was, now) = @versions(part, places)
  alike.find_counterpart(@marked, was, now)
}

// Its email as it was, and a part of the new thread. If that's a whole email that has the words as
// its own, those that either one quotes are left out.
fn Search.versions(self, part: Excerpt, places: [Passage]) -> (Version, Version) {
  email = @change.after.messages[places[0].message]
  are_own = places[0].message == part.message and places.any(it => is_own(email, it))
  (
    Version {
      message: @own,
      start: 0,
      end: @own.words.size,
      places: @old_places.filter(it => not are_own or is_own(@own, it)),
    },
    Version {
      message: email,
      start: part.start,
      end: part.end,
      places: places.filter(it => not are_own or is_own(email, it)),
    },
  )
}

fn is_own(email: Message, place: Passage) -> Bool {
  email.words[place.start..place.end].all(word => word.is_own())
}

fn is_among(email: Message, thread: Thread) -> Bool {
  thread.messages.any(other => are_same(email, other))
}

// The sender's name is left out, since its spelling depends on the other emails.
fn are_same(a: Message, b: Message) -> Bool { a.sent == b.sent and have_same_words(a, b) }

fn have_same_words(a: Message, b: Message) -> Bool {
  a.words.size == b.words.size and a.words.map(it => it.key) == b.words.map(it => it.key)
}
