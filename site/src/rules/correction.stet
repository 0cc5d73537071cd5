// Carries the marks over when a thread's pasted text is added to or corrected.
import ../mail/tracing { read_thread }
import ./saved { SavedItem, refresh, restore, save_items }
import ./thread { Thread }

pub type Correction { before: Thread, pub readonly after: Thread, is_intact: Bool }

// `before` is how `was` is read.
pub fn Correction.new(before: Thread, was: Str, paste: Str) -> Correction {
  Correction { before, after: read_thread(paste), is_intact: paste.starts_with(was) }
}

pub fn Correction.carry(self, items: [SavedItem]) -> List<SavedItem> {
  save_items(@after, restore(@after, refresh(@before, items), @is_intact))
}

// How many marks and links wouldn't be carried over.
pub fn Correction.count_lost(self, items: [SavedItem]) -> Int {
  saved.count_lost(@after, refresh(@before, items), @is_intact)
}
