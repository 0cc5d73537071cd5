// Marks as an older version of the page saved them, with no checksum. `sent` is a day in February
// 2027 and a time, as in "01T09:00", and `place` is a message and a word as that version read them.
import time
import ../mail/words { keys }
import ../rules/anchor { Anchor }
import ../rules/item { Kind }
import ../rules/saved { SavedAnswer, SavedItem }
import ../rules/thread { Thread }

pub fn saved_anchor(text: Str, sender: Str, sent: Str, place: (Size, Size)) -> Anchor {
  (message, start) = place
  Anchor { keys: keys(text), sender, sent: time.parse("2027-02-{sent}:00Z"), message, start }
}

pub fn saved_mark(
  id: Int,
  kind: Kind,
  text: Str,
  sender: Str,
  sent: Str,
  place: (Size, Size),
) -> SavedItem {
  saved_item(id, kind, saved_anchor(text, sender, sent, place), [])
}

// Each of the `answers` is a full one.
pub fn saved_item(id: Int, kind: Kind, anchor: Anchor, answers: [Anchor]) -> SavedItem {
  SavedItem {
    id,
    kind,
    anchor,
    owed_by: none,
    owed_to: none,
    due: none,
    remark: "",
    answers: answers.map(answer => SavedAnswer { anchor: answer, extent: :fully }),
  }
}

// Whether each of their anchors is found with no need to look beyond its own email.
pub fn are_in_own_emails(items: [SavedItem], thread: Thread) -> Bool {
  items
    .flat_map(it => [it.anchor] + it.answers.map(answer => answer.anchor) + it.reminders)
    .all(anchor => anchor.find_in(thread, :its_email) is not none)
}
