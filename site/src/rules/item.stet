// A question or a promise, with whatever has answered it or chased it.
import time { Date }
import ./passage { Passage }

pub table Kind | label: Str | letter: Str | made: Str  | settled: Str {
  question     | "Question" | "Q"         | "Asked"    | "Answered"
  promise      | "Promise"  | "P"         | "Promised" | "Kept"
}

pub table Extent | label: Str {
  fully          | "Fully"
  partly         | "Partly"
}

pub data Answer { passage: Passage, extent: Extent }

// The details that the person may change freely, since no rule depends on them.
pub data Terms { owed_by: Text, owed_to: Text, due: Date? = none, remark: Text = "" }

// `settled_outside` is the day of a full answer that isn't in the thread, such as a phone call.
pub data Item {
  key id: Int,
  kind: Kind,
  passage: Passage,
  terms: Terms,
  answers: List<Answer> = [],
  reminders: List<Passage> = [],
  settled_outside: Date? = none,
}

// The short name that the page and the note use, such as Q3.
pub fn Item.tag(self) -> Text { "{@kind.letter}{@id}" }

pub fn Item.answer_at(self, passage: Passage) -> Answer? {
  @answers.first_where(answer => answer.passage.overlaps(passage))
}

pub fn Item.reminder_at(self, passage: Passage) -> Passage? {
  @reminders.first_where(reminder => reminder.overlaps(passage))
}

pub fn Item.is_open(self) -> Bool {
  // No number of partial answers adds up to a full one.
  claim result
    == (@settled_outside is none and every answer in @answers { answer.extent == :partly })

  @settled_outside is none and not @answers.any(answer => answer.extent == :fully)
}
