// The open thread and its marks, which are worked out from what's saved.
import time { Date }
import ../mail/tracing { read_thread }
import ../rules/anchor { anchor_at }
import ../rules/cues { Cue, find_cues }
import ../rules/highlights
import ../rules/item { Extent, Kind, Terms }
import ../rules/ledger { Ledger }
import ../rules/losses { count_left_out }
import ../rules/marking
import ../rules/passage { Passage }
import ../rules/placing { restore }
import ../rules/saved { SavedItem }
import ../rules/saving { save_items }
import ../rules/thread { Thread }
import ../rules/waiting { Wait }
import ./calendar
import ./library

pub live paste: Text = library.open?.paste else ""
pub live thread = read_thread(@paste)
live saved_items: List<SavedItem> = library.open?.items else []
pub live marks = restore(@thread, @saved_items)
pub live left_out_count = count_left_out(@thread, @saved_items, @marks)
pub live items = @marks.in_order()
pub live highlighted = highlights.highlights(@marks)

live all_cues = find_cues(@thread)

// Unlike a mark, a "Neither" is looked for only in its own email.
live dismissed = (library.open?.dismissed else []).filter_map(it => it.find_in(@thread, :its_email))

pub live unreviewed = @all_cues.filter(cue => {
  not @items.any(it => it.passage.overlaps(cue.passage) or it.reminder_at(cue.passage) is not none)
    and not @dismissed.has(cue.passage)
})

pub fn cue_at(passage: Passage) -> Cue? {
  @unreviewed.first_where(cue => cue.passage.overlaps(passage))
}

// The page offers only what the rules allow, so a refusal here is a bug, and is reported as one.
// The thread and its marks are read just once, so that a proof can follow them to `save_items`.
fn change_marks(make_change: fn(edit Ledger, Thread) fails ledger.Refusal) {
  mail = @thread
  var changed = restore(mail, @saved_items)
  make_change(edit changed, mail)
  to_save = save_items(mail, changed)
  library.change(it => it.items = to_save)
}

pub fn mark(kind: Kind, selected: Passage) {
  change_marks((it, mail) => _ = marking.mark(edit it, mail, kind, selected))
}

pub fn dismiss(cue: Cue) {
  anchor = anchor_at(@thread, cue.passage)
  library.change(it => it.dismissed.push(anchor))
}

pub fn unmark(id: Int) { change_marks((it, _) => it.unmark(id)) }

// All that an item's pencil changes is one step to undo.
pub fn set_details(id: Int, terms: Terms, waits_on: [Int], settled_outside: Date?) {
  change_marks((it, mail) => {
    it.set_terms(id, terms)
    marking.settle_outside(edit it, mail, id, settled_outside, calendar.today)
    it.stop_waiting(id)
    for other in waits_on { it.add_wait(Wait { id, other }) }
  })
}

pub fn link(id: Int, selected: Passage, extent: Extent) {
  change_marks((it, mail) => marking.link(edit it, mail, id, selected, extent))
}

pub fn chase(id: Int, selected: Passage) {
  change_marks((it, mail) => marking.chase(edit it, mail, id, selected))
}

pub fn unlink(id: Int, linked: Passage) { change_marks((it, _) => it.unlink(id, linked)) }
