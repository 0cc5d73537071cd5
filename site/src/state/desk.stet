// The open thread and its marks, which are worked out from what's saved.
import ../mail/tracing { read_thread }
import ../rules/highlights
import ../rules/item { Extent, Kind }
import ../rules/ledger { Ledger }
import ../rules/marking
import ../rules/passage { Passage }
import ../rules/saved { SavedThread }
import ./library

pub live paste: Text = library.open?.paste else ""
pub live thread = read_thread(@paste)
pub live marks = saved.restore(@thread, library.open?.items else [])
pub live items = @marks.in_order()
pub live highlighted = highlights.highlights(@marks)

fn change(make_change: fn(edit SavedThread)) {
  var changed = copy (library.open else return)
  make_change(edit changed)
  library.save_open(changed)
}

// The page offers only what the rules allow, so a refusal here is a bug, and is reported as one.
fn change_marks(make_change: fn(edit Ledger) fails ledger.Refusal) {
  var changed = copy @marks
  make_change(edit changed)
  change(it => it.items = saved.save_items(@thread, changed))
}

pub fn mark(kind: Kind, selected: Passage) {
  change_marks(it => _ = marking.mark(edit it, @thread, kind, selected))
}

pub fn unmark(id: Int) { change_marks(it => it.unmark(id)) }

pub fn link(id: Int, selected: Passage, extent: Extent) {
  change_marks(it => marking.link(edit it, @thread, id, selected, extent))
}

pub fn unlink(id: Int, answer: Passage) { change_marks(it => it.unlink(id, answer)) }
