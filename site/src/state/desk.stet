// The open thread and its marks, which are worked out from what's saved.
import ../mail/tracing { read_thread }
import ../rules/anchor { anchor_at }
import ../rules/cues { Cue, find_cues }
import ../rules/highlights
import ../rules/item { Extent, Kind, Terms }
import ../rules/ledger { Ledger }
import ../rules/marking
import ../rules/passage { Passage }
import ../rules/saved
import ./library

pub live paste: Text = library.open?.paste else ""
pub live thread = read_thread(@paste)
pub live marks = saved.restore(@thread, library.open?.items else [], is_intact: true)
pub live items = @marks.in_order()
pub live highlighted = highlights.highlights(@marks)

live all_cues = find_cues(@thread)
live dismissed = (library.open?.dismissed else []).filter_map(it => it.find_in(@thread))

pub live unreviewed = @all_cues.filter(cue => {
  not @items.any(item => item.passage.overlaps(cue.passage)) and not @dismissed.has(cue.passage)
})

pub fn cue_at(passage: Passage) -> Cue? {
  @unreviewed.first_where(cue => cue.passage.overlaps(passage))
}

// The page offers only what the rules allow, so a refusal here is a bug, and is reported as one.
fn change_marks(make_change: fn(edit Ledger) fails ledger.Refusal) {
  var changed = copy @marks
  make_change(edit changed)
  saved_items = saved.save_items(@thread, changed)
  library.change(it => it.items = saved_items)
}

pub fn mark(kind: Kind, selected: Passage) {
  change_marks(it => _ = marking.mark(edit it, @thread, kind, selected))
}

pub fn dismiss(cue: Cue) {
  anchor = anchor_at(@thread, cue.passage)
  library.change(it => it.dismissed.push(anchor))
}

pub fn unmark(id: Int) { change_marks(it => it.unmark(id)) }

pub fn set_terms(id: Int, terms: Terms) { change_marks(it => it.set_terms(id, terms)) }

pub fn link(id: Int, selected: Passage, extent: Extent) {
  change_marks(it => marking.link(edit it, @thread, id, selected, extent))
}

pub fn unlink(id: Int, answer: Passage) { change_marks(it => it.unlink(id, answer)) }
