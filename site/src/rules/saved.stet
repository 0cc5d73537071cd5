// What's saved of a thread. Everything else is worked out from this.
import json { Json }
import time { Date }
import ./anchor { Anchor, anchor_at }
import ./item { Answer, Extent, Item, Kind, Terms }
import ./ledger { Ledger }
import ./marking { usual_terms }
import ./passage { Passage }
import ./thread { Thread }

pub data SavedAnswer { anchor: Anchor, extent: Extent }

// A name is saved only if it was chosen by hand, so that the others follow the thread's spelling.
pub data SavedItem {
  id: Int,
  kind: Kind,
  anchor: Anchor,
  owed_by: Text?,
  owed_to: Text?,
  due: Date?,
  remark: Text,
  answers: List<SavedAnswer>,
}

// `dismissed` has the cues that turned out to be neither questions nor promises.
pub data SavedThread {
  title: Text,
  paste: Text,
  created: Moment,
  items: List<SavedItem> = [],
  dismissed: List<Anchor> = [],
}

SavedThread is Json

pub fn save_items(thread: Thread, ledger: Ledger) -> List<SavedItem> {
  ledger.in_order().map(item => save_item(thread, item))
}

fn save_item(thread: Thread, item: Item) -> SavedItem {
  usual = usual_terms(thread, item.kind, item.passage.message)
  Terms { owed_by, owed_to, due, remark } = item.terms
  SavedItem {
    id: item.id,
    kind: item.kind,
    anchor: anchor_at(thread, item.passage),
    owed_by: if owed_by == usual.owed_by { none } else { owed_by },
    owed_to: if owed_to == usual.owed_to { none } else { owed_to },
    due,
    remark,
    answers: item.answers.map(it => SavedAnswer {
      anchor: anchor_at(thread, it.passage),
      extent: it.extent,
    }),
  }
}

// Marks go back in through the ledger's own rules. One whose words have gone, or that would now
// break a rule, is left out. `is_intact` says that the paste has all the text that they were made
// in.
pub fn restore(thread: Thread, items: [SavedItem], is_intact: Bool = false) -> Ledger {
  var ledger = Ledger()
  for (passage, item) in locate(thread, items, is_intact) {
    usual = usual_terms(thread, item.kind, passage.message)
    terms = Terms {
      owed_by: item.owed_by else usual.owed_by,
      owed_to: item.owed_to else usual.owed_to,
      due: item.due,
      remark: item.remark,
    }

    ledger.mark(item.id, item.kind, passage, terms) catch _ { continue }
    for answer in item.answers {
      found = answer.anchor.find_in(thread, is_intact) else continue
      ledger.link(item.id, Answer { passage: found, extent: answer.extent }) catch _ { continue }
    }
  }

  ledger
}

// Two marks that turn out to be on copies of the same words become one.
fn locate(thread: Thread, items: [SavedItem], is_intact: Bool) -> List<(Passage, SavedItem)> {
  var found = List<(Passage, SavedItem)>()
  for item in items {
    passage = item.anchor.find_in(thread, is_intact) else continue
    if found.find_where(it => it.0.overlaps(passage) and it.1.kind == item.kind) is some(twin) {
      found[twin].1.absorb(item)
    } else {
      found.push((passage, item))
    }
  }

  found
}

// Where the two disagree, this one wins. Its answers go last, since a link replaces an earlier one.
fn SavedItem.absorb(edit self, twin: SavedItem) {
  if @owed_by is none { @owed_by = twin.owed_by }
  if @owed_to is none { @owed_to = twin.owed_to }
  if @due is none { @due = twin.due }
  if @remark != twin.remark { @remark = "{@remark} {twin.remark}".trim() }
  @answers = twin.answers + @answers
}

// How many marks and links wouldn't survive a move to this thread.
pub fn count_lost(thread: Thread, items: [SavedItem], is_intact: Bool = false) -> Int {
  kept = restore(thread, items, is_intact).in_order()
  items.sum(item => 1 + item.answers.size) - kept.sum(item => 1 + item.answers.size)
}

// The marks as they'd be saved today. An older version of the page may have read their paste
// another way.
pub fn refresh(thread: Thread, items: [SavedItem]) -> List<SavedItem> {
  save_items(thread, restore(thread, items, is_intact: true))
}

// For the list of threads, which shouldn't have to read each one's mail.
pub fn SavedThread.count_open(self) -> Int {
  @items.count(item => item.answers.all(answer => answer.extent == :partly))
}
