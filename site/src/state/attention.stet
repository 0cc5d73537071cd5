// What the person is looking at. None of this is saved.
import browser
import ../rules/item { Kind }
import ../rules/passage { Passage }
import ./desk
import ./library

pub table Tab | label: Str {
  thread      | "Thread"
  owed        | "Owed"
  note        | "Handover"
}

pub var tab = Tab.thread
pub var is_narrow = has_narrow_window()

fn has_narrow_window() -> Bool { Window.size().0 < 820 }

task follow_the_window {
  loop {
    await Window.wait_for(["resize"])
    @is_narrow = has_narrow_window()
  }
}

pub fn show(chosen: Tab) { @tab = chosen }

pub type Dialog = help | add_mail | edit_mail | terms(id: Int)

pub var dialog: Dialog? = none

pub fn open(chosen: Dialog) {
  deselect()
  @dialog = chosen
}

pub fn close_dialog() { @dialog = none }

// A passage means nothing in another text, so each is kept with the text that it was chosen in.
data Choice { paste: Text, passage: Passage }

var selection: Choice? = none
var visited: Choice? = none
var last_reviewed: Choice? = none

pub live selected = current(@selection, desk.paste)

// The passage that was just jumped to, which is outlined for a moment.
pub live spotlight = current(@visited, desk.paste)

fn current(choice: Choice?, paste: Str) -> Passage? {
  if choice?.paste == paste { choice?.passage } else { none }
}

task start_afresh_in_each_thread {
  restart on library.open_id

  @tab = :thread
  @dialog = none
  @selection = none
  @last_reviewed = none
}

pub fn piece_id(passage: Passage) -> HtmlName { "words-{passage.message}-{passage.start}" }

pub fn select(passage: Passage) { @selection = Choice { paste: desk.paste, passage } }

pub fn deselect() { @selection = none }

// Deselects, and gives the keyboard back its place in the thread.
pub fn finish() {
  document.get_selection()?.remove_all_ranges()
  if @selected is some(passage) { Window.focus(piece_id(passage)) }
  deselect()
}

pub fn mark_selection(kind: Kind) {
  passage = copy (@selected else return)
  if desk.marks.item_at(desk.thread.original_of(passage)) is not none { return }

  desk.mark(kind, passage)
  finish()
}

fn bring_into_view(passage: Passage) {
  if @is_narrow { @tab = :thread }
  await next_draw()
  Window.scroll_to("message-{passage.message}")
  Window.focus(piece_id(passage))
}

pub action review_next_cue() {
  restart if running

  last = current(@last_reviewed, desk.paste)
  later = desk.unreviewed.first_where(cue => last is some(passage) and cue.passage.follows(passage))
  next = copy (later else desk.unreviewed.first() else return).passage
  @last_reviewed = Choice { paste: desk.paste, passage: next }
  await bring_into_view(next)
  select(next)
}

pub action go_to(passage: Passage) {
  restart if running

  deselect()
  @visited = Choice { paste: desk.paste, passage }
  await bring_into_view(passage)
  await sleep(2s)
  @visited = none
}
