// The threads that are saved in this browser. The address says which one is open.
import page
import router
import storage
import extra/undo
import ../example/example { example_paste }
import ../example/example_marks { example_ledger }
import ../mail/tracing { read_thread }
import ../rules/saved { SavedThread }
import ../rules/saving { save_items }
import ../rules/wording
import ./calendar

var history = undo.History<SavedThread>.new(max_steps: 200)

// Undo brings back a whole thread, so it mustn't reach back past another tab's work.
live records = storage.records<SavedThread>("threads", on.outside_change: @history.clear())

pub live is_loading = @records.is_loading
pub live open_id = router.query("thread") else ""
pub live open: SavedThread? = @records.all.get(@open_id)

pub live newest_first =
  @records.all.map((id, thread) => (id, thread)).sorted_by(((_, thread)) => -thread.created.ms())

pub fn start(paste: Str) {
  add(SavedThread { title: wording.title(read_thread(paste)), paste, created: Clock.now() })
}

pub fn start_example() {
  paste = example_paste(calendar.today)
  thread = read_thread(paste)
  items = save_items(thread, example_ledger(thread))
  add(SavedThread { title: wording.title(thread), paste, created: Clock.now(), items })
}

fn add(thread: SavedThread) {
  id = page.uuid()
  @records.set(id, thread)
  router.push("?thread={id}")
}

pub fn remove(id: Str) { @records.remove(id) }

task forget_history_of_other_threads {
  restart on @open_id

  @history.clear()
}

pub live can_undo = @history.can_undo()
pub live can_redo = @history.can_redo()

// Changes the open thread, as one step that can be undone.
pub fn change(make_change: fn(edit SavedThread)) {
  @records.change(@open_id, thread => @history.change(edit thread, make_change))
}

pub fn undo_change() {
  @records.change(@open_id, thread => @history.undo(edit thread))
}

pub fn redo_change() {
  @records.change(@open_id, thread => @history.redo(edit thread))
}
