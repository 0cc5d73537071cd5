// The keyboard's shortcuts.
import widgets/shortcuts { Command }
import ./attention
import ./library

pub type Shortcut = question | promise | next_cue | deselect | undo | redo | help

pub const all: List<Command<Shortcut>> = [
  Command { id: :next_cue, label: "Review the next likely question or promise", keys: "n" },
  Command { id: :question, label: "Mark the selection as a question", keys: "q" },
  Command { id: :promise, label: "Mark the selection as a promise", keys: "p" },
  Command { id: :deselect, label: "Drop the selection", keys: "escape" },
  Command { id: :undo, label: "Undo", keys: "mod+z" },
  Command { id: :redo, label: "Redo", keys: "mod+shift+z" },
  Command { id: :help, label: "Show this help", keys: "?" },
]

pub fn run(shortcut: Shortcut) {
  match shortcut {
    :question => attention.mark_selection(:question)
    :promise => attention.mark_selection(:promise)
    :next_cue => attention.review_next_cue()
    :deselect => attention.finish()
    :undo => library.undo_change()
    :redo => library.redo_change()
    :help => attention.open(:help)
  }
}
