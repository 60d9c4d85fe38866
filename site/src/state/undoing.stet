// Undo and Redo, as the keys and the buttons give them.
import widgets/shortcuts
import ../rules/histories { History }
import ../rules/plans { Plan }
import ./gestures
import ./saving

pub table Command | label: Str {
  undo            | "Undo"
  redo            | "Redo"
}

pub const keys: List<shortcuts.Command<Command>> = [
  shortcuts.Command { id: :undo, label: "Undo", keys: "mod+z" },
  shortcuts.Command { id: :redo, label: "Redo", keys: "mod+shift+z" },
  shortcuts.Command { id: :redo, label: "Redo", keys: "mod+y" },
]

var history = History<Plan>.new(recent_steps: 200)

// If a button took the focus from the drawing, a keyed stroke would be finished before the click.
pub live must_leave_focus = gestures.stroke is not none

pub fn can_run(command: Command) -> Bool {
  match command {
    :undo => gestures.is_under_way or @history.can_undo()
    :redo => @history.can_redo()
  }
}

pub fn run(command: Command) {
  // A gesture isn't in the history yet, so the history stands still until it's over.
  if gestures.is_under_way {
    if command == :undo { gestures.cancel() }
    return
  }

  var plan = copy saving.settled
  has_moved = match command {
    :undo => @history.undo(edit plan)
    :redo => @history.redo(edit plan)
  }

  if has_moved { _ = saving.save(plan) }
}

pub fn record(take before: Plan, is_replacement: Bool) { @history.record(before, is_replacement) }

pub fn clear() { @history.clear() }
