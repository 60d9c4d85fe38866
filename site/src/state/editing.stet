// Changing the plan. Each change is saved, and is one step for Undo.
import ../rules/plans { Plan }
import ./gestures
import ./saving
import ./undoing

// Returns false if the change was refused.
pub fn change(make_change: fn(edit Plan)) -> ignorable Bool {
  var changed = copy saving.settled
  make_change(edit changed)
  keep(changed, is_replacement: false)
}

// Keeps what this pointer has drawn or dragged. With none, it keeps what the keys have drawn.
pub fn finish_gesture(pointer: Int?) {
  _ = keep(gestures.finish(pointer) else return, is_replacement: false)
}

// Puts another plan in place of this one, which Undo then reaches however many changes follow. It's
// a step even if the two are alike. Returns false if that was refused.
pub fn replace_plan(next: Plan) -> Bool { keep(next, is_replacement: true) }

fn keep(next: Plan, is_replacement: Bool) -> Bool {
  gestures.drop_draft()
  if next == saving.settled and not is_replacement { return true }
  before = copy saving.settled
  if not saving.save(next) { return false }
  undoing.record(before, is_replacement)
  true
}

// Another tab has changed the plan, and neither Undo nor a draft may erase its work.
pub fn start_afresh() {
  undoing.clear()
  gestures.drop_draft()
}
