// Undo and Redo, as the keys and the buttons give them. A stroke or a drag that's under way isn't
// in the history yet, so the history stands still until it's over.
import ./handling
import ./tracing
import ./workshop

live is_in_gesture = tracing.is_drawing or handling.is_holding

pub live can_undo = @is_in_gesture or workshop.can_go_back
pub live can_redo = workshop.can_go_forward

pub fn undo() {
  if @is_in_gesture { cancel_gesture() } else { workshop.go_back() }
}

pub fn redo() {
  if not @is_in_gesture { workshop.go_forward() }
}

pub fn cancel_gesture() {
  handling.let_go()
  tracing.cancel()
}
