// Tracing an end of the log with the pointer or the keys.
import ../drawing/frames { Frame }
import ../rules/geometry { Point, Position }
import ../rules/pens { Pen }
import ./editing
import ./gestures { Stroke }
import ./saving

pub var pen = Pen.bark

pub fn choose(chosen: Pen) { @pen = chosen }

pub fn press(frame: Frame, event: PointerEvent) {
  finish_marking()
  if event.button != 0 or gestures.is_under_way { return }
  gestures.show(:stroke(Stroke { pointer: event.id, pen: @pen }))
  move(frame, event)
}

pub fn move(frame: Frame, event: PointerEvent) { extend(frame, event.id, frame.position_of(event)) }

// Adds a point to the stroke that the keys are making, or begins one.
pub fn mark(frame: Frame, point: Point) {
  if not gestures.is_under_way { gestures.show(:stroke(Stroke { pointer: none, pen: @pen })) }
  extend(frame, none, Position { x: F64(point.x), y: F64(point.y) })
}

pub fn finish_marking() { editing.finish_gesture(none) }

fn extend(frame: Frame, pointer: Int?, to: Position) {
  var drawn = gestures.stroke else return
  if drawn.pointer != pointer { return }
  drawn.path.push(to)
  var draft = saving.settled
  drawn.pen.draw(edit draft.log.end(frame.end), drawn.path, saving.settled.log.length)
  gestures.show(:stroke(drawn), draft: draft)
}
