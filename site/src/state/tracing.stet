// Tracing an end of the log with the pointer or the keys.
import ../drawing/frames { Frame }
import ../rules/geometry { Point, Position }
import ../rules/pens { Pen }
import ./workshop

// A stroke that's made with the keys has no pointer.
data Stroke { pointer: Int?, pen: Pen, path: List<Position> }

pub var pen = Pen.bark
var stroke: Stroke? = none

pub live is_drawing = @stroke is not none

pub fn choose(chosen: Pen) { @pen = chosen }

pub fn press(frame: Frame, event: PointerEvent) {
  finish_marking()
  if event.button != 0 or @stroke is not none { return }
  @stroke = Stroke { pointer: event.id, pen: @pen, path: [] }
  move(frame, event)
}

pub fn move(frame: Frame, event: PointerEvent) {
  if edit @stroke is some(under_way) and under_way.pointer == event.id {
    under_way.path.push(frame.position_of(event))
    show(frame, under_way)
  }
}

fn show(frame: Frame, drawn: Stroke) {
  depth = workshop.log.length
  workshop.preview(plan => drawn.pen.draw(edit plan.log.end(frame.end), drawn.path, depth))
}

pub fn release(event: PointerEvent) { finish(event.id) }

// Adds a point to the stroke that the keys are making, or begins one.
pub fn mark(frame: Frame, point: Point) {
  if @stroke is none { @stroke = Stroke { pointer: none, pen: @pen, path: [] } }
  if edit @stroke is some(under_way) and under_way.pointer is none {
    under_way.path.push(Position { x: F64(point.x), y: F64(point.y) })
    show(frame, under_way)
  }
}

pub fn finish_marking() { finish(none) }

fn finish(pointer: Int?) {
  if @stroke is some(under_way) and under_way.pointer == pointer {
    workshop.keep_preview()
    @stroke = none
  }
}

pub fn cancel() {
  @stroke = none
  workshop.drop_preview()
}
