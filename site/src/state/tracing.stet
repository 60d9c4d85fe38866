// Tracing an end of the log with the pointer.
import ../drawing/frames { Frame }
import ../rules/geometry { Position }
import ../rules/pens { Pen }
import ./workshop

data Stroke { pointer: Int, pen: Pen, path: List<Position> }

pub var pen = Pen.bark
var stroke: Stroke? = none

pub fn choose(chosen: Pen) { @pen = chosen }

pub fn press(frame: Frame, event: PointerEvent) {
  if event.button != 0 or @stroke is not none { return }
  @stroke = Stroke { pointer: event.id, pen: @pen, path: [] }
  move(frame, event)
}

pub fn move(frame: Frame, event: PointerEvent) {
  if edit @stroke is some(under_way) and under_way.pointer == event.id {
    under_way.path.push(frame.position_of(event))
    show(frame, under_way)
  }
}

fn show(frame: Frame, drawn: Stroke) {
  depth = workshop.log.length
  workshop.preview(plan => drawn.pen.draw(edit plan.log.end(frame.end), drawn.path, depth))
}

pub fn release(event: PointerEvent) {
  if @stroke?.pointer != event.id { return }
  workshop.keep_preview()
  @stroke = none
}

pub fn cancel() {
  @stroke = none
  workshop.drop_preview()
}
