// Dragging timbers, on an end of the log or out of the order.
import page
import ../drawing/frames { Frame }
import ../drawing/wording
import ../rules/blank { End }
import ../rules/geometry { Point }
import ../rules/moves
import ../rules/plans { Plan }
import ../rules/rows
import ../rules/timbers { Placement, Timber }
import ./gestures { Carried, Drag }
import ./saving
import ./selection
import ./workshop

// A press has to travel this many pixels to be a drag, so that a click never shifts a timber.
const drag_threshold = 4.0

// While this is on, a move leaves the other end where it is, and so slants the timber.
pub var moves_one_end = false

// The end that the arrow keys work on.
pub var active_end = End.top

pub fn set_moves_one_end(is_on: Bool) { @moves_one_end = is_on }

pub fn use_end(end: End) { @active_end = end }

pub fn press_end(frame: Frame, event: PointerEvent) {
  if event.button != 0 or gestures.is_under_way { return }
  use_end(frame.end)
  if moves.row_at(workshop.plan, frame.end, frame.pointed_at(event)) is some(row) {
    pick_up(row.timber_or_first(selection.timber?.number), event)
  } else {
    selection.select(none)
  }
}

pub fn pick_up(timber: Timber, event: PointerEvent) {
  if event.button != 0 or gestures.is_under_way { return }
  selection.select(timber.number)
  gestures.show(:drag(Drag { timber, plan: saving.settled, press: event }))
}

// This moves the whole blank. If it's dragged off the drawing, its timbers go back to the order.
pub fn drag_on_end(frame: Frame, event: PointerEvent) {
  held = dragged_by(event) else return
  start = held.timber.place else return
  if not (0.0 <= event.x <= event.width and 0.0 <= event.y <= event.height) {
    row = rows.row_of(held.plan.order, held.timber) else panic("it's placed")
    var draft = held.plan
    for timber in row.timbers { draft.order.place(timber.number, none) }
    return show_off_the_log(held, draft, wording.title_of(row), event)
  }

  step = frame.pointed_at(event).minus(frame.pointed_at(held.press))
  place = start.moved(frame.end, step, is_other_pinned: @moves_one_end)
  show_at(held, held.plan, place, frame, @moves_one_end)
}

// This moves one timber, which gets a blank of its own.
pub fn drag_from_order(event: PointerEvent) {
  held = dragged_by(event) else return
  if under_pointer(event) is some((frame, point)) {
    is_turned = held.timber.place?.is_turned else false
    place = timbers.along_the_grain(workshop.log, frame.end, point, is_turned)
    var parted = held.plan
    parted.order.place(held.timber.number, place)
    show_at(held, parted, place, frame, false)
  } else {
    show_off_the_log(held, none, held.timber.title(), event)
  }
}

// The drag that this event is part of, if any.
fn dragged_by(event: PointerEvent) -> Drag? {
  held = try gestures.drag
  if held.press.id != event.id { return none }
  travel = (event.client_x - held.press.client_x).hypot(event.client_y - held.press.client_y)
  if held.has_moved or travel >= drag_threshold { Drag { ..held, has_moved: true } } else { none }
}

fn show_at(
  take held: Drag,
  take draft: Plan,
  place: Placement,
  frame: Frame,
  is_other_pinned: Bool,
) {
  ends: List<End> = if is_other_pinned { [frame.end] } else { End.all.list() }
  step = moves.snap(draft, held.timber, place, ends, frame.extent / 50)
  snapped = place.moved(frame.end, step, is_other_pinned: is_other_pinned)
  use_end(frame.end)
  draft.order.move_blank(held.timber.number, snapped)
  held.carried = none
  gestures.show(:drag(held), draft: draft)
}

fn show_off_the_log(take held: Drag, take draft: Plan?, title: Str, event: PointerEvent) {
  held.carried = Carried { title, x: event.client_x, y: event.client_y }
  gestures.show(:drag(held), draft: draft)
}

fn under_pointer(event: PointerEvent) -> (Frame, Point)? {
  for end in End.all {
    box = page.rect("#{end.name}") else continue
    (across, down) = ((event.client_x - box.x) / box.width, (event.client_y - box.y) / box.height)
    frame = Frame { end, extent: workshop.extent }
    if 0.0 <= across <= 1.0 and 0.0 <= down <= 1.0 { return (frame, frame.point_at(across, down)) }
  }

  none
}
