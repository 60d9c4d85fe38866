// Dragging timbers, on an end of the log or out of the order.
import page
import ../drawing/frames { Frame }
import ../drawing/labels
import ../rules/blank { End }
import ../rules/geometry { Point }
import ../rules/moves
import ../rules/plans { Plan }
import ../rules/rows
import ../rules/timbers { Placement, Timber }
import ./selection
import ./workshop

// A press has to travel this many pixels to be a drag, so that a click never shifts a timber.
const drag_threshold = 4.0

// `timber` and `plan` are as they were at the `press` that picked the timber up.
data Grip { timber: Timber, plan: Plan, press: PointerEvent, is_dragging: Bool = false }

var grip: Grip? = none

// While this is on, a move leaves the other end where it is, and so slants the timber.
pub var moves_one_end = false

// The end that the arrow keys work on.
pub var active_end = End.top

// What's being carried, and where in the window, while it isn't over the log.
pub data Carried { title: Text, x: F64, y: F64 }

pub var carried: Carried? = none

// If a search or another tab changes the plan, the timber may have gone, so the drag is over.
pub live is_holding = @grip is some(held) and held.plan == workshop.settled

pub fn set_moves_one_end(is_on: Bool) { @moves_one_end = is_on }

pub fn use_end(end: End) { @active_end = end }

pub fn press_end(frame: Frame, event: PointerEvent) {
  if event.button != 0 or @is_holding { return }
  use_end(frame.end)
  if moves.row_at(workshop.plan, frame.end, frame.pointed_at(event)) is some(row) {
    pick_up(row.timber_or_first(selection.timber?.number), event)
  } else {
    selection.select(none)
  }
}

pub fn pick_up(timber: Timber, event: PointerEvent) {
  if event.button != 0 or @is_holding { return }
  selection.select(timber.number)
  @carried = none
  @grip = Grip { timber, plan: workshop.settled, press: event }
}

// This moves the whole blank. If it's dragged off the drawing, its timbers go back to the order.
pub fn drag_on_end(frame: Frame, event: PointerEvent) {
  held = dragged_by(event) else return
  start = held.timber.place else return
  if not (0.0 <= event.x <= event.width and 0.0 <= event.y <= event.height) {
    row = rows.row_of(held.plan.order, held.timber) else panic("it's placed")
    title = if row.is_shared() {
      "Timbers {labels.listed(row.numbers())}"
    } else {
      held.timber.title()
    }

    @carried = Carried { title, x: event.client_x, y: event.client_y }
    return workshop.preview(
      plan => for timber in row.timbers { plan.order.place(timber.number, none) }
    )
  }

  step = frame.pointed_at(event).minus(frame.pointed_at(held.press))
  place = start.moved(frame.end, step, is_other_pinned: @moves_one_end)
  show_at(held.plan, held.timber, place, frame, @moves_one_end)
}

// This moves one timber, which gets a blank of its own.
pub fn drag_from_order(event: PointerEvent) {
  held = dragged_by(event) else return
  if under_pointer(event) is some((frame, point)) {
    is_turned = held.timber.place?.is_turned else false
    place = timbers.along_the_grain(workshop.log, frame.end, point, is_turned)
    var parted = held.plan
    parted.order.place(held.timber.number, place)
    show_at(parted, held.timber, place, frame, false)
  } else {
    @carried = Carried { title: held.timber.title(), x: event.client_x, y: event.client_y }
    workshop.drop_preview()
  }
}

pub fn release(event: PointerEvent) {
  if @grip?.press.id != event.id { return }
  workshop.keep_preview()
  let_go()
}

// Ends a drag, and forgets whatever it hasn't kept.
pub fn let_go() {
  (@grip, @carried) = (none, none)
  workshop.drop_preview()
}

// The grip, if this event is part of its drag.
fn dragged_by(event: PointerEvent) -> Grip? {
  if not @is_holding { return none }
  if edit @grip is some(held) and held.press.id == event.id {
    travel = (event.client_x - held.press.client_x).hypot(event.client_y - held.press.client_y)
    if travel >= drag_threshold { held.is_dragging = true }
    if held.is_dragging { return held }
  }

  none
}

fn show_at(
  take moved: Plan,
  timber: Timber,
  place: Placement,
  frame: Frame,
  is_other_pinned: Bool,
) {
  ends: List<End> = if is_other_pinned { [frame.end] } else { End.all.list() }
  step = moves.snap(moved, timber, place, ends, frame.extent / 50)
  snapped = place.moved(frame.end, step, is_other_pinned: is_other_pinned)
  (@carried, @active_end) = (none, frame.end)
  moved.order.move_blank(timber.number, snapped)
  workshop.preview(plan => plan.order = copy moved.order)
}

fn under_pointer(event: PointerEvent) -> (Frame, Point)? {
  for end in End.all {
    box = page.rect("#{end.name}") else continue
    (across, down) = ((event.client_x - box.x) / box.width, (event.client_y - box.y) / box.height)
    frame = Frame { end, extent: workshop.extent }
    if 0.0 <= across <= 1.0 and 0.0 <= down <= 1.0 { return (frame, frame.point_at(across, down)) }
  }

  none
}
