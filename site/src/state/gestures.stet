// The one stroke or drag that's under way. It changes only a draft of the plan until it's finished.
import ../rules/geometry { Position }
import ../rules/pens { Pen }
import ../rules/plans { Plan }
import ../rules/timbers { Timber }
import ./saving

// A stroke that's made with the keys has no pointer.
pub data Stroke { pointer: Int?, pen: Pen, path: List<Position> = [] }

// `timber` and `plan` are as they were at the `press` that picked the timber up.
pub data Drag {
  timber: Timber,
  plan: Plan,
  press: PointerEvent,
  has_moved: Bool = false,
  carried: Carried? = none,
}

// What's being carried, and where in the window, while it isn't over the log.
pub data Carried { title: Text, x: F64, y: F64 }

pub type Gesture = stroke(Stroke) | drag(Drag)

fn Gesture.pointer(self) -> Int? {
  match self {
    :stroke(drawn) => drawn.pointer
    :drag(held) => held.press.id
  }
}

// `draft` is what the plan would be if the gesture ended now, unless it would stay as it is.
data UnderWay { gesture: Gesture, draft: Plan? }

var under_way: UnderWay? = none

pub live draft = @under_way?.draft
pub live stroke: Stroke? = if @under_way?.gesture is some(:stroke(drawn)) { drawn } else { none }

// If a search or another tab changes the plan, the timber may have gone, so the drag is over.
pub live drag: Drag? = match @under_way?.gesture {
  some(:drag(held)) if held.plan == saving.settled => held
  else => none
}

pub live is_under_way = @stroke is not none or @drag is not none

// Begins a gesture, or takes it further.
pub fn show(take gesture: Gesture, take draft: Plan? = none) {
  @under_way = UnderWay { gesture, draft }
}

// Ends the gesture if this pointer is making it, and returns its draft.
pub fn finish(pointer: Int?) -> Plan? {
  if (try @under_way).gesture.pointer() != pointer { return none }
  @under_way.take()?.draft
}

pub fn cancel() { @under_way = none }

// A draft is out of date once the plan has changed. A stroke makes another when the pen next moves.
pub fn drop_draft() {
  if edit @under_way is some(current) { current.draft = none }
}
