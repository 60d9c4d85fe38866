// How millimeters on the log become coordinates in a drawing of one end.
import ../rules/blank { End }
import ../rules/geometry { Point, Position, Rectangle }
import ../rules/trunk { Trunk }

// Each end is drawn as it looks to someone who faces it, so the butt's drawing is a mirror image of
// the plan. A drawing is square, and reaches `extent` mm each way from the ink cross.
pub data Frame { end: End, extent: Int }

// Both ends are drawn to one scale, so that the taper shows.
pub fn extent_for(log: Trunk) -> Int {
  (max(log.butt.bark.reach(), log.top.bark.reach()) * 108 / 100).round_up(10)
}

// Turns the plan's x into a distance to the right of someone who faces this end, and back again.
pub fn rightward(end: End, x: Int) -> Int {
  if end == :butt { -x } else { x }
}

pub fn Frame.mirror(self) -> Int { rightward(@end, 1) }

pub fn Frame.drawn(self, point: Point) -> Point {
  Point { x: rightward(@end, point.x), y: -point.y }
}

// The position in the plan that's at these shares of the drawing's width and height.
pub fn Frame.position_at(self, across: F64, down: F64) -> Position {
  reach = F64(@extent)
  Position { x: F64(@mirror()) * (2.0 * across - 1.0) * reach, y: (1.0 - 2.0 * down) * reach }
}

pub fn Frame.point_at(self, across: F64, down: F64) -> Point {
  @position_at(across, down).rounded()
}

// The event has to come from a handler on the drawing itself.
pub fn Frame.position_of(self, event: PointerEvent) -> Position {
  @position_at(event.x / event.width, event.y / event.height)
}

pub fn Frame.pointed_at(self, event: PointerEvent) -> Point { @position_of(event).rounded() }

// A length for letters and handles, which keep their size on the screen whatever the log's size.
pub fn Frame.unit(self) -> F64 { F64(@extent) / 100.0 }

// Of the dot at the center of the rings, in those units.
pub const center_mark_radius = 1.5

expect Frame { end: :top, extent: 400 }.point_at(0.75, 0.0) == Point { x: 200, y: 400 }
expect Frame { end: :butt, extent: 400 }.point_at(0.75, 1.0) == Point { x: -200, y: -400 }
