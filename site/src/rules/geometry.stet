// Flat geometry on the end of a log, in whole millimeters, so that every answer is exact.
import json { Json }
import ../proofs/crossings { is_crossed_oddly }

// A point is measured from the ink cross on an end: x from the plumb line, and y up from the level
// line. It also serves as the step from one point to another.
pub data Point { x: Int, y: Int }
pub Point is Json

pub const origin = Point { x: 0, y: 0 }

pub fn Point.plus(self, step: Point) -> Point { Point { x: @x + step.x, y: @y + step.y } }
pub fn Point.minus(self, step: Point) -> Point { Point { x: @x - step.x, y: @y - step.y } }
pub fn Point.length(self) -> F64 { F64(@x).hypot(F64(@y)) }

// In radians, counterclockwise from the level line.
pub fn Point.angle(self) -> F64 { F64(@y).atan2(F64(@x)) }

// The point that's `part / whole` of the way to another.
pub fn Point.toward(self, other: Point, part: Int, whole: Int) -> Point {
  Point { x: between(@x, other.x, part, whole), y: between(@y, other.y, part, whole) }
}

// The whole number nearest to `part / whole` of the way from one number to another.
pub fn between(from: Int, to: Int, part: Int, whole: Int) -> Int {
  claim if whole > 0 { is_rounded(result, from, to, part, whole) }
  claim if whole > 0 { is_rounded(result, to, from, whole - part, whole) }
  claim if whole > 0 and part == 0 { result == from }
  claim if whole > 0 and part == whole { result == to }

  from + (2 * (to - from) * part + whole).floor_div(2 * whole)
}

pub spec fn is_rounded(number: Int, from: Int, to: Int, part: Int, whole: Int) -> Bool {
  -whole <= 2 * ((number - from) * whole - (to - from) * part) <= whole
}

pub fn nearest(x: F64, y: F64) -> Point {
  Point { x: x.round().to_int_clamped(), y: y.round().to_int_clamped() }
}

// Where the pen is, measured as a Point is but not rounded. If a stroke crosses a line at a
// glancing angle, half a millimeter to one side would move the crossing by several.
pub data Position { x: F64, y: F64 }

pub fn Position.rounded(self) -> Point { nearest(@x, @y) }
pub fn Position.length(self) -> F64 { @x.hypot(@y) }
pub fn Position.angle(self) -> F64 { @y.atan2(@x) }

pub data Segment { from: Point, to: Point }

pub fn Segment.distance_to(self, position: Position) -> F64 {
  (x, y) = (position.x - F64(@from.x), position.y - F64(@from.y))
  (across, up) = (F64(@to.x - @from.x), F64(@to.y - @from.y))
  if @from == @to { return x.hypot(y) }
  share = ((x * across + y * up) / (across * across + up * up)).clamp(0.0, 1.0)
  (x - share * across).hypot(y - share * up)
}

// An upright rectangle.
pub data Rectangle { left: Int, right: Int, lower: Int, upper: Int }

pub fn Rectangle.middle(self) -> Point {
  Point { x: (@left + @right).floor_div(2), y: (@lower + @upper).floor_div(2) }
}

// Clockwise from the upper left.
pub fn Rectangle.corners(self) -> [Point; 4] {
  [
    Point { x: @left, y: @upper },
    Point { x: @right, y: @upper },
    Point { x: @right, y: @lower },
    Point { x: @left, y: @lower },
  ]
}

// The side of a polygon that starts at one of its corners.
pub fn side(polygon: [Point], index: Int) -> Segment {
  Segment { from: polygon[index], to: polygon[(index + 1) % polygon.size] }
}

// A point is inside a polygon if a line from it to the right crosses an odd number of sides.
pub fn encloses(polygon: [Point], point: Point) -> Bool {
  claim result == is_crossed_oddly(polygon, point, polygon.size)

  var is_inside = false
  for index in 0..polygon.size {
    invariant is_inside == is_crossed_oddly(polygon, point, index)

    if side(polygon, index).passes_right_of(point) { is_inside = not is_inside }
  }

  is_inside
}

fn Segment.passes_right_of(self, point: Point) -> Bool {
  if (@from.y > point.y) == (@to.y > point.y) { return false }
  (cross(@to.minus(@from), point.minus(@from)) > 0) == (@to.y > @from.y)
}

// This is positive if `b` points to the left of `a`.
pub fn cross(a: Point, b: Point) -> Int { a.x * b.y - a.y * b.x }

// In square millimeters.
pub fn area(polygon: [Point]) -> F64 {
  var doubled = 0
  for index in 0..polygon.size {
    edge = side(polygon, index)
    doubled += cross(edge.from, edge.to)
  }

  F64(doubled.abs()) / 2.0
}
