// When a line crosses the ray that goes to the right from a point. Everything here is measured from
// that point, and is never run.
import ../rules/geometry { Point }
import ./vectors { Vector, cross, dot, exactly, minus }

pub spec fn crosses(a: Vector, b: Vector) -> Bool {
  (a.y > 0) != (b.y > 0) and (cross(a, b) > 0) == (b.y > a.y)
}

// Whether the line from `a` to `b` goes through the point itself.
pub spec fn touches(a: Vector, b: Vector) -> Bool { cross(a, b) == 0 and dot(a, b) <= 0 }

pub spec fn is_zero(a: Vector) -> Bool { a.x == 0 and a.y == 0 }

// The ray cuts the half plane that's ahead of `facing` into at most two parts. This tells them
// apart.
spec fn is_in_first_part(facing: Vector, a: Vector) -> Bool {
  if facing.x > 0 { a.y > 0 } else { facing.x == 0 and facing.y > 0 and a.y == 0 and a.x > 0 }
}

// So within a half plane, any loop crosses the ray an even number of times.
proof fn crossing_changes_part(facing: Vector, a: Vector, b: Vector) {
  require not is_zero(facing) and dot(facing, a) >= 0 and dot(facing, b) >= 0 and not touches(a, b)
  claim crosses(a, b) == (is_in_first_part(facing, a) != is_in_first_part(facing, b))

  prove facing.x * cross(a, b) == dot(facing, a) * b.y - dot(facing, b) * a.y
}

// A line that starts strictly inside a half plane can only reach its edge by ending there.
proof fn passes_clear(facing: Vector, a: Vector, b: Vector) {
  require dot(facing, a) > 0 and dot(facing, b) >= 0 and not is_zero(b)
  claim not touches(a, b)

  prove dot(a, a) * dot(facing, b) == dot(a, b) * dot(facing, a) - cross(a, b) * cross(facing, a)
  prove dot(a, a) * dot(b, b) == dot(a, b) * dot(a, b) + cross(a, b) * cross(a, b)
  prove dot(a, a) > 0 and dot(b, b) > 0
}

// The loop from `a` to `b`, `d` and `c` is in a half plane.
pub proof fn quadrilateral_crosses_evenly(
  facing: Vector,
  a: Vector,
  b: Vector,
  c: Vector,
  d: Vector,
) {
  require dot(facing, a) > 0 and dot(facing, b) > 0 and dot(facing, c) >= 0 and dot(facing, d) >= 0
  require not touches(c, d)
  claim (crosses(a, b) != crosses(c, d)) == (crosses(a, c) != crosses(b, d))

  passes_clear(facing, a, b)
  passes_clear(facing, a, c)
  passes_clear(facing, b, d)

  // Each of the four sides crosses the ray just when it changes part.
  crossing_changes_part(facing, a, b)
  crossing_changes_part(facing, c, d)
  crossing_changes_part(facing, a, c)
  crossing_changes_part(facing, b, d)
}

// A counterclockwise triangle that the point is outside.
pub proof fn triangle_crosses_evenly(a: Vector, b: Vector, c: Vector) {
  require cross(minus(b, a), minus(c, a)) > 0
  require cross(a, b) < 0 or cross(b, c) < 0 or cross(c, a) < 0
  claim crosses(b, c) == (crosses(b, a) != crosses(c, a)) and not touches(b, c)

  // It's in the half plane beyond whichever side the point is outside.
  (from, to) = if cross(a, b) < 0 { (a, b) } else if cross(b, c) < 0 { (b, c) } else { (c, a) }
  spec facing = Vector { x: from.y - to.y, y: to.x - from.x }
  passes_clear(facing, b, a)
  passes_clear(facing, b, c)
  passes_clear(facing, c, a)

  // Each of the three sides crosses the ray just when it changes part.
  crossing_changes_part(facing, b, a)
  crossing_changes_part(facing, b, c)
  crossing_changes_part(facing, c, a)
}

pub spec fn side_crosses(polygon: [Point], index: Int, point: Point) -> Bool {
  require 0 <= index < polygon.size

  (from, to) = (polygon[index], polygon[(index + 1) % polygon.size])
  crosses(minus(exactly(from), exactly(point)), minus(exactly(to), exactly(point)))
}

// Whether an odd number of a polygon's first few sides cross the ray from a point.
pub spec fn is_crossed_oddly(polygon: [Point], point: Point, sides: Int) -> Bool {
  require 0 <= sides <= polygon.size

  sides > 0
    and is_crossed_oddly(polygon, point, sides - 1) != side_crosses(polygon, sides - 1, point)
}

// If a side crosses just when the marks on its corners differ, only the first and last marks
// matter.
pub proof fn changes_add_up(polygon: [Point], point: Point, marks: [Bool], sides: Int) {
  require polygon.size == 48 and marks.size == 48 and 0 <= sides <= 48
  require every index in 0..48 {
    side_crosses(polygon, index, point) == (marks[index] != marks[(index + 1) % 48])
  }

  claim is_crossed_oddly(polygon, point, sides) == (marks[0] != marks[sides % 48])

  if sides > 0 { changes_add_up(polygon, point, marks, sides - 1) }
}
