// A slanted view of the log, from side A and a little above. The butt is at the left, and the
// length is shortened so that the ends can be seen.
import ../rules/geometry { Point, Rectangle, Segment }
import ./paths

// How far a step toward side B goes to the right, and up.
const slant = 0.5
const rise = 0.2

// The log is drawn this many times as long as the frames of its ends are wide.
const drawn_length = 2.2

pub data Camera { extent: Int, log_length: Int }

// The left, top, width and height of all that's drawn.
pub fn Camera.bounds(self) -> (F64, F64, F64, F64) {
  reach = F64(@extent)
  (-slant * reach, -reach, @shift(@log_length) + 2.0 * slant * reach, 2.0 * reach)
}

fn Camera.shift(self, distance: Int) -> F64 {
  2.0 * F64(@extent) * drawn_length * F64(distance) / F64(@log_length)
}

pub fn Camera.drawn(self, point: Point, distance: Int) -> (F64, F64) {
  (@shift(distance) + slant * F64(point.x), -F64(point.y) - rise * F64(point.x))
}

// The transform that puts a drawing in the plan's coordinates onto the crosscut at this distance.
pub fn Camera.onto_crosscut(self, distance: Int) -> Text {
  "matrix({slant} {-rise} 0 -1 {@shift(distance)} 0)"
}

// The patch between a line on one crosscut and a line on another.
pub fn Camera.patch(self, near: Segment, from: Int, far: Segment, to: Int) -> Text {
  "{paths.through([@drawn(near.from, from), @drawn(near.to, from), @drawn(far.to, to), @drawn(far.from, to)])}Z"
}

// How squarely a side of an outline faces the viewer, from -1 to 1. Outlines run counterclockwise.
pub fn exposure(side: Segment) -> F64 {
  step = side.to.minus(side.from)
  (-F64(step.y) - rise * F64(step.x)) / max(step.length(), 1.0)
}

// The order in which to paint rectangles, as their indexes, so that each covers those behind it.
pub fn back_to_front(rectangles: [Rectangle]) -> List<Int> {
  var waiting = List.filled_by(rectangles.size, index => index), order = List<Int>()
  while not waiting.is_empty() {
    // Timbers that overlap may each hide the other, and then any of them can go first.
    next = waiting.find_where(
      index => waiting.all(
        other => other == index or not may_hide(rectangles[index], rectangles[other])
      )
    )
    order.push(waiting.remove(next else 0))
  }

  order
}

fn may_hide(front: Rectangle, back: Rectangle) -> Bool {
  front.left < back.right and front.upper > back.lower
}

test "what's lower, or nearer side B, is painted first" {
  wide = Rectangle { left: -100, right: 100, lower: 0, upper: 10 }
  above = Rectangle { left: 50, right: 90, lower: 14, upper: 30 }
  behind = Rectangle { left: 104, right: 120, lower: -50, upper: 50 }
  expect back_to_front([above, wide, behind]) == [2, 1, 0]
  expect back_to_front([wide, wide]) == [0, 1]
}
