// Where an outline's corners should be, said in whole numbers and without the code's sines. Nothing
// here is ever run.
import ../rules/geometry { Point }
import ../rules/outline { Outline }
import ./between_ends { Share, is_between, mix }
import ./vectors { Vector, cross, dot, exactly }

// The cosines of 0°, 7.5° and so on up to 90°, in millionths, as a printed table has them.
const cosines: List<Int> = [
  1_000_000, 991_445, 965_926, 923_880, 866_025, 793_353, 707_107, 608_761, 500_000, 382_683,
  258_819, 130_526, 0,
]

// In millionths. The first spoke lies along the level line, and the rest follow it
// counterclockwise.
pub spec fn direction(spoke: Int) -> Vector {
  require 0 <= spoke < 48

  if spoke < 12 {
    Vector { x: cosines[spoke], y: cosines[12 - spoke] }
  } else if spoke < 24 {
    Vector { x: -cosines[24 - spoke], y: cosines[spoke - 12] }
  } else if spoke < 36 {
    Vector { x: -cosines[spoke - 24], y: -cosines[36 - spoke] }
  } else {
    Vector { x: cosines[48 - spoke], y: -cosines[spoke - 36] }
  }
}

// Whether a corner is this far out along a spoke, to within 0.501 mm each way.
pub spec fn is_on_spoke(corner: Point, spoke: Int, radius: Int) -> Bool {
  require 0 <= spoke < 48

  -501_000 <= corner.x * 1_000_000 - radius * direction(spoke).x <= 501_000
    and -501_000 <= corner.y * 1_000_000 - radius * direction(spoke).y <= 501_000
}

// Halfway from a spoke to the next.
spec fn divider(spoke: Int) -> Vector {
  require 0 <= spoke < 48

  (this, next) = (direction(spoke), direction((spoke + 1) % 48))
  Vector { x: this.x + next.x, y: this.y + next.y }
}

// Whether `b` is counterclockwise from `a`, by less than a right angle.
spec fn comes_before(a: Vector, b: Vector) -> Bool { cross(a, b) > 0 and dot(a, b) > 0 }

// Even 10 mm from the ink cross, rounding never takes a corner halfway to another spoke.
proof fn stays_before_the_divider(corner: Point, spoke: Int, radius: Int) {
  require 0 <= spoke < 48 and radius >= 10 and is_on_spoke(corner, spoke, radius)
  claim comes_before(exactly(corner), divider(spoke)) by { cases spoke }
}

proof fn stays_after_the_divider(corner: Point, spoke: Int, radius: Int) {
  require 0 <= spoke < 48 and radius >= 10 and is_on_spoke(corner, (spoke + 1) % 48, radius)
  claim comes_before(divider(spoke), exactly(corner)) by { cases spoke }
}

// A corner at a crosscut, scaled as `mix` scales it.
pub spec fn corner_at(along: Share, butt: Point, top: Point) -> Vector {
  Vector { x: mix(along, butt.x, top.x), y: mix(along, butt.y, top.y) }
}

// At every crosscut, each corner is counterclockwise from the last. So an outline goes once round
// the ink cross, and never crosses itself.
pub proof fn corners_keep_their_order(butt: Outline, top: Outline, spoke: Int, along: Share) {
  require 0 <= spoke < 48 and is_between(along)

  spec next = (spoke + 1) % 48
  spec this_corner = corner_at(along, butt.corners()[spoke], top.corners()[spoke])
  spec next_corner = corner_at(along, butt.corners()[next], top.corners()[next])
  claim cross(this_corner, next_corner) > 0

  // On both ends, one corner is before the divider and the next is after it.
  stays_before_the_divider(butt.corners()[spoke], spoke, butt.radii[spoke])
  stays_before_the_divider(top.corners()[spoke], spoke, top.radii[spoke])
  stays_after_the_divider(butt.corners()[next], spoke, butt.radii[next])
  stays_after_the_divider(top.corners()[next], spoke, top.radii[next])
  mixing_keeps_order(along, butt.corners()[spoke], top.corners()[spoke], divider(spoke))
  mixing_keeps_order(along, butt.corners()[next], top.corners()[next], divider(spoke))
  turns_add_up(this_corner, divider(spoke), next_corner)
}

proof fn mixing_keeps_order(along: Share, butt: Point, top: Point, line: Vector) {
  require is_between(along)
  claim if comes_before(exactly(butt), line) and comes_before(exactly(top), line) {
    comes_before(corner_at(along, butt, top), line)
  }

  claim if comes_before(line, exactly(butt)) and comes_before(line, exactly(top)) {
    comes_before(line, corner_at(along, butt, top))
  }
}

proof fn turns_add_up(a: Vector, b: Vector, c: Vector) {
  require comes_before(a, b) and comes_before(b, c)
  claim cross(a, c) > 0

  prove cross(a, c) * dot(b, b) == cross(a, b) * dot(b, c) + cross(b, c) * dot(a, b)
}
