// A closed line that's traced on an end of the log. It's kept as its distance from the ink cross
// along evenly spaced spokes, so however it's scribbled, it stays one loop that never crosses
// itself.
import json { Json }
import math { tau }
import ../proofs/spokes { is_on_spoke }
import ./geometry { Point, Position }
import ./sweeps { Bearing, Sweep }

pub const spoke_count = 48
pub const min_radius = 10
pub const max_radius = 1500

// A side may lie this far outside the pen, which is still under 3 mm once its corners are rounded.
const notch_tolerance = 2.1

pub type Radius = Int where min_radius <= it <= max_radius

// The first spoke lies along the level line, and the rest follow it counterclockwise.
pub data Outline { radii: List<Radius> } where radii.size == spoke_count
pub Outline is Json

pub fn spoke_angle(spoke: Int) -> F64 { tau * F64(spoke) / F64(spoke_count) }

fn nearest_radius(length: F64) -> Radius { length.round().to_int_clamped(min_radius, max_radius) }

pub fn shaped(radius_at: fn(F64) -> F64) -> Outline {
  Outline {
    radii: List.filled_by(spoke_count, spoke => nearest_radius(radius_at(spoke_angle(spoke)))),
  }
}

pub fn oval(width: Int, height: Int) -> Outline {
  (across, up) = (F64(width) / 2.0, F64(height) / 2.0)
  shaped(angle => across * up / (up * angle.cos()).hypot(across * angle.sin()))
}

// In whole millimeters, so each may be a hair off its spoke.
pub fn Outline.corners(self) -> List<Point> {
  claim result.size == spoke_count
  claim every spoke in 0..spoke_count { is_on_spoke(result[spoke], spoke, @radii[spoke]) }

  List.filled_by(spoke_count, spoke => corner_on(spoke, @radii[spoke]))
}

// The prover can read these from a table, where it couldn't work out a sine.
const spoke_directions: List<Position> = List.filled_by(spoke_count, spoke => {
  Position { x: spoke_angle(spoke).cos(), y: spoke_angle(spoke).sin() }
})

fn corner_on(spoke: Int, radius: Radius) -> Point {
  require 0 <= spoke < spoke_count
  claim is_on_spoke(result, spoke, radius)

  direction = spoke_directions[spoke]
  spec exact = spokes.direction(spoke)
  prove agrees(direction.x, exact.x) by { cases spoke }
  prove agrees(direction.y, exact.y) by { cases spoke }
  proof rounds_closely(radius, direction.x, exact.x)
  proof rounds_closely(radius, direction.y, exact.y)
  geometry.nearest(F64(radius) * direction.x, F64(radius) * direction.y)
}

spec fn agrees(cosine: F64, millionths: Int) -> Bool {
  -1.0 <= cosine <= 1.0
    and -1_000_000 <= millionths <= 1_000_000
    and (cosine * 1e6 - F64(millionths)).abs() <= 0.6
}

proof fn rounds_closely(radius: Radius, cosine: F64, millionths: Int) {
  require agrees(cosine, millionths)

  spec rounded = (F64(radius) * cosine).round().to_int_clamped()
  claim -501_000 <= rounded * 1_000_000 - radius * millionths <= 501_000
}

// Along the level line, and along the plumb line.
pub fn Outline.width(self) -> Int { @radii[0] + @radii[spoke_count / 2] }
pub fn Outline.height(self) -> Int { @radii[spoke_count / 4] + @radii[spoke_count * 3 / 4] }

pub fn Outline.reach(self) -> Int { @radii.max() else panic("an outline has spokes") }

pub fn Outline.radius_at(self, angle: F64) -> F64 {
  position = in_spokes(angle)
  spoke = position.floor().to_int_clamped()
  (before, after) =
    (@radii[spoke.floor_mod(spoke_count)], @radii[(spoke + 1).floor_mod(spoke_count)])
  F64(before) + F64(after - before) * (position - F64(spoke))
}

// A quick guess at whether a point is inside, by the spoke that's nearest to it.
pub fn Outline.seems_to_hold(self, point: Point) -> Bool {
  point.length() <= F64(@radii[nearest_spoke(point.angle())] + 1)
}

pub fn Outline.kept_within(self, outer: Outline) -> Outline {
  Outline { radii: List.filled_by(spoke_count, spoke => min(@radii[spoke], outer.radii[spoke])) }
}

// The outline that's `part / whole` of the way to another.
pub fn Outline.toward(self, other: Outline, part: Int, whole: Int) -> Outline {
  Outline {
    radii: List.filled_by(spoke_count, spoke => {
      geometry.between(@radii[spoke], other.radii[spoke], part, whole)
    }),
  }
}

// Follows a stroke, given as the positions that the pen has passed. Each spoke that it crosses
// takes the distance at which it last did so, less any notch beside it. A stroke that crosses none
// is a press.
pub fn Outline.trace(edit self, path: [Position]) {
  require not path.is_empty()

  stroke = List.filled_by(path.size - 1, index => Sweep(path[index], path[index + 1]))
  var crossed = Map<Int, F64>()
  for crossing in stroke.flat_map(sweep => sweep.crossings()) {
    crossed[crossing.spoke] = min(crossing.distance, F64(max_radius))
  }

  // The spoke nearest each tip comes to the pen, so that a loop that's not quite closed leaves no
  // spike. But if the line might well run on to it, an earlier stroke may have put it just right.
  for tip in [path[0], path[path.size - 1]] {
    spoke = nearest_spoke(tip.angle())
    if crossed.is_empty() or not @is_in_line_with(spoke, tip) {
      @radii[spoke] = nearest_radius(tip.length())
    }
  }

  for spoke, distance in crossed { @radii[spoke] = nearest_radius(distance) }
  @take_in_notches(stroke, crossed)
}

// Whether the corner on a spoke lies more to one side of the pen than further in or out.
fn Outline.is_in_line_with(self, spoke: Int, pen: Position) -> Bool {
  sideways = pen.length() * (pen.angle() - spoke_angle(spoke)).sin()
  (F64(@radii[spoke]) - pen.length()).abs() < sideways.abs()
}

// Wherever a stroke crossed two neighboring spokes and went inside the side between them, both of
// its corners come in. A corner that's between two notches comes in for the deeper.
fn Outline.take_in_notches(edit self, stroke: [Sweep], crossed: Map<Int, F64>) {
  for spoke, distance in crossed {
    next = (spoke + 1) % spoke_count
    next_distance = crossed.get(next) else continue
    (first, second) = side_within(sweeps.last_pass(stroke, spoke), distance, next_distance)
    (@radii[spoke], @radii[next]) = (min(@radii[spoke], first), min(@radii[next], second))
  }
}

// Brings two corners in together from these distances, no further than it takes. Once either is at
// the least radius, the wood between them is narrower than the tolerance.
fn side_within(pass: [Bearing], first: F64, second: F64) -> (Radius, Radius) {
  var inset = 0.0
  loop {
    (a, b) = (nearest_radius(first - inset), nearest_radius(second - inset))
    if min(a, b) == min_radius
        or pass.all(pen => side_distance(a, b, pen.turn) <= pen.distance + notch_tolerance) {
      return (a, b)
    }

    inset += 0.2
  }
}

// How far out the straight side between two corners is, a share of the turn from one to the next.
fn side_distance(first: Radius, second: Radius, share: F64) -> F64 {
  (a, b, angle) = (F64(first), F64(second), spoke_angle(1))
  a * b * angle.sin() / (a * (angle * share).sin() + b * (angle * (1.0 - share)).sin())
}

// An angle, counted in spokes from the first.
pub fn in_spokes(angle: F64) -> F64 { angle / tau * F64(spoke_count) }

fn nearest_spoke(angle: F64) -> Int {
  in_spokes(angle).round().to_int_clamped().floor_mod(spoke_count)
}
