// A closed line that's traced on an end of the log. It's kept as its distance from the ink cross
// along evenly spaced spokes, so however it's scribbled, it stays one loop that never crosses
// itself.
import json { Json }
import math { tau }
import ./geometry { Point }

pub const spoke_count = 48
pub const min_radius = 10
pub const max_radius = 1500

pub type Radius = Int where min_radius <= it <= max_radius

// The first spoke lies along the level line, and the rest follow it counterclockwise.
pub data Outline { radii: List<Radius> } where radii.size == spoke_count
pub Outline is Json

pub fn spoke_angle(spoke: Int) -> F64 { tau * F64(spoke) / F64(spoke_count) }

fn nearest_radius(length: F64) -> Radius { length.round().to_int_clamped(min_radius, max_radius) }

pub fn shaped(radius_at: fn(F64) -> F64) -> Outline {
  Outline {
    radii: List.filled_by(spoke_count, spoke => nearest_radius(radius_at(spoke_angle(spoke)))),
  }
}

pub fn oval(width: Int, height: Int) -> Outline {
  (across, up) = (F64(width) / 2.0, F64(height) / 2.0)
  shaped(angle => across * up / (up * angle.cos()).hypot(across * angle.sin()))
}

// In whole millimeters, so each may be a hair off its spoke.
pub fn Outline.corners(self) -> List<Point> {
  List.filled_by(spoke_count, spoke => {
    (radius, angle) = (F64(@radii[spoke]), spoke_angle(spoke))
    geometry.nearest(radius * angle.cos(), radius * angle.sin())
  })
}

// Along the level line, and along the plumb line.
pub fn Outline.width(self) -> Int { @radii[0] + @radii[spoke_count / 2] }
pub fn Outline.height(self) -> Int { @radii[spoke_count / 4] + @radii[spoke_count * 3 / 4] }

pub fn Outline.reach(self) -> Int { @radii.max() else panic("an outline has spokes") }

pub fn Outline.radius_at(self, angle: F64) -> F64 {
  position = angle / tau * F64(spoke_count)
  spoke = position.floor().to_int_clamped()
  (before, after) =
    (@radii[spoke.floor_mod(spoke_count)], @radii[(spoke + 1).floor_mod(spoke_count)])
  F64(before) + F64(after - before) * (position - F64(spoke))
}

// A quick guess at whether a point is inside, by the spoke that's nearest to it.
pub fn Outline.seems_to_hold(self, point: Point) -> Bool {
  point.length() <= F64(@radii[nearest_spoke(point)] + 1)
}

pub fn Outline.kept_within(self, outer: Outline) -> Outline {
  Outline { radii: List.filled_by(spoke_count, spoke => min(@radii[spoke], outer.radii[spoke])) }
}

// The outline that's `part / whole` of the way to another.
pub fn Outline.toward(self, other: Outline, part: Int, whole: Int) -> Outline {
  Outline {
    radii: List.filled_by(spoke_count, spoke => {
      geometry.between(@radii[spoke], other.radii[spoke], part, whole)
    }),
  }
}

// Follows one move of the pen, the short way round. A quick hand skips spokes, so those in between
// are filled in.
pub fn Outline.trace(edit self, from: Point, to: Point) {
  first = nearest_spoke(from)
  half_turn = spoke_count / 2
  turn = (nearest_spoke(to) - first + half_turn).floor_mod(spoke_count) - half_turn
  for step in 0..=turn.abs() {
    share = if turn == 0 { 1.0 } else { F64(step) / F64(turn.abs()) }
    spoke = (first + step * turn.sign()).floor_mod(spoke_count)
    @radii[spoke] = nearest_radius(from.length() + (to.length() - from.length()) * share)
  }
}

fn nearest_spoke(point: Point) -> Int {
  (point.angle() / tau * F64(spoke_count)).round().to_int_clamped().floor_mod(spoke_count)
}
