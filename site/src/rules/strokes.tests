// Slow strokes for the tests, whose pen points are at most 5 mm apart. All is as you face the end:
// a point is in millimeters to the right of the ink cross and above it, and an angle is in degrees,
// counterclockwise from the right of the level line.
import ./blank { End }
import ./outline { Outline }

pub type Stroke = List<(F64, F64)>

pub fn oval_distance(width: Int, height: Int, degrees: F64) -> F64 {
  angle = degrees.to_radians()
  1.0 / (2.0 * angle.cos() / F64(width)).hypot(2.0 * angle.sin() / F64(height))
}

// The oval is centered on the ink cross. The stroke goes clockwise if `to` is the smaller angle.
pub fn along_oval(width: Int, height: Int, from: F64, to: F64) -> Stroke {
  steps = ((to - from).abs().to_radians() * F64(max(width, height)) / 9.0).ceil().to_int_clamped()
  List.filled_by(steps + 1, step => {
    degrees = from + (to - from) * F64(step) / F64(steps)
    (distance, angle) = (oval_distance(width, height, degrees), degrees.to_radians())
    (distance * angle.cos(), distance * angle.sin())
  })
}

pub fn along_level(up: F64, from: Int, to: Int) -> Stroke {
  List.filled_by((to - from) / 5 + 1, step => (F64(from + 5 * step), up))
}

// Each corner is an angle and a distance, and both change evenly from one corner to the next.
pub fn by_way_of(corners: [(F64, F64)]) -> Stroke {
  var points: Stroke = [point_toward(corners[0].0, corners[0].1)]
  for index in 1..corners.size {
    ((from, near), (to, far)) = (corners[index - 1], corners[index])
    length = ((to - from).to_radians() * max(near, far)).hypot(far - near)
    steps = (length / 4.5).ceil().to_int_clamped()
    for step in 1..=steps {
      share = F64(step) / F64(steps)
      points.push(point_toward(from + (to - from) * share, near + (far - near) * share))
    }
  }

  points
}

pub fn point_toward(degrees: F64, distance: F64) -> (F64, F64) {
  (distance * degrees.to_radians().cos(), distance * degrees.to_radians().sin())
}

// The corners of a V that's 60 mm deep in a 760 mm circle, between the first two directions.
pub const notch: List<(F64, F64)> = [(1.0, 380.0), (3.75, 320.0), (6.5, 380.0)]

// The 48 directions in which a distance is kept.
pub const directions: List<F64> = List.filled_by(48, index => 7.5 * F64(index))

pub fn distance_kept(line: Outline, end: End, degrees: F64) -> F64 {
  in_plan = if end == :butt { 180.0 - degrees } else { degrees }
  F64(line.radii[(in_plan / 7.5).to_int_clamped().floor_mod(48)])
}

// Each of `wanted` is a direction and its distance.
pub fn expect_distances(line: Outline, end: End, wanted: [(F64, F64)]) {
  kept = wanted.map(((degrees, distance)) => (degrees, distance, distance_kept(line, end, degrees)))
  expect kept.filter(((_, distance, found)) => not found.is_near(distance, 2.0)) == []
}
