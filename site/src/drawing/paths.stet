// Text for SVG's `d` attribute.
import math { tau }
import ../rules/geometry { Point, Segment }
import ../rules/grain { Wedge }
import ../rules/rings { Rings, mix }

pub fn polyline(points: [Point]) -> Text {
  "M{points.map(point => "{point.x} {point.y}").join("L")}"
}

pub fn polygon(corners: [Point]) -> Text { "{polyline(corners)}Z" }

pub fn line(segment: Segment) -> Text {
  "M{segment.from.x} {segment.from.y}L{segment.to.x} {segment.to.y}"
}

pub fn through(points: [(F64, F64)]) -> Text {
  "M{points.map(((x, y)) => "{x.round_to(2)} {y.round_to(2)}").join("L")}"
}

// The rings that are drawn, from the center out. They stand for the log's real ones, which are far
// finer. Good years and lean ones alternate, and growth slows as the tree ages.
pub const ring_ages: List<F64> = List.filled_by(ring_count, ring => {
  year = F64(ring + 1)
  ((year + 0.5 * (year * 0.9).sin() + 0.12 * (year * 2.3).sin()) / F64(ring_count + 1)).pow(0.85)
})

const ring_count = 38
const points_in_a_ring = 60

pub fn growth_rings(rings: Rings) -> Text {
  var path = ""
  for age in ring_ages {
    points = List.filled_by(points_in_a_ring, step => {
      on_ring(rings, age, tau * F64(step) / F64(points_in_a_ring))
    })

    path.add("{through(points)}Z")
  }

  path
}

// It reaches well past the last ring, to be cut off at the bark.
pub fn wedge(rings: Rings, slice: Wedge) -> Text {
  rim = List.filled_by(9, step => on_ring(rings, 1.5, mix(slice.from, slice.to, F64(step) / 8.0)))
  "{through(rim)}L{rings.x} {rings.y}Z"
}

fn on_ring(rings: Rings, age: F64, angle: F64) -> (F64, F64) {
  radius = age * rings.reach(angle)
  (rings.x + radius * angle.cos(), rings.y + radius * angle.sin())
}

expect ring_ages.is_sorted_by(age => age.ordered_bits()) and ring_ages.all(age => 0.0 < age < 1.0)
