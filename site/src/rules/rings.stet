// A model of the growth rings. Each is taken to be a smaller, smoother copy of the bark, drawn in
// toward the center that the carpenter marked.
import math { tau }
import ./blank { End }
import ./geometry { Point, Segment }
import ./trunk { Section, Trunk }

const ray_count = 72

// Bumps in the bark, or in the hand that traced it, are averaged over this many rays to each side.
const smoothing = 4

// `reaches` has the distance from the center to the outermost ring, along evenly spaced rays.
pub data Rings { x: F64, y: F64, reaches: List<F64> }

pub fn rings_of(section: Section) -> Rings {
  bark = section.bark.corners().map(corner => corner.minus(section.center))
  measured = List.filled_by(ray_count, ray => reach_of(bark, tau * F64(ray) / F64(ray_count)))
  Rings { x: F64(section.center.x), y: F64(section.center.y), reaches: smooth(smooth(measured)) }
}

// A center that's marked outside the bark has rays that never meet it, and those get 1 mm.
fn reach_of(bark: [Point], angle: F64) -> F64 {
  var furthest = 1.0
  for index in 0..bark.size {
    if crossing(geometry.side(bark, index), angle) is some(reach) {
      furthest = max(furthest, reach)
    }
  }

  furthest
}

// How far along a line through the origin a segment crosses it, if it does.
fn crossing(segment: Segment, angle: F64) -> F64? {
  (from, to) = (turned_back(segment.from, angle), turned_back(segment.to, angle))
  if (from.1 > 0.0) == (to.1 > 0.0) { return none }
  from.0 + (to.0 - from.0) * from.1 / (from.1 - to.1)
}

fn turned_back(point: Point, angle: F64) -> (F64, F64) {
  (x, y, cos, sin) = (F64(point.x), F64(point.y), angle.cos(), angle.sin())
  (x * cos + y * sin, y * cos - x * sin)
}

fn smooth(reaches: [F64]) -> List<F64> {
  List.filled_by(ray_count, ray => {
    var total = 0.0
    for step in -smoothing..=smoothing { total += reaches[(ray + step).floor_mod(ray_count)] }
    total / F64(2 * smoothing + 1)
  })
}

pub fn Rings.reach(self, angle: F64) -> F64 {
  position = angle / tau * F64(ray_count)
  ray = position.floor().to_int_clamped()
  mix(
    @reaches[ray.floor_mod(ray_count)],
    @reaches[(ray + 1).floor_mod(ray_count)],
    position - F64(ray),
  )
}

// Which ring a point is on, from 0 at the center to 1 at the bark.
pub fn Rings.age_at(self, x: F64, y: F64) -> F64 {
  (x - @x).hypot(y - @y) / @reach((y - @y).atan2(x - @x))
}

// The direction that crosses the rings squarely, anywhere on one ray from the center.
pub fn Rings.outward(self, angle: F64) -> F64 {
  step = tau / F64(ray_count)
  slope = (@reach(angle + step) - @reach(angle - step)) / (2.0 * step)
  angle - slope.atan2(@reach(angle))
}

pub fn Rings.outward_at(self, x: F64, y: F64) -> F64 { @outward((y - @y).atan2(x - @x)) }

// The rings along a whole log.
pub data Growth { butt: Rings, top: Rings }

pub fn growth_of(log: Trunk) -> Growth {
  Growth { butt: rings_of(log.butt), top: rings_of(log.top) }
}

pub fn Growth.on(self, end: End) -> read Rings {
  if end == :butt { @butt } else { @top }
}

// `share` goes from 0 at the butt to 1 at the top.
pub fn Growth.at(self, share: F64) -> Rings {
  Rings {
    x: mix(@butt.x, @top.x, share),
    y: mix(@butt.y, @top.y, share),
    reaches: List.filled_by(ray_count, ray => mix(@butt.reaches[ray], @top.reaches[ray], share)),
  }
}

pub fn mix(from: F64, to: F64, share: F64) -> F64 { from + (to - from) * share }
