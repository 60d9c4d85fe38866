// Predicts the grain on each face of a timber, from the angle at which the rings meet that face.
import math { tau }
import ./blank { Blank, End }
import ./geometry { Segment }
import ./rings { Growth, Rings, mix }
import ./timbers { Design, GrainWish, Placement }

// A face's grain is the first of these whose angle the rings reach all over that face.
pub table Grain | label: Str | trade_name: Str | least_degrees: F64 {
  straight      | "Straight" | "masame"        | 45.0
  rift          | "Rift"     | "oimasa"        | 15.0
  flat          | "Flat"     | "itame"         | 0.0
}

pub fn grain_for(degrees: F64) -> Grain {
  Grain.all.first_where(grain => degrees >= grain.least_degrees) else Grain.flat
}

// Side A is on the left of someone who faces the top end.
pub table Face | label: Str   | is_level: Bool {
  upper        | "Upper face" | true
  side_b       | "Side B"     | false
  lower        | "Lower face" | true
  side_a       | "Side A"     | false
}

// The line in which a face meets one end of the log. The faces follow one another round the timber.
pub fn Face.edge(self, piece: Blank, end: End) -> Segment {
  geometry.side(piece.on(end).corners(), Int(self))
}

// The point of a face that's a share of the way along the log, and a share of the way across it.
pub fn point_on(butt: Segment, top: Segment, along: F64, across: F64) -> (F64, F64) {
  (butt_x, butt_y) = point_along(butt, across)
  (top_x, top_y) = point_along(top, across)
  (mix(butt_x, top_x, along), mix(butt_y, top_y, along))
}

fn point_along(edge: Segment, share: F64) -> (F64, F64) {
  (mix(F64(edge.from.x), F64(edge.to.x), share), mix(F64(edge.from.y), F64(edge.to.y), share))
}

// The angle between the rings and a level or plumb face, from -90 to 90 degrees.
fn ring_degrees(outward: F64, is_level: Bool) -> F64 {
  (if is_level { outward.cos() } else { outward.sin() }).asin().to_degrees()
}

const samples_along = 2
const samples_across = 4

// The shallowest angle between the rings and a face, anywhere on it. Where the angle changes its
// sign, a ring lies right along the face, and shows as arches.
pub fn shallowest_degrees(growth: Growth, piece: Blank, face: Face) -> F64 {
  (butt, top) = (face.edge(piece, :butt), face.edge(piece, :top))
  var least = 90.0, most = -90.0
  for station in 0..=samples_along {
    along = F64(station) / F64(samples_along)
    rings_here = growth.at(along)
    for step in 0..=samples_across {
      (x, y) = point_on(butt, top, along, F64(step) / F64(samples_across))
      degrees = ring_degrees(rings_here.outward_at(x, y), face.is_level)
      (least, most) = (min(least, degrees), max(most, degrees))
    }
  }

  max(0.0, max(least, -most))
}

pub fn grain_on(growth: Growth, piece: Blank, face: Face) -> Grain {
  grain_for(shallowest_degrees(growth, piece, face))
}

// A wish for grain is a matter of looks, so a timber can pass without getting it.
pub fn gets_its_wish(growth: Growth, design: Design, place: Placement) -> Bool {
  piece = design.finished_at(place)
  match design.grain {
    :any_grain => true
    :all_faces => Face.all.all(face => grain_on(growth, piece, face) != :flat)
    :wide_faces => wide_pairs(piece)
      .any(pair => { pair.all(face => grain_on(growth, piece, face) == :straight) })
  }
}

// On a square timber, either pair of opposite faces will do.
fn wide_pairs(piece: Blank) -> List<[Face; 2]> {
  var pairs = List<[Face; 2]>()
  if piece.width >= piece.height { pairs.push([:upper, :lower]) }
  if piece.height >= piece.width { pairs.push([:side_a, :side_b]) }
  pairs
}

// Whether the wood on one ray from the center is good for a timber: with lines on all four faces if
// that's its wish, and otherwise with straight grain on its wide faces.
pub fn is_good_ray(end_rings: Rings, angle: F64, wish: GrainWish, piece: Blank) -> Bool {
  outward = end_rings.outward(angle)
  level = grain_for(ring_degrees(outward, true).abs())
  plumb = grain_for(ring_degrees(outward, false).abs())
  if wish == :all_faces { return level != :flat and plumb != :flat }
  (if piece.width >= piece.height { level } else { plumb }) == :straight
}

// A slice of an end between two rays from the center of the rings. The angles are in radians.
pub data Wedge { from: F64, to: F64 }

const wedge_steps = 360

// Where on an end the rings suit a timber.
pub fn good_wedges(end_rings: Rings, wish: GrainWish, piece: Blank) -> List<Wedge> {
  var wedges = List<Wedge>(), was_good = false
  for step in 0..wedge_steps {
    (from, to) = (tau * F64(step) / F64(wedge_steps), tau * F64(step + 1) / F64(wedge_steps))
    is_good = is_good_ray(end_rings, (from + to) / 2.0, wish, piece)
    if is_good and was_good {
      wedges[wedges.size - 1].to = to
    } else if is_good {
      wedges.push(Wedge { from, to })
    }

    was_good = is_good
  }

  wedges
}
