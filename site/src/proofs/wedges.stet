// What it is to be inside an outline, and why all of a blank is if a Tube holds it. Nothing here is
// ever run.
//
// The wood at a crosscut is 48 wedges, each between the ink cross and one side of the outline. A
// point is a Vector on the scale that `mix` uses, so any fraction of a millimeter can be written.
import ../rules/blank { Blank, Strip, Tube }
import ../rules/geometry { Point }
import ../rules/outline { Outline }
import ./between_ends { Share, is_between, mix }
import ./crossings { crosses, is_zero, touches }
import ./spokes { corner_at }
import ./vectors { Vector, cross, dot, exactly, minus }

// A point that's on a face or an edge of the blank counts.
pub spec fn is_in_blank(point: Vector, sawn: Blank, along: Share) -> Bool {
  (corner, weight) = (corner_at(along, sawn.butt, sawn.top), along.first + along.second)
  corner.x <= point.x <= corner.x + sawn.width * weight
    and corner.y <= point.y <= corner.y + sawn.height * weight
}

// A point that's on the outline itself counts.
pub spec fn is_within(point: Vector, butt: Outline, top: Outline, along: Share) -> Bool {
  (below, above) = (butt.corners(), top.corners())
  any spoke in 0..48 {
    next = (spoke + 1) % 48
    is_in_wedge(
      point,
      corner_at(along, below[spoke], above[spoke]),
      corner_at(along, below[next], above[next]),
    )
  }
}

// The triangle from the ink cross to `a`, and counterclockwise to `b`.
spec fn is_in_wedge(point: Vector, a: Vector, b: Vector) -> Bool {
  cross(a, b) > 0
    and cross(a, point) >= 0
    and cross(point, b) >= 0
    and cross(minus(b, a), minus(point, a)) >= 0
}

// Suppose that the point were in no wedge. Then each side of the butt's outline would cross the ray
// from the blank's middle just when the seams at its two corners differ. That happens an even
// number of times on the way round, but `encloses` counted an odd number.
pub proof fn a_held_blank_is_within(
  butt: Outline,
  top: Outline,
  tube: Tube,
  sawn: Blank,
  along: Share,
  point: Vector,
) {
  require tube.butt == butt.corners() and tube.top == top.corners() and tube.holds(sawn)
  require sawn.width >= 2 and sawn.height >= 2
  require is_between(along) and is_in_blank(point, sawn, along)
  claim is_within(point, butt, top, along)

  if not is_within(point, butt, top, along) {
    spec middle = sawn.on(:butt).middle()
    spec seams =
      range_list(0, 48).map(spoke => seam(tube.butt[spoke], tube.top[spoke], middle, along, point))
    prove every spoke in 0..48 {
      crossings.side_crosses(tube.butt, spoke, middle) == (seams[spoke] != seams[(spoke + 1) % 48])
    } by {
      spokes.corners_keep_their_order(butt, top, spoke, along)
      a_side_crosses_between_seams(tube.facet(spoke), sawn, middle, along, point)
    }

    crossings.changes_add_up(tube.butt, middle, seams, 48)
  }
}

// Whether the ray is crossed on the way from a corner on the butt, seen from the blank's middle, to
// that corner at the crosscut and on to the ink cross, both seen from the point.
spec fn seam(butt: Point, top: Point, middle: Point, along: Share, point: Vector) -> Bool {
  corner = minus(corner_at(along, butt, top), point)
  crosses(minus(exactly(butt), exactly(middle)), corner)
    != crosses(corner, Vector { x: -point.x, y: -point.y })
}

proof fn a_side_crosses_between_seams(
  facet: Strip,
  sawn: Blank,
  middle: Point,
  along: Share,
  point: Vector,
) {
  spec from = corner_at(along, facet.butt.from, facet.top.from)
  spec to = corner_at(along, facet.butt.to, facet.top.to)

  require sawn.misses(facet) and is_between(along) and is_in_blank(point, sawn, along)
  require sawn.butt.x < middle.x < sawn.butt.x + sawn.width
  require sawn.butt.y < middle.y < sawn.butt.y + sawn.height
  require cross(from, to) > 0 and not is_in_wedge(point, from, to)

  spec a = minus(exactly(facet.butt.from), exactly(middle))
  spec b = minus(exactly(facet.butt.to), exactly(middle))
  claim crosses(a, b)
    == (seam(facet.butt.from, facet.top.from, middle, along, point)
      != seam(facet.butt.to, facet.top.to, middle, along, point))

  spec c = minus(from, point)
  spec d = minus(to, point)
  spec ink_cross = Vector { x: -point.x, y: -point.y }
  crossings.triangle_crosses_evenly(ink_cross, c, d)
  if sawn.wall_against(facet) is some(wall) {
    stays_behind_the_wall(
      facet.butt.from,
      facet.top.from,
      sawn,
      exactly(wall),
      middle,
      along,
      point,
    )
    stays_behind_the_wall(facet.butt.to, facet.top.to, sawn, exactly(wall), middle, along, point)
    crossings.quadrilateral_crosses_evenly(exactly(wall), a, b, c, d)
  }
}

proof fn stays_behind_the_wall(
  butt: Point,
  top: Point,
  sawn: Blank,
  facing: Vector,
  middle: Point,
  along: Share,
  point: Vector,
) {
  spec reach = max(facing.x, 0) * sawn.width + max(facing.y, 0) * sawn.height

  require not is_zero(facing) and is_between(along) and is_in_blank(point, sawn, along)
  require dot(facing, minus(exactly(butt), exactly(sawn.butt))) >= reach
  require dot(facing, minus(exactly(top), exactly(sawn.top))) >= reach
  require sawn.butt.x < middle.x < sawn.butt.x + sawn.width
  require sawn.butt.y < middle.y < sawn.butt.y + sawn.height

  claim dot(facing, minus(exactly(butt), exactly(middle))) > 0
  claim dot(facing, minus(corner_at(along, butt, top), point)) >= 0

  spec corner = corner_at(along, sawn.butt, sawn.top)
  spec weight = along.first + along.second
  prove dot(facing, minus(exactly(middle), exactly(sawn.butt))) < reach
  prove dot(facing, minus(point, corner)) <= reach * weight
  prove dot(facing, minus(corner_at(along, butt, top), corner)) >= reach * weight
}
