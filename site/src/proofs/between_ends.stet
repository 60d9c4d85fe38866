// Why a check on the two ends settles every crosscut between them. Nothing here is ever run.
import ../rules/blank { Blank, Strip, Tube }
import ../rules/geometry { Point }

// A place between two ends, as a weight for each. Any fraction of the way can be written so.
pub spec data Share { first: Int, second: Int }

pub spec fn is_between(share: Share) -> Bool {
  share.first >= 0 and share.second >= 0 and share.first + share.second > 0
}

// So that nothing is rounded, this is the weighted sum, and isn't divided by the total weight.
pub spec fn mix(share: Share, first: Int, second: Int) -> Int {
  share.first * first + share.second * second
}

// A point as it's seen from the lower left corner of a blank, with the blank's size on the same
// scale.
pub spec data Sighting { x: Int, y: Int, width: Int, height: Int }

spec fn blend(share: Share, a: Sighting, b: Sighting) -> Sighting {
  Sighting {
    x: mix(share, a.x, b.x),
    y: mix(share, a.y, b.y),
    width: mix(share, a.width, b.width),
    height: mix(share, a.height, b.height),
  }
}

spec fn sight(point: Point, corner: Point, sawn: Blank) -> Sighting {
  Sighting { x: point.x - corner.x, y: point.y - corner.y, width: sawn.width, height: sawn.height }
}

spec fn is_inside(seen: Sighting) -> Bool { 0 < seen.x < seen.width and 0 < seen.y < seen.height }

// Whether the point of a strip that's `along` the log and `across` the strip is inside a blank.
pub spec fn enters(strip: Strip, sawn: Blank, along: Share, across: Share) -> Bool {
  butt =
    blend(across, sight(strip.butt.from, sawn.butt, sawn), sight(strip.butt.to, sawn.butt, sawn))
  top = blend(across, sight(strip.top.from, sawn.top, sawn), sight(strip.top.to, sawn.top, sawn))
  is_inside(blend(along, butt, top))
}

spec fn is_beyond(seen: Sighting, facing: Point) -> Bool {
  facing.x * seen.x + facing.y * seen.y
    >= max(facing.x, 0) * seen.width + max(facing.y, 0) * seen.height
}

proof fn blend_stays_beyond(share: Share, a: Sighting, b: Sighting, facing: Point) {
  require is_between(share) and is_beyond(a, facing) and is_beyond(b, facing)
  claim is_beyond(blend(share, a, b), facing)
}

proof fn beyond_is_outside(seen: Sighting, facing: Point) {
  require is_beyond(seen, facing) and (facing.x != 0 or facing.y != 0)
  claim not is_inside(seen)
}

// The strip's corners are all beyond one wall, and so is every point between them.
pub proof fn a_missed_strip_never_enters(strip: Strip, sawn: Blank, along: Share, across: Share) {
  require is_between(along) and is_between(across)
  require sawn.misses(strip)
  claim not enters(strip, sawn, along, across)

  if sawn.wall_against(strip) is some(facing) {
    (a, b) = (sight(strip.butt.from, sawn.butt, sawn), sight(strip.butt.to, sawn.butt, sawn))
    (c, d) = (sight(strip.top.from, sawn.top, sawn), sight(strip.top.to, sawn.top, sawn))

    // On the butt, the whole line is beyond the wall.
    blend_stays_beyond(across, a, b, facing)

    // So is the line on the top.
    blend_stays_beyond(across, c, d, facing)

    // What holds across the strip on both ends also holds along it.
    blend_stays_beyond(along, blend(across, a, b), blend(across, c, d), facing)
    beyond_is_outside(blend(along, blend(across, a, b), blend(across, c, d)), facing)
  }
}

pub proof fn no_facet_enters_a_held_blank(tube: Tube, sawn: Blank, along: Share, across: Share) {
  require is_between(along) and is_between(across) and tube.holds(sawn)
  claim every facet in 0..tube.butt.size { not enters(tube.facet(facet), sawn, along, across) }

  prove every facet in 0..tube.butt.size { not enters(tube.facet(facet), sawn, along, across) } by {
    a_missed_strip_never_enters(tube.facet(facet), sawn, along, across)
  }
}

// (x, y) is a line along the log, as it's seen from the blank's corner at one crosscut.
pub proof fn a_missed_thread_stays_out(
  butt: Point,
  top: Point,
  sawn: Blank,
  gap: Int,
  along: Share,
) {
  require is_between(along) and sawn.grown_by(gap).misses(blank.thread(butt, top))

  spec x = mix(along, butt.x - sawn.butt.x, top.x - sawn.top.x)
  spec y = mix(along, butt.y - sawn.butt.y, top.y - sawn.top.y)
  spec weight = along.first + along.second
  claim x <= -gap * weight
    or x >= (sawn.width + gap) * weight
    or y <= -gap * weight
    or y >= (sawn.height + gap) * weight

  (line, zone) = (blank.thread(butt, top), sawn.grown_by(gap))
  spec seen = blend(along, sight(butt, zone.butt, zone), sight(top, zone.top, zone))
  a_missed_strip_never_enters(line, zone, along, Share { first: 1, second: 0 })
  prove seen.x == x + gap * weight and seen.y == y + gap * weight
  prove seen.width == (sawn.width + 2 * gap) * weight
  prove seen.height == (sawn.height + 2 * gap) * weight
}

// Whether `b` is at least `gap` to the right of `a`, or above it, at a crosscut.
pub spec fn is_apart(a: Blank, b: Blank, gap: Int, along: Share) -> Bool {
  weight = along.first + along.second
  mix(along, b.butt.x - a.butt.x, b.top.x - a.top.x) >= (a.width + gap) * weight
    or mix(along, b.butt.y - a.butt.y, b.top.y - a.top.y) >= (a.height + gap) * weight
}

pub proof fn saw_room_lasts(a: Blank, b: Blank, kerf: Int, along: Share) {
  require a.has_saw_room(b, kerf) and is_between(along)
  claim is_apart(a, b, kerf, along) or is_apart(b, a, kerf, along)
}
