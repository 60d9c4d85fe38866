// Where a crack really is, and why the check's rounded path for it is good enough. Nothing here is
// ever run. A crack is taken one straight part at a time.
import ../rules/blank { Blank, End, Strip }
import ../rules/geometry { Point, is_rounded }
import ../rules/trunk { Split, Trunk }
import ./between_ends { Share, a_missed_strip_never_enters, is_between, mix }

// Whether a crack from this end is deep enough to reach a crosscut.
pub spec fn reaches(log: Trunk, end: End, split: Split, along: Share) -> Bool {
  way_in(end, along).second * log.length <= split.depth * (along.first + along.second)
}

// A crack and a blank in one direction, sideways or upward. `from` and `to` are the crack's mouth.
// `center` is the center of the rings, and `edge` is the blank's left or lower face, each on the
// crack's own end and then on the far end.
spec data Course { from: Int, to: Int, center: (Int, Int), edge: (Int, Int), size: Int }

spec fn from_end(end: End, butt: Int, top: Int) -> (Int, Int) {
  if end == :butt { (butt, top) } else { (top, butt) }
}

spec fn sideways(log: Trunk, end: End, split: Split, sawn: Blank) -> Course {
  Course {
    from: split.from.x,
    to: split.to.x,
    center: from_end(end, log.butt.center.x, log.top.center.x),
    edge: from_end(end, sawn.butt.x, sawn.top.x),
    size: sawn.width,
  }
}

spec fn upward(log: Trunk, end: End, split: Split, sawn: Blank) -> Course {
  Course {
    from: split.from.y,
    to: split.to.y,
    center: from_end(end, log.butt.center.y, log.top.center.y),
    edge: from_end(end, sawn.butt.y, sawn.top.y),
    size: sawn.height,
  }
}

// The same crosscut, as a share of the way in from one end.
spec fn way_in(end: End, along: Share) -> Share {
  if end == :butt { along } else { Share { first: along.second, second: along.first } }
}

// How far the point that's `across` a crack is beyond the blank's edge. The crack has moved as far
// from its mouth as the center of the rings has.
spec fn beyond_edge(course: Course, way: Share, across: Share) -> Int {
  at_mouth = mix(across, course.from - course.center.0, course.to - course.center.0)
  center = mix(way, course.center.0 - course.edge.0, course.center.1 - course.edge.1)
  (way.first + way.second) * at_mouth + (across.first + across.second) * center
}

spec fn is_between_faces(course: Course, way: Share, across: Share) -> Bool {
  0
    <= beyond_edge(course, way, across)
    <= course.size * (way.first + way.second) * (across.first + across.second)
}

// Whether the point that's `across` a crack is in a blank or on its surface, at a crosscut.
pub spec fn meets(
  log: Trunk,
  end: End,
  split: Split,
  sawn: Blank,
  along: Share,
  across: Share,
) -> Bool {
  is_between_faces(sideways(log, end, split, sawn), way_in(end, along), across)
    and is_between_faces(upward(log, end, split, sawn), way_in(end, along), across)
}

// Whether a crack stays out of a blank and off its faces, for all of its depth.
pub spec fn stays_clear(log: Trunk, end: End, split: Split, sawn: Blank) -> Bool {
  every along: Share {
    every across: Share {
      if is_between(along) and is_between(across) and reaches(log, end, split, along) {
        not meets(log, end, split, sawn, along, across)
      }
    }
  }
}

// A crack's two sides at its mouth and at its tip, as the check sees them from the edge of its
// margin.
spec data Trace { mouth: (Int, Int), tip: (Int, Int), size: Int }

spec fn sideways_trace(zone: Blank, path: Strip) -> Trace {
  Trace {
    mouth: (path.butt.from.x - zone.butt.x, path.butt.to.x - zone.butt.x),
    tip: (path.top.from.x - zone.top.x, path.top.to.x - zone.top.x),
    size: zone.width,
  }
}

spec fn upward_trace(zone: Blank, path: Strip) -> Trace {
  Trace {
    mouth: (path.butt.from.y - zone.butt.y, path.butt.to.y - zone.butt.y),
    tip: (path.top.from.y - zone.top.y, path.top.to.y - zone.top.y),
    size: zone.height,
  }
}

// Whether a trace is the course with a margin of 2 mm, given where the check has put the center and
// the blank's edge at the crack's tip. Each of those may be off by half a millimeter.
spec fn follows(
  trace: Trace,
  course: Course,
  center: Int,
  edge: Int,
  depth: Int,
  length: Int,
) -> Bool {
  moved = center - course.center.0
  trace.size == course.size + 4
    and trace.mouth == (course.from - course.edge.0 + 2, course.to - course.edge.0 + 2)
    and trace.tip == (course.from + moved - edge + 2, course.to + moved - edge + 2)
    and is_rounded(center, course.center.0, course.center.1, depth, length)
    and is_rounded(edge, course.edge.0, course.edge.1, depth, length)
}

// Whether `zone` and `path` stand for the blank and the crack, with this center of the rings at its
// tip.
pub spec fn stands_for(
  log: Trunk,
  end: End,
  split: Split,
  sawn: Blank,
  zone: Blank,
  path: Strip,
  center: Point,
) -> Bool {
  depth = min(split.depth, log.length)
  follows(
    sideways_trace(zone, path),
    sideways(log, end, split, sawn),
    center.x,
    zone.top.x + 2,
    depth,
    log.length,
  )
    and follows(
      upward_trace(zone, path),
      upward(log, end, split, sawn),
      center.y,
      zone.top.y + 2,
      depth,
      log.length,
    )
}

pub proof fn a_missed_path_is_enough(
  log: Trunk,
  end: End,
  split: Split,
  sawn: Blank,
  zone: Blank,
  path: Strip,
  center: Point,
) {
  require stands_for(log, end, split, sawn, zone, path, center) and zone.misses(path)
  claim stays_clear(log, end, split, sawn)

  spec depth = min(split.depth, log.length)
  prove every along: Share {
    every across: Share {
      if is_between(along) and is_between(across) and reaches(log, end, split, along) {
        not meets(log, end, split, sawn, along, across)
      }
    }
  } by {
    spec way = way_in(end, along)
    a_missed_strip_never_enters(path, zone, inward(way, depth, log.length), across)
    the_margin_covers_rounding(
      sideways_trace(zone, path),
      sideways(log, end, split, sawn),
      center.x,
      zone.top.x + 2,
      depth,
      log.length,
      way,
      across,
    )
    the_margin_covers_rounding(
      upward_trace(zone, path),
      upward(log, end, split, sawn),
      center.y,
      zone.top.y + 2,
      depth,
      log.length,
      way,
      across,
    )
  }
}

// Turns a share of the way along the log into a share of the way from a crack's mouth to its tip.
spec fn inward(way: Share, depth: Int, length: Int) -> Share {
  Share {
    first: depth * (way.first + way.second) - way.second * length,
    second: way.second * length,
  }
}

// If the crack is truly between two faces, the check sees it strictly within the margin.
proof fn the_margin_covers_rounding(
  trace: Trace,
  course: Course,
  center: Int,
  edge: Int,
  depth: Int,
  length: Int,
  way: Share,
  across: Share,
) {
  spec inside = inward(way, depth, length)

  require is_between(way) and is_between(across) and is_between(inside)
  require length > 0 and depth > 0 and follows(trace, course, center, edge, depth, length)

  spec seen =
    mix(inside, mix(across, trace.mouth.0, trace.mouth.1), mix(across, trace.tip.0, trace.tip.1))
  spec size = mix(across, trace.size, trace.size)
  claim if is_between_faces(course, way, across) { 0 < seen < mix(inside, size, size) }

  spec breadth = across.first + across.second
  spec millimeter = depth * (way.first + way.second) * breadth
  spec drift = course.center.1 - course.center.0 - (course.edge.1 - course.edge.0)
  spec error = (center - course.center.0 - (edge - course.edge.0)) * length - drift * depth
  spec slip = breadth * way.second * error
  prove -length <= error <= length
  prove seen == depth * beyond_edge(course, way, across) + slip + 2 * millimeter
  prove -millimeter <= slip <= millimeter
  if is_between_faces(course, way, across) {
    prove 0 <= depth * beyond_edge(course, way, across) <= course.size * millimeter
  }
}
