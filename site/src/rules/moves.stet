// What the hand does to a timber: picking it up, and setting it snug against another.
import ./blank { Blank, End }
import ./geometry { Point, Rectangle }
import ./plans { Plan }
import ./rows { Row }
import ./timbers { Placement, Timber }

// Where blanks overlap, the smallest is picked, so that none can be lost under another.
pub fn row_at(plan: Plan, end: End, point: Point) -> Row? {
  under = rows.rows_in(plan.order).filter(row => covers(row.sawn.on(end), point))
  under.min_by(row => row.sawn.area())
}

fn covers(edges: Rectangle, point: Point) -> Bool {
  edges.left <= point.x <= edges.right and edges.lower <= point.y <= edges.upper
}

// The step of at most `reach` each way that leaves a placed timber's blank exactly a saw's width
// from a neighbor once it has moved to `place`, at whichever of `ends` is tighter.
pub fn snap(plan: Plan, timber: Timber, place: Placement, ends: [End], reach: Int) -> Point {
  var moved = plan.order
  moved.move_blank(timber.number, place)
  all = rows.rows_in(moved)
  sawn = (all.first_where(row => row.has(timber.number)) else panic("it's placed")).sawn
  var sideways = List<Int>(), upward = List<Int>()
  for other in all {
    if other.has(timber.number) { continue }
    zone = other.sawn.grown_by(plan.kerf)
    out = ways_out(sawn, zone, ends)
    if out.up > 0 and out.down > 0 { sideways.extend([out.right, -out.left]) }
    if out.right > 0 and out.left > 0 { upward.extend([out.up, -out.down]) }
  }

  Point { x: shortest(sideways, reach), y: shortest(upward, reach) }
}

// How far a blank would have to go each way to be just clear of a zone.
pub data WaysOut { right: Int, left: Int, up: Int, down: Int }

pub fn ways_out(sawn: Blank, zone: Blank, ends: [End]) -> WaysOut {
  WaysOut {
    right: most(ends, end => zone.on(end).right - sawn.on(end).left),
    left: most(ends, end => sawn.on(end).right - zone.on(end).left),
    up: most(ends, end => zone.on(end).upper - sawn.on(end).lower),
    down: most(ends, end => sawn.on(end).upper - zone.on(end).lower),
  }
}

fn most(ends: [End], distance: fn(End) -> Int) -> Int {
  ends.map(distance).max() else panic("at least one end is moving")
}

fn shortest(steps: [Int], reach: Int) -> Int {
  steps.filter(step => step.abs() <= reach).min_by(step => step.abs()) else 0
}
