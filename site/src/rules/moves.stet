// What the hand does to a timber: picking it up, and setting it snug against another.
import ./blank { Blank, End }
import ./geometry { Point, Rectangle }
import ./plans { Plan }
import ./timbers { Placement, Timber }

// Where timbers overlap, the smallest is picked, so that none can be lost under another.
pub fn timber_at(plan: Plan, end: End, point: Point) -> Timber? {
  under = plan.order.timbers.filter(
    timber => timber.blank() is some(sawn) and covers(sawn.on(end), point)
  )
  under.min_by(timber => timber.design.width * timber.design.thickness)
}

fn covers(edges: Rectangle, point: Point) -> Bool {
  edges.left <= point.x <= edges.right and edges.lower <= point.y <= edges.upper
}

// The step of at most `reach` each way that leaves a timber exactly a saw's width from a neighbor,
// at whichever of `ends` is tighter.
pub fn snap(plan: Plan, timber: Timber, place: Placement, ends: [End], reach: Int) -> Point {
  sawn = timber.design.blank_at(place)
  var sideways = List<Int>(), upward = List<Int>()
  for other in plan.order.timbers {
    if other.number == timber.number { continue }
    zone = (other.blank() else continue).grown_by(plan.kerf)
    (rightward, leftward, up, down) = ways_out(sawn, zone, ends)
    if up > 0 and down > 0 { sideways.extend([rightward, -leftward]) }
    if rightward > 0 and leftward > 0 { upward.extend([up, -down]) }
  }

  Point { x: shortest(sideways, reach), y: shortest(upward, reach) }
}

// How far a blank would have to go right, left, up or down to be just clear of a zone.
pub fn ways_out(sawn: Blank, zone: Blank, ends: [End]) -> (Int, Int, Int, Int) {
  (
    most(ends, end => zone.on(end).right - sawn.on(end).left),
    most(ends, end => sawn.on(end).right - zone.on(end).left),
    most(ends, end => zone.on(end).upper - sawn.on(end).lower),
    most(ends, end => sawn.on(end).upper - zone.on(end).lower),
  )
}

fn most(ends: [End], distance: fn(End) -> Int) -> Int {
  ends.map(distance).max() else panic("at least one end is moving")
}

fn shortest(steps: [Int], reach: Int) -> Int {
  steps.filter(step => step.abs() <= reach).min_by(step => step.abs()) else 0
}
