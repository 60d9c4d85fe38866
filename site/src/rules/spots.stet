// Looks for a free spot for one timber. The search only proposes, and the checks decide.
import ./blank { Blank, End }
import ./checks
import ./crosscuts
import ./geometry { Point, Rectangle }
import ./grain
import ./moves
import ./outline { Outline }
import ./plans { Plan }
import ./rings { Growth }
import ./rows { Row }
import ./sawing { Member }
import ./timbers { Design, Placement, Timber }
import ./trunk { Section }

// Which free spot is best: the nearest to the center, the furthest, or the furthest one way.
pub type Pull = inward | outward | toward(direction: Point)

// `lean` is the step from a timber's middle on the top end to its middle on the butt.
pub data Habit { pull: Pull, lean: Point }

const grid_lines = 40

// A spot that gives the grain that's wished for beats any that doesn't. None is locked among the
// timbers that are `passing`. The timber has to be out of the plan.
pub fn find_spot(
  plan: Plan,
  passing: [Member],
  growth: Growth,
  timber: Timber,
  habit: Habit,
) -> Placement? {
  design = timber.design
  if design.avoids_center and not plan.log.holds_its_center() { return none }
  others = rows.rows_in(plan.order).map(row => row.sawn)
  var free = free_spots(plan, design, others, habit.lean, false)
  if design.width != design.thickness {
    free.append(free_spots(plan, design, others, habit.lean, true))
  }

  free.sort_by(place => habit.pull.rank(place.top.minus(plan.log.top.center)))

  wished = free.first_where(place => {
    seems_to_get_its_wish(growth, design, place)
      and can_go_at(plan, timber, others, passing, place)
      and grain.gets_its_wish(growth, design, place)
  })

  if wished is not none {
    wished
  } else {
    free.first_where(place => can_go_at(plan, timber, others, passing, place))
  }
}

fn Pull.rank(self, offset: Point) -> Int {
  match self {
    :inward => offset.x * offset.x + offset.y * offset.y
    :outward => -(offset.x * offset.x + offset.y * offset.y)
    :toward(direction) => -(offset.x * direction.x + offset.y * direction.y)
  }
}

// Whether the timber would pass in a blank of its own there, and be locked with no other.
fn can_go_at(
  plan: Plan,
  timber: Timber,
  others: [Blank],
  passing: [Member],
  place: Placement,
) -> Bool {
  sawn = timber.design.blank_at(place)
  sawing.comes_free(Member { number: timber.number, sawn }, passing, plan.kerf)
    and checks.judge(plan, Row { timbers: [Timber { ..timber, place }], sawn }, []).verdicts[0]
      .passes()
    and others.all(other => sawn.has_saw_room(other, plan.kerf))
}

// The spots that leave room for the saw and seem to be in wood. They're on a grid, which has extra
// lines where the timber would be snug against another.
fn free_spots(
  plan: Plan,
  design: Design,
  others: [Blank],
  lean: Point,
  is_turned: Bool,
) -> List<Placement> {
  shape = design.blank_at(timbers.placement(lean, geometry.origin, is_turned))
  if crosscuts.needed_length(plan.log, design, shape) > plan.log.length { return [] }
  reach = plan.log.top.bark.reach()

  // Where the timber's middle may not be, apart from on the edge.
  barred = others.map(other => {
    out = moves.ways_out(shape, other.grown_by(plan.kerf), End.all)
    Rectangle { left: -out.left, right: out.right, lower: -out.down, upper: out.up }
  })

  xs = grid(reach) + barred.flat_map(zone => [zone.right, zone.left])
  ys = grid(reach) + barred.flat_map(zone => [zone.upper, zone.lower])

  (butt, top) = (usable(plan.log.butt, design), usable(plan.log.top, design))
  var spots = List<Placement>()
  rows = Set.of(ys)
  for x in Set.of(xs) {
    in_column = barred.filter(zone => zone.left < x < zone.right)
    for y in rows {
      if in_column.any(zone => zone.lower < y < zone.upper) { continue }
      middle = Point { x, y }
      sawn = Blank { ..shape, butt: shape.butt.plus(middle), top: shape.top.plus(middle) }
      if sawn.on(:top).corners().all(corner => top.seems_to_hold(corner))
          and sawn.on(:butt).corners().all(corner => butt.seems_to_hold(corner)) {
        spots.push(timbers.placement(middle.plus(lean), middle, is_turned))
      }
    }
  }

  spots
}

fn usable(section: Section, design: Design) -> Outline {
  if design.avoids_sapwood { section.heartwood() } else { section.bark }
}

fn grid(reach: Int) -> List<Int> {
  List.filled_by(grid_lines + 1, line => geometry.between(-reach, reach, line, grid_lines))
}

// A quick look at the corners on the top end, which rules out most spots with the wrong grain.
fn seems_to_get_its_wish(growth: Growth, design: Design, place: Placement) -> Bool {
  if design.grain == :any_grain
      or (design.grain == :wide_faces and design.width == design.thickness) {
    return true
  }

  piece = design.finished_at(place)
  center = geometry.nearest(growth.top.x, growth.top.y)
  piece.on(:top)
    .corners()
    .all(corner => grain.is_good_ray(growth.top, corner.minus(center).angle(), design.grain, piece))
}
