// Lays out the timbers that are missing, round those that already pass.
import random
import ./checks
import ./geometry { Point }
import ./grain
import ./orders { asks_the_same }
import ./plans { Plan }
import ./rings
import ./sawing { Member }
import ./spots { Habit, Pull }
import ./tallies
import ./timbers { Placement, Timber }

pub const attempts = 16

// One try, which goes from the largest timber to the smallest, more or less. Each number gives
// another layout, and the caller keeps the best.
pub fn attempt(plan: Plan, number: Int) -> Plan {
  claim only_moves_timbers(plan, result)

  var rng = random.new(number), arranged = without_failures(plan)
  growth = rings.growth_of(plan.log)
  habit = habit_for(plan, number, edit rng)
  var waiting = arranged.order.timbers.filter(timber => timber.place is none).map(timber => {
    (
      timber,
      F64(timber.design.width * timber.design.thickness) * (1.0 + rng.float() * F64(number / 4)),
    )
  })

  waiting.sort_with((a, b) => a.1 > b.1)
  var hopeless = List<timbers.Design>(), passing = sawing.members(checks.judge_all(arranged))
  for (timber, _) in waiting {
    if hopeless.has(timber.design) { continue }
    spot = spots.find_spot(arranged, passing, growth, timber, habit)
    match spot {
      some(place) =>
        passing.push(Member { number: timber.number, sawn: timber.design.blank_at(place) })
      none => hopeless.push(timber.design)
    }

    arranged.order.place(timber.number, spot)
  }

  arranged
}

// The search can't drop a timber that's hard to place, or shrink it, or narrow the saw.
spec fn only_moves_timbers(before: Plan, after: Plan) -> Bool {
  after == Plan { ..before, order: after.order } and asks_the_same(before.order, after.order)
}

// Where one timber could go, with every other left as it is.
pub fn spot_for(plan: Plan, timber: Timber) -> Placement? {
  // A neighbor that it was crowding will pass once it has gone, and mustn't be locked by that.
  var vacated = plan
  vacated.order.place(timber.number, none)
  (before, after) = (tallies.tally(plan), tallies.tally(vacated))
  locked = after.locked_groups(plan.kerf)
  if before.missing.any(other => locked.any(group => group.has(other.number))) { return none }

  (passing, growth) = (sawing.members(after.blanks), rings.growth_of(plan.log))
  for lean in leans(plan) {
    if spots.find_spot(vacated, passing, growth, timber, Habit { pull: :inward, lean })
        is some(spot) {
      return spot
    }
  }

  none
}

// They come out one at a time, so that of two that are in each other's way, the first can stay.
fn without_failures(plan: Plan) -> Plan {
  claim only_moves_timbers(plan, result)

  var cleared = plan
  for timber in reverse plan.order.timbers {
    if not checks.passes(cleared, timber) { cleared.order.place(timber.number, none) }
  }

  // One that passes only now can't stay if it's locked.
  for timber in reverse tallies.tally(plan).missing {
    if timber.place is none { continue }
    locked = tallies.tally(cleared).locked_groups(plan.kerf)
    if locked.any(group => group.has(timber.number)) { cleared.order.place(timber.number, none) }
  }

  cleared
}

// Along the grain is best, but if the center wanders, more may fit straight down the log.
fn leans(plan: Plan) -> [Point; 2] {
  [plan.log.butt.center.minus(plan.log.top.center), geometry.origin]
}

fn habit_for(plan: Plan, number: Int, edit rng: random.Rng) -> Habit {
  pull: Pull = match number % 4 {
    0 => :inward
    1 => :outward
    else => :toward(Point { x: rng.between(-100, 100), y: rng.between(-100, 100) })
  }

  Habit { pull, lean: leans(plan)[Int(number % 3 == 2)] }
}

// More finished wood is better, so a post is never given up for two laths. After that, more timbers
// with the right grain are.
pub fn merit(plan: Plan) -> (Int, Int) {
  passed = tallies.tally(plan).passed
  growth = rings.growth_of(plan.log)
  (
    passed.sum(timber => timber.design.volume()),
    passed.count(
      timber => timber.place is some(place) and grain.gets_its_wish(growth, timber.design, place)
    ),
  )
}

pub fn is_perfect(plan: Plan) -> Bool { merit(plan).1 == plan.order.timbers.size }
