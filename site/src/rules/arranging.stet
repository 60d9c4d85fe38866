// Lays out the timbers that are missing, round those that already pass.
import random
import ./checks { Judgment }
import ./geometry { Point }
import ./grain
import ./joining { Offer }
import ./orders { asks_the_same }
import ./plans { Plan }
import ./rings { Growth }
import ./rows
import ./sawing { Member }
import ./spots { Habit, Pull }
import ./tallies
import ./timbers { Placement, Timber }

pub const attempts = 16

// One try, which goes from the largest timber to the smallest, more or less. Each number gives
// another layout, and the caller keeps the best.
pub fn attempt(plan: Plan, number: Int) -> Plan {
  claim only_moves_timbers(plan, result)

  var rng = random.new(number), arranged = without_failures(plan)
  growth = rings.growth_of(plan.log)
  habit = habit_for(plan, number, edit rng)
  var waiting = arranged.order.timbers.filter(timber => timber.place is none).map(timber => {
    (
      timber,
      F64(timber.design.width * timber.design.thickness) * (1.0 + rng.float() * F64(number / 4)),
    )
  })

  // Of two that are as thick, the longer goes first, and the shorter may fit after it.
  waiting.sort_with((a, b) => a.1 > b.1 or (a.1 == b.1 and a.0.design.length > b.0.design.length))
  second_best = if (number + number / 4) % 2 == 0 { SecondBest.better_grain } else { :spare_length }
  var hopeless = List<timbers.Design>(), blanks = checks.judge_all(arranged)
  for (timber, _) in waiting {
    if hopeless.has(timber.design) { continue }
    offers = joining.offers_among(arranged, blanks, timber)
    choice = choose(arranged, blanks, offers, growth, timber, [habit], second_best) else {
      hopeless.push(timber.design)
      continue
    }

    choice.apply(edit arranged, timber.number)

    // No other blank has changed, and this one crowds none.
    placed = arranged.order.find(timber.number) else panic("it's on the order")
    row = rows.row_of(arranged.order, placed) else panic("it has just been placed")
    blanks.retain(judged => judged.row.sawn != row.sawn)
    blanks.push(checks.judge(arranged, row, []))
  }

  arranged
}

type Choice = join(Offer) | new_wood(Placement)

fn Choice.apply(self, edit plan: Plan, number: Int) {
  claim only_moves_timbers(old plan, plan)

  match self {
    :join(offer) => offer.accept(edit plan, number)
    :new_wood(place) => plan.order.place(number, place)
  }
}

// What a timber takes if no blank that it could join gives it its grain: any new wood, new wood
// only if that gives the grain, or the spare length all the same.
type SecondBest = new_wood | better_grain | spare_length

// The timber is out of the plan, and `blanks` are the plan's.
fn choose(
  plan: Plan,
  blanks: [Judgment],
  offers: [Offer],
  growth: Growth,
  timber: Timber,
  habits: [Habit],
  second_best: SecondBest,
) -> Choice? {
  passing = sawing.members(blanks)
  suited: read Offer? = offers.first_where(offer => {
    grain.gets_its_wish(growth, timber.design, offer.place)
      and sawing.comes_free(
        Member { number: timber.number, sawn: offer.row.sawn },
        passing,
        plan.kerf,
      )
  })

  if suited is some(offer) { return Choice.join(offer) }
  spare: read Offer? = offers.first_where(
    offer => sawing.comes_free(
      Member { number: timber.number, sawn: offer.row.sawn },
      passing,
      plan.kerf,
    )
  )
  if spare is none or second_best != :spare_length {
    for habit in habits {
      place = spots.find_spot(plan, passing, growth, timber, habit) else continue
      if spare is none
          or second_best == :new_wood
          or grain.gets_its_wish(growth, timber.design, place) {
        return Choice.new_wood(place)
      }
    }
  }

  Choice.join(try spare)
}

// The search can't drop a timber that's hard to place, or shrink it, or narrow the saw.
spec fn only_moves_timbers(before: Plan, after: Plan) -> Bool {
  after == Plan { ..before, order: after.order } and asks_the_same(before.order, after.order)
}

// The plan with a place found for one timber, and every other left as it is.
pub fn with_a_place_for(plan: Plan, timber: Timber) -> Plan? {
  claim if result is some(after) { only_moves_timbers(plan, after) }

  // A timber that passed still does, where it was.
  claim if result is some(after) {
    every was in plan.order.timbers {
      not checks.passes(plan, was) or any now in after.order.timbers {
        now.number == was.number and now.place == was.place and checks.passes(after, now)
      }
    }
  }

  var moved = plan
  moved.order.place(timber.number, none)
  habits = leans(plan).map(lean => Habit { pull: :inward, lean })
  (offers, growth) = (joining.offers(plan, timber), rings.growth_of(plan.log))
  choice = try choose(moved, checks.judge_all(moved), offers, growth, timber, habits, :new_wood)
  choice.apply(edit moved, timber.number)

  // Its leaving may let another pass, which could then be locked, or take a third one's length.
  (before, after) = (tallies.tally(plan), tallies.tally(moved))
  was_locked = before.locked_groups(plan.kerf).flat_map(group => group)
  locks_no_more =
    after.locked_groups(plan.kerf).all(group => group.all(number => was_locked.has(number)))
  fails_none = before.passed.all(was => {
    after.passed.any(now => now.number == was.number and now.place == was.place)
  })

  prove every now in after.passed { moved.order.timbers.has(now) and checks.passes(moved, now) }
  if locks_no_more and fails_none { moved } else { none }
}

// They come out a blank at a time, so that of two that are in each other's way, the first can stay.
// A blank's failures all go at once, or one might pass as the blank shrank and take another's
// length.
fn without_failures(plan: Plan) -> Plan {
  claim only_moves_timbers(plan, result)

  var cleared = plan
  counted = tallies.tally(plan)
  for judged in reverse counted.blanks {
    if judged.failing().is_empty() { continue }
    now = checks.judgment_of(cleared, judged.row.timbers[0]) else panic("it's still placed")
    for number in now.failing() { cleared.order.place(number, none) }
  }

  // One that passes only now can't stay if it's locked.
  for timber in reverse counted.missing {
    if timber.place is none { continue }
    locked = tallies.tally(cleared).locked_groups(plan.kerf)
    if locked.any(group => group.has(timber.number)) { cleared.order.place(timber.number, none) }
  }

  cleared
}

// Along the grain is best, but if the center wanders, more may fit straight down the log.
fn leans(plan: Plan) -> [Point; 2] {
  [plan.log.butt.center.minus(plan.log.top.center), geometry.origin]
}

fn habit_for(plan: Plan, number: Int, edit rng: random.Rng) -> Habit {
  pull: Pull = match number % 4 {
    0 => :inward
    1 => :outward
    else => :toward(Point { x: rng.between(-100, 100), y: rng.between(-100, 100) })
  }

  Habit { pull, lean: leans(plan)[Int(number % 3 == 2)] }
}

// More finished wood is better, so a post is never given up for two laths. After that, more timbers
// with the right grain are.
pub data Merit { finished_volume: Int, with_their_grain: Int }
pub Merit is Ordered

pub fn merit(plan: Plan) -> Merit {
  passed = tallies.tally(plan).passed
  growth = rings.growth_of(plan.log)
  Merit {
    finished_volume: passed.sum(timber => timber.design.volume()),
    with_their_grain: passed.count(
      timber => timber.place is some(place) and grain.gets_its_wish(growth, timber.design, place)
    ),
  }
}

pub fn is_perfect(plan: Plan) -> Bool { merit(plan).with_their_grain == plan.order.timbers.size }
