// Lays out the timbers that are missing, round those that already pass.
import random
import ./checks { Judgment }
import ./grain
import ./joining { Offer }
import ./orders { asks_the_same }
import ./plans { Plan }
import ./rings { Growth }
import ./rows
import ./sawing { Member }
import ./spots { Habit }
import ./strategies { Lean, SecondBest, Strategy }
import ./tallies
import ./timbers { Placement, Timber }

// One try. Each strategy gives another layout, and the caller keeps the best.
pub fn attempt(plan: Plan, strategy: Strategy) -> Plan {
  claim only_moves_timbers(plan, result)

  var rng = random.new(strategy.seed), arranged = without_failures(plan)
  search = Search {
    growth: rings.growth_of(plan.log),
    habits: [strategy.habit(plan.log, edit rng)],
    second_best: strategy.second_best,
  }

  waiting = arranged.order.timbers.filter(timber => timber.place is none)
  var hopeless = List<timbers.Design>(), blanks = checks.judge_all(arranged)
  for timber in strategy.in_turn(waiting, edit rng) {
    if hopeless.has(timber.design) { continue }
    offers = joining.offers_among(arranged, blanks, timber)
    choice = search.choose(arranged, blanks, offers, timber) else {
      hopeless.push(timber.design)
      continue
    }

    choice.apply(edit arranged, timber.number)

    // No other blank has changed, and this one crowds none.
    placed = arranged.order.find(timber.number) else panic("it's on the order")
    row = rows.row_of(arranged.order, placed) else panic("it has just been placed")
    blanks.retain(judged => judged.row.sawn != row.sawn)
    blanks.push(checks.judge(arranged, row, []))
  }

  arranged
}

type Choice = join(Offer) | new_wood(Placement)

fn Choice.apply(self, edit plan: Plan, number: Int) {
  claim only_moves_timbers(old plan, plan)

  match self {
    :join(offer) => offer.accept(edit plan, number)
    :new_wood(place) => plan.order.place(number, place)
  }
}

// How a place is chosen, whichever timber it's for. The habits are tried in order.
data Search { growth: Growth, habits: List<Habit>, second_best: SecondBest }

// The timber is out of the plan, and `blanks` are the plan's.
fn Search.choose(self, plan: Plan, blanks: [Judgment], offers: [Offer], timber: Timber) -> Choice? {
  passing = sawing.members(blanks)
  best: read Offer? = offers.first_where(offer => {
    @gives_grain(timber, offer.place) and locks_none(plan, passing, timber, offer)
  })

  if best is some(offer) { return Choice.join(offer) }
  spare = offers.first_where(offer => locks_none(plan, passing, timber, offer))
    else return Choice.new_wood(try @find_new_wood(plan, passing, timber))
  preferred: Placement? = match @second_best {
    :new_wood => @find_new_wood(plan, passing, timber)
    :better_grain => {
      found = @find_new_wood(plan, passing, timber)
      if found is some(place) and @gives_grain(timber, place) { found } else { none }
    }
    :spare_length => none
  }

  if preferred is some(place) { Choice.new_wood(place) } else { Choice.join(spare) }
}

fn Search.find_new_wood(self, plan: Plan, passing: [Member], timber: Timber) -> Placement? {
  for habit in @habits {
    if spots.find_spot(plan, passing, @growth, timber, habit) is some(place) { return place }
  }

  none
}

fn Search.gives_grain(self, timber: Timber, place: Placement) -> Bool {
  grain.gets_its_wish(@growth, timber.design, place)
}

fn locks_none(plan: Plan, passing: [Member], timber: Timber, offer: Offer) -> Bool {
  sawing.comes_free(Member { number: timber.number, sawn: offer.row.sawn }, passing, plan.kerf)
}

// The search can't drop a timber that's hard to place, or shrink it, or narrow the saw.
spec fn only_moves_timbers(before: Plan, after: Plan) -> Bool {
  after == Plan { ..before, order: after.order } and asks_the_same(before.order, after.order)
}

// The plan with a place found for one timber, and every other left as it is.
pub fn with_a_place_for(plan: Plan, timber: Timber) -> Plan? {
  claim if result is some(after) { only_moves_timbers(plan, after) }

  // A timber that passed still does, where it was.
  claim if result is some(after) {
    every was in plan.order.timbers {
      not checks.passes(plan, was) or any now in after.order.timbers {
        now.number == was.number and now.place == was.place and checks.passes(after, now)
      }
    }
  }

  var moved = plan
  moved.order.place(timber.number, none)
  search = Search {
    growth: rings.growth_of(plan.log),
    habits: Lean.all.map(lean => Habit { pull: :inward, lean: lean.step_in(plan.log) }),
    second_best: :new_wood,
  }

  choice = try search.choose(moved, checks.judge_all(moved), joining.offers(plan, timber), timber)
  choice.apply(edit moved, timber.number)

  // Its leaving may let another pass, which could then be locked, or take a third one's length.
  (before, after) = (tallies.tally(plan), tallies.tally(moved))
  was_locked = before.locked_groups(plan.kerf).flat_map(group => group)
  locks_no_more =
    after.locked_groups(plan.kerf).all(group => group.all(number => was_locked.has(number)))
  fails_none = before.passed.all(was => {
    after.passed.any(now => now.number == was.number and now.place == was.place)
  })

  // The earlier tally lists every timber that passed.
  prove every was in plan.order.timbers { not checks.passes(plan, was) or before.passed.has(was) }

  // The later one lists only those that pass now.
  prove every now in after.passed { moved.order.timbers.has(now) and checks.passes(moved, now) }
  if locks_no_more and fails_none { moved } else { none }
}

// They come out a blank at a time, so that of two that are in each other's way, the first can stay.
// A blank's failures all go at once, or one might pass as the blank shrank and take another's
// length.
fn without_failures(plan: Plan) -> Plan {
  claim only_moves_timbers(plan, result)

  var cleared = plan
  counted = tallies.tally(plan)
  for judged in reverse counted.blanks {
    if judged.failing().is_empty() { continue }
    now = checks.judgment_of(cleared, judged.row.timbers[0]) else panic("it's still placed")
    for number in now.failing() { cleared.order.place(number, none) }
  }

  // One that passes only now can't stay if it's locked.
  for timber in reverse counted.missing {
    if timber.place is none { continue }
    locked = tallies.tally(cleared).locked_groups(plan.kerf)
    if locked.any(group => group.has(timber.number)) { cleared.order.place(timber.number, none) }
  }

  cleared
}

// More finished wood is better, so a post is never given up for two laths. After that, more timbers
// with the right grain are.
pub data Merit { finished_volume: Int, with_their_grain: Int }
pub Merit is Ordered

pub fn merit(plan: Plan) -> Merit {
  passed = tallies.tally(plan).passed
  growth = rings.growth_of(plan.log)
  Merit {
    finished_volume: passed.sum(timber => timber.design.volume()),
    with_their_grain: passed.count(
      timber => timber.place is some(place) and grain.gets_its_wish(growth, timber.design, place)
    ),
  }
}

pub fn is_perfect(plan: Plan) -> Bool { merit(plan).with_their_grain == plan.order.timbers.size }
