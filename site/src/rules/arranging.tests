import ./example
import ./samples { at, board, locked_in, pinwheel, post, put, round_log }
import ./timbers { Design }

test "the rest of the example fits, with the grain that it wants" {
  expect is_perfect(attempt(example.cypress(), 0))
}

test "of two timbers in one place, the first stays and the second moves" {
  var plan = round_log()
  first = put(edit plan, post, at(0, 0))
  put(edit plan, post, at(0, 0))
  arranged = attempt(plan, 0)
  expect arranged.order.timbers[0] == first and is_perfect(arranged)
}

test "a timber that fits nowhere is left out" {
  var plan = round_log()
  huge = put(edit plan, Design { ..post, width: 360, thickness: 360 }, at(0, 0))
  expect spot_for(plan, huge) is none
  expect attempt(plan, 0).order.timbers[0].place is none
}

test "a timber that's longer than the log stays on the order, unplaced" {
  var plan = round_log()
  number = plan.order.add(Design { ..post, length: 4001 })
  expect attempt(plan, 0).order.timbers
    == [Timber { number, design: Design { ..post, length: 4001 } }]
}

test "a timber goes straight down the log if the grain is too steep to follow" {
  var plan = round_log()
  (plan.log.butt.center, plan.log.top.center) = (at(120, 0), at(-120, 0))
  timber = put(edit plan, board, at(900, 0))
  expect spot_for(plan, timber) is some(spot) and spot.butt == spot.top
}

type Inches = Int where 2 <= it <= 8
type Step = Int where -5 <= it <= 5
data Wanted { width: Inches, thickness: Inches, avoids_center: Bool, spot: (Step, Step)? }

test "arranging leaves alone what passed, and all that it places passes" (
  wanted: [Wanted; 4],
  number: u8,
) {
  set_time_limit(120s)
  var plan = round_log()
  for each_one in wanted {
    design = Design {
      ..post,
      width: 25 * each_one.width,
      thickness: 25 * each_one.thickness,
      avoids_center: each_one.avoids_center,
    }

    if each_one.spot is some((x, y)) {
      put(edit plan, design, at(40 * x, 40 * y))
    } else {
      _ = plan.order.add(design)
    }
  }

  arranged = attempt(plan, number)
  after = tallies.tally(arranged)
  expect tallies.tally(plan).passed.all(timber => after.passed.has(timber))
  expect after.missing.all(timber => timber.place is none)
  expect arranged.order.timbers.map(timber => timber.design)
    == plan.order.timbers.map(timber => timber.design)
}

test "one post is worth more than two laths" {
  var with_post = round_log(), with_laths = round_log()
  put(edit with_post, post, at(0, 0))
  for x in [-50, 50] {
    put(edit with_laths, Design { ..post, width: 20, thickness: 20 }, at(x, 0))
  }

  expect merit(with_post) > merit(with_laths)
}

test "a full log is laid out with nothing locked" {
  var plan = samples.full_order()
  for number in 0..attempts { expect locked_in(attempt(plan, number)) == [] }
}

test "neither search puts a timber in the eye of a pinwheel" {
  var plan = pinwheel()
  peg = put(edit plan, Design { ..post, width: 50, thickness: 50 }, at(900, 0))
  arranged = attempt(plan, 0)
  plan.order.place(peg.number, spot_for(plan, peg))
  for after in [arranged, plan] {
    expect is_perfect(after) and locked_in(after) == [[1, 2, 3, 4]]
  }
}

// Beam 1 fails while the peg is in it. With the peg gone, it would pass and close the pinwheel.
test "neither search locks timbers by moving another out of their way" {
  var plan = pinwheel()
  peg = put(edit plan, Design { ..post, width: 20, thickness: 20 }, at(-52, 102))
  expect locked_in(plan) == [] and spot_for(plan, peg) is none
  arranged = attempt(plan, 0)
  expect locked_in(arranged) == [] and is_perfect(arranged)
}

// A pinwheel whose timbers may be out or shifted on one end, with others dropped over it.
fn untidy(seed: Int) -> Plan {
  var rng = random.new(seed), plan = pinwheel()
  plan.log.butt.center = at(rng.between(-20, 20), rng.between(-20, 20))
  for timber in pinwheel().order.timbers {
    step = at(rng.between(-30, 30), rng.between(-30, 30))
    match rng.below(8) {
      0 => plan.order.place(timber.number, none)
      1 => plan.order.place(
        timber.number,
        timber.place.map(place => place.moved(:top, step, is_other_pinned: true)),
      )
      else => {}
    }
  }

  for _ in 0..8 {
    design = Design { ..post, width: rng.between(20, 200), thickness: rng.between(20, 80) }
    timber = put(edit plan, design, at(rng.between(-300, 300), rng.between(-300, 300)))
    if rng.below(4) > 0 { plan.order.place(timber.number, none) }
  }

  plan
}

test "no search changes which timbers are locked, or moves one that passes" (
  seed: u32,
  number: u8,
) {
  set_time_limit(120s)
  plan = untidy(seed)
  before = tallies.tally(plan)
  var results: List<Plan> = [attempt(plan, number)]
  for timber in before.missing {
    var moved = plan
    moved.order.place(timber.number, spot_for(plan, timber) else continue)
    results.push(moved)
  }

  for after in results {
    counted = tallies.tally(after)
    expect counted.locked_groups(plan.kerf) == before.locked_groups(plan.kerf)
    expect before.passed.all(timber => counted.passed.has(timber))
  }
}
