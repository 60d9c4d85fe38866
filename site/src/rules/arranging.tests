import ./example
import ./samples { at, board, join, locked_in, pinwheel, post, put, round_log, rows_in }
import ./strategies { tries }
import ./timbers { Design }

fn spot_for(plan: Plan, timber: Timber) -> Placement? {
  (try with_a_place_for(plan, timber)).order.find(timber.number)?.place
}

test "the rest of the example fits, with the grain that it wants" {
  expect is_perfect(attempt(example.cypress(), tries[0]))
}

test "of two timbers in one place, the first stays and the second moves" {
  var plan = round_log()
  first = put(edit plan, post, at(0, 0))
  put(edit plan, post, at(0, 0))
  arranged = attempt(plan, tries[0])
  expect arranged.order.timbers[0] == first and is_perfect(arranged)
}

test "a timber that fits nowhere is left out" {
  var plan = round_log()
  huge = put(edit plan, Design { ..post, width: 360, thickness: 360 }, at(0, 0))
  expect spot_for(plan, huge) is none
  expect attempt(plan, tries[0]).order.timbers[0].place is none
}

test "a timber that's longer than the log stays on the order, unplaced" {
  var plan = round_log()
  number = plan.order.add(Design { ..post, length: 4001 })
  expect attempt(plan, tries[0]).order.timbers
    == [Timber { number, design: Design { ..post, length: 4001 } }]
}

test "a timber goes straight down the log if the grain is too steep to follow" {
  var plan = round_log()
  (plan.log.butt.center, plan.log.top.center) = (at(120, 0), at(-120, 0))
  timber = put(edit plan, board, at(900, 0))
  expect spot_for(plan, timber) is some(spot) and spot.butt == spot.top
}

// A seat may change, since another timber may join the blank.
fn expect_passing_left_alone(before: Plan, after: Plan) {
  passed = tallies.tally(after).passed.map(timber => Timber { ..timber, seat: none })
  expect tallies.tally(before).passed.all(timber => passed.has(Timber { ..timber, seat: none }))
  for group in locked_in(after) {
    expect locked_in(before).any(earlier => group.all(member => earlier.has(member)))
  }
}

// No two timbers of 3 m fit in one blank, so no search gives them seats.
fn has_no_seats(plan: Plan) -> Bool { plan.order.timbers.all(timber => timber.seat is none) }

fn has_no_failures(plan: Plan) -> Bool {
  tallies.tally(plan).missing.all(timber => timber.place is none)
}

type Inches = Int where 2 <= it <= 8
type Step = Int where -5 <= it <= 5
data Wanted { width: Inches, thickness: Inches, avoids_center: Bool, spot: (Step, Step)? }

test "arranging leaves alone what passed, and all that it places passes" (
  wanted: [Wanted; 4],
  number: u8,
) {
  set_time_limit(120s)
  var plan = round_log()
  for each_one in wanted {
    design = Design {
      ..post,
      width: 25 * each_one.width,
      thickness: 25 * each_one.thickness,
      avoids_center: each_one.avoids_center,
    }

    if each_one.spot is some((x, y)) {
      put(edit plan, design, at(40 * x, 40 * y))
    } else {
      _ = plan.order.add(design)
    }
  }

  arranged = attempt(plan, strategies.numbered(number))
  expect_passing_left_alone(plan, arranged)
  expect has_no_seats(arranged) and has_no_failures(arranged)
  expect arranged.order.timbers.map(timber => timber.design)
    == plan.order.timbers.map(timber => timber.design)
}

test "one post is worth more than two laths" {
  var with_post = round_log(), with_laths = round_log()
  put(edit with_post, post, at(0, 0))
  for x in [-50, 50] {
    put(edit with_laths, Design { ..post, width: 20, thickness: 20 }, at(x, 0))
  }

  expect merit(with_post) > merit(with_laths)
}

test "a full log is laid out with nothing locked" {
  var plan = samples.full_order()
  for strategy in tries { expect locked_in(attempt(plan, strategy)) == [] }
}

test "neither search puts a timber in the eye of a pinwheel" {
  var plan = pinwheel()
  peg = put(edit plan, Design { ..post, width: 50, thickness: 50 }, at(900, 0))
  arranged = attempt(plan, tries[0])
  plan.order.place(peg.number, spot_for(plan, peg))
  for after in [arranged, plan] {
    expect is_perfect(after) and locked_in(after) == [[1, 2, 3, 4]]
  }
}

// Beam 1 fails while the peg is in it. With the peg gone, it would pass and close the pinwheel.
test "neither search locks timbers by moving another out of their way" {
  var plan = pinwheel()
  peg = put(edit plan, Design { ..post, width: 20, thickness: 20 }, at(-52, 102))
  expect locked_in(plan) == [] and spot_for(plan, peg) is none
  arranged = attempt(plan, tries[0])
  expect locked_in(arranged) == [] and is_perfect(arranged)
}

// A pinwheel whose timbers may be out or shifted on one end, with others dropped over it.
fn untidy(seed: Int) -> Plan {
  var rng = random.new(seed), plan = pinwheel()
  plan.log.butt.center = at(rng.between(-20, 20), rng.between(-20, 20))
  for timber in pinwheel().order.timbers {
    step = at(rng.between(-30, 30), rng.between(-30, 30))
    match rng.below(8) {
      0 => plan.order.place(timber.number, none)
      1 => plan.order.place(
        timber.number,
        timber.place.map(place => place.moved(:top, step, is_other_pinned: true)),
      )
      else => {}
    }
  }

  for _ in 0..8 {
    design = Design { ..post, width: rng.between(20, 200), thickness: rng.between(20, 80) }
    timber = put(edit plan, design, at(rng.between(-300, 300), rng.between(-300, 300)))
    if rng.below(4) > 0 { plan.order.place(timber.number, none) }
  }

  plan
}

test "no search changes which timbers are locked, or moves one that passes" (
  seed: u32,
  number: u8,
) {
  set_time_limit(120s)
  plan = untidy(seed)
  var results: List<Plan> = [attempt(plan, strategies.numbered(number))]
  for timber in tallies.tally(plan).missing {
    results.push(with_a_place_for(plan, timber) else continue)
  }

  for after in results {
    expect_passing_left_alone(plan, after)
    expect has_no_seats(after) and locked_in(after) == locked_in(plan)
  }
}

// Orders a timber, and finds it a place.
fn found_for(take plan: Plan, design: Design) -> Plan {
  number = plan.order.add(design)
  with_a_place_for(plan, Timber { number, design }) else panic("no place was found")
}

const block = Design { ..post, length: 500 }

test "a place is found in the smallest blank, and on a tie in the one with the lowest number" {
  var plan = samples.log_of(700, 700)
  put(edit plan, Design { ..samples.beam, length: 2000 }, at(0, 150))
  put(edit plan, Design { ..samples.wide_post, length: 2000 }, at(0, -150))
  expect rows_in(found_for(plan, block)) == [[1], [2, 3]]

  put(edit plan, Design { ..samples.wide_post, length: 2000 }, at(200, 0))
  plan.order.revise(plan.order.timbers[0].design, block, 1)
  plan.order.join(1, 3, false)
  expect rows_in(found_for(plan, block)) == [[3, 1, 4], [2]]
}

// A lying board has straight grain beside the center, and flat grain above it.
test "a blank with the right grain comes first, then new wood, and then any other blank" {
  slat = Design { ..board, width: 100, length: 500, grain: :wide_faces }
  var plan = samples.log_of(700, 700)
  put(edit plan, Design { ..board, width: 100, length: 2000 }, at(0, 150))
  expect rows_in(found_for(plan, slat)) == [[1], [2]]
  put(edit plan, Design { ..board, length: 2000 }, at(200, 0))
  expect rows_in(found_for(plan, slat)) == [[1], [2, 3]]

  var narrow = samples.log_of(170, 170)
  put(edit narrow, post, at(0, 0))
  expect rows_in(found_for(narrow, slat)) == [[1, 2]]
}

test "neither search puts a timber in a locked blank" {
  plan = samples.pinwheel_and_peg()
  found = with_a_place_for(plan, plan.order.timbers[4]) else panic("there's new wood")
  for after in [found, attempt(plan, tries[each(0, 1)])] {
    expect rows_in(after).last() == [5] and is_perfect(after) and locked_in(after) == [[1, 2, 3, 4]]
  }
}

// Beam 1 fails, so its blank isn't sawn. If the peg passed in it, that would close the pinwheel.
test "neither search locks timbers by putting one in a blank that had none that passed" {
  var plan = samples.pinwheel_and_peg()
  plan.order.revise(plan.order.timbers[4].design, Design { ..block, width: 94, thickness: 94 }, 1)
  plan.order.place(1, none)
  put(edit plan, Design { ..samples.beam, allowance: 0, length: 4001 }, at(-52, 102))
  expect joining.offers(plan, plan.order.timbers[4]).size == 4
  found = with_a_place_for(plan, plan.order.timbers[4]) else panic("there's room")
  expect rows_in(found).has([2, 5]) and locked_in(found) == []
}

// Timber 1 fails only because timber 3 widens the blank toward the center. Without 3 it would pass,
// and leave too little for timber 2.
test "neither search fails a timber by taking another out of its blank" {
  var plan = samples.log_of(700, 700)
  put(edit plan, Design { ..post, avoids_center: true }, at(70, 0))
  for design in [post, samples.wide_post] { join(edit plan, design, 1) }
  expect tallies.tally(plan).passed.map(timber => timber.number) == [2]
  expect with_a_place_for(plan, plan.order.timbers[2]) is none
  arranged = attempt(plan, tries[0])
  expect is_perfect(arranged) and arranged.order.timbers[1].place == plan.order.timbers[1].place
}

test "short timbers whose grain can't be had share a blank all the same" {
  var plan = round_log()
  for _ in 0..6 {
    _ = plan.order.add(Design { ..block, width: 240, thickness: 120, grain: :wide_faces })
  }

  expect rows_in(attempt(plan, tries[each(0, 1)])) == [[1, 2, 3, 4, 5, 6]]
}

// An untidy pinwheel, with short timbers on the order or joined to others, which may not suit them.
fn untidy_with_blocks(seed: Int) -> Plan {
  var rng = random.new(seed), plan = untidy(seed)
  for _ in 0..5 {
    design = Design {
      ..block,
      width: rng.between(20, 100),
      thickness: 50,
      length: rng.between(100, 1200),
    }

    join(edit plan, design, rng.between(1, 13), is_turned: rng.below(2) == 0)
  }

  plan
}

test "among shared blanks, no search moves, fails or locks a timber that passes" (
  seed: u32,
  number: u8,
) {
  set_time_limit(120s)
  plan = if seed % 2 == 0 { samples.jumble(seed) } else { untidy_with_blocks(seed) }
  (before, arranged) = (tallies.tally(plan), attempt(plan, strategies.numbered(number)))
  expect has_no_failures(arranged)
  var results: List<Plan> = [arranged]
  for timber in before.missing.reversed().first_items(3) {
    found = with_a_place_for(plan, timber) else continue
    expect tallies.tally(found).passed.any(now => now.number == timber.number)
    results.push(found)
  }

  for after in results { expect_passing_left_alone(plan, after) }
}
