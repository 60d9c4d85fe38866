import ./example
import ./samples { at, board, post, put, round_log }
import ./timbers { Design }

test "the rest of the example fits, with the grain that it wants" {
  expect is_perfect(attempt(example.cypress(), 0))
}

test "of two timbers in one place, the first stays and the second moves" {
  var plan = round_log()
  first = put(edit plan, post, at(0, 0))
  put(edit plan, post, at(0, 0))
  arranged = attempt(plan, 0)
  expect arranged.order.timbers[0] == first and is_perfect(arranged)
}

test "a timber that fits nowhere is left out" {
  var plan = round_log()
  huge = put(edit plan, Design { ..post, width: 360, thickness: 360 }, at(0, 0))
  expect spot_for(plan, huge) is none
  expect attempt(plan, 0).order.timbers[0].place is none
}

test "a timber that's longer than the log stays on the order, unplaced" {
  var plan = round_log()
  number = plan.order.add(Design { ..post, length: 4001 })
  expect attempt(plan, 0).order.timbers
    == [Timber { number, design: Design { ..post, length: 4001 } }]
}

test "a timber goes straight down the log if the grain is too steep to follow" {
  var plan = round_log()
  (plan.log.butt.center, plan.log.top.center) = (at(120, 0), at(-120, 0))
  timber = put(edit plan, board, at(900, 0))
  expect spot_for(plan, timber) is some(spot) and spot.butt == spot.top
}

type Inches = Int where 2 <= it <= 8
type Step = Int where -5 <= it <= 5
data Wanted { width: Inches, thickness: Inches, avoids_center: Bool, spot: (Step, Step)? }

test "arranging leaves alone what passed, and all that it places passes" (
  wanted: [Wanted; 4],
  number: u8,
) {
  set_time_limit(120s)
  var plan = round_log()
  for each_one in wanted {
    design = Design {
      ..post,
      width: 25 * each_one.width,
      thickness: 25 * each_one.thickness,
      avoids_center: each_one.avoids_center,
    }

    if each_one.spot is some((x, y)) {
      put(edit plan, design, at(40 * x, 40 * y))
    } else {
      _ = plan.order.add(design)
    }
  }

  arranged = attempt(plan, number)
  after = tallies.tally(arranged)
  expect tallies.tally(plan).passed.all(timber => after.passed.has(timber))
  expect after.missing.all(timber => timber.place is none)
  expect arranged.order.timbers.map(timber => timber.design)
    == plan.order.timbers.map(timber => timber.design)
}

test "one post is worth more than two laths" {
  var with_post = round_log(), with_laths = round_log()
  put(edit with_post, post, at(0, 0))
  for x in [-50, 50] {
    put(edit with_laths, Design { ..post, width: 20, thickness: 20 }, at(x, 0))
  }

  expect merit(with_post) > merit(with_laths)
}
