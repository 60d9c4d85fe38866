// Plans for the tests, with round numbers that can be checked by hand.
import random
import ./geometry { Point }
import ./orders { Order }
import ./plans { Plan }
import ./rows
import ./tallies
import ./timbers { Design, Placement, Timber }
import ./trunk { Crack, Trunk }

pub fn at(x: Int, y: Int) -> Point { Point { x, y } }

// It's sawn 106 mm square.
pub const post = Design { name: "Post", width: 100, thickness: 100, length: 3000, allowance: 3 }

// It's sawn 126 mm square.
pub const wide_post = Design { ..post, width: 120, thickness: 120 }

// It's sawn 206 by 106 mm.
pub const beam = Design { name: "Beam", width: 200, thickness: 100, length: 3000, allowance: 3 }

// It's sawn 206 by 36 mm.
pub const board = Design { name: "Board", width: 200, thickness: 30, length: 4000, allowance: 3 }

// It's short enough to slant in a 4 m log, and still be squared.
pub const short_board = Design { ..board, length: 3900 }

// It's sawn 126 by 106 mm, and three go end to end in 4 m.
pub const arm = Design { name: "Arm", width: 120, thickness: 100, length: 1200, allowance: 3 }

// It fits a beam's blank only if it's turned.
pub const strut = Design { name: "Strut", width: 80, thickness: 150, length: 1000, allowance: 3 }

// A round log with these diameters, which is 4 m long and has 40 mm of sapwood. The saw is 4 mm
// wide, and the center is given 15 mm.
pub fn log_of(butt: Int, top: Int) -> Plan {
  log = Trunk {
    length: 4000,
    butt: trunk.oval_section(butt, butt, 40),
    top: trunk.oval_section(top, top, 40),
  }

  Plan { log, order: Order() }
}

pub fn round_log() -> Plan { log_of(600, 500) }

pub fn wide_log() -> Plan { log_of(800, 760) }

// Orders a timber and places it. It's at the same point on both ends, unless `top` is given.
pub fn put(
  edit plan: Plan,
  design: Design,
  butt: Point,
  top: Point? = none,
  is_turned: Bool = false,
) -> ignorable Timber {
  number = plan.order.add(design)
  place = Placement { butt, top: top else butt, is_turned }
  plan.order.place(number, place)
  Timber { number, design, place }
}

// Orders a timber, and puts it last in the blank of another.
pub fn join(edit plan: Plan, design: Design, host: Int, is_turned: Bool = false) {
  number = plan.order.add(design)
  plan.order.join(number, host, is_turned)
}

// In a log of 700 mm, arms 1, 2 and 3 share a blank.
pub fn three_arms() -> Plan {
  var plan = log_of(700, 700)
  put(edit plan, arm, at(150, 0))
  for _ in 0..2 { join(edit plan, arm, 1) }
  plan
}

// In a log of 700 mm, arms 1 to 5 share a blank. Each is 700 mm long.
pub fn five_short_arms(middle: Point) -> Plan {
  var plan = log_of(700, 700)
  short_arm = Design { ..arm, length: 700 }
  put(edit plan, short_arm, middle)
  for _ in 0..4 { join(edit plan, short_arm, 1) }
  plan
}

// In a log of 700 mm, a post that's 120 mm square.
pub fn one_post() -> Plan {
  var plan = log_of(700, 700)
  put(edit plan, wide_post, at(150, 0))
  plan
}

// In a log of 700 mm, strut 2 lies turned in the blank of beam 1, which is 2 m long.
pub fn beam_and_strut() -> Plan {
  var plan = log_of(700, 700)
  put(edit plan, Design { ..beam, length: 2000 }, at(0, 150))
  join(edit plan, strut, 1, is_turned: true)
  plan
}

// A rafter of 3,600 mm, in a log that's 700 mm across and 6 m long.
pub fn one_rafter() -> Plan {
  var plan = log_of(700, 700)
  plan.log.length = 6000
  put(edit plan, Design { name: "Rafter", width: 60, thickness: 50, length: 3600 }, at(150, 0))
  plan
}

// In a log of 700 mm, beams 1 to 4 lie round the center a saw's width apart, each across the end of
// the next.
pub fn bare_pinwheel() -> Plan {
  var plan = log_of(700, 700)
  for index, middle in [at(-52, 102), at(102, 52), at(52, -102), at(-102, -52)] {
    put(edit plan, Design { ..beam, allowance: 0 }, middle, is_turned: index % 2 == 1)
  }

  plan
}

// The four beams, with board 5 above them.
pub fn pinwheel() -> Plan {
  var plan = bare_pinwheel()
  put(edit plan, Design { ..board, width: 100, length: 3000, allowance: 0 }, at(0, 220))
  plan
}

// The four beams, with peg 5 on the order.
pub fn pinwheel_and_peg() -> Plan {
  var plan = bare_pinwheel()
  _ = plan.order.add(Design { ..post, name: "Peg", width: 50, thickness: 50, length: 500 })
  plan
}

// Twelve timbers that are placed or joined at random, so that many fail, in a log with a crack.
pub fn jumble(seed: Int) -> Plan {
  var rng = random.new(seed), plan = log_of(700, 660)
  plan.log.butt.cracks = [Crack { from: at(0, 0), to: at(200, 90), depth: 1 + rng.below(2000) }]
  for _ in 0..12 {
    design = Design {
      ..post,
      width: 30 * rng.between(1, 5),
      thickness: 30 * rng.between(1, 5),
      length: rng.between(100, 2400),
      avoids_center: rng.below(2) == 0,
      avoids_sapwood: rng.below(3) == 0,
      grain: if rng.below(4) == 0 { :wide_faces } else { :any_grain },
    }

    placed = plan.order.timbers.filter(timber => timber.place is not none)
    middle = at(rng.between(-220, 220), rng.between(-220, 220))
    match rng.below(6) {
      0 => _ = plan.order.add(design)
      1..=3 if not placed.is_empty() => {
        join(edit plan, design, placed[rng.below(placed.size)].number, is_turned: rng.below(2) == 0)
      }
      else => put(edit plan, design, middle, top: middle.plus(at(20 * rng.below(2), 0)))
    }
  }

  plan
}

// The plan of a thin disk that's cut from the log at this distance, whose two ends are alike.
pub fn slice_of(plan: Plan, distance: Int) -> Plan {
  (section, length) = (plan.log.section_at(distance), plan.log.length)
  var order = plan.order
  for row in rows.rows_in(plan.order) {
    timber = row.timbers[0]
    place = timber.place else continue
    middle = place.butt.toward(place.top, distance, length)
    order.move_blank(timber.number, timbers.placement(middle, middle, place.is_turned))
  }

  Plan { ..plan, log: Trunk { length, butt: section, top: section }, order }
}

// The numbers in each blank, from the butt.
pub fn rows_in(plan: Plan) -> List<List<Int>> { rows.rows_in(plan.order).map(row => row.numbers()) }

// Each timber's crosscuts, in the order of their numbers.
pub fn cuts_in(plan: Plan) -> List<(Int, Int)?> {
  verdicts = tallies.tally(plan).blanks.flat_map(judged => judged.verdicts)
  plan.order.timbers.map(timber => {
    cut = try verdicts.first_where(verdict => verdict.timber == timber)?.cut
    (cut.from, cut.to)
  })
}

pub fn locked_in(plan: Plan) -> List<List<Int>> { tallies.tally(plan).locked_groups(plan.kerf) }

const bearing_block = Design {
  name: "Block",
  width: 180,
  thickness: 180,
  length: 300,
  allowance: 4,
}

const hall_post = Design { ..wide_post, length: 3300 }
const hall_board = Design { name: "Board", width: 180, thickness: 24, length: 3800, allowance: 2 }
const hall_rafter = Design { name: "Rafter", width: 60, thickness: 50, length: 3600, allowance: 2 }

fn without_center(design: Design) -> Design { Design { ..design, avoids_center: true } }

fn without_center_or_sapwood(design: Design) -> Design {
  Design { ..design, avoids_center: true, avoids_sapwood: true }
}

fn with_order(take plan: Plan, batches: [(Int, Design)]) -> Plan {
  for (quantity, design) in batches {
    for _ in 0..quantity { _ = plan.order.add(design) }
  }

  plan
}

// Thirty-six short timbers, which six blanks would hold.
pub fn bracket_order() -> Plan {
  with_order(log_of(720, 640), [
    (24, without_center_or_sapwood(bearing_block)),
    (12, without_center_or_sapwood(arm)),
  ])
}

// Fifty-two long and short timbers for a 6 m log, which twenty blanks would hold.
pub fn hall_order() -> Plan {
  var plan = log_of(800, 660)
  plan.log.length = 6000
  with_order(plan, [
    (4, without_center_or_sapwood(hall_post)),
    (20, without_center_or_sapwood(Design { ..hall_board, length: 1900 })),
    (12, without_center_or_sapwood(bearing_block)),
    (8, without_center_or_sapwood(arm)),
    (8, without_center(hall_rafter)),
  ])
}

// Forty timbers that nearly fill a log, with none placed.
pub fn full_order() -> Plan {
  with_order(log_of(760, 660), [
    (4, without_center(hall_post)),
    (12, without_center(hall_board)),
    (24, without_center(hall_rafter)),
  ])
}
