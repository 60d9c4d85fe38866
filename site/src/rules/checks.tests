import ./geometry { Point }
import ./plans { Alignment }
import ./samples {
  arm, at, beam, board, cuts_in, join, post, put, round_log, short_board, three_arms,
}
import ./tallies
import ./timbers { Design, Placement }
import ./trunk { Crack }

fn faults_alone(take plan: Plan, design: Design, butt: Point, top: Point? = none) -> List<Fault> {
  timber = put(edit plan, design, butt, top: top)
  faults_of(plan, timber)
}

// At 53 mm above the level line, the bark of the top end is 244 mm out.
test "a timber has to fit the narrow end, with its allowance" {
  expect faults_alone(round_log(), post, at(190, 0)).is_empty()
  expect faults_alone(round_log(), post, at(193, 0)) == [:bark]
  expect faults_alone(round_log(), Design { ..post, allowance: 0 }, at(193, 0)).is_empty()
  expect faults_alone(round_log(), post, at(240, 0), top: at(190, 0)).is_empty()
  expect faults_alone(round_log(), post, at(245, 0), top: at(190, 0)) == [:bark]
  expect faults_alone(round_log(), post, at(900, 0)) == [:bark]
}

test "only a timber that's ordered in heartwood minds the sapwood" {
  heart_post = Design { ..post, avoids_sapwood: true }
  expect faults_alone(round_log(), heart_post, at(148, 0)).is_empty()
  expect faults_alone(round_log(), heart_post, at(152, 0)) == [:sapwood]
}

test "a timber that avoids the center keeps its margin from it" {
  clear_post = Design { ..post, avoids_center: true }
  expect faults_alone(round_log(), post, at(0, 0)).is_empty()
  expect faults_alone(round_log(), clear_post, at(68, 0)).is_empty()
  expect faults_alone(round_log(), clear_post, at(67, 0)) == [:center]
}

test "the center can pass through a board that's clear of it at both ends" {
  var plan = round_log()
  (plan.log.butt.center, plan.log.top.center) = (at(0, 40), at(0, -40))
  timber = put(edit plan, Design { ..board, avoids_center: true }, at(0, 0))
  expect faults_of(plan, timber) == [:center]
  expect passes(samples.slice_of(plan, 0), timber) and passes(samples.slice_of(plan, 4000), timber)
}

test "a center that's outside either end fails just the timbers that have to avoid it" {
  var plan = round_log()
  plan.log.end(each(End.butt, End.top)).center = at(0, 310)
  expect faults_alone(plan, Design { ..post, avoids_center: true }, at(100, 0)) == [:stray_center]
  expect faults_alone(plan, post, at(100, 0)).is_empty()
}

test "neighbors need a saw's width between their allowances, and both fail without it" {
  var plan = round_log()
  first = put(edit plan, post, at(0, 0))
  expect faults_alone(plan, post, at(110, 0)).is_empty()
  second = put(edit plan, post, at(110, 0), top: at(109, 0))
  expect faults_of(plan, first) == [:neighbor(2)] and faults_of(plan, second) == [:neighbor(1)]
}

test "a cracked end is cut off, if the timber can spare it" {
  var plan = round_log()
  plan.log.butt.cracks.push(Crack { from: at(0, -200), to: at(0, 200), depth: 600 })
  plan.log.top.cracks.push(Crack { from: at(-10, 0), to: at(10, 0), depth: 400 })
  expect faults_alone(plan, post, at(0, 0)).is_empty()
  expect faults_alone(plan, Design { ..post, length: 3001 }, at(0, 0)) == [:cracked(3000)]
  expect faults_alone(plan, board, at(0, 100)) == [:cracked(3400)]
  expect faults_alone(plan, board, at(110, 100)).is_empty()
}

test "a crack can enter a timber that it doesn't touch on the end" {
  var plan = round_log()
  plan.log.top.center = at(80, 0)
  long_post = Design { ..post, length: 4000 }
  plan.log.butt.cracks = [Crack { from: at(0, 0), to: at(0, 100), depth: 1000 }]
  expect faults_alone(plan, long_post, at(83, 0)).is_empty()
  plan.log.butt.cracks[0].depth = 2000
  expect faults_alone(plan, long_post, at(83, 0)) == [:cracked(2000)]
}

test "a timber can't be longer than the log, or lie steeply across it" {
  expect faults_alone(round_log(), Design { ..post, length: 4001 }, at(0, 0)) == [:too_long]
  expect faults_alone(round_log(), post, at(0, -100), top: at(0, 100)).is_empty()
  expect faults_alone(round_log(), post, at(0, -100), top: at(0, 101)) == [:too_steep(20)]
  expect faults_alone(round_log(), post, at(100, 0), top: at(-100, 0)).is_empty()
  expect faults_alone(round_log(), post, at(100, 0), top: at(-101, 0)) == [:too_steep(20)]
}

// Square to its edges, it would be 799.0 mm wide at 1 in 20, and it's 799.53 mm at 1 in 29.
test "an 800 mm slab can't slant so far that it comes out a millimeter narrow" {
  var plan = round_log()
  (plan.log.butt, plan.log.top) =
    (trunk.oval_section(1400, 1400, 40), trunk.oval_section(1300, 1300, 40))
  slab = Design { ..short_board, width: 800, allowance: 0 }
  expect faults_alone(plan, slab, at(0, 0), top: at(each(200, 138, -138), 0)) == [:too_steep(29)]
  expect faults_alone(plan, slab, at(0, 0), top: at(137, 200)).is_empty()

  on_edge = Design { ..slab, width: 30, thickness: 800 }
  expect faults_alone(plan, on_edge, at(0, 0), top: at(0, 138)) == [:too_steep(29)]
  expect faults_alone(plan, on_edge, at(0, 0), top: at(200, 137)).is_empty()
}

// Its blank is 400 mm wide and slants by 1 in 20, so each crosscut is 20 mm out of square.
test "a slanting board passes only if it can spare the wood to square its ends" {
  var plan = samples.log_of(900, 900)
  length = each(3980, 3981, 4000)
  design = Design { ..board, width: 394, thickness: 40, length }
  timber = put(edit plan, design, at(0, 0), top: at(200, 0))
  expect passes(plan, timber) == (length == 3980)
}

type Offset = Int where -220 <= it <= 220
type Dent = Int where 0 <= it <= 80

// The model knows nothing of walls. It slices the log, and tries points all round the blank.
test "a timber that passes is in wood at every crosscut of a dented log" (
  middle: (Offset, Offset),
  dents: List<Dent>,
  lean: (Dent, Dent),
) {
  var plan = round_log()
  for index, dent in dents.first_items(48) {
    plan.log.butt.bark.radii[index * 7 % 48] = 300 - dent
    plan.log.top.bark.radii[index * 11 % 48] = 250 - dent
  }

  butt = at(middle.0, middle.1)
  timber = put(edit plan, short_board, butt, top: butt.plus(at(lean.0 - 40, lean.1 - 40)))
  if not passes(plan, timber) { return }

  for distance in 0..=4000 by 500 {
    slice = samples.slice_of(plan, distance)
    bark = slice.log.top.bark.corners()

    // A slice is rounded to whole millimeters, so this looks just inside the blank.
    edges = (slice.order.timbers[0].rough_sawn() else panic("it's placed")).grown_by(-2).on(:top)
    for x in edges.left..=edges.right by 2 {
      expect geometry.encloses(bark, at(x, edges.lower))
        and geometry.encloses(bark, at(x, edges.upper))
    }
  }
}

fn crosscuts(take plan: Plan, design: Design, top: Point) -> (Int, Int) {
  timber = put(edit plan, design, at(0, 0), top: top)
  expect passes(plan, timber)
  samples.cuts_in(plan)[0] else panic("it passes")
}

// 206 × 200 / 4,000 is 10.3, and 106 × 100 / 4,000 is 2.65 more.
test "the crosscuts leave the squaring wood, whichever way a timber slants" {
  (plan, way) = (samples.log_of(800, 800), each(1, -1))
  expect crosscuts(plan, beam, at(0, 0)) == (500, 3500)
  expect crosscuts(plan, beam, at(200 * way, 0)) == (494, 494 + 3011)
  expect crosscuts(plan, beam, at(200 * way, each(100, -100))) == (493, 493 + 3013)
}

test "squaring wood has to be clear of cracks too" {
  var plan = samples.log_of(800, 800)
  plan.log.butt.cracks = [Crack { from: at(0, 0), to: at(0, 90), depth: 989 }]
  expect crosscuts(plan, beam, at(200, 0)) == (989, 4000)
  plan.log.butt.cracks[0].depth = 990
  expect faults_alone(plan, beam, at(0, 0), top: at(200, 0)) == [:cannot_be_squared(11, 10)]
  plan.log.butt.cracks[0].depth = 1001
  expect faults_alone(plan, beam, at(0, 0), top: at(200, 0)) == [:cracked(2999)]
}

fn all_faults(plan: Plan) -> List<List<Fault>> {
  plan.order.timbers.map(timber => faults_of(plan, timber))
}

test "timbers that share a blank are cut a saw's width apart, in the middle of it" {
  expect all_faults(three_arms()) == [[], [], []]
  expect cuts_in(three_arms()) == [(196, 1396), (1400, 2600), (2604, 3804)]
}

// 126 × 100 + 106 × 40 over 4,000 is 4.21.
test "each takes the whole blank's squaring wood, wherever it is in the row" {
  var plan = three_arms()
  plan.order.move_blank(2, Placement { butt: at(150, 0), top: at(250, 40) })
  expect cuts_in(plan) == [(188, 1393), (1397, 2602), (2606, 3811)]
  plan.order.trade(3, :butt)
  expect cuts_in(plan) == [(188, 1393), (2606, 3811), (1397, 2602)]
}

test "one that doesn't fit the sound length lacks some, and leaves its room to the next" {
  var plan = three_arms()
  plan.log.butt.cracks = [Crack { from: at(100, 0), to: at(200, 0), depth: 392 }]
  expect cuts_in(plan) == [(392, 1592), (1596, 2796), (2800, 4000)]
  plan.log.butt.cracks[0].depth = 393
  expect all_faults(plan) == [[], [], [:lacks(1)]]
  expect cuts_in(plan) == [(994, 2194), (2198, 3398), none]
  join(edit plan, Design { ..arm, length: 1199 }, 1)
  expect cuts_in(plan) == [(393, 1593), (1597, 2797), none, (2801, 4000)]
}

test "the center fails only the timber that must avoid it, and the bark fails them all" {
  var plan = samples.log_of(700, 700)
  put(edit plan, arm, at(78, 0))
  join(edit plan, Design { ..arm, avoids_center: true }, 1)
  join(edit plan, arm, 1)
  expect all_faults(plan) == [[], [], []]
  plan.order.move_blank(1, Placement { butt: at(77, 0), top: at(77, 0) })
  expect all_faults(plan) == [[], [:center], []]
  expect cuts_in(plan) == [(798, 1998), none, (2002, 3202)]
  plan.order.move_blank(1, Placement { butt: at(300, 0), top: at(300, 0) })
  expect all_faults(plan) == [[:bark], [:bark], [:bark]]
}

test "a small timber is judged by the whole blank that it's in" {
  var plan = samples.log_of(700, 700)
  put(edit plan, arm, at(250, 0))
  join(edit plan, Design { ..arm, width: 20, thickness: 20, avoids_sapwood: true }, 1)
  expect all_faults(plan) == [[], [:sapwood]]
  put(edit plan, post, at(131, 0))
  expect all_faults(plan) == [[:neighbor(3)], [:sapwood, :neighbor(3)], [:neighbor(1)]]
}

test "where crosscuts start changes no fault, blank or yield" (seed: u32, end_trim: plans.EndTrim) {
  centered = samples.jumble(seed)
  plan = Plan { ..centered, alignment: each(Alignment.from_butt, Alignment.from_top), end_trim }
  (before, after) = (tallies.tally(centered), tallies.tally(plan))
  expect all_faults(plan) == all_faults(centered)
  expect after.inked().map(judged => judged.row) == before.inked().map(judged => judged.row)
  expect after.volumes(plan.log) == before.volumes(plan.log)
}
