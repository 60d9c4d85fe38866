// The promises would all hold of a page that passed nothing. So these compare its verdicts with a
// plain model, which also says when a timber has to pass.
import random
import ../rules/checks
import ../rules/faults { Fault }
import ../rules/samples { at, post, put, round_log }
import ../rules/strokes { oval_distance }
import ../rules/timbers { Design }
import ../rules/trunk

type Diameter = Int where 500 <= it <= 700
type Offset = Int where -25 <= it <= 25
type Lean = Int where -11 <= it <= 11
type Inches = Int where 1 <= it <= 8
type Small = Int where 1 <= it <= 12
type Spare = Int where 0 <= it <= 24

// Offsets and leans are in centimeters. A timber is shorter than the log by `spare` millimeters.
data Wanted {
  width: Inches,
  thickness: Inches,
  spare: Spare,
  allowance: Small,
  is_turned: Bool,
  avoids_center: Bool,
  avoids_sapwood: Bool,
  middle: (Offset, Offset),
  lean: (Lean, Lean),
}

// Half the sawn size, across and up.
fn Wanted.reach(self) -> (F64, F64) {
  (wide, thick) = (F64(12 * @width + @allowance), F64(12 * @thickness + @allowance))
  if @is_turned { (thick, wide) } else { (wide, thick) }
}

fn Wanted.squaring(self) -> Int {
  skew = 20.0 * (@reach().0 * F64(@lean.0.abs()) + @reach().1 * F64(@lean.1.abs()))
  (skew / 2000.0).ceil().to_int_clamped()
}

// `share` goes from 0 at the butt to 1 at the top.
fn Wanted.middle_at(self, share: F64) -> (F64, F64) {
  (10.0 * (F64(@middle.0) + F64(@lean.0) * share), 10.0 * (F64(@middle.1) + F64(@lean.1) * share))
}

fn Wanted.put_in(self, edit plan: Plan) -> Timber {
  design = Design {
    ..post,
    width: 24 * @width,
    thickness: 24 * @thickness,
    length: 2000 - @spare,
    allowance: @allowance,
    avoids_center: @avoids_center,
    avoids_sapwood: @avoids_sapwood,
  }

  butt = at(10 * @middle.0, 10 * @middle.1)
  top = butt.plus(at(10 * @lean.0, 10 * @lean.1))
  put(edit plan, design, butt, top: top, is_turned: @is_turned)
}

// The least that a corner is inside the line, at any of 21 crosscuts. The line is an oval on each
// end, `inset` within the bark, and runs straight between them in each direction from the ink
// cross.
fn Wanted.room(self, diameters: [Diameter; 4], inset: Int) -> F64 {
  sizes = diameters.map(diameter => diameter - 2 * inset)
  var least = 9999.0
  for station in 0..=20 {
    share = F64(station) / 20.0
    (x, y) = @middle_at(share)
    (across, up) = (x.abs() + @reach().0, y.abs() + @reach().1)
    degrees = up.atan2(across).to_degrees()
    (butt, top) =
      (oval_distance(sizes[0], sizes[1], degrees), oval_distance(sizes[2], sizes[3], degrees))
    least = min(least, butt + (top - butt) * share - across.hypot(up))
  }

  least
}

// The least that the center clears the blank by, at any of 401 crosscuts.
fn Wanted.clearance(self, centers: [Offset; 4]) -> F64 {
  var least = 9999.0
  for station in 0..=400 {
    share = F64(station) / 400.0
    (x, y) = @middle_at(share)
    across = F64(centers[0]) + F64(centers[2] - centers[0]) * share - x
    up = F64(centers[1]) + F64(centers[3] - centers[1]) * share - y
    least = min(least, max(across.abs() - @reach().0, up.abs() - @reach().1))
  }

  least
}

fn Wanted.has_cut_beside(self, other: Wanted, kerf: Int) -> Bool {
  steps = [0.0, 1.0].map(share => {
    (mine, theirs) = (@middle_at(share), other.middle_at(share))
    (theirs.0 - mine.0, theirs.1 - mine.1)
  })

  (across, up) =
    (@reach().0 + other.reach().0 + F64(kerf), @reach().1 + other.reach().1 + F64(kerf))
  [1.0, -1.0].any(sign => {
    steps.all(step => sign * step.0 >= across) or steps.all(step => sign * step.1 >= up)
  })
}

// A close call may go either way, since an outline's corners are rounded and its sides cut across
// the oval. Where the ends differ in shape, a facet also twists. The check treats it as the solid
// between its four corners, which stands off it by a quarter of that twist.
fn Wanted.is_out(self, diameters: [Diameter; 4], inset: Int, was_refused: Bool) -> Bool {
  sizes = diameters.map(diameter => diameter - 2 * inset)
  tapers = strokes.directions.map(degrees => {
    oval_distance(sizes[0], sizes[1], degrees) - oval_distance(sizes[2], sizes[3], degrees)
  })

  var twist = 0.0
  for spoke in 1..48 {
    twist = max(twist, (tapers[spoke] - tapers[spoke - 1]).abs())
  }

  room = @room(diameters, inset)
  room < -1.5 or (was_refused and room < 3.0 + twist / 4.0)
}

// The model's crosscuts find the center's clearance to 0.25 mm. The saw and the slant are exact.
test "timbers in an oval log get the faults that a model gives them, and no others" (
  diameters: [Diameter; 4],
  centers: [Offset; 4],
  kerf: Small,
  margin: Small,
  wanted: [Wanted; 3],
) {
  var plan = Plan { ..round_log(), kerf, center_margin: 5 * margin }
  plan.log.length = 2000
  plan.log.butt = trunk.oval_section(diameters[0], diameters[1], 40)
  plan.log.top = trunk.oval_section(diameters[2], diameters[3], 40)
  (plan.log.butt.center, plan.log.top.center) =
    (at(centers[0], centers[1]), at(centers[2], centers[3]))
  var placed = List<Timber>()
  for one in wanted { placed.push(one.put_in(edit plan)) }

  for index, one in wanted {
    found = checks.faults_of(plan, placed[index])
    var expected = List<Fault>()
    if one.squaring() > one.spare { expected.push(:cannot_be_squared(one.squaring(), one.spare)) }
    if one.is_out(diameters, 0, found.has(:bark)) {
      expected.push(:bark)
    } else if one.avoids_sapwood and one.is_out(diameters, 40, found.has(:sapwood)) {
      expected.push(:sapwood)
    }

    spare = one.clearance(centers) - F64(5 * margin)
    if one.avoids_center and (spare < -0.001 or (found.has(:center) and spare < 0.25)) {
      expected.push(:center)
    }

    if max(one.lean.0.abs(), one.lean.1.abs()) > 10 { expected.push(:too_steep(20)) }
    for other in 0..3 {
      if other != index and not one.has_cut_beside(wanted[other], kerf) {
        expected.push(:neighbor(other + 1))
      }
    }

    expect found == expected
    expect tallies.tally(plan).passed.has(placed[index]) == expected.is_empty()
  }
}

type Bump = Int where 0 <= it <= 200

// The post's corners are 169 mm from the ink cross at most, and no side comes nearer than 178 mm.
test "however jagged the bark, a timber that's inside its deepest dents passes" (
  butt: [Bump; 48],
  top: [Bump; 48],
  middles: [Lean; 4],
) {
  var plan = round_log()
  for spoke in 0..48 {
    (plan.log.butt.bark.radii[spoke], plan.log.top.bark.radii[spoke]) =
      (180 + butt[spoke], 180 + top[spoke])
  }

  timber = put(
    edit plan,
    post,
    at(6 * middles[0], 6 * middles[1]),
    top: at(6 * middles[2], 6 * middles[3]),
  )
  expect checks.faults_of(plan, timber) == []
}

test "the largest log and timber are judged rightly, even at the edge of the plan" {
  var plan = Plan { ..round_log(), kerf: 30, center_margin: 300 }
  plan.log = trunk.Trunk {
    length: 20_000,
    butt: trunk.oval_section(3000, 3000, 0),
    top: trunk.oval_section(3000, 3000, 0),
  }

  largest = Design { ..post, width: 2000, thickness: 1800, length: 20_000, allowance: 100 }
  timber = put(edit plan, largest, at(0, 0))
  expect passes(plan, timber)

  (plan.log.butt.center, plan.log.top.center) = (at(-3000, 3000), at(3000, -3000))
  plan.log.top.cracks = [Crack { from: at(-3000, -3000), to: at(3000, 3000), depth: 20_000 }]
  astray =
    put(edit plan, Design { ..largest, avoids_center: true }, at(3000, -3000), top: at(-3000, 3000))
  expect checks.faults_of(plan, astray)
    == [:cracked(0), :bark, :center, :stray_center, :too_steep(47), :neighbor(1)]
}

// The corner is 3 mm inside the bark at both ends, but it moves round toward where each is narrow.
test "a timber that fits two ovals may not fit between them" {
  var plan = round_log()
  (plan.log.butt, plan.log.top) =
    (trunk.oval_section(500, 612, 40), trunk.oval_section(581, 500, 40))
  timber = put(
    edit plan,
    Design { ..post, width: 168, thickness: 96, allowance: 1 },
    at(120, 120),
    top: at(160, 80),
  )
  expect checks.faults_of(plan, timber) == [:bark]
  expect [0, 4000].all(
    distance => tallies.tally(samples.slice_of(plan, distance)).missing.is_empty()
  )
}

data Drawn { plan: Plan, row: List<Timber>, cracked: (Int, Int) }

// Up to six timbers of any size in one blank, beside a neighbor. A crack may cross it on each end.
fn drawn_row(seed: Int) -> Drawn {
  var rng = random.new(seed), plan = Plan { ..samples.log_of(700, 640), kerf: 1 + rng.below(30) }
  butt = at(rng.between(-190, 190), rng.between(-190, 190))
  top = butt.plus(at(rng.between(-70, 70) * rng.below(4), rng.between(-70, 70) * rng.below(2)))
  for index in 0..2 + rng.below(5) {
    design = Design {
      ..post,
      width: rng.between(5, 160),
      thickness: rng.between(5, 160),
      length: rng.between(100, 2000),
      allowance: rng.below(8),
      avoids_center: rng.below(3) == 0,
      avoids_sapwood: rng.below(3) == 0,
    }

    if index == 0 {
      put(edit plan, design, butt, top: top)
    } else {
      samples.join(edit plan, design, 1, is_turned: rng.below(2) == 0)
    }
  }

  row = copy plan.order.timbers
  put(edit plan, Design { ..post, width: 30, thickness: 30 }, at(0, -250))
  cracked = (rng.below(2) * rng.below(2500), rng.below(2) * rng.below(2500))
  for (end, middle, depth) in [(End.butt, butt, cracked.0), (End.top, top, cracked.1)] {
    if depth == 0 { continue }
    plan.log.end(end).cracks = [Crack { from: middle, to: middle.plus(at(1, 1)), depth }]
  }

  Drawn { plan, row, cracked }
}

// The model judges the blank as one timber of its whole section, and then measures along it.
fn by_the_model(drawn: Drawn) -> (List<List<Fault>>, List<(Int, Int)?>) {
  (plan, line) = (drawn.plan, drawn.row[0].place else panic("it's placed"))
  var wide = 0, tall = 0
  for timber in drawn.row {
    (width, thickness) = (timber.design.sawn_width(), timber.design.sawn_thickness())
    is_turned = timber.place?.is_turned == true
    wide = max(wide, if is_turned { thickness } else { width })
    tall = max(tall, if is_turned { width } else { thickness })
  }

  drift = line.top.minus(line.butt)
  squaring = (wide * drift.x.abs() + tall * drift.y.abs() + 3999) / 4000
  var left = max(4000 - drawn.cracked.0 - drawn.cracked.1, 0)
  var faults = List<List<Fault>>(), lengths = List<Int?>()
  for timber in drawn.row {
    var alone = plan
    alone.log.butt.cracks.clear()
    alone.log.top.cracks.clear()
    for other in drawn.row { alone.order.place(other.number, none) }
    whole = Design { ..timber.design, width: wide, thickness: tall, length: 100, allowance: 0 }
    stand_in = put(edit alone, whole, line.butt, top: line.top)
    var found = checks.faults_of(alone, stand_in)
    saw = if lengths.any(length => length is not none) { plan.kerf } else { 0 }
    taken = timber.design.length + squaring
    if found.is_empty() and saw + taken > left { found.push(:lacks(saw + taken - left)) }
    if found.is_empty() { left -= saw + taken }
    lengths.push(if found.is_empty() { taken } else { none })
    faults.push(found)
  }

  // Wood is set aside at the chosen end, a millimeter at a time, until the trim is reached or none
  // is left.
  var aside = 0
  cracked = if plan.alignment == :from_top { drawn.cracked.1 } else { drawn.cracked.0 }
  while cracked + aside < plan.end_trim and aside < left { aside += 1 }
  before_row = match plan.alignment {
    :centered => left / 2
    :from_butt => aside
    :from_top => left - aside
  }

  var cuts = List<(Int, Int)?>(), mark = drawn.cracked.0 + before_row
  for length in lengths {
    cuts.push(length.map(taken => (mark, mark + taken)))
    if length is some(taken) { mark += taken + plan.kerf }
  }

  (faults, cuts)
}

test "timbers that share a blank get the faults and the crosscuts that a model gives" (
  seed: u32,
  end_trim: plans.EndTrim,
) {
  var drawn = drawn_row(seed)
  drawn.plan.alignment = each(plans.Alignment.all)
  drawn.plan.end_trim = end_trim
  (faults, cuts) = by_the_model(drawn)
  expect drawn.row.map(timber => checks.faults_of(drawn.plan, timber)) == faults
  expect samples.cuts_in(drawn.plan).first_items(cuts.size) == cuts
}

test "the drawn rows include every fault that a shared blank can have, and timbers that pass" {
  found = List.filled_by(200, seed => by_the_model(drawn_row(seed)).0).flat_map(row => row)
  expect found.count(faults => faults.is_empty()) > 100
  for fault in [Fault.bark, :center, :sapwood, :too_steep(20)] {
    expect found.any(faults => faults.has(fault))
  }

  expect found.any(faults => faults is [:lacks(_)])
    and found.any(faults => faults is [:neighbor(_)])
}
