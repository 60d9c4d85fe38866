import ../drawing/frames { Frame }
import ./blank { End }
import ./cracks
import ./findings
import ./outline { Outline }
import ./plans { Plan }
import ./samples { at, put, wide_log, wide_post }
import ./strokes {
  Stroke, along_oval, by_way_of, point_toward, notch, directions, distance_kept, expect_distances,
  oval_distance,
}
import ./timbers

// The stroke goes through the drawing's frame, as it does on the page.
fn draw(edit plan: Plan, pen: Pen, end: End, stroke: Stroke) {
  frame = Frame { end, extent: 512 }
  path = stroke.map(((right, up)) => frame.position_at(0.5 + right / 1024.0, 0.5 - up / 1024.0))
  pen.draw(edit plan.log.end(end), path, plan.log.length)
}

test "an oval is kept as it was drawn, either way round" {
  var plan = wide_log()
  draw(edit plan, :bark, :top, along_oval(700, 500, 0.0, each(360.0, -360.0)))
  expect_distances(plan.log.top.bark, :top, [
    (7.5, 347.0), (172.5, 347.0), (30.0, 314.0), (150.0, 314.0), (45.0, 288.0), (135.0, 288.0),
  ])
}

// The left post's sawn corner is 5 mm outside the oval, and the right one's is 4 mm inside it.
test "the posts that pass are those inside the line that was drawn, either way round" {
  var plan = wide_log()
  draw(edit plan, :bark, :top, along_oval(700, 500, 0.0, each(360.0, -360.0)))
  left = put(edit plan, wide_post, at(-221, 90))
  right = put(edit plan, wide_post, at(208, 90))
  expect findings.sentences(plan, left) == ["Runs out of the log at the top end."]
  expect findings.sentences(plan, right) == []
}

test "the butt's bark follows a circle that's off the ink cross" {
  var plan = wide_log()
  circle = along_oval(600, 600, 0.0, 360.0).map(((right, up)) => (right + 60.0, up))
  draw(edit plan, :bark, :butt, circle)
  expect_distances(plan.log.butt.bark, :butt, [
    (0.0, 360.0), (180.0, 240.0), (90.0, 294.0), (270.0, 294.0),
  ])
}

test "the sapwood line follows the pen, and leaves the bark alone" {
  var plan = wide_log()
  draw(edit plan, :sapwood, :top, along_oval(620, 420, 0.0, 360.0))
  expect_distances(plan.log.top.sap_line, :top, [(30.0, 272.0), (150.0, 272.0)])
  expect plan.log.top.bark == wide_log().log.top.bark
}

// The post reaches 350 mm from the plumb line, so 30 mm of the notch is in it.
test "a post with a traced notch in it fails, until the notch is drawn over" {
  var plan = samples.log_of(760, 760)
  timber = put(edit plan, timbers.Design { ..samples.post, allowance: 0 }, at(300, 25))
  notched = by_way_of([(0.0, 380.0)] + notch + [(360.0, 380.0)])
  draw(edit plan, :bark, :top, each(notched, notched.reversed()))
  expect findings.sentences(plan, timber) == ["Runs out of the log at the top end."]
  expect plan.log.top.bark.radii[..2].all(radius => radius >= 317)
  expect plan.log.top.bark.radii[2..].all(radius => radius == 380)

  draw(edit plan, :bark, :top, along_oval(760, 760, 0.0, 360.0))
  expect findings.sentences(plan, timber) == []
}

type LinePen = Pen where it is :bark | :sapwood
type Degrees = Int where 0 <= it < 360

fn line_of(plan: Plan, pen: LinePen, end: End) -> Outline {
  if pen == :bark { plan.log.end(end).bark } else { plan.log.end(end).sap_line }
}

// A straight part of a scribble. Its heading is in radians, and its pen points are up to 5 mm
// apart.
data Leg { heading: u8, steps: u8, pace: u8 }
data Scribble { angle: Degrees, distance: outline.Radius, legs: List<Leg> }

fn Scribble.stroke(self) -> Stroke {
  angle = F64(@angle).to_radians()
  var right = F64(@distance) * angle.cos(), up = F64(@distance) * angle.sin()
  var points: Stroke = [(right, up)]
  for leg in @legs {
    (heading, stride) = (F64(leg.heading), 5.0 - F64(leg.pace) / 52.0)
    for _ in 0..=Int(leg.steps) {
      right += stride * heading.cos()
      up += stride * heading.sin()
      points.push((right, up))
    }
  }

  points
}

const hair = 0.000_000_01

// The model: how far out the pen last met a direction, going straight from each point to the next.
fn last_crossing(stroke: Stroke, degrees: F64, beyond: F64 = hair) -> F64? {
  (cos, sin) = (degrees.to_radians().cos(), degrees.to_radians().sin())
  turned =
    stroke.map(((right, up)) => (right * cos + up * sin, (up * cos - right * sin).round_to(10)))
  for index in reverse 1..turned.size {
    ((out, aside), (next_out, next_aside)) = (turned[index - 1], turned[index])
    if aside * next_aside > 0.0 { continue }
    share = if next_aside == 0.0 { 1.0 } else { aside / (aside - next_aside) }
    distance = out + (next_out - out) * share
    if distance > beyond { return distance }
  }

  none
}

fn is_nearest_direction(degrees: F64, point: (F64, F64)) -> Bool {
  ((point.1.atan2(point.0).to_degrees() - degrees + 180.0).floor_mod(360.0) - 180.0).abs() < 3.751
}

// How far out a side is at an angle, if it runs straight from one direction to the next.
fn side_distance(first: F64, distances: (F64, F64), degrees: F64) -> F64 {
  (a, b) =
    (point_toward(first - degrees, distances.0), point_toward(first + 7.5 - degrees, distances.1))
  a.0 + (b.0 - a.0) * a.1 / (a.1 - b.1)
}

fn degrees_of(point: (F64, F64)) -> F64 { point.1.atan2(point.0).to_degrees().floor_mod(360.0) }

// How far the pen went inside the straight line between its last crossings of two directions,
// since it last set out from one of them for the other.
fn notch_depth(stroke: Stroke, first: F64) -> F64 {
  pins = [first, first + 7.5].filter_map(degrees => last_crossing(stroke, degrees, beyond: -hair))
  [near, far] = pins.map(distance => distance.clamp(10.0, 1500.0)) else return 0.0
  var deepest = 0.0, met = Set<Int>()
  for index in reverse 0..stroke.size {
    move = stroke[index..min(index + 2, stroke.size)].list()
    for side, pin in [near, far] {
      crossing = last_crossing(move, first + 7.5 * F64(side)) else continue
      deepest = max(deepest, pin - crossing)
      _ = met.add(side)
    }

    if met.size == 2 { break }
    (degrees, distance) = (degrees_of(stroke[index]), stroke[index].0.hypot(stroke[index].1))
    if (degrees - first + hair).floor_mod(360.0) <= 7.5 + 2.0 * hair {
      deepest = max(deepest, side_distance(first, (near, far), degrees) - distance)
    } else {
      met = Set()
    }
  }

  deepest
}

// A point is within 2 mm of the pen, unless it has come in for a notch of over 3 mm beside it.
fn expect_near_the_pen(line: Outline, end: End, stroke: Stroke, degrees: F64, pen: F64) {
  moved_in = pen.clamp(10.0, 1500.0) - distance_kept(line, end, degrees)
  expect moved_in >= -2.0
  if moved_in <= 2.0 { return }
  depth = max(notch_depth(stroke, degrees - 7.5), notch_depth(stroke, degrees))
  expect depth > 3.0 and moved_in <= depth + 3.0
}

test "any slow stroke is kept where it last crossed each direction, less any notch" (
  pen: LinePen,
  end: End,
  scribble: Scribble,
) {
  set_time_limit(120s)
  var plan = wide_log()
  stroke = scribble.stroke()
  draw(edit plan, pen, end, stroke)
  (before, after) = (line_of(wide_log(), pen, end), line_of(plan, pen, end))
  for degrees in directions {
    // A pen that goes dead through the ink cross may be taken to pass on either side of it.
    if last_crossing(stroke, degrees, beyond: -hair) is some(met)
        and met <= hair
        and distance_kept(after, end, degrees) == 10.0 {
      continue
    }

    if last_crossing(stroke, degrees) is some(distance) {
      expect_near_the_pen(after, end, stroke, degrees, distance)
    } else if not [stroke[0], stroke[stroke.size - 1]].any(
      tip => is_nearest_direction(degrees, tip)
    ) {
      expect distance_kept(after, end, degrees) == distance_kept(before, end, degrees)
    }
  }
}

// This looks along 15 lines from the ink cross to each side, and toward its deepest pen points.
fn expect_no_notch_lost(line: Outline, end: End, stroke: Stroke) {
  var by_depth = stroke
  by_depth.sort_with((a, b) => a.0.hypot(a.1) < b.0.hypot(b.1))
  bearings = by_depth.map(degrees_of)
  for first in directions {
    kept = (distance_kept(line, end, first), distance_kept(line, end, first + 7.5))
    if [first, first + 7.5].any(degrees => last_crossing(stroke, degrees) is none) { continue }

    // Beside a point at the least distance the wood is 1.3 mm wide, so the pen is never far in it.
    if min(kept.0, kept.1) == 10.0 { continue }
    deepest = bearings.filter(degrees => first < degrees < first + 7.5)
    for degrees in List.filled_by(15, step => first + 0.25 + 0.5 * F64(step))
        + deepest.first_items(10) {
      pen = last_crossing(stroke, degrees) else continue
      expect side_distance(first, kept, degrees) <= pen + 3.0
    }
  }
}

test "no side lies more than 3 mm outside any slow stroke's last pass" (
  pen: LinePen,
  end: End,
  scribble: Scribble,
) {
  set_time_limit(120s)
  var plan = wide_log()
  draw(edit plan, pen, end, scribble.stroke())
  expect_no_notch_lost(line_of(plan, pen, end), end, scribble.stroke())
}

// A turn is in tenths of a degree, and may go back a little.
type Turn = Int where -20 <= it <= 60
type Dent = Int where 0 <= it <= 90
type Jags = List<(Turn, Dent)> where it.size <= 12

// A loop that's jagged where it begins, and again as it comes round and runs on past there.
data RoughLoop { from: Degrees, is_clockwise: Bool, first: Jags, last: Jags }

fn RoughLoop.stroke(self) -> Stroke {
  way = if @is_clockwise { -1.0 } else { 1.0 }
  var corners = List<(F64, F64)>()
  for (start, jags) in [(0, @first), (3550, @last)] {
    var tenths = start
    for (turn, dent) in [(0, 0)] + jags {
      tenths += turn
      corners.push((F64(@from) + way * F64(tenths) / 10.0, F64(380 - dent)))
    }
  }

  by_way_of(corners)
}

test "a rough loop keeps its notches, wherever it begins and ends" (
  pen: LinePen,
  end: End,
  rough: RoughLoop,
) {
  var plan = wide_log()
  stroke = rough.stroke()
  draw(edit plan, pen, end, stroke)
  line = line_of(plan, pen, end)
  expect_no_notch_lost(line, end, stroke)
  for degrees in directions {
    expect_near_the_pen(line, end, stroke, degrees, last_crossing(stroke, degrees) else continue)
  }
}

// The distances at 0° and 7.5°, after one stroke on a 760 mm end. No other may have changed.
fn first_side_after(corners: [(F64, F64)]) -> List<Int> {
  var plan = wide_log()
  draw(edit plan, :bark, :top, by_way_of(corners))
  radii = plan.log.top.bark.radii
  expect radii[2..].all(radius => radius == 380)
  [radii[0], radii[1]]
}

test "a stroke that comes round again removes its notch only by drawing over it" {
  begun = [(-20.0, 380.0)] + notch
  expect first_side_after(begun + [(each(20.0, 360.5, 363.0), 380.0)]) == [322, 322]
  expect first_side_after(begun + [(each(367.0, 380.0), 380.0)]) == [380, 380]
  expect first_side_after(begun + [(20.0, 380.0), (5.0, 380.0)]) == [322, 322]
  expect first_side_after(begun + [(20.0, 380.0), (-20.0, 380.0)]) == [380, 380]
}

test "a loop that begins and ends in a notch keeps it" {
  corners = [(3.75, 320.0), (6.5, 380.0), (361.0, 380.0), (363.0, 336.0)].list()
  expect first_side_after(each(corners, corners.reversed())) == [322, 322]
}

test "an undercut notch is kept, either way round" {
  corners = [(-20.0, 380.0), (6.0, 380.0), (3.75, 320.0), (7.0, 380.0), (20.0, 380.0)].list()
  expect first_side_after(each(corners, corners.reversed())) == [322, 322]
}

test "a bump, or a hand that shakes by 2 mm, moves no point" {
  corners = [(-20.0, 380.0), (1.0, 380.0), (3.75, each(440.0, 378.0)), (6.5, 380.0), (20.0, 380.0)]
  expect first_side_after(corners) == [380, 380]
}

test "a stroke that begins right on a direction has met it, wherever it ends" {
  var plan = wide_log()
  legs: List<Leg> = [
    Leg { heading: 238, steps: 43, pace: 149 },
    Leg { heading: 235, steps: 46, pace: 5 },
  ]
  draw(edit plan, :bark, :top, Scribble { angle: 330, distance: 140, legs }.stroke())
  expect_distances(plan.log.top.bark, :top, [(330.0, 140.0)])
}

test "a stroke through the ink cross crosses the directions on one side of it" {
  var plan = wide_log()
  draw(edit plan, :bark, :top, strokes.along_level(0.0, -22, 23))
  expect plan.log.top.bark.radii == [23] + List.filled(24, 10) + List.filled(23, 380)
}

type Diameter = Int where 400 <= it <= 700

// A sweep of 8° is enough to cross a direction, so none of these is a mere press.
data Arc { from: Degrees, sweep: Degrees, is_clockwise: Bool } where sweep >= 8

fn Arc.along(self, width: Int, height: Int) -> Stroke {
  along_oval(width, height, F64(@from), F64(@from + if @is_clockwise { -@sweep } else { @sweep }))
}

test "an oval stays on its line, however it's begun and however often parts are drawn again" (
  pen: LinePen,
  end: End,
  width: Diameter,
  height: Diameter,
  first: Arc,
  more: List<Arc>,
) {
  var plan = wide_log()
  rest = Arc {
    from: first.from,
    sweep: max(360 - first.sweep, 8),
    is_clockwise: not first.is_clockwise,
  }

  for arc in [first, rest] + more { draw(edit plan, pen, end, arc.along(width, height)) }
  expect_distances(
    line_of(plan, pen, end),
    end,
    directions.map(degrees => (degrees, oval_distance(width, height, degrees))),
  )
}

type Aside = Int where -30 <= it <= 30

// How far a pen point is outside the 10 mm square that has this lower left corner.
fn gap_to_square(point: (F64, F64), left: Int, lower: Int) -> F64 {
  max((point.0 - F64(left + 5)).abs(), (point.1 - F64(lower + 5)).abs()) - 5.0
}

// The pen's points are up to 5 mm apart, so between two of them it may come 2.5 mm nearer.
test "a crack spoils the wood wherever the pen went, and nowhere else" (
  end: End,
  scribble: Scribble,
  chosen: u16,
  aside: (Aside, Aside),
) {
  set_time_limit(120s)
  var plan = wide_log()
  stroke = scribble.stroke()
  draw(edit plan, :crack, end, stroke)
  is_slip = stroke.all(((right, up)) => (right - stroke[0].0).hypot(up - stroke[0].1) < 6.5)
  probed = stroke[Int(chosen) % stroke.size]
  if is_slip or max(probed.0.abs(), probed.1.abs()) > 2900.0 { return }

  spot = geometry.nearest(probed.0, probed.1)
  for (sideways, upward) in [(0, 0), (-10, 0), (0, -10), (-10, -10), (-5, -5), aside] {
    (left, lower) = (spot.x + sideways, spot.y + upward)
    corner = at(if end == :butt { -left - 10 } else { left }, lower)
    stick = blank.Blank { butt: corner, top: corner, width: 10, height: 10 }
    gap = stroke.map(point => gap_to_square(point, left, lower)).min() else panic("it has points")
    sound = cracks.sound_stretch(plan.log, stick).length()
    if gap <= 0.5 { expect sound == 0 }
    if gap >= 5.5 { expect sound == 4000 }
  }
}

test "a straight crack is kept as its two tips, however slowly it's drawn" {
  var plan = wide_log()
  draw(edit plan, :crack, :butt, strokes.along_level(40.4, 20, 220))
  expect plan.log.butt.cracks == [trunk.Crack { from: at(-20, 40), to: at(-220, 40), depth: 4000 }]
}

test "a crack that's dragged far off the drawing stays where it crossed the log" {
  var plan = wide_log()
  draw(edit plan, :crack, :top, List.filled_by(81, step => (100.0 * F64(step), 50.0 * F64(step))))
  expect plan.log.top.cracks[0].points()[..2] == [at(0, 0), at(3000, 1500)]
}
