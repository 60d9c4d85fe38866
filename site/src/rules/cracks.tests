import ../drawing/frames { Frame }
import ./checks
import ./pens { Pen }
import ./samples { at, post, put, wide_log }
import ./timbers { Design, Placement }
import ./trunk { Crack }

type Offset = Int where -150 <= it <= 150
type Lean = Int where -60 <= it <= 60
type Meters = Int where 1 <= it <= 4

// A crack's mouth is in millimeters to the right of the ink cross and above it, as you face its
// end. Some are deeper than the log is long.
data Drawn { end: End, from: (Offset, Offset), to: (Offset, Offset), depth: Eighths }
type Eighths = Int where 1 <= it <= 9

fn Drawn.millimeters(self) -> trunk.Depth { 499 * @depth }

fn Drawn.draw_on(self, edit log: Trunk) {
  frame = Frame { end: @end, extent: 512 }
  path = [@from, @to].map(((right, up)) => {
    frame.position_at(0.5 + F64(right) / 1024.0, 0.5 - F64(up) / 1024.0)
  })

  Pen.crack.draw(edit log.end(@end), path, @millimeters())
}

// The model knows nothing of walls. It follows the crack in, and at each of 200 crosscuts it clips
// the crack to the square that reaches this far each way from the post's middle.
fn Drawn.comes_within(self, reach: F64, log: Trunk, place: Placement) -> Bool {
  if F64(@to.0 - @from.0).hypot(F64(@to.1 - @from.1)) < 5.0 { return false }
  (mirror, start) = if @end == :butt { (-1, log.butt.center) } else { (1, log.top.center) }
  (butt, top) = (log.butt.center.minus(place.butt), log.top.center.minus(place.top))
  201.any_below(step => {
    way_in = F64(min(@millimeters(), 4000) * step) / 800_000.0
    share = if @end == :butt { way_in } else { 1.0 - way_in }
    x = F64(mirror * @from.0 - start.x + butt.x) + F64(top.x - butt.x) * share
    y = F64(@from.1 - start.y + butt.y) + F64(top.y - butt.y) * share
    (level, plumb) =
      (clip(x, F64(mirror * (@to.0 - @from.0)), reach), clip(y, F64(@to.1 - @from.1), reach))
    max(0.0, max(level.0, plumb.0)) <= min(1.0, min(level.1, plumb.1))
  })
}

// The shares of a step between which it's within reach of 0.
fn clip(start: F64, step: F64, reach: F64) -> (F64, F64) {
  if step == 0.0 {
    return if start.abs() <= reach { (0.0, 1.0) } else { (1.0, 0.0) }
  }

  (one, other) = ((-reach - start) / step, (reach - start) / step)
  (min(one, other), max(one, other))
}

fn sound_by_model(cracks: [Drawn], reach: F64, log: Trunk, place: Placement) -> Stretch {
  var sound = Stretch { from: 0, to: 4000 }
  for crack in cracks {
    if not crack.comes_within(reach, log, place) { continue }
    if crack.end == :butt {
      sound.from = max(sound.from, min(crack.millimeters(), 4000))
    } else {
      sound.to = min(sound.to, max(4000 - crack.millimeters(), 0))
    }
  }

  sound
}

// The post's faces are 53 mm from its middle. A crack within 1 mm of them has to be cut off, and
// one that's 4 mm away mustn't be.
test "a post is cut clear of the cracks that were drawn, and loses no length to any other" (
  cracks: [Drawn; 3],
  middle: (Offset, Offset),
  lean: (Lean, Lean),
  centers: [Lean; 4],
  meters: Meters,
) {
  var plan = wide_log()
  plan.log.butt.center = at(centers[0], centers[1])
  plan.log.top.center = at(centers[2], centers[3])
  for crack in cracks { crack.draw_on(edit plan.log) }
  design = Design { ..post, length: 1000 * meters }
  place = Placement { butt: at(middle.0, middle.1), top: at(middle.0 + lean.0, middle.1 + lean.1) }
  timber = put(edit plan, design, place.butt, top: place.top)

  most = sound_by_model(cracks, 53.99, plan.log, place)
  least = sound_by_model(cracks, 57.0, plan.log, place)
  sound = sound_stretch(plan.log, design.blank_at(place))
  expect most.from <= sound.from <= least.from and least.to <= sound.to <= most.to
  spare = sound.to - sound.from - design.length
  squaring = (106 * (lean.0.abs() + lean.1.abs()) + 3999) / 4000
  if spare >= squaring {
    (from, to) = samples.cuts_in(plan)[0] else panic("it should pass")
    expect checks.passes(plan, timber) and most.from <= from and to <= most.to
    expect to - from == design.length + squaring
  } else if spare >= 0 {
    expect checks.faults_of(plan, timber) == [:cannot_be_squared(squaring, spare)]
  } else {
    expect checks.faults_of(plan, timber) == [:cracked(max(sound.to - sound.from, 0))]
  }
}

test "a crack counts if it's less than 2 mm from a blank" {
  var plan = wide_log()
  timber = put(edit plan, post, at(0, 0))
  plan.log.top.cracks = [Crack { from: at(55, -90), to: at(55, 90), depth: 1001 }]
  expect checks.passes(plan, timber)
  plan.log.top.cracks[0].to.x = 54
  expect checks.faults_of(plan, timber) == [:cracked(2999)]
}

test "cracks from both ends that pass each other leave nothing sound" {
  var plan = wide_log()
  timber = put(edit plan, Design { ..post, length: 100 }, at(0, 0))
  plan.log.butt.cracks = [Crack { from: at(-20, 0), to: at(-20, 90), depth: 2500 }]
  plan.log.top.cracks = [Crack { from: at(20, 0), to: at(20, 0), depth: each(1500, 2500, 20_000) }]
  expect checks.faults_of(plan, timber) == [:cracked(0)]
}
