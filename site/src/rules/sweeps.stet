// A stroke of the pen, as it turns about the ink cross and passes an outline's spokes.
import ./geometry { Position }
import ./outline { in_spokes, spoke_count }

// Where the pen is. `turn` is its angle, counted in spokes.
pub data Bearing { turn: F64, distance: F64 }

// One move of the pen, the short way round. Its distance from the ink cross is taken to change
// evenly as it turns, so a quick hand draws a round curve.
pub type Sweep { from: Bearing, to: Bearing }

pub fn Sweep.new(from: Position, to: Position) -> Sweep {
  // These are rounded so that a pen that's right on a spoke can't miss it by a float's last digit.
  (start, finish) = (in_spokes(from.angle()).round_to(9), in_spokes(to.angle()).round_to(9))
  Sweep {
    from: Bearing { turn: start, distance: from.length() },
    to: Bearing { turn: wound_near(finish, start), distance: to.length() },
  }
}

// The same direction as `turn`, within half a circle of `other`.
fn wound_near(turn: F64, other: F64) -> F64 {
  circle = F64(spoke_count)
  turn - circle * ((turn - other) / circle).round_half_ceiling()
}

fn Sweep.least(self) -> F64 { min(@from.turn, @to.turn) }
fn Sweep.most(self) -> F64 { max(@from.turn, @to.turn) }

fn Sweep.at(self, turn: F64) -> Bearing {
  share = if @from.turn == @to.turn { 1.0 } else { (turn - @from.turn) / (@to.turn - @from.turn) }
  Bearing { turn, distance: @from.distance + (@to.distance - @from.distance) * share }
}

pub data Crossing { spoke: Int, distance: F64 }

pub fn Sweep.crossings(self) -> List<Crossing> {
  var met = List<Crossing>()
  for spoke in @least().ceil().to_int_clamped()..=@most().floor().to_int_clamped() {
    met.push(Crossing { spoke: spoke.floor_mod(spoke_count), distance: @at(F64(spoke)).distance })
  }

  met
}

fn Sweep.part_between(self, low: F64, high: F64) -> Sweep? {
  if @most() <= low or high <= @least() { return none }
  Sweep {
    from: if low <= @from.turn <= high { @from } else { @at(@from.turn.clamp(low, high)) },
    to: if low <= @to.turn <= high { @to } else { @at(@to.turn.clamp(low, high)) },
  }
}

// The points of a stroke between one spoke and the next that it didn't draw over later. Each visit
// there draws over the angles that it covers, but not over itself, since a notch may be undercut.
pub fn last_pass(stroke: [Sweep], spoke: Int) -> List<Bearing> {
  // Turns are counted from the spoke. No later visit covers those from `low` to `high`, and the
  // visit in hand covers those from `least` to `most`.
  var points = List<Bearing>(), low = 0.0, high = 1.0, least = 1.0, most = 0.0
  for sweep in reverse stroke {
    part = sweep.counted_from(spoke).part_between(0.0, 1.0) else continue
    if part.part_between(low, high) is some(showing) { points.extend([showing.from, showing.to]) }
    (least, most) = (min(least, part.least()), max(most, part.most()))
    if 0.0 < part.from.turn < 1.0 { continue }

    // The visit came in here, over one spoke or the other.
    if part.from.turn == 0.0 { low = max(low, most) } else { high = min(high, least) }
    if low >= high { break }
    (least, most) = (1.0, 0.0)
  }

  points
}

fn Sweep.counted_from(self, spoke: Int) -> Sweep {
  zero = wound_near(F64(spoke), (@from.turn + @to.turn) / 2.0)
  Sweep {
    from: Bearing { ..@from, turn: @from.turn - zero },
    to: Bearing { ..@to, turn: @to.turn - zero },
  }
}
