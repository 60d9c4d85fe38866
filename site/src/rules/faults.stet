// The reasons for which a timber can fail.
import ./blank { Blank, Stretch }
import ./crosscuts
import ./plans { Plan }
import ./rows { Row }
import ./timbers { Design }
import ./trunk { Trunk }

// A blank may drift across a side of this size by one part in this many. Any steeper, and the ink
// lines on its ends would overstate that side by half a millimeter.
pub fn steepest_slope(size: Int) -> Int {
  claim result >= 20 and result * result >= size
  claim result == 20 or (result - 1) * (result - 1) < size

  if size <= 400 { 20 } else { (size - 1).isqrt() + 1 }
}

expect [5, 400, 401, 441, 442, 2200].map(steepest_slope) == [20, 20, 21, 21, 22, 47]

pub type Fault =
  | not_placed
  | too_long
  | bark
  | center
  | stray_center
  | sapwood
  | cracked(sound_length: Int)
  | cannot_be_squared(needed: Int, spare: Int)
  | lacks(length: Int)
  | too_steep(one_in: Int)
  | neighbor(number: Int)

table concerns(fault: Fault, avoids_center: Bool, avoids_sapwood: Bool) -> Bool {
  :center or :stray_center | false | _     => false
  :sapwood                 | _     | false => false
  _                        | _     | _     => true
}

// Whether the wood of a blank is fit for a timber, apart from its length.
pub spec fn suits(plan: Plan, design: Design, sawn: Blank) -> Bool {
  log = plan.log
  log.wood().holds(sawn)
    and (not design.avoids_sapwood or log.heartwood().holds(sawn))
    and (not design.avoids_center
      or (sawn.grown_by(plan.center_margin).misses(log.center_line()) and log.holds_its_center()))
    and (sawn.top.x - sawn.butt.x).abs() * steepest_slope(sawn.width) <= log.length
    and (sawn.top.y - sawn.butt.y).abs() * steepest_slope(sawn.height) <= log.length
}

// Those of a blank's faults that fail a timber of this design.
pub fn concerning(design: Design, found: [Fault]) -> List<Fault> {
  found.filter(fault => concerns(fault, design.avoids_center, design.avoids_sapwood))
}

// All that's wrong with a blank as a whole, in the order that the carpenter is told it.
pub fn blank_faults(plan: Plan, row: Row, sound: Stretch, neighbors: [Int]) -> List<Fault> {
  claim every number in neighbors { result.has(:neighbor(number)) }

  length_faults(plan.log, row, sound)
    + wood_faults(plan, row)
    + neighbors.map(number => Fault.neighbor(number))
}

// Why a blank is too short for the one timber that it holds. One that's shared is never too short
// as a whole, since each of its timbers may still fit or say what it lacks.
fn length_faults(log: Trunk, row: Row, sound: Stretch) -> List<Fault> {
  if row.is_shared() { return [] }
  design = row.timbers[0].design
  (squaring, spare) = (crosscuts.squaring_wood(log, row.sawn), sound.length() - design.length)
  if design.length > log.length {
    [:too_long]
  } else if spare < 0 {
    [:cracked(sound.length())]
  } else if spare < squaring {
    [:cannot_be_squared(squaring, spare)]
  } else {
    []
  }
}

// The faults that a blank would have even if it were alone in the log. It looks for the center and
// the sapwood only if one of its timbers has to avoid them.
pub fn wood_faults(plan: Plan, row: Row) -> List<Fault> {
  claim every timber in row.timbers {
    suits(plan, timber.design, row.sawn) or any fault in result {
      concerns(fault, timber.design.avoids_center, timber.design.avoids_sapwood)
    }
  }

  (log, sawn) = (plan.log, row.sawn)
  avoids_center = row.timbers.any(timber => timber.design.avoids_center)
  avoids_sapwood = row.timbers.any(timber => timber.design.avoids_sapwood)
  var found = List<Fault>()
  if not log.wood().holds(sawn) {
    found.push(:bark)
  } else if avoids_sapwood and not log.heartwood().holds(sawn) {
    found.push(:sapwood)
  }

  if avoids_center and not sawn.grown_by(plan.center_margin).misses(log.center_line()) {
    found.push(:center)
  }

  if avoids_center and not log.holds_its_center() { found.push(:stray_center) }

  drift = sawn.top.minus(sawn.butt)
  (sideways, upward) = (steepest_slope(sawn.width), steepest_slope(sawn.height))
  if drift.x.abs() * sideways > log.length {
    found.push(:too_steep(sideways))
  } else if drift.y.abs() * upward > log.length {
    found.push(:too_steep(upward))
  }

  found
}

// A neighbor that holds several timbers goes by the lowest of their numbers.
pub fn crowding_neighbors(all: [Row], row: Row, kerf: Int) -> List<Int> {
  claim result.is_empty()
    == every other in all { other == row or row.sawn.has_saw_room(other.sawn, kerf) }

  all
    .filter(other => not row.sawn.has_saw_room(other.sawn, kerf) and other != row)
    .map(other => other.lowest_number())
}
