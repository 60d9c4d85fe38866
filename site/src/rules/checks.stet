// Decides whether a timber passes.
import ./blank { Blank, End, Strip }
import ./cracks { stays_clear }
import ./plans { Plan }
import ./timbers { Timber }
import ./trunk { Split, Trunk }

// A blank may drift across a side of this size by one part in this many. Any steeper, and the ink
// lines on its ends would overstate that side by half a millimeter.
pub fn steepest_slope(size: Int) -> Int {
  claim result >= 20 and result * result >= size
  claim result == 20 or (result - 1) * (result - 1) < size

  if size <= 400 { 20 } else { (size - 1).isqrt() + 1 }
}

// A crack's path is rounded to whole millimeters, and this more than covers that.
const crack_margin = 2

pub type Fault =
  | not_placed
  | too_long
  | bark
  | center
  | stray_center
  | sapwood
  | cracked(sound_length: Int)
  | cannot_be_squared(needed: Int, spare: Int)
  | too_steep(one_in: Int)
  | neighbor(number: Int)

// A timber passes if it has no faults.
pub fn faults(plan: Plan, timber: Timber) -> List<Fault> {
  sawn = timber.blank() else return [:not_placed]
  wood_faults(plan, timber.design, sawn) + crowding(plan, timber.number, sawn)
}

pub fn passes(plan: Plan, timber: Timber) -> Bool { faults(plan, timber).is_empty() }

// The faults that a blank would have even if it were alone in the log.
pub fn wood_faults(plan: Plan, design: timbers.Design, sawn: Blank) -> List<Fault> {
  log = plan.log
  var found = List<Fault>()
  sound = sound_stretch(log, sawn)
  if design.length > log.length {
    found.push(:too_long)
  } else if design.length > sound.length() {
    found.push(:cracked(sound.length()))
  } else if needed_length(log, design, sawn) > sound.length() {
    found.push(:cannot_be_squared(squaring_wood(log, sawn), sound.length() - design.length))
  }

  if not log.wood().holds(sawn) {
    found.push(:bark)
  } else if design.avoids_sapwood and not log.heartwood().holds(sawn) {
    found.push(:sapwood)
  }

  if design.avoids_center and not sawn.grown_by(plan.center_margin).misses(log.center_line()) {
    found.push(:center)
  }

  if design.avoids_center and not log.holds_its_center() { found.push(:stray_center) }

  drift = sawn.top.minus(sawn.butt)
  (sideways, upward) = (steepest_slope(sawn.width), steepest_slope(sawn.height))
  if drift.x.abs() * sideways > log.length {
    found.push(:too_steep(sideways))
  } else if drift.y.abs() * upward > log.length {
    found.push(:too_steep(upward))
  }

  found
}

fn crowding(plan: Plan, number: Int, sawn: Blank) -> List<Fault> {
  plan.order.timbers
    .filter(other => other.number != number and crowds(other, sawn, plan.kerf))
    .map(other => Fault.neighbor(other.number))
}

pub fn crowds(timber: Timber, sawn: Blank, kerf: Int) -> Bool {
  timber.blank() is some(other) and not sawn.has_saw_room(other, kerf)
}

// A part of the log's length, measured from the butt.
pub data Stretch { from: Int, to: Int }

pub fn Stretch.length(self) -> Int { max(@to - @from, 0) }

// What's left of a blank once each end has been cut back past the cracks that enter it.
pub fn sound_stretch(log: Trunk, sawn: Blank) -> Stretch {
  claim 0 <= result.from and result.to <= log.length

  Stretch {
    from: log.distance_in_from(:butt, cracked_depth(log, :butt, sawn)),
    to: log.distance_in_from(:top, cracked_depth(log, :top, sawn)),
  }
}

// A crosscut is parallel to the log's ends, so a slanting timber loses this much when it's squared.
fn squaring_wood(log: Trunk, sawn: Blank) -> Int {
  drift = sawn.top.minus(sawn.butt)
  (sawn.width * drift.x.abs() + sawn.height * drift.y.abs()).ceil_div(log.length)
}

pub fn needed_length(log: Trunk, design: timbers.Design, sawn: Blank) -> Int {
  design.length + squaring_wood(log, sawn)
}

// Where to crosscut a timber: in the middle of its sound stretch, so that both ends get trimmed.
pub fn cut_stretch(log: Trunk, design: timbers.Design, place: timbers.Placement) -> Stretch {
  spec sound_part = sound_stretch(log, design.blank_at(place))
  spec needed = needed_length(log, design, design.blank_at(place))
  claim if needed <= sound_part.length() {
    sound_part.from <= result.from
      and result.to <= sound_part.to
      and result.to - result.from == needed
  }

  sawn = design.blank_at(place)
  sound = sound_stretch(log, sawn)
  spare = max(sound.length() - needed_length(log, design, sawn), 0)
  from = sound.from + spare / 2
  Stretch { from, to: from + sound.length() - spare }
}

fn cracked_depth(log: Trunk, end: End, sawn: Blank) -> Int {
  claim result >= 0
  claim every crack in log.end(end).cracks {
    crack.depth <= result or every split in crack.splits() { stays_clear(log, end, split, sawn) }
  }

  var deepest = 0
  for crack in log.end(end).cracks {
    if crack.depth > deepest and crack.splits().any(split => is_entered(log, end, sawn, split)) {
      deepest = crack.depth
    }
  }

  deepest
}

// This looks only at the part of the blank between the crack's mouth and its tip.
fn is_entered(log: Trunk, end: End, sawn: Blank, split: Split) -> Bool {
  claim result or stays_clear(log, end, split, sawn)

  (mouth, tip) = (log.distance_in_from(end, 0), log.distance_in_from(end, split.depth))
  part = Blank {
    ..sawn,
    butt: sawn.butt.toward(sawn.top, mouth, log.length),
    top: sawn.butt.toward(sawn.top, tip, log.length),
  }

  path = Strip { butt: log.split_at(end, split, mouth), top: log.split_at(end, split, tip) }
  zone = part.grown_by(crack_margin)
  spec center = log.center_at(tip)

  // At the tip, the center and the blank are each rounded by at most half a millimeter.
  prove cracks.stands_for(log, end, split, sawn, zone, path, center)

  if not zone.misses(path) { return true }
  proof cracks.a_missed_path_is_enough(log, end, split, sawn, zone, path, center)
  false
}
