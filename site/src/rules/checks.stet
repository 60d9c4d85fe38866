// Decides whether a timber passes, and where it's crosscut.
import ../proofs/crack_paths { stays_clear }
import ./blank { Blank, End, Strip }
import ./plans { Plan }
import ./rows { Row }
import ./timbers { Design, Timber }
import ./trunk { Split, Trunk }

// A blank may drift across a side of this size by one part in this many. Any steeper, and the ink
// lines on its ends would overstate that side by half a millimeter.
pub fn steepest_slope(size: Int) -> Int {
  claim result >= 20 and result * result >= size
  claim result == 20 or (result - 1) * (result - 1) < size

  if size <= 400 { 20 } else { (size - 1).isqrt() + 1 }
}

// A crack's path is rounded to whole millimeters, and this more than covers that.
const crack_margin = 2

pub type Fault =
  | not_placed
  | too_long
  | bark
  | center
  | stray_center
  | sapwood
  | cracked(sound_length: Int)
  | cannot_be_squared(needed: Int, spare: Int)
  | lacks(length: Int)
  | too_steep(one_in: Int)
  | neighbor(number: Int)

table concerns(fault: Fault, avoids_center: Bool, avoids_sapwood: Bool) -> Bool {
  :center or :stray_center | false | _     => false
  :sapwood                 | _     | false => false
  _                        | _     | _     => true
}

// A timber passes if it has no faults, and only then does it have crosscuts.
pub data Verdict { timber: Timber, faults: List<Fault>, cut: Stretch? }

pub fn Verdict.passes(self) -> Bool { @faults.is_empty() }

// What comes of one blank. The verdicts are in the row's order. `used` runs from its first crosscut
// to its last, and `crowding` names the neighbors that it's too near.
pub data Judgment {
  row: Row,
  crowding: List<Fault>,
  sound: Stretch,
  used: Stretch,
  verdicts: List<Verdict>,
}

pub fn Judgment.verdict_on(self, timber: Timber) -> read Verdict? {
  @verdicts.first_where(verdict => verdict.timber == timber)
}

pub fn Judgment.passing(self) -> List<Int> {
  @verdicts.filter(verdict => verdict.passes()).map(verdict => verdict.timber.number)
}

pub fn Judgment.failing(self) -> List<Int> {
  @verdicts.filter(verdict => not verdict.passes()).map(verdict => verdict.timber.number)
}

// The timber that a crosscut at this distance from the butt goes through, or trims.
pub fn Judgment.timber_at(self, distance: Int) -> Timber? {
  @verdicts.first_where(it => it.cut is some(cut) and cut.from <= distance <= cut.to)?.timber
}

pub fn Judgment.spare_length(self) -> Int { @sound.length() - @used.length() }

// How much of the blank lies between one end of the log and the nearest crosscut.
pub fn Judgment.offcut_at(self, end: End, log: Trunk) -> Int {
  if end == :butt { @used.from } else { log.length - @used.to }
}

pub fn judge_all(plan: Plan) -> List<Judgment> {
  claim every timber in plan.order.timbers {
    result.first_where(it => it.row.timbers.has(timber)) == judgment_of(plan, timber)
  }

  all = rows.rows_in(plan.order)
  all.map(row => judge(plan, row, crowding(all, row, plan.kerf)))
}

// What comes of the blank that a timber of this plan is in.
pub fn judgment_of(plan: Plan, timber: Timber) -> Judgment? {
  if timber.place is none { return none }
  all = rows.rows_in(plan.order)
  row = try all.first_where(it => it.timbers.has(timber))
  judge(plan, row, crowding(all, row, plan.kerf))
}

pub fn faults(plan: Plan, timber: Timber) -> List<Fault> {
  judged = judgment_of(plan, timber) else return [:not_placed]
  (judged.verdict_on(timber) else panic("every timber in a row has a verdict")).faults
}

pub fn passes(plan: Plan, timber: Timber) -> Bool { faults(plan, timber).is_empty() }

// Whether the wood of a blank is fit for a timber, apart from its length.
pub spec fn suits(plan: Plan, design: Design, sawn: Blank) -> Bool {
  log = plan.log
  log.wood().holds(sawn)
    and (not design.avoids_sapwood or log.heartwood().holds(sawn))
    and (not design.avoids_center
      or (sawn.grown_by(plan.center_margin).misses(log.center_line()) and log.holds_its_center()))
    and (sawn.top.x - sawn.butt.x).abs() * steepest_slope(sawn.width) <= log.length
    and (sawn.top.y - sawn.butt.y).abs() * steepest_slope(sawn.height) <= log.length
}

pub spec fn skew_of(sawn: Blank) -> Int {
  sawn.width * (sawn.top.x - sawn.butt.x).abs() + sawn.height * (sawn.top.y - sawn.butt.y).abs()
}

// Whether a timber that passes is in fit wood, and has the length that it needs within a stretch.
pub spec fn is_upheld(verdict: Verdict, plan: Plan, sawn: Blank, within: Stretch) -> Bool {
  design = verdict.timber.design
  match verdict.cut {
    none => not verdict.passes()
    some(cut) => {
      verdict.passes()
        and suits(plan, design, sawn)
        and within.from <= cut.from
        and cut.to <= within.to
        and cut.to - cut.from == design.length + skew_of(sawn).ceil_div(plan.log.length)
    }
  }
}

// Whether each crosscut is at least a saw's width beyond those of the timbers before it.
pub spec fn are_in_turn(verdicts: [Verdict], kerf: Int) -> Bool {
  every later in 0..verdicts.size {
    every earlier in 0..later {
      if verdicts[earlier].cut is some(a) and verdicts[later].cut is some(b) {
        a.to + kerf <= b.from
      }
    }
  }
}

// Whether a stretch runs from the first of these crosscuts to the last, if there are any.
pub spec fn spans(used: Stretch, verdicts: [Verdict]) -> Bool {
  (every verdict in verdicts { verdict.cut is none })
    or ((every verdict in verdicts {
      if verdict.cut is some(cut) { used.from <= cut.from and cut.to <= used.to }
    })
      and (any first in verdicts { first.cut?.from == used.from })
      and (any last in verdicts { last.cut?.to == used.to }))
}

pub fn judge(plan: Plan, row: Row, crowded: [Fault]) -> Judgment {
  claim result.row == row and result.verdicts.map(verdict => verdict.timber) == row.timbers
  claim is_sound(plan.log, row.sawn, result.sound)
  claim are_in_turn(result.verdicts, plan.kerf)
  claim spans(result.used, result.verdicts)
  claim result.used == aligned(plan, result.sound, result.used.length())
  claim every verdict in result.verdicts { is_upheld(verdict, plan, row.sawn, result.sound) }
  claim if crowded.any(fault => fault is :neighbor(_)) {
    every verdict in result.verdicts { not verdict.passes() }
  }

  (log, sawn) = (plan.log, row.sawn)
  sound = sound_stretch(log, sawn)
  common = wood_faults(plan, row) + crowded.list()

  // Until the row's length is known, its crosscuts are measured from the first.
  var verdicts = List<Verdict>(), next = 0
  for timber in row.timbers {
    invariant 0 <= next and next - plan.kerf <= sound.length() and are_in_turn(verdicts, plan.kerf)
    invariant spans(Stretch { from: 0, to: next - plan.kerf }, verdicts)
    invariant (next == 0) == every verdict in verdicts { verdict.cut is none }
    invariant every verdict in verdicts {
      is_upheld(verdict, plan, sawn, Stretch { from: 0, to: next - plan.kerf })
    }

    invariant if crowded.any(fault => fault is :neighbor(_)) {
      every verdict in verdicts { not verdict.passes() }
    }

    design = timber.design
    var found = common.filter(fault => concerns(fault, design.avoids_center, design.avoids_sapwood))
    cut = Stretch { from: next, to: next + needed_length(log, design, sawn) }
    if cut.to > sound.length() {
      if row.timbers.size == 1 {
        found.insert(0, why_too_short(log, design, sawn, sound))
      } else if found.is_empty() {
        found.push(:lacks(cut.to - sound.length()))
      }
    }

    if found.is_empty() {
      verdicts.push(Verdict { timber, faults: [], cut })
      next = cut.to + plan.kerf
    } else {
      verdicts.push(Verdict { timber, faults: found, cut: none })
    }
  }

  used = aligned(plan, sound, max(next - plan.kerf, 0))
  Judgment {
    row,
    crowding: crowded.list(),
    sound,
    used,
    verdicts: verdicts.map(it => Verdict { ..it, cut: it.cut.map(cut => cut.shifted(used.from)) }),
  }
}

// Why a blank is too short for the one timber that it holds.
fn why_too_short(log: Trunk, design: Design, sawn: Blank, sound: Stretch) -> Fault {
  if design.length > log.length {
    :too_long
  } else if design.length > sound.length() {
    :cracked(sound.length())
  } else {
    :cannot_be_squared(squaring_wood(log, sawn), sound.length() - design.length)
  }
}

// The faults that a blank would have even if it were alone in the log. It looks for the center and
// the sapwood only if one of its timbers has to avoid them.
pub fn wood_faults(plan: Plan, row: Row) -> List<Fault> {
  claim every timber in row.timbers {
    suits(plan, timber.design, row.sawn) or any fault in result {
      concerns(fault, timber.design.avoids_center, timber.design.avoids_sapwood)
    }
  }

  (log, sawn) = (plan.log, row.sawn)
  avoids_center = row.timbers.any(timber => timber.design.avoids_center)
  avoids_sapwood = row.timbers.any(timber => timber.design.avoids_sapwood)
  var found = List<Fault>()
  if not log.wood().holds(sawn) {
    found.push(:bark)
  } else if avoids_sapwood and not log.heartwood().holds(sawn) {
    found.push(:sapwood)
  }

  if avoids_center and not sawn.grown_by(plan.center_margin).misses(log.center_line()) {
    found.push(:center)
  }

  if avoids_center and not log.holds_its_center() { found.push(:stray_center) }

  drift = sawn.top.minus(sawn.butt)
  (sideways, upward) = (steepest_slope(sawn.width), steepest_slope(sawn.height))
  if drift.x.abs() * sideways > log.length {
    found.push(:too_steep(sideways))
  } else if drift.y.abs() * upward > log.length {
    found.push(:too_steep(upward))
  }

  found
}

// A neighbor that holds several timbers goes by the lowest of their numbers.
fn crowding(all: [Row], row: Row, kerf: Int) -> List<Fault> {
  claim result.any(fault => fault is :neighbor(_))
    or every other in all { other == row or row.sawn.has_saw_room(other.sawn, kerf) }

  all
    .filter(other => not row.sawn.has_saw_room(other.sawn, kerf) and other != row)
    .map(other => Fault.neighbor(other.lowest_number()))
}

// A part of the log's length, measured from the butt.
pub data Stretch { from: Int, to: Int }

pub fn Stretch.length(self) -> Int { max(@to - @from, 0) }

fn Stretch.shifted(self, distance: Int) -> Stretch {
  Stretch { from: @from + distance, to: @to + distance }
}

// This much of a blank's sound length, or all of it, where the plan has its crosscuts. The trim
// gives way to a crack, and to a row that can't spare it.
pub fn aligned(plan: Plan, sound: Stretch, length: Int) -> Stretch {
  taken = min(length, sound.length())
  spare = sound.length() - taken
  wanted = match plan.alignment {
    :centered => sound.from + spare / 2
    :from_butt => plan.end_trim
    :from_top => plan.log.length - plan.end_trim - taken
  }

  from = wanted.clamp(sound.from, sound.from + spare)
  Stretch { from, to: from + taken }
}

// Whether a stretch is in the log, and each crack stops short of it or stays out of the blank.
pub spec fn is_sound(log: Trunk, sawn: Blank, part: Stretch) -> Bool {
  0 <= part.from
    and part.to <= log.length
    and stop_within(log, :butt, sawn, part.from)
    and stop_within(log, :top, sawn, log.length - part.to)
}

spec fn stop_within(log: Trunk, end: End, sawn: Blank, depth: Int) -> Bool {
  every crack in (if end == :butt { log.butt.cracks } else { log.top.cracks }) {
    min(crack.depth, log.length) <= depth
      or every split in crack.splits() { stays_clear(log, end, split, sawn) }
  }
}

// What's left of a blank once each end has been cut back past the cracks that enter it.
pub fn sound_stretch(log: Trunk, sawn: Blank) -> Stretch {
  claim is_sound(log, sawn, result)

  Stretch {
    from: log.distance_in_from(:butt, cracked_depth(log, :butt, sawn)),
    to: log.distance_in_from(:top, cracked_depth(log, :top, sawn)),
  }
}

// A crosscut is parallel to the log's ends, so a slanting timber loses this much when it's squared.
fn squaring_wood(log: Trunk, sawn: Blank) -> Int {
  drift = sawn.top.minus(sawn.butt)
  (sawn.width * drift.x.abs() + sawn.height * drift.y.abs()).ceil_div(log.length)
}

pub fn needed_length(log: Trunk, design: Design, sawn: Blank) -> Int {
  claim result == design.length + skew_of(sawn).ceil_div(log.length)
  claim if sawn.width > 0 and sawn.height > 0 { result >= design.length }

  design.length + squaring_wood(log, sawn)
}

fn cracked_depth(log: Trunk, end: End, sawn: Blank) -> Int {
  claim result >= 0
  claim every crack in log.end(end).cracks {
    crack.depth <= result or every split in crack.splits() { stays_clear(log, end, split, sawn) }
  }

  var deepest = 0
  for crack in log.end(end).cracks {
    if crack.depth > deepest and crack.splits().any(split => is_entered(log, end, sawn, split)) {
      deepest = crack.depth
    }
  }

  deepest
}

// This looks only at the part of the blank between the crack's mouth and its tip.
fn is_entered(log: Trunk, end: End, sawn: Blank, split: Split) -> Bool {
  claim result or stays_clear(log, end, split, sawn)

  (mouth, tip) = (log.distance_in_from(end, 0), log.distance_in_from(end, split.depth))
  part = Blank {
    ..sawn,
    butt: sawn.butt.toward(sawn.top, mouth, log.length),
    top: sawn.butt.toward(sawn.top, tip, log.length),
  }

  path = Strip { butt: log.split_at(end, split, mouth), top: log.split_at(end, split, tip) }
  zone = part.grown_by(crack_margin)
  spec center = log.center_at(tip)

  // At the tip, the center and the blank are each rounded by at most half a millimeter.
  prove crack_paths.stands_for(log, end, split, sawn, zone, path, center)

  if not zone.misses(path) { return true }
  proof crack_paths.a_missed_path_is_enough(log, end, split, sawn, zone, path, center)
  false
}
