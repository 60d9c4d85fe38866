// Judges each blank: which of its timbers pass, and where those are crosscut.
import ./blank { Blank, End, Stretch }
import ./cracks
import ./crosscuts
import ./faults { Fault }
import ./plans { Plan }
import ./rows { Row }
import ./timbers { Timber }
import ./trunk { Trunk }

// A timber passes if it has no faults, and only then does it have crosscuts.
pub data Verdict { timber: Timber, faults: List<Fault>, cut: Stretch? }

pub fn Verdict.passes(self) -> Bool { @faults.is_empty() }

// What comes of one blank. The verdicts are in the row's order. `used` runs from its first crosscut
// to its last, and `crowding` names the neighbors that it's too near.
pub data Judgment {
  row: Row,
  crowding: List<Fault>,
  sound: Stretch,
  used: Stretch,
  verdicts: List<Verdict>,
}

pub fn Judgment.verdict_on(self, timber: Timber) -> read Verdict? {
  @verdicts.first_where(verdict => verdict.timber == timber)
}

pub fn Judgment.passing(self) -> List<Int> {
  @verdicts.filter(verdict => verdict.passes()).map(verdict => verdict.timber.number)
}

pub fn Judgment.failing(self) -> List<Int> {
  @verdicts.filter(verdict => not verdict.passes()).map(verdict => verdict.timber.number)
}

// The timber that a crosscut at this distance from the butt goes through, or trims.
pub fn Judgment.timber_at(self, distance: Int) -> Timber? {
  @verdicts.first_where(it => it.cut is some(cut) and cut.from <= distance <= cut.to)?.timber
}

pub fn Judgment.spare_length(self) -> Int { @sound.length() - @used.length() }

// How much of the blank lies between one end of the log and the nearest crosscut.
pub fn Judgment.offcut_at(self, end: End, log: Trunk) -> Int {
  if end == :butt { @used.from } else { log.length - @used.to }
}

pub fn judge_all(plan: Plan) -> List<Judgment> {
  claim every timber in plan.order.timbers {
    result.first_where(it => it.row.timbers.has(timber)) == judgment_of(plan, timber)
  }

  all = rows.rows_in(plan.order)
  all.map(row => judge(plan, row, faults.crowding(all, row, plan.kerf)))
}

// What comes of the blank that a timber of this plan is in.
pub fn judgment_of(plan: Plan, timber: Timber) -> Judgment? {
  if timber.place is none { return none }
  all = rows.rows_in(plan.order)
  row = try all.first_where(it => it.timbers.has(timber))
  judge(plan, row, faults.crowding(all, row, plan.kerf))
}

pub fn faults_of(plan: Plan, timber: Timber) -> List<Fault> {
  judged = judgment_of(plan, timber) else return [:not_placed]
  (judged.verdict_on(timber) else panic("every timber in a row has a verdict")).faults
}

pub fn passes(plan: Plan, timber: Timber) -> Bool { faults_of(plan, timber).is_empty() }

// Whether a timber that passes is in fit wood, and has the length that it needs within a stretch.
pub spec fn is_upheld(verdict: Verdict, plan: Plan, sawn: Blank, within: Stretch) -> Bool {
  design = verdict.timber.design
  match verdict.cut {
    none => not verdict.passes()
    some(cut) => {
      verdict.passes()
        and faults.suits(plan, design, sawn)
        and within.from <= cut.from
        and cut.to <= within.to
        and cut.to - cut.from == design.length + crosscuts.skew_of(sawn).ceil_div(plan.log.length)
    }
  }
}

// Whether each crosscut is at least a saw's width beyond those of the timbers before it.
pub spec fn are_in_turn(verdicts: [Verdict], kerf: Int) -> Bool {
  every later in 0..verdicts.size {
    every earlier in 0..later {
      if verdicts[earlier].cut is some(a) and verdicts[later].cut is some(b) {
        a.to + kerf <= b.from
      }
    }
  }
}

// Whether a stretch runs from the first of these crosscuts to the last, if there are any.
pub spec fn spans(used: Stretch, verdicts: [Verdict]) -> Bool {
  (every verdict in verdicts { verdict.cut is none })
    or ((every verdict in verdicts {
      if verdict.cut is some(cut) { used.from <= cut.from and cut.to <= used.to }
    })
      and (any first in verdicts { first.cut?.from == used.from })
      and (any last in verdicts { last.cut?.to == used.to }))
}

pub fn judge(plan: Plan, row: Row, crowded: [Fault]) -> Judgment {
  claim result.row == row and result.verdicts.map(verdict => verdict.timber) == row.timbers
  claim cracks.is_sound(plan.log, row.sawn, result.sound)
  claim are_in_turn(result.verdicts, plan.kerf)
  claim spans(result.used, result.verdicts)
  claim result.used == crosscuts.aligned(plan, result.sound, result.used.length())
  claim every verdict in result.verdicts { is_upheld(verdict, plan, row.sawn, result.sound) }
  claim if crowded.any(fault => fault is :neighbor(_)) {
    every verdict in result.verdicts { not verdict.passes() }
  }

  (log, sawn) = (plan.log, row.sawn)
  sound = cracks.sound_stretch(log, sawn)
  common = faults.wood_faults(plan, row) + crowded.list()

  // Until the row's length is known, its crosscuts are measured from the first.
  var verdicts = List<Verdict>(), next = 0
  for timber in row.timbers {
    invariant 0 <= next and next - plan.kerf <= sound.length() and are_in_turn(verdicts, plan.kerf)
    invariant spans(Stretch { from: 0, to: next - plan.kerf }, verdicts)
    invariant (next == 0) == every verdict in verdicts { verdict.cut is none }
    invariant every verdict in verdicts {
      is_upheld(verdict, plan, sawn, Stretch { from: 0, to: next - plan.kerf })
    }

    invariant if crowded.any(fault => fault is :neighbor(_)) {
      every verdict in verdicts { not verdict.passes() }
    }

    design = timber.design
    var found =
      common.filter(fault => faults.concerns(fault, design.avoids_center, design.avoids_sapwood))
    cut = Stretch { from: next, to: next + crosscuts.needed_length(log, design, sawn) }
    if cut.to > sound.length() {
      if row.timbers.size == 1 {
        found.insert(0, faults.why_too_short(log, design, sawn, sound))
      } else if found.is_empty() {
        found.push(:lacks(cut.to - sound.length()))
      }
    }

    if found.is_empty() {
      verdicts.push(Verdict { timber, faults: [], cut })
      next = cut.to + plan.kerf
    } else {
      verdicts.push(Verdict { timber, faults: found, cut: none })
    }
  }

  used = crosscuts.aligned(plan, sound, max(next - plan.kerf, 0))
  Judgment {
    row,
    crowding: crowded.list(),
    sound,
    used,
    verdicts: verdicts.map(it => Verdict { ..it, cut: it.cut.map(cut => cut.shifted(used.from)) }),
  }
}
