// Judges each blank: which of its timbers pass, and where those are crosscut.
import ./blank { Blank, End, Stretch }
import ./cracks
import ./crosscuts
import ./faults { Fault }
import ./plans { Kerf, Plan }
import ./rows { Row }
import ./timbers { Timber }
import ./trunk { Trunk }

// A timber passes if it has no faults, and only then does it have crosscuts.
pub data Verdict { timber: Timber, faults: List<Fault>, cut: Stretch? }

pub fn Verdict.passes(self) -> Bool { @faults.is_empty() }

// What comes of one blank. The verdicts are in the row's order. `used` runs from its first crosscut
// to its last, and `neighbors` are the blanks that it's too near.
pub data Judgment {
  row: Row,
  neighbors: List<Int>,
  sound: Stretch,
  used: Stretch,
  verdicts: List<Verdict>,
}

pub fn Judgment.verdict_on(self, timber: Timber) -> read Verdict? {
  @verdicts.first_where(verdict => verdict.timber == timber)
}

// A blank is inked and sawn if any of its timbers passes.
pub fn Judgment.is_sawn(self) -> Bool { @verdicts.any(verdict => verdict.passes()) }

pub fn Judgment.passing(self) -> List<Int> {
  @verdicts.filter(verdict => verdict.passes()).map(verdict => verdict.timber.number)
}

pub fn Judgment.failing(self) -> List<Int> {
  @verdicts.filter(verdict => not verdict.passes()).map(verdict => verdict.timber.number)
}

// The timber that a crosscut at this distance from the butt goes through, or trims.
pub fn Judgment.timber_at(self, distance: Int) -> Timber? {
  @verdicts.first_where(it => it.cut is some(cut) and cut.from <= distance <= cut.to)?.timber
}

pub fn Judgment.spare_length(self) -> Int { @sound.length() - @used.length() }

// How much of the blank lies between one end of the log and the nearest crosscut.
pub fn Judgment.offcut_at(self, end: End, log: Trunk) -> Int {
  if end == :butt { @used.from } else { log.length - @used.to }
}

pub fn judge_all(plan: Plan) -> List<Judgment> {
  claim every timber in plan.order.timbers {
    result.first_where(it => it.row.timbers.has(timber)) == judgment_of(plan, timber)
  }

  all = rows.rows_in(plan.order)
  all.map(row => judge(plan, row, faults.crowding_neighbors(all, row, plan.kerf)))
}

// What comes of the blank that a timber of this plan is in.
pub fn judgment_of(plan: Plan, timber: Timber) -> Judgment? {
  if timber.place is none { return none }
  all = rows.rows_in(plan.order)
  row = try all.first_where(it => it.timbers.has(timber))
  judge(plan, row, faults.crowding_neighbors(all, row, plan.kerf))
}

pub fn faults_of(plan: Plan, timber: Timber) -> List<Fault> {
  judged = judgment_of(plan, timber) else return [:not_placed]
  (judged.verdict_on(timber) else panic("every timber in a row has a verdict")).faults
}

pub fn passes(plan: Plan, timber: Timber) -> Bool { faults_of(plan, timber).is_empty() }

// Whether a timber that passes is in fit wood, and has the length that it needs within a stretch.
pub spec fn is_upheld(verdict: Verdict, plan: Plan, sawn: Blank, within: Stretch) -> Bool {
  design = verdict.timber.design
  match verdict.cut {
    none => not verdict.passes()
    some(cut) => {
      verdict.passes()
        and faults.suits(plan, design, sawn)
        and within.from <= cut.from
        and cut.to <= within.to
        and cut.to - cut.from == design.length + crosscuts.skew_of(sawn).ceil_div(plan.log.length)
    }
  }
}

// Whether each crosscut is at least a saw's width beyond those of the timbers before it.
pub spec fn are_in_turn(verdicts: [Verdict], kerf: Int) -> Bool {
  every later in 0..verdicts.size {
    every earlier in 0..later {
      if verdicts[earlier].cut is some(a) and verdicts[later].cut is some(b) {
        a.to + kerf <= b.from
      }
    }
  }
}

// Whether a stretch runs from the first of these crosscuts to the last, if there are any.
pub spec fn spans(used: Stretch, verdicts: [Verdict]) -> Bool {
  run_between(used.from, used.to, verdicts)
}

spec fn run_between(from: Int, to: Int, verdicts: [Verdict]) -> Bool {
  (every verdict in verdicts { verdict.cut is none })
    or ((every verdict in verdicts {
      if verdict.cut is some(cut) { from <= cut.from and cut.to <= to }
    })
      and (any first in verdicts { first.cut?.from == from })
      and (any last in verdicts { last.cut?.to == to }))
}

// `neighbors` are the blanks that this one is too near.
pub fn judge(plan: Plan, row: Row, neighbors: [Int]) -> Judgment {
  claim result.row == row and result.verdicts.map(verdict => verdict.timber) == row.timbers
  claim cracks.is_sound(plan.log, row.sawn, result.sound)
  claim are_in_turn(result.verdicts, plan.kerf)
  claim spans(result.used, result.verdicts)
  claim result.used == crosscuts.aligned(plan, result.sound, result.used.length())
  claim every verdict in result.verdicts { is_upheld(verdict, plan, row.sawn, result.sound) }
  claim neighbors.is_empty() or every verdict in result.verdicts { not verdict.passes() }

  sound = cracks.sound_stretch(plan.log, row.sawn)
  found = faults.blank_faults(plan, row, sound, neighbors)
  entered = row.timbers.map(timber => Candidate {
    timber,
    length: crosscuts.needed_length(plan.log, timber.design, row.sawn),
    faults: faults.concerning(timber.design, found),
  })

  prove neighbors.is_empty() or every it in entered { it.faults.has(:neighbor(neighbors[0])) }
  candidates = share_out(entered, sound.length(), plan.kerf)
  used = crosscuts.aligned(plan, sound, row_length(candidates, plan.kerf))
  verdicts = cut_in_turn(candidates, used.from, plan.kerf)
  Judgment { row, neighbors: neighbors.list(), sound, used, verdicts }
}

// A timber that has no crosscuts yet, and the length that it would take between them.
data Candidate { timber: Timber, length: Int, faults: List<Fault> } where length > 0

// From where it begins to where the next one does. A timber that fails takes no length.
fn Candidate.stride(self, kerf: Kerf) -> Int {
  if @faults.is_empty() { @length + kerf } else { 0 }
}

// From the first crosscut to the last, which needs no saw's width after it.
fn row_length(candidates: [Candidate], kerf: Kerf) -> Int {
  max(candidates.sum(candidate => candidate.stride(kerf)) - kerf, 0)
}

// Counting from the butt, this fails each timber that has no other fault but doesn't fit in the
// sound length that's left.
fn share_out(candidates: [Candidate], sound_length: Size, kerf: Kerf) -> List<Candidate> {
  claim result.sum(it => it.stride(kerf)) - kerf <= sound_length
  claim result.size == candidates.size
  claim every index, after in result { is_kept_or_failed(candidates[index], after) }

  var settled = List<Candidate>(), taken = 0
  for candidate in candidates {
    invariant taken == settled.sum(it => it.stride(kerf)) and taken - kerf <= sound_length

    lacking = taken + candidate.length - sound_length
    outcome = if candidate.faults.is_empty() and lacking > 0 {
      Candidate { ..candidate, faults: [:lacks(lacking)] }
    } else {
      candidate
    }

    taken += outcome.stride(kerf)
    settled.push(outcome)
  }

  settled
}

spec fn is_kept_or_failed(before: Candidate, after: Candidate) -> Bool {
  after == before or (after.timber == before.timber and not after.faults.is_empty())
}

// Gives crosscuts to the timbers that pass. The first is at `start`.
fn cut_in_turn(candidates: [Candidate], start: Int, kerf: Kerf) -> List<Verdict> {
  claim are_in_turn(result, kerf)
  claim run_between(start, start + candidates.sum(it => it.stride(kerf)) - kerf, result)
  claim result.size == candidates.size
  claim every index, verdict in result { is_verdict_on(candidates[index], verdict) }

  var verdicts = List<Verdict>(), next = start
  for index, candidate in candidates {
    invariant next == start + candidates[..index].sum(it => it.stride(kerf))
    invariant are_in_turn(verdicts, kerf) and run_between(start, next - kerf, verdicts)
    invariant next >= start and (next == start) == every verdict in verdicts { verdict.cut is none }

    cut: Stretch? = if candidate.faults.is_empty() {
      Stretch { from: next, to: next + candidate.length }
    } else {
      none
    }

    verdicts.push(Verdict { timber: candidate.timber, faults: candidate.faults, cut })
    next += candidate.stride(kerf)
  }

  verdicts
}

spec fn is_verdict_on(candidate: Candidate, verdict: Verdict) -> Bool {
  verdict.timber == candidate.timber and verdict.faults == candidate.faults and match verdict.cut {
    none => not verdict.passes()
    some(cut) => verdict.passes() and cut.to - cut.from == candidate.length
  }
}
