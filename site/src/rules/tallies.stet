// What a plan gets from the log, and what it doesn't.
import ./checks { Judgment, Verdict }
import ./plans { Kerf, Plan }
import ./sawing
import ./timbers { Timber }
import ./trunk

// A timber that's placed but fails its checks is missing too, since it mustn't be sawn.
pub type Tally {
  pub readonly passed: List<Timber>,
  pub readonly missing: List<Timber>,
  pub readonly blanks: List<Judgment>,
  by_number: Map<Int, Entry>,
}

// Where a placed timber's verdict is: which of the blanks, and which of that blank's verdicts.
data Entry { blank: Size, verdict: Size }

pub fn tally(plan: Plan) -> Tally {
  claim every timber in result.passed { checks.passes(plan, timber) }
  claim every timber in result.missing { not checks.passes(plan, timber) }

  // The two lists together are the order, with nothing dropped, added or repeated.
  claim is_permutation(result.passed + result.missing, plan.order.timbers)

  // The blanks and the crosscuts that it lists are those that the promises are about.
  claim every timber in plan.order.timbers {
    result.blanks.first_where(it => it.row.timbers.has(timber)) == checks.judgment_of(plan, timber)
  }

  // What's shown of one timber agrees with the lists.
  claim every timber in plan.order.timbers {
    (result.standing_of(timber) == :passes) == result.passed.has(timber)
  }

  blanks = checks.judge_all(plan)

  // No timber in a blank is left without a verdict.
  prove every judged in blanks {
    every timber in judged.row.timbers { judged.verdict_on(timber) is not none }
  }

  var passed = List<Timber>(), missing = List<Timber>(), by_number = Map<Int, Entry>()
  for index, timber in plan.order.timbers {
    invariant is_permutation(passed + missing, plan.order.timbers[..index])
    invariant every earlier in passed { passes_at(blanks, entry_for(blanks, earlier)) }
    invariant every earlier in missing { not passes_at(blanks, entry_for(blanks, earlier)) }
    invariant every earlier in missing { not checks.passes(plan, earlier) }
    invariant every at, other in plan.order.timbers {
      by_number.get(other.number) == if at < index { entry_for(blanks, other) } else { none }
    }

    entry = entry_for(blanks, timber)
    prove passes_at(blanks, entry) == checks.passes(plan, timber)
    if entry is some(found) { by_number[timber.number] = found }
    if passes_at(blanks, entry) { passed.push(timber) } else { missing.push(timber) }
  }

  Tally { passed, missing, blanks, by_number }
}

fn entry_for(blanks: [Judgment], timber: Timber) -> Entry? {
  blank = try blanks.find_where(it => it.row.timbers.has(timber))
  Entry { blank, verdict: try blanks[blank].verdicts.find_where(it => it.timber == timber) }
}

fn passes_at(blanks: [Judgment], entry: Entry?) -> Bool {
  entry is some(found) and blanks[found.blank].verdicts[found.verdict].passes()
}

// A timber that isn't placed has no blank and no verdict.
pub fn Tally.blank_of(self, number: Int) -> read Judgment? {
  @blanks[(try @by_number.get(number)).blank]
}

pub fn Tally.verdict_on(self, number: Int) -> read Verdict? {
  entry = try @by_number.get(number)
  @blanks[entry.blank].verdicts[entry.verdict]
}

pub table Standing | label: Str {
  passes           | "passes"
  fails_checks     | "fails"
  not_placed       | "not placed"
}

pub fn Tally.standing_of(self, timber: Timber) -> Standing {
  if passes_at(@blanks, @by_number.get(timber.number)) {
    :passes
  } else if timber.place is none {
    :not_placed
  } else {
    :fails_checks
  }
}

pub fn Tally.inked(self) -> List<Judgment> { @blanks.filter(judged => judged.is_sawn()) }

// The numbers of each group that no through cut parts. A blank that isn't inked is in no cut's way.
pub fn Tally.locked_groups(self, kerf: Kerf) -> List<List<Int>> {
  sawing.locked_groups(sawing.members(@blanks), kerf)
}

// Volumes in cubic millimeters. `finished` counts the timbers that pass at their ordered sizes, and
// `sawn` counts each of their blanks once, with the allowances and the spare length.
pub data Yield { log: F64, finished: F64, sawn: F64 }

pub fn Tally.volumes(self, log: trunk.Trunk) -> Yield {
  sawn_area = @inked().sum(judged => judged.row.sawn.area())
  Yield {
    log: log.volume(),
    finished: F64(@passed.sum(timber => timber.design.volume())),
    sawn: F64(sawn_area * log.length),
  }
}

pub fn Yield.percent(self) -> F64 { 100.0 * @finished / @log }
