// What a plan gets from the log, and what it doesn't.
import ./checks { Judgment }
import ./plans { Kerf, Plan }
import ./sawing
import ./timbers { Timber }
import ./trunk

// A timber that's placed but fails its checks is missing too, since it mustn't be sawn.
pub data Tally { passed: List<Timber>, missing: List<Timber>, blanks: List<Judgment> }

pub fn tally(plan: Plan) -> Tally {
  claim every timber in result.passed { checks.passes(plan, timber) }
  claim every timber in result.missing { not checks.passes(plan, timber) }

  // The two lists together are the order, with nothing dropped, added or repeated.
  claim is_permutation(result.passed + result.missing, plan.order.timbers)

  // The blanks and the crosscuts that it lists are those that the promises are about.
  claim every timber in plan.order.timbers {
    result.blanks.first_where(it => it.row.timbers.has(timber)) == checks.judgment_of(plan, timber)
  }

  blanks = checks.judge_all(plan)
  var passed = List<Timber>(), missing = List<Timber>()
  for index, timber in plan.order.timbers {
    invariant is_permutation(passed + missing, plan.order.timbers[..index])
    invariant every earlier in missing { not checks.passes(plan, earlier) }

    if blanks.first_where(it => it.row.timbers.has(timber)) is some(judged)
        and judged.verdict_on(timber) is some(verdict)
        and verdict.passes() {
      passed.push(timber)
    } else {
      missing.push(timber)
    }
  }

  Tally { passed, missing, blanks }
}

// The blanks that are inked and sawn, which are those in which some timber passes.
pub fn Tally.inked(self) -> List<Judgment> {
  @blanks.filter(judged => judged.verdicts.any(verdict => verdict.passes()))
}

// The numbers of each group that no through cut parts. A blank that isn't inked is in no cut's way.
pub fn Tally.locked_groups(self, kerf: Kerf) -> List<List<Int>> {
  sawing.locked_groups(sawing.members(@blanks), kerf)
}

// Volumes in cubic millimeters. `finished` counts the timbers that pass at their ordered sizes, and
// `sawn` counts each of their blanks once, with the allowances and the spare length.
pub data Yield { log: F64, finished: F64, sawn: F64 }

pub fn Tally.volumes(self, log: trunk.Trunk) -> Yield {
  sawn_area = @inked().sum(judged => judged.row.sawn.area())
  Yield {
    log: log.volume(),
    finished: F64(@passed.sum(timber => timber.design.volume())),
    sawn: F64(sawn_area * log.length),
  }
}

pub fn Yield.percent(self) -> F64 { 100.0 * @finished / @log }
