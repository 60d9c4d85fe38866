// What a plan gets from the log, and what it doesn't.
import ./checks
import ./plans { Kerf, Plan }
import ./sawing
import ./timbers { Timber }
import ./trunk

// A timber that's placed but fails its checks is missing too, since it mustn't be sawn.
pub data Tally { passed: List<Timber>, missing: List<Timber> }

pub fn tally(plan: Plan) -> Tally {
  claim every timber in result.passed { checks.passes(plan, timber) }
  claim every timber in result.missing { not checks.passes(plan, timber) }

  // The two lists together are the order, with nothing dropped, added or repeated.
  claim is_permutation(result.passed + result.missing, plan.order.timbers)

  var passed = List<Timber>(), missing = List<Timber>()
  for timber in plan.order.timbers {
    if checks.passes(plan, timber) { passed.push(timber) } else { missing.push(timber) }
  }

  Tally { passed, missing }
}

// The numbers of each group that no through cut parts. A timber that fails is in no cut's way.
pub fn Tally.locked_groups(self, kerf: Kerf) -> List<List<Int>> {
  sawing.locked_groups(sawing.members(@passed), kerf)
}

// Volumes in cubic millimeters. `finished` counts the timbers that pass at their ordered sizes, and
// `sawn` counts their whole blanks, with the allowances and the spare length.
pub data Yield { log: F64, finished: F64, sawn: F64 }

pub fn Tally.volumes(self, log: trunk.Trunk) -> Yield {
  designs = @passed.map(timber => timber.design)
  sawn_area = designs.sum(design => design.sawn_width() * design.sawn_thickness())
  Yield {
    log: log.volume(),
    finished: F64(designs.sum(design => design.volume())),
    sawn: F64(sawn_area * log.length),
  }
}

pub fn Yield.percent(self) -> F64 { 100.0 * @finished / @log }
