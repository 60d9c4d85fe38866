import ./samples { at, board, post, put, round_log }

test "only timbers that pass count toward the yield, and the rest are missing" {
  var plan = round_log()
  put(edit plan, post, at(0, 0))
  _ = plan.order.add(post)
  put(edit plan, board, at(0, 400))
  put(edit plan, board, at(0, 100))
  counted = tally(plan)
  expect counted.passed.map(timber => timber.number) == [1, 4]
  expect counted.missing.map(timber => timber.number) == [2, 3]
  expect plan.order.timbers.map(timber => counted.standing_of(timber))
    == [:passes, :not_placed, :fails_checks, :passes]

  volumes = counted.volumes(plan.log)
  expect volumes.finished == 54_000_000.0
  expect volumes.sawn == (106.0 * 106.0 + 206.0 * 36.0) * 4000.0
  expect volumes.percent().is_near(5.68, 0.01)
}

expect tally(round_log()).volumes(round_log().log).percent() == 0.0

test "a timber's number finds the blank and the verdict that the checks give it" (seed: u32) {
  plan = samples.jumble(seed)
  counted = tally(plan)
  for timber in plan.order.timbers {
    judged = checks.judgment_of(plan, timber)
    expect counted.blank_of(timber.number) == judged
    expect counted.verdict_on(timber.number) == judged?.verdict_on(timber)
    expect (counted.standing_of(timber) == :passes) == checks.passes(plan, timber)
  }
}
