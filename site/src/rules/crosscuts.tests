import ./blank { End }
import ./plans { Alignment }
import ./samples { at, cuts_in, one_rafter, three_arms }
import ./timbers { Placement }
import ./trunk { Crack }

fn cuts_when(plan: Plan, alignment: Alignment, trim: plans.EndTrim = 50) -> List<(Int, Int)?> {
  cuts_in(Plan { ..plan, alignment, end_trim: trim })
}

test "a timber is cut from the middle of its blank, or the trim's distance from either end" {
  expect cuts_in(one_rafter()) == [(1200, 4800)]
  expect cuts_when(one_rafter(), :from_butt) == [(50, 3650)]
  expect cuts_when(one_rafter(), :from_top) == [(2350, 5950)]
}

test "a row keeps its order from the butt, whichever end its crosscuts start from" {
  expect cuts_when(three_arms(), :from_butt) == [(50, 1250), (1254, 2454), (2458, 3658)]
  expect cuts_when(three_arms(), :from_top) == [(342, 1542), (1546, 2746), (2750, 3950)]
  expect cuts_when(three_arms(), :from_top, trim: 0)[2] == (2800, 4000)
  expect cuts_when(three_arms(), :centered, trim: each(0, 50, 500))[0] == (196, 1396)
}

test "squaring wood comes after the trim" {
  var plan = three_arms()
  plan.order.move_blank(1, Placement { butt: at(150, 0), top: at(250, 40) })
  expect cuts_when(plan, :from_butt) == [(50, 1255), (1259, 2464), (2468, 3673)]
}

test "a row starts where a crack ends, if that's deeper than the trim" {
  var plan = one_rafter()
  (depth, start) = each((49, 50), (50, 50), (51, 51), (900, 900))
  for end in End.all {
    plan.log.end(end).cracks = [Crack { from: at(100, 0), to: at(200, 0), depth }]
  }

  expect cuts_when(plan, :from_butt) == [(start, start + 3600)]
  expect cuts_when(plan, :from_top) == [(2400 - start, 6000 - start)]
}

// The arms leave 392 mm.
test "a row that can't spare the whole trim gets what it can spare, and still passes" {
  var plan = three_arms()
  trim = each(392, 393, 500)
  expect cuts_when(plan, :from_butt, trim: trim) == [(392, 1592), (1596, 2796), (2800, 4000)]
  expect cuts_when(plan, :from_top, trim: trim) == [(0, 1200), (1204, 2404), (2408, 3608)]
  plan.log.top.cracks = [Crack { from: at(100, 0), to: at(200, 0), depth: 380 }]
  expect cuts_when(plan, :from_butt, trim: trim) == [(12, 1212), (1216, 2416), (2420, 3620)]
}
