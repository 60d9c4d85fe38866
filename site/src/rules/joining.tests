import ./samples { arm, at, beam, cuts_in, post, put, strut, three_arms }
import ./timbers { Design }

// Each offer's timbers, and whether the new one would be turned.
fn offered(take plan: Plan, design: Design) -> List<(List<Int>, Bool)> {
  number = plan.order.add(design)
  offers(plan, Timber { number, design }).map(offer => (offer.row.numbers(), offer.place.is_turned))
}

test "a blank is offered only if the timber fits the length that's left, with a saw's width" {
  var plan = three_arms()
  expect offered(plan, Design { ..post, length: 389 }) == []
  expect offered(plan, Design { ..post, length: 388 }) == [([1, 2, 3], false)]
  samples.join(edit plan, Design { ..post, length: 388 }, 1)
  expect cuts_in(plan)[0] == (0, 1200) and cuts_in(plan)[3] == (3612, 4000)
}

test "a timber has to fit the blank's section, and is turned only if it must be" {
  var plan = samples.log_of(700, 700)
  put(edit plan, Design { ..beam, length: 2000 }, at(0, 150))
  expect offered(plan, Design { ..post, width: 101, thickness: 101, length: 500 }) == []
  expect offered(plan, strut) == [([1], true)]
  expect offered(plan, Design { ..strut, thickness: 100 }) == [([1], false)]
}

test "a blank that fails only by this timber's crowding is offered, and its own isn't" {
  var plan = samples.log_of(700, 700)
  put(edit plan, arm, at(150, 0))
  second = put(edit plan, arm, at(160, 0))
  expect offers(plan, second).map(offer => offer.row.numbers()) == [[1]]
  expect offered(plan, arm) == []
  plan.order.join(2, 1, false)
  expect offers(plan, plan.order.timbers[1]) == []
}

// The model joins the timber to each other blank, each way up, and looks at what comes of it.
test "the offers are just the joins that pass and enlarge nothing" (seed: u32) {
  set_time_limit(120s)
  plan = samples.jumble(seed)
  timber = plan.order.timbers[seed % 12]
  var expected = List<(List<Int>, Bool)>()
  for row in rows.rows_in(plan.order) {
    if row.has(timber.number) { continue }
    for is_turned in [false, true] {
      var joined = copy plan
      joined.order.join(timber.number, row.timbers[0].number, is_turned)
      moved = joined.order.timbers[seed % 12]
      if checks.passes(joined, moved) and rows.row_of(joined.order, moved)?.sawn == row.sawn {
        expected.push((row.numbers(), is_turned))
        break
      }
    }
  }

  found = offers(plan, timber).map(offer => (offer.row.numbers(), offer.place.is_turned))
  expect found.sorted() == expected.sorted()
}

test "the jumbles often have a blank to offer" {
  plans = List.filled_by(50, seed => samples.jumble(seed))
  expect plans.count(plan => not offers(plan, plan.order.timbers[11]).is_empty()) >= 10
}
