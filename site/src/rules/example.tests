import ./checks
import ./grain
import ./rings
import ./samples

test "every timber that's placed passes, with the grain that it wants" {
  plan = cypress()
  growth = rings.growth_of(plan.log)
  for timber in plan.order.timbers {
    place = timber.place else continue
    expect checks.faults_of(plan, timber).is_empty()
    expect grain.gets_its_wish(growth, timber.design, place)
  }
}

test "nothing is locked, and three timbers are left to place" {
  expect samples.locked_in(cypress()) == []
  expect cypress().order.timbers.count(timber => timber.place is none) == 3
}
