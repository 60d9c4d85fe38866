import test_tabs { css, open_tab, wait }
import ../rules/example
import ../rules/samples { at, post, put, round_log }
import ../rules/timbers { Design }
import ../views/visits { chip, open_with, progress, saved, verdict }

with test_tabs

test "the page lays out a whole order, as one step for Undo" {
  tab = open_tab("/")
  tab.click("Take all out")
  expect progress(tab) == ["0 of 20", "0.0%"] and tab.is_disabled("Take all out")
  tab.click("Place the missing")
  wait(1s)
  expect progress(tab)[0] == "20 of 20" and tab.is_visible("Every timber has a place.")
  tab.click("Undo")
  expect progress(tab)[0] == "0 of 20"
}

test "the example, a full log and orders of short timbers are all placed, with nothing locked" {
  set_time_limit(2m)
  (plan, passing) = each(
    (example.cypress(), "20 of 20"),
    (samples.full_order(), "40 of 40"),
    (samples.bracket_order(), "36 of 36"),
    (samples.hall_order(), "52 of 52"),
  )

  tab = open_with(plan)
  tab.click("Place the missing")
  wait(1s)
  expect progress(tab)[0] == passing and samples.locked_in(saved(tab)) == []
}

test "a timber that fits nowhere is reported, and another is moved to where it passes" {
  var plan = round_log()
  _ = plan.order.add(Design { ..post, width: 400, thickness: 400 })
  put(edit plan, post, at(240, 0))
  tab = open_with(plan)
  tab.click(chip(1))
  tab.click("Find a place")
  expect tab.is_visible("No place was found for timber 1.") and saved(tab) == plan
  tab.click(chip(2))
  tab.click("Find a place")
  expect verdict(tab) == ["Passes along its whole length."]
  tab.click("Place the missing")
  wait(1s)
  expect tab.is_visible("No place was found for 1 timber.")
}

test "both searches place a timber that's as long as the log, with no slant" {
  var plan = samples.log_of(600, 560)
  plan.log.butt.center = at(20, 0)
  _ = plan.order.add(Design { ..samples.beam, length: 4000 })
  tab = open_with(plan)
  tab.click(chip(1))
  tab.click(each("Place the missing", "Find a place"))
  wait(1s)
  expect progress(tab)[0] == "1 of 1"
  expect visits.saved_place(tab, 1) is some(place) and place.butt == place.top
}

test "a change that's made during the search isn't overwritten" {
  var plan = round_log()
  put(edit plan, post, at(0, 0))
  _ = plan.order.add(Design { ..post, width: 400, thickness: 400 })
  tab = open_with(plan)
  tab.click("Place the missing")
  tab.click("Take all out")
  wait(1s)
  expect progress(tab)[0] == "0 of 2"
    and tab.is_visible("The plan changed, so the search was stopped.")
}
