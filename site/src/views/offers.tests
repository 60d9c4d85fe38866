import test_tabs { BrowserTab, css }
import ../rules/samples { arm, at, post, put, rows_in }
import ../rules/timbers { Design, Placement }
import ./visits { chip, open_with, progress, saved, saved_place, verdict }

with test_tabs

fn offered(tab: BrowserTab) -> List<Text> { tab.texts(css(".offers button")) }

test "a timber joins a blank last, by the pointer or the keys, and leaves its old place" {
  var plan = samples.log_of(700, 700)
  put(edit plan, arm, at(150, 0))
  _ = plan.order.add(arm)
  put(edit plan, arm, at(-150, 0))
  tab = open_with(plan)
  tab.click(chip(2))
  expect offered(tab) == ["Join 1 126 × 106", "Join 3 126 × 106"]
  tab.click("Join 1 126 × 106")
  expect offered(tab) == ["Join 3 126 × 106"]
  tab.press_in(chip(3), "enter")
  tab.press_in("Join 1, 2 126 × 106", "enter")
  expect rows_in(saved(tab)) == [[1, 2, 3]] and progress(tab)[0] == "3 of 3"
  expect tab.is_visible("Crosscut at 2,604 and 3,804 mm")
  expect offered(tab) == [] and tab.is_visible("It could join no other blank.")
  tab.press("[")
  expect rows_in(saved(tab)) == [[1, 3, 2]]
  for _ in 0..3 { tab.click("Undo") }
  expect saved(tab) == plan
}

test "a timber that has to be turned says so, and joins turned" {
  var plan = samples.log_of(700, 700)
  put(edit plan, Design { ..samples.beam, length: 2000 }, at(0, 150))
  _ = plan.order.add(samples.strut)
  tab = open_with(plan)
  tab.click(chip(2))
  tab.click("Join 1 206 × 106, turned")
  expect saved_place(tab, 2) == Placement { butt: at(0, 150), top: at(0, 150), is_turned: true }
  expect tab.is_visible("80 × 150 × 1,000 mm, resaw to 86 × 156")
  expect tab.is_visible("Crosscut at 2,502 and 3,502 mm")
}

test "a timber can join a locked blank by hand, and is named with it" {
  plan = samples.pinwheel_and_peg()
  tab = open_with(plan)
  tab.click(chip(5))
  tab.click("Join 1 200 × 100")
  expect verdict(tab) == [
    "Passes along its whole length.",
    "Timbers 1, 2, 3, 4 and 5 are locked: no through cut parts them.",
  ]
}
