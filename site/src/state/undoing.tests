import test_tabs { BrowserTab, css }
import ../rules/samples { at, one_post, put, wide_post }
import ../views/visits {
  chip, open_with, point, press_along, progress, saved, saved_place, steer, stroke,
}

with test_tabs

// The crack runs through the post, and the crack pen is still in hand.
fn open_and_crack_the_post() -> BrowserTab {
  tab = open_with(one_post())
  tab.click("Trace")
  tab.click("Crack")
  stroke(tab, :top, [at(100, 0), at(300, 0)])
  tab
}

fn expect_just_the_first_crack(tab: BrowserTab) {
  expect tab.count(css("#top .crack")) == 1
  expect tab.attribute(css("#top .crack"), "d") == "M100 0L300 0"
}

test "Ctrl+Z in the middle of a keyed stroke leaves the crack before it" {
  tab = open_and_crack_the_post()
  for (right, up) in [(0, 100), (-50, 0)] {
    steer(tab, right, up)
    tab.press("space")
  }

  expect tab.count(css("#top .crack")) == 2
  tab.press("ctrl+z")
  expect_just_the_first_crack(tab)
  steer(tab, 0, 100)
  tab.press("enter")
  tab.click("Lay out")
  expect_just_the_first_crack(tab)
  expect progress(tab)[0] == "0 of 1"

  tab.press("ctrl+z")
  expect saved(tab) == one_post() and progress(tab)[0] == "1 of 1"
  tab.click("Redo")
  expect_just_the_first_crack(tab)
}

test "Ctrl+Z in the middle of a stroke with the pointer leaves the crack before it" {
  tab = open_and_crack_the_post()
  press_along(tab, :top, [at(0, 100), at(-50, 100)])
  tab.press("ctrl+z")
  point(tab, :top, at(-50, 200))
  tab.pointer_up()
  tab.click("Lay out")
  expect_just_the_first_crack(tab)
  expect progress(tab)[0] == "0 of 1"
}

test "Ctrl+Z in the middle of a drag leaves the nudge before it" {
  var plan = one_post()
  put(edit plan, wide_post, at(-150, 0))
  tab = open_with(plan)
  tab.click(chip(2))
  tab.press("shift+up")
  press_along(tab, :top, [at(150, 0), at(150, 60)])
  tab.press("ctrl+z")
  tab.pointer_up()
  expect [1, 2].map(number => saved_place(tab, number)?.top) == [at(150, 0), at(-150, 10)]
}
