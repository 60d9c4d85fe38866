import test_tabs { BrowserTab, css }
import ../rules/samples { at, pinwheel, put }
import ./visits { chip, open_with, point, press_along, progress, saved, verdict }

with test_tabs

const warning = "Timbers 1, 2, 3 and 4 are locked: no through cut parts them."

fn warnings(tab: BrowserTab) -> List<Text> { tab.texts(css(".locks strong")) }

test "locked timbers pass, but the layout and each one's verdict warn of them" {
  tab = open_with(pinwheel())
  expect progress(tab)[0] == "5 of 5" and warnings(tab) == [warning] and saved(tab) == pinwheel()
  tab.click(chip(5))
  expect verdict(tab) == ["Passes along its whole length."]
  tab.click(chip(1))
  expect verdict(tab) == ["Passes along its whole length.", warning]

  for _ in 0..9 {
    tab.press("shift+left")
    tab.press("left")
  }

  expect warnings(tab) == [warning]
  tab.press("left")
  expect not tab.is_visible(css(".locks")) and verdict(tab) == ["Passes along its whole length."]
}

test "the warning follows a drag, and doesn't shift the drawing under it" {
  tab = open_with(pinwheel())
  before = tab.bounding_box(css("#top"))
  press_along(tab, :top, [at(-52, 102), at(-170, 102)])
  expect warnings(tab) == [] and tab.bounding_box(css("#top")) == before
  point(tab, :top, at(-100, 102))
  expect warnings(tab) == [warning]
}

test "the printed sheet names each locked group, and still gives its ink lines" {
  var plan = samples.log_of(1000, 1000)
  for timber in samples.bare_pinwheel().order.timbers {
    place = timber.place else panic("every beam is placed")
    for x in [160, -160] {
      put(edit plan, timber.design, place.top.plus(at(x, 0)), is_turned: place.is_turned)
    }
  }

  tab = open_with(plan)
  tab.click("Ink")
  tab.set_printing(true)
  expect tab.is_visible(css(".locks")) and tab.count(css("#ink-top tbody tr")) == 8
  expect warnings(tab) == [
    "Timbers 1, 3, 5 and 7 are locked: no through cut parts them.",
    "Timbers 2, 4, 6 and 8 are locked: no through cut parts them.",
  ]
}
