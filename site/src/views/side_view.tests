import test_tabs { BrowserTab, css }
import ../rules/plans { Plan }
import ../rules/samples { arm, at, join, rows_in, three_arms }
import ../rules/timbers { Design }
import ../rules/trunk { Crack }
import ./visits { chip, open_with, saved, verdict }

with test_tabs

// The left, top, width and height of each such part, in millimeters.
fn boxes(tab: BrowserTab, part: Str) -> List<Text> {
  var found = List<Text>()
  for index in 1..=tab.count(css(".side-view rect")) {
    target = css(".side-view rect.{part}:nth-of-type({index})")
    if tab.count(target) == 0 { continue }
    found.push(
      ["x", "y", "width", "height"].map(name => tab.attribute(target, name) else "0").join(" ")
    )
  }

  found
}

// The row is 1,200 + 4 + 1,200 + 4 + 500 long, in the 3,507 mm from 393 to 3,900.
test "a blank is shown from the side, with its timbers and its cracked and spare lengths" {
  var plan = three_arms()
  join(edit plan, Design { ..arm, thickness: 40, length: 500 }, 1)
  plan.log.butt.cracks = [Crack { from: at(100, 0), to: at(200, 0), depth: 393 }]
  plan.log.top.cracks = [Crack { from: at(100, 0), to: at(200, 0), depth: 100 }]
  tab = open_with(plan)
  tab.click(chip(2))
  expect tab.attribute(css(".side-view svg"), "viewBox") == "0 0 4000 106"
  expect boxes(tab, "cracked") == ["0 0 393 106", "3900 0 100 106"]
  expect boxes(tab, "timber") == ["692 0 1200 106", "1896 0 1200 106", "3100 30 500 46"]
  expect boxes(tab, "selected") == ["1896 0 1200 106"]
  expect tab.texts(css(".side-view .numeral")) == ["1", "2", "4"]
  expect tab.texts(css(".side-view .lengths")) == ["Cracked 493 mm Spare 599 mm"]
  expect tab.is_visible("Crosscut at 1,896 and 3,096 mm")

  // One that fails keeps its turn in the row, but takes no length.
  expect tab.texts(css(".side-view .timber-chip")) == ["1", "2", "3", "4"]
  tab.click("In this blank: Arm 3, fails")
  expect verdict(tab) == ["Lacks 101 mm of sound length in its blank."]
  expect tab.is_visible("It takes no length while it fails")
  tab.click("In this blank: Arm 4, passes")
  expect tab.is_visible("120 × 40 × 500 mm, resaw to 126 × 46")
}

test "a timber trades places with the next, by a button or a key, and that can be undone" {
  tab = open_with(three_arms())
  tab.click(chip(3))
  expect tab.is_disabled("Trade toward the top")
  tab.click("Trade toward the butt")
  expect tab.texts(css(".side-view .numeral")) == ["1", "3", "2"]
  expect tab.is_visible("Crosscut at 1,400 and 2,600 mm")
  expect tab.attribute(css(".faces svg:first-of-type .offcut"), "d")
    == "M0 0H21V20H0ZM60 0H39V20H60Z"
  for _ in 0..2 { tab.press("[") }
  expect rows_in(saved(tab)) == [[3, 1, 2]] and tab.is_disabled("Trade toward the butt")
  tab.press("]")
  expect rows_in(saved(tab)) == [[1, 3, 2]]
  for _ in 0..3 { tab.click("Undo") }
  expect saved(tab) == three_arms() and tab.is_disabled("Undo")
}

test "every view follows crosscuts that start from the butt, as a timber is taken out" {
  tab = open_with(Plan { ..three_arms(), alignment: :from_butt })
  tab.click(chip(1))
  tab.click("Take out")
  tab.click(chip(2))
  expect boxes(tab, "timber") == ["50 0 1200 106", "1254 0 1200 106"]
  expect tab.is_visible("Crosscut at 50 and 1,250 mm")
  expect tab.attribute(css(".faces svg:first-of-type .offcut"), "d")
    == "M0 0H0.75V20H0ZM60 0H18.75V20H60Z"
  for (distance, number) in [(49, ""), (1000, "2"), (2454, "3"), (3000, "")] {
    tab.type("Crosscut", "{distance}")
    expect tab.texts(css("#crosscut .piece tspan")).join("") == number
  }

  tab.click("Ink")
  expect tab.texts(css("#cutting-list tbody tr > :nth-child(6)"))
    == ["50 and 1,250", "1,254 and 2,454"]
}
