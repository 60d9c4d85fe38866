import test_tabs { css }
import ../rules/samples { arm, at, join, put, three_arms }
import ../rules/timbers { Design }
import ./visits { chip, open_with }

with test_tabs

test "each end shows a shared blank once, under all its numbers, and marks one that fails" {
  var plan = three_arms()
  join(edit plan, Design { ..arm, width: 20 }, 1)
  tab = open_with(plan)
  for end in ["#butt", "#top"] {
    expect tab.count(css("{end} .piece")) == 1
    expect tab.texts(css("{end} .piece tspan")) == ["1", "2", "3", "4"]
    expect tab.texts(css("{end} .partly-fails .failing")) == ["4"]
    expect tab.attribute(css("{end} .piece rect"), "width") == "126"
  }

  // The faces that are drawn in it are the selected timber's.
  expect tab.attribute(css("#top .face:nth-of-type(1)"), "d") == "M91 49L209 49"
  tab.click(chip(4))
  expect tab.attribute(css("#top .selected .face:nth-of-type(1)"), "d") == "M141 49L159 49"
  expect tab.count(css(".long-labels p")) == 0
}

test "blanks that are too small for a dozen numbers are spelled out below the ends" {
  var plan = samples.round_log()
  peg = Design { ..arm, width: 20, thickness: 20, length: 330 }
  for x in [-100, 100] { put(edit plan, peg, at(x, 0)) }
  for index in 0..21 { join(edit plan, peg, 1 + index % 2) }
  tab = open_with(plan)
  expect tab.texts(css("#top .piece")) == ["1…", "2…"]
  expect tab.texts(css(".long-labels p")) == [
    "1… holds 1, 3, 5, 7, 9, 11, 13, 15, 17, 19, 21, 23. Failing: 23.",
    "2… holds 2, 4, 6, 8, 10, 12, 14, 16, 18, 20, 22.",
  ]
}
