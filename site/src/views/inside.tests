import test_tabs { css }
import ../rules/samples { at, board, put, round_log, short_board }
import ../rules/timbers { Design }
import ../rules/trunk { Crack }
import ./visits { chip, open_with, press_along }

with test_tabs

test "the crosscut shows a timber and the center where they are, and finds a hidden fault" {
  var plan = round_log()
  plan.log.top.center = at(20, 0)
  put(edit plan, Design { ..short_board, avoids_center: true }, at(0, -40), top: at(0, 120))
  tab = open_with(plan)
  tab.type("Crosscut", "3000")
  expect tab.attribute(css("#crosscut .piece rect"), "y") == "62"
  expect tab.attribute(css("#crosscut .center"), "cx") == "15"

  tab.click(chip(1))
  tab.click("Show the crosscut")
  expect tab.is_visible("1,000 mm from the butt")
  expect tab.attribute(css("#crosscut .piece.fails rect"), "y") == "-18"
  expect tab.count(css(".beam.fails")) == 1
}

test "the arrow keys on the slider don't nudge the selected timber" {
  var plan = round_log()
  put(edit plan, board, at(0, 0))
  tab = open_with(plan)
  tab.click(chip(1))
  tab.press_in("Crosscut", "right")
  expect tab.is_disabled("Undo")
}

// The beam is cut at 498 and 2,498, and the strut at 2,502 and 3,502.
test "the crosscut shows which timber of a blank is cut there, and none in an offcut" {
  tab = open_with(samples.beam_and_strut())
  for (distance, number) in [
    (497, ""), (498, "1"), (2498, "1"), (2500, ""), (3503, ""), (2502, "2"),
  ] {
    tab.type("Crosscut", "{distance}")
    expect tab.texts(css("#crosscut .piece tspan")).join("") == number
    expect tab.count(css("#crosscut .offcut")) == Int(number == "")
    expect tab.count(css("#crosscut .resawn")) == Int(number == "2")
  }

  expect tab.attribute(css("#crosscut .piece rect"), "width") == "206"
  expect tab.attribute(css("#crosscut .resawn"), "d") == "M-78 193L78 193L78 107L-78 107Z"
  expect tab.count(css(".beam")) == 1
}

test "five timbers in one blank go by a range, by the one that's cut, or by the lowest" {
  var plan = samples.five_short_arms(at(150, 0))
  plan.log.butt.cracks = [Crack { from: at(100, 0), to: at(200, 0), depth: 200 }]
  plan.alignment = :from_butt
  tab = open_with(plan)
  tab.click(chip(5))
  expect tab.is_visible("Crosscut at 3,016 and 3,716 mm")
  tab.type("Crosscut", "2000")
  expect tab.texts(css("#crosscut .piece")) == ["3"] and tab.texts(css(".beam")) == ["1…"]
  tab.click("Ink")
  expect tab.has_text(css("#trim"), "More comes off for timbers 1–5, to clear a crack.")
  tab.click("Lay out")
  press_along(tab, :top, [at(150, 0), at(150, 400)])
  expect tab.texts(css(".carried")) == ["Timbers 1–5"]
}

test "a blank in which every timber fails is marked so, with all its numbers on the crosscut" {
  tab = open_with(samples.five_short_arms(at(300, 0)))
  expect tab.texts(css("#crosscut .piece.fails")) == ["1–5"]
  expect tab.texts(css(".beam.fails")) == ["1…"]
}

test "the crosscut's wood and cracks are cut off at its own bark" {
  tab = open_with(round_log())
  id = tab.attribute(css("#crosscut [id]"), "id") else panic("it has a clip path")
  expect tab.count(css("#{id}")) == 1
  expect tab.count(css("#crosscut [clip-path='url(#{id})']")) == 2
}
