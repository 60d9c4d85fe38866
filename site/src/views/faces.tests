import test_tabs { css }
import ../rules/samples { at, board, put, round_log }
import ../rules/timbers { Design }
import ../rules/trunk { Crack }
import ./visits { chip, open_with }

with test_tabs

test "each face is named with its grain, here and on the end" {
  var plan = round_log()
  put(edit plan, board, at(150, 50))
  tab = open_with(plan)
  tab.click(chip(1))

  // The corners are 50 and 250 mm out, and 35 and 65 mm up.
  expect tab.texts(css(".faces .name")) == [
    "Upper face Rift oimasa",
    "Side B Flat itame",
    "Lower face Straight masame",
    "Side A Rift oimasa",
  ]

  expect tab.attribute(css("#top .face[data-grain=straight]"), "d") == "M249 36L51 36"
  expect tab.attribute(css(".faces svg:nth-of-type(4) .sapwood"), "d") == ""
  expect tab.attribute(css(".faces svg:nth-of-type(2) .sapwood"), "d") != ""
}

test "the crosscuts are clear of a crack, and share out the spare length" {
  var plan = round_log()
  plan.log.butt.cracks.push(Crack { from: at(0, -50), to: at(0, 50), depth: 600 })
  put(edit plan, Design { ..board, length: 3000 }, at(0, 0))
  tab = open_with(plan)
  tab.click(chip(1))
  expect tab.is_visible("Crosscut at 800 and 3,800 mm")
  expect tab.attribute(css(".faces svg:first-of-type .offcut"), "d")
    == "M0 0H12V20H0ZM60 0H57V20H60Z"
}

test "a timber that fails in a blank of its own shows where it would be cut, from the chosen end" {
  var plan = round_log()
  plan.alignment = :from_top
  (length, cuts) = each((3000, "950 and 3,950"), (4001, "0 and 4,000"))
  put(edit plan, Design { ..board, length }, at(250, 0))
  tab = open_with(plan)
  tab.click("Board 1, fails")
  expect tab.is_visible("Crosscut at {cuts} mm")
}
