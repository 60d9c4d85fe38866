import test_tabs { css }
import ../rules/plans { Plan }
import ../rules/samples { at, beam_and_strut, board, put, round_log, short_board }
import ../rules/timbers { Placement }
import ./visits { chip, open_with, press_along, saved, saved_place }

with test_tabs

fn one_board() -> Plan {
  var plan = round_log()
  plan.log.butt.center = at(10, 20)
  put(edit plan, board, at(120, 0))
  plan
}

test "the arrow keys nudge a timber as it's seen on the end in use" {
  tab = open_with(one_board())
  tab.click(chip(1))
  tab.press("right")
  tab.press("shift+up")
  expect saved_place(tab, 1) == Placement { butt: at(121, 10), top: at(121, 10) }
  tab.click("Move one end")
  tab.press_in(css("#butt"), "shift+right")
  expect saved_place(tab, 1) == Placement { butt: at(111, 10), top: at(121, 10) }
  expect tab.has_text(css(".inspector"), "1 mm on the butt end")
}

test "a timber can be turned, laid along the grain and taken out" {
  tab = open_with(one_board())
  tab.click(chip(1))
  tab.click("Turn")
  expect tab.attribute(css("#top .piece rect"), "height") == "206"
  tab.click("Follow the grain")
  expect saved_place(tab, 1) == Placement { butt: at(130, 20), top: at(120, 0), is_turned: true }
  tab.click("Take out")
  tab.press("delete")
  tab.press("r")
  expect saved_place(tab, 1) is none and tab.count(css(".piece")) == 0
}

test "keys other than Escape wait until a drag is over" {
  tab = open_with(one_board())
  press_along(tab, :top, [at(120, 0), at(120, 50)])
  tab.press("delete")
  tab.pointer_up()
  expect saved_place(tab, 1)?.top == at(120, 50)
  tab.press("ctrl+z")
  expect saved(tab) == one_board() and tab.is_disabled("Undo")
}

test "a timber that the search can't place can be put in the log with the keys" {
  var plan = round_log()
  plan.log.butt.center = at(10, 20)
  _ = plan.order.add(timbers.Design { ..short_board, width: 520 })
  tab = open_with(plan)
  tab.press_in(chip(1), "enter")
  tab.press_in("Put it at the center", "enter")
  tab.press("right")
  expect saved_place(tab, 1) == Placement { butt: at(11, 20), top: at(1, 0) }
  expect visits.verdict(tab) == ["Runs out of the log at the top end."]
}

test "nudging, turning and following the grain move the whole blank" {
  var plan = beam_and_strut()
  plan.log.butt.center = at(10, 20)
  tab = open_with(plan)
  tab.click(chip(2))
  for key in ["shift+right", "r", "g"] { tab.press(key) }
  expect saved_place(tab, 1) == Placement { butt: at(20, 170), top: at(10, 150), is_turned: true }
  expect saved_place(tab, 2) == Placement { butt: at(20, 170), top: at(10, 150) }
  expect tab.attribute(css("#top .piece rect"), "height") == "206"
  for _ in 0..3 { tab.click("Undo") }
  expect saved(tab) == plan
}

test "taking a timber out leaves the rest where they are, in a blank that's just their size" {
  tab = open_with(beam_and_strut())
  expect samples.cuts_in(saved(tab)) == [(498, 2498), (2502, 3502)]
  tab.click(chip(1))
  tab.click("Take out")
  expect saved_place(tab, 2) == Placement { butt: at(0, 150), top: at(0, 150), is_turned: true }
  expect ["width", "height"].map(side => tab.attribute(css("#top .piece rect"), side))
    == ["156", "86"]
  expect samples.cuts_in(saved(tab)) == [none, (1500, 2500)]
  tab.click("Undo")
  expect saved(tab) == beam_and_strut()
}

test "a timber says what it lacks while it shares a blank, and why once it's alone" {
  var plan = samples.log_of(700, 700)
  put(edit plan, samples.arm, at(150, 0))
  samples.join(edit plan, timbers.Design { ..samples.arm, length: 4100 }, 1)
  tab = open_with(plan)
  tab.click(chip(2))
  expect visits.verdict(tab) == ["Lacks 1,304 mm of sound length in its blank."]
  tab.click(chip(1))
  expect tab.is_visible("Crosscut at 1,400 and 2,600 mm")
  tab.click("Take out")
  tab.click(chip(2))
  expect visits.verdict(tab) == ["Longer than the log, which is 4,000 mm."]
}
