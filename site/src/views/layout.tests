import test_tabs { BrowserTab, css, open_tab }
import ../rules/plans { Plan }
import ../rules/samples { at, post, put, round_log, rows_in, three_arms }
import ../rules/timbers { Design, Placement }
import ./visits {
  chip, enter, open_with, point, press_along, progress, saved, saved_place, stroke, verdict,
}

with test_tabs

// The first post is placed on side B, and the second isn't placed.
fn two_posts() -> Plan {
  var plan = round_log()
  plan.log.butt.center = at(10, 20)
  put(edit plan, post, at(100, 0))
  _ = plan.order.add(post)
  plan
}

test "a drag moves both ends, and the butt is a mirror image" {
  tab = open_with(two_posts())
  stroke(tab, :top, [at(110, 10), at(60, 90)])
  expect saved_place(tab, 1) == Placement { butt: at(50, 80), top: at(50, 80) }
  stroke(tab, :butt, [at(-50, 80), at(70, 80)])
  expect saved_place(tab, 1) == Placement { butt: at(-70, 80), top: at(-70, 80) }
  expect tab.bounding_box(css("#butt .piece")).x > tab.bounding_box(css("#butt .center")).x
  expect tab.bounding_box(css("#top .piece")).x < tab.bounding_box(css("#top .center")).x
}

test "one end can be moved alone" {
  tab = open_with(two_posts())
  tab.click("Move one end")
  stroke(tab, :butt, [at(-100, 0), at(-140, 30)])
  expect saved_place(tab, 1) == Placement { butt: at(140, 30), top: at(100, 0) }
}

test "a timber is checked as it's dragged, and Escape puts it back" {
  tab = open_with(two_posts())
  press_along(tab, :top, [at(100, 0), at(220, 0)])
  expect verdict(tab) == ["Runs out of the log at the top end."] and progress(tab)[0] == "0 of 2"
  tab.press("escape")
  point(tab, :top, at(0, 0))
  tab.pointer_up()
  expect saved(tab) == two_posts() and progress(tab)[0] == "1 of 2"
}

test "a click selects a timber without shifting it, and one on bare wood selects nothing" {
  tab = open_with(two_posts())
  stroke(tab, :top, [at(100, 0), at(102, 1)])
  expect tab.is_visible("1 · Post") and saved(tab) == two_posts()
  stroke(tab, :top, [at(-100, 0)])
  expect not tab.is_visible("1 · Post")
}

test "a timber from the order lands along the grain, a saw's width from its neighbor" {
  tab = open_with(two_posts())
  tab.hover(chip(2))
  tab.pointer_down()
  point(tab, :top, at(-16, 0))
  tab.pointer_up()
  expect saved_place(tab, 2) == Placement { butt: at(-10, 20), top: at(-20, 0) }
  expect progress(tab)[0] == "2 of 2"
}

test "dragging a placed timber from the order again moves it, and doesn't copy it" {
  tab = open_with(two_posts())
  tab.drag(chip(1), css("#top"))
  expect tab.count(css("#top .piece")) == 1 and saved_place(tab, 1)?.top == at(0, 0)
}

test "a timber that's let go off the log isn't placed" {
  tab = open_with(two_posts())
  tab.drag(chip(2), css("h1"))
  expect saved(tab) == two_posts()
  press_along(tab, :top, [at(100, 0), at(100, 360)])
  expect tab.is_visible(css(".carried"))
  tab.pointer_up()
  expect saved_place(tab, 1) is none and not tab.is_visible(css(".carried"))
}

test "a second finger doesn't take over a drag, and an interrupted one changes nothing" {
  tab = open_with(two_posts())
  tab.finger_down(css("#top"), 100.0, 0.0)
  tab.finger_move(css("#top"), 220.0, 0.0)
  tab.finger_down(css("#top"), -100.0, 0.0, finger: 2)
  tab.finger_move(css("#top"), -50.0, 0.0, finger: 2)
  tab.finger_up(finger: 2)
  expect progress(tab)[0] == "0 of 2" and saved(tab) == two_posts()
  tab.cancel_touch()
  expect progress(tab)[0] == "1 of 2" and saved(tab) == two_posts()
}

test "Undo in the middle of a drag ends the drag, and the next one works" {
  tab = open_with(two_posts())
  tab.drag(chip(2), css("#top"))
  before = saved(tab)
  press_along(tab, :top, [at(-20, 0), at(-20, 100)])
  tab.press("ctrl+z")
  point(tab, :top, at(-20, 120))
  tab.pointer_up()
  expect saved(tab) == before
  tab.press("ctrl+z")
  expect saved(tab) == two_posts()
  stroke(tab, :top, [at(100, 0), at(100, 50)])
  expect saved_place(tab, 1)?.top == at(100, 50)
}

test "a timber that's waiting can be dragged onto the butt, and then leaves the tray" {
  tab = open_with(two_posts())
  tab.hover("Place 2 · Post")
  tab.pointer_down()
  point(tab, :butt, at(100, 60))
  point(tab, :butt, at(90, 60))
  tab.pointer_up()
  expect saved_place(tab, 2) == Placement { butt: at(-90, 60), top: at(-100, 40) }
  expect tab.count(css(".tray button")) == 0
  tab.press("r")
  expect saved_place(tab, 2)?.is_turned == true
}

test "a drag on an end moves the whole blank, which snaps by its own edge" {
  var plan = three_arms()
  samples.join(edit plan, Design { ..samples.arm, width: 20, length: 300 }, 1)
  put(edit plan, post, at(-100, 0))
  tab = open_with(plan)
  tab.click(chip(4))
  stroke(tab, :top, [at(150, 0), at(23, 30)])
  expect [1, 2, 3, 4].all(number => saved_place(tab, number)?.butt == at(20, 30))
  expect tab.is_visible("4 · Arm") and rows_in(saved(tab)) == [[1, 2, 3, 4], [5]]
  tab.click("Undo")
  expect saved(tab) == plan
}

test "a blank that's dragged off the drawing takes all its timbers out" {
  tab = open_with(three_arms())
  press_along(tab, :top, [at(150, 0), at(150, 400)])
  expect tab.texts(css(".carried")) == ["Timbers 1, 2, 3"]
  tab.pointer_up()
  expect rows_in(saved(tab)) == []
  tab.click("Undo")
  expect saved(tab) == three_arms()
}

test "a timber that's dragged from the order leaves its blank, and snaps beside it" {
  tab = open_with(three_arms())
  tab.hover(chip(2))
  tab.pointer_down()
  point(tab, :top, at(23, 0))
  tab.pointer_up()
  expect rows_in(saved(tab)) == [[1, 3], [2]] and progress(tab)[0] == "3 of 3"
  expect [1, 2].map(number => saved_place(tab, number)?.top) == [at(150, 0), at(20, 0)]
  tab.click("Undo")
  expect saved(tab) == three_arms()
}

// The post is nudged to (160, 0), and is then held 60 mm above that.
fn nudge_and_hold() -> BrowserTab {
  tab = open_with(samples.one_post())
  tab.click(chip(1))
  tab.press("shift+right")
  press_along(tab, :top, [at(160, 0), at(160, 60)])
  expect lower_left_corner(tab) == ("97", "-3")
  tab
}

fn lower_left_corner(tab: BrowserTab) -> (Text?, Text?) {
  piece = css("#top .piece rect")
  (tab.attribute(piece, "x"), tab.attribute(piece, "y"))
}

test "one Escape cancels just the drag, and a second deselects" {
  tab = nudge_and_hold()
  tab.press("escape")
  expect lower_left_corner(tab) == ("97", "-63") and tab.is_visible("1 · Post")
  tab.press("escape")
  expect saved_place(tab, 1)?.top == at(160, 0) and not tab.is_visible("1 · Post")
}

test "a drag is over once another tab has changed the plan" {
  tab = nudge_and_hold()
  enter(open_tab("/"), "Saw width, mm", "5")
  expect lower_left_corner(tab) == ("97", "-63")
  point(tab, :top, at(160, 90))
  tab.pointer_up()
  expect saved_place(tab, 1)?.top == at(160, 0) and saved(tab).kerf == 5
  expect tab.is_disabled("Undo")
}

test "while a waiting timber is held where it fails, only its chip in the order says so" {
  tab = open_with(two_posts())
  tab.hover("Place 2 · Post")
  tab.pointer_down()
  point(tab, :top, at(-240, 0))
  expect tab.attribute(chip(2), "data-standing") == "fails_checks"
  expect tab.attribute(css("#waiting-2"), "data-standing") == "not_placed"
}
