import test_tabs { BrowserTab, css }
import ../rules/plans { Plan }
import ../rules/samples { at, board, put, round_log }
import ../rules/timbers
import ../rules/trunk { Crack }
import ./visits { open_with, press_along, progress, saved, stroke }

with test_tabs

fn open_trace(plan: Plan) -> BrowserTab {
  tab = open_with(plan)
  tab.click("Trace")
  tab
}

fn enter(tab: BrowserTab, end: Str, field: Str, text: Str) {
  tab.type(css("[data-end={end}] [name={field}]"), text)
  tab.press("enter")
}

test "a stroke round an end traces its bark, as one step for Undo" {
  tab = open_trace(round_log())
  stroke(tab, :butt, [at(280, 0), at(0, 260), at(-240, 0), at(0, -220), at(280, 0)])
  expect tab.texts(css("figcaption")) == ["Butt end 520 × 480 mm", "Top end 500 × 500 mm"]

  // The right of the butt's drawing is side A, where x is negative.
  expect saved(tab).log.butt.bark.corners()[24] == at(-280, 0)
  expect tab.value(css("[data-end=butt] [name=wide]")) == "520"
  tab.click("Undo")
  expect saved(tab) == round_log()
}

test "the sapwood and the center have their own pens, and the center stays in the wood" {
  tab = open_trace(round_log())
  tab.click("Sapwood")
  stroke(tab, :top, [at(150, 0)])
  tab.click("Center")
  stroke(tab, :butt, [at(0, 0), at(30, 20), at(310, 310)])
  log = saved(tab).log
  expect log.top.sap_line.radii[0] == 150 and log.top.bark == round_log().log.top.bark
  expect log.butt.center == at(-30, 20) and tab.value(css("[data-end=butt] [name=right]")) == "30"
}

test "a new crack spoils the whole length until its depth is entered" {
  var plan = round_log()
  put(edit plan, timbers.Design { ..board, length: 3500 }, at(0, 100))
  tab = open_trace(plan)
  tab.click("Crack")
  stroke(tab, :top, [at(50, 50)])
  stroke(tab, :top, [at(0, 0), at(40, 40), at(10, 150)])
  expect saved(tab).log.top.cracks == [Crack { from: at(0, 0), to: at(10, 150), depth: 4000 }]
  tab.click("Lay out")
  expect progress(tab)[0] == "0 of 1"
  tab.click("Trace")
  enter(tab, "top", "depth", "500")
  tab.click("Lay out")
  expect progress(tab)[0] == "1 of 1"
  tab.click("Trace")
  tab.click("Remove crack 1 from the top end")
  expect saved(tab) == plan
}

test "Escape drops a stroke, and so does leaving the screen" {
  tab = open_trace(round_log())
  press_along(tab, :top, [at(100, 0), at(0, 100)])
  tab.press("escape")
  tab.pointer_up()
  press_along(tab, :top, [at(100, 0), at(0, 100)])
  tab.press_in("Lay out", "enter")
  tab.pointer_up()
  expect saved(tab) == round_log() and tab.texts(css("figcaption"))[1] == "Top end 500 × 500 mm"
}

test "an end can be entered from a tape measure" {
  tab = open_trace(round_log())
  tab.type(css("[data-end=butt] [name=wide]"), "820")
  tab.type(css("[data-end=butt] [name=high]"), "760")
  enter(tab, "butt", "sapwood", "30")
  enter(tab, "butt", "right", "25")
  enter(tab, "butt", "up", "-15")
  tab.type("Log length, mm", "5000")
  tab.press("enter")
  log = saved(tab).log
  expect log.butt == trunk.Section { ..trunk.oval_section(820, 760, 30), center: at(-25, -15) }
  expect log.length == 5000
}

test "a center outside the bark is refused, or reported if the bark leaves it there" {
  tab = open_trace(round_log())
  enter(tab, "top", "up", "260")
  expect tab.is_visible("The center of the rings has to be inside the bark.")
    and saved(tab) == round_log()
  enter(tab, "top", "up", "200")
  enter(tab, "top", "high", "300")
  expect tab.has_text(css(".alert"), "outside the bark on the top end")
}

test "the ruler's marks are as far from the cross as they say" {
  tab = open_trace(round_log())
  marks = css("#top .ruler text[text-anchor]")
  expect tab.texts(marks) == ["100", "100", "200", "200"]
  expect tab.texts(css("#top .ruler text[x='-200']")) == ["200"]
}
