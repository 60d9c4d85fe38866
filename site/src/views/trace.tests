import test_tabs { BrowserTab, css }
import ../rules/blank { End }
import ../rules/pens { Pen }
import ../rules/plans { Plan }
import ../rules/samples { at, board, post, put, round_log, wide_log, wide_post }
import ../rules/strokes { along_level, along_oval, expect_distances }
import ../rules/timbers
import ../rules/trunk { Crack }
import ./visits { enter, open_with, press_along, progress, saved, steer, stroke, stroke_finely }

with test_tabs

fn open_trace(plan: Plan) -> BrowserTab {
  tab = open_with(plan)
  tab.click("Trace")
  tab
}

fn field(end: End, name: Str) -> Text { css("[data-end={end.name}] [name={name}]") }

test "a stroke round an end traces its bark, as one step for Undo" {
  tab = open_trace(round_log())
  stroke(tab, :butt, [at(280, 0), at(0, 260), at(-240, 0), at(0, -220), at(280, 0)])
  expect tab.texts(css("figcaption")) == ["Butt end 520 × 480 mm", "Top end 500 × 500 mm"]

  // The right of the butt's drawing is side A, where x is negative.
  expect saved(tab).log.butt.bark.corners()[24] == at(-280, 0)
  expect tab.value(field(:butt, "wide")) == "520"
  tab.click("Undo")
  expect saved(tab) == round_log()
}

// Each pen point is slow to send to a browser, so this draws only the part of the oval that
// decides. pens.tests draws all of it.
test "only the post that's inside the line that was drawn gets ink lines" {
  set_time_limit(2m)
  var plan = wide_log()
  for x in [-221, 208] { put(edit plan, wide_post, at(x, 90)) }
  tab = open_trace(plan)
  (from, to) = each((20.0, 160.0), (160.0, 20.0))
  stroke_finely(tab, :top, along_oval(700, 500, from, to))
  tab.click("Ink")
  expect tab.texts(css(".missing li"))
    == ["1 · Post, 120 × 120 × 3,000 mm. Runs out of the log at the top end."]
  expect tab.texts(css("#ink-top tbody tr")) == ["2 145 right 271 right 153 up 27 up"]
}

test "a post with a traced notch in it gets no ink lines" {
  set_time_limit(2m)
  var plan = samples.log_of(760, 760)
  put(edit plan, timbers.Design { ..post, allowance: 0 }, at(300, 25))
  tab = open_trace(plan)
  stroke_finely(tab, :top, strokes.by_way_of([(-2.0, 380.0)] + strokes.notch + [(9.0, 380.0)]))
  tab.click("Ink")
  expect tab.texts(css(".missing li"))
    == ["1 · Post, 100 × 100 × 3,000 mm. Runs out of the log at the top end."]
}

test "a short correction follows the pen, and one Undo takes it back" {
  tab = open_trace(wide_log())
  stroke_finely(tab, :top, along_level(260.0, -140, 140))
  bark = saved(tab).log.top.bark
  expect_distances(bark, :top, [
    (90.0, 260.0), (75.0, 269.0), (105.0, 269.0), (67.5, 281.0), (112.5, 281.0),
  ])

  expect (bark.radii[..8] + bark.radii[17..]).all(radius => radius == 380)
  tab.click("Undo")
  expect saved(tab) == wide_log()
}

// A stroke that's 40 mm up would cross at 306 mm.
test "a stroke that crosses a direction at a glancing angle is followed as closely" {
  tab = open_trace(wide_log())
  stroke_finely(tab, :butt, along_level(40.45, 280, 340))
  expect_distances(saved(tab).log.butt.bark, :butt, [(7.5, 309.9)])
}

test "the sapwood and the center have their own pens, and the center stays in the wood" {
  tab = open_trace(round_log())
  tab.click("Sapwood")
  stroke(tab, :top, [at(150, 0)])
  tab.click("Center")
  stroke(tab, :butt, [at(0, 0), at(30, 20), at(310, 310)])
  log = saved(tab).log
  expect log.top.sap_line.radii[0] == 150 and log.top.bark == round_log().log.top.bark
  expect log.butt.center == at(-30, 20) and tab.value(field(:butt, "right")) == "30"
}

test "a new crack spoils the whole length until its depth is entered" {
  var plan = round_log()
  put(edit plan, timbers.Design { ..board, length: 3500 }, at(0, 100))
  tab = open_trace(plan)
  tab.click("Crack")
  stroke(tab, :top, [at(50, 50)])
  stroke(tab, :top, [at(0, 0), at(40, 40), at(10, 150)])
  expect saved(tab).log.top.cracks
    == [Crack { from: at(0, 0), bends: [at(40, 40)], to: at(10, 150), depth: 4000 }]
  tab.click("Lay out")
  expect progress(tab)[0] == "0 of 1"
  tab.click("Trace")
  enter(tab, field(:top, "depth"), "500")
  tab.click("Lay out")
  expect progress(tab)[0] == "1 of 1"
  tab.click("Trace")
  tab.click("Remove crack 1 from the top end")
  expect saved(tab) == plan
}

// The crack follows a ring, through the post. A straight line between its tips is 97 mm below it.
test "a post that a curved crack runs through gets no ink lines" {
  var plan = round_log()
  put(edit plan, post, at(0, 150))
  tab = open_trace(plan)
  tab.click("Crack")
  arc = [at(-150, 0), at(-106, 106), at(0, 150), at(106, 106), at(150, 0)]
  is_closed = each(false, true)
  stroke(tab, :top, if is_closed { arc + [at(0, -150), at(-150, 0)] } else { arc.list() })
  tab.click("Ink")
  expect tab.texts(css(".missing li"))
    == ["1 · Post, 100 × 100 × 3,000 mm. Cracks leave only 0 mm of it sound."]
}

// If the crack stayed 4 m deep, the board would pass, with its crosscuts in the other 2 m.
test "a crack whose depth wasn't entered still runs the whole log when the length is corrected" {
  var plan = round_log()
  put(edit plan, timbers.Design { ..board, length: 2000 }, at(0, 100))
  tab = open_trace(plan)
  tab.click("Crack")
  stroke(tab, :top, [at(0, 0), at(10, 150)])
  enter(tab, "Log length, mm", "6000")
  tab.click("Lay out")
  expect progress(tab)[0] == "0 of 1"
  expect saved(tab).log.top.cracks.map(crack => crack.depth) == [6000]
}

test "Escape drops a stroke, and so does leaving the screen" {
  tab = open_trace(round_log())
  press_along(tab, :top, [at(100, 0), at(0, 100)])
  tab.press("escape")
  tab.pointer_up()
  press_along(tab, :top, [at(100, 0), at(0, 100)])
  tab.press_in("Lay out", "enter")
  tab.pointer_up()
  expect saved(tab) == round_log() and tab.texts(css("figcaption"))[1] == "Top end 500 × 500 mm"
}

test "an end can be entered from a tape measure" {
  tab = open_trace(round_log())
  tab.type(field(:butt, "wide"), "820")
  tab.type(field(:butt, "high"), "760")
  enter(tab, field(:butt, "sapwood"), "30")
  enter(tab, field(:butt, "right"), "25")
  enter(tab, field(:butt, "up"), "-15")
  enter(tab, "Log length, mm", "5000")
  log = saved(tab).log
  expect log.butt == trunk.Section { ..trunk.oval_section(820, 760, 30), center: at(-25, -15) }
  expect log.length == 5000
}

test "a center outside the bark is refused, or reported if the bark leaves it there" {
  tab = open_trace(round_log())
  enter(tab, field(:top, "up"), "260")
  expect tab.is_visible("The center of the rings has to be inside the bark.")
    and saved(tab) == round_log()
  enter(tab, field(:top, "up"), "200")
  enter(tab, field(:top, "high"), "300")
  expect tab.has_text(css(".alert"), "outside the bark on the top end")
}

test "a timber can't be said to avoid a center that's outside the bark" {
  var plan = samples.log_of(600, 400)
  plan.log.top.center = at(250, 0)
  put(edit plan, timbers.Design { ..post, avoids_center: true }, at(-100, 0))
  put(edit plan, post, at(50, 0))
  tab = open_with(plan)
  tab.click("Ink")
  expect tab.texts(css("#ink-top tbody tr")) == ["2 3 left 103 right 53 up 53 down"]
  expect tab.texts(css(".missing li"))
    == ["1 · Post, 100 × 100 × 3,000 mm. The center is outside the bark, and must be marked again."]

  tab.click("Trace")
  enter(tab, field(:top, "right"), "0")
  tab.click("Lay out")
  expect progress(tab)[0] == "2 of 2"
}

test "the ruler's marks are as far from the cross as they say" {
  tab = open_trace(round_log())
  marks = css("#top .ruler text[text-anchor]")
  expect tab.texts(marks) == ["100", "100", "200", "200"]
  expect tab.texts(css("#top .ruler text[x='-200']")) == ["200"]
}

test "a crack can be marked with the keys" {
  tab = open_trace(round_log())
  tab.press_in("Crack", "enter")
  tab.focus(css("#butt"))
  steer(tab, 21, -10)
  tab.press("space")
  steer(tab, 40, 32)
  tab.press("enter")
  expect saved(tab).log.butt.cracks == [Crack { from: at(-21, -10), to: at(-61, 22), depth: 4000 }]
  expect tab.texts(css("#butt .cursor")) == ["61 right, 22 up"]
}

test "the keys draw what the pointer does, with any pen and on either end" {
  set_time_limit(2m)
  (pen, end) = (Pen.all[each(0..4)], each(End.butt, End.top))
  path = [at(40, 3), at(-1, 42), at(-30, -11)]
  tab = open_trace(round_log())
  tab.click(pen.label)
  stroke(tab, end, path)
  by_pointer = saved(tab)
  tab.click("Undo")

  tab.focus(css("#{end.name}"))
  var from = at(0, 0)
  for index, to in path {
    steer(tab, to.x - from.x, to.y - from.y)
    tab.press(if index == 2 { "enter" } else { "space" })
    from = to
  }

  expect saved(tab) == by_pointer and by_pointer != round_log()
}

test "a stroke that's begun with the keys is kept when the focus moves on, unless by Escape" {
  tab = open_trace(round_log())
  tab.focus(css("#butt"))
  steer(tab, 50, 0)
  tab.press("space")
  tab.press("escape")
  tab.focus(css("#top"))
  expect saved(tab) == round_log()
  steer(tab, 30, 0)
  tab.press("space")
  tab.focus(css("#butt"))
  expect saved(tab).log.top.bark.radii[0] == 30 and saved(tab).log.butt == round_log().log.butt
}
