import test_tabs { BrowserTab, css }
import ../rules/pens { Pen }
import ../rules/samples { at, one_post, put, wide_post }
import ../views/visits {
  chip, open_with, point, press_along, progress, saved, saved_place, steer, stroke,
}

with test_tabs

// The crack runs through the post, and the crack pen is still in hand.
fn open_and_crack_the_post() -> BrowserTab {
  tab = open_with(one_post())
  tab.click("Trace")
  tab.click("Crack")
  stroke(tab, :top, [at(100, 0), at(300, 0)])
  tab
}

fn expect_just_the_first_crack(tab: BrowserTab) {
  expect tab.count(css("#top .crack")) == 1
  expect tab.attribute(css("#top .crack"), "d") == "M100 0L300 0"
}

test "Ctrl+Z in the middle of a keyed stroke leaves the crack before it" {
  tab = open_and_crack_the_post()
  for (right, up) in [(0, 100), (-50, 0)] {
    steer(tab, right, up)
    tab.press("space")
  }

  expect tab.count(css("#top .crack")) == 2
  tab.press("ctrl+z")
  expect_just_the_first_crack(tab)
  steer(tab, 0, 100)
  tab.press("enter")
  tab.click("Lay out")
  expect_just_the_first_crack(tab)
  expect progress(tab)[0] == "0 of 1"

  tab.press("ctrl+z")
  expect saved(tab) == one_post() and progress(tab)[0] == "1 of 1"
  tab.click("Redo")
  expect_just_the_first_crack(tab)
}

test "Ctrl+Z in the middle of a stroke with the pointer leaves the crack before it" {
  tab = open_and_crack_the_post()
  press_along(tab, :top, [at(0, 100), at(-50, 100)])
  tab.press("ctrl+z")
  point(tab, :top, at(-50, 200))
  tab.pointer_up()
  tab.click("Lay out")
  expect_just_the_first_crack(tab)
  expect progress(tab)[0] == "0 of 1"
}

test "Ctrl+Z in the middle of a drag leaves the nudge before it" {
  var plan = one_post()
  put(edit plan, wide_post, at(-150, 0))
  tab = open_with(plan)
  tab.click(chip(2))
  tab.press("shift+up")
  press_along(tab, :top, [at(150, 0), at(150, 60)])
  tab.press("ctrl+z")
  tab.pointer_up()
  expect [1, 2].map(number => saved_place(tab, number)?.top) == [at(150, 0), at(-150, 10)]
}

test "Backspace takes a timber out, Ctrl+Z puts it back, and Ctrl+Y takes it out again" {
  tab = open_with(one_post())
  tab.click(chip(1))
  tab.press("backspace")
  expect saved_place(tab, 1) is none
  tab.press("ctrl+z")
  expect saved(tab) == one_post()
  tab.press("ctrl+y")
  expect saved_place(tab, 1) is none
}

// All that can be under way when Undo or Redo is pressed.
type Gesture = drawn(Pen) | keyed(Pen) | drag_on_end | drag_from_order

fn every_gesture() -> List<Gesture> {
  Pen.all.flat_map(pen => [Gesture.drawn(pen), :keyed(pen)]) + [:drag_on_end, :drag_from_order]
}

// This also puts the keys' pen back on the ink cross.
fn Gesture.choose_tool(self, tab: BrowserTab) {
  tab.click("Lay out")
  if self is :drawn(pen) | :keyed(pen) {
    tab.click("Trace")
    tab.click(pen.label)
  }
}

fn Gesture.begin(self, tab: BrowserTab) {
  match self {
    :keyed(_) => {
      tab.press_in(css("#top"), "shift+up")
      tab.press("space")
    }
    :drawn(_) | :drag_on_end => press_along(tab, :top, [at(150, 0)])
    :drag_from_order => {
      tab.hover(chip(1))
      tab.pointer_down()
    }
  }
}

// Goes on to a point that's further left at each step.
fn Gesture.extend(self, tab: BrowserTab, step: Int) {
  if self is not :keyed(_) { return point(tab, :top, at(150 - 60 * step, 100)) }
  steer(tab, -10, 0)
  tab.press("space")
}

fn Gesture.finish(self, tab: BrowserTab) {
  if self is :keyed(_) { tab.focus(css("#butt")) } else { tab.pointer_up() }
}

// The pointer is free for a button only while the keys are drawing.
fn Gesture.ways_to(self, keys: Str, button: Str) -> List<(Text, Bool)> {
  if self is :keyed(_) { [(keys, false), (button, true)] } else { [(keys, false)] }
}

fn send(tab: BrowserTab, name: Str, is_button: Bool) {
  if is_button { tab.click(name) } else { tab.press(name) }
}

// What the pens and the drags change on the top end, as it's drawn.
fn top_end(tab: BrowserTab) -> (List<Text?>, Int) {
  var drawn = [(".bark", "d"), (".heartwood", "d"), (".center", "cy")].map(
    ((part, name)) => tab.attribute(css("#top {part}"), name)
  )
  if tab.count(css("#top .piece")) > 0 { drawn.push(tab.attribute(css("#top .piece rect"), "y")) }
  (drawn, tab.count(css("#top .crack")))
}

test "Undo cancels any stroke or drag, and leaves the steps before and after it" {
  set_time_limit(2m)
  tab = open_with(one_post())
  has_history = each(true, false)
  if has_history {
    for button in ["From the butt", "From the top", "Undo"] { tab.click(button) }
  }

  (before, has_moved) = (saved(tab), each(false, true))
  for gesture in every_gesture() {
    for (name, is_button) in gesture.ways_to("ctrl+z", "Undo") {
      gesture.choose_tool(tab)
      shown = top_end(tab)
      gesture.begin(tab)
      if has_moved { gesture.extend(tab, 1) }
      send(tab, name, is_button)
      expect top_end(tab) == shown
      if gesture is not :keyed(_) { gesture.extend(tab, 2) }
      gesture.finish(tab)
      expect saved(tab) == before
    }
  }

  if has_history {
    tab.click("Redo")
    expect saved(tab).alignment == :from_top
    for _ in 0..2 { tab.click("Undo") }
  }

  expect saved(tab) == one_post() and tab.is_disabled("Undo")
}

test "Redo does nothing during any stroke or drag, which ends as it would have" {
  set_time_limit(2m)
  tab = open_with(one_post())
  for gesture in every_gesture() {
    gesture.choose_tool(tab)
    gesture.begin(tab)
    for step in 1..=2 { gesture.extend(tab, step) }
    gesture.finish(tab)
    undisturbed = saved(tab)
    expect undisturbed != one_post()
    tab.click("Undo")

    for (name, is_button) in gesture.ways_to("ctrl+shift+z", "Redo") {
      gesture.choose_tool(tab)
      gesture.begin(tab)
      gesture.extend(tab, 1)
      shown = top_end(tab)
      send(tab, name, is_button)
      expect saved(tab) == one_post() and top_end(tab) == shown
      gesture.extend(tab, 2)
      gesture.finish(tab)
      expect saved(tab) == undisturbed
      tab.click("Undo")
    }
  }
}

test "a keyed stroke stays open when Redo is pressed with nothing to redo" {
  tab = open_with(one_post())
  gesture = Gesture.keyed(:crack)
  gesture.choose_tool(tab)
  gesture.begin(tab)
  gesture.extend(tab, 1)
  box = tab.bounding_box("Redo")
  tab.point_at(css(".masthead"), box.x + box.width / 2.0, box.y + box.height / 2.0)
  tab.pointer_down()
  tab.pointer_up()
  expect saved(tab) == one_post() and tab.count(css("#top .crack")) == 1
}
