// Helpers for the page tests.
import json
import test_tabs { BrowserTab, css, open_blank_tab }
import ../rules/blank { End }
import ../rules/geometry { Point }
import ../rules/plans { Plan }
import ../rules/strokes { Stroke }
import ../rules/timbers { Placement }

// Opens the page as if this plan had been saved on an earlier visit.
pub fn open_with(plan: Plan) -> BrowserTab {
  tab = open_blank_tab()
  tab.store(:local, "plan", json.encode(plan))
  tab.visit("/")
  tab
}

pub fn saved(tab: BrowserTab) -> Plan {
  json.try_decode<Plan>(tab.stored(:local, "plan") else "") else panic("no plan is saved")
}

pub fn saved_place(tab: BrowserTab, number: Int) -> Placement? {
  (saved(tab).order.find(number) else panic("no timber has this number")).place
}

pub fn verdict(tab: BrowserTab) -> List<Text> { tab.texts(css(".verdict li")) }

// How many timbers pass, and the yield.
pub fn progress(tab: BrowserTab) -> List<Text> { tab.texts(css("#passing, #yield")) }

pub fn chip(number: Int) -> Text { css("#chip-{number}") }

pub fn enter(tab: BrowserTab, field: Str, text: Str) {
  tab.type(field, text)
  tab.press("enter")
}

// Points are given as they're drawn: in millimeters to the right of the ink cross, and above it.
fn point_finely(tab: BrowserTab, end: End, spot: (F64, F64)) {
  tab.point_at(css("#{end.name}"), spot.0, -spot.1)
}

// Presses at the first point, and moves through the rest without letting go.
fn press_finely(tab: BrowserTab, end: End, path: Stroke) {
  point_finely(tab, end, path[0])
  tab.pointer_down()
  for spot in path[1..] { point_finely(tab, end, spot) }
}

pub fn stroke_finely(tab: BrowserTab, end: End, path: Stroke) {
  press_finely(tab, end, path)
  tab.pointer_up()
}

// These do the same in whole millimeters.
pub fn point(tab: BrowserTab, end: End, spot: Point) { point_finely(tab, end, in_floats(spot)) }

pub fn press_along(tab: BrowserTab, end: End, path: [Point]) {
  press_finely(tab, end, path.map(in_floats))
}

pub fn stroke(tab: BrowserTab, end: End, path: [Point]) {
  stroke_finely(tab, end, path.map(in_floats))
}

fn in_floats(spot: Point) -> (F64, F64) { (F64(spot.x), F64(spot.y)) }

// Moves the pen as you face the end, 10 mm at a time with Shift and then by single millimeters.
pub fn steer(tab: BrowserTab, right: Int, up: Int) {
  for (distance, back, forth) in [(right, "left", "right"), (up, "down", "up")] {
    key = if distance < 0 { back } else { forth }
    for _ in 0..distance.abs() / 10 { tab.press("shift+{key}") }
    for _ in 0..distance.abs() % 10 { tab.press(key) }
  }
}
