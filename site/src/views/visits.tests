// Helpers for the page tests.
import json
import test_tabs { BrowserTab, css, open_blank_tab }
import ../rules/blank { End }
import ../rules/geometry { Point }
import ../rules/plans { Plan }
import ../rules/timbers { Placement }

// Opens the page as if this plan had been saved on an earlier visit.
pub fn open_with(plan: Plan) -> BrowserTab {
  tab = open_blank_tab()
  tab.store(:local, "plan", json.encode(plan))
  tab.visit("/")
  tab
}

pub fn saved(tab: BrowserTab) -> Plan {
  json.try_decode<Plan>(tab.stored(:local, "plan") else "") else panic("no plan is saved")
}

pub fn saved_place(tab: BrowserTab, number: Int) -> Placement? {
  (saved(tab).order.find(number) else panic("no timber has this number")).place
}

pub fn verdict(tab: BrowserTab) -> List<Text> { tab.texts(css(".verdict li")) }

// How many timbers pass, and the yield.
pub fn progress(tab: BrowserTab) -> List<Text> { tab.texts(css("#passing, #yield")) }

pub fn chip(number: Int) -> Text { css("#chip-{number}") }

// Points are given as they're drawn: in millimeters to the right of the ink cross, and above it.
pub fn point(tab: BrowserTab, end: End, spot: Point) {
  tab.point_at(css("#{end.name}"), F64(spot.x), F64(-spot.y))
}

// Presses at the first point, and moves through the rest without letting go.
pub fn press_along(tab: BrowserTab, end: End, path: [Point]) {
  point(tab, end, path[0])
  tab.pointer_down()
  for spot in path[1..] { point(tab, end, spot) }
}

pub fn stroke(tab: BrowserTab, end: End, path: [Point]) {
  press_along(tab, end, path)
  tab.pointer_up()
}

// Moves the pen as you face the end, 10 mm at a time with Shift and then by single millimeters.
pub fn steer(tab: BrowserTab, right: Int, up: Int) {
  for (distance, back, forth) in [(right, "left", "right"), (up, "down", "up")] {
    key = if distance < 0 { back } else { forth }
    for _ in 0..distance.abs() / 10 { tab.press("shift+{key}") }
    for _ in 0..distance.abs() % 10 { tab.press(key) }
  }
}
