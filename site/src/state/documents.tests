import json
import test_tabs { BrowserTab, css, open_tab }
import ../rules/samples { at, post, put, round_log }
import ../views/visits { open_with, progress, saved }

with test_tabs

fn open_bytes(tab: BrowserTab, bytes: [u8]) {
  tab.add_file("plan.json", "application/json", bytes)
  tab.type(css(".masthead input[type=file]"), "plan.json")
}

test "a plan that's downloaded opens again as it was" {
  var plan = round_log()
  put(edit plan, post, at(10, 20), top: at(30, 40))
  first = open_with(plan)
  first.click("Download")
  second = open_tab("/", browser: "another")
  open_bytes(second, first.downloads()[0].body)
  expect saved(second) == plan
}

test "a file that breaks a limit is refused, and the plan stays" {
  tab = open_with(round_log())
  open_bytes(tab, json.encode(example.cypress()).replace(`"kerf":4`, `"kerf":0`).bytes)
  expect tab.is_visible("plan.json isn't a plan that this page can read.")
    and saved(tab) == round_log()
}

test "a new log starts on the tracing screen, with or without the order" {
  tab = open_tab("/")
  tab.click("New")
  tab.click("New log for this order")
  expect tab.texts(css("figcaption")) == ["Butt end 600 × 600 mm", "Top end 520 × 520 mm"]
  tab.click("Lay out")
  expect progress(tab)[0] == "0 of 20" and tab.count(css(".piece")) == 0
  tab.click("New")
  tab.click("New log and order")
  expect saved(tab).order.timbers.is_empty()
  tab.click("Undo")
  tab.click("Undo")
  expect saved(tab) == example.cypress()
}

test "the guide opens and closes" {
  tab = open_tab("/")
  tab.click("How it works")
  expect tab.is_visible("When a timber passes")
  tab.click("Close")
  expect not tab.is_visible("When a timber passes")
}
