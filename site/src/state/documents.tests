import json
import test_tabs { BrowserTab, css, open_tab }
import ../rules/plans { Plan }
import ../rules/samples { at, one_post, post, put, round_log }
import ../rules/timbers { Design }
import ../views/visits { chip, enter, open_with, progress, saved }

with test_tabs

fn open_bytes(tab: BrowserTab, bytes: [u8]) {
  tab.add_file("plan.json", "application/json", bytes)
  tab.type(css(".masthead input[type=file]"), "plan.json")
}

test "a plan that's downloaded opens again as it was" {
  var plan = round_log()
  put(edit plan, post, at(10, 20), top: at(30, 40))
  first = open_with(plan)
  first.click("Download")
  second = open_tab("/", browser: "another")
  open_bytes(second, first.downloads()[0].body)
  expect saved(second) == plan
}

test "a file that breaks a limit is refused, and the plan stays" {
  tab = open_with(round_log())
  open_bytes(tab, json.encode(example.cypress()).replace(`"kerf":4`, `"kerf":0`).bytes)
  expect tab.is_visible("plan.json isn't a plan that this page can read.")
    and saved(tab) == round_log()
}

test "a new log starts on the tracing screen, with or without the order" {
  tab = open_tab("/")
  tab.click("New")
  tab.click("New log for this order")
  expect tab.texts(css("figcaption")) == ["Butt end 600 × 600 mm", "Top end 520 × 520 mm"]
  tab.click("Lay out")
  expect progress(tab)[0] == "0 of 20" and tab.count(css(".piece")) == 0
  tab.click("New")
  tab.click("New log and order")
  expect saved(tab).order.timbers.is_empty()
  tab.click("Undo")
  tab.click("Undo")
  expect saved(tab) == example.cypress()
}

test "the guide opens and closes" {
  tab = open_tab("/")
  tab.click("How it works")
  expect tab.is_visible("When a timber passes")
  tab.click("Close")
  expect not tab.is_visible("When a timber passes")
}

test "a timber that's found a place in a blank keeps it after a reload, and in a file" {
  var plan = samples.log_of(700, 700)
  put(edit plan, Design { ..samples.beam, length: 2000 }, at(0, 150))
  put(edit plan, Design { ..samples.wide_post, length: 2000 }, at(0, -150))
  _ = plan.order.add(Design { ..post, length: 500 })
  first = open_with(plan)
  first.click(chip(3))
  first.click("Find a place")
  first.reload()
  first.click("Download")
  second = open_tab("/", browser: "another")
  open_bytes(second, first.downloads()[0].body)
  for tab in [first, second] {
    tab.click(chip(2))
    expect tab.is_visible("Crosscut at 748 and 2,748 mm")
    tab.click(chip(3))
    expect tab.is_visible("Crosscut at 2,752 and 3,252 mm")
  }
}

test "where crosscuts start, and the trim, are kept after a reload, and in a file" {
  first = open_with(samples.one_rafter())
  first.click("From the top")
  enter(first, "End trim, mm", "500")
  first.reload()
  first.click("Download")
  second = open_tab("/", browser: "another")
  open_bytes(second, first.downloads()[0].body)
  for tab in [first, second] {
    tab.click(chip(1))
    expect tab.is_visible("Crosscut at 1,900 and 5,500 mm") and tab.value("End trim, mm") == "500"
  }
}

test "a file whose trim or choice of crosscuts is unknown is refused" {
  tab = open_with(round_log())
  (valid, invalid) = each((`"end_trim":50`, `"end_trim":501`), (`"centered"`, `"anywhere"`))
  open_bytes(tab, json.encode(example.cypress()).replace(valid, invalid).bytes)
  expect saved(tab) == round_log()
}

test "a new log keeps the saw and the margin, and starts centered with a trim of 50" {
  tab = open_with(Plan {
    ..round_log(),
    kerf: 7,
    center_margin: 20,
    alignment: :from_top,
    end_trim: 80,
  })

  tab.click("New")
  tab.click(each("New log and order", "New log for this order"))
  plan = saved(tab)
  expect (plan.kerf, plan.center_margin) == (7, 20)
  expect plan.alignment == :centered and plan.end_trim == 50
}

test "a plan from before crosscuts could start from an end opens centered" {
  plan = samples.three_arms()
  text = json.encode(plan).replace(`,"alignment":"centered","end_trim":50`, "")
  expect not text.contains("alignment") and not text.contains("trim")
  tab = open_with(Plan { ..round_log(), alignment: :from_top, end_trim: 80 })
  if each(true, false) {
    open_bytes(tab, text.bytes)
  } else {
    tab.store(:local, "plan", text)
    tab.reload()
  }

  tab.click(chip(1))
  expect saved(tab) == plan and tab.is_visible("Crosscut at 196 and 1,396 mm")
}

test "a plan from before blanks were shared opens with each timber in a blank of its own" {
  var plan = round_log()
  plan.log.length = 7000
  for x in [0, 0, 150] { put(edit plan, post, at(x, 0)) }
  text = json.encode(plan).replace(`,"seat":null`, "")
  expect not text.contains("seat")
  tab = open_tab("/")
  open_bytes(tab, text.bytes)
  expect saved(tab) == plan and progress(tab)[0] == "1 of 3"
}

fn choose_new(tab: BrowserTab, kind: Str) {
  tab.click("New")
  tab.click(kind)
}

// Timber 1 goes up and down, and ends a little higher for every ten nudges.
fn nudge(tab: BrowserTab, count: Int) {
  tab.click(chip(1))
  for index in 0..count {
    tab.press(if index % 10 < 6 { "up" } else { "down" })
  }
}

// The plans that Undo or Redo goes through, as far as it goes. Tracing is the quickest to draw.
fn plans_by(tab: BrowserTab, button: Str) -> List<Plan> {
  tab.click("Trace")
  var plans = List<Plan>()
  while tab.is_enabled(button) {
    tab.click(button)
    plans.push(saved(tab))
  }

  plans
}

test "Undo reaches the plan that New or Open replaced after 500 nudges, and Redo the last nudge" {
  set_time_limit(5m)
  tab = open_with(one_post())
  if each(true, false) {
    choose_new(tab, "The example")
  } else {
    open_bytes(tab, json.encode(samples.three_arms()).bytes)
  }

  nudge(tab, 500)
  nudged = saved(tab)
  expect plans_by(tab, "Undo").last() == one_post()
  expect plans_by(tab, "Redo").last() == nudged
}

test "Undo passes through the plan that a second New replaced, and ends on the first" {
  set_time_limit(5m)
  tab = open_with(one_post())
  choose_new(tab, "The example")
  nudge(tab, 500)
  nudged = saved(tab)
  choose_new(tab, "The example")
  nudge(tab, 300)
  plans = plans_by(tab, "Undo")
  expect plans[plans.size - 2..] == [nudged, one_post()]
}

test "the notice says all that stops Undo from bringing a plan back" {
  first = open_with(one_post())
  choose_new(first, "The example")
  expect first.is_visible(
    "Opened the example. Undo brings back the plan that you had, until you close or reload the page, or change the plan in another tab."
  )

  nudge(open_tab("/"), 1)
  expect first.is_disabled("Undo")
}

test "Undo brings back the plan that you had, even if the one that was opened is just the same" {
  tab = open_with(one_post())
  nudge(tab, 1)
  had = saved(tab)
  open_bytes(tab, json.encode(had).bytes)
  expect plans_by(tab, "Undo") == [had, one_post()]
}
