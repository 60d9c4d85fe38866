import json
import test_tabs { BrowserTab, css, open_blank_tab, open_tab, wait }
import ./rules/example
import ./rules/plans { Plan }
import ./rules/samples { at, post, put, round_log }
import ./rules/timbers { Design }
import ./views/visits { chip, enter, open_with, progress, saved }

with test_tabs

test "the first visit shows both ends of the example, and every timber in it passes" {
  tab = open_tab("/")
  expect tab.count(css("#butt .piece")) == 17 and tab.count(css("#top .piece")) == 17
  expect tab.count(css(".piece.fails")) == 0
}

test "a change can be undone and redone, and outlasts a reload" {
  tab = open_tab("/")
  tab.click(chip(1))
  tab.click("Take out")
  tab.click("Undo")
  expect progress(tab)[0] == "17 of 20" and tab.is_disabled("Undo")
  tab.press("ctrl+shift+z")
  tab.reload()
  expect progress(tab)[0] == "16 of 20"
}

test "two tabs share the plan, and neither can undo the other's work" {
  (first, second) = (open_tab("/"), open_tab("/"))
  first.click(chip(1))
  first.click("Take out")
  second.click(chip(2))
  second.click("Take out")
  expect progress(first)[0] == "15 of 20" and first.is_disabled("Undo")
}

// A tab that's frozen in the background, or kept for the Back button, hears of no saves.
fn save_unheard(tab: BrowserTab, plan: Plan) {
  tab.store(:local, "plan", json.encode(plan), is_heard: false)
}

test "a tab that slept through another's work doesn't save over it" {
  tab = open_with(round_log())
  tab.hide()
  save_unheard(tab, example.cypress())
  tab.show()
  enter(tab, "Saw width, mm", "5")
  expect saved(tab) == Plan { ..example.cypress(), kerf: 5 }
}

test "whatever is done to a plan that's out of date, the newer one is kept and shown" {
  var plan = round_log()
  plan.log.top.bark.radii[5] = 240
  put(edit plan, post, at(0, 0))
  _ = plan.order.add(post)
  tab = open_with(plan)

  // This leaves something to undo, and something to redo.
  tab.click(chip(1))
  for button in ["Turn", "Turn", "Undo"] { tab.click(button) }

  save_unheard(tab, example.cypress())
  buttons: List<Text> = each(
    ["Undo"],
    ["Redo"],
    ["Turn"],
    ["Take all out"],
    ["Place the missing"],
    ["Place 2 · Post", "Find a place"],
    ["Change Post 100 × 100 × 3,000", "Remove from the order"],
    ["New", "New log and order"],
    ["Trace", css("[data-end=top] form button")],
  )

  for button in buttons { tab.click(button) }
  wait(1s)
  expect saved(tab) == example.cypress()
  expect tab.is_visible(
    "Another tab has changed the plan, so that wasn't done. This is the plan now."
  )
  tab.click("Lay out")
  expect progress(tab)[0] == "17 of 20" and tab.is_disabled("Undo")
}

test "work goes on when the browser can't save it" {
  tab = open_tab("/")
  tab.set_storage_full(true)
  for number in [1, 2] {
    tab.click(chip(number))
    tab.click("Take out")
  }

  expect progress(tab)[0] == "15 of 20"
  tab.hide()
  tab.show()
  expect progress(tab)[0] == "15 of 20" and tab.is_enabled("Undo")
}

test "a damaged save is reported" {
  tab = open_blank_tab()
  tab.store(:local, "plan", `{"log": 3}`)
  tab.visit("/")
  expect tab.has_text(css(".alert"), "couldn't be read")
}

test "every screen fits a phone" {
  tab = open_tab("/")
  tab.resize(360, 740)
  tab.click(chip(1))
  for screen in ["Lay out", "Trace", "Ink"] {
    tab.click(screen)
    expect not tab.overflows_horizontally(css("html"))
  }
}

test "nothing that's pressed or typed at random breaks the page" {
  set_time_limit(3m)
  open_tab("/").run_random_steps(80)
}

test "blanks that hold a dozen timbers fit a phone, and survive random use" {
  set_time_limit(3m)
  var plan = round_log()
  block = Design { ..post, length: 300 }
  for x in [-100, 100] { put(edit plan, block, at(x, 0)) }
  for index in 0..22 {
    samples.join(edit plan, Design { ..block, width: 60 }, 1 + index % 2)
  }

  tab = open_with(plan)
  tab.resize(360, 740)
  tab.click(chip(3))
  for screen in ["Ink", "Lay out"] {
    tab.click(screen)
    expect not tab.overflows_horizontally(
      css("html, .inspector, .ink-sheet td, .ink-sheet div:has(> table)")
    )
  }

  tab.run_random_steps(60)
}

test "the example in README.md runs as it's shown" {
  tab = open_tab("/")
  for button in ["New", "New log and order"] { tab.click(button) }
  tab.type(css("[data-end=butt] [name=wide]"), "640")
  tab.click(css("[data-end=butt] button", text: "Draw oval"))

  for button in ["Lay out", "Order timbers"] { tab.click(button) }
  for (field, entry) in [
    ("Name", "Post"), ("How many", "2"), ("Width, mm", "120"), ("Thickness, mm", "120"),
    ("Length, mm", "3000"),
  ] {
    tab.type(field, entry)
  }

  for button in ["Save", "Place the missing"] { tab.click(button) }
  wait(1s)
  expect progress(tab)[0] == "2 of 2"

  tab.click("Ink")
  tab.set_printing(true)
  expect tab.texts(css(".totals dd"))[0] == "8.5%" and tab.is_visible("Nothing is missing")
  expect tab.texts(css("#ink-butt tbody tr"))
    == ["1 15 right 141 right 63 up 63 down", "2 141 left 15 left 63 up 63 down"]
  expect tab.texts(css("#ink-top tbody tr"))
    == ["1 141 left 15 left 63 up 63 down", "2 15 right 141 right 63 up 63 down"]
  expect tab.texts(css("#cutting-list tbody tr > :is(:nth-child(5), :nth-child(6))"))
    == ["126 × 126", "500 and 3,500", "126 × 126", "500 and 3,500"]
}
