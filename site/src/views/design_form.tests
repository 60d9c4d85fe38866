import json
import test_tabs { BrowserTab, css, open_tab, role }
import ../rules/plans { Plan }
import ../rules/samples { at, post, put, round_log }
import ../rules/timbers { Design }
import ./visits { chip, enter, open_with, progress, saved, verdict }

with test_tabs

fn snug_posts() -> Plan {
  var plan = round_log()
  put(edit plan, post, at(0, 0))
  put(edit plan, post, at(110, 0))
  plan
}

fn start_ordering(tab: BrowserTab) {
  tab.click("Order timbers")
  tab.type("Name", " Sill ")
  tab.type("Width, mm", "150")
}

test "timbers are ordered as they were entered" {
  tab = open_with(round_log())
  start_ordering(tab)
  for (field, entry) in [
    ("Thickness, mm", "90"), ("Length, mm", "3600"), ("Allowance, mm", "5"), ("How many", "2"),
  ] {
    tab.type(field, entry)
  }

  tab.type("Grain", "Lines on all four faces")
  tab.click("Must avoid the center")
  tab.click("Must avoid sapwood")
  tab.click("Save")
  sill = Design {
    name: "Sill",
    width: 150,
    thickness: 90,
    length: 3600,
    allowance: 5,
    avoids_sapwood: true,
    grain: :all_faces,
  }

  expect saved(tab).order.timbers.map(timber => timber.design) == [sill, sill]
  expect tab.is_visible("Sill 2, not placed") and not tab.is_visible(role(:dialog))
}

test "a form that's half filled or wrong orders nothing, and starts afresh next time" {
  tab = open_with(round_log())
  start_ordering(tab)
  for entry in ["", "0", "ten", "2001"] {
    tab.type("Thickness, mm", entry)
    tab.click("Save")
    expect tab.is_visible(role(:dialog))
  }

  tab.click("Cancel")
  expect saved(tab) == round_log()
  tab.click("Order timbers")
  expect tab.value("Width, mm") == ""
}

test "timbers that are changed are checked again where they lie" {
  tab = open_with(snug_posts())
  tab.click("Change Post 100 × 100 × 3,000")
  expect tab.value("How many") == "2" and not tab.is_checked("Must avoid the center")
  tab.type("Allowance, mm", "4")
  tab.click("Save")
  expect progress(tab)[0] == "0 of 2"
}

test "removing the selected timber's batch closes its panel, and can be undone" {
  tab = open_with(snug_posts())
  tab.click(chip(1))
  tab.click("Change Post 100 × 100 × 3,000")
  tab.click("Remove from the order")
  expect progress(tab)[0] == "0 of 0" and tab.count(css(".inspector")) == 0
  tab.click("Undo")
  expect saved(tab) == snug_posts()
}

test "a wider saw fails timbers that were snug, and a saw with no width is refused" {
  tab = open_with(snug_posts())
  tab.click(chip(1))
  enter(tab, "Saw width, mm", "5")
  expect verdict(tab) == ["No room for the saw beside timber 2 at both ends."]
  enter(tab, "Saw width, mm", "0")
  enter(tab, "Center margin, mm", "40")
  expect (saved(tab).kerf, saved(tab).center_margin) == (5, 40)
}

test "a batch that another tab has renamed isn't ordered a second time" {
  (first, second) = (open_with(snug_posts()), open_tab("/"))
  for tab in [first, second] { tab.click("Change Post 100 × 100 × 3,000") }
  second.type("Name", "Pillar")
  second.click("Save")
  first.type("Allowance, mm", "2")
  first.click("Save")
  expect saved(first).order.timbers.map(timber => timber.title()) == ["1 · Pillar", "2 · Pillar"]
}

test "the dialog changes the timbers that it was opened on, or else nothing" {
  tab = open_with(snug_posts())
  tab.click("Change Post 100 × 100 × 3,000")
  tab.type("Name", "Pillar")

  // Meanwhile, another tab moves a post, and may redesign the batch or change its size.
  var elsewhere = snug_posts()
  (width, quantity) = (each(100, 90), each(0..=3))
  elsewhere.order.place(1, none)
  elsewhere.order.revise(post, Design { ..post, width }, quantity)
  tab.store(:local, "plan", json.encode(elsewhere))

  button = each("Save", "Remove from the order")
  tab.click(button)
  after = saved(tab).order.timbers.map(timber => (timber.title(), timber.place is none))
  if (width, quantity) != (100, 2) {
    expect saved(tab) == elsewhere and tab.has_text(css("body"), "so that wasn't done")
  } else if button == "Save" {
    expect after.size == 2
      and after[0] == ("1 · Pillar", true)
      and after[1] == ("2 · Pillar", false)
  } else {
    expect after.is_empty()
  }
}

test "a smaller batch drops its newest timber even if that passes, and a blank name is Timber" {
  var plan = samples.log_of(700, 700)
  for middle in [at(340, 0), at(0, 150)] { put(edit plan, samples.wide_post, middle) }
  tab = open_with(plan)
  expect progress(tab)[0] == "1 of 2"
  tab.click("Change Post 120 × 120 × 3,000")
  tab.type("How many", "1")
  tab.type("Name", "  ")
  tab.click("Save")
  expect progress(tab)[0] == "0 of 1"
  tab.click("Ink")
  expect tab.texts(css(".missing li"))
    == ["1 · Timber, 120 × 120 × 3,000 mm. Runs out of the log at both ends."]
}
