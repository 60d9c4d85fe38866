import test_tabs { BrowserTab, css, open_tab, role }
import ../rules/plans { Plan }
import ../rules/samples { at, post, put, round_log }
import ../rules/timbers { Design }
import ./visits { chip, open_with, progress, saved, verdict }

with test_tabs

fn snug_posts() -> Plan {
  var plan = round_log()
  put(edit plan, post, at(0, 0))
  put(edit plan, post, at(110, 0))
  plan
}

fn start_ordering(tab: BrowserTab) {
  tab.click("Order timbers")
  tab.type("Name", " Sill ")
  tab.type("Width, mm", "150")
}

test "timbers are ordered as they were entered" {
  tab = open_with(round_log())
  start_ordering(tab)
  for (field, entry) in [
    ("Thickness, mm", "90"), ("Length, mm", "3600"), ("Allowance, mm", "5"), ("How many", "2"),
  ] {
    tab.type(field, entry)
  }

  tab.type("Grain", "Lines on all four faces")
  tab.click("Must avoid the center")
  tab.click("Must avoid sapwood")
  tab.click("Save")
  sill = Design {
    name: "Sill",
    width: 150,
    thickness: 90,
    length: 3600,
    allowance: 5,
    avoids_sapwood: true,
    grain: :all_faces,
  }

  expect saved(tab).order.timbers.map(timber => timber.design) == [sill, sill]
  expect tab.is_visible("Sill 2, not placed") and not tab.is_visible(role(:dialog))
}

test "a form that's half filled or wrong orders nothing, and starts afresh next time" {
  tab = open_with(round_log())
  start_ordering(tab)
  for entry in ["", "0", "ten", "2001"] {
    tab.type("Thickness, mm", entry)
    tab.click("Save")
    expect tab.is_visible(role(:dialog))
  }

  tab.click("Cancel")
  expect saved(tab) == round_log()
  tab.click("Order timbers")
  expect tab.value("Width, mm") == ""
}

test "timbers that are changed are checked again where they lie" {
  tab = open_with(snug_posts())
  tab.click("Change Post 100 × 100 × 3,000")
  expect tab.value("How many") == "2" and not tab.is_checked("Must avoid the center")
  tab.type("Allowance, mm", "4")
  tab.click("Save")
  expect progress(tab)[0] == "0 of 2"
}

test "removing the selected timber's batch closes its panel, and can be undone" {
  tab = open_with(snug_posts())
  tab.click(chip(1))
  tab.click("Change Post 100 × 100 × 3,000")
  tab.click("Remove from the order")
  expect progress(tab)[0] == "0 of 0" and tab.count(css(".inspector")) == 0
  tab.click("Undo")
  expect saved(tab) == snug_posts()
}

test "a wider saw fails timbers that were snug, and a saw with no width is refused" {
  tab = open_with(snug_posts())
  tab.click(chip(1))
  tab.type("Saw width, mm", "5")
  tab.press("enter")
  expect verdict(tab) == ["No room for the saw beside timber 2 at both ends."]
  tab.type("Saw width, mm", "0")
  tab.press("enter")
  tab.type("Center margin, mm", "40")
  tab.press("enter")
  expect (saved(tab).kerf, saved(tab).center_margin) == (5, 40)
}

test "a batch that another tab has renamed isn't ordered a second time" {
  (first, second) = (open_with(snug_posts()), open_tab("/"))
  for tab in [first, second] { tab.click("Change Post 100 × 100 × 3,000") }
  second.type("Name", "Pillar")
  second.click("Save")
  first.type("Allowance, mm", "2")
  first.click("Save")
  expect saved(first).order.timbers.map(timber => timber.title()) == ["1 · Pillar", "2 · Pillar"]
}
