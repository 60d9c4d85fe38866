import test_tabs { BrowserTab, css }
import ../rules/plans { Plan }
import ../rules/samples { at, board, one_rafter, post, put, round_log }
import ../rules/timbers { Design }
import ./visits { chip, enter, open_with, progress, saved, verdict }

with test_tabs

test "the order shows how each timber stands, and selecting one says why" {
  var plan = round_log()
  put(edit plan, post, at(0, 0))
  put(edit plan, Design { ..board, avoids_center: true, grain: :wide_faces }, at(0, 120))
  put(edit plan, post, at(200, 0))
  _ = plan.order.add(post)
  tab = open_with(plan)
  expect progress(tab) == ["2 of 4", "5.7%"]
  expect tab.texts(css(".batches .what")) == ["Post 100 × 100 × 3,000", "Board 200 × 30 × 4,000"]
  expect tab.is_visible("no center · straight on the wide faces")

  tab.click("Post 1, passes")
  expect verdict(tab) == ["Passes along its whole length."]
  expect tab.is_visible("100 × 100 × 3,000 mm, sawn 106 × 106")
  tab.click("Board 2, passes")
  expect verdict(tab)[1] == "Its grain isn't as ordered: straight on the wide faces."
  tab.click("Post 3, fails")
  expect verdict(tab) == ["Runs out of the log at the top end."]
  expect tab.attribute(css("#top .piece.fails"), "data-number") == "3"
  tab.click("Post 4, not placed")
  expect verdict(tab) == ["Not placed."]
}

test "an empty order says what to do" {
  tab = open_with(round_log())
  expect progress(tab) == ["0 of 0", "0.0%"]
  expect tab.has_text(css(".order"), "Nothing is ordered yet.")
}

fn crosscuts(tab: BrowserTab) -> List<Text> { tab.texts(css(".faces .cut")) }

fn chosen(tab: BrowserTab) -> List<Text> { tab.texts(css(".settings [aria-pressed=true]")) }

test "the crosscuts follow the choice and the trim at once, and each change can be undone" {
  tab = open_with(one_rafter())
  tab.click(chip(1))
  expect chosen(tab) == ["Centered"] and tab.value("End trim, mm") == "50"
  expect tab.is_visible("Centered crosscuts ignore the trim.")
  tab.click("From the top")
  expect not tab.is_visible("Centered crosscuts ignore the trim.")
  enter(tab, "End trim, mm", "500")
  expect crosscuts(tab) == ["Crosscut at 1,900 and 5,500 mm"] and chosen(tab) == ["From the top"]
  tab.click("Undo")
  expect crosscuts(tab) == ["Crosscut at 2,350 and 5,950 mm"] and tab.value("End trim, mm") == "50"
  tab.click("Undo")
  expect crosscuts(tab) == ["Crosscut at 1,200 and 4,800 mm"] and chosen(tab) == ["Centered"]
}

test "a trim that isn't a whole number from 0 to 500 is refused" {
  tab = open_with(one_rafter())
  enter(tab, "End trim, mm", "500")
  enter(tab, "End trim, mm", each("501", "-1", "−1", "2.5", "", "some"))
  tab.click(chip(1))
  expect saved(tab).end_trim == 500 and tab.value("End trim, mm") == "500"
  enter(tab, "End trim, mm", "0")
  expect saved(tab).end_trim == 0
}

test "both settings work with the keys, which leave the selected timber alone" {
  tab = open_with(one_rafter())
  tab.click(chip(1))
  tab.focus("Center margin, mm")
  for key in ["tab", "tab", "space"] { tab.press(key) }
  expect crosscuts(tab) == ["Crosscut at 50 and 3,650 mm"]
  for key in ["tab", "enter", "ctrl+z", "tab"] { tab.press(key) }
  expect tab.is_focused("End trim, mm")
  for key in ["left", "backspace", "delete"] { tab.press(key) }
  enter(tab, "End trim, mm", "80")
  expect saved(tab) == Plan { ..one_rafter(), alignment: :from_butt, end_trim: 80 }
}
