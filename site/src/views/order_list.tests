import test_tabs { css }
import ../rules/samples { at, board, post, put, round_log }
import ../rules/timbers { Design }
import ./visits { chip, open_with, progress, verdict }

with test_tabs

test "the order shows how each timber stands, and selecting one says why" {
  var plan = round_log()
  put(edit plan, post, at(0, 0))
  put(edit plan, Design { ..board, avoids_center: true, grain: :wide_faces }, at(0, 120))
  put(edit plan, post, at(200, 0))
  _ = plan.order.add(post)
  tab = open_with(plan)
  expect progress(tab) == ["2 of 4", "5.7%"]
  expect tab.texts(css(".batches .what")) == ["Post 100 × 100 × 3,000", "Board 200 × 30 × 4,000"]
  expect tab.is_visible("no center · straight on the wide faces")

  tab.click("Post 1, passes")
  expect verdict(tab) == ["Passes along its whole length."]
  expect tab.is_visible("100 × 100 × 3,000 mm, sawn 106 × 106")
  tab.click("Board 2, passes")
  expect verdict(tab)[1] == "Its grain isn't as ordered: straight on the wide faces."
  tab.click("Post 3, fails")
  expect verdict(tab) == ["Runs out of the log at the top end."]
  expect tab.attribute(css("#top .piece.fails"), "data-number") == "3"
  tab.click("Post 4, not placed")
  expect verdict(tab) == ["Not placed."]
}

test "an empty order says what to do" {
  tab = open_with(round_log())
  expect progress(tab) == ["0 of 0", "0.0%"]
  expect tab.has_text(css(".order"), "Nothing is ordered yet.")
}
