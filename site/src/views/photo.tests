import test_tabs { BrowserTab, css }
import ../rules/samples { at, round_log }
import ./visits { open_with, saved, stroke }

with test_tabs

const picture = `<svg xmlns="http://www.w3.org/2000/svg" width="400" height="300"><rect width="400" height="300" fill="tan"/></svg>`

fn choose(tab: BrowserTab, kind: Str) {
  tab.click("Trace")
  tab.add_file("end", kind, picture.bytes)
  tab.type(css("figure:last-child input[type=file]"), "end")
}

test "a drag moves the photo while it's being lined up, and traces afterward" {
  tab = open_with(round_log())
  choose(tab, "image/svg+xml")
  before = tab.bounding_box(css("img"))
  tab.point_at(css(".grip"), 100.0, 100.0)
  tab.pointer_down()
  tab.point_at(css(".grip"), 130.0, 80.0)
  tab.pointer_up()
  after = tab.bounding_box(css("img"))
  expect after.x.is_near(before.x + 30.0, 0.5) and after.y.is_near(before.y - 20.0, 0.5)
  expect saved(tab) == round_log()

  // The drawing is 660 mm across.
  tab.type("Size", "1320")
  expect tab.bounding_box(css("img")).width.is_near(2.0 * before.width, 0.5)
  tab.click("Start tracing")
  stroke(tab, :top, [at(200, 0)])
  expect saved(tab).log.top.bark.radii[0] == 200
  tab.click("Remove the photo")
  expect tab.count(css("img")) == 0
}

test "a file that isn't a picture is refused" {
  tab = open_with(round_log())
  choose(tab, "text/plain")
  expect tab.is_visible("That file isn't a picture.") and tab.count(css("img")) == 0
}
