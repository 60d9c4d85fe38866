import codec
import test_tabs { BrowserTab, becomes_true, css }
import ../rules/samples { at, round_log }
import ./visits { open_with, saved, stroke }

with test_tabs

// A PNG of 4 by 3 brown pixels.
const picture = "89504e470d0a1a0a0000000d49484452000000040000000308020000003b963991000000"
  + "104944415478da6338312d058e18707200a03a1519143c32d10000000049454e44ae426082"

fn choose(tab: BrowserTab, bytes: [u8]) {
  tab.click("Trace")
  tab.add_file("end", "image/png", bytes)
  tab.type(css("figure:last-child input[type=file]"), "end")
}

test "a drag moves the photo while it's being lined up, and traces afterward" {
  tab = open_with(round_log())
  choose(tab, codec.from_hex(picture) else panic("it's hex"))
  before = tab.bounding_box(css("img"))
  expect before.height.is_near(0.75 * before.width, 1.0)
  tab.point_at(css(".grip"), 100.0, 100.0)
  tab.pointer_down()
  tab.point_at(css(".grip"), 130.0, 80.0)
  tab.pointer_up()
  after = tab.bounding_box(css("img"))
  expect after.x.is_near(before.x + 30.0, 0.5) and after.y.is_near(before.y - 20.0, 0.5)
  expect saved(tab) == round_log()

  // The drawing is 660 mm across.
  tab.type("Size", "1320")
  expect tab.bounding_box(css("img")).width.is_near(2.0 * before.width, 0.5)
  tab.click("Start tracing")
  stroke(tab, :top, [at(200, 0)])
  expect saved(tab).log.top.bark.radii[0] == 200
  tab.click("Remove the photo")
  expect tab.count(css("img")) == 0
}

// The drawing is 660 mm across.
test "the photo can be moved without a pointer" {
  tab = open_with(round_log())
  choose(tab, codec.from_hex(picture) else panic("it's hex"))
  before = tab.bounding_box(css("img"))
  tab.type("Across", "66")
  tab.type("Down", "-132")
  after = tab.bounding_box(css("img"))
  expect after.x.is_near(before.x + before.width / 10.0, 0.5)
  expect after.y.is_near(before.y - before.width / 5.0, 0.5)
}

test "a file that isn't a picture is refused" {
  tab = open_with(round_log())

  // Only a real browser tries to decode a picture, and measuring the page asks for one.
  expect not tab.overflows_horizontally(css("html"))
  choose(tab, "not a picture")
  expect becomes_true(5s, () => tab.is_visible("That file can't be shown. Try a JPEG or a PNG."))
  expect tab.count(css("img")) == 0
}

test "Undo brings back the plan that New replaced, but not its photo" {
  tab = open_with(samples.one_post())
  choose(tab, codec.from_hex(picture) else panic("it's hex"))
  expect tab.count(css("img")) == 1
  for button in ["New", "The example", "Undo", "Trace"] { tab.click(button) }
  expect saved(tab) == samples.one_post() and tab.count(css("img")) == 0
}
