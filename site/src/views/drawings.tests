// These read the drawings back, in millimeters as they're seen by someone who faces each end.
import test_tabs { BoundingBox, BrowserTab, css }
import ../rules/geometry { Point }
import ../rules/samples { at, put, round_log, short_board }
import ../rules/plans { Plan }
import ../rules/timbers { Design }
import ../rules/trunk { Crack }
import ./visits { chip, open_with }

with test_tabs

// The drawings of this log are 660 mm across.
fn open_slanted_board() -> BrowserTab {
  var plan = round_log()
  (plan.log.butt.center, plan.log.top.center) = (at(30, 20), at(-10, 0))
  plan.log.butt.cracks.push(Crack { from: at(-200, 0), to: at(-100, 60), depth: 100 })
  put(edit plan, short_board, at(120, -90), top: at(80, -60))
  open_with(plan)
}

fn middle_of(tab: BrowserTab, drawing: Str, part: Str) -> Point {
  (whole, box) = (tab.bounding_box(css(drawing)), tab.bounding_box(css("{drawing} {part}")))
  geometry.nearest(
    ((box.x + box.width / 2.0 - whole.x) / whole.width - 0.5) * 660.0,
    (0.5 - (box.y + box.height / 2.0 - whole.y) / whole.height) * 660.0,
  )
}

fn path_of(tab: BrowserTab, selector: Str) -> Text { tab.attribute(css(selector), "d") else "" }

fn check_ends(tab: BrowserTab, butt: Str, top: Str) {
  expect middle_of(tab, butt, ".piece rect") == at(-120, -90)
  expect middle_of(tab, top, ".piece rect") == at(80, -60)

  // The middle of a letter's box depends a little on the font.
  expect middle_of(tab, butt, ".piece text").minus(at(-120, -90)).length() < 4.0
  expect middle_of(tab, butt, ".center") == at(-30, 20)
    and middle_of(tab, top, ".center") == at(-10, 0)
  expect middle_of(tab, butt, ".crack") == at(150, 30) and tab.count(css("{top} .crack")) == 0

  // Side A's letter comes first.
  expect middle_of(tab, butt, ".sides :first-child").x > 0
    and middle_of(tab, top, ".sides :first-child").x < 0
  expect path_of(tab, "{butt} .bark").starts_with("M300 0L")
    and path_of(tab, "{top} .bark").starts_with("M250 0L")
  expect path_of(tab, "{butt} .heartwood").starts_with("M260 0L")
}

test "everything on an end is drawn where it is, on the screen and on the ink sheet" {
  tab = open_slanted_board()
  check_ends(tab, "#butt", "#top")
  tab.click("Ink")
  check_ends(tab, "#ink-butt svg.inked", "#ink-top svg.inked")
}

// A lying board is lit beside the center, in a wedge that the level line splits in two. A turned
// one is lit above it and below it.
test "the lit wedges meet at each end's own center, and turn with the timber" {
  tab = open_slanted_board()
  tab.click(chip(1))
  expect path_of(tab, "#butt .shade").split_text("L30 20Z").list().size - 1 == 3
  expect path_of(tab, "#top .shade").split_text("L-10 0Z").list().size - 1 == 3
  tab.click("Turn")
  expect path_of(tab, "#top .shade").split_text("L-10 0Z").list().size - 1 == 2
}

// The log is drawn 1,452 long. A corner at (x, y) is x / 2 further right, and y + x / 5 up. Halfway
// along, the blank's side A runs from (-3, -93) to (-3, -57), and at the top from (-23, -78) to
// (-23, -42).
test "a timber stands out of the opened log from the crosscut to the top end" {
  tab = open_slanted_board()
  expect path_of(tab, ".beam [data-face=side_a]")
    == "M724.5 93.6L724.5 57.6L1440.5 46.6L1440.5 82.6Z"
}

// Halfway along, the center has moved 10 mm toward side B.
test "a crack is drawn through its bends, on its end and on a crosscut" {
  var plan = round_log()
  plan.log.top.center = at(20, 0)
  plan.log.butt.cracks = [Crack { from: at(0, 0), bends: [at(50, 40)], to: at(90, 0), depth: 3000 }]
  tab = open_with(plan)
  expect path_of(tab, "#butt .crack") == "M0 0L50 40L90 0"
  expect path_of(tab, "#crosscut .crack") == "M10 0L60 40L100 0"
}

// Calls `check` on each drawing of an end or a crosscut, and says whether it's of the butt.
fn on_every_drawing(plan: Plan, check: fn(BrowserTab, Str, Bool)) {
  tab = open_with(plan)
  for drawing in ["#butt", "#top", "#crosscut"] { check(tab, drawing, drawing == "#butt") }
  tab.click("Ink")
  for drawing in ["#ink-butt", "#ink-top"] { check(tab, drawing, drawing == "#ink-butt") }
}

fn has_middle_in(label: BoundingBox, blank: BoundingBox) -> Bool {
  blank.x < label.x + label.width / 2.0 < blank.x + blank.width
    and blank.y < label.y + label.height / 2.0 < blank.y + blank.height
}

test "three thin boards at the center each have their own number, which nothing covers" {
  var plan = samples.log_of(700, 700)
  is_turned = each(false, true)
  thin_board = Design { name: "Board", width: 300, thickness: 15, length: 3000 }
  for offset in [25, 0, -25] {
    middle = if is_turned { at(-offset, 0) } else { at(0, offset) }
    put(edit plan, thin_board, middle, is_turned: is_turned)
  }

  on_every_drawing(plan, (tab, drawing, is_butt) => {
    numbers = [1, 2, 3].map(it => tab.bounding_box(css("{drawing} .piece text", text: "{it}")))
    blanks = tab.bounding_boxes(css("{drawing} .piece rect"))
      .sorted_by(box => (if is_turned { box.x } else { box.y }).ordered_bits())
    mark = tab.bounding_box(css("{drawing} .center"))
    for index, number in numbers {
      expect has_middle_in(number, blanks[if is_turned and is_butt { 2 - index } else { index }])
      expect numbers.count(other => other.overlaps(number)) == 1 and not mark.overlaps(number)
    }
  })
}

test "a slat just below the center has its number on it" {
  var plan = samples.log_of(700, 700)
  put(edit plan, Design { name: "Slat", width: 40, thickness: 20, length: 770 }, at(0, -15))
  on_every_drawing(plan, (tab, drawing, _) => {
    number = tab.bounding_box(css("{drawing} .piece text"))
    expect has_middle_in(number, tab.bounding_box(css("{drawing} .piece rect")))
    expect not number.overlaps(tab.bounding_box(css("{drawing} .center")))
  })
}

type Offset = Int where -40 <= it <= 40
type Thickness = Int where 5 <= it <= 60
type Quantity = Int where 1 <= it <= 3

// The center wanders, so that it meets the blank in another place on each drawing.
test "a label is on its blank and clear of the center, if the blank is wide or tall" (
  x: Offset,
  y: Offset,
  thickness: Thickness,
  quantity: Quantity,
  is_turned: Bool,
) {
  var plan = samples.log_of(700, 700)
  (plan.log.butt.center, plan.log.top.center) = (at(x, y), at(y / 4, x / 4))
  plank = Design { name: "Plank", width: 220, thickness, length: 1200 }
  put(edit plan, plank, at(0, 0), is_turned: is_turned)
  for _ in 1..quantity { samples.join(edit plan, plank, 1, is_turned: is_turned) }

  on_every_drawing(plan, (tab, drawing, _) => {
    // With two timbers, the crosscut at 2,000 mm goes between them.
    if drawing == "#crosscut" and quantity == 2 { return }
    blank = tab.bounding_box(css("{drawing} .piece rect"))
    mark = tab.bounding_box(css("{drawing} .center"))
    for line in tab.bounding_boxes(css("{drawing} .piece text")) {
      expect has_middle_in(line, blank) and not line.overlaps(mark)
    }
  })
}
