import test_tabs { BrowserTab, css }
import ../drawing/figures { columns, points_of, rows }
import ../rules/geometry { Point }
import ../rules/samples { at, board, put, round_log }
import ../rules/timbers { Design }
import ../rules/trunk { Crack }
import ./visits { chip, open_with }

with test_tabs

test "each face is named with its grain, here and on the end" {
  var plan = round_log()
  put(edit plan, board, at(150, 50))
  tab = open_with(plan)
  tab.click(chip(1))

  // The corners are 50 and 250 mm out, and 35 and 65 mm up.
  expect tab.texts(css(".faces .name")) == [
    "Upper face Rift oimasa",
    "Side A Rift oimasa",
    "Lower face Straight masame",
    "Side B Flat itame",
  ]

  expect tab.attribute(css("#top .face[data-grain=straight]"), "d") == "M249 36L51 36"
  expect tab.attribute(css(".faces svg:nth-of-type(2) .sapwood"), "d") == ""
  expect tab.attribute(css(".faces svg:nth-of-type(4) .sapwood"), "d") != ""
}

test "the crosscuts are clear of a crack, and share out the spare length" {
  var plan = round_log()
  plan.log.butt.cracks.push(Crack { from: at(0, -50), to: at(0, 50), depth: 600 })
  put(edit plan, Design { ..board, length: 3000 }, at(0, 0))
  tab = open_with(plan)
  tab.click(chip(1))
  expect tab.is_visible("Crosscut at 800 and 3,800 mm")
  expect tab.attribute(css(".faces svg:first-of-type .offcut"), "d")
    == "M0 0H12V20H0ZM60 0H57V20H60Z"
}

test "a timber that fails in a blank of its own shows where it would be cut, from the chosen end" {
  var plan = round_log()
  plan.alignment = :from_top
  (length, cuts) = each((3000, "950 and 3,950"), (4001, "0 and 4,000"))
  put(edit plan, Design { ..board, length }, at(250, 0))
  tab = open_with(plan)
  tab.click("Board 1, fails")
  expect tab.is_visible("Crosscut at {cuts} mm")
}

// The log is 760 across at the butt and 660 at the top, with 100 of sapwood.
fn open_faces(design: Design, butt: Point, top: Point) -> BrowserTab {
  var plan = samples.log_of(760, 660)
  plan.log.butt = trunk.oval_section(760, 760, 100)
  plan.log.top = trunk.oval_section(660, 660, 100)
  put(edit plan, design, butt, top: top)
  tab = open_with(plan)
  tab.click(chip(1))
  tab
}

// The corners of the patches on one strip, which is counted from 0. They're right and down from its
// upper left corner.
fn patches(tab: BrowserTab, strip: Int, kind: Str) -> List<(F64, F64)> {
  points_of(tab.attribute(css(".faces svg:nth-of-type({strip + 1}) .{kind}"), "d") else "")
}

test "sapwood at a post's corner is one band where two strips meet, and widens toward the top" {
  (middle, above) = each((at(-150, 150), 0), (at(150, -150), 2))
  tab = open_faces(samples.wide_post, middle, middle)
  for strip in 0..4 {
    sapwood = patches(tab, strip, "sapwood")
    expect sapwood.is_empty() == (strip != above and strip != above + 1)
    if sapwood.is_empty() { continue }

    // How far the band reaches from the edge that the two share, at one end.
    edge = if strip == above { F64(rows) } else { 0.0 }
    breadths = [0, columns].map(column => {
      depths = sapwood.filter(((x, _)) => x == F64(column)).map(((_, y)) => (y - edge).abs())
      expect depths.has(0.0)
      depths.max() else panic("it's there")
    })

    expect 0.0 < breadths[0] < breadths[1] < F64(rows)
  }
}

test "the faces go round from the upper by way of side A, and a caption says which way up" {
  tab = open_faces(samples.wide_post, at(-150, 150), at(-150, 150))
  expect tab.texts(css(".faces .name")) == [
    "Upper face Rift oimasa",
    "Side A Rift oimasa",
    "Lower face Straight masame",
    "Side B Straight masame",
  ]

  expect tab.is_visible("Seen from outside, so side A is upright and side B is upside down.")
}

type Offset = Int where -250 <= it <= 250
type Drift = Int where -60 <= it <= 60
type Breadth = Int where 10 <= it <= 120

// The way that each face looks, in the plan's coordinates.
table outward(name: Str) -> (F64, F64) {
  "Upper face" => (0.0, 1.0)
  "Side A"     => (-1.0, 0.0)
  "Lower face" => (0.0, -1.0)
  "Side B"     => (1.0, 0.0)
  else         => panic("no face has this name")
}

// Someone stands outside a face, with the butt at his left. The top of what he sees is then a
// quarter turn clockwise from the way that the face looks, as that's seen from the top end.
test "each strip shows the sapwood and the bark where someone who faces it would see them" (
  x: Offset,
  y: Offset,
  drift: Drift,
  half_width: Breadth,
  half_height: Breadth,
) {
  design = Design { ..samples.post, width: 2 * half_width, thickness: 2 * half_height }
  tab = open_faces(design, at(x, y), at(x + drift, y - drift))
  for strip, heading in tab.texts(css(".faces .name")) {
    (out_x, out_y) = outward(heading.words().list()[..2].join(" "))
    for (kind, butt_radius) in [("sapwood", 280.0), ("beyond-bark", 380.0)] {
      drawn = patches(tab, strip, kind)
      for column in 0..=columns by 20 {
        for row in 0..=rows by 5 {
          (along, up) = (F64(column) / F64(columns), 1.0 - 2.0 * F64(row) / F64(rows))
          seen_x = F64(x) + F64(drift) * along + F64(half_width) * (out_x + up * out_y)
          seen_y = F64(y) - F64(drift) * along + F64(half_height) * (out_y - up * out_x)
          past = seen_x.hypot(seen_y) - (butt_radius - 50.0 * along)

          // An outline is 48 straight sides, which stay within a millimeter of the circle.
          if past.abs() > 1.0 { expect drawn.has((F64(column), F64(row))) == (past > 0.0) }
        }
      }
    }
  }
}
