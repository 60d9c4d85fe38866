import test_tabs { BrowserTab, becomes_true, css }
import ../rules/blank { End }
import ../rules/plans { Alignment, Plan }
import ../rules/samples { arm, at, board, join, one_rafter, post, put, round_log, three_arms }
import ../rules/timbers { Design, Placement }
import ../rules/trunk { Crack }
import ./visits { enter, open_with, progress, saved }

with test_tabs

// Timber 1 slants, 2 isn't placed, 3 is a board on the level line, and 4 is out in the bark.
fn open_sheet() -> BrowserTab {
  var plan = round_log()
  put(edit plan, post, at(120, -90), top: at(100, -104))
  _ = plan.order.add(post)
  put(edit plan, board, at(-130, 18))
  put(edit plan, post, at(0, 200))
  sheet_for(plan)
}

fn sheet_for(plan: Plan) -> BrowserTab {
  tab = open_with(plan)
  tab.click("Ink")
  tab
}

fn rows(tab: BrowserTab, id: Str) -> List<Text> { tab.texts(css("#{id} tbody tr:has(td + td)")) }

test "each end's ink lines are measured by someone who faces it" {
  tab = open_sheet()
  expect rows(tab, "ink-top")
    == ["1 47 right 153 right 51 down 157 down", "3 233 left 27 left 36 up on the line"]
  expect rows(tab, "ink-butt")
    == ["1 173 left 67 left 37 down 143 down", "3 27 right 233 right 36 up on the line"]
  expect tab.texts(css("#ink-butt .piece")) == ["1", "3"]
}

// At the butt, the post's side B is 170 mm out and comes within 40 mm of the level line, where the
// rings meet it at 13 degrees. Its slant takes 106 × (20 + 14) / 4,000, or 1 mm, for squaring.
test "each timber is either on the cutting list or missing" {
  tab = open_sheet()
  expect rows(tab, "cutting-list") == [
    "1 Post 100 × 100 × 3,000 1 106 × 106 499 and 3,500 rift, flat, rift, rift",
    "3 Board 200 × 30 × 4,000 3 206 × 36 0 and 4,000 rift, flat, straight, flat",
  ]

  expect tab.texts(css(".missing h3, .missing li")) == [
    "Missing: 2 of 4",
    "2 · Post, 100 × 100 × 3,000 mm. Not placed.",
    "4 · Post, 100 × 100 × 3,000 mm. Runs out of the log at the top end.",
  ]
}

test "a slanting board that lacks only its squaring wood is missing, and the sheet says how much" {
  var plan = samples.log_of(900, 900)
  (length, spare) = each((3980, 20), (3981, 19), (4000, 0))
  put(edit plan, Design { ..board, width: 394, thickness: 40, length }, at(0, 0), top: at(200, 0))
  tab = sheet_for(plan)
  if length == 3980 {
    expect rows(tab, "cutting-list")[0]
      .starts_with("1 Board 394 × 40 × 3,980 1 400 × 46 0 and 4,000 ")
    expect tab.is_visible("Nothing is missing")
  } else {
    expect rows(tab, "cutting-list").is_empty()
    expect tab.texts(css(".missing li")) == [
      "1 · Board, 394 × 40 × {length.with_commas()} mm. Needs 20 mm for squaring its slanted ends, and has {spare} mm to spare.",
    ]
  }
}

// The blanks are (106 × 106 + 206 × 36) × 4,000 = 0.075 m³, and the log is a cone of 0.953 less
// 0.3%.
test "the totals account for the whole log" {
  expect open_sheet().texts(css(".totals dd"))
    == ["5.7%", "0.054 m³", "0.021 m³", "0.876 m³", "0.950 m³"]
}

test "the sheet can be read in sun" {
  tab = open_sheet()
  tab.click("sun")
  expect rows(tab, "ink-top")[0] == "1 1.55 right 5.05 right 1.68 down 5.18 down"
  expect tab.texts(css("#log-facts"))
    == ["In sun. The log is 132.00 long, and the saw is 0.13 wide."]
}

test "a printout has every row of a long list, and no controls" {
  var plan = round_log()
  lath = Design { ..post, width: 20, thickness: 20 }
  for index in 0..90 {
    put(edit plan, lath, at(index % 10 * 30 - 135, index / 10 * 30 - 120))
  }

  tab = sheet_for(plan)
  expect tab.is_visible("Nothing is missing") and tab.is_visible("Print")
  tab.set_printing(true)
  expect ["ink-butt", "ink-top", "cutting-list"].all(id => rows(tab, id).size == 90)
  expect not tab.is_visible("Print") and not tab.is_visible("Undo")
}

test "no measurement is cut off, on a wide screen or on a phone" {
  tab = open_sheet()
  for width in [1280, 900, 390] {
    tab.resize(width, 800)
    expect not tab.overflows_horizontally(css("html, .ink-sheet td, .ink-sheet div:has(> table)"))
  }
}

fn column(tab: BrowserTab, index: Int) -> List<Text> {
  tab.texts(css("#cutting-list tbody tr:has(td + td) > :nth-child({index})"))
}

test "a shared blank is inked and counted once, and each timber has its own crosscuts" {
  tab = sheet_for(three_arms())
  expect rows(tab, "ink-top") == ["1, 2, 3 87 right 213 right 53 up 53 down"]
  expect rows(tab, "ink-butt") == ["1, 2, 3 213 left 87 left 53 up 53 down"]
  expect tab.count(css("#ink-top .piece")) == 1
  expect tab.texts(css("#ink-top .piece tspan")) == ["1", "2", "3"]
  expect column(tab, 4) == ["1, 2, 3"; 3] and column(tab, 5) == ["126 × 106"; 3]
  expect column(tab, 6) == ["196 and 1,396", "1,400 and 2,600", "2,604 and 3,804"]
  expect tab.texts(css(".totals dd"))[1..3] == ["0.043 m³", "0.010 m³"]
  expect not tab.is_visible(css(".locks"))
}

test "a blank is inked under just the numbers that pass, and not at all if none does" {
  var plan = three_arms()
  plan.log.butt.cracks = [Crack { from: at(100, 0), to: at(200, 0), depth: 393 }]
  if each(true, false) {
    tab = sheet_for(plan)
    expect rows(tab, "ink-top") == ["1, 2 87 right 213 right 53 up 53 down"]
    expect tab.texts(css("#ink-top .piece tspan")) == ["1", "2"]
    expect column(tab, 6) == ["994 and 2,194", "2,198 and 3,398"]
    expect tab.texts(css(".missing li"))
      == ["3 · Arm, 120 × 100 × 1,200 mm. Lacks 1 mm of sound length in its blank."]
  } else {
    plan.order.move_blank(1, Placement { butt: at(300, 0), top: at(300, 0) })
    tab = sheet_for(plan)
    expect rows(tab, "ink-top") == [] and tab.count(css(".piece")) == 0
    expect tab.texts(css(".missing li")).count(line => line.contains("Runs out of the log")) == 3
    expect tab.texts(css(".totals dd"))[2] == "0.000 m³"
  }
}

// The strut's side B is 75 mm out and from 110 to 190 mm up, where the rings meet it at 56 degrees
// or more. The beam's is 110 mm out, from 100 mm up, where they meet it at 42.
test "a timber that's smaller than its blank is marked to be resawn, and has its own grain" {
  var plan = samples.log_of(700, 700)
  put(edit plan, Design { ..samples.beam, width: 220, length: 2000 }, at(0, 150))
  join(edit plan, samples.strut, 1, is_turned: true)
  join(edit plan, Design { ..arm, width: 100, thickness: 220, length: 500 }, 1, is_turned: true)
  tab = sheet_for(plan)
  expect column(tab, 5) == ["226 × 106", "resaw to 86 × 156, turned", "106 × 226"]
  expect tab.has_text(css("#cutting-list"), "Resaw a timber from the middle of its blank")
  expect column(tab, 7)[..2] == ["flat, rift, flat, rift", "flat, straight, flat, straight"]
}

test "the printed sheet says which end crosscuts start from, and gives the trim in its unit" {
  tab = sheet_for(Plan { ..one_rafter(), alignment: :from_butt })
  expect tab.is_visible("Crosscuts start from the butt, with a trim of 50.")
  tab.click("sun")
  tab.set_printing(true)
  expect column(tab, 6) == ["1.65 and 120.45"]
  expect tab.is_visible("Crosscuts start from the butt, with a trim of 1.65.")
}

test "the ink lines and the yield are the same all three ways, and only two speak of a trim" {
  (alignment, cuts) = each(
    (Alignment.centered, "1,200 and 4,800"),
    (Alignment.from_butt, "50 and 3,650"),
    (Alignment.from_top, "2,350 and 5,950"),
  )

  tab = sheet_for(Plan { ..one_rafter(), alignment })
  expect column(tab, 6) == [cuts]
  expect rows(tab, "ink-top") == ["1 117 right 183 right 28 up 28 down"]
  expect rows(tab, "ink-butt") == ["1 183 left 117 left 28 up 28 down"]
  expect tab.texts(css(".totals dd"))[..3] == ["0.5%", "0.011 m³", "0.011 m³"]
  expect tab.has_text(css(".ink-sheet"), "trim") == (alignment != :centered)
}

// A crack enters the arms' blank, board 4 has 10 mm to spare, post 5 gets just the trim, and board
// 6 is out in the bark.
test "the sheet names the timbers whose blanks lose more or less than the trim" {
  var plan = three_arms()
  (alignment, end) = each((Alignment.from_butt, End.butt), (Alignment.from_top, End.top))
  plan.alignment = alignment
  plan.log.end(end).cracks = [Crack { from: at(100, 0), to: at(200, 0), depth: 51 }]
  put(edit plan, Design { ..board, length: 3990 }, at(0, 150))
  put(edit plan, post, at(-150, 0))
  put(edit plan, board, at(0, -340))
  expect sheet_for(plan).texts(css("#trim")) == [
    "Crosscuts start from the {end.name}, with a trim of 50. More comes off for timbers 1, 2, 3, to clear a crack. Less comes off for timber 4, for lack of sound length.",
  ]
}

// A slat's blank is 46 × 26, and the search lays each one straight along the log.
fn are_within_a_saw(a: Placement, b: Placement, kerf: Int) -> Bool {
  halves = [a, b].map(place => if place.is_turned { at(13, 23) } else { at(23, 13) })
  (reach, apart) = (halves[0].plus(halves[1]), a.top.minus(b.top))
  apart.x.abs() < reach.x + kerf and apart.y.abs() < reach.y + kerf
}

// test/large_sheets.py times the built page.
test "the sheet gives the reasons of 1,000 slats in shared blanks that a wider saw has failed" {
  set_time_limit(1m)
  var plan = samples.log_of(900, 900)
  for _ in 0..1000 {
    _ = plan.order.add(Design { name: "Slat", width: 40, thickness: 20, length: 770 })
  }

  tab = open_with(plan)
  tab.click(css(".toolbar .primary"))
  expect becomes_true(1s, () => progress(tab)[0] == "1000 of 1000")
  enter(tab, "Saw width, mm", "5")
  tab.click("Ink")

  sawn = saved(tab)
  blanks = samples.rows_in(sawn).map(row => {
    first = sawn.order.timbers[(row.min() else panic("no row is empty")) - 1]
    (row, first.number, first.place else panic("it's in a row"))
  })

  var expected = List<Text>.filled(1000, "")
  for (row, lowest, place) in blanks {
    reasons = blanks
      .filter(((_, other, there)) => other != lowest and are_within_a_saw(place, there, 5))
      .map(((_, other, _)) => "No room for the saw beside timber {other} at both ends.")
    for number in row {
      expected[number - 1] = "{number} · Slat, 40 × 20 × 770 mm. {reasons.join(" ")}"
    }
  }

  expect tab.texts(css(".missing h3")) == ["Missing: 1000 of 1000"]
  expect tab.texts(css(".missing li")) == expected
  tab.click("sun")
  expect tab.texts(css(".missing li")) == expected
}

test "the reasons stay with their timbers as the list of the missing changes" {
  var plan = round_log()
  put(edit plan, post, at(0, 0))
  put(edit plan, post, at(0, 200))
  tab = open_with(plan)
  tab.click("Take all out")
  tab.click("Ink")
  tab.click("Undo")
  expect tab.texts(css(".missing li"))
    == ["2 · Post, 100 × 100 × 3,000 mm. Runs out of the log at the top end."]
  tab.click("Redo")
  expect tab.texts(css(".missing li"))
    == [1, 2].map(number => "{number} · Post, 100 × 100 × 3,000 mm. Not placed.")
}

test "a timber's reasons go from its length to its wood, and then to its neighbors" {
  var plan = samples.log_of(700, 700)
  put(edit plan, Design { ..samples.wide_post, length: 4100 }, at(300, 0))
  put(edit plan, samples.wide_post, at(200, 0))
  expect sheet_for(plan).texts(css(".missing li")) == [
    "1 · Post, 120 × 120 × 4,100 mm. Longer than the log, which is 4,000 mm. Runs out of the log at both ends. No room for the saw beside timber 2 at both ends.",
    "2 · Post, 120 × 120 × 3,000 mm. No room for the saw beside timber 1 at both ends.",
  ]
}
