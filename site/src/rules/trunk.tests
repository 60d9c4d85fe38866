import math { pi }

fn tapered() -> Trunk {
  var log = Trunk {
    length: 4000,
    butt: oval_section(600, 600, 40),
    top: oval_section(400, 400, 20),
  }

  log.top.center = Point { x: 40, y: -20 }
  log.butt.cracks.push(Crack { from: geometry.origin, to: Point { x: 0, y: 90 }, depth: 1000 })
  log.top.cracks.push(Crack { from: Point { x: 50, y: 0 }, to: Point { x: 90, y: 0 }, depth: 1000 })
  log
}

test "a crosscut a quarter of the way along is a quarter of the way from butt to top" {
  section = tapered().section_at(1000)
  expect (section.bark.width(), section.heartwood().width()) == (550, 480)
  expect section.center == Point { x: 10, y: -5 }
}

test "a crack follows the center of the rings, as far as its depth" {
  log = tapered()
  expect log.section_at(1000).cracks.map(crack => crack.to) == [Point { x: 10, y: 85 }]
  expect log.section_at(1001).cracks.is_empty() and log.section_at(2999).cracks.is_empty()
  expect log.section_at(3000).cracks.map(crack => crack.to) == [Point { x: 80, y: 5 }]
}

test "a crack that runs the whole log follows its length, and one that was measured doesn't" {
  var log = tapered()
  log.butt.cracks[0].depth = 4000
  for length in [400, 6000] {
    log.set_length(length)
    expect (log.butt.cracks[0].depth, log.top.cracks[0].depth) == (length, 1000)
  }
}

test "heartwood never reaches past the bark" {
  section = Section { ..oval_section(600, 600, 40), bark: outline.oval(300, 700) }
  expect (section.heartwood().width(), section.heartwood().height()) == (300, 520)
}

// The outline is a polygon, so it holds 0.3% less than the circle through its corners.
test "a round log's volume is that of a cut cone" {
  cone = pi * 4000.0 / 3.0 * (300.0 * 300.0 + 300.0 * 200.0 + 200.0 * 200.0)
  expect (tapered().volume() / cone).is_near(0.997, 0.002)
}
