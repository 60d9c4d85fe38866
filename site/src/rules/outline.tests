test "an oval has the width and the height that were measured" {
  outline = oval(600, 500)
  expect (outline.width(), outline.height(), outline.reach()) == (600, 500, 300)
  expect outline.corners()[12] == Point { x: 0, y: 250 }
}

test "a quick stroke fills in the spokes that it skips, and leaves the rest" {
  var outline = oval(200, 200)
  outline.trace(Point { x: 120, y: 0 }, Point { x: 0, y: 240 })
  expect outline.radii[..14]
    == [120, 130, 140, 150, 160, 170, 180, 190, 200, 210, 220, 230, 240, 100]
  expect outline.radii[14..].all(radius => radius == 100)
}

test "a stroke goes the short way across the level line" {
  var outline = oval(200, 200)
  outline.trace(Point { x: 198, y: 26 }, Point { x: 198, y: -26 })
  expect outline.radii.count(radius => radius == 200) == 3
  expect (outline.radii[47], outline.radii[0], outline.radii[1]) == (200, 200, 200)
}

test "any scribble leaves a loop round the ink cross" (stroke: List<(i16, i16)>) {
  var outline = oval(200, 200), pen = geometry.origin
  for (x, y) in stroke {
    outline.trace(pen, Point { x, y })
    pen = Point { x, y }
  }

  expect geometry.encloses(outline.corners(), geometry.origin)
}
