fn pen_at(x: Int, y: Int) -> Position { Position { x: F64(x), y: F64(y) } }

test "an oval has the width and the height that were measured" {
  outline = oval(600, 500)
  expect (outline.width(), outline.height(), outline.reach()) == (600, 500, 300)
  expect outline.corners()[12] == Point { x: 0, y: 250 }
}

// The claim lets a corner that's half a millimeter from two others go either way. But a saved plan
// has only the distances, so a snug timber could fail if the rounding ever changed.
test "every corner that an outline could have is rounded as it always was" {
  for radius in min_radius..=max_radius {
    circle = Outline { radii: List.filled(spoke_count, radius) }
    for spoke, corner in circle.corners() {
      angle = tau * F64(spoke) / 48.0
      expect F64(corner.x) == (F64(radius) * angle.cos()).round()
      expect F64(corner.y) == (F64(radius) * angle.sin()).round()
    }
  }
}

test "a quick stroke fills in the spokes that it skips, and leaves the rest" {
  var outline = oval(200, 200)
  outline.trace([pen_at(120, 0), pen_at(0, 240)])
  expect outline.radii[..14]
    == [120, 130, 140, 150, 160, 170, 180, 190, 200, 210, 220, 230, 240, 100]
  expect outline.radii[14..].all(radius => radius == 100)
}

test "a stroke goes the short way across the level line" {
  var outline = oval(200, 200)
  outline.trace([pen_at(198, 26), pen_at(198, -26)])
  expect outline.radii.count(radius => radius == 200) == 3
  expect (outline.radii[47], outline.radii[0], outline.radii[1]) == (200, 200, 200)
}

test "a press moves the nearest point, even if it's only a little or the hand shakes" {
  var outline = oval(600, 600)
  outline.trace(each([pen_at(305, 15)], [pen_at(303, 14), pen_at(304, 16), pen_at(305, 15)]))
  expect outline.radii[0] == 305 and outline.radii[1..].all(radius => radius == 300)
}

test "the last crossing of a spoke counts, and not where the pen is lifted" {
  var outline = oval(600, 600)
  outline.trace([pen_at(200, -2), pen_at(200, 2), pen_at(250, 2), pen_at(250, -2), pen_at(280, -2)])
  expect outline.radii[0] == 250 and outline.radii[1..].all(radius => radius == 300)
}

test "a loop that isn't quite closed leaves no spike in its gap" {
  var outline = oval(600, 600)
  outline.trace([pen_at(200, 8), pen_at(0, 200), pen_at(-200, 0), pen_at(0, -200), pen_at(200, -8)])
  expect outline == oval(400, 400)
}

test "a stroke that begins beside a point that's in line with it leaves that point alone" {
  var outline = oval(600, 600)
  outline.trace([pen_at(293, 15), pen_at(284, 50)])
  expect outline.radii[..3] == [300, 290, 300]
}

test "any scribble leaves a loop round the ink cross" (stroke: List<(i16, i16)>) {
  var outline = oval(200, 200)
  outline.trace([pen_at(0, 0)] + stroke.map(((x, y)) => pen_at(x, y)))
  expect geometry.encloses(outline.corners(), geometry.origin)
}

type Short = Int where 10 <= it <= 40
type Nearby = Int where -42 <= it <= 42

// The proofs show that a point which `encloses` accepts is in a wedge. This shows the converse too.
test "a jagged outline encloses just the points of its wedges" (radii: [Short; 48], y: Nearby) {
  corners = Outline { radii: radii.map(radius => radius) }.corners()
  for x in -42..=42 {
    point = Point { x, y }
    var depths = List<Int>()
    for spoke, from in corners {
      to = corners[(spoke + 1) % 48]
      if from.x * y >= from.y * x and x * to.y >= y * to.x {
        depths.push((to.x - from.x) * (y - from.y) - (to.y - from.y) * (x - from.x))
      }
    }

    // A point that's right on the line may go either way.
    if depths[0] != 0 { expect geometry.encloses(corners, point) == (depths[0] > 0) }
  }
}
