type Nearby = Int where -3 <= it <= 13

// A 10 by 10 square, with its upper right quarter cut away.
fn notched_square() -> List<Point> {
  [(0, 0), (10, 0), (10, 5), (5, 5), (5, 10), (0, 10)].map(((x, y)) => Point { x, y })
}

test "a polygon encloses the points in it, and none in its notch" (x: Nearby, y: Nearby) {
  if [x, y].any(n => n % 5 == 0) { return }
  is_inside = 0 < x < 10 and 0 < y < 10 and (x < 5 or y < 5)
  expect encloses(notched_square(), Point { x, y }) == is_inside
  expect encloses(notched_square().reversed(), Point { x, y }) == is_inside
}

test "a point that's level with a corner is judged rightly" {
  expect encloses(notched_square(), Point { x: 2, y: 5 })
  expect not encloses(notched_square(), Point { x: -2, y: 5 })
}

expect area(notched_square()) == 75.0
expect between(10, 20, 1, 3) == 13 and between(20, 10, 1, 3) == 17
expect between(-7, 9, 0, 4000) == -7 and between(-7, 9, 4000, 4000) == 9
