type Small = Int where -6 <= it <= 6

fn at(x: Int, y: Int) -> Point { Point { x, y } }

fn square(butt: Point, top: Point) -> Blank { Blank { butt, top, width: 10, height: 10 } }

fn diamond(radius: Int) -> List<Point> {
  [at(radius, 0), at(0, radius), at(-radius, 0), at(0, -radius)]
}

test "a thread that's clear of both ends can still pass through the middle" {
  blank = square(at(0, 0), at(0, 0))
  expect not blank.misses(thread(at(-5, 5), at(15, 5)))
  expect blank.misses(thread(at(-5, 6), at(4, 15)))
  expect not blank.misses(thread(at(-5, 4), at(6, 15)))
}

// The model walks along the thread in steps that are too fine to jump over a corner.
test "a blank misses a thread just when no point of the thread is inside it" (
  butt: (Small, Small),
  top: (Small, Small),
  drift: (Small, Small),
) {
  blank = Blank { butt: at(-2, -1), top: at(drift.0 - 2, drift.1 - 1), width: 4, height: 3 }
  steps = 1000
  is_entered = (steps + 1).any_below(step => {
    x = butt.0 * (steps - step) + (top.0 - drift.0) * step
    y = butt.1 * (steps - step) + (top.1 - drift.1) * step
    -2 * steps < x < 2 * steps and -steps < y < 2 * steps
  })

  expect blank.misses(thread(at(butt.0, butt.1), at(top.0, top.1))) == not is_entered
}

test "a saw needs its whole width, at both ends" {
  blank = square(at(0, 0), at(0, 0))
  expect blank.has_saw_room(square(at(14, 0), at(14, 3)), 4)
  expect blank.has_saw_room(square(at(2, -14), at(0, -20)), 4)
  expect not blank.has_saw_room(square(at(13, 0), at(14, 0)), 4)
  expect not blank.has_saw_room(square(at(14, 0), at(13, 0)), 4)
}

test "two blanks that change sides have no room for a saw" {
  expect not square(at(0, 0), at(0, 0)).has_saw_room(square(at(20, 0), at(-20, 0)), 4)
  expect not square(at(0, 0), at(0, 0)).has_saw_room(square(at(20, 0), at(0, 20)), 4)
}

test "a tube holds a blank only if its narrow end does too" {
  tube = Tube { butt: diamond(40), top: diamond(20) }
  expect tube.holds(square(at(0, 0), at(0, 0)))
  expect not tube.holds(square(at(1, 0), at(1, 0)))
  expect tube.holds(square(at(20, 0), at(0, 0)))
  expect not tube.holds(square(at(100, 100), at(100, 100)))
  expect not tube.holds(square(at(0, 0), at(0, 0)).grown_by(50))
}

test "a blank that fits at both ends can't cut across a groove in between" {
  grooved = [at(-30, -20), at(30, -20), at(30, 20), at(5, 20), at(0, 0), at(-5, 20), at(-30, 20)]
  tube = Tube { butt: grooved, top: grooved }
  expect tube.holds(square(at(-20, 5), at(-20, 5))) and tube.holds(square(at(10, 5), at(10, 5)))
  expect not tube.holds(square(at(-20, 5), at(10, 5)))
}
