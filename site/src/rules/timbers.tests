import ./geometry { Rectangle }

// Its width is odd, so its middle can't be halfway between its faces.
const odd_board = Design { name: "Board", width: 201, thickness: 30, length: 3000, allowance: 3 }
const slanted = Placement { butt: Point { x: 10, y: 20 }, top: Point { x: 0, y: 0 } }

test "a blank is the timber with its allowance on each face" {
  lying = odd_board.blank_at(slanted)
  expect lying.on(:top) == Rectangle { left: -103, right: 104, lower: -18, upper: 18 }
  expect lying.on(:butt) == Rectangle { left: -93, right: 114, lower: 2, upper: 38 }

  turned = odd_board.blank_at(Placement { ..slanted, is_turned: true })
  expect turned.on(:top) == Rectangle { left: -18, right: 18, lower: -103, upper: 104 }
}

test "a move takes the other end along, unless that's pinned" {
  step = Point { x: 5, y: -5 }
  expect slanted.moved(:butt, step) == Placement { butt: Point { x: 15, y: 15 }, top: step }
  expect slanted.moved(:top, step, is_other_pinned: true) == Placement { ..slanted, top: step }
}

expect slanted.moved(:top, Point { x: 99_999, y: 0 }).top.x == trunk.max_offset
