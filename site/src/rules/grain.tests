import ./geometry { Point }
import ./samples { at, board, post, round_log }

fn growth() -> Growth { rings.growth_of(round_log().log) }

fn lying_at(middle: Point) -> Placement { Placement { butt: middle, top: middle } }

// In the order upper, side B, lower, side A.
fn grains(design: Design, place: Placement) -> List<Grain> {
  Face.all.map(face => grain_on(growth(), design.finished_at(place), face))
}

test "a board along a radius has straight grain, and one across it has flat grain" {
  beside = lying_at(at(130, 0))
  expect grains(board, beside) == [:straight, :flat, :straight, :flat]
  expect grains(board, lying_at(at(0, 130))) == [:flat, :straight, :flat, :straight]
  expect grains(board, Placement { ..beside, is_turned: true })
    == [:straight, :flat, :straight, :flat]

  wishing = Design { ..board, grain: :wide_faces }
  expect gets_its_wish(growth(), wishing, beside)
  expect not gets_its_wish(growth(), wishing, Placement { ..beside, is_turned: true })
}

// The post's corners are at 60 and 160 mm, and atan(60 / 160) is 20.6 degrees.
test "a post on the diagonal has lines on all four faces" {
  diagonal = lying_at(at(110, 110))
  expect shallowest_degrees(growth(), post.finished_at(diagonal), :upper).is_near(20.6, 0.3)
  expect shallowest_degrees(growth(), post.finished_at(diagonal), :lower).is_near(45.0, 0.3)

  wishing = Design { ..post, grain: :all_faces }
  expect gets_its_wish(growth(), wishing, diagonal)
  expect not gets_its_wish(growth(), wishing, lying_at(at(84, 84)))
}

test "a face is judged by its worse end" {
  expect grains(board, Placement { butt: at(130, 0), top: at(130, 100) })[0] == :flat
  expect grains(board, Placement { butt: at(130, 100), top: at(130, 0) })[0] == :flat
}

fn wedge_degrees(wish: GrainWish, place: Placement) -> List<(F64, F64)> {
  wedges = good_wedges(growth().top, wish, board.finished_at(place))
  wedges.map(wedge => (wedge.from.to_degrees().round(), wedge.to.to_degrees().round()))
}

test "the good wedges lie along a board's width, or on the diagonals for four faces" {
  turned = Placement { ..lying_at(at(0, 0)), is_turned: true }
  (first, second) = (wedge_degrees(:wide_faces, turned)[0], wedge_degrees(:wide_faces, turned)[1])
  expect first.0.is_near(45.0, 1.0) and first.1.is_near(135.0, 1.0) and second.0.is_near(225.0, 1.0)
  expect wedge_degrees(:all_faces, turned)
    == [(15.0, 75.0), (105.0, 165.0), (195.0, 255.0), (285.0, 345.0)]
}
