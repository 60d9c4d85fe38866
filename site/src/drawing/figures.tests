import ../rules/geometry { Point }
import ../rules/samples { at, board, round_log }
import ../rules/timbers { Placement }

fn upper_face(middle: Point) -> Figure {
  log = round_log().log
  figure_of(
    log,
    rings.growth_of(log),
    board.finished_at(Placement { butt: middle, top: middle }),
    :upper,
  )
}

pub fn points_of(path: Str) -> List<(F64, F64)> {
  var points = List<(F64, F64)>()
  for pair in path.replace("Z", "").replace("M", "L").split('L') {
    if pair.cut(' ') is (x, some(y)) {
      points.push((x.to_float() else panic("x"), y.to_float() else panic("y")))
    }
  }

  points
}

// The face is 15 mm above the center, and runs from 30 to 230 mm out. So at the butt, whose radius
// is 300, it goes from 33.5 / 300 of the way to the bark to 230.5 / 300.
test "a face shows one line for each ring that it cuts" {
  at_the_butt = points_of(upper_face(at(130, 0)).ring_lines).count(((x, _)) => x == 0.0)
  expect at_the_butt == paths.ring_ages.count(age => 0.112 < age < 0.768)
}

// The heartwood's radius goes from 260 to 210, so it passes 230.5 at 59% of the length.
test "sapwood comes through the outer edge, toward the top end" {
  figure = upper_face(at(130, 0))
  sapwood = points_of(figure.sapwood)
  first = sapwood.min_by(point => point.0.ordered_bits()) else panic("there's no sapwood")
  expect (first.0 / F64(columns)).is_near(0.59, 0.01) and first.1 == 0.0
  expect figure.beyond_bark == "" and upper_face(at(170, 0)).beyond_bark != ""
}
