// The figure that a face will show: where the rings, the sapwood and the bark come through it.
import ../rules/blank { Blank }
import ../rules/grain { Face }
import ../rules/outline { Outline }
import ../rules/rings { Growth, mix }
import ../rules/trunk { Trunk }
import ./paths

// From above, so that each face meets the next along the edge that they share.
pub const unfolded = [Face.upper, Face.side_a, Face.lower, Face.side_b]

// A face is sampled on a grid, as it's seen from outside with the butt at the left. Its paths are
// in grid steps.
pub const columns = 60
pub const rows = 20

pub data Figure { ring_lines: Text, sapwood: Text, beyond_bark: Text }

// A number at each crossing of the grid, a column at a time.
data Field { values: List<F64> }

pub fn figure_of(log: Trunk, growth: Growth, piece: Blank, face: Face) -> Figure {
  (butt, top) = (face.edge(piece, :butt), face.edge(piece, :top))
  (butt_heart, top_heart) = (log.butt.heartwood(), log.top.heartwood())
  var ages = List<F64>(), past_heartwood = List<F64>(), past_bark = List<F64>()
  for column in 0..=columns {
    along = F64(column) / F64(columns)
    rings_here = growth.at(along)
    for row in 0..=rows {
      // Seen so, a face's edge runs from the bottom of the grid to the top.
      (x, y) = grain.point_on(butt, top, along, F64(rows - row) / F64(rows))
      ages.push(rings_here.age_at(x, y) + waver(x, y, along))
      past_heartwood.push(distance_past(butt_heart, top_heart, along, x, y))
      past_bark.push(distance_past(log.butt.bark, log.top.bark, along, x, y))
    }
  }

  Figure {
    ring_lines: Field { values: ages }.contours(paths.ring_ages),
    sapwood: Field { values: past_heartwood }.positive_part(),
    beyond_bark: Field { values: past_bark }.positive_part(),
  }
}

// No tree grows quite evenly. This is much less than the gap between two rings that are drawn.
fn waver(x: F64, y: F64, along: F64) -> F64 {
  0.0025 * (along * 11.0 + x / 70.0).sin() + 0.0012 * (along * 29.0 + y / 40.0).sin()
}

fn distance_past(butt: Outline, top: Outline, along: F64, x: F64, y: F64) -> F64 {
  angle = y.atan2(x)
  x.hypot(y) - mix(butt.radius_at(angle), top.radius_at(angle), along)
}

data Corner { x: F64, y: F64, value: F64 }

fn Field.cell(self, column: Int, row: Int) -> [Corner; 4] {
  [
    @corner(column, row),
    @corner(column + 1, row),
    @corner(column + 1, row + 1),
    @corner(column, row + 1),
  ]
}

fn Field.corner(self, column: Int, row: Int) -> Corner {
  Corner { x: F64(column), y: F64(row), value: @values[column * (rows + 1) + row] }
}

// Where the field passes a level between two corners, if it does.
fn crossing(a: Corner, b: Corner, level: F64) -> (F64, F64)? {
  if (a.value > level) == (b.value > level) { return none }
  share = (level - a.value) / (b.value - a.value)
  (mix(a.x, b.x, share), mix(a.y, b.y, share))
}

// This is the method of marching squares: each cell joins up the crossings on its own sides.
fn Field.contours(self, levels: [F64]) -> Text {
  var path = ""
  for index in 0..columns * rows {
    cell = @cell(index / rows, index % rows)
    for level in levels {
      if cell.all(corner => corner.value <= level) { break }
      if cell.all(corner => corner.value > level) { continue }
      ends = [0, 1, 2, 3].filter_map(side => crossing(cell[side], cell[(side + 1) % 4], level))
      for pair in ends.chunks(2) { path.add(paths.through(pair)) }
    }
  }

  path
}

fn Field.positive_part(self) -> Text {
  var path = ""
  for index in 0..columns * rows {
    cell = @cell(index / rows, index % rows)
    var patch = List<(F64, F64)>()
    for side, corner in cell {
      if corner.value > 0.0 { patch.push((corner.x, corner.y)) }
      if crossing(corner, cell[(side + 1) % 4], 0.0) is some(point) { patch.push(point) }
    }

    if not patch.is_empty() { path.add("{paths.through(patch)}Z") }
  }

  path
}
