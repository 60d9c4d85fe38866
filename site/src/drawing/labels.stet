// The numbers that a blank goes by, as they're fitted onto a drawing.
import ../rules/blank { Blank }
import ../rules/geometry { Point, Rectangle }
import ./frames
import ./wording

pub data Word { text: Text, is_failing: Bool }

// `size` is that of the letters, in millimeters. A label that's cut short has just one number.
pub data Label {
  lines: List<List<Word>>,
  size: F64,
  runs_upward: Bool = false,
  is_cut_short: Bool = false,
}

// These are shares of the letters' size. A comma and its space are about as wide as a digit.
pub const line_height = 1.15
const digit_width = 0.7

// The numbers shrink to suit the blank, but only so far as they can still be read. `unit` is the
// frame's.
pub fn label_for(passing: [Int], failing: [Int], sawn: Blank, unit: F64) -> Label {
  words = wording.runs(passing).map(text => Word { text, is_failing: false })
    + wording.runs(failing).map(text => Word { text, is_failing: true })
  (wide, tall, least) = (F64(sawn.width), F64(sawn.height), 3.5 * unit)
  largest = (0.75 * min(wide, tall)).clamp(least, 6.5 * unit)
  if passing.size + failing.size <= 1 { return Label { lines: [words], size: largest } }

  for step in 0..=6 {
    size = largest - (largest - least) * F64(step) / 6.0

    if fitted(words, size, wide, tall) is some(lines) { return Label { lines, size } }
    if tall > wide and fitted(words, size, tall, wide) is some(lines) {
      return Label { lines, size, runs_upward: true }
    }
  }

  first = Word {
    text: "{passing.min() else (failing.min() else panic("there are several"))}…",
    is_failing: passing.is_empty(),
  }

  Label { lines: [[first]], size: least, is_cut_short: true }
}

// However thin a blank is, it's given room for one line.
fn fitted(words: [Word], size: F64, along: F64, across: F64) -> List<List<Word>>? {
  room = along / (digit_width * size)
  var lines = List<List<Word>>()
  for word in words {
    if digits_in([word]) > room { return none }
    if lines.last() is some(line) and digits_in(line) + digits_in([word]) <= room {
      lines[lines.size - 1].push(word)
    } else {
      lines.push([word])
    }
  }

  if lines.size == 1 or F64(lines.size) * line_height * size <= across { lines } else { none }
}

fn digits_in(line: [Word]) -> F64 { F64(line.sum(word => word.text.char_count() + 1)) }

// Where a label's middle goes, in the plan's coordinates. `center` is that of the rings.
pub fn Label.spot(self, edges: Rectangle, center: Point, unit: F64) -> Point {
  spot_in(edges, @reach(), center, just_over((frames.center_mark_radius + 1.0) * unit))
}

// How far a label reaches from its middle, sideways and upward.
fn Label.reach(self) -> Point {
  var digits = 0.0
  for row, line in @lines {
    // The last line ends without a comma.
    digits = max(digits, digits_in(line) - if row == @lines.size - 1 { 1.0 } else { 0.0 })
  }

  along = just_over(digits * digit_width * @size / 2.0)
  across = just_over(F64(@lines.size) * line_height * @size / 2.0)
  if @runs_upward { Point { x: across, y: along } } else { Point { x: along, y: across } }
}

// Even an offcut's label, which is empty, comes to a millimeter.
fn just_over(length: F64) -> Int { length.floor().to_int_clamped() + 1 }

// Whether a label with its middle here is within its blank. Where it's too wide or too tall for
// that, it has to stick out evenly.
spec fn is_room_at(spot: Point, reach: Point, edges: Rectangle) -> Bool {
  (edges.left + reach.x <= spot.x <= edges.right - reach.x or spot.x == edges.middle().x)
    and (edges.lower + reach.y <= spot.y <= edges.upper - reach.y or spot.y == edges.middle().y)
}

// How far a point is beyond a label's nearest edge. It's negative if the point is under the label.
fn gap(spot: Point, reach: Point, point: Point) -> Int {
  max((point.x - spot.x).abs() - reach.x, (point.y - spot.y).abs() - reach.y)
}

// A label steps aside, so as not to be hidden by the mark at the center of the rings.
fn spot_in(edges: Rectangle, reach: Point, center: Point, clearance: Int) -> Point {
  require reach.x > 0 and reach.y > 0
  require edges.right - edges.left >= 2 and edges.upper - edges.lower >= 2

  // It's never on another blank.
  claim edges.left < result.x < edges.right and edges.lower < result.y < edges.upper
  claim is_room_at(result, reach, edges)

  // It has its clearance, or else as much as it could have anywhere in the blank.
  claim every x in edges.left..edges.right {
    every y in edges.lower..edges.upper {
      if is_room_at(Point { x, y }, reach, edges) {
        gap(result, reach, center) >= min(gap(Point { x, y }, reach, center), clearance)
      }
    }
  }

  middle = edges.middle()
  (aside_x, aside_y) = (reach.x + clearance, reach.y + clearance)
  up_or_down = [center.y + aside_y, center.y - aside_y].filter_map(y => Point {
    ..middle,
    y: try kept_in(y, edges.lower, edges.upper, reach.y),
  })

  sideways = [center.x + aside_x, center.x - aside_x].filter_map(x => Point {
    ..middle,
    x: try kept_in(x, edges.left, edges.right, reach.x),
  })

  var best = middle
  for spot in up_or_down + sideways {
    if gap(best, reach, center) < min(gap(spot, reach, center), clearance) { best = spot }
  }

  best
}

// The nearest place to the one that's wanted where a label is between two edges, if there's any.
fn kept_in(wanted: Int, low: Int, high: Int, reach: Int) -> Int? {
  if low + reach <= high - reach { wanted.clamp(low + reach, high - reach) } else { none }
}
