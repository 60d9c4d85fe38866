// The pens with which an end is traced, and what a stroke of each one does.
import ./geometry { Point, Position, Segment }
import ./trunk { Depth, Section }

pub table Pen | label: Str | hint: Str {
  bark        | "Bark"     | "Draw round each end, just inside the bark. Draw over any part again to correct it. Trace a notch in one stroke, past the pin on each side of it."
  sapwood     | "Sapwood"  | "Draw round the line where the pale sapwood meets the darker heartwood."
  center      | "Center"   | "Press on the center of the rings. It's seldom in the middle of the log."
  crack       | "Crack"    | "Drag along a crack. It's taken to run the whole log until you enter its depth."
}

// Anything shorter is taken for a slip of the hand.
const shortest_crack = 5.0

// A crack is kept this close to the pen, which is within the margin that the checks give it.
const crack_tolerance = 0.8

// Draws a stroke, given as the positions that the pen has passed. A new crack gets `crack_depth`.
pub fn Pen.draw(self, edit section: Section, path: [Position], crack_depth: Depth) {
  points = path.map(position => position.rounded())
  first = points.first() else return
  match self {
    :bark => section.bark.trace(path)
    :sapwood => section.sap_line.trace(path)
    :center => {
      wood = section.bark.corners()
      section.center = points.last_where(point => geometry.encloses(wood, point)) else return
    }
    :crack => if points.any(point => point.minus(first).length() >= shortest_crack) {
      section.cracks.push(trunk.crack_through(turning_points(path), crack_depth))
    }
  }
}

// A stroke's tips, and the bends between them that it takes to stay close to the pen.
fn turning_points(stroke: [Position]) -> List<Point> {
  // This comes first, since to pull in a far tip afterward would swing the line that leads to it.
  reach = F64(trunk.max_offset)
  path =
    stroke.map(pen => Position { x: pen.x.clamp(-reach, reach), y: pen.y.clamp(-reach, reach) })
  var kept: List<Point> = [path[0].rounded()], start = 0
  for index in 2..path.size {
    line = Segment { from: path[start].rounded(), to: path[index].rounded() }
    if path[start + 1..index].any(passed => line.distance_to(passed) > crack_tolerance) {
      start = index - 1
      kept.push(path[start].rounded())
    }
  }

  kept.push(path[path.size - 1].rounded())
  kept
}
