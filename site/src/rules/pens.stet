// The pens with which an end is traced, and what a stroke of each one does.
import ./geometry { Position }
import ./trunk { Crack, Depth, Section }

pub table Pen | label: Str | hint: Str {
  bark        | "Bark"     | "Draw round each end, just inside the bark. Draw over any part again to correct it."
  sapwood     | "Sapwood"  | "Draw round the line where the pale sapwood meets the darker heartwood."
  center      | "Center"   | "Press on the center of the rings. It's seldom in the middle of the log."
  crack       | "Crack"    | "Drag along a crack. It's taken to run the whole log until you enter its depth."
}

// Anything shorter is taken for a slip of the hand.
const shortest_crack = 5.0

// Draws a stroke, given as the positions that the pen has passed. A new crack gets `crack_depth`.
pub fn Pen.draw(self, edit section: Section, path: [Position], crack_depth: Depth) {
  points = path.map(position => position.rounded())
  first = trunk.kept_in_reach(points.first() else return)
  last = trunk.kept_in_reach(points[points.size - 1])
  match self {
    :bark => section.bark.trace(path)
    :sapwood => section.sap_line.trace(path)
    :center => {
      wood = section.bark.corners()
      section.center = points.last_where(point => geometry.encloses(wood, point)) else return
    }
    :crack => if last.minus(first).length() >= shortest_crack {
      section.cracks.push(Crack { from: first, to: last, depth: crack_depth })
    }
  }
}
