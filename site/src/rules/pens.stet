// The pens with which an end is traced, and what a stroke of each one does.
import ./geometry { Point }
import ./outline
import ./trunk { Crack, Depth, Section }

pub table Pen | label: Str | hint: Str {
  bark        | "Bark"     | "Draw round each end, just inside the bark. Draw over any part again to correct it."
  sapwood     | "Sapwood"  | "Draw round the line where the pale sapwood meets the darker heartwood."
  center      | "Center"   | "Press on the center of the rings. It's seldom in the middle of the log."
  crack       | "Crack"    | "Drag along a crack. It's taken to run the whole log until you enter its depth."
}

// Anything shorter is taken for a slip of the hand.
const shortest_crack = 5.0

// Draws a stroke, given as the points that the pen has passed. A new crack gets `crack_depth`.
pub fn Pen.draw(self, edit section: Section, path: [Point], crack_depth: Depth) {
  first = trunk.kept_in_reach(path.first() else return)
  last = trunk.kept_in_reach(path[path.size - 1])
  match self {
    :bark => follow(edit section.bark, path)
    :sapwood => follow(edit section.sap_line, path)
    :center => {
      wood = section.bark.corners()
      section.center = path.last_where(point => geometry.encloses(wood, point)) else return
    }
    :crack => if last.minus(first).length() >= shortest_crack {
      section.cracks.push(Crack { from: first, to: last, depth: crack_depth })
    }
  }
}

fn follow(edit line: outline.Outline, path: [Point]) {
  for index, point in path { line.trace(path[max(index - 1, 0)], point) }
}
