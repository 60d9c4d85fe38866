// A blank's section, as it's drawn on an end of the log.
import ../drawing/frames { Frame }
import ../drawing/labels { Label }
import ../drawing/paths
import ../rules/blank { Blank }
import ../rules/geometry { Point }
import ../rules/grain { Face }
import ../rules/rings { Growth }
import ./wood { InPlan }

// The thin outline is the blank that the saw cuts, under the numbers of its timbers. With none,
// it's an offcut. Its children are drawn in the plan's coordinates.
pub view Piece(
  sawn: Blank,
  passing: [Int],
  failing: [Int],
  frame: Frame,
  center: Point,
  children: view(),
  ...g,
) {
  live label = labels.label_for(passing, failing, sawn, frame.unit())

  edges = sawn.on(frame.end)
  <g
    class="piece"
    class.fails={passing.is_empty() and not failing.is_empty()}
    class.offcut={passing.is_empty() and failing.is_empty()}
    class.partly-fails={not passing.is_empty() and not failing.is_empty()}
    ...
  >
    <InPlan frame={frame}>
      <rect x={edges.left} y={edges.lower} width={sawn.width} height={sawn.height}/>
      children()
    </InPlan>
    <Numbers label={@label} middle={frame.drawn(@label.spot(edges, center, frame.unit()))}/>
  </g>
}

view Numbers(label: Label, middle: Point) {
  last = label.lines.size - 1
  turn: Text? = if label.runs_upward { "rotate(-90 {middle.x} {middle.y})" } else { none }

  for row, line in label.lines key row {
    drop = (F64(row) - F64(last) / 2.0) * labels.line_height * label.size
    <text x={middle.x} y={F64(middle.y) + drop} font-size={label.size} transform={turn}>
      for index, word in line key index {
        <tspan class.failing={word.is_failing}>{word.text}</tspan>
        if index < line.size - 1 { ", " } else if row < last { "," }
      }
    </text>
  }
}

// A timber's finished faces, colored by their grain.
pub view FaceEdges(piece: Blank, frame: Frame, growth: Growth) {
  live grains = Face.all.map(face => grain.grain_on(growth, piece, face))

  // The colored lines are drawn a little way in, so that they don't hide the blank's outline.
  inset = piece.grown_by(-min(frame.extent / 200, min(piece.width, piece.height) / 4))

  for face in Face.all {
    <path
      class="face"
      data-grain={@grains[Int(face)].name}
      d={paths.line(face.edge(inset, frame.end))}
    />
  }
}
