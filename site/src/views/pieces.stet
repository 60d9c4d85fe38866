// A timber's section, as it's drawn on an end of the log.
import ../drawing/frames { Frame }
import ../drawing/paths
import ../rules/blank { Blank }
import ../rules/geometry { Point }
import ../rules/grain { Face }
import ../rules/rings { Growth }
import ../rules/timbers { Timber }
import ./wood { InPlan }

// The thin outline is the blank that the saw cuts. With `growth`, the finished faces inside it are
// colored by their grain.
pub view Piece(
  timber: Timber,
  frame: Frame,
  center: Point,
  passes: Bool,
  growth: Growth? = none,
  ...g,
) {
  place = timber.place else return
  edges = timber.design.blank_at(place).on(frame.end)
  middle = frame.drawn(label_spot(place.on(frame.end), center, frame))
  <g class="piece" class.fails={not passes} data-number={timber.number} ...>
    <InPlan frame={frame}>
      <rect
        x={edges.left}
        y={edges.lower}
        width={edges.right - edges.left}
        height={edges.upper - edges.lower}
      />
      if growth is some(rings) {
        <FaceEdges piece={timber.design.finished_at(place)} frame={frame} growth={rings}/>
      }
    </InPlan>
    <text x={middle.x} y={middle.y} font-size={label_size(timber, frame)}>"{timber.number}"</text>
  </g>
}

// A number shrinks to suit a thin timber, but only so far as it can still be read.
fn label_size(timber: Timber, frame: Frame) -> F64 {
  room = 0.8 * F64(min(timber.design.width, timber.design.thickness))
  room.clamp(3.5 * frame.unit(), 6.5 * frame.unit())
}

// A number steps aside, so as not to be hidden by the mark at the center of the rings.
fn label_spot(middle: Point, center: Point, frame: Frame) -> Point {
  room = frame.extent / 16
  if middle.minus(center).length() < F64(room) {
    Point { x: center.x, y: center.y + room }
  } else {
    middle
  }
}

view FaceEdges(piece: Blank, frame: Frame, growth: Growth) {
  live grains = Face.all.map(face => grain.grain_on(growth, piece, face))

  // The colored lines are drawn a little way in, so that they don't hide the blank's outline.
  inset = piece.grown_by(-min(frame.extent / 200, min(piece.width, piece.height) / 4))

  for face in Face.all {
    <path
      class="face"
      data-grain={@grains[Int(face)].name}
      d={paths.line(face.edge(inset, frame.end))}
    />
  }
}
