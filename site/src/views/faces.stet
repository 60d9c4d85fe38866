// The four faces of a timber, unfolded, with the figure that each is expected to show.
import ../drawing/figures { columns, rows }
import ../rules/blank { Blank }
import ../rules/checks { Stretch }
import ../rules/grain { Face }
import ../rules/timbers { Design, Placement }
import ../state/workshop

pub view Faces(design: Design, place: Placement) {
  live piece = design.finished_at(place)
  live sawn = design.blank_at(place)
  live cut = checks.sound_stretch(workshop.log, @sawn)
    .middle(checks.needed_length(workshop.log, design, @sawn))

  <div class="faces">
    for face in Face.all { <FaceRow face={face} piece={@piece} cut={@cut}/> }
    <small class="ruler">
      <span>"Butt"</span>
      <span class="cut">
        "Crosscut at {@cut.from.with_commas()} and {@cut.to.with_commas()} mm"
      </span>
      <span>"Top"</span>
    </small>
  </div>
}

view FaceRow(face: Face, piece: Blank, cut: Stretch) {
  live figure = figures.figure_of(workshop.log, workshop.growth, piece, face)
  live kind = grain.grain_on(workshop.growth, piece, face)

  breadth = if face.is_level { piece.width } else { piece.height }
  pixels = max(20, 150 * breadth / (2 * (piece.width + piece.height)))
  scale = F64(columns) / F64(workshop.log.length)

  <p class="name">
    "{face.label} "
    <strong data-grain={@kind.name}>"{@kind.label} " <i>{@kind.trade_name}</i></strong>
  </p>
  <svg
    viewBox="0 0 {columns} {rows}"
    preserveAspectRatio="none"
    style.height="{pixels}px"
    role="img"
    aria-label="{face.label}, with {@kind.name} grain"
  >
    <path class="sapwood" d={@figure.sapwood}/>
    <path class="rings" d={@figure.ring_lines}/>
    <path class="beyond-bark" d={@figure.beyond_bark}/>
    <path
      class="offcut"
      d="M0 0H{scale * F64(cut.from)}V{rows}H0ZM{columns} 0H{scale * F64(cut.to)}V{rows}H{columns}Z"
    />
  </svg>
}
