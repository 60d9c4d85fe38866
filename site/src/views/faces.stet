// The four faces of a timber, unfolded, with the figure that each is expected to show.
import ../drawing/figures { columns, rows }
import ../rules/blank { Blank, Stretch }
import ../rules/checks { Judgment }
import ../rules/crosscuts
import ../rules/grain { Face }
import ../rules/timbers { Timber }
import ../state/workshop

pub view Faces(timber: Timber, judged: Judgment) {
  piece = timber.design.finished_at(timber.place else return)
  cut = cut_to_show(timber, judged)

  <div class="faces">
    for face in figures.unfolded {
      <FaceRow
        face={face}
        piece={piece}
        cut={cut else Stretch { from: 0, to: workshop.log.length }}
      />
    }
    <small class="ruler">
      <span>"Butt"</span>
      <span class="cut">
        match cut {
          some(part) => "Crosscut at {part.from.with_commas()} and {part.to.with_commas()} mm"
          none => "It takes no length while it fails"
        }
      </span>
      <span>"Top"</span>
    </small>
    <small class="caption">
      "Seen from outside, so side A is upright and side B is upside down."
    </small>
  </div>
}

// A timber that has its blank to itself shows where it would be cut, even while it fails.
fn cut_to_show(timber: Timber, judged: Judgment) -> Stretch? {
  if judged.row.is_shared() { return judged.verdict_on(timber)?.cut }
  needed = crosscuts.needed_length(workshop.log, timber.design, judged.row.sawn)
  crosscuts.aligned(workshop.plan, judged.sound, needed)
}

view FaceRow(face: Face, piece: Blank, cut: Stretch) {
  live figure = figures.figure_of(workshop.log, workshop.growth, piece, face)
  live kind = grain.grain_on(workshop.growth, piece, face)

  breadth = if face.is_level { piece.width } else { piece.height }
  pixels = max(20, 150 * breadth / (2 * (piece.width + piece.height)))
  scale = F64(columns) / F64(workshop.log.length)

  <p class="name">
    "{face.label} "
    <strong data-grain={@kind.name}>"{@kind.label} " <i>{@kind.trade_name}</i></strong>
  </p>
  <svg
    viewBox="0 0 {columns} {rows}"
    preserveAspectRatio="none"
    style.height="{pixels}px"
    role="img"
    aria-label="{face.label}, with {@kind.name} grain"
  >
    <path class="sapwood" d={@figure.sapwood}/>
    <path class="rings" d={@figure.ring_lines}/>
    <path class="beyond-bark" d={@figure.beyond_bark}/>
    <path
      class="offcut"
      d="M0 0H{scale * F64(cut.from)}V{rows}H0ZM{columns} 0H{scale * F64(cut.to)}V{rows}H{columns}Z"
    />
  </svg>
}
