// The log between its ends: a crosscut that slides along it, with the timbers standing out of it.
import ../drawing/frames { Frame }
import ../drawing/oblique { Camera }
import ../drawing/paths
import ../rules/blank { Blank }
import ../rules/checks { Judgment }
import ../rules/geometry
import ../rules/grain { Face }
import ../rules/outline
import ../rules/trunk { Section }
import ../state/selection
import ../state/viewing
import ../state/workshop
import ./pieces { Piece }
import ./wood { EndDrawing, Flaws, InPlan, InkCross, WithinBark, Wood }

pub view Inside() {
  live section = workshop.log.section_at(viewing.crosscut)

  <section id="inside" class="panel inside" aria-label="Inside the log">
    <header>
      <h2>"Inside the log"</h2>
      <input
        type="range"
        aria-label="Crosscut"
        min="0"
        max={workshop.log.length}
        value={viewing.crosscut}
        on.input={viewing.cut_at(value)}
        on.keydown={if event.key.starts_with("Arrow") { event.stop_propagation() }}
      />
      <output>"{viewing.crosscut.with_commas()} mm from the butt"</output>
    </header>
    <OpenedLog section={@section}/>
    <Crosscut section={@section}/>
  </section>
}

view Crosscut(section: Section) {
  frame = Frame { end: :top, extent: workshop.extent }

  <EndDrawing
    frame={frame}
    id="crosscut"
    role="img"
    aria-label="The crosscut, seen from the top end"
  >
    <InPlan frame={frame}><Wood surface={:crosscut} section={section}></Wood></InPlan>
    <InkCross frame={frame}/>
    for judged in workshop.tally.blanks key judged.row.lowest_number() {
      <CutBlank judged={judged} frame={frame} center={section.center}/>
    }
    <InPlan frame={frame}>
      <WithinBark surface={:crosscut}><Flaws section={section} unit={frame.unit()}/></WithinBark>
    </InPlan>
  </EndDrawing>
}

// A blank's section at the crosscut, with both its ends alike.
fn at_crosscut(sawn: Blank) -> Blank { sawn.slice_at(viewing.crosscut, workshop.log.length) }

// A blank has the number of the timber that's cut here, and none in an offcut. One in which no
// timber passes has all its numbers.
view CutBlank(judged: Judgment, frame: Frame, center: geometry.Point) {
  here = judged.timber_at(viewing.crosscut)

  <Piece
    sawn={at_crosscut(judged.row.sawn)}
    passing={if here is some(timber) { [timber.number] } else { [] }}
    failing={if judged.is_sawn() { [] } else { judged.failing() }}
    frame={frame}
    center={center}
    class.selected={selection.is_in(judged.row)}
  >
    if here is some(timber)
        and judged.row.is_larger_than(timber)
        and timber.rough_sawn() is some(own) {
      <path class="resawn" d={paths.polygon(at_crosscut(own).on(:top).corners())}/>
    }
  </Piece>
}

// One blank, from the crosscut to the top end. It goes by its lowest number.
data Beam { key number: Int, blank: Blank, is_shared: Bool, is_sawn: Bool, is_selected: Bool }

fn standing_beams() -> List<Beam> {
  beams = workshop.tally.blanks.map(judged => {
    row = judged.row
    Beam {
      number: row.lowest_number(),
      blank: Blank { ..row.sawn, butt: at_crosscut(row.sawn).top },
      is_shared: row.is_shared(),
      is_sawn: judged.is_sawn(),
      is_selected: selection.is_in(row),
    }
  })

  oblique.back_to_front(beams.map(beam => beam.blank.on(:top))).map(index => beams[index])
}

view OpenedLog(section: Section) {
  live camera = Camera { extent: workshop.extent, log_length: workshop.log.length }
  live beams = standing_beams()

  (left, top, width, height) = @camera.bounds()

  <svg
    class="opened"
    viewBox="{left} {top} {width} {height}"
    role="img"
    aria-label="The timbers, standing out of the log"
  >
    <Bark camera={@camera} butt={workshop.log.butt} cut={section} distance={viewing.crosscut}/>
    <g transform={@camera.onto_crosscut(viewing.crosscut)}>
      <Wood surface={:opened_log} section={section}></Wood>
    </g>
    for beam in @beams { <BeamFaces camera={@camera} beam={beam}/> }
    <path
      class="ghost"
      transform={@camera.onto_crosscut(workshop.log.length)}
      d={paths.polygon(workshop.log.top.bark.corners())}
    />
  </svg>
}

view Bark(camera: Camera, butt: Section, cut: Section, distance: Int) {
  (near, far) = (butt.bark.corners(), cut.bark.corners())

  for index in 0..near.size {
    side = geometry.side(near, index)
    if oblique.exposure(side) < -0.2 { continue }

    // The light comes from above, and the bark is streaked.
    lightness = 27.0 + 11.0 * outline.spoke_angle(index).sin() + F64(index * 7 % 5)
    <path
      class="facet"
      d={camera.patch(side, 0, geometry.side(far, index), distance)}
      style.color="hsl(22 42% {lightness}%)"
    />
  }
}

view BeamFaces(camera: Camera, beam: Beam) {
  (from, to) = (viewing.crosscut, camera.log_length)
  edges = beam.blank.on(:top)
  (label_x, label_y) = camera.drawn(edges.middle(), to)

  <g class="beam" class.fails={not beam.is_sawn} class.selected={beam.is_selected}>
    for face in [Face.side_a, Face.upper] {
      <path
        data-face={face.name}
        d={camera.patch(face.edge(beam.blank, :butt), from, face.edge(beam.blank, :top), to)}
      />
    }
    <path transform={camera.onto_crosscut(to)} d={paths.polygon(edges.corners())}/>
    <text x={label_x} y={label_y} font-size={min(camera.extent / 14, beam.blank.width * 2 / 5)}>
      "{beam.number}"
      if beam.is_shared { "…" }
    </text>
  </g>
}
