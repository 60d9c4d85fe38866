// The log between its ends: a crosscut that slides along it, with the timbers standing out of it.
import ../drawing/frames { Frame }
import ../drawing/oblique { Camera }
import ../drawing/paths
import ../rules/blank { Blank }
import ../rules/geometry
import ../rules/grain { Face }
import ../rules/outline
import ../rules/plans { Plan }
import ../rules/rows
import ../rules/trunk { Section }
import ../state/viewing
import ../state/workshop
import ./pieces { Piece }
import ./wood { EndDrawing, Flaws, InPlan, InkCross, Wood }

pub view Inside() {
  live slice = workshop.plan.slice_at(viewing.crosscut)

  <section id="inside" class="panel inside" aria-label="Inside the log">
    <header>
      <h2>"Inside the log"</h2>
      <input
        type="range"
        aria-label="Crosscut"
        min="0"
        max={workshop.log.length}
        value={viewing.crosscut}
        on.input={viewing.cut_at(value)}
        on.keydown={if event.key.starts_with("Arrow") { event.stop_propagation() }}
      />
      <output>"{viewing.crosscut.with_commas()} mm from the butt"</output>
    </header>
    <OpenedLog slice={@slice}/>
    <Crosscut slice={@slice}/>
  </section>
}

view Crosscut(slice: Plan) {
  frame = Frame { end: :top, extent: workshop.extent }

  <EndDrawing
    frame={frame}
    id="crosscut"
    role="img"
    aria-label="The crosscut, seen from the top end"
  >
    <InPlan frame={frame}><Wood number={2} section={slice.log.top}></Wood></InPlan>
    <InkCross frame={frame}/>
    for index, row in rows.rows_in(slice.order) key row.lowest_number() {
      judged = workshop.tally.blanks[index]
      <Piece
        sawn={row.sawn}
        passing={judged.passing()}
        failing={judged.failing()}
        frame={frame}
        center={slice.log.top.center}
        class.selected={workshop.is_selected(row)}
      ></Piece>
    }
    <InPlan frame={frame}>
      <g clip-path="url(#bark-2)"><Flaws section={slice.log.top} unit={frame.unit()}/></g>
    </InPlan>
  </EndDrawing>
}

// One timber's blank, from the crosscut to the top end.
data Beam { key number: Int, blank: Blank }

fn beams_from(slice: Plan) -> List<Beam> {
  var beams = List<Beam>()
  for index, timber in workshop.plan.order.timbers {
    whole = timber.blank() else continue
    cut = slice.order.timbers[index].blank() else continue
    beams.push(Beam { number: timber.number, blank: Blank { ..whole, butt: cut.top } })
  }

  oblique.back_to_front(beams.map(beam => beam.blank.on(:top))).map(index => beams[index])
}

view OpenedLog(slice: Plan) {
  live camera = Camera { extent: workshop.extent, log_length: workshop.log.length }
  live beams = beams_from(slice)

  (left, top, width, height) = @camera.bounds()

  <svg
    class="opened"
    viewBox="{left} {top} {width} {height}"
    role="img"
    aria-label="The timbers, standing out of the log"
  >
    <Bark
      camera={@camera}
      butt={workshop.log.butt}
      cut={slice.log.top}
      distance={viewing.crosscut}
    />
    <g transform={@camera.onto_crosscut(viewing.crosscut)}>
      <Wood number={3} section={slice.log.top}></Wood>
    </g>
    for beam in @beams { <BeamFaces camera={@camera} beam={beam}/> }
    <path
      class="ghost"
      transform={@camera.onto_crosscut(workshop.log.length)}
      d={paths.polygon(workshop.log.top.bark.corners())}
    />
  </svg>
}

view Bark(camera: Camera, butt: Section, cut: Section, distance: Int) {
  (near, far) = (butt.bark.corners(), cut.bark.corners())

  for index in 0..near.size {
    side = geometry.side(near, index)
    if oblique.exposure(side) < -0.2 { continue }

    // The light comes from above, and the bark is streaked.
    lightness = 27.0 + 11.0 * outline.spoke_angle(index).sin() + F64(index * 7 % 5)
    <path
      class="facet"
      d={camera.patch(side, 0, geometry.side(far, index), distance)}
      style.color="hsl(22 42% {lightness}%)"
    />
  }
}

view BeamFaces(camera: Camera, beam: Beam) {
  (from, to) = (viewing.crosscut, camera.log_length)
  edges = beam.blank.on(:top)
  (label_x, label_y) = camera.drawn(edges.middle(), to)

  <g
    class="beam"
    class.fails={not workshop.passes(beam.number)}
    class.selected={workshop.selected?.number == beam.number}
  >
    for face in [Face.side_a, Face.upper] {
      <path
        data-face={face.name}
        d={camera.patch(face.edge(beam.blank, :butt), from, face.edge(beam.blank, :top), to)}
      />
    }
    <path transform={camera.onto_crosscut(to)} d={paths.polygon(edges.corners())}/>
    <text x={label_x} y={label_y} font-size={min(camera.extent / 14, beam.blank.width * 2 / 5)}>
      "{beam.number}"
    </text>
  </g>
}
