// The end of a log. These views draw in the plan's own coordinates, with y upward.
import ../drawing/frames { Frame }
import ../drawing/paths
import ../rules/blank { End }
import ../rules/rings
import ../rules/trunk { Section }

pub view EndCaption(end: End, section: Section) {
  <figcaption>
    <strong>{end.label}</strong>" {section.bark.width()} × {section.bark.height()} mm"
  </figcaption>
}

// An <svg> for one end, whose children are drawn in its own coordinates.
pub view EndDrawing(frame: Frame, is_over_photo: Bool = false, children: view(), ...svg) {
  size = 2 * frame.extent
  <svg
    class="end-drawing"
    class.over-photo={is_over_photo}
    viewBox="{-frame.extent} {-frame.extent} {size} {size}"
    ...
  >
    children()
  </svg>
}

// Its children are drawn in the plan's coordinates. Text would come out backward here.
pub view InPlan(frame: Frame, children: view(), ...g) {
  <g transform="scale({frame.mirror()} -1)" ...>children()</g>
}

// The cut surfaces that a screen can show, each at most once.
pub type Surface = end(End) | crosscut | opened_log

table name_of(surface: Surface) -> Literal {
  :end(:butt) => "butt"
  :end(:top)  => "top"
  :crosscut   => "crosscut"
  :opened_log => "opened-log"
}

// Its children are drawn on the wood, and cut off at the bark.
pub view Wood(surface: Surface, section: Section, children: view()) {
  live bark = paths.polygon(section.bark.corners())
  live heartwood = paths.polygon(section.heartwood().corners())
  live ring_lines = paths.growth_rings(rings.rings_of(section))

  <clipPath id="bark-{name_of(surface)}"><path d={@bark}/></clipPath>
  <path class="bark" d={@bark}/>
  <WithinBark surface={surface}>
    <path class="sapwood" d={@bark}/>
    <path class="heartwood" d={@heartwood}/>
    <path class="rings" d={@ring_lines}/>
    children()
  </WithinBark>
}

// Cuts its children off at the bark that `Wood` has drawn for this surface.
pub view WithinBark(surface: Surface, children: view()) {
  <g clip-path="url(#bark-{name_of(surface)})">children()</g>
}

// The cracks and the center go over the timbers, so that one that's inside a timber still shows.
pub view Flaws(section: Section, unit: F64) {
  for index, crack in section.cracks key index {
    <path class="crack" d={paths.polyline(crack.points())}/>
  }
  <circle
    class="center"
    cx={section.center.x}
    cy={section.center.y}
    r={frames.center_mark_radius * unit}
  />
}

// The plumb line and the level line, from which everything on an end is measured.
pub view InkCross(frame: Frame) {
  (reach, unit) = (frame.extent, frame.unit())
  side_b = F64(frame.mirror() * reach) * 0.97

  <path class="ink-cross" d="M{-reach} 0H{reach}M0 {-reach}V{reach}"/>
  <g class="sides" font-size={5.0 * unit} aria-hidden="true">
    <text x={-side_b} y={-2.0 * unit}>"A"</text>
    <text x={side_b} y={-2.0 * unit}>"B"</text>
  </g>
}
