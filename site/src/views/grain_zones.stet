// Leaves lit the parts of an end where the rings suit a timber, and explains the colors.
import ../drawing/paths
import ../rules/geometry
import ../rules/grain { Grain }
import ../rules/rings { Rings }
import ../rules/timbers { Placement, Timber }

pub view GrainZones(timber: Timber, end_rings: Rings) {
  live place = timber.place else Placement { butt: geometry.origin, top: geometry.origin }
  live wedges = grain.good_wedges(end_rings, timber.design.grain, timber.design.finished_at(@place))
  live holes = @wedges.map(wedge => paths.wedge(end_rings, wedge)).join("")

  <path class="shade" d="M-5000 -5000H5000V5000H-5000Z{@holes}"/>
}

pub view GrainKey(selected: Timber?) {
  <ul class="key" aria-label="Key">
    for kind in [Grain.straight, Grain.rift] {
      <li><span class="line" data-grain={kind.name}></span>"{kind.label} grain"</li>
    }
    if selected is some(timber) {
      <li>
        <span class="patch"></span>
        if timber.design.grain == :all_faces {
          "Lit wood gives lines on four faces"
        } else {
          "Lit wood gives straight wide faces"
        }
      </li>
    }
  </ul>
}
