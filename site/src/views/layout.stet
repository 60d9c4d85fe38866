// The screen on which timbers are laid out.
import ../drawing/frames { Frame }
import ../rules/blank { End }
import ../state/workshop
import ./inspector { Inspector }
import ./order_list { OrderList }
import ./pieces { Piece }
import ./wood { EndDrawing, Flaws, InPlan, InkCross, Wood }

pub view LayoutScreen() {
  <div class="workbench">
    <OrderList/>
    <div class="bench">
      <div class="ends">
        for end in End.all { <LayoutEnd end={end}/> }
      </div>
      if workshop.selected is some(timber) { <Inspector timber={timber}/> }
    </div>
  </div>
}

view LayoutEnd(end: End) {
  live frame = Frame { end, extent: workshop.extent }
  live section = workshop.log.end(end)

  <figure>
    <figcaption>
      <strong>{end.label}</strong>
      " {@section.bark.width()} × {@section.bark.height()} mm"
    </figcaption>
    <EndDrawing frame={@frame} id={end.name} role="group" aria-label={end.label}>
      <InPlan frame={@frame}><Wood number={Int(end)} section={@section}></Wood></InPlan>
      <InkCross frame={@frame}/>
      for timber in workshop.plan.order.timbers {
        <Piece
          timber={timber}
          frame={@frame}
          center={@section.center}
          passes={workshop.tally.passed.has(timber)}
          growth={workshop.growth}
          class.selected={workshop.selected == timber}
          on.click={workshop.select(timber.number)}
        />
      }
      <InPlan frame={@frame}><Flaws section={@section} unit={@frame.unit()}/></InPlan>
    </EndDrawing>
  </figure>
}
