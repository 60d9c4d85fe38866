// The screen on which the log is traced.
import ../drawing/frames { Frame }
import ../rules/blank { End }
import ../rules/geometry { Point }
import ../rules/ink { Unit }
import ../rules/pens { Pen }
import ../rules/trunk { Section }
import ../state/editing
import ../state/gestures
import ../state/photos
import ../state/tracing
import ../state/workshop
import ./end_fields { EndFields }
import ./photo { PhotoControls, PhotoGrip, Underlay }
import ./wood { EndCaption, EndDrawing, Flaws, InPlan, InkCross, Wood }

pub view TraceScreen() {
  <div class="workbench" on.keydown.escape={gestures.cancel()}>
    <aside class="panel tools">
      <h2>"Trace the log"</h2>
      <p class="muted">
        "Block the log so that it can't roll, and ink a plumb line and a level line through the middle of each end. Everything is measured from that cross."
      </p>
      <label>
        "Log length, mm"
        <input
          inputmode="numeric"
          value={workshop.log.length}
          on.change={editing.change(plan => plan.log.set_length(value))}
        />
      </label>
      <div class="pens" role="group" aria-label="Pen">
        for pen in Pen.all {
          <button aria-pressed={tracing.pen == pen} on.click={tracing.choose(pen)}>
            <span class="nib" data-pen={pen.name}></span>{pen.label}
          </button>
        }
      </div>
      <p aria-live="polite">{tracing.pen.hint}</p>
      <p class="muted">
        "Each end is drawn as you face it, so sides A and B swap from one to the other."
      </p>
      <p class="muted">
        "With the keys: Tab to an end, and move the pen with the arrows, by 10 mm with Shift. Space marks a point of a stroke, and Enter marks its last."
      </p>
    </aside>
    <div class="ends">
      for end in End.all { <TracedEnd end={end}/> }
    </div>
  </div>
}

view TracedEnd(end: End) {
  live frame = Frame { end, extent: workshop.extent }
  live section = workshop.log.end(end)
  live picture = photos.by_end.get(end)

  // Where the keys have put the pen.
  var cursor = geometry.origin

  fn press(event: KeyEvent) {
    if event.ctrl or event.alt or event.meta { return }
    stride = if event.shift { 10 } else { 1 }
    match event.key {
      "ArrowLeft" => steer(-stride, 0)
      "ArrowRight" => steer(stride, 0)
      "ArrowUp" => steer(0, stride)
      "ArrowDown" => steer(0, -stride)
      " " => tracing.mark(@frame, @cursor)
      "Enter" => {
        tracing.mark(@frame, @cursor)
        tracing.finish_marking()
      }
      else => return
    }

    event.prevent_default()
  }

  fn steer(right: Int, up: Int) {
    reach = @frame.extent
    @cursor = Point {
      x: (@cursor.x + frames.rightward(end, right)).clamp(-reach, reach),
      y: (@cursor.y + up).clamp(-reach, reach),
    }
  }

  <figure>
    <EndCaption end={end} section={@section}/>
    <div class="pad">
      if @picture is some(shown) { <Underlay photo={shown} frame={@frame}/> }
      <EndDrawing
        frame={@frame}
        is_over_photo={@picture is not none}
        id={end.name}
        role="group"
        aria-label={end.label}
        tabindex="0"
        on.pointerdown={tracing.press(@frame, event)}
        on.pointermove={tracing.move(@frame, event)}
        on.pointerup={editing.finish_gesture(event.id)}
        on.pointercancel={gestures.cancel()}
        on.keydown={press(event)}
        on.blur={tracing.finish_marking()}
      >
        <InPlan frame={@frame}>
          <Wood surface={:end(end)} section={@section}></Wood>
          <Flaws section={@section} unit={@frame.unit()}/>
          <Pins section={@section} unit={@frame.unit()}/>
        </InPlan>
        <InkCross frame={@frame}/>
        <Ruler frame={@frame}/>
        <CrackNumbers section={@section} frame={@frame}/>
        <Cursor point={@cursor} frame={@frame}/>
      </EndDrawing>
      if @picture is some(shown) and not shown.is_lined_up { <PhotoGrip frame={@frame}/> }
    </div>
    <PhotoControls end={end} photo={@picture} extent={@frame.extent}/>
    <EndFields end={end} section={@section}/>
  </figure>
}

// This shows only while the keys are in use on its drawing.
view Cursor(point: Point, frame: Frame) {
  (at, unit) = (frame.drawn(point), frame.unit())
  corner = F64(frame.extent) - 3.0 * unit

  <g class="cursor">
    <circle cx={at.x} cy={at.y} r={2.5 * unit}/>
    <text x={-corner} y={corner} font-size={5.0 * unit}>
      "{Unit.mm.sideways(at.x)}, {Unit.mm.upward(point.y)}"
    </text>
  </g>
}

// The points that the pen in hand would move.
view Pins(section: Section, unit: F64) {
  pins = match tracing.pen {
    :bark => section.bark.corners()
    :sapwood => section.heartwood().corners()
    else => return
  }

  for index, pin in pins key index { <circle class="pin" cx={pin.x} cy={pin.y} r={unit}/> }
}

// Marks along the ink cross, for tracing from measurements.
view Ruler(frame: Frame) {
  step = (frame.extent / 5).round_up(50)
  unit = frame.unit()

  <g class="ruler" font-size={4.2 * unit} aria-hidden="true">
    for mark in step..frame.extent * 9 / 10 by step {
      for at in [-mark, mark] {
        <path d="M{at} {-unit}V{unit}M{-unit} {at}H{unit}"/>
        <text x={at} y={5.5 * unit} text-anchor="middle">"{mark}"</text>
        <text x={2.0 * unit} y={at} dominant-baseline="central">"{mark}"</text>
      }
    }
  </g>
}

view CrackNumbers(section: Section, frame: Frame) {
  for index, crack in section.cracks key index {
    tip = frame.drawn(crack.to)
    <text class="crack-number" x={tip.x} y={tip.y} dy="-0.4em" font-size={6.0 * frame.unit()}>
      "{index + 1}"
    </text>
  }
}
