// The screen on which timbers are laid out.
import widgets/shortcuts
import ../drawing/frames { Frame }
import ../drawing/labels
import ../drawing/wording
import ../rules/blank { End }
import ../state/commands
import ../state/editing
import ../state/gestures
import ../state/handling
import ../state/placing
import ../state/selection
import ../state/workshop
import ./chips { Tray }
import ./grain_zones { GrainKey, GrainZones }
import ./inside { Inside }
import ./inspector { Inspector }
import ./locks { LockWarning }
import ./order_list { OrderList }
import ./pieces { FaceEdges, Piece }
import ./wood { EndCaption, EndDrawing, Flaws, InPlan, InkCross, Wood }

pub view LayoutScreen() {
  var listener = shortcuts.Listener()

  fn press(event: KeyEvent) {
    if selection.timber is none { return }
    commands.run(@listener.press(event, commands.keys) else return)
  }

  <div class="workbench" on.keydown={press(event)}>
    <OrderList/>
    <div class="bench">
      <Toolbar/>
      <div class="ends">
        for end in End.all { <LayoutEnd end={end}/> }
      </div>
      <div class="row caption">
        <Tray/>
        <GrainKey selected={selection.timber}/>
      </div>
      // These come and go during a drag, so they're below the drawings.
      <LongLabels/>
      <LockWarning/>
      if selection.timber is some(timber) { <Inspector timber={timber}/> }
      <Inside/>
    </div>
    if gestures.drag?.carried is some(carried) {
      <div class="carried" style.left="{carried.x}px" style.top="{carried.y}px">
        {carried.title}
      </div>
    }
  </div>
}

// Spells out the blanks that are too small to show all their numbers.
view LongLabels() {
  live unit = Frame { end: :top, extent: workshop.extent }.unit()
  live crammed = workshop.tally.blanks.filter_map(judged => {
    label = labels.label_for(judged.passing(), judged.failing(), judged.row.sawn, @unit)
    if label.is_cut_short { (label.lines[0][0].text, judged) } else { none }
  })

  if @crammed.is_empty() { return }
  <div class="row long-labels">
    for (short, judged) in @crammed key short {
      failing = judged.failing()
      <p>
        <strong>{short}</strong>
        " holds {wording.listed(judged.row.numbers())}."
        if not failing.is_empty() {
          <span class="danger">" Failing: {wording.listed(failing)}."</span>
        }
      </p>
    }
  </div>
}

view Toolbar() {
  <div class="row toolbar">
    <div class="segmented" role="group" aria-label="What a move shifts">
      <button
        class="small"
        aria-pressed={not handling.moves_one_end}
        on.click={handling.set_moves_one_end(false)}
      >
        "Move both ends"
      </button>
      <button
        class="small"
        aria-pressed={handling.moves_one_end}
        on.click={handling.set_moves_one_end(true)}
      >
        "Move one end"
      </button>
    </div>
    <button
      class="small primary end"
      aria-busy={placing.place_missing.running}
      disabled={workshop.tally.missing.is_empty()}
      on.click={placing.place_missing()}
    >
      "Place the missing"
    </button>
    <button
      class="small"
      disabled={workshop.plan.order.timbers.all(timber => timber.place is none)}
      on.click={placing.take_all_out()}
    >
      "Take all out"
    </button>
  </div>
}

view LayoutEnd(end: End) {
  live frame = Frame { end, extent: workshop.extent }
  live section = workshop.log.end(end)
  live selected_last = workshop.tally.blanks.sorted_by(judged => selection.is_in(judged.row))

  <figure>
    <EndCaption end={end} section={@section}/>
    <EndDrawing
      frame={@frame}
      id={end.name}
      role="group"
      aria-label={end.label}
      tabindex="0"
      on.focus={handling.use_end(end)}
      on.pointerdown={handling.press_end(@frame, event)}
      on.pointermove={handling.drag_on_end(@frame, event)}
      on.pointerup={editing.finish_gesture(event.id)}
      on.pointercancel={gestures.cancel()}
    >
      <InPlan frame={@frame}>
        <Wood surface={:end(end)} section={@section}>
          if selection.timber is some(timber) {
            <GrainZones timber={timber} end_rings={workshop.growth.on(end)}/>
          }
        </Wood>
      </InPlan>
      <InkCross frame={@frame}/>
      for judged in @selected_last key judged.row.lowest_number() {
        // The faces are those of the selected timber, or else of the first.
        shown = judged.row.timber_or_first(selection.timber?.number)
        <Piece
          sawn={judged.row.sawn}
          passing={judged.passing()}
          failing={judged.failing()}
          frame={@frame}
          center={@section.center}
          data-number={judged.row.lowest_number()}
          class.selected={selection.is_in(judged.row)}
        >
          if shown.place is some(place) {
            <FaceEdges
              piece={shown.design.finished_at(place)}
              frame={@frame}
              growth={workshop.growth}
            />
          }
        </Piece>
      }
      <InPlan frame={@frame}><Flaws section={@section} unit={@frame.unit()}/></InPlan>
    </EndDrawing>
  </figure>
}
