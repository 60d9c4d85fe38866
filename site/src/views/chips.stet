// A timber's number, which shows how it stands, and can be dragged onto the log.
import ../rules/rows { Row }
import ../rules/timbers { Timber }
import ../state/editing
import ../state/gestures
import ../state/handling
import ../state/saving
import ../state/selection
import ../state/workshop

// `id` has to be unique on the page.
pub view Chip(timber: Timber, id: HtmlName, label: Str? = none) {
  live standing = workshop.tally.standing_of(timber)

  <button
    class="plain timber-chip"
    id={id}
    data-standing={@standing.name}
    aria-label={label else "{timber.design.name} {timber.number}, {@standing.label}"}
    aria-pressed={selection.timber?.number == timber.number}
    on.click={selection.select(timber.number)}
    on.pointerdown={
      // Safari gives a button no focus when it's pressed, and the keys need it.
      Window.focus("{id}")
      handling.pick_up(timber, event)
    }
    on.pointermove={handling.drag_from_order(event)}
    on.pointerup={editing.finish_gesture(event.id)}
    on.pointercancel={gestures.cancel()}
  >
    "{timber.number}"
  </button>
}

// The timbers of one blank, from the butt. These only select.
pub view RowChips(row: Row) {
  for timber in row.timbers {
    standing = workshop.tally.standing_of(timber)
    <button
      class="plain timber-chip in-row"
      data-standing={standing.name}
      aria-label="In this blank: {timber.design.name} {timber.number}, {standing.label}"
      aria-pressed={selection.timber?.number == timber.number}
      on.click={selection.select(timber.number)}
    >
      "{timber.number}"
    </button>
  }
}

// The timbers that are still to be placed, kept near the log. One stays here until it's let go,
// since its chip is what follows the pointer.
pub view Tray() {
  live waiting = saving.settled.order.timbers.filter(timber => timber.place is none)

  <div class="tray">
    if @waiting.is_empty() {
      "Drag a blank on either end, or off the drawing to take it out."
    } else {
      "Drag onto either end:"
    }
    for timber in @waiting {
      <Chip timber={timber} id="waiting-{timber.number}" label="Place {timber.title()}"/>
    }
  </div>
}
