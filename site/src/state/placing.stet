// Letting the page find places for timbers.
import widgets/toasts
import ../rules/arranging
import ../rules/strategies
import ../rules/timbers { Timber }
import ./editing
import ./saving
import ./workshop

pub action place_missing() {
  skip if running

  start = saving.settled
  var best = start
  for strategy in strategies.tries {
    // A try can take a moment, so the page gets to draw between them.
    await sleep(10ms)
    if workshop.plan != start {
      return toasts.show("The plan changed, so the search was stopped.")
    }

    candidate = arranging.attempt(start, strategy)
    if arranging.merit(candidate) > arranging.merit(best) { best = candidate }
    if arranging.is_perfect(best) { break }
  }

  if not editing.change(plan => plan = copy best) { return }
  left_over = workshop.tally.missing.size
  if left_over == 0 {
    toasts.show("Every timber has a place.", kind: :success)
  } else {
    toasts.show("No place was found for {left_over.with_noun("timber")}.", kind: :warning)
  }
}

pub fn find_place(timber: Timber) {
  placed = arranging.with_a_place_for(workshop.plan, timber)
    else return toasts.show("No place was found for timber {timber.number}.", kind: :warning)

  editing.change(plan => plan = copy placed)
}

// From there it can be nudged, whether or not it passes.
pub fn put_at_center(timber: Timber) {
  place = timbers.along_the_grain(workshop.log, :top, workshop.log.top.center, false)
  editing.change(plan => plan.order.place(timber.number, place))
}

pub fn take_all_out() { editing.change(plan => plan.order.take_all_out()) }
