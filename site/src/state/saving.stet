// The plan that the browser keeps, which every tab shares.
import storage
import widgets/toasts
import ../rules/example
import ../rules/plans { Plan }
import ./editing

live store = storage.slot("plan", example.cypress(), on.outside_change: editing.start_afresh())

// The plan without whatever a gesture is doing to it.
pub live settled = @store.value
pub live is_unreadable = @store.is_unreadable

// Every save goes through here, so that none replaces a plan that this tab hasn't shown.
pub fn save(next: Plan) -> Bool {
  shown = copy @store.value
  @store.read_again()
  if @store.value != shown {
    refuse_as_outdated()
    return false
  }

  @store.set(next)
  true
}

pub fn refuse_as_outdated() {
  toasts.show(
    "Another tab has changed the plan, so that wasn't done. This is the plan now.",
    kind: :warning,
  )
}

// A tab that's frozen, or kept for the Back button, hears nothing of what other tabs save.
task catch_up_on_waking {
  loop {
    await Window.wait_for(["visibilitychange", "pageshow", "focus"])
    @store.read_again()
  }
}
