// The plan that's on the page, and all that follows from it.
import storage
import widgets/toasts
import ../drawing/frames
import ../rules/blank { End }
import ../rules/example
import ../rules/histories { History }
import ../rules/plans { Plan }
import ../rules/rings
import ../rules/tallies

live store = storage.slot("plan", example.cypress(), on.outside_change: start_afresh())
var history = History<Plan>.new(recent_steps: 200)

// What the plan would be if the gesture that's under way ended now. It isn't saved until then.
var draft: Plan? = none

pub live settled = @store.value
pub live plan = @draft else @settled
pub live log = @plan.log
pub live growth = rings.growth_of(@log)
pub live tally = tallies.tally(@plan)
pub live locked_groups = @tally.locked_groups(@plan.kerf)
pub live volumes = @tally.volumes(@log)
pub live can_go_back = @history.can_undo()
pub live can_go_forward = @history.can_redo()
pub live is_saved_plan_unreadable = @store.is_unreadable

// These ignore the draft, so that a drawing keeps its scale and its place under the pen.
pub live ends_with_stray_centers =
  End.all.filter(end => not @settled.log.end(end).holds_its_center())

pub live extent = frames.extent_for(@settled.log)

// Changes the plan, as one step for Undo. Returns false if that was refused.
pub fn change(make_change: fn(edit Plan)) -> ignorable Bool {
  preview(make_change)
  keep_preview()
}

// Shows a change to the saved plan, in place of any that was being shown.
pub fn preview(make_change: fn(edit Plan)) {
  var changed = @store.value
  make_change(edit changed)
  @draft = changed
}

pub fn keep_preview() -> ignorable Bool {
  changed = @draft.take() else return true
  changed == @store.value or take_step(changed, is_replacement: false)
}

// Puts another plan in place of this one, which Undo then reaches however many changes follow. It's
// a step even if the two are alike. Returns false if that was refused.
pub fn replace_plan(next: Plan) -> Bool {
  drop_preview()
  take_step(next, is_replacement: true)
}

fn take_step(next: Plan, is_replacement: Bool) -> Bool {
  before = copy @store.value
  if not save(next) { return false }
  @history.record(before, is_replacement)
  true
}

pub fn drop_preview() { @draft = none }

pub fn go_back() {
  var earlier = copy @store.value
  if @history.undo(edit earlier) { _ = save(earlier) }
  drop_preview()
}

pub fn go_forward() {
  var later = copy @store.value
  if @history.redo(edit later) { _ = save(later) }
  drop_preview()
}

// Every save goes through here, so that none replaces a plan that this tab hasn't shown.
fn save(next: Plan) -> Bool {
  shown = copy @store.value
  @store.read_again()
  if @store.value != shown {
    refuse_as_outdated()
    return false
  }

  @store.set(next)
  true
}

pub fn refuse_as_outdated() {
  toasts.show(
    "Another tab has changed the plan, so that wasn't done. This is the plan now.",
    kind: :warning,
  )
}

// A tab that's frozen, or kept for the Back button, hears nothing of what other tabs save.
task catch_up_on_waking {
  loop {
    await Window.wait_for(["visibilitychange", "pageshow", "focus"])
    @store.read_again()
  }
}

// Another tab has changed the plan, and Undo mustn't erase its work.
fn start_afresh() {
  @history.clear()
  drop_preview()
}
