// Starting another plan, and keeping one in a file.
import browser
import json
import widgets/toasts
import ../rules/example
import ../rules/orders { Order }
import ../rules/plans { Plan }
import ../rules/trunk { Trunk }
import ./editing
import ./photos
import ./selection
import ./viewing { Screen }
import ./workshop

pub fn start_new_log(keeps_order: Bool) {
  var order = if keeps_order { workshop.plan.order } else { Order() }
  order.take_all_out()
  log = Trunk {
    length: 4000,
    butt: trunk.oval_section(600, 600, 35),
    top: trunk.oval_section(520, 520, 30),
  }

  // The saw and the margin carry over, but the crosscuts and the trim start afresh.
  (kerf, center_margin) = (workshop.plan.kerf, workshop.plan.center_margin)
  switch_to(Plan { log, order, kerf, center_margin }, :trace, "Started a new log.")
}

pub fn open_example() { switch_to(example.cypress(), :layout, "Opened the example.") }

pub fn save_file() {
  Files.download(File([json.encode(workshop.plan)], "log-plan.json"))
}

pub action open_file(file: File) {
  queue if running

  text = await Files.read_text(file) else ""
  if json.try_decode<Plan>(text) is some(opened) {
    switch_to(opened, :layout, "Opened {Files.name(file)}.")
  } else {
    toasts.show("{Files.name(file)} isn't a plan that this page can read.", kind: :error)
  }
}

fn switch_to(next: Plan, screen: Screen, news: Str) {
  if not editing.replace_plan(next) { return }
  viewing.show(screen)
  selection.select(none)
  photos.remove_all()
  toasts.show(
    "{news} Undo brings back the plan that you had, until you close or reload the page, or change the plan in another tab."
  )
}
