// The selected timber: whether it passes, and why not.
import icons { Icon }
import ../drawing/wording
import ../rules/findings
import ../rules/grain
import ../rules/rows { Row }
import ../rules/timbers { Timber }
import ../state/commands
import ../state/handling
import ../state/placing
import ../state/selection
import ../state/viewing
import ../state/workshop
import ./faces { Faces }
import ./offers { Offers }
import ./side_view { SideView }

pub view Inspector(timber: Timber) {
  is_resawn = selection.blank is some(it) and it.row.is_larger_than(timber)
  sawing = if is_resawn { "resaw to" } else { "sawn" }

  <section class="panel inspector" aria-label="Selected timber">
    <div class="about">
      <h2>{timber.title()}</h2>
      <p class="muted">
        "{timber.design.size_text()} mm, {sawing} {timber.design.sawn_width()} × {timber.design.sawn_thickness()}"
      </p>
      if timber.place is not none { <Moves/> }
      if selection.blank is some(judged) and judged.row.is_shared() {
        <Trades timber={timber} row={judged.row}/>
      }
      <Verdict timber={timber}/>
      if workshop.tally.standing_of(timber) != :passes {
        <div class="row moves">
          <button class="small" on.click={placing.find_place(timber)}>"Find a place"</button>
          if timber.place is none {
            <button class="small" on.click={placing.put_at_center(timber)}>
              "Put it at the center"
            </button>
          }
        </div>
      }
      if timber.place is not none {
        <small class="muted">
          "Arrow keys nudge its blank 1 mm on the {handling.active_end.label.lower_ascii()}, or 10 mm with Shift."
        </small>
      }
    </div>
    <div class="lengthwise">
      if selection.blank is some(judged) {
        <SideView judged={judged}/>
        <Faces timber={timber} judged={judged}/>
      }
      <Offers number={timber.number}/>
    </div>
  </section>
}

view Moves() {
  <div class="row moves">
    <Move command={:turn} tip="Turn its blank a quarter turn" shortcut="R">"Turn"</Move>
    <Move
      command={:straighten}
      tip="Lay its blank parallel to the center of the rings"
      shortcut="G"
    >
      "Follow the grain"
    </Move>
    <Move command={:take_out} tip="Put just this timber back in the order" shortcut="Delete">
      "Take out"
    </Move>
  </div>
}

view Trades(timber: Timber, row: Row) {
  <div class="row moves">
    <Move
      command={:trade(:butt)}
      tip="Trade places with the timber before it"
      shortcut="["
      aria-label="Trade toward the butt"
      disabled={row.timbers.first() == timber}
    >
      "Toward the butt"
    </Move>
    <Move
      command={:trade(:top)}
      tip="Trade places with the timber after it"
      shortcut="]"
      aria-label="Trade toward the top"
      disabled={row.timbers.last() == timber}
    >
      "Toward the top"
    </Move>
  </div>
}

view Move(command: commands.Command, tip: Str, shortcut: Str, children: view(), ...button) {
  <button
    class="small"
    data-tip={tip}
    data-tip-keys={shortcut}
    on.click={commands.run(command)}
    ...
  >
    children()
  </button>
}

view Verdict(timber: Timber) {
  live found = findings.findings_of(workshop.plan, workshop.tally, timber.number)

  <ul class="verdict" aria-live="polite">
    if @found.is_empty() {
      <li class="success"><Icon name={icons.circle_check}/>"Passes along its whole length."</li>
    }
    for index, finding in @found key index {
      <li class="danger">
        <Icon name={icons.circle_x}/>
        <span>
          "{finding.sentence(workshop.plan)} "
          if finding.whereabouts is :inside(distance) {
            <button class="link" on.click={show_crosscut(distance)}>"Show the crosscut"</button>
          }
        </span>
      </li>
    }
    if workshop.locked_groups.first_where(it => it.has(timber.number)) is some(group) {
      <li class="warning"><Icon name={icons.triangle_alert}/>{wording.lock_sentence(group)}</li>
    }
    if timber.place is some(place)
        and not grain.gets_its_wish(workshop.growth, timber.design, place) {
      <li class="warning">
        <Icon name={icons.triangle_alert}/>
        "Its grain isn't as ordered: {timber.design.grain.label.lower_ascii()}."
      </li>
    }
  </ul>
}

fn show_crosscut(distance: Int) {
  viewing.cut_at(distance)
  Window.scroll_into_view("inside")
}
