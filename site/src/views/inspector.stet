// The selected timber: whether it passes, and why not.
import icons { Icon }
import ../rules/findings
import ../rules/grain
import ../rules/timbers { Timber }
import ../state/commands
import ../state/handling
import ../state/workshop

pub view Inspector(timber: Timber) {
  <section class="panel inspector" aria-label="Selected timber">
    <div class="about">
      <h2>{timber.title()}</h2>
      <p class="muted">
        "{timber.design.size_text()} mm, sawn {timber.design.sawn_width()} × {timber.design.sawn_thickness()}"
      </p>
      <Verdict timber={timber}/>
      if timber.place is not none { <Moves/> }
    </div>
  </section>
}

view Moves() {
  <div class="row moves">
    <button
      class="small"
      data-tip="Turn it a quarter turn"
      data-tip-keys="R"
      on.click={commands.run(:turn)}
    >
      "Turn"
    </button>
    <button
      class="small"
      data-tip="Lay it parallel to the center of the rings"
      data-tip-keys="G"
      on.click={commands.run(:straighten)}
    >
      "Follow the grain"
    </button>
    <button
      class="small"
      data-tip="Put it back in the order"
      data-tip-keys="Delete"
      on.click={commands.run(:take_out)}
    >
      "Take out"
    </button>
  </div>
  <small class="muted">
    "Arrow keys nudge it 1 mm on the {handling.active_end.label.lower_ascii()}, or 10 mm with Shift."
  </small>
}

view Verdict(timber: Timber) {
  live found = findings.findings(workshop.plan, timber)

  <ul class="verdict" aria-live="polite">
    if @found.is_empty() {
      <li class="success"><Icon name={icons.circle_check}/>"Passes along its whole length."</li>
    }
    for index, finding in @found key index {
      <li class="danger"><Icon name={icons.circle_x}/>{finding.sentence(workshop.plan)}</li>
    }
    if timber.place is some(place)
        and not grain.gets_its_wish(workshop.growth, timber.design, place) {
      <li class="warning">
        <Icon name={icons.triangle_alert}/>
        "Its grain isn't as ordered: {timber.design.grain.label.lower_ascii()}."
      </li>
    }
  </ul>
}
