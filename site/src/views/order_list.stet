// The order, with a chip for each timber that shows how it stands.
import icons { Icon }
import ../rules/orders { Batch }
import ../rules/plans { Alignment }
import ../rules/timbers { Timber }
import ../state/editing
import ../state/handling
import ../state/workshop
import ./chips { Chip }
import ./design_form { DesignForm }

type Form = adding | changing(Batch)

pub view OrderList() {
  var form: Form? = none
  live batches = workshop.plan.order.batches()

  <aside class="order" aria-label="Order">
    <Progress/>
    if @batches.is_empty() {
      <p class="empty">"Nothing is ordered yet. Add the timbers that you need from this log."</p>
    }
    <ul class="batches">
      for index, batch in @batches key index {
        <BatchRow batch={batch} on.revise={@form = :changing(batch)}/>
      }
    </ul>
    <button on.click={@form = :adding}><Icon name={icons.plus}/>"Order timbers"</button>
    <SawSettings/>
  </aside>
  match @form {
    some(:adding) => <DesignForm batch={none} on.close={@form = none}/>
    some(:changing(batch)) => <DesignForm batch={batch} on.close={@form = none}/>
    none => {}
  }
}

view SawSettings() {
  <div class="settings">
    <label>
      "Saw width, mm"
      <input
        inputmode="numeric"
        value={workshop.plan.kerf}
        on.change={editing.change(plan => plan.kerf = value)}
      />
    </label>
    <label>
      "Center margin, mm"
      <input
        inputmode="numeric"
        value={workshop.plan.center_margin}
        on.change={editing.change(plan => plan.center_margin = value)}
      />
    </label>
    <div class="alignment">
      <span id="alignment">"Crosscuts"</span>
      <div class="segmented" role="group" aria-labelledby="alignment">
        for choice in Alignment.all {
          <button
            class="small"
            aria-pressed={choice == workshop.plan.alignment}
            on.click={editing.change(plan => plan.alignment = choice)}
          >
            {choice.label}
          </button>
        }
      </div>
    </div>
    <label>
      "End trim, mm"
      <input
        inputmode="numeric"
        value={workshop.plan.end_trim}
        on.change={editing.change(plan => plan.end_trim = value)}
      />
    </label>
    if workshop.plan.alignment == :centered {
      <small class="unused">"Centered crosscuts ignore the trim."</small>
    }
  </div>
}

view Progress() {
  (passed, ordered) = (workshop.tally.passed.size, workshop.plan.order.timbers.size)

  <dl class="progress">
    <div><dt>"Timbers that pass"</dt><dd id="passing">"{passed} of {ordered}"</dd></div>
    <div><dt>"Yield"</dt><dd id="yield">"{workshop.volumes.percent().to_fixed(1)}%"</dd></div>
  </dl>
}

view BatchRow(batch: Batch, on.revise) {
  design = batch.design

  <li>
    <div class="what">
      <strong>{design.name}</strong>
      <span class="size">{design.size_text()}</span>
    </div>
    <small>{design.demands().join(" · ")}</small>
    <div class="chips">
      for timber in batch.timbers { <Chip timber={timber} id="chip-{timber.number}"/> }
      <button
        class="ghost icon small revise"
        aria-label="Change {design.name} {design.size_text()}"
        data-tip="Change or remove"
        on.click={on.revise()}
      >
        <Icon name={icons.pencil}/>
      </button>
    </div>
  </li>
}
