// The sheet that's printed and taken to the log.
import icons { Icon }
import ../drawing/frames { Frame }
import ../drawing/wording
import ../rules/blank { End }
import ../rules/findings
import ../rules/ink { Unit }
import ../state/viewing
import ../state/workshop
import ./ink_tables { CutTable, LineTable }
import ./locks { LockWarning }
import ./pieces { Piece }
import ./wood { EndDrawing, Flaws, InPlan, InkCross, Wood }

pub view InkScreen() {
  unit = viewing.unit
  has_resawing = workshop.tally.blanks.any(judged => {
    judged.verdicts.any(verdict => verdict.passes() and judged.row.is_larger_than(verdict.timber))
  })

  <article class="panel ink-sheet">
    <header>
      <hgroup>
        <h2>"Ink lines"</h2>
        <p id="log-facts">
          "In {unit.name}. The log is {unit.show(workshop.log.length)} long, and the saw is {unit.show(workshop.plan.kerf)} wide."
        </p>
      </hgroup>
      <div class="row controls">
        <div class="segmented" role="group" aria-label="Unit">
          for choice in Unit.all {
            <button aria-pressed={choice == unit} on.click={viewing.measure_in(choice)}>
              {choice.name}
            </button>
          }
        </div>
        <button class="primary" on.click={Window.print()}>
          <Icon name={icons.printer}/>"Print"
        </button>
      </div>
    </header>
    <Totals/>
    <LockWarning/>
    <Missing/>
    <p class="how">
      "Face the end. Measure left and right from its plumb line, and up and down from its level line. Each line includes the drying allowance, so saw just outside it."
    </p>
    <div class="inked-ends">
      for end in End.all { <InkedEnd end={end} unit={unit}/> }
    </div>
    <section id="cutting-list">
      <h3>"Cutting list"</h3>
      match workshop.plan.alignment {
        :centered => {}
        :from_butt => <Trim end={:butt} unit={unit}/>
        :from_top => <Trim end={:top} unit={unit}/>
      }
      if has_resawing {
        <p class="how">
          "Resaw a timber from the middle of its blank, with its width level unless it's turned."
        </p>
      }
      <CutTable unit={unit}/>
    </section>
  </article>
}

// Says which end the crosscuts start from, and which blanks lose more or less than the trim there.
view Trim(end: End, unit: Unit) {
  (trim, inked) = (workshop.plan.end_trim, workshop.tally.inked())
  more = inked.filter(it => it.offcut_at(end, workshop.log) > trim).flat_map(it => it.passing())
  less = inked.filter(it => it.offcut_at(end, workshop.log) < trim).flat_map(it => it.passing())

  <p id="trim" class="how">
    "Crosscuts start from the {end.name}, with a trim of {unit.show(trim)}."
    if not more.is_empty() {
      " More comes off for {wording.named(more)}, to clear a crack."
    }
    if not less.is_empty() {
      " Less comes off for {wording.named(less)}, for lack of sound length."
    }
  </p>
}

view Totals() {
  volumes = workshop.volumes

  <dl class="totals">
    <div><dt>"Yield"</dt><dd>"{volumes.percent().to_fixed(1)}%"</dd></div>
    <div><dt>"Finished timber"</dt><dd>{cubic_meters(volumes.finished)}</dd></div>
    <div>
      <dt>"Allowance and offcuts"</dt><dd>{cubic_meters(volumes.sawn - volumes.finished)}</dd>
    </div>
    <div><dt>"Slabs and sawdust"</dt><dd>{cubic_meters(volumes.log - volumes.sawn)}</dd></div>
    <div><dt>"Whole log"</dt><dd>{cubic_meters(volumes.log)}</dd></div>
  </dl>
}

fn cubic_meters(cubic_millimeters: F64) -> Text { "{(cubic_millimeters / 1e9).to_fixed(3)} m³" }

view Missing() {
  live found = workshop.tally.missing.map(timber => {
    findings.findings_of(workshop.plan, workshop.tally, timber.number)
  })

  (missing, ordered) = (workshop.tally.missing, workshop.plan.order.timbers.size)

  <section class="missing" class.has-some={not missing.is_empty()}>
    <h3>
      if missing.is_empty() { "Nothing is missing" } else { "Missing: {missing.size} of {ordered}" }
    </h3>
    <ul>
      for index, timber in missing {
        reasons = @found[index].map(finding => finding.sentence(workshop.plan))
        <li>
          <strong>{timber.title()}</strong>
          ", {timber.design.size_text()} mm. {reasons.join(" ")}"
        </li>
      }
    </ul>
  </section>
}

view InkedEnd(end: End, unit: Unit) {
  live frame = Frame { end, extent: workshop.extent }
  live section = workshop.log.end(end)

  <section id="ink-{end.name}">
    <h3>"{end.label}, as you face it"</h3>
    <EndDrawing
      frame={@frame}
      class="inked"
      role="img"
      aria-label="The timbers on the {end.label.lower_ascii()}"
    >
      <InPlan frame={@frame}><Wood surface={:end(end)} section={@section}></Wood></InPlan>
      for judged in workshop.tally.inked() key judged.row.lowest_number() {
        <Piece
          sawn={judged.row.sawn}
          passing={judged.passing()}
          failing={[]}
          frame={@frame}
          center={@section.center}
        ></Piece>
      }
      <InkCross frame={@frame}/>
      <InPlan frame={@frame}><Flaws section={@section} unit={@frame.unit()}/></InPlan>
    </EndDrawing>
    <LineTable end={end} unit={unit}/>
  </section>
}
