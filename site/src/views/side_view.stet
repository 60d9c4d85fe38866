// A blank from the side, to scale, with the butt at the left.
import ../rules/blank { Stretch }
import ../rules/checks { Judgment }
import ../state/selection
import ../state/workshop
import ./chips { RowChips }

pub view SideView(judged: Judgment) {
  (sawn, length) = (judged.row.sawn, workshop.log.length)
  cracked = [
    Stretch { from: 0, to: judged.sound.from },
    Stretch { from: judged.sound.to, to: length },
  ]

  <div class="side-view" role="group" aria-label="Its blank, from the side">
    <p class="name">"Its blank " <strong>"{sawn.width} × {sawn.height}"</strong></p>
    <div class="drawing">
      <svg viewBox="0 0 {length} {sawn.height}" preserveAspectRatio="none" aria-hidden="true">
        for index, part in cracked key index {
          if part.length() > 0 {
            <rect class="cracked" x={part.from} width={part.length()} height={sawn.height}/>
          }
        }
        for verdict in judged.verdicts key verdict.timber.number {
          cut = verdict.cut else continue
          own = verdict.timber.rough_sawn() else continue
          <rect
            class="timber"
            class.selected={selection.timber == verdict.timber}
            x={cut.from}
            y={sawn.on(:top).upper - own.on(:top).upper}
            width={cut.length()}
            height={own.height}
          />
        }
      </svg>
      for verdict in judged.verdicts key verdict.timber.number {
        cut = verdict.cut else continue
        <span class="numeral" style.left="{50.0 * F64(cut.from + cut.to) / F64(length)}%">
          "{verdict.timber.number}"
        </span>
      }
    </div>
    <div class="row about">
      <RowChips row={judged.row}/>
      <small class="end lengths">
        <span class="patch cracked"></span>
        "Cracked {(length - judged.sound.length()).with_commas()} mm "
        <span class="patch"></span>
        "Spare {judged.spare_length().with_commas()} mm"
      </small>
    </div>
  </div>
}
