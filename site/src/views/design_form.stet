// The dialog in which timbers are ordered, or a batch of them is changed.
import unicode
import widgets/dialog
import ../rules/orders { Batch }
import ../rules/timbers { Allowance, Design, GrainWish, Side }
import ../rules/trunk { Length }
import ../state/editing
import ../state/saving
import ../state/workshop

type Quantity = Int where 1 <= it <= 200, "must be from 1 to 200"

// With no batch, this orders a new one.
pub view DesignForm(batch: Batch?, on.close) {
  var name: Text = batch?.design.name else ""
  var width: Side? = batch?.design.width
  var thickness: Side? = batch?.design.thickness
  var length: Length? = batch?.design.length else workshop.log.length
  var quantity: Quantity? = Quantity.of(batch?.timbers.size else 1)
  var allowance: Allowance? = batch?.design.allowance else 3
  var avoids_center = batch?.design.avoids_center else true
  var avoids_sapwood = batch?.design.avoids_sapwood else false
  var grain = batch?.design.grain else GrainWish.any_grain

  fn entered_design() -> Design? {
    Design {
      name: if unicode.trim(@name).is_empty() { "Timber" } else { unicode.trim(@name) },
      width: try @width,
      thickness: try @thickness,
      length: try @length,
      allowance: try @allowance,
      avoids_center: @avoids_center,
      avoids_sapwood: @avoids_sapwood,
      grain: @grain,
    }
  }

  fn save(count: Size) {
    design = entered_design() else return
    if batch is some(existing) {
      revise(existing, design, count)
    } else {
      editing.change(plan => for _ in 0..count { _ = plan.order.add(design) })
    }

    on.close()
  }

  title = if batch is none { "Order timbers" } else { "Change the order" }

  <dialog.AlertDialog aria-label={title} on.close={on.close()}>
    <h2>{title}</h2>
    <form on.submit={save(@quantity else return)}>
      <div class="fields">
        <label class="two">
          "Name" <input maxlength="40" placeholder="Timber" value={edit @name}/>
        </label>
        <label>"How many" <input inputmode="numeric" required value={edit @quantity}/></label>
        <label>"Width, mm" <input inputmode="numeric" required value={edit @width}/></label>
        <label>"Thickness, mm" <input inputmode="numeric" required value={edit @thickness}/></label>
        <label>"Length, mm" <input inputmode="numeric" required value={edit @length}/></label>
        <label class="two">
          "Grain"
          <select value={edit @grain}>
            for wish in GrainWish.all { <option value={wish.name}>{wish.label}</option> }
          </select>
        </label>
        <label>"Allowance, mm" <input inputmode="numeric" required value={edit @allowance}/></label>
      </div>
      <small class="muted">
        "Give the finished size. The drying allowance is added to each of the four faces."
      </small>
      <label><input type="checkbox" checked={edit @avoids_center}/>"Must avoid the center"</label>
      <label><input type="checkbox" checked={edit @avoids_sapwood}/>"Must avoid sapwood"</label>
      <footer>
        if batch is some(existing) {
          <button
            type="button"
            class="ghost danger remove"
            on.click={
              revise(existing, existing.design, 0)
              on.close()
            }
          >
            "Remove from the order"
          </button>
        }
        <button type="button" on.click={on.close()}>"Cancel"</button>
        <button class="primary">"Save"</button>
      </footer>
    </form>
  </dialog.AlertDialog>
}

// `batch` is as it was when the dialog opened, and another tab may have changed it since.
fn revise(batch: Batch, design: Design, quantity: Size) {
  if not workshop.plan.order.still_has(batch) { return saving.refuse_as_outdated() }
  editing.change(plan => plan.order.revise(batch.design, design, quantity))
}
