// The other blanks that the selected timber could join.
import ../drawing/wording
import ../rules/joining
import ../state/editing
import ../state/saving

pub view Offers(number: Int) {
  // These ignore the draft, since none can be taken up in the middle of a drag.
  live offers = match saving.settled.order.find(number) {
    some(timber) => joining.offers(saving.settled, timber)
    none => []
  }

  // The button that's pressed goes away, so this takes the focus.
  <div class="row offers" role="group" aria-label="Blanks that it could join" tabindex="-1">
    if @offers.is_empty() { <small class="muted">"It could join no other blank."</small> }
    for offer in @offers key offer.row.lowest_number() {
      <button class="small" on.click={editing.change(plan => offer.accept(edit plan, number))}>
        "Join {wording.listed(offer.row.numbers())} "
        <small class="muted">
          "{offer.row.sawn.width} × {offer.row.sawn.height}"
          if offer.place.is_turned { ", turned" }
        </small>
      </button>
    }
  </div>
}
