// Which blanks a timber could join.
import ./checks { Judgment }
import ./plans { Plan }
import ./rows { Row }
import ./timbers { Placement, Timber }

// A blank as it is before the timber joins it, and how the timber would lie there.
pub data Offer { row: Row, place: Placement }

// The other blanks that a timber could join. They're judged without it, since it may be in their
// way.
pub fn offers(plan: Plan, timber: Timber) -> List<Offer> {
  sharing = plan.order.sharing_with(timber)
  var vacated = plan
  vacated.order.place(timber.number, none)
  others = checks.judge_all(vacated).filter(judged => not sharing.has(judged.row.timbers[0]))
  offers_among(plan, others, timber)
}

// The smallest section comes first, and on a tie the blank that holds the lowest number.
pub fn offers_among(plan: Plan, blanks: [Judgment], timber: Timber) -> List<Offer> {
  blanks
    .filter_map(judged => offer_of(plan, judged, timber))
    .sorted_by(offer => (offer.row.sawn.area(), offer.row.lowest_number()))
}

fn offer_of(plan: Plan, judged: Judgment, timber: Timber) -> Offer? {
  (row, design) = (judged.row, timber.design)

  // This rules out most blanks, at far less cost than judging them.
  if design.length > judged.spare_length() { return none }

  line = row.timbers[0].place else panic("a timber in a row is placed")
  ways = [false, true].map(is_turned => Placement { ..line, is_turned })
  place = try ways.first_where(way => row.sawn.around(design.blank_at(way)) == row.sawn)
  joined = Row { ..row, timbers: row.timbers + [Timber { ..timber, place }] }
  verdicts = checks.judge(plan, joined, judged.neighbors).verdicts
  if verdicts[row.timbers.size].passes() { Offer { row, place } } else { none }
}

pub fn Offer.accept(self, edit plan: Plan, number: Int) {
  plan.order.join(number, @row.lowest_number(), @place.is_turned)
}
