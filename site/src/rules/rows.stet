// The timbers that are cut end to end from one blank.
import ./blank { Blank }
import ./geometry { Point }
import ./orders { Order }
import ./timbers { Placement, Timber }

// The timbers are in order from the butt. A timber that shares with none is a row of one.
pub data Row { timbers: List<Timber>, sawn: Blank }

pub fn Row.has(self, number: Int) -> Bool { @timbers.any(timber => timber.number == number) }

pub fn Row.numbers(self) -> List<Int> { @timbers.map(timber => timber.number) }

pub fn Row.lowest_number(self) -> Int { @numbers().min() else panic("no row is empty") }

pub fn Row.timber_or_first(self, number: Int?) -> Timber {
  @timbers.first_where(timber => timber.number == number) else @timbers[0]
}

// Whether a timber has to be sawn smaller once it has been cut from the blank.
pub fn Row.is_larger_than(self, timber: Timber) -> Bool { timber.blank() != @sawn }

// The row that a timber of this order is in, if it's placed.
pub fn row_of(order: Order, timber: Timber) -> Row? {
  var sawn = try timber.blank()
  if timber.seat is none { return Row { timbers: [timber], sawn } }
  sharing = order.sharing_with(timber)
  for other in sharing {
    sawn = sawn.around(other.blank() else panic("a timber that has a seat is placed"))
  }

  Row { timbers: sharing, sawn }
}

// One row for each blank in the log.
pub fn rows_in(order: Order) -> List<Row> {
  var found = List<Row>()
  for timber in order.timbers {
    if timber.seat is not none and found.any(row => row.timbers.has(timber)) { continue }
    found.push(row_of(order, timber) else continue)
  }

  found
}
