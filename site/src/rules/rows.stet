// The timbers that are cut end to end from one blank.
import ./blank { Blank }
import ./orders { Order }
import ./timbers { Timber }

// The timbers are in order from the butt. A timber that shares with none is a row of one.
pub data Row { timbers: List<Timber>, sawn: Blank } where sawn.width > 0 and sawn.height > 0

pub fn Row.has(self, number: Int) -> Bool { @timbers.any(timber => timber.number == number) }

pub fn Row.is_shared(self) -> Bool { @timbers.size > 1 }

pub fn Row.numbers(self) -> List<Int> { @timbers.map(timber => timber.number) }

pub fn Row.lowest_number(self) -> Int { @numbers().min() else panic("no row is empty") }

pub fn Row.timber_or_first(self, number: Int?) -> Timber {
  @timbers.first_where(timber => timber.number == number) else @timbers[0]
}

// Whether a timber has to be sawn smaller once it has been cut from the blank.
pub fn Row.is_larger_than(self, timber: Timber) -> Bool { timber.rough_sawn() != @sawn }

// Whether a timber's own section, with its allowance, is in a blank and on its middle line.
pub spec fn lies_in(timber: Timber, sawn: Blank) -> Bool {
  timber.rough_sawn() is some(own)
    and own.width <= sawn.width
    and own.height <= sawn.height
    and own.butt.x + own.width / 2 == sawn.butt.x + sawn.width / 2
    and own.butt.y + own.height / 2 == sawn.butt.y + sawn.height / 2
    and own.top.x + own.width / 2 == sawn.top.x + sawn.width / 2
    and own.top.y + own.height / 2 == sawn.top.y + sawn.height / 2
}

// Whether a row is just the timbers that share one blank, which is just large enough for them.
pub spec fn is_row_of(order: Order, row: Row) -> Bool {
  (every timber in row.timbers { order.timbers.has(timber) and lies_in(timber, row.sawn) })
    and (every timber in row.timbers {
      every other in order.timbers { row.timbers.has(other) == other.shares_with(timber) }
    })
    and (any timber in row.timbers { timber.rough_sawn()?.width == row.sawn.width })
    and (any timber in row.timbers { timber.rough_sawn()?.height == row.sawn.height })
}

// The row that a timber of this order is in, if it's placed.
pub fn row_of(order: Order, timber: Timber) -> Row? {
  claim (result is none) == (timber.place is none)
  claim if order.timbers.has(timber) and result is some(row) {
    row.timbers.has(timber) and is_row_of(order, row)
  }

  var sawn = try timber.rough_sawn()
  if timber.seat is none { return Row { timbers: [timber], sawn } }
  sharing = order.sharing_with(timber)
  for index, other in sharing {
    invariant if order.timbers.has(timber) {
      lies_in(timber, sawn)
        and (every done in sharing[..index] { lies_in(done, sawn) })
        and (any widest in sharing { widest.rough_sawn()?.width == sawn.width })
        and (any tallest in sharing { tallest.rough_sawn()?.height == sawn.height })
    }

    sawn = sawn.around(other.rough_sawn() else panic("a timber that has a seat is placed"))
  }

  Row { timbers: sharing, sawn }
}

// One row for each blank in the log.
pub fn rows_in(order: Order) -> List<Row> {
  claim every row in result { is_row_of(order, row) }
  claim every timber in order.timbers {
    timber.place is none or any row in result { row.timbers.has(timber) }
  }

  var found = List<Row>()
  for timber in order.timbers {
    if timber.seat is not none and found.any(row => row.timbers.has(timber)) { continue }
    found.push(row_of(order, timber) else continue)
  }

  found
}
