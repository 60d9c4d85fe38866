// The list of timbers to get from the log.
import json { Json }
import ./blank { End }
import ./timbers { Design, Placement, Seat, Timber }

// No two timbers share a number, so a number that's inked on the log means just one of them.
pub type Order { pub readonly timbers: List<Timber> }
  // allow(slow-guard): One log yields some dozens of timbers, and the list is the carpenter's own.
  claim every later in 0..@timbers.size {
    every earlier in 0..later { @timbers[earlier].number != @timbers[later].number }
  }
  // Timbers that share a blank are placed, and all on its middle line.
  // allow(slow-guard): This costs no more than the claim above.
  claim every a in @timbers {
    a.seat is none or every b in @timbers { a.seat?.blank != b.seat?.blank or are_in_line(a, b) }
  }

pub Order is Json

fn are_in_line(a: Timber, b: Timber) -> Bool {
  a.place is some(one)
    and b.place is some(other)
    and one.butt == other.butt
    and one.top == other.top
}

pub fn Order.new() -> Order { Order { timbers: [] } }

pub fn Order.find(self, number: Int) -> read Timber? {
  @timbers.first_where(timber => timber.number == number)
}

// Returns the new timber's number.
pub fn Order.add(edit self, design: Design) -> Int {
  claim @timbers == old @timbers + [Timber { number: result, design }]

  // A file may have used the largest number that there is, and then the first free one will do.
  used = @timbers.map(timber => timber.number)
  var number = (used.max() else 0).checked_add(1) else 1
  while used.has(number) { number += 1 }
  @timbers.push(Timber { number, design })
  number
}

fn Order.remove(edit self, number: Int) {
  if @timbers.find_where(timber => timber.number == number) is some(index) {
    _ = @timbers.remove(index)
  }
}

fn Order.redesign(edit self, number: Int, design: Design) {
  if @timbers.find_where(timber => timber.number == number) is some(index) {
    @timbers[index].design = design
  }
}

// Puts a timber in a blank of its own, or takes it out. No other timber changes.
pub fn Order.place(edit self, number: Int, place: Placement?) {
  claim @timbers.size == old @timbers.size
  claim every index, before in old @timbers {
    @timbers[index]
      == if before.number == number { Timber { ..before, place, seat: none } } else { before }
  }

  if @timbers.find_where(timber => timber.number == number) is some(index) {
    @timbers[index] = Timber { ..@timbers[index], place, seat: none }
  }
}

// The timbers in a timber's blank, in order from the butt.
pub fn Order.sharing_with(self, timber: Timber) -> List<Timber> {
  @timbers
    .filter(other => other.shares_with(timber))
    .sorted_by(other => other.seat?.position else 0)
}

// Moves a placed timber, and the rest of its blank with it. If it turns, so do they.
pub fn Order.move_blank(edit self, number: Int, to: Placement) {
  claim asks_the_same(old self, self)

  held = copy (@find(number) else return)
  turns = (held.place else return).is_turned != to.is_turned
  if held.seat is none { return @place(number, to) }
  @timbers = @timbers.map(timber => {
    if timber.shares_with(held) and timber.place is some(place) {
      Timber { ..timber, place: Placement { ..to, is_turned: place.is_turned != turns } }
    } else {
      timber
    }
  })
}

// Puts a timber last in the blank of a host that's placed, and it leaves any place that it had.
pub fn Order.join(edit self, number: Int, host: Int, is_turned: Bool) {
  claim asks_the_same(old self, self)

  held = copy (@find(host) else return)
  line = held.place else return
  row = @sharing_with(held).map(timber => timber.number).filter(other => other != number)
  @place(number, Placement { ..line, is_turned })
  @seat(row + [number], line)
}

// A timber trades places with the next one in its blank, if there's one that way.
pub fn Order.trade(edit self, number: Int, toward: End) {
  claim asks_the_same(old self, self)

  held = copy (@find(number) else return)
  line = held.place else return
  var row = @sharing_with(held).map(timber => timber.number)
  position = row.find(number) else panic("a timber is in its own blank")
  next = if toward == :butt { position - 1 } else { position + 1 }
  if not (0 <= next < row.size) { return }
  row.swap(position, next)
  @seat(row, line)
}

// Makes one blank of some placed timbers, in this order from the butt.
fn Order.seat(edit self, numbers: [Int], line: Placement) {
  claim asks_the_same(old self, self)

  used = @timbers.filter_map(timber => timber.seat?.blank)
  var unused = 1
  while used.has(unused) { unused += 1 }
  @timbers = @timbers.map(timber => {
    if numbers.find(timber.number) is some(position) and timber.place is some(place) {
      Timber {
        ..timber,
        place: Placement { ..line, is_turned: place.is_turned },
        seat: Seat { blank: unused, position },
      }
    } else {
      timber
    }
  })
}

// Whether two orders ask for the same timbers, wherever those are placed.
pub spec fn asks_the_same(a: Order, b: Order) -> Bool {
  a.timbers.size == b.timbers.size and every index, timber in a.timbers {
    b.timbers[index].number == timber.number and b.timbers[index].design == timber.design
  }
}

pub fn Order.take_all_out(edit self) {
  claim asks_the_same(old self, self)
  claim every timber in @timbers { timber.place is none }

  for number in @timbers.map(timber => timber.number) { @place(number, none) }
}

// Timbers of one design, which the order lists together.
pub data Batch { design: Design, timbers: List<Timber> }

pub fn Order.batches(self) -> List<Batch> {
  var batches = List<Batch>()
  for timber in @timbers {
    if batches.find_where(batch => batch.design == timber.design) is some(index) {
      batches[index].timbers.push(timber)
    } else {
      batches.push(Batch { design: timber.design, timbers: [timber] })
    }
  }

  batches
}

// Whether a batch that was listed earlier is still the same timbers, wherever they lie now.
pub fn Order.still_has(self, batch: Batch) -> Bool {
  now = @timbers.filter(timber => timber.design == batch.design)
  now.map(timber => timber.number) == batch.timbers.map(timber => timber.number)
}

// Gives a batch a new design and quantity. Its timbers keep their numbers and their places. If
// there are too many, those that aren't placed go first, and then the newest.
pub fn Order.revise(edit self, before: Design, after: Design, quantity: Size) {
  var batch = @timbers.filter(timber => timber.design == before)
  batch.sort_by(timber => timber.place is none)
  for index, timber in batch {
    if index < quantity { @redesign(timber.number, after) } else { @remove(timber.number) }
  }

  for _ in batch.size..quantity { _ = @add(after) }
}
