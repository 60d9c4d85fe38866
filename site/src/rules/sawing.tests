import random
import ./samples { at, locked_in, pinwheel, post, put, round_log }
import ./timbers { Design, Placement }
import ./tallies

expect locked_in(round_log()).is_empty()

// Beam 3's left face is 48 mm left of the plumb line, and beam 4's right face is 52 mm left of it.
test "a pinwheel is locked until one beam is clear of a whole cut, at both ends" {
  var plan = pinwheel()
  expect locked_in(plan) == [[1, 2, 3, 4]]
  for (butt, top) in [(-151, -151), (-152, -151), (-151, -152)] {
    plan.order.place(1, Placement { butt: at(butt, 102), top: at(top, 102) })
    expect locked_in(plan) == [[1, 2, 3, 4]]
  }

  plan.order.place(1, Placement { butt: at(-152, 102), top: at(-152, 102) })
  expect locked_in(plan).is_empty() and tallies.tally(plan).missing.is_empty()
}

test "a timber in the eye of a pinwheel is locked with it, and one that fails locks nothing" {
  var plan = pinwheel()
  put(edit plan, Design { ..post, width: 50, thickness: 50 }, at(0, 0))
  expect locked_in(plan) == [[1, 2, 3, 4, 6]]
  plan.order.place(1, none)
  put(edit plan, Design { ..samples.beam, allowance: 0, length: 4001 }, at(-52, 102))
  expect locked_in(plan).is_empty()
}

// The model tries every way to share out the blanks between the two sides of a cut.
fn locked_by_model(piece: [Member], kerf: Int) -> List<List<Int>> {
  if piece.size < 2 { return [] }
  for choice in 1..(1 << piece.size) - 1 {
    var near = List<Member>(), far = List<Member>()
    for index, member in piece {
      if (choice >> index) % 2 == 1 { near.push(member) } else { far.push(member) }
    }

    var is_plumb_clear = true, is_level_clear = true
    for end in blank.End.all {
      for a in near.map(member => member.sawn.on(end)) {
        if far.any(b => b.sawn.on(end).left - a.right < kerf) { is_plumb_clear = false }
        if far.any(b => b.sawn.on(end).lower - a.upper < kerf) { is_level_clear = false }
      }
    }

    if is_plumb_clear or is_level_clear {
      return (locked_by_model(near, kerf) + locked_by_model(far, kerf)).sorted()
    }
  }

  [piece.map(member => member.number)]
}

// Up to 9 slanting blanks, dropped wherever there's room in a small square, so that some lock.
fn crowded(seed: Int, kerf: Int) -> List<Member> {
  var rng = random.new(seed), piece = List<Member>()
  for _ in 0..300 {
    butt = at(rng.below(40), rng.below(40))
    top = butt.plus(at(rng.below(5) - 2, rng.below(5) - 2))
    sawn = Blank { butt, top, width: 4 + rng.below(24), height: 4 + rng.below(24) }
    if piece.size < 9 and piece.all(other => sawn.has_saw_room(other.sawn, kerf)) {
      piece.push(Member { number: piece.size + 1, sawn })
    }
  }

  piece
}

test "the locked groups are those that a model finds" (seed: u32, is_thin: Bool) {
  kerf: Kerf = if is_thin { 1 } else { 3 }
  piece = crowded(seed, kerf)
  expect locked_groups(piece, kerf) == locked_by_model(piece, kerf)
}

test "the crowded layouts include both locked ones and free ones" {
  locked = List.filled_by(100, seed => locked_groups(crowded(seed, 1), 1))
  expect 10 <= locked.count(groups => groups.is_empty()) <= 90
}

test "a blank isn't locked by its own timbers, and a locked one names all that pass" {
  expect locked_in(samples.three_arms()) == []
  var plan = pinwheel()
  for length in [5000, 500] {
    samples.join(edit plan, Design { ..post, width: 50, thickness: 50, length }, 1)
  }

  expect locked_in(plan) == [[1, 2, 3, 4, 7]]
}
