// Which timbers a saw can free with cuts that go right through the piece in hand.
import ./blank { Blank }
import ./checks { Judgment }
import ./geometry { Point }
import ./plans { Kerf }

// A through cut is plumb or level. `butt` and `top` say where its left or lower face is on each
// end.
data Cut { is_level: Bool, butt: Int, top: Int }

// Whether a blank is wholly left of a cut, or below it.
fn Cut.is_past(self, sawn: Blank) -> Bool {
  if @is_level {
    sawn.butt.y + sawn.height <= @butt and sawn.top.y + sawn.height <= @top
  } else {
    sawn.butt.x + sawn.width <= @butt and sawn.top.x + sawn.width <= @top
  }
}

// Whether a blank is wholly right of a cut, or above it.
fn Cut.is_short_of(self, sawn: Blank, kerf: Int) -> Bool {
  if @is_level {
    @butt + kerf <= sawn.butt.y and @top + kerf <= sawn.top.y
  } else {
    @butt + kerf <= sawn.butt.x and @top + kerf <= sawn.top.x
  }
}

// A timber and the whole of its blank, in a piece of the log.
pub data Member { number: Int, sawn: Blank } where sawn.width > 0 and sawn.height > 0

// The timbers that pass, in order of their numbers.
pub fn members(blanks: [Judgment]) -> List<Member> {
  claim every member: Member {
    result.has(member) == any judged in blanks {
      judged.passing().has(member.number) and judged.row.sawn == member.sawn
    }
  }

  blanks
    .flat_map(judged => judged.passing().map(number => Member { number, sawn: judged.row.sawn }))
    .sorted_by(member => member.number)
}

// Whether a cut enters no blank of a piece, and leaves some on each side.
spec fn parts(cut: Cut, piece: [Member], kerf: Kerf) -> Bool {
  piece.all(member => lies_before(member.sawn, cut) or lies_beyond(member.sawn, cut, kerf))
    and piece.any(member => lies_before(member.sawn, cut))
    and piece.any(member => lies_beyond(member.sawn, cut, kerf))
}

spec fn lies_before(sawn: Blank, cut: Cut) -> Bool {
  size = if cut.is_level { sawn.height } else { sawn.width }
  across(cut, sawn.butt) + size <= cut.butt and across(cut, sawn.top) + size <= cut.top
}

spec fn lies_beyond(sawn: Blank, cut: Cut, kerf: Kerf) -> Bool {
  across(cut, sawn.butt) >= cut.butt + kerf and across(cut, sawn.top) >= cut.top + kerf
}

spec fn across(cut: Cut, corner: Point) -> Int {
  if cut.is_level { corner.y } else { corner.x }
}

pub spec fn is_inseparable(piece: [Member], kerf: Kerf) -> Bool {
  every cut: Cut { not parts(cut, piece, kerf) }
}

pub spec fn is_among(few: [Member], piece: [Member]) -> Bool {
  every member in few { piece.has(member) }
}

// The leftmost plumb cut that parts a piece, or the lowest level one. It starts beside the first
// blank, and is pushed past each one that it enters.
fn first_cut(piece: [Member], kerf: Kerf, is_level: Bool) -> Cut? {
  claim if result is some(found) { parts(found, piece, kerf) }
  claim every other: Cut {
    if other.is_level == is_level and parts(other, piece, kerf) { result is not none }
  }

  first = try piece.min_by(member => beside(member.sawn, is_level).butt)
  var cut = beside(first.sawn, is_level)
  loop {
    invariant cut.is_level == is_level and cut.is_past(first.sawn) and is_foremost(cut, piece, kerf)

    entered = piece.first_where(
      member => not cut.is_past(member.sawn) and not cut.is_short_of(member.sawn, kerf)
    ) else break
    next = beside(entered.sawn, is_level)
    cut = Cut { is_level, butt: max(cut.butt, next.butt), top: max(cut.top, next.top) }
  }

  if piece.all(member => cut.is_past(member.sawn)) { none } else { cut }
}

// Whether no cut of the same kind that parts the piece comes before this one, on either end.
spec fn is_foremost(cut: Cut, piece: [Member], kerf: Kerf) -> Bool {
  every other: Cut {
    if other.is_level == cut.is_level and parts(other, piece, kerf) {
      cut.butt <= other.butt and cut.top <= other.top
    }
  }
}

// The cut along a blank's right or upper face.
fn beside(sawn: Blank, is_level: Bool) -> Cut {
  if is_level {
    Cut { is_level, butt: sawn.butt.y + sawn.height, top: sawn.top.y + sawn.height }
  } else {
    Cut { is_level, butt: sawn.butt.x + sawn.width, top: sawn.top.x + sawn.width }
  }
}

fn through_cut(piece: [Member], kerf: Kerf) -> Cut? {
  claim if result is some(cut) { parts(cut, piece, kerf) } else { is_inseparable(piece, kerf) }

  if first_cut(piece, kerf, true) is some(cut) { cut } else { first_cut(piece, kerf, false) }
}

// The pieces that are left when no through cut parts any of them. Blanks that can't be parted stay
// together under every cut, so the order of the cuts makes no difference.
fn saw_up(piece: [Member], kerf: Kerf) -> List<List<Member>> {
  claim is_permutation(result.flat_map(left => left), piece)
  claim every left in result { is_inseparable(left, kerf) and is_among(left, piece) }
  claim every left in result { has_whole_blanks(left, piece) }
  claim every few: List<Member> {
    if is_among(few, piece) and is_inseparable(few, kerf) {
      any left in result { is_among(few, left) }
    }
  }

  cut = through_cut(piece, kerf) else return [piece.list()]
  near = piece.filter(member => cut.is_past(member.sawn))
  far = piece.filter(member => not cut.is_past(member.sawn))
  saw_up(near, kerf) + saw_up(far, kerf)
}

spec fn has_several_blanks(piece: [Member]) -> Bool {
  any a in piece {
    any b in piece { a.sawn != b.sawn }
  }
}

spec fn has_whole_blanks(few: [Member], piece: [Member]) -> Bool {
  every member in few {
    every other in piece { other.sawn != member.sawn or few.has(other) }
  }
}

// The numbers of each group that's locked, among the timbers that pass.
pub fn locked_groups(passing: [Member], kerf: Kerf) -> List<List<Int>> {
  // No through cut parts a group that's named, and it has every timber that passes in its blanks.
  claim every group in result {
    group.size > 1 and any few: List<Member> {
      is_among(few, passing)
        and has_several_blanks(few)
        and has_whole_blanks(few, passing)
        and is_inseparable(few, kerf)
        and group == few.map(member => member.number)
    }
  }

  // And if none parts some timbers of several blanks, they're all named together.
  claim every few: List<Member> {
    if is_among(few, passing) and has_several_blanks(few) and is_inseparable(few, kerf) {
      any group in result { few.all(member => group.has(member.number)) }
    }
  }

  pieces = saw_up(passing, kerf)
  shared = pieces.filter(piece => is_still_joined(piece))
  groups = shared.map(piece => piece.map(member => member.number)).sorted()
  prove every piece in pieces {
    not has_several_blanks(piece) or groups.has(piece.map(member => member.number))
  }

  prove every few: List<Member> {
    every piece in pieces {
      if is_among(few, piece) and has_several_blanks(few) {
        has_several_blanks(piece)
          and few.all(member => piece.map(it => it.number).has(member.number))
      }
    }
  }

  groups
}

fn is_still_joined(piece: [Member]) -> Bool {
  claim result == has_several_blanks(piece)

  piece.any(member => member.sawn != piece[0].sawn)
}

// Whether through cuts would free a newcomer's blank from the others in a piece. If so it locks no
// other either, since the cuts that parted the rest still do.
pub fn comes_free(newcomer: Member, others: [Member], kerf: Kerf) -> Bool {
  sawn = newcomer.sawn
  var piece = others.list() + [newcomer]
  while piece.any(member => member.sawn != sawn) {
    cut = through_cut(piece, kerf) else return false
    side = cut.is_past(sawn)
    piece.retain(member => cut.is_past(member.sawn) == side)
  }

  true
}
