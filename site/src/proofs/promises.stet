// What it means for a timber to pass, said without the walls and shortcuts that the checks use. The
// prover shows that each of these holds for every plan, at every crosscut of the log.
import ../rules/blank { Blank, End, Stretch, Tube }
import ../rules/checks { Judgment, passes }
import ../rules/cracks
import ../rules/crosscuts
import ../rules/faults
import ../rules/geometry { Point }
import ../rules/outline { Outline }
import ../rules/plans { Plan }
import ../rules/rows
import ../rules/tallies
import ../rules/timbers { Timber }
import ../rules/trunk { Crack, Split }
import ./between_ends {
  Share, a_missed_thread_stays_out, enters, is_apart, is_between, mix, no_facet_enters_a_held_blank,
  saw_room_lasts,
}
import ./crack_paths
import ./slants { Spot, a_slab_keeps_them_apart, are_apart, is_slab_between, share_a_scale }
import ./spokes
import ./vectors { Vector, exactly }
import ./wedges { a_held_blank_is_within, is_in_blank, is_within }

// The blank that's inked for a timber, which it may share.
pub spec fn blank_of(plan: Plan, timber: Timber) -> Blank? {
  (try checks.judgment_of(plan, timber)).row.sawn
}

// The crosscuts that the cutting list gives for it.
pub spec fn cut_of(plan: Plan, timber: Timber) -> Stretch? {
  (try (try checks.judgment_of(plan, timber)).verdict_on(timber)).cut
}

// What the checks found of a timber that passes. The promises about its wood all start here.
proof fn was_upheld(plan: Plan, timber: Timber) {
  require passes(plan, timber)

  claim blank_of(plan, timber) is some(sawn)
    and cut_of(plan, timber) is some(cut)
    and faults.suits(plan, timber.design, sawn)
    and cracks.is_sound(plan.log, sawn, cut)
    and cut.to - cut.from
      == timber.design.length + crosscuts.skew_of(sawn).ceil_div(plan.log.length)
    and cut.to - cut.from >= timber.design.length
}

// A timber that passes has a blank, which is larger than the timber by its allowance on every face:
// by just that, unless it's shared.
pub proof fn keeps_its_allowance(plan: Plan, timber: Timber, end: End) {
  require passes(plan, timber)

  spec design = timber.design
  claim timber.place is some(place) and blank_of(plan, timber) is some(sawn) and {
    finished = design.finished_at(place).on(end)
    size = (finished.right - finished.left, finished.upper - finished.lower)
    margins = [
      finished.left - sawn.on(end).left,
      sawn.on(end).right - finished.right,
      finished.lower - sawn.on(end).lower,
      sawn.on(end).upper - finished.upper,
    ]

    is_alone = plan.order.timbers.all(other => other == timber or not other.shares_with(timber))
    (size == (design.width, design.thickness) or size == (design.thickness, design.width))
      and margins.all(margin => margin >= design.allowance)
      and (not is_alone or margins.all(margin => margin == design.allowance))
  }

  prove blank_of(plan, timber) is some(whole) and rows.lies_in(timber, whole)
}

// Two timbers that pass never share wood. Either there's room for the saw between their blanks, or
// they're in one blank, and one begins a saw's width beyond where the other ends.
pub proof fn shares_no_wood(plan: Plan, timber: Timber, other: Timber, along: Share) {
  require passes(plan, timber) and passes(plan, other) and timber.number != other.number
  require is_between(along)

  claim blank_of(plan, timber) is some(a) and blank_of(plan, other) is some(b) and {
    is_apart(a, b, plan.kerf, along)
      or is_apart(b, a, plan.kerf, along)
      or (a == b
        and cut_of(plan, timber) is some(one)
        and cut_of(plan, other) is some(next)
        and (one.to + plan.kerf <= next.from or next.to + plan.kerf <= one.from))
  }

  if other.shares_with(timber) {
    spec all = rows.rows_in(plan.order)
    prove plan.order.timbers.has(timber) and plan.order.timbers.has(other)
    prove every row in all { row.timbers.has(timber) == row.timbers.has(other) }
    prove checks.judgment_of(plan, timber) == checks.judgment_of(plan, other)
  } else if blank_of(plan, timber) is some(a) and blank_of(plan, other) is some(b) {
    leaves_room_for_the_saw(plan, timber, other, a, b, along)
  }
}

// The crosscuts on the cutting list are in the log, and leave the length that was ordered and the
// whole blank's squaring wood, which is `skew` over the log's length, rounded up.
pub proof fn is_cut_to_length(plan: Plan, timber: Timber, sawn: Blank) {
  require passes(plan, timber) and blank_of(plan, timber) == sawn

  spec skew =
    sawn.width * (sawn.top.x - sawn.butt.x).abs() + sawn.height * (sawn.top.y - sawn.butt.y).abs()
  claim timber.design.length <= plan.log.length
  claim cut_of(plan, timber) is some(cut) and 0 <= cut.from and cut.to <= plan.log.length and {
    extra = cut.to - cut.from - timber.design.length
    (extra - 1) * plan.log.length < skew <= extra * plan.log.length
  }

  was_upheld(plan, timber)
}

// A blank's row begins or ends at the trim. It loses more only to a crack at that end, and less
// only if it reaches the far end of the sound length. A centered row has any odd millimeter at the
// top.
pub proof fn lies_where_it_was_asked(plan: Plan, timber: Timber, judged: Judgment) {
  require passes(plan, timber) and checks.judgment_of(plan, timber) == judged

  (used, sound, trim) = (judged.used, judged.sound, plan.end_trim)
  (spare_at_butt, spare_at_top) = (used.from - sound.from, sound.to - used.to)
  claim checks.spans(used, judged.verdicts) and spare_at_butt >= 0 and spare_at_top >= 0
  claim match plan.alignment {
    :centered => 0 <= spare_at_top - spare_at_butt <= 1
    :from_butt => is_trimmed(used.from, trim, spare_at_butt, spare_at_top)
    :from_top => is_trimmed(plan.log.length - used.to, trim, spare_at_top, spare_at_butt)
  }

  was_upheld(plan, timber)
}

spec fn is_trimmed(offcut: Int, trim: Int, spare_here: Int, spare_beyond: Int) -> Bool {
  offcut == trim or (offcut > trim and spare_here == 0) or (offcut < trim and spare_beyond == 0)
}

// Every point of the upper crosscut is the ordered length beyond every point of the lower one, so
// that much is left once both ends are squared.
pub proof fn squares_to_its_length(
  plan: Plan,
  timber: Timber,
  sawn: Blank,
  cut: Stretch,
  a: Spot,
  b: Spot,
) {
  (length, weight) = (plan.log.length, a.along.first + a.along.second)

  require passes(plan, timber) and blank_of(plan, timber) == sawn and cut_of(plan, timber) == cut
  require share_a_scale(a, b)
  require a.along.second * length == cut.from * weight and is_in_blank(a.point, sawn, a.along)
  require b.along.second * length == cut.to * weight and is_in_blank(b.point, sawn, b.along)

  claim slants.is_further_along(sawn, a, b, length, timber.design.length)

  is_cut_to_length(plan, timber, sawn)
  slants.the_squaring_wood_is_enough(sawn, a, b, length, timber.design.length, cut.to - cut.from)
}

// No point of any crack is in the blank between its two crosscuts, or even on its faces there.
pub proof fn is_cut_clear_of_cracks(
  plan: Plan,
  timber: Timber,
  sawn: Blank,
  cut: Stretch,
  end: End,
  crack: Crack,
  split: Split,
  along: Share,
  across: Share,
) {
  spec log = plan.log
  spec weight = along.first + along.second

  require passes(plan, timber) and blank_of(plan, timber) == sawn and cut_of(plan, timber) == cut
  require if end == :butt { log.butt.cracks.has(crack) } else { log.top.cracks.has(crack) }
  require crack.splits().has(split)
  require is_between(along) and is_between(across)
  require cut.from * weight < along.second * log.length < cut.to * weight

  claim not (crack_paths.reaches(log, end, split, along)
    and crack_paths.meets(log, end, split, sawn, along, across))

  was_upheld(plan, timber)
  if crack_paths.reaches(log, end, split, along) {
    prove if end == :butt { cut.from < crack.depth } else { log.length - cut.to < crack.depth }
    prove crack_paths.stays_clear(log, end, split, sawn)
  }
}

// This is the promise about the bark and the sapwood: every point of the blank is in wood, at every
// crosscut. It shares nothing with the check but `Outline.corners` and `Section.heartwood`, which
// have their own claims.
pub proof fn is_all_wood(plan: Plan, timber: Timber, sawn: Blank, along: Share, point: Vector) {
  require passes(plan, timber) and blank_of(plan, timber) == sawn
  require is_between(along) and is_in_blank(point, sawn, along)

  spec log = plan.log
  claim is_within(point, log.butt.bark, log.top.bark, along)
  claim if timber.design.avoids_sapwood {
    is_within(point, log.butt.heartwood(), log.top.heartwood(), along)
  }

  a_held_blank_is_within(log.butt.bark, log.top.bark, log.wood(), sawn, along, point)
  if timber.design.avoids_sapwood {
    a_held_blank_is_within(
      log.butt.heartwood(),
      log.top.heartwood(),
      log.heartwood(),
      sawn,
      along,
      point,
    )
  }
}

// So the corners that are inked on each end are inside that end's outlines, or on them.
pub proof fn has_its_corners_inside(
  plan: Plan,
  timber: Timber,
  sawn: Blank,
  end: End,
  corner: Point,
) {
  require passes(plan, timber)
    and blank_of(plan, timber) == sawn
    and sawn.on(end).corners().has(corner)

  spec log = plan.log
  spec there = Share { first: Int(end == :butt), second: Int(end == :top) }
  claim is_within(exactly(corner), log.butt.bark, log.top.bark, there)
  claim if timber.design.avoids_sapwood {
    is_within(exactly(corner), log.butt.heartwood(), log.top.heartwood(), there)
  }

  is_all_wood(plan, timber, sawn, there, exactly(corner))
}

// `is_all_wood` counts a point on an outline as wood. This adds that an outline can only touch the
// blank's faces, and never runs through its inside.
pub proof fn no_outline_enters_it(
  plan: Plan,
  timber: Timber,
  sawn: Blank,
  along: Share,
  across: Share,
) {
  require passes(plan, timber) and blank_of(plan, timber) == sawn
  require is_between(along) and is_between(across)

  spec log = plan.log
  claim goes_round(log.butt.bark, log.top.bark, log.wood(), sawn, along, across)
  claim if timber.design.avoids_sapwood {
    goes_round(log.butt.heartwood(), log.top.heartwood(), log.heartwood(), sawn, along, across)
  }

  was_upheld(plan, timber)
  no_facet_enters_a_held_blank(log.wood(), sawn, along, across)
  if timber.design.avoids_sapwood {
    // The heartwood holds the blank just as the bark does.
    no_facet_enters_a_held_blank(log.heartwood(), sawn, along, across)
  }
}

// Whether two outlines enclose a blank's middle, and the tube between them stays out of the blank.
spec fn goes_round(
  butt: Outline,
  top: Outline,
  tube: Tube,
  sawn: Blank,
  along: Share,
  across: Share,
) -> Bool {
  geometry.encloses(butt.corners(), sawn.on(:butt).middle())
    and geometry.encloses(top.corners(), sawn.on(:top).middle())
    and every facet in 0..tube.butt.size { not enters(tube.facet(facet), sawn, along, across) }
}

// (x, y) is the center of the rings, as it's seen from the blank's corner at one crosscut.
pub proof fn avoids_the_center(plan: Plan, timber: Timber, sawn: Blank, along: Share) {
  require passes(plan, timber) and blank_of(plan, timber) == sawn and timber.design.avoids_center
  require is_between(along)

  spec x = mix(along, plan.log.butt.center.x - sawn.butt.x, plan.log.top.center.x - sawn.top.x)
  spec y = mix(along, plan.log.butt.center.y - sawn.butt.y, plan.log.top.center.y - sawn.top.y)
  spec weight = along.first + along.second
  spec margin = plan.center_margin * weight
  claim x <= -margin
    or x >= sawn.width * weight + margin
    or y <= -margin
    or y >= sawn.height * weight + margin

  was_upheld(plan, timber)
  prove sawn.grown_by(plan.center_margin).misses(plan.log.center_line())
  a_missed_thread_stays_out(
    plan.log.butt.center, plan.log.top.center, sawn, plan.center_margin, along,
  )
}

// The center that it avoids could be the real one, since it's marked in the wood on both ends.
pub proof fn avoids_a_center_in_the_log(plan: Plan, timber: Timber) {
  require passes(plan, timber) and timber.design.avoids_center
  claim geometry.encloses(plan.log.butt.bark.corners(), plan.log.butt.center)
  claim geometry.encloses(plan.log.top.bark.corners(), plan.log.top.center)
}

pub proof fn leaves_room_for_the_saw(
  plan: Plan,
  timber: Timber,
  other: Timber,
  a: Blank,
  b: Blank,
  along: Share,
) {
  require passes(plan, timber) and blank_of(plan, timber) == a and is_between(along)
  require plan.order.timbers.has(other)
    and not other.shares_with(timber)
    and blank_of(plan, other) == b
  claim is_apart(a, b, plan.kerf, along) or is_apart(b, a, plan.kerf, along)

  // The gap is on the same side at both ends, so it's there all the way between them.
  prove a.has_saw_room(b, plan.kerf)

  saw_room_lasts(a, b, plan.kerf, along)
}

pub proof fn slants_gently(plan: Plan, timber: Timber, sawn: Blank) {
  require passes(plan, timber) and blank_of(plan, timber) == sawn
  claim 20 * (sawn.top.x - sawn.butt.x).abs() <= plan.log.length
  claim 20 * (sawn.top.y - sawn.butt.y).abs() <= plan.log.length
}

// However it slants, a blank's opposite faces are nowhere closer than its ink lines, less 0.5 mm.
pub proof fn is_as_large_as_its_lines(plan: Plan, timber: Timber, sawn: Blank, a: Spot, b: Spot) {
  require passes(plan, timber) and blank_of(plan, timber) == sawn and share_a_scale(a, b)

  (length, weight) = (plan.log.length, a.along.first + a.along.second)
  claim if a.point.x == mix(a.along, sawn.butt.x, sawn.top.x)
      and b.point.x == mix(b.along, sawn.butt.x, sawn.top.x) + sawn.width * weight {
    are_apart(a, b, length, 100 * sawn.width - 50)
  }

  claim if a.point.y == mix(a.along, sawn.butt.y, sawn.top.y)
      and b.point.y == mix(b.along, sawn.butt.y, sawn.top.y) + sawn.height * weight {
    are_apart(a, b, length, 100 * sawn.height - 50)
  }

  (sideways, upward) = (sawn.top.x - sawn.butt.x, sawn.top.y - sawn.butt.y)
  if is_slab_between(a, b, true, sideways, sawn.width) {
    a_slab_keeps_them_apart(
      a,
      b,
      true,
      sideways,
      sawn.width,
      length,
      faults.steepest_slope(sawn.width),
      50,
    )
  }

  if is_slab_between(a, b, false, upward, sawn.height) {
    a_slab_keeps_them_apart(
      a,
      b,
      false,
      upward,
      sawn.height,
      length,
      faults.steepest_slope(sawn.height),
      50,
    )
  }
}

// In any direction, and not just on a crosscut, a neighbor is the saw's width away, less 0.04 mm.
pub proof fn the_saw_passes_at_a_slant(
  plan: Plan,
  timber: Timber,
  other: Timber,
  sawn: Blank,
  beside: Blank,
  a: Spot,
  b: Spot,
) {
  require passes(plan, timber) and blank_of(plan, timber) == sawn
  require plan.order.timbers.has(other)
    and not other.shares_with(timber)
    and blank_of(plan, other) == beside
  require share_a_scale(a, b)
    and is_in_blank(a.point, sawn, a.along)
    and is_in_blank(b.point, beside, b.along)
  claim are_apart(a, b, plan.log.length, 100 * plan.kerf - 4)

  leaves_room_for_the_saw(plan, timber, other, sawn, beside, b.along)
  slants.a_gap_holds_at_a_slant(sawn, a, b, plan.kerf, plan.log.length, 4)
}

// Likewise, the center of the rings is its margin away, less 0.4 mm.
pub proof fn avoids_the_center_at_a_slant(
  plan: Plan,
  timber: Timber,
  sawn: Blank,
  a: Spot,
  center: Spot,
) {
  require passes(plan, timber) and blank_of(plan, timber) == sawn and timber.design.avoids_center
  require share_a_scale(a, center) and is_in_blank(a.point, sawn, a.along)
  require center.point == spokes.corner_at(center.along, plan.log.butt.center, plan.log.top.center)
  claim are_apart(a, center, plan.log.length, 100 * plan.center_margin - 40)

  slants_gently(plan, timber, sawn)
  avoids_the_center(plan, timber, sawn, center.along)
  slants.a_gap_holds_at_a_slant(sawn, a, center, plan.center_margin, plan.log.length, 40)
}

// Nobody is left waiting for a timber that was forgotten, or promised one that's counted twice.
pub proof fn lists_each_timber_once(plan: Plan, ordered: Timber) {
  require plan.order.timbers.has(ordered)

  claim if tallies.tally(plan) returns counted {
    (counted.passed + counted.missing).count(timber => timber.number == ordered.number) == 1
  }
}
