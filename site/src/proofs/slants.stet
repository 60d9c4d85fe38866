// What's measured on the ends of the log, or along it, is a little less square to a slanting
// timber. This says by how much. Nothing here is ever run.
import ../rules/blank { Blank }
import ./between_ends { Share, is_between, mix }
import ./spokes { corner_at }
import ./vectors { Vector }
import ./wedges { is_in_blank }

// A point of the log's whole volume: a crosscut, and a point on it, on the scale that `mix` uses.
pub spec data Spot { along: Share, point: Vector }

// Any two points of the log can be written on one scale.
pub spec fn share_a_scale(a: Spot, b: Spot) -> Bool {
  is_between(a.along) and is_between(b.along) and scale(a) == scale(b)
}

spec fn scale(spot: Spot) -> Int { spot.along.first + spot.along.second }

// Whether the straight line between two points is at least this many hundredths of a millimeter.
pub spec fn are_apart(a: Spot, b: Spot, length: Int, hundredths: Int) -> Bool {
  (x, y) = (b.point.x - a.point.x, b.point.y - a.point.y)
  z = (b.along.second - a.along.second) * length
  10_000 * (x * x + y * y + z * z) >= hundredths * scale(a) * hundredths * scale(a)
}

// Whether `b` is at least this far beyond `a`, as that's measured along the blank's own edges. So
// two cuts that are square to the blank, one through each point, are at least as far apart.
pub spec fn is_further_along(sawn: Blank, a: Spot, b: Spot, length: Int, distance: Int) -> Bool {
  (sideways, upward) = (sawn.top.x - sawn.butt.x, sawn.top.y - sawn.butt.y)
  (x, y) = (b.point.x - a.point.x, b.point.y - a.point.y)
  z = (b.along.second - a.along.second) * length
  (advance, least) = (x * sideways + y * upward + z * length, distance * scale(a))
  advance >= 0
    and advance * advance
      >= least * least * (sideways * sideways + upward * upward + length * length)
}

// Whether two points have a slab between them that's `gap` wide on the ends, and drifts this far
// sideways or upward from the butt to the top.
pub spec fn is_slab_between(a: Spot, b: Spot, is_sideways: Bool, drift: Int, gap: Int) -> Bool {
  step = if is_sideways { b.point.x - a.point.x } else { b.point.y - a.point.y }
  (step - drift * (b.along.second - a.along.second)).abs() >= gap * scale(a)
}

// At a slant of 1 in n, a gap loses less than one part in 2n². `loss` is in hundredths.
pub proof fn a_slab_keeps_them_apart(
  a: Spot,
  b: Spot,
  is_sideways: Bool,
  drift: Int,
  gap: Int,
  length: Int,
  one_in: Int,
  loss: Int,
) {
  require share_a_scale(a, b) and is_slab_between(a, b, is_sideways, drift, gap)
  require length > 0 and one_in > 0 and drift.abs() * one_in <= length
  require 0 <= loss <= 100 * gap <= 2 * one_in * one_in * loss
  claim are_apart(a, b, length, 100 * gap - loss)

  spec step = if is_sideways { b.point.x - a.point.x } else { b.point.y - a.point.y }
  spec run = b.along.second - a.along.second
  no_way_is_shorter(step, run, drift, gap * scale(a), length, one_in)
  the_loss_is_enough(
    step * step + run * length * run * length,
    gap,
    scale(a),
    one_in * one_in,
    loss,
  )
}

// `a` is in the blank, and `b` is `gap` beyond one of its faces, as that's measured on b's
// crosscut.
pub proof fn a_gap_holds_at_a_slant(
  sawn: Blank,
  a: Spot,
  b: Spot,
  gap: Int,
  length: Int,
  loss: Int,
) {
  (sideways, upward) = (sawn.top.x - sawn.butt.x, sawn.top.y - sawn.butt.y)
  spec corner = corner_at(b.along, sawn.butt, sawn.top)

  require share_a_scale(a, b) and is_in_blank(a.point, sawn, a.along)
  require b.point.x <= corner.x - gap * scale(b)
    or b.point.x >= corner.x + (sawn.width + gap) * scale(b)
    or b.point.y <= corner.y - gap * scale(b)
    or b.point.y >= corner.y + (sawn.height + gap) * scale(b)
  require length > 0 and 20 * sideways.abs() <= length and 20 * upward.abs() <= length
  require 0 <= loss <= 100 * gap <= 800 * loss

  claim are_apart(a, b, length, 100 * gap - loss)

  if is_slab_between(a, b, true, sideways, gap) {
    a_slab_keeps_them_apart(a, b, true, sideways, gap, length, 20, loss)
  } else {
    a_slab_keeps_them_apart(a, b, false, upward, gap, length, 20, loss)
  }
}

// `a` and `b` are in the blank, on crosscuts that are `run` apart.
pub proof fn the_squaring_wood_is_enough(
  sawn: Blank,
  a: Spot,
  b: Spot,
  length: Int,
  ordered: Int,
  run: Int,
) {
  (sideways, upward) = (sawn.top.x - sawn.butt.x, sawn.top.y - sawn.butt.y)
  (steps, weight) = (b.along.second - a.along.second, scale(a))

  require share_a_scale(a, b) and length > 0 and ordered > 0 and steps * length == run * weight
  require is_in_blank(a.point, sawn, a.along) and is_in_blank(b.point, sawn, b.along)
  require sawn.width >= 0 and sawn.height >= 0
  require sawn.width * sideways.abs() + sawn.height * upward.abs() <= (run - ordered) * length

  claim is_further_along(sawn, a, b, length, ordered)

  // The way from `a` to `b` goes along the blank's edges, and then (x, y) across the crosscut.
  (x, y) = (b.point.x - a.point.x - steps * sideways, b.point.y - a.point.y - steps * upward)
  prove x.abs() <= sawn.width * weight and y.abs() <= sawn.height * weight
  prove x * sideways >= -sawn.width * weight * sideways.abs()
  prove y * upward >= -sawn.height * weight * upward.abs()
  spec loss = steps * length - ordered * weight
  prove loss >= 0
  prove x * sideways + y * upward >= -loss * length
  spec edge_squared = sideways * sideways + upward * upward + length * length
  a_slant_only_lengthens(
    steps * edge_squared + x * sideways + y * upward,
    steps,
    edge_squared,
    length,
    ordered * weight,
  )
}

proof fn a_slant_only_lengthens(
  advance: Int,
  steps: Int,
  edge_squared: Int,
  length: Int,
  least: Int,
) {
  require length > 0 and edge_squared >= length * length and 0 <= least <= steps * length
  require advance >= steps * edge_squared - (steps * length - least) * length
  claim advance >= 0 and advance * advance >= least * least * edge_squared

  prove advance >= least * length
  prove advance * length >= least * edge_squared
}

// The shortest way through a slab is square to its faces.
proof fn no_way_is_shorter(step: Int, run: Int, drift: Int, gap: Int, length: Int, one_in: Int) {
  require length > 0 and one_in > 0 and drift.abs() * one_in <= length
  require 0 <= gap <= (step - drift * run).abs()
  claim (step * step + run * length * run * length) * (one_in * one_in + 1)
    >= gap * gap * one_in * one_in

  (level, far) = (step.abs(), run.abs() * length)
  prove gap <= level + drift.abs() * run.abs()
  prove drift.abs() * run.abs() * one_in <= far
  product_grows(gap * one_in, gap * one_in, level * one_in + far, level * one_in + far)
  prove (level - far * one_in) * (level - far * one_in) >= 0
}

proof fn the_loss_is_enough(squared: Int, gap: Int, weight: Int, slope: Int, loss: Int) {
  require slope > 0 and squared * (slope + 1) >= gap * weight * gap * weight * slope
  require 0 <= loss <= 100 * gap <= 2 * slope * loss

  (whole, left) = (100 * gap, 100 * gap - loss)
  claim 10_000 * squared >= left * weight * left * weight

  // At a slant of 1 in n, the square of a gap keeps n² parts in n² + 1. Here `slope` is n².
  prove left * left * (slope + 1) <= whole * whole * slope

  mul_monotonic(left * left * (slope + 1), whole * whole * slope, weight * weight)
}
