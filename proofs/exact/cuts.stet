// Why, in exact arithmetic, the cuts leave a sum with slopes that keep it between its neighbors.
import /method/arithmetic { Arithmetic, least }
import /method/easing { Sides, Sum, fitting, going_with, three, tripled_rise }
import /method/fraction { Fraction }
import ./bounds { is_between }
import ./units {
  add_units, compare_units, counts, divide_units, double_units, in_finer_units, is_counted,
  is_whole, multiply_units, negate_units, sign_in_units, units,
}

spec fn size(n: Int) -> Int { max(n, -n) }

pub spec fn are_whole_sides(sides: Sides<Fraction>, scale: Int) -> Bool {
  is_whole(sides.rising, scale)
    and is_whole(sides.falling, scale)
    and units(sides.rising, scale) >= 0
    and units(sides.falling, scale) >= 0
}

pub spec fn net(sides: Sides<Fraction>, scale: Int) -> Int {
  units(sides.rising, scale) - units(sides.falling, scale)
}

pub spec fn is_whole_sum(sum: Sum<Fraction>, scale: Int) -> Bool {
  are_whole_sides(sum.top, scale)
    and are_whole_sides(sum.bottom, scale)
    and is_whole(sum.jump_above, scale)
    and is_whole(sum.jump_below, scale)
}

// A parabola with these slopes runs one way, and its rises don't pass these jumps.
pub spec fn are_tame_slopes(top: Int, bottom: Int, above: Int, below: Int) -> Bool {
  ((top >= 0 and bottom >= 0) or (top <= 0 and bottom <= 0))
    and is_between(2 * top + bottom, 0, 3 * above)
    and is_between(2 * bottom + top, 0, 3 * below)
}

spec fn with_jump(slope: Int, jump: Int) -> Int {
  if jump > 0 { max(slope, 0) } else { min(slope, 0) }
}

proof fn going_with_in_units(slope: Fraction, jump: Fraction, scale: Int) {
  require is_whole(slope, scale), is_whole(jump, scale)
  claim counts(going_with(slope, jump), scale, with_jump(units(slope, scale), units(jump, scale)))
}

pub proof fn tripled_rise_in_units(near: Fraction, far: Fraction, scale: Int) {
  require is_whole(near, scale), is_whole(far, scale)
  claim counts(tripled_rise(near, far), scale, 2 * units(near, scale) + units(far, scale))

  double_units(near, scale)
  add_units(Fraction.two().times(near), far, scale)
}

// This fraction of `x` is no larger than `limit`.
spec fn fits(fraction: Fraction, x: Int, limit: Int) -> Bool {
  0 <= fraction.numerator <= fraction.denominator
    and fraction.numerator * size(x) <= fraction.denominator * size(limit)
}

proof fn fitting_fits(x: Fraction, limit: Fraction, scale: Int) {
  spec (fraction, m, n) = (fitting(x, limit), units(x, scale), units(limit, scale))

  require is_whole(x, scale), is_whole(limit, scale)

  claim fits(fraction, m, n), if size(m) <= size(n) { identical(fraction, Fraction.one()) }

  negate_units(x, scale)
  negate_units(limit, scale)
  compare_units(limit.magnitude(), x.magnitude(), scale)
  if size(n) < size(m) { divide_units(limit.magnitude(), x.magnitude(), scale) }
}

proof fn less_still_fits(less: Fraction, more: Fraction, x: Int, limit: Int) {
  require fits(more, x, limit), less.numerator >= 0, less.is_at_most(more)
  claim fits(less, x, limit)
}

// `part` is the fraction `kept` of `whole`.
proof fn part_fits(kept: Fraction, whole: Int, part: Int, limit: Int) {
  require part * kept.denominator == whole * kept.numerator, fits(kept, whole, limit)
  claim is_between(part, 0, whole), size(part) <= size(limit)
}

proof fn part_in_units(kept: Fraction, x: Fraction, scale: Int) {
  spec part = units(kept.times(x), scale)

  require is_whole(x, scale),
    is_whole(kept.times(x), scale),
    0 <= kept.numerator <= kept.denominator

  claim part * kept.denominator == units(x, scale) * kept.numerator,
    is_between(part, 0, units(x, scale))

  is_counted(kept, kept.denominator, kept.numerator)
  multiply_units(kept, kept.denominator, x, scale)
  in_finer_units(kept.times(x), scale, kept.denominator)
}

// The slopes that are wanted are tame, and no steeper than the sum's own. If those are tame,
// they're the ones that are wanted.
pub proof fn wanted_is_tame(sum: Sum<Fraction>, scale: Int) {
  spec (top, bottom) = (units(sum.wanted().0, scale), units(sum.wanted().1, scale))
  spec (own_top, own_bottom) = (net(sum.top, scale), net(sum.bottom, scale))
  spec (above, below) = (units(sum.jump_above, scale), units(sum.jump_below, scale))

  require is_whole_sum(sum, scale), is_whole(sum.wanted().0, scale), is_whole(sum.wanted().1, scale)

  claim are_tame_slopes(top, bottom, above, below)
  claim is_between(top, 0, own_top), is_between(bottom, 0, own_bottom)
  claim if are_tame_slopes(own_top, own_bottom, above, below) {
    top == own_top and bottom == own_bottom
  }

  (upper, lower) =
    (three<Fraction>().times(sum.jump_above), three<Fraction>().times(sum.jump_below))
  is_counted(three<Fraction>(), 1, 3)
  multiply_units(three<Fraction>(), 1, sum.jump_above, scale)
  multiply_units(three<Fraction>(), 1, sum.jump_below, scale)
  add_units(sum.top.rising, sum.top.falling, scale)
  add_units(sum.bottom.rising, sum.bottom.falling, scale)
  going_with_in_units(sum.top.net(), upper, scale)
  going_with_in_units(sum.bottom.net(), upper, scale)
  going_with_in_units(going_with(sum.top.net(), upper), lower, scale)
  going_with_in_units(going_with(sum.bottom.net(), upper), lower, scale)
  at_top = going_with(going_with(sum.top.net(), upper), lower)
  at_bottom = going_with(going_with(sum.bottom.net(), upper), lower)
  prove identical(sum.wanted(), shrunk(at_top, at_bottom, upper, lower))
  shrunk_fits(at_top, at_bottom, upper, lower, scale)
}

spec fn shrunk(
  top: Fraction,
  bottom: Fraction,
  above: Fraction,
  below: Fraction,
) -> (Fraction, Fraction) {
  opaque

  kept = least(fitting(tripled_rise(top, bottom), above), fitting(tripled_rise(bottom, top), below))
  (kept.times(top), kept.times(bottom))
}

proof fn shrunk_fits(
  top: Fraction,
  bottom: Fraction,
  above: Fraction,
  below: Fraction,
  scale: Int,
) {
  spec slopes = shrunk(top, bottom, above, below)
  spec (t, b, x, y) =
    (units(top, scale), units(bottom, scale), units(slopes.0, scale), units(slopes.1, scale))
  spec (upper, lower) = (units(above, scale), units(below, scale))

  require is_whole(top, scale),
    is_whole(bottom, scale),
    is_whole(above, scale),
    is_whole(below, scale)
  require is_whole(slopes.0, scale), is_whole(slopes.1, scale)

  claim is_between(x, 0, t), is_between(y, 0, b)
  claim size(2 * x + y) <= size(upper), size(2 * y + x) <= size(lower)
  claim if size(2 * t + b) <= size(upper) and size(2 * b + t) <= size(lower) { x == t and y == b }

  tripled_rise_in_units(top, bottom, scale)
  tripled_rise_in_units(bottom, top, scale)
  fitting_fits(tripled_rise(top, bottom), above, scale)
  fitting_fits(tripled_rise(bottom, top), below, scale)
  (one, other) =
    (fitting(tripled_rise(top, bottom), above), fitting(tripled_rise(bottom, top), below))
  kept = least(one, other)
  prove identical(slopes, (kept.times(top), kept.times(bottom)))
  less_still_fits(kept, one, 2 * t + b, upper)
  less_still_fits(kept, other, 2 * b + t, lower)  // The lesser fraction fits at both edges.
  part_in_units(kept, top, scale)
  part_in_units(kept, bottom, scale)
  part_fits(kept, 2 * t + b, 2 * x + y, upper)
  part_fits(kept, 2 * b + t, 2 * y + x, lower)
}

// Each is from 0 to 1.
pub spec fn are_fractions(cuts: Sides<Fraction>, scale: Int) -> Bool {
  are_whole_sides(cuts, scale)
    and units(cuts.rising, scale) <= scale
    and units(cuts.falling, scale) <= scale
}

// The net slope that the cuts leave, in units of both scales.
pub spec fn left(sides: Sides<Fraction>, scale: Int, cuts: Sides<Fraction>, cut_scale: Int) -> Int {
  units(sides.rising, scale) * (cut_scale - units(cuts.rising, cut_scale))
    - units(sides.falling, scale) * (cut_scale - units(cuts.falling, cut_scale))
}

proof fn quotient_in_units(a: Fraction, b: Fraction, scale: Int, cut_scale: Int) {
  spec (quotient, m, n) = (units(a.over(b), cut_scale), units(a, scale), units(b, scale))

  require is_whole(a, scale), is_whole(b, scale), is_whole(a.over(b), cut_scale), 0 < m <= n

  claim quotient * n == cut_scale * m, 0 <= quotient <= cut_scale

  divide_units(a, b, scale)
}

pub proof fn cuts_leave_what_is_wanted(
  sides: Sides<Fraction>,
  wanted: Fraction,
  scale: Int,
  cut_scale: Int,
) {
  spec cuts = sides.cuts(wanted, Fraction.zero())

  require are_whole_sides(sides, scale), is_whole(wanted, scale)
  require is_between(units(wanted, scale), 0, net(sides, scale))
  require is_whole(cuts.rising, cut_scale), is_whole(cuts.falling, cut_scale)

  claim are_fractions(cuts, cut_scale),
    left(sides, scale, cuts, cut_scale) == cut_scale * units(wanted, scale)
  claim if units(wanted, scale) == net(sides, scale) {
    units(cuts.rising, cut_scale) == 0 and units(cuts.falling, cut_scale) == 0
  }

  excess = sides.net().minus(wanted)
  add_units(sides.rising, sides.falling, scale)
  add_units(sides.net(), wanted, scale)
  negate_units(excess, scale)
  sign_in_units(excess, scale)
  sign_in_units(excess.negated(), scale)
  sign_in_units(cuts.rising, cut_scale)
  if units(excess, scale) > 0 {
    quotient_in_units(excess.magnitude(), sides.rising, scale, cut_scale)
  }

  if units(excess, scale) < 0 {
    quotient_in_units(excess.magnitude(), sides.falling, scale, cut_scale)
  }
}
