// Why, in exact arithmetic, the eased parabolas in one layer add up to one that's tame.
import /method/arithmetic { Arithmetic, most }
import /method/easing {
  Cuts, Sides, Sum, Term, bottom_slope, eased, less, summed, three, top_slope, tripled_rise,
}
import /method/fraction { Fraction }
import /method/profile { Parabola, limited }
import /method/terms { added, runs_between, total }
import ./bounds { is_between, is_whole_parabola, limit_units, runs_between_in_units, runs_one_way }
import ./cuts {
  are_fractions, are_tame_slopes, are_whole_sides, cuts_leave_what_is_wanted, is_whole_sum, left,
  net, tripled_rise_in_units, wanted_is_tame,
}
import ./units {
  add_units, all_are_whole, compare_units, counts, double_units, in_finer_units, is_counted,
  is_whole, multiply_units, negate_units, parts_are_whole, scale_for, sign_in_units, units,
  zero_in_units,
}

spec fn top_of(curve: Parabola<Fraction>, scale: Int) -> Int {
  2 * units(curve.upper_rise, scale) - units(curve.lower_rise, scale)
}

spec fn bottom_of(curve: Parabola<Fraction>, scale: Int) -> Int {
  2 * units(curve.lower_rise, scale) - units(curve.upper_rise, scale)
}

proof fn slopes_in_units(curve: Parabola<Fraction>, scale: Int) {
  require is_whole_parabola(curve, scale)
  claim counts(top_slope(curve), scale, top_of(curve, scale)),
    counts(bottom_slope(curve), scale, bottom_of(curve, scale))

  double_units(curve.lower_rise, scale)
  add_units(Fraction.two().times(curve.upper_rise), curve.lower_rise, scale)
  add_units(Fraction.two().times(curve.lower_rise), curve.upper_rise, scale)
}

spec fn is_whole_term(term: Term<Fraction>, scale: Int) -> Bool {
  is_whole_parabola(term.curve, scale)
    and is_whole(term.above, scale)
    and is_whole(term.below, scale)
}

proof fn one_more_slope(sides: Sides<Fraction>, slope: Fraction, scale: Int) {
  spec (more, n) = (sides.with_slope(slope), units(slope, scale))

  require are_whole_sides(sides, scale), is_whole(slope, scale)

  claim counts(more.rising, scale, units(sides.rising, scale) + max(n, 0))
  claim counts(more.falling, scale, units(sides.falling, scale) + max(-n, 0))

  negate_units(slope, scale)
  sign_in_units(slope, scale)
  sign_in_units(slope.negated(), scale)
  add_units(sides.rising, most(slope, Fraction.zero()), scale)
  add_units(sides.falling, most(slope.negated(), Fraction.zero()), scale)
}

spec fn has_gained(start: Sides<Fraction>, end: Sides<Fraction>, slope: Int, scale: Int) -> Bool {
  counts(end.rising, scale, units(start.rising, scale) + max(slope, 0))
    and counts(end.falling, scale, units(start.falling, scale) + max(-slope, 0))
}

// The term's weight is `weight` units of `weight_scale`.
proof fn one_more_term(
  sum: Sum<Fraction>,
  term: Term<Fraction>,
  weight: Int,
  weight_scale: Int,
  scale: Int,
) {
  spec (more, fine) = (sum.with_term(term), scale * weight_scale)
  spec mean = units(term.curve.mean, scale)

  require is_whole_sum(sum, fine),
    is_whole_term(term, scale),
    counts(term.weight, weight_scale, weight)

  claim has_gained(sum.top, more.top, weight * top_of(term.curve, scale), fine)
  claim has_gained(sum.bottom, more.bottom, weight * bottom_of(term.curve, scale), fine)
  claim counts(
    more.jump_above,
    fine,
    units(sum.jump_above, fine) + weight * (mean - units(term.above, scale)),
  )
  claim counts(
    more.jump_below,
    fine,
    units(sum.jump_below, fine) + weight * (units(term.below, scale) - mean),
  )

  slopes_in_units(term.curve, scale)
  multiply_units(term.weight, weight_scale, bottom_slope(term.curve), scale)
  one_more_slope(sum.top, term.weight.times(top_slope(term.curve)), fine)
  one_more_slope(sum.bottom, term.weight.times(bottom_slope(term.curve)), fine)
  add_units(term.curve.mean, term.above, scale)
  add_units(term.below, term.curve.mean, scale)
  multiply_units(term.weight, weight_scale, term.curve.mean.minus(term.above), scale)
  multiply_units(term.weight, weight_scale, term.below.minus(term.curve.mean), scale)
  add_units(sum.jump_above, term.weight.times(term.curve.mean.minus(term.above)), fine)
  add_units(sum.jump_below, term.weight.times(term.below.minus(term.curve.mean)), fine)
}

// The weights are whole numbers, and the values are whole in this scale.
pub spec fn can_be_weighed(weights: [Fraction], values: [Fraction], scale: Int) -> Bool {
  scale > 0
    and values.size == weights.size
    and (every weight in weights { weight.denominator == 1 })
    and every value in values { is_whole(value, scale) }
}

// The sum of weight × value over the first `count`, in units.
pub spec fn weighed(weights: [Fraction], values: [Fraction], count: Int, scale: Int) -> Int {
  require count <= weights.size, count <= values.size

  if count <= 0 { return 0 }
  weighed(weights, values, count - 1, scale)
    + weights[count - 1].numerator * units(values[count - 1], scale)
}

pub proof fn total_in_units(weights: [Fraction], values: [Fraction], count: Int, scale: Int) {
  require can_be_weighed(weights, values, scale), 0 <= count <= weights.size
  decreases count
  claim counts(total(weights, values, count), scale, weighed(weights, values, count, scale))

  if count > 0 {
    (weight, value) = (weights[count - 1], values[count - 1])
    total_in_units(weights, values, count - 1, scale)
    multiply_units(weight, 1, value, scale)
    add_units(total(weights, values, count - 1), weight.times(value), scale)
  }
}

// The terms' weights are these whole ones, divided by `weight_scale`.
pub spec fn have_weights(terms: [Term<Fraction>], weights: [Fraction], weight_scale: Int) -> Bool {
  weight_scale > 0 and terms.size == weights.size and every i, weight in weights {
    weight.denominator == 1 and counts(terms[i].weight, weight_scale, weight.numerator)
  }
}

pub spec fn curves_of(terms: [Term<Fraction>]) -> [Parabola<Fraction>] {
  terms.map(term => term.curve)
}

pub spec fn aboves(terms: [Term<Fraction>]) -> [Fraction] { terms.map(term => term.above) }
pub spec fn belows(terms: [Term<Fraction>]) -> [Fraction] { terms.map(term => term.below) }
pub spec fn means(curves: [Parabola<Fraction>]) -> [Fraction] { curves.map(curve => curve.mean) }

pub spec fn uppers(curves: [Parabola<Fraction>]) -> [Fraction] {
  curves.map(curve => curve.upper_rise)
}

pub spec fn lowers(curves: [Parabola<Fraction>]) -> [Fraction] {
  curves.map(curve => curve.lower_rise)
}

// What's summed is the slopes and the jumps of the family's sum.
proof fn summed_in_units(
  terms: [Term<Fraction>],
  weights: [Fraction],
  count: Int,
  weight_scale: Int,
  scale: Int,
) {
  spec (sum, fine) = (summed(terms[..count]), scale * weight_scale)
  spec mean = weighed(weights, means(curves_of(terms)), count, scale)
  spec upper = weighed(weights, uppers(curves_of(terms)), count, scale)
  spec lower = weighed(weights, lowers(curves_of(terms)), count, scale)

  require have_weights(terms, weights, weight_scale), 0 <= count <= terms.size
  require scale > 0, every term in terms { is_whole_term(term, scale) }
  decreases count

  claim is_whole_sum(sum, fine)
  claim net(sum.top, fine) == 2 * upper - lower, net(sum.bottom, fine) == 2 * lower - upper
  claim units(sum.jump_above, fine) == mean - weighed(weights, aboves(terms), count, scale)
  claim units(sum.jump_below, fine) == weighed(weights, belows(terms), count, scale) - mean

  zero_in_units(fine)
  if count > 0 {
    last = count - 1
    summed_in_units(terms, weights, last, weight_scale, scale)
    prove identical(sum, summed(terms[..last]).with_term(terms[last]))
    one_more_term(summed(terms[..last]), terms[last], weights[last].numerator, weight_scale, scale)
  }
}

// The cut for a weighted slope, in units.
spec fn cut_for(cuts: Sides<Fraction>, slope: Int, scale: Int) -> Int {
  if slope > 0 {
    units(cuts.rising, scale)
  } else if slope < 0 {
    units(cuts.falling, scale)
  } else {
    0
  }
}

proof fn given_up_in_units(
  cuts: Sides<Fraction>,
  weight: Fraction,
  weight_scale: Int,
  slope: Fraction,
  scale: Int,
) {
  spec n = units(slope, scale)
  spec cut = cut_for(cuts, units(weight, weight_scale) * n, scale)

  require are_fractions(cuts, scale), is_whole(weight, weight_scale), is_whole(slope, scale)

  claim counts(cuts.of(weight.times(slope)).times(slope), scale * scale, cut * n),
    is_between(cut * n, 0, n * scale)

  multiply_units(weight, weight_scale, slope, scale)
  sign_in_units(weight.times(slope), scale * weight_scale)
  multiply_units(cuts.of(weight.times(slope)), scale, slope, scale)
}

proof fn less_in_units(rise: Fraction, near: Fraction, far: Fraction, scale: Int) {
  spec count = 3 * units(rise, scale) - 2 * units(near, scale) - units(far, scale)

  require is_whole(rise, scale), is_whole(near, scale), is_whole(far, scale)

  claim counts(less(rise, near, far), 3 * scale, count),
    counts(rise, 3 * scale, 3 * units(rise, scale))

  third = Fraction.one().over(three<Fraction>())
  tripled_rise_in_units(near, far, scale)
  multiply_units(tripled_rise(near, far), scale, third, 3)
  in_finer_units(rise, scale, 3)
  add_units(rise, tripled_rise(near, far).times(third), 3 * scale)
}

// If no more than each slope is given up, the limits change nothing.
proof fn limits_change_nothing(term: Term<Fraction>, cuts: Cuts<Fraction>, scale: Int) {
  spec (curve, given) = (term.curve, term.given_up(cuts))
  spec (top, bottom) =
    (top_of(curve, scale) - units(given.0, scale), bottom_of(curve, scale) - units(given.1, scale))

  require is_whole_parabola(curve, scale), is_whole(given.0, scale), is_whole(given.1, scale)
  require runs_one_way(units(curve.upper_rise, scale), units(curve.lower_rise, scale))
  require is_between(top, 0, top_of(curve, scale)), is_between(bottom, 0, bottom_of(curve, scale))

  claim counts(term.applied(cuts).upper_rise, 3 * scale, 2 * top + bottom)
  claim counts(term.applied(cuts).lower_rise, 3 * scale, 2 * bottom + top)

  less_in_units(curve.upper_rise, given.0, given.1, scale)
  less_in_units(curve.lower_rise, given.1, given.0, scale)
  limit_units(less(curve.upper_rise, given.0, given.1), curve.upper_rise, 3 * scale)
  limit_units(less(curve.lower_rise, given.1, given.0), curve.lower_rise, 3 * scale)
  upper = limited(less(curve.upper_rise, given.0, given.1), curve.upper_rise)
  lower = limited(less(curve.lower_rise, given.1, given.0), curve.lower_rise)
  double_units(upper, 3 * scale)
  double_units(lower, 3 * scale)
  limit_units(upper, Fraction.two().times(lower), 3 * scale)
  limit_units(lower, Fraction.two().times(upper), 3 * scale)
}

// What's left of a member's slope, in units of the scale's square.
spec fn slope_left(cuts: Sides<Fraction>, weight: Int, slope: Int, scale: Int) -> Int {
  opaque

  slope * scale - cut_for(cuts, weight * slope, scale) * slope
}

spec fn is_tame_term(term: Term<Fraction>, scale: Int) -> Bool {
  is_whole_term(term, scale) and runs_between(term.curve, term.above, term.below)
}

proof fn applied_in_units(
  term: Term<Fraction>,
  cuts: Cuts<Fraction>,
  weight: Int,
  weight_scale: Int,
  scale: Int,
) {
  spec top = slope_left(cuts.top, weight, top_of(term.curve, scale), scale)
  spec bottom = slope_left(cuts.bottom, weight, bottom_of(term.curve, scale), scale)

  require is_tame_term(term, scale), counts(term.weight, weight_scale, weight)
  require are_fractions(cuts.top, scale), are_fractions(cuts.bottom, scale)

  claim identical(term.applied(cuts).mean, term.curve.mean)
  claim counts(term.applied(cuts).upper_rise, 3 * (scale * scale), 2 * top + bottom)
  claim counts(term.applied(cuts).lower_rise, 3 * (scale * scale), 2 * bottom + top)

  curve = term.curve
  slopes_in_units(curve, scale)
  given_up_in_units(cuts.top, term.weight, weight_scale, top_slope(curve), scale)
  given_up_in_units(cuts.bottom, term.weight, weight_scale, bottom_slope(curve), scale)
  in_finer_units(curve.mean, scale, scale)
  in_finer_units(curve.upper_rise, scale, scale)
  in_finer_units(curve.lower_rise, scale, scale)
  in_finer_units(term.above, scale, scale)
  in_finer_units(term.below, scale, scale)
  runs_between_in_units(curve, term.above, term.below, scale * scale)
  prove top_of(curve, scale * scale) == top_of(curve, scale) * scale,
    bottom_of(curve, scale * scale) == bottom_of(curve, scale) * scale
  limits_change_nothing(term, cuts, scale * scale)
}

proof fn one_more_left(
  start: Sides<Fraction>,
  end: Sides<Fraction>,
  cuts: Sides<Fraction>,
  weight: Int,
  slope: Int,
  fine: Int,
  scale: Int,
) {
  require has_gained(start, end, weight * slope, fine)
  claim left(end, fine, cuts, scale)
    == left(start, fine, cuts, scale) + weight * slope_left(cuts, weight, slope, scale)
}

spec fn all_applied(terms: [Term<Fraction>], cuts: Cuts<Fraction>) -> [Parabola<Fraction>] {
  terms.map(term => term.applied(cuts))
}

// The members' new rises add up to those of the slopes that the cuts leave.
proof fn rises_add_up(
  terms: [Term<Fraction>],
  weights: [Fraction],
  cuts: Cuts<Fraction>,
  count: Int,
  weight_scale: Int,
  scale: Int,
) {
  spec (sum, fine) = (summed(terms[..count]), scale * weight_scale)
  spec (top, bottom) =
    (left(sum.top, fine, cuts.top, scale), left(sum.bottom, fine, cuts.bottom, scale))

  require have_weights(terms, weights, weight_scale), 0 <= count <= terms.size
  require scale > 0, every term in terms { is_tame_term(term, scale) }
  require are_fractions(cuts.top, scale), are_fractions(cuts.bottom, scale)
  decreases count

  claim weighed(weights, uppers(all_applied(terms, cuts)), count, 3 * (scale * scale))
    == 2 * top + bottom
  claim weighed(weights, lowers(all_applied(terms, cuts)), count, 3 * (scale * scale))
    == 2 * bottom + top

  zero_in_units(fine)
  if count > 0 {
    last = count - 1
    (earlier, term, weight) = (summed(terms[..last]), terms[last], weights[last].numerator)
    rises_add_up(terms, weights, cuts, last, weight_scale, scale)
    summed_in_units(terms, weights, last, weight_scale, scale)
    prove identical(sum, earlier.with_term(term))
    one_more_term(earlier, term, weight, weight_scale, scale)
    applied_in_units(term, cuts, weight, weight_scale, scale)
    (curves, finest) = (all_applied(terms, cuts), 3 * (scale * scale))
    own_top = slope_left(cuts.top, weight, top_of(term.curve, scale), scale)
    own_bottom = slope_left(cuts.bottom, weight, bottom_of(term.curve, scale), scale)
    prove units(uppers(curves)[last], finest) == 2 * own_top + own_bottom
    prove units(lowers(curves)[last], finest) == 2 * own_bottom + own_top
    prove weighed(weights, uppers(curves), count, finest)
      == weighed(weights, uppers(curves), last, finest)
        + 2 * (weight * own_top)
        + weight * own_bottom
    prove weighed(weights, lowers(curves), count, finest)
      == weighed(weights, lowers(curves), last, finest)
        + 2 * (weight * own_bottom)
        + weight * own_top
    one_more_left(earlier.top, sum.top, cuts.top, weight, top_of(term.curve, scale), fine, scale)
    one_more_left(
      earlier.bottom,
      sum.bottom,
      cuts.bottom,
      weight,
      bottom_of(term.curve, scale),
      fine,
      scale,
    )
  }
}

// The terms, and all that's worked out from their sum by dividing, are whole in this scale.
spec fn suits(terms: [Term<Fraction>], layers: Int, scale: Int) -> Bool {
  (wanted, cuts) = (summed(terms).wanted(), summed(terms).cuts(terms.size + layers))
  scale > 0
    and (every term in terms { is_whole_term(term, scale) })
    and is_whole(wanted.0, scale)
    and is_whole(wanted.1, scale)
    and is_whole(cuts.top.rising, scale)
    and is_whole(cuts.top.falling, scale)
    and is_whole(cuts.bottom.rising, scale)
    and is_whole(cuts.bottom.falling, scale)
}

spec fn suitable_scale(terms: [Term<Fraction>], layers: Int) -> Int {
  opaque

  claim suits(terms, layers, result)

  (wanted, cuts, curves) =
    (summed(terms).wanted(), summed(terms).cuts(terms.size + layers), curves_of(terms))
  quotients = [
    wanted.0,
    wanted.1,
    cuts.top.rising,
    cuts.top.falling,
    cuts.bottom.rising,
    cuts.bottom.falling,
  ]
  (rises, neighbors) = (uppers(curves) + lowers(curves), aboves(terms) + belows(terms))
  numbers = (rises + neighbors) + (means(curves) + quotients)
  scale = scale_for(numbers)
  proof {
    all_are_whole(numbers)
    parts_are_whole(rises + neighbors, means(curves) + quotients, scale)
    parts_are_whole(rises, neighbors, scale)
    parts_are_whole(means(curves), quotients, scale)
    parts_are_whole(uppers(curves), lowers(curves), scale)
    parts_are_whole(aboves(terms), belows(terms), scale)
    prove every i in 0..terms.size {
      is_whole(uppers(curves)[i], scale)
        and is_whole(lowers(curves)[i], scale)
        and is_whole(means(curves)[i], scale)
        and is_whole(aboves(terms)[i], scale)
        and is_whole(belows(terms)[i], scale)
    }
  }

  scale
}

// The sum's own cuts leave it with tame slopes, and are 0 if it had those.
proof fn cuts_are_enough(sum: Sum<Fraction>, count: Int, weight_scale: Int, scale: Int) {
  spec (cuts, fine) = (sum.cuts(count), scale * weight_scale)
  spec (above, below) = (units(sum.jump_above, fine), units(sum.jump_below, fine))

  require is_whole_sum(sum, fine),
    weight_scale > 0,
    is_whole(sum.wanted().0, scale),
    is_whole(sum.wanted().1, scale)
  require is_whole(cuts.top.rising, scale), is_whole(cuts.top.falling, scale)
  require is_whole(cuts.bottom.rising, scale), is_whole(cuts.bottom.falling, scale)

  claim are_fractions(cuts.top, scale), are_fractions(cuts.bottom, scale)
  claim are_tame_slopes(
    left(sum.top, fine, cuts.top, scale),
    left(sum.bottom, fine, cuts.bottom, scale),
    above * scale,
    below * scale,
  )
  claim if are_tame_slopes(net(sum.top, fine), net(sum.bottom, fine), above, below) {
    are_zero(cuts.top, scale) and are_zero(cuts.bottom, scale)
  }

  (top, bottom) = sum.wanted()
  in_finer_units(top, scale, weight_scale)
  in_finer_units(bottom, scale, weight_scale)
  wanted_is_tame(sum, fine)
  prove identical(cuts.top, sum.top.cuts(top, Fraction.zero())),
    identical(cuts.bottom, sum.bottom.cuts(bottom, Fraction.zero()))
  cuts_leave_what_is_wanted(sum.top, top, fine, scale)
  cuts_leave_what_is_wanted(sum.bottom, bottom, fine, scale)
  stay_tame(units(top, fine), units(bottom, fine), above, below, scale)
}

spec fn are_zero(cuts: Sides<Fraction>, scale: Int) -> Bool {
  units(cuts.rising, scale) == 0 and units(cuts.falling, scale) == 0
}

proof fn stay_tame(top: Int, bottom: Int, above: Int, below: Int, scale: Int) {
  require are_tame_slopes(top, bottom, above, below), scale > 0
  claim are_tame_slopes(scale * top, scale * bottom, above * scale, below * scale)
}

// These parabolas add up to one that runs one way between the sums in the neighboring layers.
pub spec fn have_tame_sum(
  terms: [Term<Fraction>],
  weights: [Fraction],
  curves: [Parabola<Fraction>],
) -> Bool {
  count = weights.size
  terms.size == count
    and curves.size == count
    and runs_between(
      added(weights, curves, count),
      total(weights, aboves(terms), count),
      total(weights, belows(terms), count),
    )
}

pub proof fn eased_sum_is_tame(
  terms: [Term<Fraction>],
  layers: Int,
  weights: [Fraction],
  weight_scale: Int,
) {
  require have_weights(terms, weights, weight_scale)
  require every term in terms { runs_between(term.curve, term.above, term.below) }
  claim have_tame_sum(terms, weights, terms.map(term => eased(terms, term, layers)))

  (scale, count) = (suitable_scale(terms, layers), terms.size)
  (cuts, finest) = (summed(terms).cuts(count + layers), 3 * (scale * scale))
  curves = all_applied(terms, cuts)
  prove identical(terms[..count], terms),
    identical(curves, terms.map(term => eased(terms, term, layers)))
  summed_in_units(terms, weights, count, weight_scale, scale)
  cuts_are_enough(summed(terms), count + layers, weight_scale, scale)
  rises_add_up(terms, weights, cuts, count, weight_scale, scale)
  prove every i in 0..count {
    identical(curves[i].mean, terms[i].curve.mean)
      and is_whole(curves[i].upper_rise, finest)
      and is_whole(curves[i].lower_rise, finest)
  } by {
    applied_in_units(terms[i], cuts, weights[i].numerator, weight_scale, scale)
  }

  prove identical(means(curves), means(curves_of(terms)))
  total_in_units(weights, uppers(curves), count, finest)
  total_in_units(weights, lowers(curves), count, finest)
  total_in_units(weights, means(curves), count, scale)
  total_in_units(weights, aboves(terms), count, scale)
  total_in_units(weights, belows(terms), count, scale)
  (sum, fine) = (summed(terms), scale * weight_scale)
  slopes_make_it_tame(
    added(weights, curves, count),
    total(weights, aboves(terms), count),
    total(weights, belows(terms), count),
    left(sum.top, fine, cuts.top, scale),
    left(sum.bottom, fine, cuts.bottom, scale),
    scale,
  )
}

proof fn slopes_make_it_tame(
  curve: Parabola<Fraction>,
  above: Fraction,
  below: Fraction,
  top: Int,
  bottom: Int,
  scale: Int,
) {
  spec (mean, finest) = (units(curve.mean, scale), 3 * (scale * scale))

  require is_whole(curve.mean, scale), is_whole(above, scale), is_whole(below, scale)
  require counts(curve.upper_rise, finest, 2 * top + bottom),
    counts(curve.lower_rise, finest, 2 * bottom + top)
  require are_tame_slopes(
    top,
    bottom,
    (mean - units(above, scale)) * scale,
    (units(below, scale) - mean) * scale,
  )

  claim runs_between(curve, above, below)

  in_finer_units(curve.mean, scale, 3 * scale)
  in_finer_units(above, scale, 3 * scale)
  in_finer_units(below, scale, 3 * scale)
  runs_between_in_units(curve, above, below, finest)
}

// If the sum is tame already, each member keeps its rises.
pub proof fn tame_sum_is_left_alone(
  terms: [Term<Fraction>],
  layers: Int,
  weights: [Fraction],
  weight_scale: Int,
  i: Int,
) {
  spec (was, now) = (terms[i].curve, eased(terms, terms[i], layers))

  require have_weights(terms, weights, weight_scale), 0 <= i < terms.size
  require every term in terms { runs_between(term.curve, term.above, term.below) }
  require have_tame_sum(terms, weights, curves_of(terms))

  claim identical(now.mean, was.mean),
    now.upper_rise.is_equal_to(was.upper_rise),
    now.lower_rise.is_equal_to(was.lower_rise)

  (scale, count, curves) = (suitable_scale(terms, layers), terms.size, curves_of(terms))
  cuts = summed(terms).cuts(count + layers)
  prove identical(terms[..count], terms), identical(now, terms[i].applied(cuts))
  summed_in_units(terms, weights, count, weight_scale, scale)
  cuts_are_enough(summed(terms), count + layers, weight_scale, scale)
  total_in_units(weights, uppers(curves), count, scale)
  total_in_units(weights, lowers(curves), count, scale)
  total_in_units(weights, means(curves), count, scale)
  total_in_units(weights, aboves(terms), count, scale)
  total_in_units(weights, belows(terms), count, scale)
  runs_between_in_units(
    added(weights, curves, count),
    total(weights, aboves(terms), count),
    total(weights, belows(terms), count),
    scale,
  )
  prove are_zero(cuts.top, scale), are_zero(cuts.bottom, scale)
  no_cuts_change_nothing(terms[i], cuts, weights[i].numerator, weight_scale, scale)
}

proof fn no_cuts_change_nothing(
  term: Term<Fraction>,
  cuts: Cuts<Fraction>,
  weight: Int,
  weight_scale: Int,
  scale: Int,
) {
  spec (was, now) = (term.curve, term.applied(cuts))

  require is_tame_term(term, scale), counts(term.weight, weight_scale, weight)
  require are_fractions(cuts.top, scale), are_fractions(cuts.bottom, scale)
  require are_zero(cuts.top, scale), are_zero(cuts.bottom, scale)

  claim identical(now.mean, was.mean),
    now.upper_rise.is_equal_to(was.upper_rise),
    now.lower_rise.is_equal_to(was.lower_rise)

  applied_in_units(term, cuts, weight, weight_scale, scale)
  prove slope_left(cuts.top, weight, top_of(was, scale), scale) == top_of(was, scale) * scale
  prove slope_left(cuts.bottom, weight, bottom_of(was, scale), scale)
    == bottom_of(was, scale) * scale
  is_same_rise(now.upper_rise, was.upper_rise, scale)
  is_same_rise(now.lower_rise, was.lower_rise, scale)  // Both rises follow from the two slopes.
}

proof fn is_same_rise(now: Fraction, was: Fraction, scale: Int) {
  require is_whole(was, scale), counts(now, 3 * (scale * scale), 3 * units(was, scale) * scale)
  claim now.is_equal_to(was)
}
