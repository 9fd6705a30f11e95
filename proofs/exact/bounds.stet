// Why, in exact arithmetic, a parabola stays between its neighbors' means.
import /method/arithmetic { Arithmetic, least, most }
import /method/fraction { Fraction, ratio }
import /method/profile {
  Parabola, estimate, jump_into, limited, parabola, parabolas, rise_from_edge, rise_to_edge,
  rise_weights,
}
import /method/terms { is_tame, lies_toward, runs_between }
import ./units {
  add_units, all_are_whole, compare_units, counts, double_units, in_finer_units, is_counted,
  is_whole, multiply_units, scale_for, units, zero_in_units,
}

// The means, and the estimates that the rises come from, are all whole in this scale.
spec fn is_scale_for(thickness: [Fraction], means: [Fraction], scale: Int) -> Bool {
  thickness.size == means.size
    and scale > 0
    and (every mean in means { is_whole(mean, scale) })
    and every layer in 0..means.size - 1 { is_whole(estimate(thickness, means, layer), scale) }
}

pub spec fn is_between(x: Int, a: Int, b: Int) -> Bool { a <= x <= b or b <= x <= a }

pub proof fn limit_units(x: Fraction, limit: Fraction, scale: Int) {
  spec (m, n) = (units(x, scale), units(limit, scale))

  require is_whole(x, scale), is_whole(limit, scale)

  claim counts(limited(x, limit), scale, max(min(m, max(n, 0)), min(n, 0)))

  zero = Fraction.zero()
  compare_units(x, most(limit, zero), scale)
  compare_units(least(x, most(limit, zero)), least(limit, zero), scale)
}

// The edge under a layer has a value between the means on its two sides.
proof fn edge_is_between(thickness: [Fraction], means: [Fraction], layer: Int, scale: Int) {
  spec jump = units(means[layer + 1], scale) - units(means[layer], scale)
  spec rise = rise_to_edge(thickness, means, layer)

  require is_scale_for(thickness, means, scale), 0 <= layer < means.size - 1

  claim is_whole(rise, scale), is_between(units(rise, scale), 0, jump)
  claim counts(rise_from_edge(thickness, means, layer + 1), scale, jump - units(rise, scale))

  add_units(means[layer + 1], means[layer], scale)
  limit_units(estimate(thickness, means, layer), jump_into(means, layer + 1), scale)
  add_units(jump_into(means, layer + 1), rise, scale)
}

// The rises have one sign, and each is within twice the other.
pub spec fn runs_one_way(upper: Int, lower: Int) -> Bool {
  is_between(upper, 0, 2 * lower) and is_between(lower, 0, 2 * upper)
}

pub spec fn is_whole_parabola(curve: Parabola<Fraction>, scale: Int) -> Bool {
  is_whole(curve.mean, scale)
    and is_whole(curve.upper_rise, scale)
    and is_whole(curve.lower_rise, scale)
}

proof fn rises_are_limited(thickness: [Fraction], means: [Fraction], layer: Int, scale: Int) {
  spec curve = parabola(thickness, means, layer)
  spec mean = units(means[layer], scale)
  spec (upper, lower) = (units(curve.upper_rise, scale), units(curve.lower_rise, scale))

  require is_scale_for(thickness, means, scale), 0 <= layer < means.size

  claim is_whole_parabola(curve, scale),
    identical(curve.mean, means[layer]),
    runs_one_way(upper, lower)
  claim is_between(mean - upper, mean, units(means[max(layer - 1, 0)], scale))
  claim is_between(mean + lower, mean, units(means[min(layer + 1, means.size - 1)], scale))

  if layer < means.size - 1 {
    if layer > 0 { edge_is_between(thickness, means, layer - 1, scale) }
    edge_is_between(thickness, means, layer, scale)
    (from, to) = (rise_from_edge(thickness, means, layer), rise_to_edge(thickness, means, layer))
    multiply_units(Fraction.two(), 1, from, scale)
    multiply_units(Fraction.two(), 1, to, scale)
    limit_units(from, Fraction.two().times(to), scale)
    limit_units(to, Fraction.two().times(from), scale)
  }
}

pub proof fn runs_between_in_units(
  curve: Parabola<Fraction>,
  above: Fraction,
  below: Fraction,
  scale: Int,
) {
  spec mean = units(curve.mean, scale)
  spec (upper, lower) = (units(curve.upper_rise, scale), units(curve.lower_rise, scale))

  require is_whole_parabola(curve, scale), is_whole(above, scale), is_whole(below, scale)

  claim runs_between(curve, above, below)
    == (runs_one_way(upper, lower)
      and is_between(upper, 0, mean - units(above, scale))
      and is_between(lower, 0, units(below, scale) - mean))

  add_units(curve.mean, above, scale)
  add_units(below, curve.mean, scale)
  double_units(curve.upper_rise, scale)
  double_units(curve.lower_rise, scale)
  toward_in_units(curve.upper_rise, curve.mean.minus(above), scale)
  toward_in_units(curve.lower_rise, below.minus(curve.mean), scale)
  toward_in_units(curve.upper_rise, Fraction.two().times(curve.lower_rise), scale)
  toward_in_units(curve.lower_rise, Fraction.two().times(curve.upper_rise), scale)
}

proof fn toward_in_units(x: Fraction, limit: Fraction, scale: Int) {
  require is_whole(x, scale), is_whole(limit, scale)
  claim lies_toward(x, limit) == is_between(units(x, scale), 0, units(limit, scale))
}

pub proof fn parabolas_are_tame(thickness: [Fraction], means: [Fraction]) {
  require thickness.size == means.size
  claim is_tame(parabolas(thickness, means), means)

  numbers = means + range_list(0, means.size - 1).map(layer => estimate(thickness, means, layer))
  scale = scale_for(numbers)
  all_are_whole(numbers)
  prove every layer in 0..means.size - 1 {
    identical(numbers[means.size + layer], estimate(thickness, means, layer))
  }

  prove every layer in 0..means.size {
    identical(parabola(thickness, means, layer).mean, means[layer])
      and runs_between(
        parabola(thickness, means, layer),
        means[max(layer - 1, 0)],
        means[min(layer + 1, means.size - 1)],
      )
  } by {
    rises_are_limited(thickness, means, layer, scale)
    runs_between_in_units(
      parabola(thickness, means, layer),
      means[max(layer - 1, 0)],
      means[min(layer + 1, means.size - 1)],
      scale,
    )
  }
}

// How far a parabola's average between the depths a/h and b/h is above its mean, times h².
pub spec fn offset(upper: Int, lower: Int, a: Int, b: Int, h: Int) -> Int {
  opaque

  squares = a * a + a * b + b * b
  (2 * (a + b) * h - squares - h * h) * upper + (squares - (a + b) * h) * lower
}

proof fn weights_in_units(a: Int, b: Int, h: Int) {
  spec weights = rise_weights(ratio(a, h), ratio(b, h))

  require h > 0

  claim counts(weights.0, h * h, 2 * (a + b) * h - (a * a + a * b + b * b) - h * h)
  claim counts(weights.1, h * h, (a * a + a * b + b * b) - (a + b) * h)

  (top, bottom) = (ratio(a, h), ratio(b, h))
  sum = top.plus(bottom)
  squares = sum.times(sum).minus(top.times(bottom))
  is_counted(sum, h, a + b)
  is_counted(sum, h * h, (a + b) * h)
  is_counted(Fraction.two().times(sum), h * h, 2 * (a + b) * h)
  is_counted(top.times(bottom), h * h, a * b)
  is_counted(Fraction.one(), h * h, h * h)
  multiply_units(sum, h, sum, h)
  add_units(sum.times(sum), top.times(bottom), h * h)
  add_units(squares, sum, h * h)
  add_units(Fraction.two().times(sum), squares, h * h)
  add_units(Fraction.two().times(sum).minus(squares), Fraction.one(), h * h)
}

pub proof fn average_in_units(curve: Parabola<Fraction>, a: Int, b: Int, h: Int, scale: Int) {
  spec (upper, lower) = (units(curve.upper_rise, scale), units(curve.lower_rise, scale))
  spec count = units(curve.mean, scale) * (h * h) + offset(upper, lower, a, b, h)
  spec average = curve.average(ratio(a, h), ratio(b, h))

  require h > 0, is_whole_parabola(curve, scale)

  claim counts(average, scale * (h * h), count)

  (upper_weight, lower_weight) = rise_weights(ratio(a, h), ratio(b, h))
  weights_in_units(a, b, h)
  multiply_units(upper_weight, h * h, curve.upper_rise, scale)
  multiply_units(lower_weight, h * h, curve.lower_rise, scale)
  (from_upper, from_lower) =
    (upper_weight.times(curve.upper_rise), lower_weight.times(curve.lower_rise))
  add_units(from_upper, from_lower, scale * (h * h))
  in_finer_units(curve.mean, scale, h * h)
  add_units(curve.mean, from_upper.plus(from_lower), scale * (h * h))
  prove offset(upper, lower, a, b, h)
    == units(upper_weight, h * h) * upper + units(lower_weight, h * h) * lower
}

// A parabola that runs one way is a mix of two that are level at one edge or the other.
proof fn offset_is_within_rises(upper: Int, lower: Int, a: Int, b: Int, h: Int) {
  require runs_one_way(upper, lower), 0 <= a <= b <= h
  claim is_between(offset(upper, lower, a, b, h), -upper * (h * h), lower * (h * h))

  from_top = a * a + a * b + b * b
  from_bottom = (h - a) * (h - a) + (h - a) * (h - b) + (h - b) * (h - b)
  prove 0 <= from_top <= 3 * (h * h), 0 <= from_bottom <= 3 * (h * h)

  // These say how much of each is in the mix. Both have the sign of the rises.
  (p, q) = (2 * lower - upper, 2 * upper - lower)
  prove 3 * (offset(upper, lower, a, b, h) + upper * (h * h))
    == p * from_top + q * (3 * (h * h) - from_bottom)
}

// No part of a parabola is under the least of its own and its neighbors' means, or over the most.
pub proof fn average_is_bounded(
  curve: Parabola<Fraction>,
  above: Fraction,
  below: Fraction,
  a: Int,
  b: Int,
  h: Int,
) {
  spec average = curve.average(ratio(a, h), ratio(b, h))
  spec near = [above, curve.mean, below]

  require runs_between(curve, above, below), 0 <= a <= b <= h, h > 0

  claim any mean in near { mean.is_at_most(average) }
  claim any mean in near { average.is_at_most(mean) }

  numbers = [above, curve.mean, below, curve.upper_rise, curve.lower_rise]
  scale = scale_for(numbers)
  all_are_whole(numbers)
  runs_between_in_units(curve, above, below, scale)
  average_in_units(curve, a, b, h, scale)
  offset_is_within_rises(units(curve.upper_rise, scale), units(curve.lower_rise, scale), a, b, h)
  in_finer_units(near[0], scale, h * h)
  in_finer_units(near[1], scale, h * h)
  in_finer_units(near[2], scale, h * h)
  compare_units(near[0], average, scale * (h * h))
  compare_units(near[1], average, scale * (h * h))
  compare_units(near[2], average, scale * (h * h))
  (first, mean, last) = (units(near[0], scale), units(near[1], scale), units(near[2], scale))
  count = units(average, scale * (h * h))
  prove min(first, min(mean, last)) * (h * h) <= count <= max(first, max(mean, last)) * (h * h)
}
