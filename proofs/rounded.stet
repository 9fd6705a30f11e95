// Why the limits on a parabola's rises hold in doubles too.
import /method/easing { Term, eased, less, summed }
import /method/profile { limited, rise_from_edge, rise_to_edge, estimate, jump_into }
import /method/rest { total_of }
import /method/terms { is_toward }

// Even a NaN is brought within the limit.
pub proof fn is_limited(x: F64, limit: F64) {
  require not limit.is_nan()
  claim is_toward(limited(x, limit), limit)
  claim if not x.is_nan() { is_toward(limited(x, limit), x) }
}

proof fn differences_keep_order(a: F64, b: F64, c: F64, d: F64) {
  require a.is_finite(), b.is_finite(), c.is_finite(), d.is_finite(), a <= c, d <= b
  claim a - b <= c - d

  prove a - b <= c - b
}

proof fn difference_is_finite(a: F64, b: F64) {
  require a.abs() <= 1e300, b.abs() <= 1e300
  claim (a - b).is_finite()

  differences_keep_order(a, b, 1e300, -1e300)
  differences_keep_order(-1e300, 1e300, a, b)
}

proof fn rest_is_toward(rise: F64, jump: F64) {
  require jump.is_finite(), is_toward(rise, jump)
  claim is_toward(jump - rise, jump)
}

// The edge under a layer has a value between the means on its two sides.
pub proof fn edge_is_between(thickness: [F64], means: [F64], layer: Int) {
  spec jump = means[layer + 1] - means[layer]

  require thickness.size == means.size, 0 <= layer < means.size - 1
  require every mean in means { mean.abs() <= 1e300 }

  claim is_toward(rise_to_edge(thickness, means, layer), jump)
  claim is_toward(rise_from_edge(thickness, means, layer + 1), jump)

  difference_is_finite(means[layer + 1], means[layer])
  prove identical(jump_into(means, layer + 1), jump)
  rest_is_toward(rise_to_edge(thickness, means, layer), jump)
}

pub proof fn limits_agree(upper: F64, lower: F64) {
  spec (new_upper, new_lower) = (limited(upper, 2.0 * lower), limited(lower, 2.0 * upper))

  require not upper.is_nan(), not lower.is_nan()

  claim is_toward(new_upper, upper), is_toward(new_lower, lower)
  claim is_toward(new_upper, 2.0 * new_lower), is_toward(new_lower, 2.0 * new_upper)

  prove is_toward(upper, 2.0 * upper), is_toward(lower, 2.0 * lower)
  prove is_toward(2.0 * upper, 2.0 * (2.0 * upper)), is_toward(2.0 * lower, 2.0 * (2.0 * lower))
  is_limited(upper, 2.0 * lower)
  is_limited(lower, 2.0 * upper)
}

pub proof fn easing_only_shrinks(terms: [Term<F64>], term: Term<F64>, layers: Int) {
  spec (was, now) = (term.curve, eased(terms, term, layers))

  require not was.upper_rise.is_nan(), not was.lower_rise.is_nan()

  claim is_toward(now.upper_rise, was.upper_rise), is_toward(now.lower_rise, was.lower_rise)
  claim is_toward(now.upper_rise, 2.0 * now.lower_rise),
    is_toward(now.lower_rise, 2.0 * now.upper_rise)

  cuts = summed(terms).cuts(terms.size + layers)
  (top, bottom) = term.given_up(cuts)
  (upper, lower) = (less(was.upper_rise, top, bottom), less(was.lower_rise, bottom, top))
  limits_agree(limited(upper, was.upper_rise), limited(lower, was.lower_rise))
}

pub proof fn total_is_not_negative(thickness: [F64]) {
  require every part in thickness { part >= 0.0 }
  claim total_of(thickness) >= 0.0

  if thickness.size > 0 { total_is_not_negative(thickness[..thickness.size - 1]) }
}
