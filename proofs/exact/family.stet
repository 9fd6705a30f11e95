// Why, in exact arithmetic, a family's sum makes no new extremes.
import /method/arithmetic { Arithmetic }
import /method/easing { eased }
import /method/family { Member, scale_of, terms, total_magnitude }
import /method/fraction { Fraction, ratio }
import /method/profile { Parabola }
import /method/terms as laws {
  added, eased_in, is_family, own_in, runs_between, sum_in, total, values_in, weights_of,
}
import ./bounds { average_in_units, average_is_bounded, is_whole_parabola, offset }
import ./members as member_lemmas { term_is_tame }
import ./sums {
  aboves, belows, curves_of, eased_sum_is_tame, have_weights, lowers, means, tame_sum_is_left_alone,
  total_in_units, uppers, weighed,
}
import ./units {
  all_are_whole, compare_units, counts, is_counted, is_whole, parts_are_whole, scale_for, units,
}

proof fn total_magnitude_is_whole(weights: [Fraction]) {
  require every weight in weights { weight.denominator == 1 and weight.numerator != 0 }
  decreases weights.size
  claim total_magnitude(weights).denominator == 1,
    total_magnitude(weights).numerator >= weights.size

  if weights.size > 0 { total_magnitude_is_whole(weights[..weights.size - 1]) }
}

spec fn weight_scale(members: [Member<Fraction>]) -> Int {
  total_magnitude(weights_of(members)).numerator
}

// A layer's terms have the members' weights, parabolas and neighboring values.
proof fn terms_suit(thickness: [Fraction], members: [Member<Fraction>], layer: Int) {
  spec (all, weights, count) = (terms(thickness, members, layer), weights_of(members), members.size)

  require is_family(members, thickness.size), 0 <= layer < thickness.size

  claim have_weights(all, weights, weight_scale(members))
  claim every term in all { runs_between(term.curve, term.above, term.below) }
  claim identical(total(weights, aboves(all), count), sum_in(members, max(layer - 1, 0)))
  claim identical(
    total(weights, belows(all), count),
    sum_in(members, min(layer + 1, thickness.size - 1)),
  )

  total_magnitude_is_whole(weights)
  prove identical(scale_of(members), ratio(1, weight_scale(members)))
  prove every i in 0..count {
    runs_between(all[i].curve, all[i].above, all[i].below)
      and identical(all[i].above, members[i].values[max(layer - 1, 0)])
      and identical(all[i].below, members[i].values[min(layer + 1, thickness.size - 1)])
      and counts(all[i].weight, weight_scale(members), weights[i].numerator)
  } by {
    term_is_tame(thickness, members[i], scale_of(members), layer)
    is_counted(all[i].weight, weight_scale(members), weights[i].numerator)
  }

  prove identical(aboves(all), values_in(members, max(layer - 1, 0)))
}

pub proof fn sum_is_tame(thickness: [Fraction], members: [Member<Fraction>], layer: Int) {
  spec curves = eased_in(thickness, members, layer)
  spec sum = added(weights_of(members), curves, members.size)

  require is_family(members, thickness.size), 0 <= layer < thickness.size

  claim identical(sum.mean, sum_in(members, layer))
  claim runs_between(
    sum,
    sum_in(members, max(layer - 1, 0)),
    sum_in(members, min(layer + 1, thickness.size - 1)),
  )

  all = terms(thickness, members, layer)
  terms_suit(thickness, members, layer)
  eased_sum_is_tame(all, thickness.size, weights_of(members), weight_scale(members))
  prove every i in 0..members.size {
    identical(curves[i], eased(all, all[i], thickness.size))
      and identical(curves[i].mean, members[i].values[layer])
  } by {
    member_lemmas.parabola_is_tame(thickness, members, members[i], layer)
  }

  prove identical(curves, all.map(term => eased(all, term, thickness.size)))
}

pub proof fn is_left_alone(thickness: [Fraction], members: [Member<Fraction>], layer: Int, i: Int) {
  spec (was, now) = (own_in(thickness, members, layer)[i], eased_in(thickness, members, layer)[i])
  spec sum = added(weights_of(members), own_in(thickness, members, layer), members.size)

  require is_family(members, thickness.size), 0 <= layer < thickness.size, 0 <= i < members.size
  require runs_between(
    sum,
    sum_in(members, max(layer - 1, 0)),
    sum_in(members, min(layer + 1, thickness.size - 1)),
  )

  claim identical(now.mean, was.mean),
    now.upper_rise.is_equal_to(was.upper_rise),
    now.lower_rise.is_equal_to(was.lower_rise)

  all = terms(thickness, members, layer)
  terms_suit(thickness, members, layer)
  prove identical(curves_of(all), own_in(thickness, members, layer))
  tame_sum_is_left_alone(all, thickness.size, weights_of(members), weight_scale(members), i)
  prove identical(now, eased(all, all[i], thickness.size))
}

pub spec fn averages_of(curves: [Parabola<Fraction>], a: Int, b: Int, h: Int) -> [Fraction] {
  require h > 0

  curves.map(curve => curve.average(ratio(a, h), ratio(b, h)))
}

proof fn averages_add_up(
  weights: [Fraction],
  curves: [Parabola<Fraction>],
  count: Int,
  a: Int,
  b: Int,
  h: Int,
  scale: Int,
) {
  spec upper = weighed(weights, uppers(curves), count, scale)
  spec lower = weighed(weights, lowers(curves), count, scale)

  require weights.size == curves.size, 0 <= count <= curves.size, h > 0
  require every curve in curves { is_whole_parabola(curve, scale) }
  decreases count

  claim weighed(weights, averages_of(curves, a, b, h), count, scale * (h * h))
    == weighed(weights, means(curves), count, scale) * (h * h) + offset(upper, lower, a, b, h)

  if count > 0 {
    last = count - 1
    averages_add_up(weights, curves, last, a, b, h, scale)
    average_in_units(curves[last], a, b, h, scale)
    (weight, curve, fine) = (weights[last].numerator, curves[last], scale * (h * h))
    own = offset(units(curve.upper_rise, scale), units(curve.lower_rise, scale), a, b, h)
    prove weighed(weights, averages_of(curves, a, b, h), count, fine)
      == weighed(weights, averages_of(curves, a, b, h), last, fine)
        + weight * units(curve.mean, scale) * (h * h)
        + weight * own
  }
}

// The sum of the members' averages is the average of their sum.
proof fn average_of_sum(weights: [Fraction], curves: [Parabola<Fraction>], a: Int, b: Int, h: Int) {
  spec count = curves.size
  spec average = added(weights, curves, count).average(ratio(a, h), ratio(b, h))

  require weights.size == curves.size, h > 0, every weight in weights { weight.denominator == 1 }

  claim total(weights, averages_of(curves, a, b, h), count).is_equal_to(average)

  numbers = means(curves) + (uppers(curves) + lowers(curves))
  scale = scale_for(numbers)
  all_are_whole(numbers)
  parts_are_whole(means(curves), uppers(curves) + lowers(curves), scale)
  parts_are_whole(uppers(curves), lowers(curves), scale)
  prove every i in 0..count {
    is_whole(means(curves)[i], scale)
      and is_whole(uppers(curves)[i], scale)
      and is_whole(lowers(curves)[i], scale)
  }

  prove every i in 0..count { is_whole(averages_of(curves, a, b, h)[i], scale * (h * h)) } by {
    average_in_units(curves[i], a, b, h, scale)
  }

  total_in_units(weights, means(curves), count, scale)
  total_in_units(weights, uppers(curves), count, scale)
  total_in_units(weights, lowers(curves), count, scale)
  total_in_units(weights, averages_of(curves, a, b, h), count, scale * (h * h))
  averages_add_up(weights, curves, count, a, b, h, scale)
  average_in_units(added(weights, curves, count), a, b, h, scale)
  compare_units(total(weights, averages_of(curves, a, b, h), count), average, scale * (h * h))
}

proof fn equals_compare_alike(x: Fraction, y: Fraction, other: Fraction) {
  require x.is_equal_to(y)
  claim x.is_at_most(other) == y.is_at_most(other), other.is_at_most(x) == other.is_at_most(y)
}

pub proof fn sum_is_bounded(
  thickness: [Fraction],
  members: [Member<Fraction>],
  layer: Int,
  a: Int,
  b: Int,
  h: Int,
) {
  spec curves = eased_in(thickness, members, layer)
  spec average = total(weights_of(members), averages_of(curves, a, b, h), members.size)
  spec near = [
    sum_in(members, max(layer - 1, 0)),
    sum_in(members, layer),
    sum_in(members, min(layer + 1, thickness.size - 1)),
  ]

  require is_family(members, thickness.size), 0 <= layer < thickness.size, 0 <= a <= b <= h, h > 0

  claim any sum in near { sum.is_at_most(average) }
  claim any sum in near { average.is_at_most(sum) }

  curve = added(weights_of(members), curves, members.size)
  sum_is_tame(thickness, members, layer)
  average_is_bounded(curve, near[0], near[2], a, b, h)
  average_of_sum(weights_of(members), curves, a, b, h)
  equals_compare_alike(average, curve.average(ratio(a, h), ratio(b, h)), near[0])
}
