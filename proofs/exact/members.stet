// Why, in exact arithmetic, a family's member keeps its own rules, whatever it's asked to give up.
import /method/arithmetic { Arithmetic }
import /method/easing { Cuts, Term, eased, less, summed }
import /method/family { Member, eased_parabola, eased_profile, scale_of, terms }
import /method/fraction { Fraction }
import /method/profile { Parabola, limited, parabola, parabolas }
import /method/terms as laws { is_tame, runs_between }
import ./bounds { limit_units, parabolas_are_tame, runs_between_in_units }
import ./units { all_are_whole, double_units, is_whole, scale_for }

// Limiting each rise to what it was, and then to twice the other, keeps a parabola tame.
proof fn limits_keep_it_tame(term: Term<Fraction>, upper: Fraction, lower: Fraction) {
  spec curve = term.curve
  spec (u, l) = (limited(upper, curve.upper_rise), limited(lower, curve.lower_rise))
  spec (upper_rise, lower_rise) =
    (limited(u, Fraction.two().times(l)), limited(l, Fraction.two().times(u)))
  spec kept = Parabola { mean: curve.mean, upper_rise, lower_rise }

  require runs_between(curve, term.above, term.below)

  claim runs_between(kept, term.above, term.below)

  numbers = [term.above, curve.mean, term.below, curve.upper_rise, curve.lower_rise, upper, lower]
  scale = scale_for(numbers)
  all_are_whole(numbers)
  runs_between_in_units(curve, term.above, term.below, scale)
  limit_units(upper, curve.upper_rise, scale)
  limit_units(lower, curve.lower_rise, scale)
  double_units(u, scale)
  double_units(l, scale)
  limit_units(u, Fraction.two().times(l), scale)
  limit_units(l, Fraction.two().times(u), scale)
  runs_between_in_units(kept, term.above, term.below, scale)
}

proof fn applied_is_tame(term: Term<Fraction>, cuts: Cuts<Fraction>) {
  require runs_between(term.curve, term.above, term.below)
  claim identical(term.applied(cuts).mean, term.curve.mean)
  claim runs_between(term.applied(cuts), term.above, term.below)

  (top, bottom) = term.given_up(cuts)
  limits_keep_it_tame(
    term,
    less(term.curve.upper_rise, top, bottom),
    less(term.curve.lower_rise, bottom, top),
  )
}

pub proof fn term_is_tame(
  thickness: [Fraction],
  member: Member<Fraction>,
  scale: Fraction,
  layer: Int,
) {
  spec term = member.term(scale, thickness, layer)

  require thickness.size == member.values.size, 0 <= layer < thickness.size

  claim identical(term.above, member.values[max(layer - 1, 0)])
  claim identical(term.curve.mean, member.values[layer])
  claim identical(term.below, member.values[min(layer + 1, thickness.size - 1)])
  claim runs_between(term.curve, term.above, term.below)

  parabolas_are_tame(thickness, member.values)
}

pub proof fn parabola_is_tame(
  thickness: [Fraction],
  members: [Member<Fraction>],
  member: Member<Fraction>,
  layer: Int,
) {
  spec (curve, means) = (eased_parabola(thickness, members, member, layer), member.values)

  require thickness.size == means.size, 0 <= layer < means.size

  claim identical(curve.mean, means[layer])
  claim runs_between(curve, means[max(layer - 1, 0)], means[min(layer + 1, means.size - 1)])

  (term, all) = (member.term(scale_of(members), thickness, layer), terms(thickness, members, layer))
  term_is_tame(thickness, member, scale_of(members), layer)
  applied_is_tame(term, summed(all).cuts(all.size + thickness.size))
}

pub proof fn eased_is_tame(
  thickness: [Fraction],
  members: [Member<Fraction>],
  member: Member<Fraction>,
) {
  spec profile = eased_profile(thickness, members, member)
  spec means = member.values[..]

  require thickness.size == means.size

  claim is_tame(profile, means)

  prove every layer in 0..means.size {
    identical(profile[layer].mean, means[layer])
      and runs_between(
        profile[layer],
        means[max(layer - 1, 0)],
        means[min(layer + 1, means.size - 1)],
      )
  } by {
    parabola_is_tame(thickness, members, member, layer)
  }
}
