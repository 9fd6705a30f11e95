// The method, for one family in one column.
import ./arithmetic { Arithmetic }
import ./column { gathered, picked, with_air, within }
import ./easing { Term, eased }
import ./pieces { cut }
import ./profile { Parabola, parabola }

// It has a value for each old layer.
pub spec data Member<N: Arithmetic> { weight: N, values: List<N> }

// The value that one of the members gets in a new layer.
pub spec fn member_value<N: Arithmetic>(
  before: [N],
  after: [N],
  members: [Member<N>],
  member: Member<N>,
  layer: Int,
) -> N {
  opaque

  sources = with_air(before, before.size)
  if sources.size == 0 or after.size == 0 { return N.zero() }
  (thickness, own) = (picked(before, sources), member.in_layers(sources))
  profile = eased_profile(thickness, members.map(each => each.in_layers(sources)), own)
  within(own.values, gathered(cut(thickness, after), profile, layer))
}

// Its values in all the new layers.
pub spec fn Member.remapped(self, before: [N], after: [N], members: [Member<N>]) -> [N] {
  range_list(0, after.size).map(layer => member_value(before, after, members, self, layer))
}

pub spec fn Member.in_layers(self, layers: [Int]) -> Member<N> {
  Member { weight: @weight, values: picked(@values, layers) }
}

// A member's parabolas. From here on, every layer has air.
pub spec fn eased_profile<N: Arithmetic>(
  thickness: [N],
  members: [Member<N>],
  member: Member<N>,
) -> [Parabola<N>] {
  opaque

  claim result.size == thickness.size
  claim every layer, curve in result {
    identical(curve, eased_parabola(thickness, members, member, layer))
  }

  range_list(0, thickness.size).map(layer => eased_parabola(thickness, members, member, layer))
}

pub spec fn eased_parabola<N: Arithmetic>(
  thickness: [N],
  members: [Member<N>],
  member: Member<N>,
  layer: Int,
) -> Parabola<N> {
  opaque

  term = member.term(scale_of(members), thickness, layer)
  eased(terms(thickness, members, layer), term, thickness.size)
}

pub spec fn terms<N: Arithmetic>(thickness: [N], members: [Member<N>], layer: Int) -> [Term<N>] {
  members.map(member => member.term(scale_of(members), thickness, layer))
}

// Its part in one layer. Past the column's ends, the mean is taken to stay the same.
pub spec fn Member.term(self, scale: N, thickness: [N], layer: Int) -> Term<N> {
  opaque

  if not (0 <= layer < thickness.size and @values.size == thickness.size) {
    zero = N.zero()
    flat = Parabola { mean: zero, upper_rise: zero, lower_rise: zero }
    return Term { weight: zero, above: zero, curve: flat, below: zero }
  }

  Term {
    weight: @weight.times(scale),
    above: @values[max(layer - 1, 0)],
    curve: parabola(thickness, @values, layer),
    below: @values[min(layer + 1, @values.size - 1)],
  }
}

// It makes the weights' magnitudes add up to 1.
pub spec fn scale_of<N: Arithmetic>(members: [Member<N>]) -> N {
  N.one().over(total_magnitude(members.map(member => member.weight)))
}

pub spec fn total_magnitude<N: Arithmetic>(weights: [N]) -> N {
  last = weights.last() else return N.zero()
  total_magnitude(weights[..weights.size - 1]).plus(last.magnitude())
}
