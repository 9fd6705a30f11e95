// The terms in which proved.stet states the method's laws.
import ./arithmetic { Arithmetic }
import ./family { Member, eased_parabola }
import ./fraction { Fraction }
import ./pieces { Piece }
import ./profile { Parabola, parabola }

// The thicknesses are whole numbers, as any doubles are in a small enough unit. The two totals are
// the same, and not zero.
pub spec fn are_layerings(before: [Fraction], after: [Fraction]) -> Bool {
  are_whole(before) and are_whole(after) and air_in(before) == air_in(after) and air_in(before) > 0
}

pub spec fn are_whole(thickness: [Fraction]) -> Bool {
  every part in thickness { part.denominator == 1 and part.numerator >= 0 }
}

pub spec fn air_in(thickness: [Fraction]) -> Int { thickness.sum(part => part.numerator) }

// And every old layer has air, as it does once the method has left out those with none.
pub spec fn can_be_cut(before: [Fraction], after: [Fraction]) -> Bool {
  before.size > 0
    and after.size > 0
    and are_layerings(before, after)
    and every part in before { part.numerator > 0 }
}

// A piece lies inside its old layer, and has as much air there as in its new layer. If that has no
// air, the piece is a point, and is all of it.
pub spec fn is_true_piece(piece: Piece<Fraction>, before: [Fraction], after: [Fraction]) -> Bool {
  if not (0 <= piece.source < before.size and 0 <= piece.target < after.size) { return false }

  (thickness, wanted) = (before[piece.source].numerator, after[piece.target].numerator)
  (top, bottom, share) = (piece.top.numerator, piece.bottom.numerator, piece.share.numerator)
  piece.top.denominator == thickness
    and piece.bottom.denominator == thickness
    and piece.share.denominator == max(wanted, 1)
    and 0 <= top <= bottom <= thickness
    and if wanted > 0 { share == bottom - top } else { share == 1 and bottom == top }
}

// The sum of the numerators of a new layer's shares.
pub spec fn shares_of(pieces: [Piece<Fraction>], target: Int) -> Int {
  pieces.sum(piece => if piece.target == target { piece.share.numerator } else { 0 })
}

// The sum of thickness × value over the top `count` layers. It serves for weight × value too.
pub spec fn total(thickness: [Fraction], values: [Fraction], count: Int) -> Fraction {
  require count <= thickness.size, count <= values.size

  if count <= 0 { return Fraction.zero() }
  total(thickness, values, count - 1).plus(thickness[count - 1].times(values[count - 1]))
}

// The two have a value for each layer, and the same bits in each that has air.
pub spec fn agree_in_air(thickness: [F64], one: [F64], other: [F64]) -> Bool {
  one.size == other.size == thickness.size and every layer, part in thickness {
    if part > 0.0 { identical(one[layer], other[layer]) }
  }
}

// So do the members of two families, which have the same weights.
pub spec fn members_agree_in_air(
  thickness: [F64],
  one: [Member<F64>],
  other: [Member<F64>],
) -> Bool {
  one.size == other.size and every i, member in one {
    identical(member.weight, other[i].weight)
      and agree_in_air(thickness, member.values, other[i].values)
  }
}

// It's between 0 and `limit`, which may be negative. So it isn't a NaN.
pub spec fn is_toward(x: F64, limit: F64) -> Bool { 0.0 <= x <= limit or limit <= x <= 0.0 }

// It's between 0 and `limit`, which may be negative.
pub spec fn lies_toward(x: Fraction, limit: Fraction) -> Bool {
  zero = Fraction.zero()
  (zero.is_at_most(x) and x.is_at_most(limit)) or (limit.is_at_most(x) and x.is_at_most(zero))
}

// Neither rise passes the neighbor's mean, and neither is over twice the other, which would turn
// the parabola back.
pub spec fn runs_between(curve: Parabola<Fraction>, above: Fraction, below: Fraction) -> Bool {
  opaque

  (upper, lower) = (curve.upper_rise, curve.lower_rise)
  lies_toward(upper, curve.mean.minus(above))
    and lies_toward(lower, below.minus(curve.mean))
    and lies_toward(upper, Fraction.two().times(lower))
    and lies_toward(lower, Fraction.two().times(upper))
}

// Each parabola has its layer's mean, and runs one way between its neighbors'.
pub spec fn is_tame(profile: [Parabola<Fraction>], means: [Fraction]) -> Bool {
  profile.size == means.size and every layer, curve in profile {
    identical(curve.mean, means[layer])
      and runs_between(curve, means[max(layer - 1, 0)], means[min(layer + 1, means.size - 1)])
  }
}

// It has members, whose weights are whole numbers, as any doubles are in a small enough unit.
pub spec fn is_family(members: [Member<Fraction>], layers: Int) -> Bool {
  members.size > 0 and every member in members {
    member.weight.denominator == 1 and member.weight.numerator != 0 and member.values.size == layers
  }
}

pub spec fn weights_of(members: [Member<Fraction>]) -> [Fraction] {
  members.map(member => member.weight)
}

pub spec fn values_in(members: [Member<Fraction>], layer: Int) -> [Fraction] {
  members.map(member => member.values.get(layer) else Fraction.zero())
}

// A family's sum in one layer.
pub spec fn sum_in(members: [Member<Fraction>], layer: Int) -> Fraction {
  total(weights_of(members), values_in(members, layer), members.size)
}

// The parabolas that the members would get by themselves in one layer, and those that they do get.
pub spec fn own_in(
  thickness: [Fraction],
  members: [Member<Fraction>],
  layer: Int,
) -> [Parabola<Fraction>] {
  require is_family(members, thickness.size), 0 <= layer < thickness.size

  members.map(member => parabola(thickness, member.values, layer))
}

pub spec fn eased_in(
  thickness: [Fraction],
  members: [Member<Fraction>],
  layer: Int,
) -> [Parabola<Fraction>] {
  opaque

  claim result.size == members.size
  claim every i, curve in result {
    identical(curve, eased_parabola(thickness, members, members[i], layer))
  }

  members.map(member => eased_parabola(thickness, members, member, layer))
}

// The sum of weight × parabola over the first `count` members.
pub spec fn added(
  weights: [Fraction],
  curves: [Parabola<Fraction>],
  count: Int,
) -> Parabola<Fraction> {
  require count <= weights.size, count <= curves.size

  Parabola {
    mean: total(weights, curves.map(curve => curve.mean), count),
    upper_rise: total(weights, curves.map(curve => curve.upper_rise), count),
    lower_rise: total(weights, curves.map(curve => curve.lower_rise), count),
  }
}
