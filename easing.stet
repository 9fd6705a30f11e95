// Eases the parabolas of a family's members, just until their sum runs one way between its
// neighbors.
//
// A parabola is fixed by its mean and its slopes at its two edges, and it runs one way if those
// have one sign. Easing either slope toward 0 keeps the mean and shrinks both rises, so a member
// keeps its own rules. The sum's slopes are the sums of the members', so each edge can be mended by
// itself.
//
// A family may have just two members, so here a row's lanes are neighboring layers.
part proofs/easing

import ./family { Family, Member, scale_of }
import ./method/easing as method
import ./method/profile as method_profile
import ./profile { Parabola, limited }
import ./rows { Row, lanes, lesser, greater }

// One member's parabolas in a run of layers, and the means of each one's neighbors.
data Strip { above: Row, mean: Row, below: Row, upper_rise: Row, lower_rise: Row }

const zeros: Row = [0.0; lanes]

// Reads lane `k`, from layer `first` on. Spare lanes repeat the last layer.
inline fn Strip.new(parabolas: [Parabola], k: Size, first: Size) -> Strip {
  require k < lanes, first < parabolas.size
  claim every j in 0..lanes {
    layer = min(first + j, parabolas.size - 1)
    identical(result.above[j], parabolas[max(layer - 1, 0)].mean[k])
      and identical(result.curve(j), parabolas[layer].lane(k))
      and identical(result.below[j], parabolas[min(layer + 1, parabolas.size - 1)].mean[k])
  }

  last = parabolas.size - 1
  var above = zeros, mean = zeros, below = zeros, upper_rise = zeros, lower_rise = zeros
  for j in 0..lanes {
    layer = min(first + j, last)
    above[j] = parabolas[max(layer - 1, 0)].mean[k]
    mean[j] = parabolas[layer].mean[k]
    below[j] = parabolas[min(layer + 1, last)].mean[k]
    upper_rise[j] = parabolas[layer].upper_rise[k]
    lower_rise[j] = parabolas[layer].lower_rise[k]
  }

  Strip { above, mean, below, upper_rise, lower_rise }
}

// These are half of the slopes, in a layer of thickness 1. Three times the upper rise is twice the
// top one plus the bottom one, and the other way around for the lower rise.
inline fn Strip.top_slope(self, j: Size) -> F64 { 2.0 * @upper_rise[j] - @lower_rise[j] }
inline fn Strip.bottom_slope(self, j: Size) -> F64 { 2.0 * @lower_rise[j] - @upper_rise[j] }

// An amount for the members whose weighted slopes rise at one edge, and one for those whose fall.
data Sides { rising: Row = zeros, falling: Row = zeros }

inline fn Sides.add(edit self, j: Size, slope: F64) {
  @rising[j] += greater(slope, 0.0)
  @falling[j] += greater(-slope, 0.0)
}

inline fn Sides.net(self, j: Size) -> F64 { @rising[j] - @falling[j] }

// Returns the fraction of its slopes that each side has to give up, to bring their sum to `wanted`.
// Only the side that's in excess gives way, and its members do so in proportion to their slopes.
inline fn Sides.cuts(self, wanted: Row, noise: Row) -> Sides {
  claim every j in 0..lanes {
    identical(result.lane(j), @lane(j).cuts(wanted[j], noise[j]))
  }

  var rising = zeros, falling = zeros
  for j in 0..lanes {
    excess = @net(j) - wanted[j]

    // Just past the noise it gives up only a part, or a tiny member could tip it from none to all.
    given = lesser(excess.abs(), 2.0 * (excess.abs() - noise[j]))
    fraction = given / if excess > 0.0 { @rising[j] } else { @falling[j] }
    rising[j] = if excess > noise[j] { fraction } else { 0.0 }
    falling[j] = if -excess > noise[j] { fraction } else { 0.0 }
  }

  Sides { rising, falling }
}

inline fn Sides.of(self, j: Size, slope: F64) -> F64 {
  if slope > 0.0 { @rising[j] } else if slope < 0.0 { @falling[j] } else { 0.0 }
}

// What a family's members add up to, once they're weighted.
data Sum {
  top: Sides = Sides {},
  bottom: Sides = Sides {},
  // These add up the members' jumps. A jump between two sums would lose a small member's to
  // rounding.
  jump_above: Row = zeros,
  jump_below: Row = zeros,
  // The size of what's added up, here and in the two neighbors, which its rounding goes by.
  magnitude: Row = zeros,
}

inline fn Sum.add(edit self, weight: F64, strip: Strip) {
  claim every j in 0..lanes {
    identical(@lane(j), (old self).lane(j).with_term(strip.term(weight, j)))
  }

  for j in 0..lanes {
    (above, mean, below) = (strip.above[j], strip.mean[j], strip.below[j])
    @top.add(j, weight * strip.top_slope(j))
    @bottom.add(j, weight * strip.bottom_slope(j))
    @jump_above[j] += weight * (mean - above)
    @jump_below[j] += weight * (below - mean)
    @magnitude[j] += weight.abs() * greater(greater(above.abs(), below.abs()), mean.abs())
  }
}

// The fractions of their slopes that the members give up.
data Cuts { top: Sides, bottom: Sides }

inline fn Sum.cuts(self, members: Size, layers: Size) -> Cuts {
  claim every j in 0..lanes { identical(result.lane(j), @lane(j).cuts(members + layers)) }

  // The sum has the rounding of earlier calls as well as this one's. Letting this much pass uses
  // under a quarter of the bound on a sum, which grows with the layers too.
  rounding = 4.0 * F64(members + layers) * F64.epsilon()
  var top = zeros, bottom = zeros, noise = zeros
  for j in 0..lanes {
    invariant every done in 0..j {
      identical((top[done], bottom[done]), @lane(done).wanted())
        and identical(noise[done], rounding * @magnitude[done] + 1e-320)
    }

    // A slope is dropped unless it goes the way of both jumps. Then the two shrink together, until
    // neither rise passes its neighbor.
    (above, below) = (3.0 * @jump_above[j], 3.0 * @jump_below[j])
    at_top = going_with(going_with(@top.net(j), above), below)
    at_bottom = going_with(going_with(@bottom.net(j), above), below)
    kept =
      lesser(fitting(2.0 * at_top + at_bottom, above), fitting(2.0 * at_bottom + at_top, below))
    top[j] = kept * at_top
    bottom[j] = kept * at_bottom

    // This much of a slope is taken for rounding, which mustn't flatten a member that's as small.
    noise[j] = rounding * @magnitude[j] + 1e-320
  }

  Cuts { top: @top.cuts(top, noise), bottom: @bottom.cuts(bottom, noise) }
}

inline fn going_with(slope: F64, jump: F64) -> F64 {
  if jump > 0.0 { greater(slope, 0.0) } else { lesser(slope, 0.0) }
}

// Returns the fraction of `x` that's no larger than `limit`.
inline fn fitting(x: F64, limit: F64) -> F64 {
  if limit.abs() < x.abs() { limit.abs() / x.abs() } else { 1.0 }
}

inline fn Strip.eased(self, weight: F64, cuts: Cuts) -> Strip {
  claim every j in 0..lanes {
    identical(result.curve(j), @term(weight, j).applied(cuts.lane(j)))
  }

  var eased = self
  for j in 0..lanes {
    invariant identical(eased.mean, @mean) and every done in 0..j {
      identical(eased.curve(done), @term(weight, done).applied(cuts.lane(done)))
    }

    top = cuts.top.of(j, weight * @top_slope(j)) * @top_slope(j)
    bottom = cuts.bottom.of(j, weight * @bottom_slope(j)) * @bottom_slope(j)

    // The limits only undo rounding.
    upper = limited(@upper_rise[j] - (2.0 * top + bottom) * (1.0 / 3.0), @upper_rise[j])
    lower = limited(@lower_rise[j] - (2.0 * bottom + top) * (1.0 / 3.0), @lower_rise[j])
    eased.upper_rise[j] = limited(upper, 2.0 * lower)
    eased.lower_rise[j] = limited(lower, 2.0 * upper)
  }

  eased
}

inline fn Strip.store(self, edit parabolas: [Parabola], k: Size, first: Size) {
  require k < lanes, first < parabolas.size
  claim every layer, parabola in parabolas {
    was = (old parabolas)[layer]
    identical(parabola.mean, was.mean) and every lane in 0..lanes {
      identical(
        (parabola.upper_rise[lane], parabola.lower_rise[lane]),
        if lane == k and first <= layer < first + lanes {
          (@upper_rise[layer - first], @lower_rise[layer - first])
        } else {
          (was.upper_rise[lane], was.lower_rise[lane])
        },
      )
    }
  }

  for j in 0..min(lanes, parabolas.size - first) {
    parabolas[first + j].upper_rise[k] = @upper_rise[j]
    parabolas[first + j].lower_rise[k] = @lower_rise[j]
  }
}

// Eases each family that has several members. `profiles` has each batch's parabolas, of which the
// top `layers` are in use.
pub fn ease_all(families: [Family], edit profiles: [List<Parabola>], layers: Size) {
  proved require every family in families { have_room(family.members, profiles, layers) }
  proved require family.are_unique_in_call(families)
  claim have_same_shape(profiles, old profiles)
  claim are_eased(families, old profiles, profiles, layers)

  for done, each in families {
    // The families so far are eased, and the rest are as they were.
    invariant are_eased(families[..done], old profiles, profiles, layers)

    spec earlier = profiles
    if each.members.size > 1 { ease(each.members, edit profiles, layers) }
    proof one_more_family(families, done, old profiles, earlier, profiles, layers)
  }
}

simd fn ease(members: [Member], edit profiles: [List<Parabola>], layers: Size) {
  proved require have_room(members, profiles, layers), family.are_unique_in_family(members)
  claim have_same_shape(profiles, old profiles)
  claim is_eased(members, scale_of(members), old profiles, profiles, layers, layers)

  scale = family.scale(members)
  var first: Size = 0
  while first < layers {
    invariant is_eased(members, scale, old profiles, profiles, layers, first)

    cuts = summed(members, scale, profiles, layers, first).cuts(members.size, layers)
    proof terms_are_kept(members, scale, old profiles, profiles, layers, first)
    apply(cuts, members, scale, edit profiles, layers, first)
    first += lanes
  }
}

// Adds up the members in the run of layers from `first`.
inline fn summed(
  members: [Member],
  scale: F64,
  profiles: [List<Parabola>],
  layers: Size,
  first: Size,
) -> Sum {
  proved require have_room(members, profiles, layers), first < layers
  claim every layer in first..min(first + lanes, layers) {
    identical(
      result.lane(layer - first),
      method.summed(terms_of(members, scale, profiles, layers, layer)),
    )
  }

  var sum = Sum {}
  for done, member in members {
    invariant every layer in first..min(first + lanes, layers) {
      identical(
        sum.lane(layer - first),
        method.summed(terms_of(members, scale, profiles, layers, layer)[..done]),
      )
    }

    parabolas = profiles[member.quantity / lanes][..layers]
    sum.add(member.weight * scale, Strip(parabolas, member.quantity % lanes, first))
  }

  sum
}

inline fn apply(
  cuts: Cuts,
  members: [Member],
  scale: F64,
  edit profiles: [List<Parabola>],
  layers: Size,
  first: Size,
) {
  proved require have_room(members, profiles, layers),
    family.are_unique_in_family(members),
    first < layers
  claim have_same_shape(profiles, old profiles)
  claim is_applied(cuts, members, scale, old profiles, profiles, layers, first)

  for done, member in members {
    invariant is_applied(cuts, members[..done], scale, old profiles, profiles, layers, first)

    edit parabolas = profiles[member.quantity / lanes][..layers]
    eased = Strip(parabolas, member.quantity % lanes, first).eased(member.weight * scale, cuts)
    eased.store(edit parabolas, member.quantity % lanes, first)
  }
}
