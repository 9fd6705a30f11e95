// How the method eases the parabolas of a family's members in one layer, for the sake of their sum.
import ./arithmetic { Arithmetic, least, most }
import ./profile { Parabola, limited }

// One member's weight, its parabola, and its means in the layers above and below.
pub spec data Term<N: Arithmetic> { weight: N, above: N, curve: Parabola<N>, below: N }

// The parabola that one of the terms ends up with, in a column of this many layers.
pub spec fn eased<N: Arithmetic>(terms: [Term<N>], term: Term<N>, layers: Int) -> Parabola<N> {
  opaque

  term.applied(summed(terms).cuts(terms.size + layers))
}

pub spec fn three<N: Arithmetic>() -> N { N.two().plus(N.one()) }

// These are half of a parabola's slopes at its edges.
pub spec fn top_slope<N: Arithmetic>(curve: Parabola<N>) -> N {
  N.two().times(curve.upper_rise).minus(curve.lower_rise)
}

pub spec fn bottom_slope<N: Arithmetic>(curve: Parabola<N>) -> N {
  N.two().times(curve.lower_rise).minus(curve.upper_rise)
}

// Three times the rise at one edge, from the slope there and the slope at the other.
pub spec fn tripled_rise<N: Arithmetic>(near: N, far: N) -> N { N.two().times(near).plus(far) }

// An amount for the terms whose weighted slopes rise at one edge, and one for those whose fall.
pub spec data Sides<N: Arithmetic> { rising: N, falling: N }

pub spec fn Sides.with_slope(self, slope: N) -> Sides<N> {
  Sides {
    rising: @rising.plus(most(slope, N.zero())),
    falling: @falling.plus(most(slope.negated(), N.zero())),
  }
}

pub spec fn Sides.net(self) -> N { @rising.minus(@falling) }

// The fraction of its slopes that each side gives up, to bring their sum to `wanted`. It gives up
// nothing for an excess that's within the noise, and all of one that's twice that.
pub spec fn Sides.cuts(self, wanted: N, noise: N) -> Sides<N> {
  excess = @net().minus(wanted)
  given = least(excess.magnitude(), N.two().times(excess.magnitude().minus(noise)))
  fraction = given.over(if N.zero().is_below(excess) { @rising } else { @falling })
  Sides {
    rising: if noise.is_below(excess) { fraction } else { N.zero() },
    falling: if noise.is_below(excess.negated()) { fraction } else { N.zero() },
  }
}

pub spec fn Sides.of(self, slope: N) -> N {
  if N.zero().is_below(slope) {
    @rising
  } else if slope.is_below(N.zero()) {
    @falling
  } else {
    N.zero()
  }
}

pub spec data Sum<N: Arithmetic> {
  top: Sides<N>,
  bottom: Sides<N>,
  jump_above: N,
  jump_below: N,
  magnitude: N,
}

pub spec fn summed<N: Arithmetic>(terms: [Term<N>]) -> Sum<N> {
  zero = N.zero()
  neither = Sides { rising: zero, falling: zero }
  last = terms.last() else return Sum {
    top: neither,
    bottom: neither,
    jump_above: zero,
    jump_below: zero,
    magnitude: zero,
  }

  summed(terms[..terms.size - 1]).with_term(last)
}

pub spec fn Sum.with_term(self, term: Term<N>) -> Sum<N> {
  opaque

  (weight, mean) = (term.weight, term.curve.mean)
  largest = most(most(term.above.magnitude(), term.below.magnitude()), mean.magnitude())
  Sum {
    top: @top.with_slope(weight.times(top_slope(term.curve))),
    bottom: @bottom.with_slope(weight.times(bottom_slope(term.curve))),
    jump_above: @jump_above.plus(weight.times(mean.minus(term.above))),
    jump_below: @jump_below.plus(weight.times(term.below.minus(mean))),
    magnitude: @magnitude.plus(weight.magnitude().times(largest)),
  }
}

// The slopes that the sum may keep, at its top and its bottom. Each is dropped unless it goes the
// way of both jumps. Then the two shrink together, until neither rise passes its neighbor.
pub spec fn Sum.wanted(self) -> (N, N) {
  opaque

  (above, below) = (three<N>().times(@jump_above), three<N>().times(@jump_below))
  top = going_with(going_with(@top.net(), above), below)
  bottom = going_with(going_with(@bottom.net(), above), below)
  kept = least(fitting(tripled_rise(top, bottom), above), fitting(tripled_rise(bottom, top), below))
  (kept.times(top), kept.times(bottom))
}

pub spec fn going_with<N: Arithmetic>(slope: N, jump: N) -> N {
  if N.zero().is_below(jump) { most(slope, N.zero()) } else { least(slope, N.zero()) }
}

// The fraction of `x` that's no larger than `limit`.
pub spec fn fitting<N: Arithmetic>(x: N, limit: N) -> N {
  if limit.magnitude().is_below(x.magnitude()) {
    limit.magnitude().over(x.magnitude())
  } else {
    N.one()
  }
}

pub spec data Cuts<N: Arithmetic> { top: Sides<N>, bottom: Sides<N> }

pub spec fn Sum.cuts(self, count: Int) -> Cuts<N> {
  opaque

  (top, bottom) = @wanted()
  noise = @magnitude.noise(count)
  Cuts { top: @top.cuts(top, noise), bottom: @bottom.cuts(bottom, noise) }
}

// What it takes from its slopes, at the top and the bottom.
pub spec fn Term.given_up(self, cuts: Cuts<N>) -> (N, N) {
  (top, bottom) = (top_slope(@curve), bottom_slope(@curve))
  (cuts.top.of(@weight.times(top)).times(top), cuts.bottom.of(@weight.times(bottom)).times(bottom))
}

pub spec fn Term.applied(self, cuts: Cuts<N>) -> Parabola<N> {
  opaque

  (top, bottom) = @given_up(cuts)
  upper = limited(less(@curve.upper_rise, top, bottom), @curve.upper_rise)
  lower = limited(less(@curve.lower_rise, bottom, top), @curve.lower_rise)
  Parabola {
    mean: @curve.mean,
    upper_rise: limited(upper, N.two().times(lower)),
    lower_rise: limited(lower, N.two().times(upper)),
  }
}

// A rise, once this much has been taken from the slope at its own edge and at the other.
pub spec fn less<N: Arithmetic>(rise: N, near: N, far: N) -> N {
  rise.minus(tripled_rise(near, far).times(N.one().over(three<N>())))
}
