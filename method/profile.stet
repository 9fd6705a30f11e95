// How the method fits a parabola in each layer. Every layer here has air.
import ./arithmetic { Arithmetic, least, most }

// It's `mean - upper_rise` at its layer's top, and `mean + lower_rise` at its bottom.
pub spec data Parabola<N: Arithmetic> { mean: N, upper_rise: N, lower_rise: N }

// Its average between two depths, where the layer's top is 0 and its bottom is 1.
pub spec fn Parabola.average(self, top: N, bottom: N) -> N {
  (upper, lower) = rise_weights(top, bottom)
  @mean.plus(upper.times(@upper_rise).plus(lower.times(@lower_rise)))
}

pub spec fn rise_weights<N: Arithmetic>(top: N, bottom: N) -> (N, N) {
  sum = top.plus(bottom)
  squares = sum.times(sum).minus(top.times(bottom))
  (N.two().times(sum).minus(squares).minus(N.one()), squares.minus(sum))
}

pub spec fn parabolas<N: Arithmetic>(thickness: [N], means: [N]) -> [Parabola<N>] {
  require thickness.size == means.size

  range_list(0, means.size).map(layer => parabola(thickness, means, layer))
}

// Each rise is limited to twice the other. Past the column's ends, there's taken to be no rise.
pub spec fn parabola<N: Arithmetic>(thickness: [N], means: [N], layer: Int) -> Parabola<N> {
  require thickness.size == means.size, 0 <= layer < means.size

  mean = means[layer]
  if layer == means.size - 1 {
    return Parabola { mean, upper_rise: N.zero(), lower_rise: N.zero() }
  }

  upper = rise_from_edge(thickness, means, layer)
  lower = rise_to_edge(thickness, means, layer)
  Parabola {
    mean,
    upper_rise: limited(upper, N.two().times(lower)),
    lower_rise: limited(lower, N.two().times(upper)),
  }
}

// The rise from the edge above a layer to its mean.
pub spec fn rise_from_edge<N: Arithmetic>(thickness: [N], means: [N], layer: Int) -> N {
  require thickness.size == means.size, 0 <= layer < means.size

  if layer == 0 { return N.zero() }
  jump_into(means, layer).minus(rise_to_edge(thickness, means, layer - 1))
}

// The rise from a layer's mean to the edge under it, which is limited to the next layer's mean.
pub spec fn rise_to_edge<N: Arithmetic>(thickness: [N], means: [N], layer: Int) -> N {
  require thickness.size == means.size, 0 <= layer < means.size - 1

  limited(estimate(thickness, means, layer), jump_into(means, layer + 1))
}

// That rise before it's limited. It only bears on accuracy.
pub spec fn estimate<N: Arithmetic>(thickness: [N], means: [N], layer: Int) -> N {
  opaque

  require thickness.size == means.size, 0 <= layer < means.size - 1

  (above, across, below) = edge_weights(thickness, layer)
  above.times(jump_into(means, layer))
    .plus(across.times(jump_into(means, layer + 1)))
    .plus(below.times(jump_into(means, layer + 2)))
}

// How much a layer's mean exceeds the one above it. There's no jump at the column's ends.
pub spec fn jump_into<N: Arithmetic>(means: [N], layer: Int) -> N {
  require means.size > 0, 0 <= layer <= means.size

  if layer == 0 { N.zero() } else { means[min(layer, means.size - 1)].minus(means[layer - 1]) }
}

// The weights of the jumps above, across and below the edge under `layer`.
pub spec fn edge_weights<N: Arithmetic>(thickness: [N], layer: Int) -> (N, N, N) {
  opaque

  require 0 <= layer < thickness.size - 1

  (has_above, has_below) = (layer > 0, layer + 2 < thickness.size)
  a = if has_above { thickness[layer - 1] } else { N.zero() }
  (b, c) = (thickness[layer], thickness[layer + 1])
  d = if has_below { thickness[layer + 2] } else { N.zero() }

  (ab, bc, cd) = (a.plus(b), b.plus(c), c.plus(d))
  upper_share = if not has_above {
    N.zero()
  } else if has_below {
    cd.over(ab.plus(cd))
  } else {
    N.one()
  }

  lower_share = if not has_below {
    N.zero()
  } else if has_above {
    ab.over(ab.plus(cd))
  } else {
    N.one()
  }

  upper_bend = upper_share.times(c.over(ab.plus(c)))
  lower_bend = lower_share.times(b.over(bc.plus(d)))
  (
    upper_bend.times(b.over(ab)),
    N.one().minus(upper_bend).times(b.over(bc)).plus(lower_bend.times(c.over(bc))),
    lower_bend.negated().times(c.over(cd)),
  )
}

// The number nearest to `x` between 0 and `limit`.
pub spec fn limited<N: Arithmetic>(x: N, limit: N) -> N {
  most(least(x, most(limit, N.zero())), least(limit, N.zero()))
}
