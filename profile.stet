// Builds a limited parabola in each layer, by the piecewise parabolic method of Colella and
// Woodward (1984).
part proofs/profile

import ./method/profile as method
import ./rows { Row, lane, lanes, lesser, greater }

// Each quantity's parabola in one layer. It's `mean - upper_rise` at the layer's top, and
// `mean + lower_rise` at its bottom.
pub data Parabola { mean: Row, upper_rise: Row, lower_rise: Row }

pub fn Parabola.zero() -> Parabola {
  Parabola { mean: [0.0; lanes], upper_rise: [0.0; lanes], lower_rise: [0.0; lanes] }
}

// One quantity's parabola, in the method's terms.
pub spec fn Parabola.lane(self, k: Int) -> method.Parabola<F64> {
  require 0 <= k < lanes

  method.Parabola { mean: @mean[k], upper_rise: @upper_rise[k], lower_rise: @lower_rise[k] }
}

// In its first `count` lanes, it's the method's parabola for this layer.
pub spec fn Parabola.is_fitted(
  self,
  thickness: [F64],
  means: [Row],
  layer: Int,
  count: Int,
) -> Bool {
  require thickness.size == means.size, 0 <= layer < means.size, count <= lanes

  every k in 0..count {
    identical(@lane(k), method.parabola(thickness, lane(means, k), layer))
  }
}

// How much a layer's lower rise takes from the jump in means across its bottom edge, and from the
// jumps across the edges above and below that one.
pub data EdgeWeights { above: F64, across: F64, below: F64 }

// These are the method's weights for the edges between layers of this thickness.
pub spec fn are_weights_for(edges: [EdgeWeights], thickness: [F64]) -> Bool {
  edges.size < thickness.size and every layer, edge in edges {
    identical((edge.above, edge.across, edge.below), method.edge_weights(thickness, layer))
  }
}

// Returns the weights for the edge under `layer`, whose value is then that of the cubic that has
// the means of the four nearest layers. Beside a column's end, it's the parabola that has three.
// Every thickness has to be positive.
pub inline fn edge_weights(thickness: [F64], layer: Size) -> EdgeWeights {
  require layer + 1 < thickness.size
  claim identical(
    (result.above, result.across, result.below),
    method.edge_weights(thickness, layer),
  )

  has_above = layer > 0
  has_below = layer + 2 < thickness.size
  a = if has_above { thickness[layer - 1] } else { 0.0 }
  b = thickness[layer]
  c = thickness[layer + 1]
  d = if has_below { thickness[layer + 2] } else { 0.0 }

  // Each factor is a fraction of at most 1, so nothing overflows however uneven the layers are.
  span = (a + b) + (c + d)
  upper_share = if not has_above { 0.0 } else if has_below { (c + d) / span } else { 1.0 }
  lower_share = if not has_below { 0.0 } else if has_above { (a + b) / span } else { 1.0 }
  upper_bend = upper_share * (c / (a + b + c))
  lower_bend = lower_share * (b / (b + c + d))
  EdgeWeights {
    above: upper_bend * (b / (a + b)),
    across: (1.0 - upper_bend) * (b / (b + c)) + lower_bend * (c / (b + c)),
    below: -lower_bend * (c / (c + d)),
  }
}

// Returns the number nearest to `x` that lies between 0 and `limit`, which may be negative.
pub inline fn limited(x: F64, limit: F64) -> F64 {
  greater(lesser(x, greater(limit, 0.0)), lesser(limit, 0.0))
}

// Sets each layer's parabolas from the layers' means. Each runs one way, and stays between its
// neighbors' means. So it's flat in a peak or a trough, and in the top and bottom layers.
pub simd fn fit(
  means: [Row],
  edges: [EdgeWeights],
  edit parabolas: [Parabola],
  thickness: ProofOnly<List<F64>>,
) {
  require edges.size + 1 == means.size, parabolas.size == means.size
  proved require thickness.size == means.size, are_weights_for(edges, thickness)
  claim every layer, parabola in parabolas { parabola.is_fitted(thickness, means, layer, lanes) }

  last = edges.size
  var upper_rise = [0.0; lanes], jump_above = [0.0; lanes]
  for layer, weights in edges {
    invariant every k in 0..lanes {
      is_carried(upper_rise[k], jump_above[k], thickness, lane(means, k), layer)
    }

    invariant every done in 0..layer { parabolas[done].is_fitted(thickness, means, done, lanes) }

    mean = means[layer]
    next = means[layer + 1]
    after_next = means[min(layer + 2, last)]
    var parabola = Parabola { ..Parabola.zero(), mean }
    for k in 0..lanes {
      invariant identical(parabola.mean, mean) and parabola.is_fitted(thickness, means, layer, k)
      invariant every j in 0..lanes {
        is_carried(
          upper_rise[j],
          jump_above[j],
          thickness,
          lane(means, j),
          if j < k { layer + 1 } else { layer },
        )
      }

      jump = next[k] - mean[k]
      jump_below = after_next[k] - next[k]
      estimate = weights.above * jump_above[k] + weights.across * jump + weights.below * jump_below
      lower_rise = limited(estimate, jump)
      prove identical(estimate, method.estimate(thickness, lane(means, k), layer))
      prove identical(lower_rise, method.rise_to_edge(thickness, lane(means, k), layer))

      // A parabola turns back inside its layer unless each rise is within twice the other.
      parabola.upper_rise[k] = limited(upper_rise[k], 2.0 * lower_rise)
      parabola.lower_rise[k] = limited(lower_rise, 2.0 * upper_rise[k])
      upper_rise[k] = jump - lower_rise
      jump_above[k] = jump
    }

    parabolas[layer] = parabola
  }

  parabolas[last] = Parabola { ..Parabola.zero(), mean: means[last] }
}

// How much of each rise is in a parabola's average over part of its layer.
pub data RiseWeights { upper: F64, lower: F64 }

// Returns the weights for the part between two depths, where the layer's top is 0 and its bottom
// is 1. They're exactly 0 for the whole layer, and give the value at a point if the depths are
// equal.
pub inline fn rise_weights(top: F64, bottom: F64) -> RiseWeights {
  sum = top + bottom
  squares = sum * sum - top * bottom
  RiseWeights { upper: 2.0 * sum - squares - 1.0, lower: squares - sum }
}
