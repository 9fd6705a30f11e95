// The terms that tie a batch's lanes to the method.
part of batch

pub spec fn profile_in(parabolas: [Parabola], k: Int) -> [method_profile.Parabola<F64>] {
  require 0 <= k < lanes

  parabolas.map(parabola => parabola.lane(k))
}

// Each new layer has what these pieces bring to it.
spec fn is_gathered(results: [Row], pieces: [Piece], parabolas: [Parabola]) -> Bool {
  every layer, row in results {
    every k in 0..lanes {
      identical(row[k], method.gathered(described(pieces), profile_in(parabolas, k), layer))
    }
  }
}

// Each lane of `end` has the averages of that lane's parabolas, in the range that it has in
// `start`.
pub spec fn is_averaged(
  geometry: Geometry,
  parabolas: [Parabola],
  start: [Row],
  end: [Row],
) -> Bool {
  geometry.is_weighed() and geometry.after.size <= end.size and every k in 0..lanes {
    means = method.picked(lane(start, k), geometry.sources)
    every layer in 0..geometry.after.size {
      identical(
        end[layer][k],
        method.within(
          means,
          method.gathered(described(geometry.pieces), profile_in(parabolas, k), layer),
        ),
      )
    }
  }
}

// `means` has the rows of these layers.
pub spec fn are_picked(means: [Row], rows: [Row], layers: [Size]) -> Bool {
  means.size == layers.size
    and (every source, layer in layers {
      layer < rows.size and identical(means[source], rows[layer])
    })
    and every k in 0..lanes {
      identical(lane(means, k), method.picked(lane(rows, k), layers))
    }
}
