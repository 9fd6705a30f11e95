// Remaps a batch of one column's quantities.
part proofs/batch

import ./geometry { Geometry }
import ./method/column as method
import ./method/profile as method_profile
import ./overlap { Piece, described }
import ./profile { Parabola }
import ./rows { Row, lane, lanes, max_magnitude, lesser, greater, widen }

// Returns whether every value in these layers is a number that can be worked with.
pub simd fn is_sound(rows: [Row], layers: [Size]) -> Bool {
  proved require every layer in layers { layer < rows.size }
  claim result == every layer in layers {
    every k in 0..lanes { rows[layer][k].abs() <= max_magnitude }
  }

  var unsound = [0.0; lanes]
  for layer in layers {
    row = rows[layer]
    for k in 0..lanes {
      unsound[k] = if row[k].abs() <= max_magnitude { unsound[k] } else { 1.0 }
    }
  }

  not unsound.has(1.0)
}

// The chosen lanes get the values that they have in `from`.
pub simd fn set_lanes(edit rows: [Row], from: [Row], chosen: [Bool; lanes]) {
  proved require from.size == rows.size
  claim every layer, row in rows {
    every k in 0..lanes {
      identical(row[k], if chosen[k] { from[layer][k] } else { (old rows)[layer][k] })
    }
  }

  for layer, other in from {
    var row = rows[layer]
    for k in 0..lanes {
      row[k] = if chosen[k] { other[k] } else { row[k] }
    }

    rows[layer] = row
  }
}

// In lane `k`, one of these layers has no more than `value`, and one has no less.
pub spec fn is_in_range(value: F64, rows: [Row], layers: [Size], k: Int) -> Bool {
  0 <= k < lanes
    and (any layer in layers { layer < rows.size and rows[layer][k] <= value })
    and any layer in layers { layer < rows.size and rows[layer][k] >= value }
}

// Each lane of `end` has the method's answers for that lane of `start`.
pub spec fn is_remapped(geometry: Geometry, start: [Row], end: [Row]) -> Bool {
  geometry.is_weighed() and geometry.after.size <= end.size and every k in 0..lanes {
    means = method.picked(lane(start, k), geometry.sources)
    every layer in 0..geometry.after.size {
      identical(
        end[layer][k],
        method.averaged(geometry.source_thickness, geometry.after, means, layer),
      )
    }
  }
}

// Replaces the old layers' rows with the new layers'. The other two lists are room to work in.
pub simd fn remap(
  geometry: Geometry,
  edit rows: [Row],
  edit means: [Row],
  edit parabolas: [Parabola],
) {
  proved require geometry.is_weighed(), geometry.after.size <= rows.size
  proved require every layer in geometry.sources { layer < rows.size }
  proved require means.size == parabolas.size == geometry.sources.size
  proved require every layer in geometry.sources {
    every k in 0..lanes { rows[layer][k].abs() <= max_magnitude }
  }

  claim every layer in 0..geometry.after.size {
    every k in 0..lanes { is_in_range(rows[layer][k], old rows, geometry.sources, k) }
  }

  claim is_remapped(geometry, old rows, rows)

  pick(geometry, rows, edit means)
  fit(geometry, means, edit parabolas)
  prove every k in 0..lanes {
    identical(
      profile_in(parabolas, k),
      method_profile.parabolas(geometry.source_thickness, lane(means, k)),
    )
  }

  average(geometry, means, parabolas, edit rows)
}

// Copies the rows of the old layers that have air. This, `fit` and `average` are the steps of
// `remap`, which families take one at a time, to change the parabolas in between.
pub inline simd fn pick(geometry: Geometry, rows: [Row], edit means: [Row]) {
  proved require means.size == geometry.sources.size
  proved require every layer in geometry.sources { layer < rows.size }
  claim are_picked(means, rows, geometry.sources)

  for source, layer in geometry.sources { means[source] = rows[layer] }
}

// Sets a parabola for each of the means.
pub inline fn fit(geometry: Geometry, means: [Row], edit parabolas: [Parabola]) {
  proved require geometry.is_weighed(), means.size == parabolas.size == geometry.sources.size
  claim every layer, parabola in parabolas {
    parabola.is_fitted(geometry.source_thickness, means, layer, lanes)
  }

  profile.fit(means, geometry.edges, edit parabolas, proof_only(geometry.source_thickness))
}

// Replaces the old layers' rows with the parabolas' averages over the new layers, in the range of
// the means.
pub inline simd fn average(
  geometry: Geometry,
  means: [Row],
  parabolas: [Parabola],
  edit rows: [Row],
) {
  proved require geometry.is_weighed(), parabolas.size == geometry.sources.size
  proved require geometry.after.size <= rows.size, are_picked(means, rows, geometry.sources)
  proved require every layer in geometry.sources {
    every k in 0..lanes { rows[layer][k].abs() <= max_magnitude }
  }

  claim every layer in 0..geometry.after.size {
    every k in 0..lanes { is_in_range(rows[layer][k], old rows, geometry.sources, k) }
  }

  claim is_averaged(geometry, parabolas, old rows, rows)

  edit results = rows[..geometry.after.size]
  integrate(parabolas, geometry.pieces, edit results)
  keep_in_range(means, edit results)
}

// Sets each new layer to the average of the parabolas over its pieces.
simd fn integrate(parabolas: [Parabola], pieces: [Piece], edit results: [Row]) {
  proved require overlap.are_within(pieces, parabolas.size, results.size)
  claim is_gathered(results, pieces, parabolas)

  results.fill([0.0; lanes])
  for piece in pieces {
    weights = profile.rise_weights(piece.top, piece.bottom)
    parabola = parabolas[piece.source]
    var sum = results[piece.target]
    for k in 0..lanes {
      offset = weights.upper * parabola.upper_rise[k] + weights.lower * parabola.lower_rise[k]
      sum[k] += piece.share * (parabola.mean[k] + offset)
    }

    results[piece.target] = sum
  }
}

// An exact average couldn't leave the old range, but a rounded one can, in its last few bits. That
// would be enough to make moisture negative.
simd fn keep_in_range(means: [Row], edit results: [Row]) {
  require means.size > 0
  proved require every row in means {
    every k in 0..lanes { not row[k].is_nan() }
  }

  claim every row in results {
    every k in 0..lanes {
      (any mean in means { mean[k] <= row[k] }) and any mean in means { mean[k] >= row[k] }
    }
  }

  claim every layer, row in results {
    every k in 0..lanes {
      identical(row[k], method.within(lane(means, k), (old results)[layer][k]))
    }
  }

  var low = means[0], high = means[0]
  for done, row in means {
    invariant every k in 0..lanes {
      identical(low[k], method.lowest(lane(means, k), done))
        and identical(high[k], method.highest(lane(means, k), done))
    }

    invariant every k in 0..lanes {
      low[k] <= high[k]
        and (any mean in means { mean[k] <= low[k] })
        and any mean in means { mean[k] >= high[k] }
    }

    widen(edit low, edit high, row)
  }

  for layer, edit row in results {
    invariant every done in 0..layer {
      every k in 0..lanes { low[k] <= results[done][k] <= high[k] }
    }

    invariant every done in 0..layer {
      every k in 0..lanes {
        identical(results[done][k], lesser(greater((old results)[done][k], low[k]), high[k]))
      }
    }

    invariant every later in layer..results.size { identical(results[later], (old results)[later]) }

    for k in 0..lanes { row[k] = lesser(greater(row[k], low[k]), high[k]) }
  }
}
