// The method, for one quantity in one column. The library is proved to give its answers bit for
// bit when it's read in doubles, and its laws are proved when it's read in exact fractions.
import ./arithmetic { Arithmetic, least, most }
import ./pieces { Piece, cut }
import ./profile { Parabola, parabolas }

// The value that a new layer gets, where `values` has one for each old layer.
pub spec fn new_value<N: Arithmetic>(before: [N], after: [N], values: [N], layer: Int) -> N {
  opaque

  sources = with_air(before, before.size)
  if sources.size == 0 or after.size == 0 or values.size < before.size { return N.zero() }
  averaged(picked(before, sources), after, picked(values, sources), layer)
}

// The values of all the new layers.
pub spec fn remapped<N: Arithmetic>(before: [N], after: [N], values: [N]) -> [N] {
  range_list(0, after.size).map(layer => new_value(before, after, values, layer))
}

// Those of the top `count` layers that have air.
pub spec fn with_air<N: Arithmetic>(thickness: [N], count: Int) -> [Int] {
  require count <= thickness.size
  claim every layer in result { 0 <= layer < count }

  if count <= 0 { return [] }
  with_air(thickness, count - 1)
    + if N.zero().is_below(thickness[count - 1]) { [count - 1] } else { [] }
}

pub spec fn picked<N: Arithmetic>(items: [N], layers: [Int]) -> [N] {
  layers.map(layer => items.get(layer) else N.zero())
}

// The same for a column whose old layers all have air.
pub spec fn averaged<N: Arithmetic>(thickness: [N], after: [N], means: [N], layer: Int) -> N {
  require thickness.size == means.size, means.size > 0, after.size > 0

  within(means, gathered(cut(thickness, after), parabolas(thickness, means), layer))
}

// The sum of what these pieces bring to the new layer `target`.
pub spec fn gathered<N: Arithmetic>(pieces: [Piece<N>], profile: [Parabola<N>], target: Int) -> N {
  piece = pieces.last() else return N.zero()
  earlier = gathered(pieces[..pieces.size - 1], profile, target)
  if piece.target != target { return earlier }
  parabola = profile.get(piece.source) else return earlier
  earlier.plus(piece.share.times(parabola.average(piece.top, piece.bottom)))
}

// The number nearest to `x` in the range of the values.
pub spec fn within<N: Arithmetic>(values: [N], x: N) -> N {
  require values.size > 0

  least(most(x, lowest(values, values.size)), highest(values, values.size))
}

// The lowest of the first `count` values.
pub spec fn lowest<N: Arithmetic>(values: [N], count: Int) -> N {
  require values.size > 0, count <= values.size

  if count <= 1 { values[0] } else { least(values[count - 1], lowest(values, count - 1)) }
}

pub spec fn highest<N: Arithmetic>(values: [N], count: Int) -> N {
  require values.size > 0, count <= values.size

  if count <= 1 { values[0] } else { most(values[count - 1], highest(values, count - 1)) }
}
