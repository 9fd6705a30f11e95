// How the method cuts a column into pieces that each lie in one old layer and one new layer.
import ./arithmetic { Arithmetic, least }

// Its depths are fractions of the old layer `source`, and its share is one of the new layer
// `target`.
pub spec data Piece<N: Arithmetic> { source: Int, target: Int, top: N, bottom: N, share: N }

// A sweep has made these pieces, and come through `steps` old layers and `used` of the next.
pub spec data Sweep<N: Arithmetic> { pieces: List<Piece<N>>, steps: Int, used: N }

// The new layers are filled from both ends, and the thickest takes what's left.
pub spec fn cut<N: Arithmetic>(before: [N], after: [N]) -> [Piece<N>] {
  require before.size > 0, after.size > 0

  middle = thickest(after, after.size)
  upper = swept(true, before, after, middle)
  lower = swept(false, before, after, after.size - 1 - middle)
  upper.pieces + lower.pieces + rest(before, middle, upper, lower)
}

// The first of the thickest among the top `count` layers.
pub spec fn thickest<N: Arithmetic>(thickness: [N], count: Int) -> Int {
  require count <= thickness.size
  claim 0 <= result < max(count, 1)

  if count <= 1 { return 0 }
  above = thickest(thickness, count - 1)
  if thickness[above].is_below(thickness[count - 1]) { count - 1 } else { above }
}

pub spec fn nth_layer(is_downward: Bool, steps: Int, layers: Int) -> Int {
  if is_downward { steps } else { layers - 1 - steps }
}

// The sweep that fills the `count` new layers at one end.
pub spec fn swept<N: Arithmetic>(
  is_downward: Bool,
  before: [N],
  after: [N],
  count: Int,
) -> Sweep<N> {
  require before.size > 0, count <= after.size
  claim 0 <= result.steps < before.size

  if count <= 0 { return Sweep { pieces: [], steps: 0, used: N.zero() } }
  target = nth_layer(is_downward, count - 1, after.size)
  so_far = swept(is_downward, before, after, count - 1)
  filled(is_downward, before, so_far, target, after[target], after[target])
}

// The sweep once it has given `target` the `missing` part of the thickness that's `wanted`.
pub spec fn filled<N: Arithmetic>(
  is_downward: Bool,
  before: [N],
  sweep: Sweep<N>,
  target: Int,
  wanted: N,
  missing: N,
) -> Sweep<N> {
  require 0 <= sweep.steps < before.size
  decreases before.size - sweep.steps
  claim 0 <= result.steps < before.size

  thickness = before[nth_layer(is_downward, sweep.steps, before.size)]
  left = thickness.minus(sweep.used)
  if missing.is_at_most(left) or sweep.steps + 1 == before.size {
    reached = least(sweep.used.plus(missing), thickness)
    piece = piece_of(is_downward, before, sweep, target, wanted, missing, reached)
    return Sweep { pieces: sweep.pieces + [piece], steps: sweep.steps, used: reached }
  }

  piece = piece_of(is_downward, before, sweep, target, wanted, left, thickness)
  next = Sweep { pieces: sweep.pieces + [piece], steps: sweep.steps + 1, used: N.zero() }
  filled(is_downward, before, next, target, wanted, missing.minus(left))
}

// The sweep's next piece, which has the thickness `taken`, and ends at `reached` in its old layer.
pub spec fn piece_of<N: Arithmetic>(
  is_downward: Bool,
  before: [N],
  sweep: Sweep<N>,
  target: Int,
  wanted: N,
  taken: N,
  reached: N,
) -> Piece<N> {
  require 0 <= sweep.steps < before.size

  source = nth_layer(is_downward, sweep.steps, before.size)
  (near, far) = (sweep.used.over(before[source]), reached.over(before[source]))
  Piece {
    source,
    target,
    top: if is_downward { near } else { N.one().minus(far) },
    bottom: if is_downward { far } else { N.one().minus(near) },
    share: if N.zero().is_below(wanted) { taken.over(wanted) } else { N.one() },
  }
}

// The pieces that the two sweeps left, which all go to `target`.
pub spec fn rest<N: Arithmetic>(
  before: [N],
  target: Int,
  upper: Sweep<N>,
  lower: Sweep<N>,
) -> [Piece<N>] {
  require 0 <= upper.steps < before.size, 0 <= lower.steps < before.size

  end = before.size - lower.steps
  whole = left_above(before, upper, lower, end)
  range_list(upper.steps, end).map(source => {
    (top, bottom) = left_of(before, upper, lower, source)
    Piece {
      source,
      target,
      top: top.over(before[source]),
      bottom: bottom.over(before[source]),
      share: bottom.minus(top).over(whole),
    }
  })
}

// The depths in an old layer between which the two sweeps left it.
pub spec fn left_of<N: Arithmetic>(
  before: [N],
  upper: Sweep<N>,
  lower: Sweep<N>,
  source: Int,
) -> (N, N) {
  require 0 <= source < before.size

  top = if source == upper.steps { upper.used } else { N.zero() }
  is_last = source == before.size - 1 - lower.steps
  (top, if is_last { before[source].minus(lower.used) } else { before[source] })
}

// The thickness that the two sweeps left in the old layers above `end`.
pub spec fn left_above<N: Arithmetic>(
  before: [N],
  upper: Sweep<N>,
  lower: Sweep<N>,
  end: Int,
) -> N {
  require upper.steps >= 0, end <= before.size

  if end <= upper.steps { return N.zero() }
  (top, bottom) = left_of(before, upper, lower, end - 1)
  left_above(before, upper, lower, end - 1).plus(bottom.minus(top))
}
