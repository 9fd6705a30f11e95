// Why, in exact arithmetic, the pieces use up each old layer and fill each new one.
import /method/arithmetic { Arithmetic }
import /method/fraction { Fraction }
import /method/pieces {
  Piece, Sweep, cut, filled, left_above, left_of, nth_layer, piece_of, rest, swept, thickest,
}
import /method/terms { air_in, are_whole, can_be_cut, is_true_piece, shares_of }

// A running total of anything at all, at each whole depth in each old layer.
pub spec data Tally { totals: List<List<Int>> }

pub spec fn Tally.at(self, source: Int, depth: Int) -> Int {
  opaque

  layer = @totals.get(source) else return 0
  layer.get(depth) else 0
}

// How much of it is in these pieces.
pub spec fn Tally.in_pieces(self, pieces: [Piece<Fraction>]) -> Int {
  pieces.sum(
    piece => @at(piece.source, piece.bottom.numerator) - @at(piece.source, piece.top.numerator)
  )
}

// How much of it is in the top `count` old layers.
pub spec fn Tally.in_layers(self, before: [Fraction], count: Int) -> Int {
  require count <= before.size

  if count <= 0 { return 0 }
  @in_layers(before, count - 1) + @at(count - 1, before[count - 1].numerator) - @at(count - 1, 0)
}

// How much of it is above a depth in an old layer.
spec fn Tally.above(self, before: [Fraction], source: Int, depth: Int) -> Int {
  require source <= before.size

  @in_layers(before, source) + @at(source, depth) - @at(source, 0)
}

// The air in the `count` layers at one end.
spec fn air_at_end(is_downward: Bool, thickness: [Fraction], count: Int) -> Int {
  require 0 <= count <= thickness.size

  air_in(if is_downward { thickness[..count] } else { thickness[thickness.size - count..] })
}

proof fn one_more_layer(is_downward: Bool, thickness: [Fraction], count: Int) {
  require are_whole(thickness), 0 <= count < thickness.size
  claim air_at_end(is_downward, thickness, count + 1)
    == air_at_end(is_downward, thickness, count)
      + thickness[nth_layer(is_downward, count, thickness.size)].numerator
  claim air_at_end(is_downward, thickness, count + 1) <= air_in(thickness)

  if not is_downward {
    layer = thickness.size - 1 - count
    prove identical(thickness[layer..], [thickness[layer]] + thickness[layer + 1..])
  }
}

// A sweep has come through this much air, and its pieces hold just what it has passed.
spec fn has_passed(
  is_downward: Bool,
  before: [Fraction],
  after: [Fraction],
  tally: Tally,
  sweep: Sweep<Fraction>,
  air: Int,
) -> Bool {
  if not 0 <= sweep.steps < before.size { return false }

  source = nth_layer(is_downward, sweep.steps, before.size)
  (thickness, used) = (before[source].numerator, sweep.used.numerator)
  passed = if is_downward {
    tally.above(before, source, used)
  } else {
    tally.in_layers(before, before.size) - tally.above(before, source, thickness - used)
  }

  sweep.used.denominator == 1
    and 0 <= used <= thickness
    and air_at_end(is_downward, before, sweep.steps) + used == air
    and tally.in_pieces(sweep.pieces) == passed
    and every piece in sweep.pieces { is_true_piece(piece, before, after) }
}

proof fn fill_is_exact(
  is_downward: Bool,
  before: [Fraction],
  after: [Fraction],
  tally: Tally,
  sweep: Sweep<Fraction>,
  air: Int,
  target: Int,
  missing: Fraction,
  other: Int,
) {
  require can_be_cut(before, after), 0 <= target < after.size
  require has_passed(is_downward, before, after, tally, sweep, air)
  require missing.denominator == 1, 0 <= missing.numerator <= after[target].numerator
  require air + missing.numerator <= air_in(before)
  decreases before.size - sweep.steps

  spec end = filled(is_downward, before, sweep, target, after[target], missing)
  spec added = if after[target].numerator > 0 { missing.numerator } else { 1 }
  claim has_passed(is_downward, before, after, tally, end, air + missing.numerator)
  claim shares_of(end.pieces, other)
    == shares_of(sweep.pieces, other) + if other == target { added } else { 0 }

  source = nth_layer(is_downward, sweep.steps, before.size)
  thickness = before[source]
  left = thickness.minus(sweep.used)
  one_more_layer(is_downward, before, sweep.steps)
  if missing.numerator > left.numerator {
    prove sweep.steps + 1 < before.size
    next = Sweep {
      pieces: sweep.pieces
        + [piece_of(is_downward, before, sweep, target, after[target], left, thickness)],
      steps: sweep.steps + 1,
      used: Fraction.zero(),
    }

    prove has_passed(is_downward, before, after, tally, next, air + left.numerator)
    fill_is_exact(
      is_downward,
      before,
      after,
      tally,
      next,
      air + left.numerator,
      target,
      missing.minus(left),
      other,
    )
  }
}

proof fn sweep_is_exact(
  is_downward: Bool,
  before: [Fraction],
  after: [Fraction],
  tally: Tally,
  count: Int,
  other: Int,
) {
  spec end = swept(is_downward, before, after, count)
  spec is_filled = 0 <= nth_layer(is_downward, other, after.size) < count

  require can_be_cut(before, after), 0 <= count <= after.size, 0 <= other < after.size
  decreases count

  claim has_passed(is_downward, before, after, tally, end, air_at_end(is_downward, after, count))
  claim shares_of(end.pieces, other) == if is_filled { max(after[other].numerator, 1) } else { 0 }

  if count > 0 {
    target = nth_layer(is_downward, count - 1, after.size)
    so_far = swept(is_downward, before, after, count - 1)
    air = air_at_end(is_downward, after, count - 1)
    sweep_is_exact(is_downward, before, after, tally, count - 1, other)
    one_more_layer(is_downward, after, count - 1)
    fill_is_exact(is_downward, before, after, tally, so_far, air, target, after[target], other)
  }
}

// The thickest layer is no thinner than any other.
proof fn none_is_thicker(thickness: [Fraction], count: Int) {
  require are_whole(thickness), 0 < count <= thickness.size
  claim every layer in 0..count {
    thickness[layer].numerator <= thickness[thickest(thickness, count)].numerator
  }
}

// What the sweeps left in the old layers above `end` runs on from where the upper one stopped.
proof fn rest_is_exact(
  before: [Fraction],
  target: Int,
  upper: Sweep<Fraction>,
  lower: Sweep<Fraction>,
  tally: Tally,
  end: Int,
) {
  spec depth = left_of(before, upper, lower, end - 1).1.numerator
  spec left = left_above(before, upper, lower, end)
  spec pieces = rest(before, target, upper, lower)[..end - upper.steps]

  require are_whole(before), upper.used.denominator == 1, lower.used.denominator == 1
  require every part in before { part.numerator > 0 }
  require 0 <= upper.steps < end <= before.size - lower.steps, lower.steps >= 0
  decreases end

  claim left.denominator == 1
  claim left.numerator
    == air_in(before[..end - 1]) + depth - air_in(before[..upper.steps]) - upper.used.numerator
  claim tally.in_pieces(pieces)
    == tally.above(before, end - 1, depth) - tally.above(before, upper.steps, upper.used.numerator)
  claim pieces.sum(piece => piece.bottom.numerator - piece.top.numerator) == left.numerator

  if end - 1 > upper.steps { rest_is_exact(before, target, upper, lower, tally, end - 1) }
}

// The pieces hold all that the old layers do, of any tally, and make up the whole of any new layer.
pub proof fn cut_is_exact(before: [Fraction], after: [Fraction], tally: Tally, target: Int) {
  spec pieces = cut(before, after)

  require can_be_cut(before, after), 0 <= target < after.size

  claim every piece in pieces { is_true_piece(piece, before, after) }
  claim tally.in_pieces(pieces) == tally.in_layers(before, before.size)
  claim shares_of(pieces, target) == max(after[target].numerator, 1)

  middle = thickest(after, after.size)
  upper = swept(true, before, after, middle)
  lower = swept(false, before, after, after.size - 1 - middle)
  sweep_is_exact(true, before, after, tally, middle, target)
  sweep_is_exact(false, before, after, tally, after.size - 1 - middle, target)

  // The sweeps don't meet, since the thickest layer has air.
  none_is_thicker(after, after.size)
  wanted = after[middle].numerator
  prove wanted > 0
  prove air_in(after[..middle]) + wanted + air_in(after[middle + 1..]) == air_in(after)
  end = before.size - lower.steps
  prove air_in(before[..end]) + air_in(before[end..]) == air_in(before)
  prove if end <= upper.steps { air_in(before[..end]) <= air_in(before[..upper.steps]) }
  prove upper.steps < end

  rest_is_exact(before, middle, upper, lower, tally, end)
  prove air_in(before[..end]) == air_in(before[..end - 1]) + before[end - 1].numerator
  prove left_above(before, upper, lower, end).numerator == wanted
  others = rest(before, middle, upper, lower)
  prove every piece in others {
    piece.target == middle and is_true_piece(piece, before, after)
  }

  prove identical(others[..end - upper.steps], others)
  prove every piece in others {
    piece.share.numerator == piece.bottom.numerator - piece.top.numerator
  }

  prove shares_of(others, target) == if target == middle { wanted } else { 0 }
}

// The tally of one unit of air, which lies just under `depth` in the old layer `source`.
pub spec fn one_unit(before: [Fraction], source: Int, depth: Int) -> Tally {
  Tally {
    totals: range_list(0, before.size).map(layer => {
      range_list(0, before[layer].numerator + 1)
        .map(at => if layer == source and at > depth { 1 } else { 0 })
    }),
  }
}

pub proof fn one_unit_counts_once(before: [Fraction], source: Int, depth: Int) {
  spec tally = one_unit(before, source, depth)

  require are_whole(before), 0 <= source < before.size, 0 <= depth < before[source].numerator

  claim every layer in 0..before.size {
    every at in 0..before[layer].numerator + 1 {
      tally.at(layer, at) == if layer == source and at > depth { 1 } else { 0 }
    }
  }

  claim tally.in_layers(before, before.size) == 1
}
