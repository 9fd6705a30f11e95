// Why, in exact arithmetic, a column's total stays the same.
import /method/arithmetic { Arithmetic }
import /method/column { gathered, picked, with_air, within }
import /method/fraction { Fraction, ratio }
import /method/pieces { Piece, cut }
import /method/profile { Parabola }
import /method/terms { air_in, are_layerings, are_whole, can_be_cut, is_tame, is_true_piece, total }
import ./averages { averaged_in_units, brought, suits_pieces, value_of, values_of }
import ./bounds { average_in_units, offset }
import ./tiling { Tally, cut_is_exact }
import ./units {
  add_units, all_are_whole, scale_for, compare_units, counts, in_finer_units, is_counted, is_whole,
  multiply_units, parts_are_whole, units, zero_in_units,
}

// A rise over the square of its layer's thickness.
spec fn reduced(rise: Fraction, h: Int) -> Fraction {
  ratio(rise.numerator, rise.denominator * max(h * h, 1))
}

// The upper rises and the lower ones, each reduced.
spec fn reduced_rises(
  thickness: [Fraction],
  profile: [Parabola<Fraction>],
) -> ([Fraction], [Fraction]) {
  require thickness.size == profile.size

  layers = range_list(0, profile.size)
  (
    layers.map(i => reduced(profile[i].upper_rise, thickness[i].numerator)),
    layers.map(i => reduced(profile[i].lower_rise, thickness[i].numerator)),
  )
}

spec fn has_whole_rises(curve: Parabola<Fraction>, h: Int, scale: Int) -> Bool {
  is_whole(reduced(curve.upper_rise, h), scale) and is_whole(reduced(curve.lower_rise, h), scale)
}

// A parabola's integral, from the top of its layer down to `depth`. At the layer's bottom, the
// rises drop out.
spec fn amount_above(curve: Parabola<Fraction>, h: Int, depth: Int, scale: Int) -> Int {
  opaque

  claim if depth == 0 or depth == h { result == depth * units(curve.mean, scale) }

  upper = units(reduced(curve.upper_rise, h), scale)
  lower = units(reduced(curve.lower_rise, h), scale)
  depth * units(curve.mean, scale) - depth * (h - depth) * ((h - depth) * upper + depth * lower)
}

proof fn rise_in_units(rise: Fraction, h: Int, scale: Int) {
  spec count = units(reduced(rise, h), scale)

  require h > 0, is_whole(reduced(rise, h), scale)

  claim counts(rise, scale, count * (h * h))
}

// A parabola's average between two depths is that of its integral.
proof fn average_is_integral(curve: Parabola<Fraction>, a: Int, b: Int, h: Int, scale: Int) {
  spec average = curve.average(ratio(a, h), ratio(b, h))

  require h > 0,
    is_whole(curve.mean, scale),
    has_whole_rises(curve, h, scale),
    is_whole(average, scale)

  claim (b - a) * units(average, scale)
    == amount_above(curve, h, b, scale) - amount_above(curve, h, a, scale)

  rise_in_units(curve.upper_rise, h, scale)
  rise_in_units(curve.lower_rise, h, scale)
  average_in_units(curve, a, b, h, scale)
  in_finer_units(average, scale, h * h)
  (upper, lower) =
    (units(reduced(curve.upper_rise, h), scale), units(reduced(curve.lower_rise, h), scale))
  mean = units(curve.mean, scale)
  prove offset(upper * (h * h), lower * (h * h), a, b, h) == offset(upper, lower, a, b, h) * (h * h)
  prove units(average, scale) == mean + offset(upper, lower, a, b, h)
}

pub proof fn parts_make_the_mean(curve: Parabola<Fraction>, depth: Int, h: Int) {
  spec upper = curve.average(ratio(0, h), ratio(depth, h))
  spec lower = curve.average(ratio(depth, h), ratio(h, h))
  spec (upper_part, lower_part) = (ratio(depth, h).times(upper), ratio(h - depth, h).times(lower))

  require h > 0

  claim upper_part.plus(lower_part).is_equal_to(curve.mean)

  numbers = [curve.mean, reduced(curve.upper_rise, h), reduced(curve.lower_rise, h), upper, lower]
  scale = scale_for(numbers)
  all_are_whole(numbers)
  average_is_integral(curve, 0, depth, h, scale)
  average_is_integral(curve, depth, h, h, scale)
  prove depth * units(upper, scale) + (h - depth) * units(lower, scale)
    == units(curve.mean, scale) * h
  is_counted(ratio(depth, h), h, depth)
  is_counted(ratio(h - depth, h), h, h - depth)
  multiply_units(ratio(depth, h), h, upper, scale)
  multiply_units(ratio(h - depth, h), h, lower, scale)
  add_units(upper_part, lower_part, scale * h)
  in_finer_units(curve.mean, scale, h)
  compare_units(upper_part.plus(lower_part), curve.mean, scale * h)
}

// The amounts above each depth in each old layer.
spec fn amounts(thickness: [Fraction], profile: [Parabola<Fraction>], scale: Int) -> Tally {
  opaque

  require thickness.size == profile.size
  claim every layer, part in thickness {
    every depth in 0..part.numerator + 1 {
      result.at(layer, depth) == amount_above(profile[layer], part.numerator, depth, scale)
    }
  }

  Tally {
    totals: range_list(0, profile.size).map(layer => {
      h = thickness[layer].numerator
      range_list(0, h + 1).map(depth => amount_above(profile[layer], h, depth, scale))
    }),
  }
}

// All that's needed is whole in this scale.
spec fn suits(
  thickness: [Fraction],
  after: [Fraction],
  means: [Fraction],
  profile: [Parabola<Fraction>],
  scale: Int,
) -> Bool {
  suits_pieces(thickness, after, means, profile, scale)
    and every layer, part in thickness { has_whole_rises(profile[layer], part.numerator, scale) }
}

// What a piece takes from its old layer.
spec fn taken(piece: Piece<Fraction>, profile: [Parabola<Fraction>], scale: Int) -> Int {
  (piece.bottom.numerator - piece.top.numerator) * units(value_of(piece, profile), scale)
}

// What the pieces take for the top `count` new layers.
spec fn taken_for(
  pieces: [Piece<Fraction>],
  profile: [Parabola<Fraction>],
  count: Int,
  scale: Int,
) -> Int {
  pieces.sum(piece => if piece.target < count { taken(piece, profile, scale) } else { 0 })
}

// The sum of thickness × value over the top `count` layers.
spec fn total_units(thickness: [Fraction], values: [Fraction], count: Int, scale: Int) -> Int {
  require count <= thickness.size, count <= values.size

  if count <= 0 { return 0 }
  total_units(thickness, values, count - 1, scale)
    + thickness[count - 1].numerator * units(values[count - 1], scale)
}

proof fn piece_takes_its_amount(
  thickness: [Fraction],
  after: [Fraction],
  means: [Fraction],
  profile: [Parabola<Fraction>],
  piece: Piece<Fraction>,
  scale: Int,
) {
  spec tally = amounts(thickness, profile, scale)
  spec (a, b) = (piece.top.numerator, piece.bottom.numerator)

  require suits(thickness, after, means, profile, scale),
    is_true_piece(piece, thickness, after),
    is_whole(value_of(piece, profile), scale)

  claim taken(piece, profile, scale) == tally.at(piece.source, b) - tally.at(piece.source, a)

  (curve, h) = (profile[piece.source], thickness[piece.source].numerator)
  average_is_integral(curve, a, b, h, scale)
}

// Between them, the pieces take all that the old layers had.
proof fn all_is_taken(
  thickness: [Fraction],
  after: [Fraction],
  means: [Fraction],
  profile: [Parabola<Fraction>],
  scale: Int,
) {
  spec pieces = cut(thickness, after)

  require suits(thickness, after, means, profile, scale)

  claim taken_for(pieces, profile, after.size, scale)
    == total_units(thickness, means, means.size, scale)

  tally = amounts(thickness, profile, scale)
  cut_is_exact(thickness, after, tally, 0)
  prove every piece in pieces {
    piece.target < after.size
      and taken(piece, profile, scale)
        == tally.at(piece.source, piece.bottom.numerator)
          - tally.at(piece.source, piece.top.numerator)
  } by {
    piece_takes_its_amount(thickness, after, means, profile, piece, scale)
  }

  prove taken_for(pieces, profile, after.size, scale) == tally.in_pieces(pieces)
  prove every layer, part in thickness {
    tally.at(layer, part.numerator) - tally.at(layer, 0)
      == part.numerator * units(means[layer], scale)
  }
}

proof fn one_more_target(
  thickness: [Fraction],
  after: [Fraction],
  pieces: [Piece<Fraction>],
  profile: [Parabola<Fraction>],
  target: Int,
  scale: Int,
) {
  require 0 <= target < after.size, every piece in pieces { is_true_piece(piece, thickness, after) }
  decreases pieces.size
  claim taken_for(pieces, profile, target + 1, scale) - taken_for(pieces, profile, target, scale)
    == if after[target].numerator > 0 { brought(pieces, profile, target, scale) } else { 0 }

  if pieces.last() is some(piece) {
    earlier = pieces[..pieces.size - 1]
    one_more_target(thickness, after, earlier, profile, target, scale)
    amount = taken(piece, profile, scale)
    prove taken_for(pieces, profile, target, scale)
      == taken_for(earlier, profile, target, scale) + if piece.target < target { amount } else { 0 }
    prove taken_for(pieces, profile, target + 1, scale)
      == taken_for(earlier, profile, target + 1, scale)
        + if piece.target <= target { amount } else { 0 }
    given = piece.share.numerator * units(value_of(piece, profile), scale)
    prove brought(pieces, profile, target, scale)
      == brought(earlier, profile, target, scale) + if piece.target == target { given } else { 0 }
    prove amount == if after[piece.target].numerator > 0 { given } else { 0 }
  }
}

// The top `count` new layers end up with just what the pieces take for them.
proof fn all_is_given(
  thickness: [Fraction],
  after: [Fraction],
  means: [Fraction],
  profile: [Parabola<Fraction>],
  ends: [Fraction],
  count: Int,
  scale: Int,
) {
  spec pieces = cut(thickness, after)

  require suits_pieces(thickness, after, means, profile, scale),
    ends.size == after.size,
    0 <= count <= after.size
  require every layer, end in ends {
    identical(end, within(means, gathered(cut(thickness, after), profile, layer)))
  }

  decreases count

  claim counts(total(after, ends, count), scale, taken_for(pieces, profile, count, scale))

  cut_is_exact(thickness, after, Tally { totals: [] }, 0)
  zero_in_units(scale)
  if count > 0 {
    target = count - 1
    all_is_given(thickness, after, means, profile, ends, target, scale)
    averaged_in_units(thickness, after, means, profile, target, scale)
    one_more_target(thickness, after, pieces, profile, target, scale)
    weigh_units(after[target], ends[target], scale)
    add_units(total(after, ends, target), after[target].times(ends[target]), scale)
  }
}

proof fn weigh_units(thickness: Fraction, value: Fraction, scale: Int) {
  spec finer = scale * max(thickness.numerator, 1)
  spec count = if thickness.numerator > 0 { units(value, finer) } else { 0 }

  require scale > 0, thickness.denominator == 1, thickness.numerator >= 0, is_whole(value, finer)

  claim counts(thickness.times(value), scale, count)
}

// The layers with no air add nothing to a column's air, or to its total.
proof fn empty_layers_add_nothing(before: [Fraction], values: [Fraction], count: Int, scale: Int) {
  spec sources = with_air(before, count)
  spec (thickness, means) = (picked(before, sources), picked(values, sources))

  require are_whole(before), values.size == before.size, 0 <= count <= before.size
  require scale > 0, every value in values { is_whole(value, scale) }
  decreases count

  claim counts(
    total(before, values, count),
    scale,
    total_units(thickness, means, sources.size, scale),
  )

  zero_in_units(scale)
  if count > 0 {
    layer = count - 1
    earlier = with_air(before, layer)
    empty_layers_add_nothing(before, values, layer, scale)
    is_counted(before[layer], 1, before[layer].numerator)
    multiply_units(before[layer], 1, values[layer], scale)
    add_units(total(before, values, layer), before[layer].times(values[layer]), scale)
    prove every n in 0..earlier.size + 1 {
      total_units(thickness, means, n, scale)
        == total_units(picked(before, earlier), picked(values, earlier), n, scale)
    }
  }
}

pub proof fn air_is_kept(before: [Fraction], count: Int) {
  spec thickness = picked(before, with_air(before, count))

  require are_whole(before), 0 <= count <= before.size
  decreases count

  claim air_in(thickness) == air_in(before[..count])
  claim every part in thickness { part.denominator == 1 and part.numerator > 0 }

  if count > 0 { air_is_kept(before, count - 1) }
}

// A scale that suits the column, and in which its old values are whole too.
spec fn suitable_scale(
  thickness: [Fraction],
  after: [Fraction],
  means: [Fraction],
  profile: [Parabola<Fraction>],
  values: [Fraction],
) -> Int {
  opaque

  require can_be_cut(thickness, after), thickness.size == means.size, is_tame(profile, means)
  claim suits(thickness, after, means, profile, result),
    every value in values { is_whole(value, result) }

  (uppers, lowers) = reduced_rises(thickness, profile)
  of_pieces = values_of(thickness, after, profile)
  others = (values + of_pieces) + (uppers + lowers)
  scale = scale_for(means + others)
  proof {
    all_are_whole(means + others)
    parts_are_whole(means, others, scale)
    parts_are_whole(values + of_pieces, uppers + lowers, scale)
    parts_are_whole(values, of_pieces, scale)
    parts_are_whole(uppers, lowers, scale)
    prove every layer in 0..means.size {
      is_whole(uppers[layer], scale) and is_whole(lowers[layer], scale)
    }

    prove suits_pieces(thickness, after, means, profile, scale)
  }

  scale
}

// Any tame profile keeps the total, where `ends` are its averages.
pub proof fn totals_agree(
  before: [Fraction],
  after: [Fraction],
  values: [Fraction],
  profile: [Parabola<Fraction>],
  ends: [Fraction],
) {
  spec sources = with_air(before, before.size)
  spec (thickness, means) = (picked(before, sources), picked(values, sources))

  require are_layerings(before, after), values.size == before.size, ends.size == after.size
  require can_be_cut(thickness, after), is_tame(profile, means)
  require every layer, end in ends {
    identical(end, within(means, gathered(cut(thickness, after), profile, layer)))
  }

  claim total(after, ends, after.size).is_equal_to(total(before, values, before.size))

  scale = suitable_scale(thickness, after, means, profile, values)
  empty_layers_add_nothing(before, values, before.size, scale)
  all_is_taken(thickness, after, means, profile, scale)
  all_is_given(thickness, after, means, profile, ends, after.size, scale)
  compare_units(total(after, ends, after.size), total(before, values, before.size), scale)
}
