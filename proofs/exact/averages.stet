// Why, in exact arithmetic, each new layer's average is already in its column's range.
import /method/arithmetic { Arithmetic, least, most }
import /method/column { gathered, highest, lowest, within }
import /method/fraction { Fraction, ratio }
import /method/pieces { Piece, cut }
import /method/profile { Parabola }
import /method/terms { can_be_cut, is_tame, is_true_piece, shares_of }
import ./bounds { average_is_bounded }
import ./tiling { Tally, cut_is_exact }
import ./units {
  add_units, all_are_whole, parts_are_whole, scale_for, compare_units, counts, in_finer_units,
  is_counted, is_whole, multiply_units, units, zero_in_units,
}

// The profile's average over a piece.
pub spec fn value_of(piece: Piece<Fraction>, profile: [Parabola<Fraction>]) -> Fraction {
  opaque

  curve = profile.get(piece.source) else return Fraction.zero()
  curve.average(piece.top, piece.bottom)
}

pub spec fn values_of(
  thickness: [Fraction],
  after: [Fraction],
  profile: [Parabola<Fraction>],
) -> [Fraction] {
  require can_be_cut(thickness, after)

  cut(thickness, after).map(piece => value_of(piece, profile))
}

// What these pieces bring to a new layer, times its thickness if it has any.
pub spec fn brought(
  pieces: [Piece<Fraction>],
  profile: [Parabola<Fraction>],
  target: Int,
  scale: Int,
) -> Int {
  pieces.sum(piece => {
    if piece.target == target {
      piece.share.numerator * units(value_of(piece, profile), scale)
    } else {
      0
    }
  })
}

proof fn gathered_in_units(
  pieces: [Piece<Fraction>],
  profile: [Parabola<Fraction>],
  target: Int,
  wanted: Int,
  scale: Int,
  low: Int,
  high: Int,
) {
  spec amount = brought(pieces, profile, target, scale)

  require scale > 0, wanted > 0
  require every piece in pieces {
    0 <= piece.source < profile.size
      and is_whole(value_of(piece, profile), scale)
      and low <= units(value_of(piece, profile), scale) <= high
      and (piece.target != target
        or (piece.share.denominator == wanted and piece.share.numerator >= 0))
  }

  decreases pieces.size

  claim counts(gathered(pieces, profile, target), scale * wanted, amount)
  claim low * shares_of(pieces, target) <= amount <= high * shares_of(pieces, target)

  zero_in_units(scale * wanted)
  if pieces.last() is some(piece) {
    earlier = pieces[..pieces.size - 1]
    gathered_in_units(earlier, profile, target, wanted, scale, low, high)
    if piece.target == target {
      value = value_of(piece, profile)
      share = piece.share.numerator
      is_counted(piece.share, wanted, share)
      multiply_units(piece.share, wanted, value, scale)
      add_units(gathered(earlier, profile, target), piece.share.times(value), scale * wanted)
      prove identical(
        gathered(pieces, profile, target),
        gathered(earlier, profile, target).plus(piece.share.times(value)),
      )
      prove amount == brought(earlier, profile, target, scale) + share * units(value, scale)
      prove shares_of(pieces, target) == shares_of(earlier, target) + share
      prove low * share <= share * units(value, scale) <= high * share
    }
  }
}

proof fn range_in_units(means: [Fraction], count: Int, scale: Int) {
  spec (low, high) = (lowest(means, count), highest(means, count))

  require 0 < count <= means.size, every mean in means { is_whole(mean, scale) }
  decreases count

  claim is_whole(low, scale), is_whole(high, scale)
  claim every layer in 0..count {
    units(low, scale) <= units(means[layer], scale) <= units(high, scale)
  }

  if count > 1 {
    range_in_units(means, count - 1, scale)
    compare_units(means[count - 1], lowest(means, count - 1), scale)
    compare_units(means[count - 1], highest(means, count - 1), scale)
  }
}

proof fn piece_is_in_range(
  thickness: [Fraction],
  after: [Fraction],
  means: [Fraction],
  profile: [Parabola<Fraction>],
  piece: Piece<Fraction>,
  scale: Int,
  low: Int,
  high: Int,
) {
  spec value = value_of(piece, profile)

  require is_tame(profile, means),
    thickness.size == means.size,
    is_true_piece(piece, thickness, after),
    is_whole(value, scale)
  require every mean in means { is_whole(mean, scale) and low <= units(mean, scale) <= high }

  claim low <= units(value, scale) <= high

  (layer, h) = (piece.source, thickness[piece.source].numerator)
  (a, b) = (piece.top.numerator, piece.bottom.numerator)
  average_is_bounded(
    profile[layer],
    means[max(layer - 1, 0)],
    means[min(layer + 1, means.size - 1)],
    a,
    b,
    h,
  )
  compare_units(means[max(layer - 1, 0)], value, scale)
  compare_units(means[layer], value, scale)
  compare_units(means[min(layer + 1, means.size - 1)], value, scale)
}

// The profile is tame, and the means and the pieces' values are all whole in this scale.
pub spec fn suits_pieces(
  thickness: [Fraction],
  after: [Fraction],
  means: [Fraction],
  profile: [Parabola<Fraction>],
  scale: Int,
) -> Bool {
  can_be_cut(thickness, after)
    and thickness.size == means.size
    and is_tame(profile, means)
    and scale > 0
    and (every mean in means { is_whole(mean, scale) })
    and every piece in cut(thickness, after) { is_whole(value_of(piece, profile), scale) }
}

// A new layer has the same value before and after it's limited.
pub proof fn averaged_in_units(
  thickness: [Fraction],
  after: [Fraction],
  means: [Fraction],
  profile: [Parabola<Fraction>],
  target: Int,
  scale: Int,
) {
  spec pieces = cut(thickness, after)
  spec wanted = max(after[target].numerator, 1)
  spec amount = brought(pieces, profile, target, scale)

  require suits_pieces(thickness, after, means, profile, scale), 0 <= target < after.size

  claim counts(gathered(pieces, profile, target), scale * wanted, amount)
  claim counts(within(means, gathered(pieces, profile, target)), scale * wanted, amount)

  (low, high) = (lowest(means, means.size), highest(means, means.size))
  range_in_units(means, means.size, scale)
  cut_is_exact(thickness, after, Tally { totals: [] }, target)
  prove every piece in pieces {
    units(low, scale) <= units(value_of(piece, profile), scale) <= units(high, scale)
  } by {
    piece_is_in_range(
      thickness,
      after,
      means,
      profile,
      piece,
      scale,
      units(low, scale),
      units(high, scale),
    )
  }

  gathered_in_units(pieces, profile, target, wanted, scale, units(low, scale), units(high, scale))
  average = gathered(pieces, profile, target)
  in_finer_units(low, scale, wanted)
  in_finer_units(high, scale, wanted)
  compare_units(average, low, scale * wanted)
  compare_units(most(average, low), high, scale * wanted)
}

pub proof fn is_already_within(
  thickness: [Fraction],
  after: [Fraction],
  means: [Fraction],
  profile: [Parabola<Fraction>],
  target: Int,
) {
  spec average = gathered(cut(thickness, after), profile, target)

  require can_be_cut(thickness, after),
    thickness.size == means.size,
    is_tame(profile, means),
    0 <= target < after.size

  claim within(means, average).is_equal_to(average)

  values = values_of(thickness, after, profile)
  scale = scale_for(means + values)
  all_are_whole(means + values)
  parts_are_whole(means, values, scale)
  averaged_in_units(thickness, after, means, profile, target, scale)
  compare_units(within(means, average), average, scale * max(after[target].numerator, 1))
}
