// Why, in exact arithmetic, a family's sum in each new layer is in the range that it had.
import /method/arithmetic { Arithmetic }
import /method/column { gathered, within }
import /method/family { Member, eased_profile }
import /method/fraction { Fraction }
import /method/pieces { Piece, cut }
import /method/profile { Parabola }
import /method/terms {
  can_be_cut, eased_in, is_family, is_true_piece, shares_of, sum_in, total, values_in, weights_of,
}
import ./averages { averaged_in_units, brought, suits_pieces, value_of, values_of }
import ./family as family_lemmas { averages_of, sum_is_bounded }
import ./members as member_lemmas { eased_is_tame }
import ./sums { total_in_units, weighed }
import ./tiling { Tally, cut_is_exact }
import ./units {
  all_are_whole, compare_units, counts, in_finer_units, is_whole, parts_are_whole, scale_for, units,
}

spec fn profiles_of(
  thickness: [Fraction],
  members: [Member<Fraction>],
) -> [List<Parabola<Fraction>>] {
  opaque

  claim result.size == members.size
  claim every i, profile in result {
    identical(profile[..], eased_profile(thickness, members, members[i]))
  }

  members.map(member => eased_profile(thickness, members, member))
}

// Each member's average over a piece.
spec fn values_over(piece: Piece<Fraction>, profiles: [List<Parabola<Fraction>>]) -> [Fraction] {
  profiles.map(profile => value_of(piece, profile))
}

// The sum of weight × what the pieces bring to a new layer, over the first `count` members.
spec fn all_brought(
  pieces: [Piece<Fraction>],
  weights: [Fraction],
  profiles: [List<Parabola<Fraction>>],
  count: Int,
  target: Int,
  scale: Int,
) -> Int {
  require count <= weights.size, count <= profiles.size

  if count <= 0 { return 0 }
  all_brought(pieces, weights, profiles, count - 1, target, scale)
    + weights[count - 1].numerator * brought(pieces, profiles[count - 1], target, scale)
}

proof fn one_more_piece(
  pieces: [Piece<Fraction>],
  weights: [Fraction],
  profiles: [List<Parabola<Fraction>>],
  count: Int,
  target: Int,
  scale: Int,
) {
  spec (earlier, piece) = (pieces[..pieces.size - 1], pieces[pieces.size - 1])
  spec share = if piece.target == target { piece.share.numerator } else { 0 }

  require pieces.size > 0, 0 <= count <= weights.size, weights.size == profiles.size
  decreases count

  claim all_brought(pieces, weights, profiles, count, target, scale)
    == all_brought(earlier, weights, profiles, count, target, scale)
      + share * weighed(weights, values_over(piece, profiles), count, scale)

  if count > 0 {
    last = count - 1
    value = units(value_of(piece, profiles[last]), scale)
    one_more_piece(pieces, weights, profiles, last, target, scale)
    prove brought(pieces, profiles[last], target, scale)
      == brought(earlier, profiles[last], target, scale) + share * value
    prove weighed(weights, values_over(piece, profiles), count, scale)
      == weighed(weights, values_over(piece, profiles), last, scale)
        + weights[last].numerator * value
  }
}

// A mix of pieces whose sums are in a range is in that range.
proof fn mix_is_in_range(
  pieces: [Piece<Fraction>],
  weights: [Fraction],
  profiles: [List<Parabola<Fraction>>],
  target: Int,
  scale: Int,
  low: Int,
  high: Int,
) {
  spec amount = all_brought(pieces, weights, profiles, weights.size, target, scale)

  require weights.size == profiles.size,
    every piece in pieces {
      piece.share.numerator >= 0
        and low <= weighed(weights, values_over(piece, profiles), weights.size, scale) <= high
    }

  decreases pieces.size

  claim low * shares_of(pieces, target) <= amount <= high * shares_of(pieces, target)

  if pieces.last() is some(piece) {
    earlier = pieces[..pieces.size - 1]
    mix_is_in_range(earlier, weights, profiles, target, scale, low, high)
    one_more_piece(pieces, weights, profiles, weights.size, target, scale)
  }
}

proof fn ends_are_what_is_brought(
  pieces: [Piece<Fraction>],
  weights: [Fraction],
  profiles: [List<Parabola<Fraction>>],
  ends: [Fraction],
  count: Int,
  target: Int,
  scale: Int,
  end_scale: Int,
) {
  require 0 <= count <= weights.size, weights.size == profiles.size, ends.size == weights.size
  require every i, end in ends {
    units(end, end_scale) == brought(pieces, profiles[i], target, scale)
  }

  decreases count
  claim weighed(weights, ends, count, end_scale)
    == all_brought(pieces, weights, profiles, count, target, scale)

  if count > 0 {
    ends_are_what_is_brought(pieces, weights, profiles, ends, count - 1, target, scale, end_scale)
  }
}

// The values of the first `count` members, in the old layers and over the pieces.
spec fn numbers_of(
  thickness: [Fraction],
  after: [Fraction],
  members: [Member<Fraction>],
  count: Int,
) -> [Fraction] {
  require can_be_cut(thickness, after), count <= members.size

  if count <= 0 { return [] }
  own = members[count - 1].values
    + values_of(thickness, after, profiles_of(thickness, members)[count - 1])
  numbers_of(thickness, after, members, count - 1) + own
}

proof fn scale_suits_members(
  thickness: [Fraction],
  after: [Fraction],
  members: [Member<Fraction>],
  count: Int,
  scale: Int,
) {
  spec profiles = profiles_of(thickness, members)

  require can_be_cut(thickness, after),
    is_family(members, thickness.size),
    0 <= count <= members.size
  require scale > 0, every x in numbers_of(thickness, after, members, count) { is_whole(x, scale) }
  decreases count

  claim every i in 0..count {
    suits_pieces(thickness, after, members[i].values, profiles[i], scale)
  }

  if count > 0 {
    last = count - 1
    of_pieces = values_of(thickness, after, profiles[last])
    parts_are_whole(members[last].values, of_pieces, scale)
    scale_suits_members(thickness, after, members, last, scale)
    eased_is_tame(thickness, members, members[last])
    prove suits_pieces(thickness, after, members[last].values, profiles[last], scale)
  }
}

proof fn piece_is_in_range(
  thickness: [Fraction],
  after: [Fraction],
  members: [Member<Fraction>],
  piece: Piece<Fraction>,
  scale: Int,
  low: Int,
  high: Int,
) {
  spec values = values_over(piece, profiles_of(thickness, members))

  require is_family(members, thickness.size), is_true_piece(piece, thickness, after)
  require scale > 0, every value in values { is_whole(value, scale) }
  require every layer in 0..thickness.size {
    is_whole(sum_in(members, layer), scale) and low <= units(sum_in(members, layer), scale) <= high
  }

  claim low <= weighed(weights_of(members), values, members.size, scale) <= high

  (layer, h) = (piece.source, thickness[piece.source].numerator)
  (a, b) = (piece.top.numerator, piece.bottom.numerator)
  prove every i in 0..members.size {
    identical(profiles_of(thickness, members)[i][layer], eased_in(thickness, members, layer)[i])
  }

  prove identical(values, averages_of(eased_in(thickness, members, layer), a, b, h))
  sum = total(weights_of(members), values, members.size)
  sum_is_bounded(thickness, members, layer, a, b, h)
  total_in_units(weights_of(members), values, members.size, scale)
  compare_units(sum_in(members, max(layer - 1, 0)), sum, scale)
  compare_units(sum_in(members, layer), sum, scale)
  compare_units(sum_in(members, min(layer + 1, thickness.size - 1)), sum, scale)
}

// The layers that have the least and the greatest of the top `count` sums.
spec fn extremes(members: [Member<Fraction>], count: Int, scale: Int) -> (Int, Int) {
  claim 0 <= result.0 < max(count, 1), 0 <= result.1 < max(count, 1)
  claim every layer in 0..count {
    units(sum_in(members, result.0), scale)
      <= units(sum_in(members, layer), scale)
      <= units(sum_in(members, result.1), scale)
  }

  if count <= 1 { return (0, 0) }
  (low, high) = extremes(members, count - 1, scale)
  last = units(sum_in(members, count - 1), scale)
  (
    if last < units(sum_in(members, low), scale) { count - 1 } else { low },
    if last > units(sum_in(members, high), scale) { count - 1 } else { high },
  )
}

// `ends` has each member's value in the new layer `target`.
pub proof fn sum_is_in_range(
  thickness: [Fraction],
  after: [Fraction],
  members: [Member<Fraction>],
  ends: [Fraction],
  target: Int,
) {
  spec (pieces, weights, count) = (cut(thickness, after), weights_of(members), members.size)
  spec sum = total(weights, ends, count)

  require can_be_cut(thickness, after), is_family(members, thickness.size), 0 <= target < after.size
  require ends.size == members.size,
    every i, end in ends {
      identical(
        end,
        within(
          members[i].values,
          gathered(pieces, eased_profile(thickness, members, members[i]), target),
        ),
      )
    }

  claim any layer in 0..thickness.size { sum_in(members, layer).is_at_most(sum) }
  claim any layer in 0..thickness.size { sum.is_at_most(sum_in(members, layer)) }

  (profiles, wanted) = (profiles_of(thickness, members), max(after[target].numerator, 1))
  scale = scale_for(numbers_of(thickness, after, members, count))
  all_are_whole(numbers_of(thickness, after, members, count))
  scale_suits_members(thickness, after, members, count, scale)
  prove every layer in 0..thickness.size { is_whole(sum_in(members, layer), scale) } by {
    total_in_units(weights, values_in(members, layer), count, scale)
  }

  (least, most) = extremes(members, thickness.size, scale)
  (low, high) = (units(sum_in(members, least), scale), units(sum_in(members, most), scale))
  cut_is_exact(thickness, after, Tally { totals: [] }, target)
  prove every piece in pieces {
    low <= weighed(weights, values_over(piece, profiles), count, scale) <= high
  } by {
    piece_is_in_range(thickness, after, members, piece, scale, low, high)
  }

  mix_is_in_range(pieces, weights, profiles, target, scale, low, high)
  prove every i, end in ends {
    counts(end, scale * wanted, brought(pieces, profiles[i], target, scale))
  } by {
    averaged_in_units(thickness, after, members[i].values, profiles[i], target, scale)
  }

  ends_are_what_is_brought(pieces, weights, profiles, ends, count, target, scale, scale * wanted)
  total_in_units(weights, ends, count, scale * wanted)
  in_finer_units(sum_in(members, least), scale, wanted)
  in_finer_units(sum_in(members, most), scale, wanted)
  compare_units(sum_in(members, least), sum, scale * wanted)
  compare_units(sum_in(members, most), sum, scale * wanted)
  prove sum_in(members, least).is_at_most(sum), sum.is_at_most(sum_in(members, most))
}
