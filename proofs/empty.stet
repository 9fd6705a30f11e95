// Why nothing that the method works out depends on what the old layers with no air held.
import /method/column { new_value, picked, with_air }
import /method/family { Member, member_value, scale_of }
import /method/rest {
  can_stay, is_near_sums, largest_sum, margin_of, new_sum, old_sum, range_of, sum_holds, totals,
}
import /method/terms { agree_in_air, members_agree_in_air }

pub proof fn quantity_is_the_same(before: [F64], after: [F64], one: [F64], other: [F64]) {
  spec sources = with_air(before, before.size)

  require agree_in_air(before, one, other)

  claim identical(picked(one, sources), picked(other, sources))
  claim identical(range_of(before, one), range_of(before, other))
  claim can_stay(before, after, one) == can_stay(before, after, other)
  claim every layer in 0..after.size {
    identical(new_value(before, after, one, layer), new_value(before, after, other, layer))
  }

  sources_have_air(before, before.size)
  prove identical(picked(one, sources), picked(other, sources))
  if before.size == after.size { totals_are_the_same(before, after, one, other, before.size) }
}

proof fn sources_have_air(thickness: [F64], count: Int) {
  require count <= thickness.size
  claim every layer in with_air(thickness, count) { thickness[layer] > 0.0 }

  if count > 0 { sources_have_air(thickness, count - 1) }
}

proof fn totals_are_the_same(before: [F64], after: [F64], one: [F64], other: [F64], count: Int) {
  require agree_in_air(before, one, other), count <= before.size, count <= after.size
  claim identical(totals(before, after, one, count), totals(before, after, other, count))

  if count > 0 { totals_are_the_same(before, after, one, other, count - 1) }
}

pub proof fn member_is_the_same(
  before: [F64],
  after: [F64],
  one: [Member<F64>],
  other: [Member<F64>],
  member: Int,
  layer: Int,
) {
  require members_agree_in_air(before, one, other), 0 <= member < one.size
  claim identical(
    member_value(before, after, one, one[member], layer),
    member_value(before, after, other, other[member], layer),
  )

  sources = with_air(before, before.size)
  prove every i in 0..one.size {
    identical(one[i].in_layers(sources), other[i].in_layers(sources))
  }

  prove identical(
    one.map(each => each.in_layers(sources)),
    other.map(each => each.in_layers(sources)),
  )
}

pub proof fn sum_holds_alike(
  before: [F64],
  after: [F64],
  one: [Member<F64>],
  other: [Member<F64>],
) {
  require members_agree_in_air(before, one, other)
  claim sum_holds(before, after, one) == sum_holds(before, after, other)

  sources = with_air(before, before.size)
  sources_have_air(before, before.size)
  prove every source in 0..sources.size {
    is_near_sums(before, after, one, source) == is_near_sums(before, after, other, source)
  } by {
    sums_are_the_same(before, after, one, other, sources[max(source - 1, 0)], one.size)
    sums_are_the_same(before, after, one, other, sources[source], one.size)
    sums_are_the_same(
      before,
      after,
      one,
      other,
      sources[min(source + 1, sources.size - 1)],
      one.size,
    )
    prove identical(margin_of(before, one), margin_of(before, other))
  }
}

proof fn sums_are_the_same(
  before: [F64],
  after: [F64],
  one: [Member<F64>],
  other: [Member<F64>],
  layer: Int,
  count: Int,
) {
  require members_agree_in_air(before, one, other), count <= one.size
  require 0 <= layer < before.size, before[layer] > 0.0
  claim identical(old_sum(one, layer, count), old_sum(other, layer, count))
  claim identical(
    new_sum(before, after, one, layer, count),
    new_sum(before, after, other, layer, count),
  )
  claim identical(largest_sum(before, one, count), largest_sum(before, other, count))

  if count > 0 {
    prove identical(one.map(member => member.weight), other.map(member => member.weight))
    quantity_is_the_same(before, after, one[count - 1].values, other[count - 1].values)
    member_is_the_same(before, after, one, other, count - 1, layer)
    sums_are_the_same(before, after, one, other, layer, count - 1)
  }
}
