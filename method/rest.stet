// Which quantities stay in a column at rest. It's a matter of rounding, so it's only in doubles.
import ./arithmetic { least, most }
import ./column { highest, lowest, picked, with_air }
import ./family { Member, member_value, scale_of }
import ./pieces { thickest }

// Each new thickness is within 4 ε H of the old one, and no layer that had no air gains any.
pub spec fn is_at_rest(before: [F64], after: [F64]) -> Bool {
  opaque

  before.size == after.size and every layer in 0..before.size { is_near(before, after, layer) }
}

pub spec fn is_near(before: [F64], after: [F64], layer: Int) -> Bool {
  0 <= layer < min(before.size, after.size)
    and is_rounding(after[layer] - before[layer], total_of(before))
    and (before[layer] > 0.0 or not after[layer] > 0.0)
}

// And it's within 8 N ε of the old one, as a fraction of that. So any values at all can stay.
pub spec fn is_still(before: [F64], after: [F64]) -> Bool {
  opaque

  is_at_rest(before, after) and every layer in 0..before.size { is_slight(before, after, layer) }
}

pub spec fn is_slight(before: [F64], after: [F64], layer: Int) -> Bool {
  0 <= layer < min(before.size, after.size)
    and before.size <= 1_000_000
    and is_rounding(after[layer] - before[layer], 4.0 * F64(before.size) * before[layer])
}

// It's `|change| <= 4 ε whole`, with no product that's rounded.
spec fn is_rounding(change: F64, whole: F64) -> Bool {
  change.abs() * (0.25 / F64.epsilon()) <= whole
}

// The sum in doubles, from the top down.
pub spec fn total_of(thickness: [F64]) -> F64 {
  last = thickness.last() else return 0.0
  total_of(thickness[..thickness.size - 1]) + last
}

// A quantity's old values, on the new layers, keep the bound on its total.
pub spec fn can_stay(before: [F64], after: [F64], values: [F64]) -> Bool {
  opaque

  if not (before.size == after.size == values.size and 0 < after.size <= 1_000_000) { return false }

  (low, high) = range_of(before, values)
  (change, scale) = totals(before, after, values, before.size)
  bound = 32.0 * F64(after.size) * F64.epsilon() * scale.abs() + 1e-300 * (1.0 + most(-low, high))
  low < 0.0 < high or change.abs() <= 15.0 / 16.0 * bound
}

// The layer has no air, before or after.
pub spec fn is_empty(before: [F64], after: [F64], layer: Int) -> Bool {
  0 <= layer < min(before.size, after.size) and not (before[layer] > 0.0 or after[layer] > 0.0)
}

// The lowest and highest values in the old layers with air.
pub spec fn range_of(before: [F64], values: [F64]) -> (F64, F64) {
  means = picked(values, with_air(before, before.size))
  if means.size == 0 { return (F64.nan(), F64.nan()) }
  (lowest(means, means.size), highest(means, means.size))
}

// In the top `count` layers, the change in a quantity's total over H, and its old total over the
// thickest new layer.
pub spec fn totals(before: [F64], after: [F64], values: [F64], count: Int) -> (F64, F64) {
  require count <= before.size, count <= after.size, count <= values.size

  if count <= 0 { return (0.0, 0.0) }
  layer = count - 1
  (change, scale) = totals(before, after, values, layer)
  if not before[layer] > 0.0 { return (change, scale) }
  (
    change + (after[layer] - before[layer]) / total_of(before) * values[layer],
    scale + before[layer] / after[thickest(after, after.size)] * values[layer],
  )
}

// If just the members that can stay do, their sum makes no new extremes in any layer.
pub spec fn sum_holds(before: [F64], after: [F64], members: [Member<F64>]) -> Bool {
  opaque

  every source in 0..with_air(before, before.size).size {
    is_near_sums(before, after, members, source)
  }
}

// The new sum is in the range of the layer's old sum and its neighbors'. Those, and `source`, count
// only the old layers with air.
pub spec fn is_near_sums(before: [F64], after: [F64], members: [Member<F64>], source: Int) -> Bool {
  opaque

  sources = with_air(before, before.size)
  if not 0 <= source < sources.size { return false }

  above = old_sum(members, sources[max(source - 1, 0)], members.size)
  own = old_sum(members, sources[source], members.size)
  below = old_sum(members, sources[min(source + 1, sources.size - 1)], members.size)
  least(least(above, own), below) - margin_of(before, members)
    <= new_sum(before, after, members, sources[source], members.size)
    <= most(most(above, own), below) + margin_of(before, members)
}

// The first `count` members' part of the sum. Here and below, the weights are scaled.
pub spec fn old_sum(members: [Member<F64>], layer: Int, count: Int) -> F64 {
  require count <= members.size

  if count <= 0 { return 0.0 }
  member = members[count - 1]
  old_sum(members, layer, count - 1)
    + member.weight * scale_of(members) * (member.values.get(layer) else F64.nan())
}

pub spec fn new_sum(
  before: [F64],
  after: [F64],
  members: [Member<F64>],
  layer: Int,
  count: Int,
) -> F64 {
  require count <= members.size

  if count <= 0 { return 0.0 }
  member = members[count - 1]
  new_sum(before, after, members, layer, count - 1)
    + member.weight * scale_of(members) * proposed(before, after, members, member, layer)
}

// A member's value in a new layer, if it stays whenever it can.
pub spec fn proposed(
  before: [F64],
  after: [F64],
  members: [Member<F64>],
  member: Member<F64>,
  layer: Int,
) -> F64 {
  if can_stay(before, after, member.values) { return member.values.get(layer) else F64.nan() }
  member_value(before, after, members, member, layer)
}

// It's 15/16 of the bound on a family's sum.
pub spec fn margin_of(before: [F64], members: [Member<F64>]) -> F64 {
  if before.size > 1_000_000 or members.size > 1 << 56 { return F64.nan() }
  terms = 2.0 * F64(before.size) + F64(members.size)
  15.0 / 16.0 * (16.0 * terms * F64.epsilon() * largest_sum(before, members, members.size) + 1e-310)
}

// The first `count` members' part of W.
pub spec fn largest_sum(before: [F64], members: [Member<F64>], count: Int) -> F64 {
  require count <= members.size

  if count <= 0 { return 0.0 }
  member = members[count - 1]
  (low, high) = range_of(before, member.values)
  largest_sum(before, members, count - 1)
    + member.weight.abs() * scale_of(members) * most(-low, high)
}
