// Keeps what can be kept in a column that's at rest, but isn't still. There, rounding in the total
// is much of some thin layer, so not all values are safe to keep.
part proofs/rest

import ./family { Family, Member }
import ./geometry { Geometry }
import ./layout { Layering, Layout }
import ./method/column as method_column { highest, lowest, picked, with_air }
import ./method/family as method_family
import ./method/rest as method
import ./overlap { find_thickest }
import ./rows { greater, lesser }
import ./tile { Tile }

// One column of the model's array, which still has the values that it had at the `start`.
pub data Column { values: [F64], layout: Layout, index: Size, start: ProofOnly<List<F64>> }

inline fn Column.at(self, quantity: Size, layer: Size) -> F64 {
  proved require @layout.has_sizes(), @layout.place(@index, quantity, layer) < @values.size
  claim identical(result, @layout.value(@values, @index, quantity, layer))

  @values[@layout.index(@index, quantity, layer)]
}

// Returns the lowest and highest of a quantity's values in the old layers with air.
fn Column.range(self, quantity: Size, geometry: Geometry) -> (F64, F64) {
  spec means = picked(@series(quantity, geometry), geometry.sources)

  proved require @suits(geometry), quantity < @layout.quantities
  claim identical(result, method.range_of(geometry.before, @series(quantity, geometry)))

  var low = @at(quantity, geometry.sources[0]), high = low
  for done, layer in geometry.sources {
    invariant identical(low, lowest(means, done)) and identical(high, highest(means, done))

    value = @at(quantity, layer)
    (low, high) = (lesser(value, low), greater(value, high))
  }

  (low, high)
}

// Returns a family's old sum in one layer, with each weight multiplied by `scale`.
fn Column.sum(self, geometry: Geometry, members: [Member], scale: F64, layer: Size) -> F64 {
  spec described = @described(members, geometry)

  proved require @suits(geometry), @has_members(members), layer < geometry.after.size
  proved require identical(scale, method_family.scale_of(described))
  claim identical(result, method.old_sum(described, layer, members.size))

  var sum = 0.0
  for done, member in members {
    invariant identical(sum, method.old_sum(described, layer, done))

    sum += member.weight * scale * @at(member.quantity, layer)
  }

  sum
}

// The slot has the column's moved values. Puts the old ones back, for each quantity that can stay.
// If there are families, `stays` is room to work in, with an item for each quantity.
pub fn put_back(
  column: Column,
  geometry: Geometry,
  families: [Family],
  edit tile: Tile,
  slot: Size,
  edit stays: [Bool],
) {
  spec before = geometry.before
  spec after = geometry.after
  spec values = column.start
  spec layout = column.layout

  proved require column.suits(geometry), family.have_no_fault(families, layout.quantities)
  proved require slot < tile.slots.size, tile.suits(layout, after.size)
  proved require families.is_empty() or stays.size == layout.quantities
  proved require every each in families {
    if each.members.size > 1 { column.is_moved(each.members, geometry, tile, slot) }
  }

  claim is_put_back(
    old tile,
    tile,
    slot,
    families,
    before,
    after,
    values,
    layout,
    column.index,
    layout.quantities,
  )
  claim tile.is_shaped_like(old tile)
  claim every other in 0..tile.slots.size {
    other == slot or identical(tile.slots[other], (old tile).slots[other])
  }

  if not families.is_empty() { mark(column, geometry, families, tile, slot, edit stays) }
  for quantity in 0..column.layout.quantities {
    is_kept = if families.is_empty() {
      can_stay(column, geometry, quantity)
    } else {
      stays[quantity]
    }

    if not is_kept { continue }

    spec earlier = tile
    for layer in 0..geometry.after.size {
      invariant every q in 0..layout.quantities {
        every l in 0..after.size {
          identical(
            tile.value(slot, q, l),
            if q == quantity and l < layer {
              layout.value(values, column.index, q, l)
            } else {
              earlier.value(slot, q, l)
            },
          )
        }
      }

      tile.set(slot, quantity, layer, column.at(quantity, layer))
    }
  }
}

// Marks each quantity that can stay, unless its family's sum needs it to be moved.
fn mark(
  column: Column,
  geometry: Geometry,
  families: [Family],
  tile: Tile,
  slot: Size,
  edit stays: [Bool],
) {
  spec before = geometry.before
  spec after = geometry.after
  spec values = column.start
  spec layout = column.layout

  proved require column.suits(geometry), family.have_no_fault(families, layout.quantities)
  proved require slot < tile.slots.size,
    tile.suits(layout, after.size),
    stays.size == layout.quantities
  proved require every each in families {
    if each.members.size > 1 { column.is_moved(each.members, geometry, tile, slot) }
  }

  claim every quantity, flag in stays {
    flag == is_left(families, before, after, values, layout, column.index, quantity)
  }

  for quantity in 0..stays.size {
    invariant every done in 0..quantity {
      stays[done] == method.can_stay(before, after, column.series(done, geometry))
    }

    stays[quantity] = can_stay(column, geometry, quantity)
  }

  for done, each in families {
    invariant every quantity, flag in stays {
      flag
        == (method.can_stay(before, after, column.series(quantity, geometry))
          and every f in 0..done {
            not (family.includes(families[f].members, quantity)
              and is_moved_whole(families[f].members, before, after, values, layout, column.index))
          })
    }

    if each.members.size > 1 and not sum_holds(column, geometry, each.members, tile, slot, stays) {
      spec earlier = stays
      for i, member in each.members {
        invariant every quantity, flag in stays {
          flag == (earlier[quantity] and not family.includes(each.members[..i], quantity))
        }

        stays[member.quantity] = false
      }
    }
  }
}

// Returns whether a quantity's old values, on the new layers, keep its total.
fn can_stay(column: Column, geometry: Geometry, quantity: Size) -> Bool {
  spec series = column.series(quantity, geometry)

  proved require column.suits(geometry), quantity < column.layout.quantities
  claim result == method.can_stay(geometry.before, geometry.after, series)

  (before, after) = (geometry.before, geometry.after)
  (low, high) = column.range(quantity, geometry)
  thickest = after[find_thickest(after)]

  // These are the change in its total, over H, and its old total, over the thickest new layer.
  // Dividing first keeps them from overflowing.
  var change = 0.0, scale = 0.0
  for layer in 0..after.size {
    invariant identical((change, scale), method.totals(before, after, series, layer))

    if not before[layer] > 0.0 { continue }

    value = column.at(quantity, layer)
    change += (after[layer] - before[layer]) / geometry.old_total * value
    scale += before[layer] / thickest * value
  }

  // One that changes sign only has the wider bound, and can't use over an eighth of that at rest.
  if low < 0.0 < high { return true }
  bound =
    32.0 * F64(after.size) * F64.epsilon() * scale.abs() + 1e-300 * (1.0 + greater(-low, high))
  change.abs() <= usable * bound
}

// Returns whether a family's sum makes no new extremes, even among neighboring layers, if the
// members that can stay do, and the others get the slot's values.
fn sum_holds(
  column: Column,
  geometry: Geometry,
  members: [Member],
  tile: Tile,
  slot: Size,
  stays: [Bool],
) -> Bool {
  spec described = column.described(members, geometry)

  proved require column.suits(geometry), column.has_members(members)
  proved require slot < tile.slots.size, tile.suits(column.layout, geometry.after.size)
  proved require column.is_moved(members, geometry, tile, slot),
    stays.size == column.layout.quantities
  proved require every member in members {
    stays[member.quantity]
      == method.can_stay(geometry.before, geometry.after, column.series(member.quantity, geometry))
  }

  claim result == method.sum_holds(geometry.before, geometry.after, described)

  spec (before, after) = (geometry.before, geometry.after)
  sources = geometry.sources
  (scale, margin) = allowance(column, geometry, members)
  for source, layer in sources {
    invariant every done in 0..source { method.is_near_sums(before, after, described, done) }

    var sum = 0.0
    for done, member in members {
      invariant identical(sum, method.new_sum(before, after, described, layer, done))

      quantity = member.quantity
      value = if stays[quantity] {
        column.at(quantity, layer)
      } else {
        tile.get(slot, quantity, layer)
      }

      sum += member.weight * scale * value
    }

    above = column.sum(geometry, members, scale, sources[max(source - 1, 0)])
    own = column.sum(geometry, members, scale, layer)
    below = column.sum(geometry, members, scale, sources[min(source + 1, sources.size - 1)])
    (low, high) = (lesser(lesser(above, own), below), greater(greater(above, own), below))
    if not low - margin <= sum <= high + margin { return false }
  }

  true
}

// Returns a scale for the weights that keeps a family's sum from overflowing, and how far the sum
// may then be out of range.
fn allowance(column: Column, geometry: Geometry, members: [Member]) -> (F64, F64) {
  spec described = column.described(members, geometry)

  proved require column.suits(geometry), column.has_members(members)
  claim identical(result.0, method_family.scale_of(described))
  claim identical(result.1, method.margin_of(geometry.before, described))

  var total = 0.0
  for done, member in members {
    invariant identical(
      total,
      method_family.total_magnitude(described[..done].map(each => each.weight)),
    )

    total += member.weight.abs()
  }

  scale = 1.0 / total
  var largest = 0.0
  for done, member in members {
    invariant identical(largest, method.largest_sum(geometry.before, described, done))

    (low, high) = column.range(member.quantity, geometry)
    largest += member.weight.abs() * scale * greater(-low, high)
  }

  terms = 2.0 * F64(geometry.after.size) + F64(members.size)
  (scale, usable * (16.0 * terms * F64.epsilon() * largest + 1e-310))
}

// The part of a stated bound that values which stay may use. The rest covers the rounding in
// working out how much they do use.
const usable = 15.0 / 16.0
