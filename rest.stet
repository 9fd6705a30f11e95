// Keeps what can be kept in a column that's at rest, but isn't still. There, rounding in the total
// is much of some thin layer, or gives air to an empty one, so not all values are safe to keep.
import ./family { Family, Member }
import ./geometry { Geometry }
import ./layout { Layout }
import ./overlap { find_thickest }
import ./rows { greater, lesser }
import ./tile { Tile }

// One column of the model's array, which still has its old values.
pub data Column { values: [F64], layout: Layout, index: Size }

inline fn Column.at(self, quantity: Size, layer: Size) -> F64 {
  @values[@layout.index(@index, quantity, layer)]
}

// Returns the lowest and highest of a quantity's values in these layers.
fn Column.range(self, quantity: Size, layers: [Size]) -> (F64, F64) {
  var low = @at(quantity, layers[0]), high = low
  for layer in layers {
    value = @at(quantity, layer)
    (low, high) = (lesser(value, low), greater(value, high))
  }

  (low, high)
}

// Returns a family's old sum in one layer, with each weight multiplied by `scale`.
fn Column.sum(self, members: [Member], scale: F64, layer: Size) -> F64 {
  var sum = 0.0
  for member in members { sum += member.weight * scale * @at(member.quantity, layer) }
  sum
}

// The slot has the column's moved values. Puts the old ones back, for each quantity that can stay.
// If there are families, `stays` is room to work in, with an item for each quantity.
pub fn put_back(
  column: Column,
  geometry: Geometry,
  families: [Family],
  edit tile: Tile,
  slot: Size,
  edit stays: [Bool],
) {
  if not families.is_empty() { mark(column, geometry, families, tile, slot, edit stays) }
  for quantity in 0..column.layout.quantities {
    is_kept = if families.is_empty() {
      can_stay(column, geometry, quantity)
    } else {
      stays[quantity]
    }

    if not is_kept { continue }

    for layer in 0..geometry.after.size {
      tile.set(slot, quantity, layer, column.at(quantity, layer))
    }
  }
}

// Marks each quantity that can stay, unless its family's sum needs it to be moved.
fn mark(
  column: Column,
  geometry: Geometry,
  families: [Family],
  tile: Tile,
  slot: Size,
  edit stays: [Bool],
) {
  for quantity, edit flag in stays { flag = can_stay(column, geometry, quantity) }
  for each in families {
    if each.members.size > 1 and not sum_holds(column, geometry, each.members, tile, slot, stays) {
      for member in each.members { stays[member.quantity] = false }
    }
  }
}

// Returns whether a quantity's old values, on the new layers, keep its range and its total.
fn can_stay(column: Column, geometry: Geometry, quantity: Size) -> Bool {
  (before, after) = (geometry.before, geometry.after)
  (low, high) = column.range(quantity, geometry.sources)
  thickest = after[find_thickest(after)]

  // These are the change in its total, over H, and its old total, over the thickest new layer.
  // Dividing first keeps them from overflowing.
  var change = 0.0, scale = 0.0
  for layer in 0..after.size {
    if not (before[layer] > 0.0 or after[layer] > 0.0) { continue }

    value = column.at(quantity, layer)
    if not low <= value <= high { return false }
    change += (after[layer] - before[layer]) / geometry.old_total * value
    scale += before[layer] / thickest * value
  }

  // One that changes sign only has the wider bound, and can't use over an eighth of that at rest.
  if low < 0.0 < high { return true }
  bound =
    32.0 * F64(after.size) * F64.epsilon() * scale.abs() + 1e-300 * (1.0 + greater(-low, high))
  change.abs() <= usable * bound
}

// Returns whether a family's sum makes no new extremes, even among neighboring layers, if the
// members that can stay do, and the others get the slot's values.
fn sum_holds(
  column: Column,
  geometry: Geometry,
  members: [Member],
  tile: Tile,
  slot: Size,
  stays: [Bool],
) -> Bool {
  (before, after, sources) = (geometry.before, geometry.after, geometry.sources)
  (scale, margin) = allowance(column, geometry, members)
  var passed: Size = 0  // The old layers with air that lie above this one.
  for layer in 0..after.size {
    if not (before[layer] > 0.0 or after[layer] > 0.0) { continue }

    var sum = 0.0
    for member in members {
      quantity = member.quantity
      value = if stays[quantity] {
        column.at(quantity, layer)
      } else {
        tile.get(slot, quantity, layer)
      }

      sum += member.weight * scale * value
    }

    above = column.sum(members, scale, sources[max(passed - 1, 0)])
    own = column.sum(members, scale, sources[min(passed, sources.size - 1)])
    if before[layer] > 0.0 { passed += 1 }
    below = column.sum(members, scale, sources[min(passed, sources.size - 1)])
    (low, high) = (lesser(lesser(above, own), below), greater(greater(above, own), below))
    if not low - margin <= sum <= high + margin { return false }
  }

  true
}

// Returns a scale for the weights that keeps a family's sum from overflowing, and how far the sum
// may then be out of range.
fn allowance(column: Column, geometry: Geometry, members: [Member]) -> (F64, F64) {
  var total = 0.0
  for member in members { total += member.weight.abs() }

  scale = 1.0 / total
  var largest = 0.0
  for member in members {
    (low, high) = column.range(member.quantity, geometry.sources)
    largest += member.weight.abs() * scale * greater(-low, high)
  }

  terms = 2.0 * F64(geometry.after.size) + F64(members.size)
  (scale, usable * (16.0 * terms * F64.epsilon() * largest + 1e-310))
}

// The part of a stated bound that values which stay may use. The rest covers the rounding in
// working out how much they do use.
const usable = 15.0 / 16.0
