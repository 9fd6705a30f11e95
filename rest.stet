// Decides which quantities stay, and so keep their bits, in a column that's nearly still. There,
// rounding in the total is much of some thin layer, so some may have to be moved.
part proofs/rest

import ./call { Call }
import ./family { Family, Member }
import ./geometry { Geometry }
import ./layout { Layering, Layout }
import ./method/column as method_column { highest, lowest, picked, with_air }
import ./method/family as method_family
import ./method/rest as method
import ./overlap { find_thickest }
import ./rows { Row, greater, lane, lanes, lesser, widen }
import ./tile { Tile }

// Room for a column's values from before it's moved, and for a flag that says whether each quantity
// stays. Only families need those flags, since one member can decide for the others.
pub type Saved { rows: List<Row>, staying: List<Bool> }

pub inline fn Saved.new(call: Call) -> Saved {
  proved require call.is_checked()
  claim result.suits(call)

  (quantities, layers) = (call.grid.layout.quantities, call.grid.before.layers)
  var rows = List<Row>()
  if layers == call.grid.after.layers {  // Only then can a column be at rest.
    rows.reserve(quantities.ceil_div(lanes) * layers)
  }

  Saved {
    rows,
    staying: if call.families.is_empty() { [] } else { List.filled(quantities, false) },
  }
}

// Saves a column that's about to be moved.
pub inline fn Saved.copy_from(edit self, call: Call, column: Size, tile: Tile, slot: Size) {
  proved require call.is_checked(),
    @suits(call),
    call.suits(tile),
    call.is_gathered(column, tile, slot)
  claim @suits(call), @holds(call, column)

  tile.copy_out(slot, call.grid.before.layers, edit @rows)
  proof copies_agree(@rows, call, column, tile, slot)
}

// The slot has the column's moved values. Puts the saved ones back, for each quantity that stays.
pub inline fn Saved.put_back(
  edit self,
  call: Call,
  column: Size,
  geometry: Geometry,
  edit tile: Tile,
  slot: Size,
) {
  proved require call.is_checked(),
    call.is_accepted(column, geometry),
    geometry.motion is :nearly_still
  proved require @suits(call), @holds(call, column)
  proved require slot < tile.slots.size, call.suits(tile), call.is_moved(column, tile, slot)
  claim is_settled(call, column, tile, slot)
  claim @suits(call), tile.differs_only_in(slot, old tile)

  (layout, layers) = (call.grid.layout, call.grid.before.layers)
  unmoved = Column { rows: @rows, layers, layout, index: column, start: proof_only(call.values()) }
  proof members_are_moved(unmoved, geometry, call.families, tile, slot, call.before(), call.after())
  restore(unmoved, geometry, call.families, edit tile, slot, edit @staying)
  proof is_settled_by_putting_back(call, column, old tile, tile, slot)
}

// A copy of one column's batches, one after another, from before it was moved. The model's array
// still has those values, but they may lie so far apart there that each would miss the cache.
//
// The batches lie end to end, unlike a tile's, since most calls have to make room for this and few
// use it. With a list for each, a call for one column of 40 quantities took 2% longer, or 6% if it
// was still, though families in columns that are nearly still took 7% less.
data Column { rows: [Row], layers: Size, layout: Layout, index: Size, start: ProofOnly<List<F64>> }

inline fn Column.batch(self, batch: Size) -> [Row] {
  proved require (batch + 1) * @layers <= @rows.size

  @rows[batch * @layers..][..@layers]
}

inline fn Column.at(self, quantity: Size, layer: Size) -> F64 {
  proved require @is_copy(), quantity < @layout.quantities, layer < @layers
  claim identical(result, @layout.value(@start, @index, quantity, layer))

  @batch(quantity / lanes)[layer][quantity % lanes]
}

// Returns each lane's lowest and highest values in these layers. `batch.keep_in_range` has its own
// loop over rows that lie together, since calling this made a remap run 1% more instructions.
simd fn range(rows: [Row], layers: [Size]) -> (Row, Row) {
  proved require layers.size > 0, every layer in layers { layer < rows.size }
  claim every k in 0..lanes {
    means = picked(lane(rows, k), layers)
    identical((result.0[k], result.1[k]), (lowest(means, layers.size), highest(means, layers.size)))
  }

  var low = rows[layers[0]], high = low
  for layer in layers { widen(edit low, edit high, rows[layer]) }
  (low, high)
}

// Returns a family's old sum in one layer, with each weight multiplied by `scale`.
fn Column.sum(self, geometry: Geometry, members: [Member], scale: F64, layer: Size) -> F64 {
  spec described = @described(members, geometry)

  proved require @suits(geometry), @has_members(members), layer < geometry.after.size
  proved require identical(scale, method_family.scale_of(described))
  claim identical(result, method.old_sum(described, layer, members.size))

  var sum = 0.0
  for done, member in members {
    invariant identical(sum, method.old_sum(described, layer, done))

    sum += member.weight * scale * @at(member.quantity, layer)
  }

  sum
}

// Does the work of `Saved.put_back`, a batch at a time.
fn restore(
  column: Column,
  geometry: Geometry,
  families: [Family],
  edit tile: Tile,
  slot: Size,
  edit staying: [Bool],
) {
  spec before = geometry.before
  spec after = geometry.after
  spec values = column.start
  spec layout = column.layout

  proved require column.suits(geometry), family.has_no_fault(families, layout.quantities)
  proved require slot < tile.slots.size, tile.suits(layout, after.size)
  proved require families.is_empty() or staying.size == layout.quantities
  proved require every each in families {
    if each.members.size > 1 { column.is_moved(each.members, geometry, tile, slot) }
  }

  claim is_put_back(
    old tile,
    tile,
    slot,
    families,
    before,
    after,
    values,
    layout,
    column.index,
    layout.quantities,
  )
  claim tile.differs_only_in(slot, old tile)

  if not families.is_empty() { mark(column, geometry, families, tile, slot, edit staying) }
  for batch in 0..column.layout.quantities.ceil_div(lanes) {
    invariant is_put_back(
      old tile,
      tile,
      slot,
      families,
      before,
      after,
      values,
      layout,
      column.index,
      batch * lanes,
    )

    rows = column.batch(batch)
    var flags = [false; lanes]
    if families.is_empty() {
      flags = can_stay(rows, geometry)
    } else {
      for k, flag in staying[batch * lanes..].first_items(lanes) { flags[k] = flag }
    }

    tile.set_lanes(slot, batch, rows, flags)
  }
}

// Marks each quantity that can stay, unless its family's sum needs it to be moved.
fn mark(
  column: Column,
  geometry: Geometry,
  families: [Family],
  tile: Tile,
  slot: Size,
  edit staying: [Bool],
) {
  spec before = geometry.before
  spec after = geometry.after
  spec values = column.start
  spec layout = column.layout

  proved require column.suits(geometry), family.has_no_fault(families, layout.quantities)
  proved require slot < tile.slots.size,
    tile.suits(layout, after.size),
    staying.size == layout.quantities
  proved require every each in families {
    if each.members.size > 1 { column.is_moved(each.members, geometry, tile, slot) }
  }

  claim every quantity, flag in staying {
    flag == stays(families, before, after, values, layout, column.index, quantity)
  }

  for batch in 0..staying.size.ceil_div(lanes) {
    invariant every done in 0..min(batch * lanes, staying.size) {
      staying[done] == method.can_stay(before, after, column.series(done, geometry))
    }

    flags = can_stay(column.batch(batch), geometry)
    for k in 0..min(lanes, staying.size - batch * lanes) { staying[batch * lanes + k] = flags[k] }
  }

  for done, each in families {
    invariant every quantity, flag in staying {
      flag
        == (method.can_stay(before, after, column.series(quantity, geometry))
          and every f in 0..done {
            not (family.includes(families[f].members, quantity)
              and must_move_all_members(
                families[f].members,
                before,
                after,
                values,
                layout,
                column.index,
              ))
          })
    }

    if each.members.size > 1
        and not sum_holds(column, geometry, each.members, tile, slot, staying) {
      spec earlier = staying
      for i, member in each.members {
        invariant every quantity, flag in staying {
          flag == (earlier[quantity] and not family.includes(each.members[..i], quantity))
        }

        staying[member.quantity] = false
      }
    }
  }
}

// Returns whether each lane's old values, on the new layers, keep its total.
simd fn can_stay(rows: [Row], geometry: Geometry) -> [Bool; lanes] {
  proved require is_nearly_still(geometry), rows.size == geometry.after.size
  claim every k in 0..lanes {
    result[k] == method.can_stay(geometry.before, geometry.after, lane(rows, k))
  }

  (before, after) = (geometry.before, geometry.after)
  thickest = after[find_thickest(after)]

  // These are the change in its total, over H, and its old total, over the thickest new layer.
  // Dividing first keeps them from overflowing.
  var change = [0.0; lanes], scale = [0.0; lanes]
  for layer, row in rows {
    invariant every k in 0..lanes {
      identical((change[k], scale[k]), method.totals(before, after, lane(rows, k), layer))
    }

    if not before[layer] > 0.0 { continue }

    (gain, share) = ((after[layer] - before[layer]) / geometry.old_total, before[layer] / thickest)
    for k in 0..lanes {
      change[k] += gain * row[k]
      scale[k] += share * row[k]
    }
  }

  (low, high) = range(rows, geometry.sources)
  rounding = 32.0 * F64(after.size) * F64.epsilon()
  var flags = [false; lanes]
  for k in 0..lanes {
    // One that changes sign only has the wider bound, and can't use over an eighth of that at rest.
    bound = rounding * scale[k].abs() + 1e-300 * (1.0 + greater(-low[k], high[k]))
    flags[k] = low[k] < 0.0 < high[k] or change[k].abs() <= usable * bound
  }

  flags
}

// Returns whether a family's sum makes no new extremes, even among neighboring layers, if the
// members that can stay do, and the others get the slot's values.
fn sum_holds(
  column: Column,
  geometry: Geometry,
  members: [Member],
  tile: Tile,
  slot: Size,
  staying: [Bool],
) -> Bool {
  spec described = column.described(members, geometry)

  proved require column.suits(geometry), column.has_members(members)
  proved require slot < tile.slots.size, tile.suits(column.layout, geometry.after.size)
  proved require column.is_moved(members, geometry, tile, slot),
    staying.size == column.layout.quantities
  proved require every member in members {
    staying[member.quantity]
      == method.can_stay(geometry.before, geometry.after, column.series(member.quantity, geometry))
  }

  claim result == method.sum_holds(geometry.before, geometry.after, described)

  spec (before, after) = (geometry.before, geometry.after)
  sources = geometry.sources
  (scale, margin) = allowance(column, geometry, members)
  for source, layer in sources {
    invariant every done in 0..source { method.is_near_sums(before, after, described, done) }

    var sum = 0.0
    for done, member in members {
      invariant identical(sum, method.new_sum(before, after, described, layer, done))

      quantity = member.quantity
      value = if staying[quantity] {
        column.at(quantity, layer)
      } else {
        tile.get(slot, quantity, layer)
      }

      sum += member.weight * scale * value
    }

    above = column.sum(geometry, members, scale, sources[max(source - 1, 0)])
    own = column.sum(geometry, members, scale, layer)
    below = column.sum(geometry, members, scale, sources[min(source + 1, sources.size - 1)])
    (low, high) = (lesser(lesser(above, own), below), greater(greater(above, own), below))
    if not low - margin <= sum <= high + margin { return false }
  }

  true
}

// Returns a scale for the weights that keeps a family's sum from overflowing, and how far the sum
// may then be out of range.
fn allowance(column: Column, geometry: Geometry, members: [Member]) -> (F64, F64) {
  spec described = column.described(members, geometry)

  proved require column.suits(geometry), column.has_members(members)
  claim identical(result.0, method_family.scale_of(described))
  claim identical(result.1, method.margin_of(geometry.before, described))

  scale = family.scale(members)
  prove identical(described.map(each => each.weight), members.map(each => each.weight))
  var largest = 0.0
  for done, member in members {
    invariant identical(largest, method.largest_sum(geometry.before, described, done))

    (low, high) = range(column.batch(member.quantity / lanes), geometry.sources)
    k = member.quantity % lanes
    largest += member.weight.abs() * scale * greater(-low[k], high[k])
  }

  terms = 2.0 * F64(geometry.after.size) + F64(members.size)
  (scale, usable * (16.0 * terms * F64.epsilon() * largest + 1e-310))
}

// The part of a stated bound that values which stay may use. The rest covers the rounding in
// working out how much they do use.
const usable = 15.0 / 16.0
