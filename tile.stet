// Holds the values of a few neighboring columns, copied out of the model's array.
part proofs/tile

import ./batch as batches
import ./easing
import ./family { Family, Member }
import ./geometry { Geometry, are_sources }
import ./layout { Layering, Layout }
import ./method/column { gathered, new_value, picked, within }
import ./method/family as method_family
import ./method/profile as method_profile
import ./profile { Parabola }
import ./rows { Batch, Row, lane, lanes }

// Each slot holds one column's batches. Spare lanes in the last batch repeat the last quantity, and
// so need no case of their own.
pub type Tile { pub readonly slots: List<List<Batch>>, batches: Size, layers: Size }
  claim every column in @slots {
    column.size == @batches and every rows in column { rows.size == @layers }
  }

// It has room for all the layout's quantities, in at least this many layers.
pub spec fn Tile.suits(self, layout: Layout, layers: Int) -> Bool {
  @batches == (layout.quantities + lanes - 1) / lanes and layers <= @layers
}

pub spec fn Tile.is_shaped_like(self, other: Tile) -> Bool {
  @slots.size == other.slots.size and @batches == other.batches and @layers == other.layers
}

pub spec fn Tile.differs_only_in(self, slot: Int, start: Tile) -> Bool {
  @is_shaped_like(start) and every other in 0..@slots.size {
    other == slot or identical(@slots[other], start.slots[other])
  }
}

pub spec fn Tile.has_place(self, slot: Int, quantity: Int, layer: Int) -> Bool {
  slot < @slots.size and quantity < @batches * lanes and layer < @layers
}

pub spec fn Tile.value(self, slot: Int, quantity: Int, layer: Int) -> F64 {
  column = @slots.get(slot) else return F64.nan()
  rows = column.get(quantity / lanes) else return F64.nan()
  row = rows.get(layer) else return F64.nan()
  row.get(quantity % lanes) else F64.nan()
}

// A slot has a copy of a column's top `layers` layers.
pub spec fn Tile.holds(
  self,
  slot: Int,
  values: [F64],
  layout: Layout,
  column: Int,
  layers: Int,
) -> Bool {
  0 <= slot < @slots.size and layers <= @layers and every batch in 0..@batches {
    every layer in 0..layers {
      is_row_of(@slots[slot][batch][layer], values, layout, column, batch * lanes, layer)
    }
  }
}

// Makes room for as many columns as are best copied at a time. Where neighboring columns share
// cache lines, copying them together fetches each line once, which is several times as fast.
pub fn Tile.new(layout: Layout, layers: Size) -> Tile {
  proved require layout.has_sizes()
  claim result.suits(layout, layers)
  claim result.slots.size > 0 or layout.columns == 0

  width = if layout.column_stride < layout.layer_stride { 16 } else { 1 }
  count = layout.quantities.ceil_div(lanes)
  slots = List.filled_by(min(width, layout.columns), _ => {
    List.filled_by(count, _ => List.filled(layers, [0.0; lanes]))
  })

  Tile { slots, batches: count, layers }
}

// Copies in the top `layers` layers of `count` columns, from `first` on.
pub simd fn Tile.gather(
  edit self,
  values: [F64],
  layout: Layout,
  first: Size,
  count: Size,
  layers: Size,
) {
  proved require layout.fits(layers, values.size), @suits(layout, layers)
  proved require layers > 0, 0 < count <= @slots.size, first + count <= layout.columns
  claim @is_shaped_like(old self)
  claim every slot in 0..count { @holds(slot, values, layout, first + slot, layers) }

  for batch in 0..@batches {
    spread = Spread(layout, batch)
    for layer in 0..layers {
      for slot in 0..count {
        invariant is_gathered(@slots, values, layout, first, count, layers, batch, layer, slot)

        spread.load(values, layout, first + slot, layer, edit @slots[slot][batch][layer])
      }
    }
  }
}

// Returns whether all of a column's values in these layers can be worked with.
pub fn Tile.is_sound(self, slot: Size, layers: [Size]) -> Bool {
  proved require slot < @slots.size, every layer in layers { layer < @layers }
  claim result == every rows in @slots[slot] {
    every layer in layers {
      every k in 0..lanes { rows[layer][k].abs() <= 1e300 }
    }
  }

  @slots[slot].all(rows => batches.is_sound(rows, layers))
}

// Room to move a column in. It holds nothing from one column to the next.
pub type Scratch {
  means: List<Row>,
  parabolas: List<Parabola>,
  // The parabolas of every batch at once, which only families need.
  profiles: List<List<Parabola>>,
}

pub inline fn Scratch.new(tile: Tile, layers: Size, families: [Family]) -> Scratch {
  claim result.suits(tile, layers, families)

  Scratch {
    means: List.filled(layers, [0.0; lanes]),
    parabolas: List.filled(layers, Parabola.zero()),
    profiles: if families.is_empty() {
      []
    } else {
      List.filled_by(tile.batches, _ => List.filled(layers, Parabola.zero()))
    },
  }
}

// Puts a column's values on its new layers.
pub inline fn Tile.remap(
  edit self,
  slot: Size,
  geometry: Geometry,
  families: [Family],
  edit scratch: Scratch,
) {
  proved require slot < @slots.size,
    geometry.is_weighed(),
    scratch.suits(self, geometry.sources.size, families)
  proved require geometry.after.size <= @layers, every layer in geometry.sources { layer < @layers }
  proved require @is_sound(slot, geometry.sources)
  proved require family.are_unique_in_call(families), @has_members(families)
  claim @is_moved(old self, slot, geometry, families)
  claim @differs_only_in(slot, old self), scratch.is_shaped_like(old scratch)

  edit means = scratch.means[..geometry.sources.size]
  if families.is_empty() {
    @remap_each(slot, geometry, edit means, edit scratch.parabolas[..geometry.sources.size])
  } else {
    @remap_families(slot, geometry, families, edit means, edit scratch.profiles)
  }
}

// Moves one batch at a time.
fn Tile.remap_each(
  edit self,
  slot: Size,
  geometry: Geometry,
  edit means: [Row],
  edit parabolas: [Parabola],
) {
  proved require slot < @slots.size,
    geometry.is_weighed(),
    means.size == parabolas.size == geometry.sources.size
  proved require geometry.after.size <= @layers, every layer in geometry.sources { layer < @layers }
  proved require @is_sound(slot, geometry.sources)
  claim @keeps_range(old self, slot, geometry)
  claim every index, rows in @slots[slot] {
    batches.is_remapped(geometry, (old @slots)[slot][index], rows)
  }

  claim @differs_only_in(slot, old self)

  for index in 0..@batches {
    invariant every later in index..@batches {
      identical(@slots[slot][later], (old @slots)[slot][later])
    }

    batches.remap(geometry, edit @slots[slot][index], edit means, edit parabolas)
  }
}

// Eases each family on the way. Its members may be in any batches, so all of those are fitted
// first.
fn Tile.remap_families(
  edit self,
  slot: Size,
  geometry: Geometry,
  families: [Family],
  edit means: [Row],
  edit profiles: [List<Parabola>],
) {
  proved require slot < @slots.size, geometry.is_weighed(), means.size == geometry.sources.size
  proved require geometry.after.size <= @layers, every layer in geometry.sources { layer < @layers }
  proved require @is_sound(slot, geometry.sources), @fits_in(profiles, geometry.sources.size)
  proved require family.are_unique_in_call(families), @has_members(families)
  claim @keeps_range(old self, slot, geometry)
  claim @is_remapped(old self, slot, geometry, families)
  claim @differs_only_in(slot, old self), easing.have_same_shape(profiles, old profiles)

  layers = geometry.sources.size
  for index in 0..@batches {
    invariant easing.have_same_shape(profiles, old profiles)

    batches.pick(geometry, @slots[slot][index], edit means)
    batches.fit(geometry, means, edit profiles[index][..layers])
  }

  spec fitted = profiles
  easing.ease_all(families, edit profiles, layers)
  for index in 0..@batches {
    invariant every done in 0..index {
      batches.is_averaged(
        geometry,
        profiles[done][..layers],
        (old @slots)[slot][done],
        @slots[slot][done],
      )
    }

    batches.pick(geometry, @slots[slot][index], edit means)
    batches.average(geometry, means, profiles[index][..layers], edit @slots[slot][index])
  }

  proof halves_make_the_method(old self, self, slot, geometry, families, fitted, profiles)
}

pub inline fn Tile.get(self, slot: Size, quantity: Size, layer: Size) -> F64 {
  proved require @has_place(slot, quantity, layer)
  claim identical(result, @value(slot, quantity, layer))

  @slots[slot][quantity / lanes][layer][quantity % lanes]
}

// Replaces `copied` with the top `layers` layers of a slot's batches, one batch after another.
pub fn Tile.copy_out(self, slot: Size, layers: Size, edit copied: List<Row>) {
  proved require slot < @slots.size, layers <= @layers
  claim @is_copied(slot, layers, copied, @slots[slot].size)

  copied.clear()
  for rows in @slots[slot] { copied.extend(rows[..layers]) }
}

// In one of a slot's batches, the chosen lanes get the values that they have in `rows`.
pub fn Tile.set_lanes(edit self, slot: Size, batch: Size, rows: [Row], chosen: [Bool; lanes]) {
  proved require slot < @slots.size, batch < @batches, rows.size <= @layers
  claim @differs_only_in(slot, old self)
  claim every q in 0..@batches * lanes {
    every l in 0..rows.size {
      identical(
        @value(slot, q, l),
        if q / lanes == batch and chosen[q % lanes] {
          rows[l][q % lanes]
        } else {
          (old self).value(slot, q, l)
        },
      )
    }
  }

  batches.set_lanes(edit @slots[slot][batch][..rows.size], rows, chosen)
}

// Copies out the top `layers` layers of the columns in `moved`. Slot 0 is the column `first`.
pub simd fn Tile.scatter(
  self,
  edit values: [F64],
  layout: Layout,
  first: Size,
  moved: [Size],
  layers: Size,
) {
  proved require layout.fits(layers, values.size), @suits(layout, layers)
  proved require layers > 0, first < layout.columns
  proved require every slot in moved { slot < @slots.size and first + slot < layout.columns }
  proved require layout.is_one_to_one(layers)
  claim changes_only(layout, first, moved, layers, old values, values)
  claim every slot in moved {
    every quantity in 0..layout.quantities {
      every layer in 0..layers {
        identical(
          layout.value(values, first + slot, quantity, layer),
          @value(slot, quantity, layer),
        )
      }
    }
  }

  for batch in 0..@batches {
    spread = Spread(layout, batch)
    for layer in 0..layers {
      for done, slot in moved {
        invariant @is_scattered(values, layout, first, moved, layers, batch, layer, done)

        spec earlier = values
        spread.store(@slots[slot][batch][layer], edit values, layout, first + slot, layer)
        proof leaves_other_values(
          layout,
          layers,
          earlier,
          values,
          first + slot,
          spread.quantity,
          spread.count,
          layer,
        )
      }
    }
  }
}

// The two arrays differ only in the top `layers` layers of the columns in `moved`.
pub spec fn changes_only(
  layout: Layout,
  first: Int,
  moved: [Size],
  layers: Int,
  start: [F64],
  end: [F64],
) -> Bool {
  end.size == start.size and every index in 0..end.size {
    identical(end[index], start[index])
      or any slot in moved { layout.is_in_column(index, first + slot, layers) }
  }
}

// Where a batch's quantities are in the model's array. Each is `step` after the one before, and the
// last is `reach` after the first.
data Spread { quantity: Size, count: Size, step: Size, reach: Size }

spec fn Spread.suits(self, layout: Layout) -> Bool {
  layout.has_sizes()
    and @count > 0
    and @count == min(lanes, layout.quantities - @quantity)
    and @step == layout.quantity_stride
    and @reach == (@count - 1) * @step
}

inline fn Spread.new(layout: Layout, batch: Size) -> Spread {
  proved require layout.has_sizes(), batch * lanes < layout.quantities
  proved require layout.place(0, layout.quantities - 1, 0) <= 1 << 56
  claim result.suits(layout) and result.quantity == batch * lanes

  quantity = batch * lanes
  count = min(lanes, layout.quantities - quantity)
  step = layout.quantity_stride
  Spread { quantity, count, step, reach: (count - 1) * step }
}

// This and `store` slice first, so that a row takes one test of its bounds, and not one for each
// lane.
inline fn Spread.load(
  self,
  values: [F64],
  layout: Layout,
  column: Size,
  layer: Size,
  edit row: Row,
) {
  proved require @suits(layout), layout.place(column, @quantity + @count - 1, layer) < values.size
  claim is_row_of(row, values, layout, column, @quantity, layer)

  window = values[layout.index(column, @quantity, layer)..][..@reach + 1]
  for k in 0..lanes { row[k] = window[min(k * @step, @reach)] }
}

inline fn Spread.store(
  self,
  row: Row,
  edit values: [F64],
  layout: Layout,
  column: Size,
  layer: Size,
) {
  proved require @suits(layout), layout.place(column, @quantity + @count - 1, layer) < values.size
  proved require @step > 0 or @count == 1
  claim every quantity in @quantity..@quantity + @count {
    identical(layout.value(values, column, quantity, layer), row[quantity - @quantity])
  }

  claim every index in 0..values.size {
    identical(values[index], (old values)[index]) or any quantity in @quantity..@quantity + @count {
      index == layout.place(column, quantity, layer)
    }
  }

  start = layout.index(column, @quantity, layer)
  edit window = values[start..][..@reach + 1]

  // The spare lanes go first, so that the last quantity's own lane has the last word.
  for k in reverse 0..lanes {
    prove start + min(k * @step, @reach)
      == layout.place(column, @quantity + min(k, @count - 1), layer)
    window[min(k * @step, @reach)] = row[k]
  }
}
