// The terms and lemmas that tie a tile to the columns that it copies.
part of tile

spec fn is_row_of(
  row: Row,
  values: [F64],
  layout: Layout,
  column: Int,
  quantity: Int,
  layer: Int,
) -> Bool {
  every k in 0..lanes {
    identical(row[k], layout.value(values, column, min(quantity + k, layout.quantities - 1), layer))
  }
}

// `gather` has copied each row that comes before this batch, layer and slot.
spec fn is_gathered(
  slots: [List<Batch>],
  values: [F64],
  layout: Layout,
  first: Int,
  count: Int,
  layers: Int,
  batch: Int,
  layer: Int,
  slot: Int,
) -> Bool {
  every s, column in slots {
    every b, rows in column {
      every l, row in rows {
        if s < count
            and l < layers
            and (b < batch or (b == batch and (l < layer or (l == layer and s < slot)))) {
          is_row_of(row, values, layout, first + s, b * lanes, l)
        }
      }
    }
  }
}

// `scatter` has copied each row that comes before this batch, layer and item of `moved`.
spec fn Tile.is_scattered(
  self,
  values: [F64],
  layout: Layout,
  first: Int,
  moved: [Size],
  layers: Int,
  batch: Int,
  layer: Int,
  done: Int,
) -> Bool {
  every i, slot in moved {
    every q in 0..layout.quantities {
      every l in 0..layers {
        if q / lanes < batch or (q / lanes == batch and (l < layer or (l == layer and i < done))) {
          identical(layout.value(values, first + slot, q, l), @value(slot, q, l))
        }
      }
    }
  }
}

// Testing a column's copy tests each of its quantities.
pub proof fn copy_is_as_sound(
  tile: Tile,
  slot: Size,
  values: [F64],
  layout: Layout,
  column: Int,
  layers: Int,
  sources: [Size],
) {
  require layout.has_sizes(),
    tile.suits(layout, layers),
    tile.holds(slot, values, layout, column, layers)
  require every layer in sources { layer < layers }
  claim tile.is_sound(slot, sources) == every quantity in 0..layout.quantities {
    every layer in sources { layout.value(values, column, quantity, layer).abs() <= 1e300 }
  }

  prove every quantity in 0..layout.quantities {
    every layer in sources {
      identical(
        tile.slots[slot][quantity / lanes][layer][quantity % lanes],
        layout.value(values, column, quantity, layer),
      )
    }
  }
}

// A slot's values are in the range that each quantity has in a column of `values`.
pub spec fn Tile.is_in_range(
  self,
  slot: Int,
  layers: Int,
  values: [F64],
  layout: Layout,
  column: Int,
  thickness: [F64],
) -> Bool {
  every quantity in 0..layout.quantities {
    every layer in 0..layers {
      layout.is_in_range(@value(slot, quantity, layer), values, column, quantity, thickness)
    }
  }
}

// What's in the range of a column's copy is in the range of the column.
pub proof fn copy_has_same_range(
  start: Tile,
  end: Tile,
  slot: Size,
  geometry: Geometry,
  values: [F64],
  layout: Layout,
  column: Int,
  thickness: [F64],
) {
  require layout.has_sizes(), start.suits(layout, geometry.after.size), end.is_shaped_like(start)
  require start.holds(slot, values, layout, column, thickness.size),
    are_sources(geometry.sources, thickness)
  require every index, rows in end.slots[slot] {
    every layer in 0..geometry.after.size {
      every k in 0..lanes {
        batches.is_in_range(rows[layer][k], start.slots[slot][index], geometry.sources, k)
      }
    }
  }

  claim end.is_in_range(slot, geometry.after.size, values, layout, column, thickness)
}

// A slot has the method's answers for a column of `values`.
pub spec fn Tile.has_answers(
  self,
  slot: Int,
  before: Layering,
  after: Layering,
  values: [F64],
  layout: Layout,
  column: Int,
) -> Bool {
  every quantity in 0..layout.quantities {
    series = layout.series(values, column, quantity, before.layers)
    every layer in 0..after.layers {
      identical(
        @value(slot, quantity, layer),
        new_value(before.of(column), after.of(column), series, layer),
      )
    }
  }
}

// The answers for a column's copy are those for the column.
pub proof fn copy_has_same_answers(
  start: Tile,
  end: Tile,
  slot: Size,
  geometry: Geometry,
  before: Layering,
  after: Layering,
  values: [F64],
  layout: Layout,
  column: Int,
) {
  require layout.has_sizes(), start.suits(layout, after.layers), end.is_shaped_like(start)
  require start.holds(slot, values, layout, column, before.layers)
  require geometry.is_read(before.layers, after.layers),
    geometry.describes(before.of(column), after.of(column))
  require every index, rows in end.slots[slot] {
    batches.is_remapped(geometry, start.slots[slot][index], rows)
  }

  claim end.has_answers(slot, before, after, values, layout, column)

  prove every quantity in 0..layout.quantities {
    identical(
      picked(lane(start.slots[slot][quantity / lanes], quantity % lanes), geometry.sources),
      picked(layout.series(values, column, quantity, before.layers), geometry.sources),
    )
  }
}

// Writing some of a layer's quantities leaves every other value alone.
proof fn leaves_other_values(
  layout: Layout,
  layers: Int,
  start: [F64],
  end: [F64],
  column: Int,
  quantity: Int,
  count: Int,
  layer: Int,
) {
  require layout.is_one_to_one(layers), end.size == start.size
  require 0 <= column < layout.columns,
    0 <= quantity,
    quantity + count <= layout.quantities,
    0 <= layer < layers
  require every index in 0..end.size {
    identical(end[index], start[index])
      or any q in quantity..quantity + count { index == layout.place(column, q, layer) }
  }

  claim every c in 0..layout.columns {
    every q in 0..layout.quantities {
      every l in 0..layers {
        (c == column and quantity <= q < quantity + count and l == layer)
          or identical(layout.value(end, c, q, l), layout.value(start, c, q, l))
      }
    }
  }
}
