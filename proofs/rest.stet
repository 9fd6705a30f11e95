// The terms and lemmas that tie a column at rest to the method.
part of rest

// In a column at rest, the quantity can stay, and its family's sum doesn't need it to be moved.
pub spec fn stays(
  families: [Family],
  before: [F64],
  after: [F64],
  values: [F64],
  layout: Layout,
  column: Int,
  quantity: Int,
) -> Bool {
  method.is_at_rest(before, after)
    and method.can_stay(before, after, layout.series(values, column, quantity, before.size))
    and every each in families {
      not (family.includes(each.members, quantity)
        and must_move_all_members(each.members, before, after, values, layout, column))
    }
}

// The family's sum would go wrong if just the members that can stay did.
pub spec fn must_move_all_members(
  members: [Member],
  before: [F64],
  after: [F64],
  values: [F64],
  layout: Layout,
  column: Int,
) -> Bool {
  opaque

  described = members.map(member => member.in_column(values, layout, column, before.size))
  members.size > 1 and not method.sum_holds(before, after, described)
}

// `x` has a quantity's old bits if it stays, and otherwise those that the method gives.
pub spec fn is_outcome(
  x: F64,
  families: [Family],
  before: Layering,
  after: Layering,
  values: [F64],
  layout: Layout,
  column: Int,
  quantity: Int,
  layer: Int,
) -> Bool {
  opaque

  if stays(families, before.of(column), after.of(column), values, layout, column, quantity) {
    identical(x, layout.value(values, column, quantity, layer))
  } else {
    family.is_answer(x, families, before, after, values, layout, column, quantity, layer)
  }
}

// `x` is in the quantity's range, or else is what a layer at rest held, which has no air and had
// none.
pub spec fn is_no_extreme(
  x: F64,
  before: [F64],
  after: [F64],
  values: [F64],
  layout: Layout,
  column: Int,
  quantity: Int,
  layer: Int,
) -> Bool {
  opaque

  layout.is_in_range(x, values, column, quantity, before)
    or (method.is_at_rest(before, after)
      and method.is_empty(before, after, layer)
      and identical(x, layout.value(values, column, quantity, layer)))
}

// A slot has the values that a column should end with.
pub spec fn is_settled(call: Call, column: Int, tile: Tile, slot: Int) -> Bool {
  (before, after, values, layout) = (call.before(), call.after(), call.values(), call.grid.layout)
  every quantity in 0..layout.quantities {
    every layer in 0..after.layers {
      x = tile.value(slot, quantity, layer)
      is_outcome(x, call.families, before, after, values, layout, column, quantity, layer)
        and is_no_extreme(
          x,
          before.of(column),
          after.of(column),
          values,
          layout,
          column,
          quantity,
          layer,
        )
    }
  }
}

// Putting back just the quantities that stay, if there are any, settles a column that was
// moved.
proof fn is_settled_by_putting_back(call: Call, column: Int, moved: Tile, tile: Tile, slot: Int) {
  spec (before, after) = (call.before().of(column), call.after().of(column))
  spec (values, layout) = (call.values(), call.grid.layout)

  require call.is_moved(column, moved, slot), layout.has_sound_values(values, column, before)
  require is_put_back(
    moved, tile, slot, call.families, before, after, values, layout, column, layout.quantities,
  )

  claim is_settled(call, column, tile, slot)
}

// Of the first `count` quantities, those that stay have their old values. All else is as moved.
pub spec fn is_put_back(
  moved: Tile,
  tile: Tile,
  slot: Int,
  families: [Family],
  before: [F64],
  after: [F64],
  values: [F64],
  layout: Layout,
  column: Int,
  count: Int,
) -> Bool {
  every quantity in 0..layout.quantities {
    every layer in 0..after.size {
      identical(
        tile.value(slot, quantity, layer),
        if quantity < count and stays(families, before, after, values, layout, column, quantity) {
          layout.value(values, column, quantity, layer)
        } else {
          moved.value(slot, quantity, layer)
        },
      )
    }
  }
}

// It holds a column that's nearly still.
spec fn is_nearly_still(geometry: Geometry) -> Bool {
  layers = geometry.after.size
  geometry.before.size == layers <= 1_000_000
    and geometry.is_read(layers, layers)
    and geometry.describes(geometry.before, geometry.after)
    and geometry.motion is :nearly_still
}

pub spec fn Saved.suits(self, call: Call) -> Bool {
  call.families.is_empty() or @staying.size == call.grid.layout.quantities
}

pub spec fn Saved.holds(self, call: Call, column: Int) -> Bool {
  is_copy_of(@rows, call.grid.before.layers, call.values(), call.grid.layout, column)
}

// It has the values that the column had at the start of the call.
spec fn Column.is_copy(self) -> Bool { is_copy_of(@rows, @layers, @start, @layout, @index) }

// `rows` has a column's batches, one after another.
spec fn is_copy_of(rows: [Row], layers: Int, values: [F64], layout: Layout, column: Int) -> Bool {
  layout.has_sizes()
    and layers >= 0
    and rows.size == (layout.quantities + lanes - 1) / lanes * layers
    and every quantity in 0..layout.quantities {
      identical(
        lane(rows[quantity / lanes * layers..][..layers], quantity % lanes),
        layout.series(values, column, quantity, layers),
      )
    }
}

// A copy of a slot that holds a column is a copy of that column.
proof fn copies_agree(rows: [Row], call: Call, column: Size, tile: Tile, slot: Size) {
  spec (layout, layers) = (call.grid.layout, call.grid.before.layers)

  require layout.has_sizes(), tile.suits(layout, layers), call.is_gathered(column, tile, slot)
  require tile.is_copied(slot, layers, rows, tile.slots[slot].size)

  claim is_copy_of(rows, layers, call.values(), layout, column)

  prove every quantity in 0..layout.quantities {
    identical(
      rows[quantity / lanes * layers..][..layers],
      tile.slots[slot][quantity / lanes][..layers],
    )
  }
}

spec fn Column.suits(self, geometry: Geometry) -> Bool {
  is_nearly_still(geometry) and @layers == geometry.after.size and @is_copy()
}

spec fn Column.series(self, quantity: Int, geometry: Geometry) -> [F64] {
  @layout.series(@start, @index, quantity, geometry.before.size)
}

spec fn Column.has_members(self, members: [Member]) -> Bool {
  every member in members { 0 <= member.quantity < @layout.quantities }
}

spec fn Column.described(
  self,
  members: [Member],
  geometry: Geometry,
) -> [method_family.Member<F64>] {
  members.map(member => member.in_column(@start, @layout, @index, geometry.before.size))
}

// The slot has the method's answers for these members.
spec fn Column.is_moved(
  self,
  members: [Member],
  geometry: Geometry,
  tile: Tile,
  slot: Int,
) -> Bool {
  described = @described(members, geometry)
  every i, member in members {
    every layer in 0..geometry.after.size {
      identical(
        tile.value(slot, member.quantity, layer),
        method_family.member_value(geometry.before, geometry.after, described, described[i], layer),
      )
    }
  }
}

// The answers for a column's families are those for each one's members.
proof fn members_are_moved(
  column: Column,
  geometry: Geometry,
  families: [Family],
  tile: Tile,
  slot: Int,
  before: Layering,
  after: Layering,
) {
  require geometry.describes(before.of(column.index), after.of(column.index)),
    geometry.is_read(before.layers, after.layers)
  require family.has_no_fault(families, column.layout.quantities), before.layers >= 0
  require tile.has_answers(slot, families, before, after, column.start, column.layout, column.index)

  claim every each in families {
    if each.members.size > 1 { column.is_moved(each.members, geometry, tile, slot) }
  }
}
