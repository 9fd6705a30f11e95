// The terms that say how far a call has come.
part of air

// The columns before `first` are finished, in the list and in the array, and the rest are
// untouched.
spec fn has_reached(call: Call, first: Int, refusals: [Refusal], array: [F64]) -> Bool {
  (grid, layout) = (call.grid, call.grid.layout)
  (before, after, start, end) =
    (call.before(), call.after(), call.values(), tail(array, grid.first_value))
  first <= layout.columns
    and grid.changes_only_new_layers(call.start, array)
    and lists_faults(refusals, first, before, after, start, layout, grid.tolerance)
    and every column in 0..layout.columns {
      if column >= first or call.fault(column) is not none or call.is_still(column) {
        layout.is_untouched(column, max(before.layers, after.layers), start, end)
      } else {
        follows_method_in(call.families, before, after, start, end, layout, column)
          and stays_in_range(before, after, start, end, layout, column)
      }
    }
}

// Of a tile's first `count` columns, `moved` has the slots of just those that have to be copied
// out, and they're ready to be. The list has the faults up to there.
spec fn is_ready(
  call: Call,
  first: Int,
  count: Int,
  tile: Tile,
  moved: [Size],
  refusals: [Refusal],
) -> Bool {
  grid = call.grid
  lists_faults(
    refusals,
    first + count,
    call.before(),
    call.after(),
    call.values(),
    grid.layout,
    grid.tolerance,
  )
    and (every slot in moved {
      slot < count and call.fault(first + slot) is none and not call.is_still(first + slot)
    })
    and (every slot in moved { is_settled(call, first + slot, tile, slot) })
    and every column in first..first + count {
      call.fault(column) is not none
        or call.is_still(column)
        or any slot in moved { first + slot == column }
    }
}

// Copying out the columns that were moved finishes a tile.
proof fn tile_is_finished(
  call: Call,
  first: Size,
  count: Size,
  tile: Tile,
  moved: [Size],
  earlier: [Refusal],
  refusals: [Refusal],
  unwritten: [F64],
  array: [F64],
) {
  spec (before, after, values, layout) =
    (call.before(), call.after(), call.values(), call.grid.layout)

  require call.is_checked(),
    first + count <= layout.columns,
    array.size == unwritten.size == call.start.size
  require has_reached(call, first, earlier, unwritten),
    is_ready(call, first, count, tile, moved, refusals)
  require call.grid.changes_only_new_layers(call.start, array)
  require changes_only(
    layout,
    first,
    moved,
    after.layers,
    tail(unwritten, call.grid.first_value),
    tail(array, call.grid.first_value),
  )
  require every slot in moved {
    every quantity in 0..layout.quantities {
      every layer in 0..after.layers {
        identical(
          layout.value(tail(array, call.grid.first_value), first + slot, quantity, layer),
          tile.value(slot, quantity, layer),
        )
      }
    }
  }

  claim has_reached(call, first + count, refusals, array)

  (start, end) = (tail(unwritten, call.grid.first_value), tail(array, call.grid.first_value))
  prove every column in 0..layout.columns {
    (any slot in moved { first + slot == column })
      or layout.is_untouched(column, max(before.layers, after.layers), start, end)
  }

  prove every slot in moved {
    stays_in_range(before, after, values, end, layout, first + slot)
      and follows_method_in(call.families, before, after, values, end, layout, first + slot)
  }
}
