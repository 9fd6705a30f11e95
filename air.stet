// Moves quantities between two layerings of the same columns of air.
part proofs/air

must not panic

import ./call { Call }
import ./family { Family }
import ./geometry { Reason, fault }
import ./grid { Grid, keeps_thicknesses, tail, tail_start }
import ./layout { Layering, Layout, BadLayout }
import ./method/column { new_value }
import ./method/rest as method_rest { can_stay, is_at_rest, is_still }
import ./rest { is_settled }
import ./tile { Tile, changes_only }
import ./workspace { Workspace }

// A column that was left untouched. The call's first column is 0.
pub data Refusal { column: Size, reason: Reason }

// The refusals are just those that the first `columns` columns call for, in order.
spec fn lists_faults(
  refusals: [Refusal],
  columns: Int,
  before: Layering,
  after: Layering,
  values: [F64],
  layout: Layout,
  tolerance: F64,
) -> Bool {
  (every refusal in refusals {
    refusal.column < columns
      and fault(before, after, values, layout, tolerance, refusal.column) == refusal.reason
  })
    and (every column in 0..columns {
      fault(before, after, values, layout, tolerance, column) is none or is_listed(refusals, column)
    })
    and every i in 1..refusals.size { refusals[i - 1].column < refusals[i].column }
}

// Each of a column's new values is in the range that its quantity had at the start. At rest, a
// layer that has no air and had none may keep what it held instead.
spec fn stays_in_range(
  before: Layering,
  after: Layering,
  start: [F64],
  end: [F64],
  layout: Layout,
  column: Int,
) -> Bool {
  every quantity in 0..layout.quantities {
    every layer in 0..after.layers {
      x = layout.value(end, column, quantity, layer)
      rest.is_no_extreme(
        x,
        before.of(column),
        after.of(column),
        start,
        layout,
        column,
        quantity,
        layer,
      )
    }
  }
}

// Each of a column's new values has the bits that the method gives, from nothing but the column's
// thicknesses and that quantity's values in it. Those are its old bits if it's at rest and can
// stay.
spec fn follows_method(
  before: Layering,
  after: Layering,
  start: [F64],
  end: [F64],
  layout: Layout,
  column: Int,
) -> Bool {
  every quantity in 0..layout.quantities {
    values = layout.series(start, column, quantity, before.layers)
    (from, to) = (before.of(column), after.of(column))
    every layer in 0..after.layers {
      identical(
        layout.value(end, column, quantity, layer),
        if is_at_rest(from, to) and can_stay(from, to, values) {
          layout.value(start, column, quantity, layer)
        } else {
          new_value(from, to, values, layer)
        },
      )
    }
  }
}

// The same, where the members of a family depend on each other's values and weights too.
spec fn follows_method_in(
  families: [Family],
  before: Layering,
  after: Layering,
  start: [F64],
  end: [F64],
  layout: Layout,
  column: Int,
) -> Bool {
  every quantity in 0..layout.quantities {
    every layer in 0..after.layers {
      x = layout.value(end, column, quantity, layer)
      rest.is_outcome(x, families, before, after, start, layout, column, quantity, layer)
    }
  }
}

spec fn is_listed(refusals: [Refusal], column: Int) -> Bool {
  any refusal in refusals { refusal.column == column }
}

// Moves each column's values from the layers of `before` to those of `after`, in place. A value is
// an amount for each unit of thickness, such as a temperature or a mixing ratio.
//
// A column is at rest if its layers each differ by no more than 4 ε of its total, and no empty one
// gains air. Its quantities stay, which means that they keep their bits, apart from any that would
// then lose its total. README.md says more.
//
// Returns the columns that it refused, in order. If it fails, or runs out of memory, it has
// changed nothing. Pass all of a column's quantities in one call, or it may be refused for some and
// moved for the rest.
//
// From C, the call aborts if either array of thicknesses overlaps `values`, even if they only lie
// in the gaps between its strides. For such a grid, call `air_remap_grid` instead, which also
// takes a tolerance.
//
// From C, this call and the others can wipe the floating-point exception flags. To keep them, put
// `fegetenv` before the call and `fesetenv` after it.
export fn remap(
  before: Layering,
  after: Layering,
  edit values: [F64],
  layout: Layout,
) -> List<Refusal> fails BadLayout {
  spec layers = max(before.layers, after.layers)

  claim terminates

  // It fails just when the layout has a fault, and then names one that it has.
  claim succeeds == layout.has_no_fault(before, after, values.size)
  claim if fails problem { layout.has_fault(problem, before, after, values.size) }
  claim if fails { identical(values, old values) }

  claim if succeeds {
    lists_faults(result, layout.columns, before, after, old values, layout, 0.0)
  }

  // A column that's listed is untouched, and so is one at rest whose layers all change by very
  // little of their own thickness. Any other gets the method's answers, apart from the quantities
  // that can stay at rest, and no new extremes.
  claim if succeeds {
    every column in 0..layout.columns {
      if is_listed(result, column) or is_still(before.of(column), after.of(column)) {
        layout.is_untouched(column, layers, old values, values)
      } else {
        follows_method(before, after, old values, values, layout, column)
          and stays_in_range(before, after, old values, values, layout, column)
      }
    }
  }

  // Nothing changes but the columns' new layers.
  claim every index in 0..values.size {
    identical(values[index], (old values)[index])
      or any column in 0..layout.columns { layout.is_in_column(index, column, after.layers) }
  }

  remap_grid(Grid(before, after, layout), edit values)
}

// Does what `remap` does, for a grid that may give a tolerance, and whose thicknesses may lie in
// `array`, among the values. It's as if they had been copied out first, and none of them changes.
//
// From C, the call aborts if thicknesses that are said to be `apart` overlap `array`. Say that
// they're `among_values` instead. The grid itself has to be outside `array` too.
export inline fn remap_grid(grid: Grid, edit array: [F64]) -> List<Refusal> fails BadLayout {
  spec before = grid.before.within(old array)
  spec after = grid.after.within(old array)
  spec values = tail(old array, grid.first_value)
  spec layers = max(before.layers, after.layers)

  claim terminates

  // It fails just when the grid has a fault, and then names one that it has.
  claim succeeds == grid.has_no_fault(old array)
  claim if fails problem { grid.has_fault(problem, old array) }
  claim if fails { identical(array, old array) }

  claim if succeeds {
    lists_faults(result, grid.layout.columns, before, after, values, grid.layout, grid.tolerance)
  }

  // A column that's listed is untouched, and so is one at rest whose layers all change by very
  // little of their own thickness. Any other gets the method's answers, apart from the quantities
  // that can stay at rest, and no new extremes.
  claim if succeeds {
    end = tail(array, grid.first_value)
    every column in 0..grid.layout.columns {
      if is_listed(result, column) or is_still(before.of(column), after.of(column)) {
        grid.layout.is_untouched(column, layers, values, end)
      } else {
        follows_method(before, after, values, end, grid.layout, column)
          and stays_in_range(before, after, values, end, grid.layout, column)
      }
    }
  }

  // Nothing changes but the columns' new layers, and so no thickness does.
  claim grid.changes_only_new_layers(old array, array)
  claim every column in 0..grid.layout.columns {
    identical(grid.before.within(array).of(column), before.of(column))
      and identical(grid.after.within(array).of(column), after.of(column))
  }

  remap_families(grid, [], edit array)
}

// Does what `remap_grid` does, and keeps each family's sum in the range that it had in its column,
// within rounding. Each member still keeps its own total and its own range. A quantity that's in no
// family, or alone in one, gets the bits that `remap_grid` gives.
//
// From C, the families and their members have to be outside `array`, as the grid does.
export inline fn remap_families(grid: Grid, families: [Family], edit array: [F64]) -> List<Refusal>
    fails BadLayout {
  spec before = grid.before.within(old array)
  spec after = grid.after.within(old array)
  spec values = tail(old array, grid.first_value)
  spec layers = max(before.layers, after.layers)

  claim terminates

  // It fails just when the grid or a family has a fault, and then names one that's there.
  claim succeeds
    == (grid.has_no_fault(old array) and family.has_no_fault(families, grid.layout.quantities))
  claim if fails problem {
    grid.has_fault(problem, old array)
      or family.has_fault(families, problem, grid.layout.quantities)
  }

  claim if fails { identical(array, old array) }

  // The families have no say in which columns are listed.
  claim if succeeds {
    lists_faults(result, grid.layout.columns, before, after, values, grid.layout, grid.tolerance)
  }

  // A column that's listed is untouched, and so is one at rest whose layers all change by very
  // little of their own thickness. Any other gets the method's answers, apart from the quantities
  // that can stay at rest, and no new extremes.
  claim if succeeds {
    end = tail(array, grid.first_value)
    every column in 0..grid.layout.columns {
      if is_listed(result, column) or is_still(before.of(column), after.of(column)) {
        grid.layout.is_untouched(column, layers, values, end)
      } else {
        follows_method_in(families, before, after, values, end, grid.layout, column)
          and stays_in_range(before, after, values, end, grid.layout, column)
      }
    }
  }

  // Nothing changes but the columns' new layers, and so no thickness does.
  claim grid.changes_only_new_layers(old array, array)
  claim every column in 0..grid.layout.columns {
    identical(grid.before.within(array).of(column), before.of(column))
      and identical(grid.after.within(array).of(column), after.of(column))
  }

  // This function, and the helpers that it calls for each column, are inline so that the other
  // calls get copies that spend no time on families, and `remap` none on where the thicknesses are.
  grid.check(array)
  family.check(families, grid.layout.quantities)
  if grid.layout.columns == 0 { return [] }  // It may have too many quantities to make room for.

  // All the memory is taken before any value changes. If it ran out later, the model couldn't tell
  // which columns had been moved.
  call = Call(grid, families, array)
  var tile = Tile(grid.layout, max(grid.before.layers, grid.after.layers))
  var workspace = Workspace(call, tile), refusals = List<Refusal>(), moved = List<Size>()
  refusals.reserve(grid.layout.columns)
  moved.reserve(tile.slots.size)

  var first = 0
  while first < grid.layout.columns {
    invariant workspace.suits(call, tile)
      and tile.slots.size > 0
      and has_reached(call, first, refusals, array)

    count = min(tile.slots.size, grid.layout.columns - first)
    remap_tile(call, first, count, edit array, edit refusals, edit tile, edit workspace, edit moved)
    first += count
  }

  proof keeps_thicknesses(grid, grid.before, old array, array)
  proof keeps_thicknesses(grid, grid.after, old array, array)
  refusals
}

// Remaps `count` columns from `first` on, and lists those that it refuses. The last three
// parameters are room to work in.
inline fn remap_tile(
  call: Call,
  first: Size,
  count: Size,
  edit array: [F64],
  edit refusals: List<Refusal>,
  edit tile: Tile,
  edit workspace: Workspace,
  edit moved: List<Size>,
) {
  proved require workspace.suits(call, tile), has_reached(call, first, refusals, array)
  proved require 0 < count <= tile.slots.size, first + count <= call.grid.layout.columns
  claim workspace.suits(call, tile), tile.is_shaped_like(old tile)
  claim has_reached(call, first + count, refusals, array)

  (grid, start) = (call.grid, tail_start(call.grid.first_value, array.size))
  tile.gather(array[start..], grid.layout, first, count, grid.before.layers)
  moved.clear()
  for slot in 0..count {
    invariant workspace.suits(call, tile) and tile.is_shaped_like(old tile)
    invariant is_ready(call, first, slot, tile, moved, refusals)
    invariant every later in slot..count { call.is_gathered(first + later, tile, later) }

    match workspace.remap(call, array, first + slot, edit tile, slot) {
      :refused(reason) => refusals.push(Refusal { column: first + slot, reason })
      :still => {}
      :moved => moved.push(slot)
    }
  }

  tile.scatter(edit array[start..], grid.layout, first, moved, grid.after.layers)
  proof tile_is_finished(call, first, count, tile, moved, old refusals, refusals, old array, array)
}
