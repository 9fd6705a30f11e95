// Takes one column through its steps, once it has been copied into a tile.
part proofs/workspace

import ./call { Call }
import ./geometry { Geometry, Reason }
import ./grid { keeps_thicknesses }
import ./rest { Saved, is_settled }
import ./tile {
  Scratch, Tile, copy_is_as_sound, copy_has_same_answers, copy_has_same_families,
  copy_has_same_range,
}

// What became of a column. Only one that's moved has to be copied out of its tile.
pub type Outcome = refused(Reason) | still | moved

// All the room that a column needs, apart from its tile. It's used again for each.
pub type Workspace { geometry: Geometry, scratch: Scratch, saved: Saved }

pub inline fn Workspace.new(call: Call, tile: Tile) -> Workspace {
  proved require call.is_checked(), call.suits(tile)
  claim result.suits(call, tile)

  Workspace {
    geometry: Geometry(call.grid.before.layers, call.grid.after.layers),
    scratch: Scratch(tile, call.grid.before.layers, call.families),
    saved: Saved(call),
  }
}

// Remaps the column that's in `slot`. It only reads thicknesses from `array`.
pub inline fn Workspace.remap(
  edit self,
  call: Call,
  array: [F64],
  column: Size,
  edit tile: Tile,
  slot: Size,
) -> Outcome {
  proved require @suits(call, tile), call.grid.changes_only_new_layers(call.start, array)
  proved require column < call.grid.layout.columns, call.is_gathered(column, tile, slot)
  claim match result {
    :refused(reason) => call.fault(column) == reason
    :still => call.fault(column) is none and call.is_still(column)
    :moved => call.fault(column) is none
      and not call.is_still(column)
      and is_settled(call, column, tile, slot)
  }

  claim @suits(call, tile), tile.differs_only_in(slot, old tile)

  if inspect(call, array, column, tile, slot, edit @geometry) is some(reason) {
    return :refused(reason)
  }

  if @geometry.motion is :still { return :still }

  // A column that's nearly still is moved like any other, and then what can stay is put back.
  is_nearly_still = @geometry.motion is :nearly_still
  if is_nearly_still { @saved.copy_from(call, column, tile, slot) }
  @geometry.weigh()
  tile.remap(slot, @geometry, call.families, edit @scratch)
  proof column_is_moved(call, column, @geometry, old tile, tile, slot)
  if is_nearly_still { @saved.put_back(call, column, @geometry, edit tile, slot) }
  :moved
}

// Reads a column's geometry, and returns why the column should be refused, if it should.
inline fn inspect(
  call: Call,
  array: [F64],
  column: Size,
  tile: Tile,
  slot: Size,
  edit geometry: Geometry,
) -> Reason? {
  proved require call.is_checked(), call.grid.changes_only_new_layers(call.start, array)
  proved require column < call.grid.layout.columns,
    call.suits(tile),
    call.is_gathered(column, tile, slot)
  claim result == call.fault(column)
  claim if result is none {
    call.is_accepted(column, geometry) and tile.is_sound(slot, geometry.sources)
  }

  spec layout = call.grid.layout
  grid = call.grid
  (before, after) = (grid.before.within(array), grid.after.within(array))
  proof keeps_thicknesses(grid, grid.before, call.start, array)
  proof keeps_thicknesses(grid, grid.after, call.start, array)
  if geometry.read(before, after, column, grid.tolerance) is some(reason) { return reason }

  proof copy_is_as_sound(tile, slot, call.values(), layout, column, before.layers, geometry.sources)
  if tile.is_sound(slot, geometry.sources) { none } else { :bad_value }
}
