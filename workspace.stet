// Takes one column through its steps, once it has been copied into a tile.
import ./call { Call }
import ./geometry { Geometry, Reason }
import ./grid { keeps_thicknesses }
import ./rest { Saved, is_settled_by_putting_back }
import ./tile { Scratch, Tile, copy_is_as_sound, copy_is_moved_alike }

// What became of a column. Only one that's moved has to be copied out of its tile.
pub type Outcome = refused(Reason) | still | moved

// All the room that a column needs, apart from its tile. It's used again for each.
pub type Workspace { geometry: Geometry, scratch: Scratch, saved: Saved }

pub spec fn Workspace.suits(self, call: Call, tile: Tile) -> Bool {
  call.is_checked()
    and call.suits(tile)
    and @scratch.suits(tile, call.grid.before.layers, call.families)
    and @saved.suits(call)
}

pub inline fn Workspace.new(call: Call, tile: Tile) -> Workspace {
  proved require call.is_checked(), call.suits(tile)
  claim result.suits(call, tile)

  Workspace {
    geometry: Geometry(call.grid.before.layers, call.grid.after.layers),
    scratch: Scratch(tile, call.grid.before.layers, call.families),
    saved: Saved(call),
  }
}

// Remaps the column that's in `slot`. It only reads thicknesses from `array`.
pub inline fn Workspace.remap(
  edit self,
  call: Call,
  array: [F64],
  column: Size,
  edit tile: Tile,
  slot: Size,
) -> Outcome {
  proved require @suits(call, tile), call.grid.changes_only_new_layers(call.start, array)
  proved require column < call.grid.layout.columns, call.is_gathered(column, tile, slot)
  claim match result {
    :refused(reason) => call.fault(column) == reason
    :still => call.fault(column) is none and call.is_still(column)
    :moved => call.fault(column) is none
      and not call.is_still(column)
      and call.is_settled(column, tile, slot)
  }

  claim @suits(call, tile), tile.differs_only_in(slot, old tile)

  if inspect(call, array, column, tile, slot, edit @geometry) is some(reason) {
    return :refused(reason)
  }

  if @geometry.motion is :still { return :still }

  // A column that's nearly still is moved like any other, and then what can stay is put back.
  is_nearly_still = @geometry.motion is :nearly_still
  if is_nearly_still { @saved.copy_from(call, column, tile, slot) }
  @geometry.weigh()
  move(call, column, @geometry, edit tile, slot, edit @scratch)
  if is_nearly_still { @saved.put_back(call, column, @geometry, edit tile, slot) }
  :moved
}

// Reads a column's geometry, and returns why the column should be refused, if it should.
inline fn inspect(
  call: Call,
  array: [F64],
  column: Size,
  tile: Tile,
  slot: Size,
  edit geometry: Geometry,
) -> Reason? {
  proved require call.is_checked(), call.grid.changes_only_new_layers(call.start, array)
  proved require column < call.grid.layout.columns,
    call.suits(tile),
    call.is_gathered(column, tile, slot)
  claim result == call.fault(column)
  claim if result is none {
    call.is_accepted(column, geometry) and tile.is_sound(slot, geometry.sources)
  }

  grid = call.grid
  (before, after) = (grid.before.within(array), grid.after.within(array))
  proof keeps_thicknesses(grid, grid.before, call.start, array)
  proof keeps_thicknesses(grid, grid.after, call.start, array)
  if geometry.read(before, after, column, grid.tolerance) is some(reason) { return reason }

  proof copy_is_as_sound(
    tile,
    slot,
    call.values(),
    grid.layout,
    column,
    before.layers,
    geometry.sources,
  )
  if tile.is_sound(slot, geometry.sources) { none } else { :bad_value }
}

// It's `Tile.remap`, with what that means for the column that the slot is a copy of.
inline fn move(
  call: Call,
  column: Size,
  geometry: Geometry,
  edit tile: Tile,
  slot: Size,
  edit scratch: Scratch,
) {
  proved require call.is_checked(), call.is_accepted(column, geometry), geometry.is_weighed()
  proved require call.suits(tile),
    call.is_gathered(column, tile, slot),
    tile.is_sound(slot, geometry.sources)
  proved require scratch.suits(tile, call.grid.before.layers, call.families)
  claim call.is_moved(column, tile, slot)
  claim if geometry.motion is :drifted { call.is_settled(column, tile, slot) }
  claim tile.differs_only_in(slot, old tile), scratch.is_shaped_like(old scratch)

  tile.remap(slot, geometry, call.families, edit scratch)

  spec (before, after, values, layout) =
    (call.before(), call.after(), call.values(), call.grid.layout)
  proof copy_is_moved_alike(
    old tile,
    tile,
    slot,
    geometry,
    call.families,
    before,
    after,
    values,
    layout,
    column,
  )
  proof if geometry.motion is :drifted {
    is_settled_by_putting_back(
      tile, tile, slot, call.families, before, after, values, layout, column,
    )
  }
}
