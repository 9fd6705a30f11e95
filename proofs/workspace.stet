// The terms and lemmas that tie the steps for one column to its call.
part of workspace

pub spec fn Workspace.suits(self, call: Call, tile: Tile) -> Bool {
  call.is_checked()
    and call.suits(tile)
    and @scratch.suits(tile, call.grid.before.layers, call.families)
    and @saved.suits(call)
}

// Moving a column's copy gives the answers for the column, in its range. Unless it's at rest, that
// settles it.
proof fn column_is_moved(
  call: Call,
  column: Int,
  geometry: Geometry,
  start: Tile,
  end: Tile,
  slot: Size,
) {
  require call.is_checked(), call.is_accepted(column, geometry)
  require call.suits(start), call.is_gathered(column, start, slot)
  require end.is_moved(start, slot, geometry, call.families)

  claim call.is_moved(column, end, slot)
  claim if geometry.motion is :drifted { is_settled(call, column, end, slot) }

  (before, after, values, layout) = (call.before(), call.after(), call.values(), call.grid.layout)
  copy_has_same_range(start, end, slot, geometry, values, layout, column, before.of(column))
  if call.families.is_empty() {
    copy_has_same_answers(start, end, slot, geometry, before, after, values, layout, column)
  } else {
    copy_has_same_families(
      start, end, slot, geometry, call.families, before, after, values, layout, column,
    )
  }
}
