// Moves quantities between two layerings of the same columns of air.
import ./batch { Scratch }
import ./geometry { Geometry, Reason }
import ./layout { Layering, Layout, BadLayout, check }
import ./tile { Column }

// A column that was left untouched. The call's first column is 0.
pub data Refusal { column: Size, reason: Reason }

// Moves each column's values from the layers of `before` to those of `after`, in place. A value is
// an amount for each unit of thickness, such as a temperature or a mixing ratio.
//
// Returns the columns that it left untouched, in order. If it fails, it has changed nothing.
export fn remap(
  before: Layering,
  after: Layering,
  edit values: [F64],
  layout: Layout,
) -> List<Refusal> fails BadLayout {
  check(before, after, layout, values.size)

  var columns = tile.new(layout, max(before.layers, after.layers))
  var geometry = Geometry(), scratch = Scratch(before.layers)
  var refusals = List<Refusal>(), moved = List<Size>(), first = 0
  while first < layout.columns {
    count = min(columns.size, layout.columns - first)
    tile.gather(values, layout, first, before.layers, edit columns[..count])
    moved.clear()
    for slot in 0..count {
      column = first + slot
      if refusal_for(before, after, column, columns[slot], edit geometry) is some(reason) {
        refusals.push(Refusal { column, reason })
      } else if not geometry.is_unchanged() {
        geometry.weigh()
        for edit rows in columns[slot] { batch.remap(geometry, edit rows, edit scratch) }
        moved.push(slot)
      }
    }

    tile.scatter(columns, moved, layout, first, after.layers, edit values)
    first += count
  }

  refusals
}

// Reads a column's geometry, and returns why the column can't be remapped, if it can't.
fn refusal_for(
  before: Layering,
  after: Layering,
  column: Size,
  batches: Column,
  edit geometry: Geometry,
) -> Reason? {
  if geometry.read(before, after, column) is some(reason) { return reason }
  if batches.all(rows => batch.is_sound(rows, geometry.sources)) { none } else { :bad_value }
}
