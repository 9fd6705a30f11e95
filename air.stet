// Moves quantities between two layerings of the same columns of air.

must not panic

import ./batch { Scratch }
import ./geometry { Geometry, Reason }
import ./layout { Layering, Layout, BadLayout, check }
import ./tile { Tile }

// A column that was left untouched. The call's first column is 0.
pub data Refusal { column: Size, reason: Reason }

// Moves each column's values from the layers of `before` to those of `after`, in place. A value is
// an amount for each unit of thickness, such as a temperature or a mixing ratio.
//
// Returns the columns that it left untouched, in order. If it fails, it has changed nothing.
export fn remap(
  before: Layering,
  after: Layering,
  edit values: [F64],
  layout: Layout,
) -> List<Refusal> fails BadLayout {
  claim terminates

  check(before, after, layout, values.size)

  var tile = Tile(layout, max(before.layers, after.layers))
  var geometry = Geometry(), scratch = Scratch(before.layers)
  var refusals = List<Refusal>(), moved = List<Size>(), first = 0
  while first < layout.columns {
    count = min(tile.slots.size, layout.columns - first)
    tile.gather(values, layout, first, count, before.layers)
    moved.clear()
    for slot in 0..count {
      column = first + slot
      if geometry.read(before, after, column) is some(reason) {
        refusals.push(Refusal { column, reason })
      } else if not tile.is_sound(slot, geometry.sources) {
        refusals.push(Refusal { column, reason: :bad_value })
      } else if not geometry.is_unchanged() {
        geometry.weigh()
        tile.remap(slot, geometry, edit scratch)
        moved.push(slot)
      }
    }

    tile.scatter(edit values, layout, first, moved, after.layers)
    first += count
  }

  refusals
}
