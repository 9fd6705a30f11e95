// Moves quantities between two layerings of the same columns of air.

must not panic

import ./batch { Scratch }
import ./geometry { Geometry, Reason }
import ./layout { Layering, Layout, BadLayout, check }
import ./tile { Tile }

// A column that was left untouched. The call's first column is 0.
pub data Refusal { column: Size, reason: Reason }

spec fn is_listed(refusals: [Refusal], column: Int) -> Bool {
  any refusal in refusals { refusal.column == column }
}

// Moves each column's values from the layers of `before` to those of `after`, in place. A value is
// an amount for each unit of thickness, such as a temperature or a mixing ratio.
//
// Returns the columns that it left untouched, in order. If it fails, it has changed nothing.
export fn remap(
  before: Layering,
  after: Layering,
  edit values: [F64],
  layout: Layout,
) -> List<Refusal> fails BadLayout {
  spec layers = max(before.layers, after.layers)

  claim terminates
  claim if fails { identical(values, old values) }

  // A column that's listed is untouched, and so is one whose two layerings are the same.
  claim if succeeds {
    every column in 0..layout.columns {
      if is_listed(result, column) or before.of(column) == after.of(column) {
        layout.is_untouched(column, layers, old values, values)
      }
    }
  }

  // Nothing changes but the columns' new layers.
  claim every index in 0..values.size {
    identical(values[index], (old values)[index])
      or any column in 0..layout.columns { layout.is_in_column(index, column, after.layers) }
  }

  check(before, after, layout, values.size)

  var tile = Tile(layout, max(before.layers, after.layers))
  var geometry = Geometry(), scratch = Scratch(before.layers)
  var refusals = List<Refusal>(), moved = List<Size>(), first = 0
  while first < layout.columns {
    invariant every refusal in refusals { refusal.column < first }
    invariant every column in 0..layout.columns {
      if column >= first or is_listed(refusals, column) or before.of(column) == after.of(column) {
        layout.is_untouched(column, layers, old values, values)
      }
    }

    invariant every index in 0..values.size {
      identical(values[index], (old values)[index])
        or any column in 0..layout.columns { layout.is_in_column(index, column, after.layers) }
    }

    spec earlier = refusals
    count = min(tile.slots.size, layout.columns - first)
    tile.gather(values, layout, first, count, before.layers)
    moved.clear()
    for slot in 0..count {
      invariant every refusal in refusals { refusal.column < first + slot }
      invariant every column in 0..first {
        is_listed(refusals, column) == is_listed(earlier, column)
      }

      invariant every done in moved {
        done < slot
          and not is_listed(refusals, first + done)
          and before.of(first + done) != after.of(first + done)
      }

      column = first + slot
      if geometry.read(before, after, column) is some(reason) {
        refusals.push(Refusal { column, reason })
      } else if not tile.is_sound(slot, geometry.sources) {
        refusals.push(Refusal { column, reason: :bad_value })
      } else if not geometry.is_unchanged() {
        geometry.weigh()
        tile.remap(slot, geometry, edit scratch)
        moved.push(slot)
      }
    }

    tile.scatter(edit values, layout, first, moved, after.layers)
    first += count
  }

  refusals
}
