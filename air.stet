// Moves quantities between two layerings of the same columns of air.
import ./column { Column }
import ./geometry { Geometry, Reason }
import ./layout { Layering, Layout, BadLayout, check }

// A column that was left untouched. The call's first column is 0.
pub data Refusal { column: Size, reason: Reason }

// Moves each column's values from the layers of `before` to those of `after`, in place. A value is
// an amount for each unit of thickness, such as a temperature or a mixing ratio.
//
// Returns the columns that it left untouched, in order. If it fails, it has changed nothing.
export fn remap(
  before: Layering,
  after: Layering,
  edit values: [F64],
  layout: Layout,
) -> List<Refusal> fails BadLayout {
  check(before, after, layout, values.size)

  var refusals = List<Refusal>(), geometry = Geometry(), work = Column(after.layers)
  for column in 0..layout.columns {
    if geometry.read(before, after, column) is some(reason) {
      refusals.push(Refusal { column, reason })
    } else if not work.read(values, layout, column, geometry.sources) {
      refusals.push(Refusal { column, reason: :bad_value })
    } else if not geometry.is_unchanged() {
      geometry.weigh()
      work.write(edit values, layout, column, geometry)
    }
  }

  refusals
}
