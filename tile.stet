// Copies the values of a few neighboring columns out of the model's array, and back again.
import ./layout { Layout }
import ./rows { Batch, Row, lanes }

// One column's values. Spare lanes in the last batch repeat the last quantity, and so need no case
// of their own.
pub type Column = List<Batch>

// Returns room for as many columns as are best copied at a time. Where neighboring columns share
// cache lines, copying them together fetches each line once, which is several times as fast.
pub fn new(layout: Layout, layers: Size) -> List<Column> {
  width = if layout.column_stride < layout.layer_stride { 16 } else { 1 }
  List.filled_by(min(width, layout.columns), _ => {
    List.filled_by(layout.quantities.ceil_div(lanes), _ => List.filled(layers, [0.0; lanes]))
  })
}

// Copies in the top `layers` layers of the columns from `first` on.
pub simd fn gather(
  values: [F64],
  layout: Layout,
  first: Size,
  layers: Size,
  edit columns: [Column],
) {
  for batch in 0..layout.quantities.ceil_div(lanes) {
    spread = Spread(layout, batch)
    for layer in 0..layers {
      for slot in 0..columns.size {
        start = layout.index(first + slot, batch * lanes, layer)
        spread.load(values[start..], edit columns[slot][batch][layer])
      }
    }
  }
}

// Copies out the top `layers` layers of the columns in `slots`. Slot 0 is the column `first`.
pub simd fn scatter(
  columns: [Column],
  slots: [Size],
  layout: Layout,
  first: Size,
  layers: Size,
  edit values: [F64],
) {
  for batch in 0..layout.quantities.ceil_div(lanes) {
    spread = Spread(layout, batch)
    for layer in 0..layers {
      for slot in slots {
        start = layout.index(first + slot, batch * lanes, layer)
        spread.store(columns[slot][batch][layer], edit values[start..])
      }
    }
  }
}

// How far apart a batch's quantities are in the model's array, and how far the last is from the
// first.
data Spread { step: Size, reach: Size }

inline fn Spread.new(layout: Layout, batch: Size) -> Spread {
  count = min(lanes, layout.quantities - batch * lanes)
  Spread { step: layout.quantity_stride, reach: (count - 1) * layout.quantity_stride }
}

// This and `store` slice first, so that a row takes one test of its bounds, and not one for each
// lane.
inline fn Spread.load(self, values: [F64], edit row: Row) {
  window = values[..@reach + 1]
  for k in 0..lanes { row[k] = window[min(k * @step, @reach)] }
}

inline fn Spread.store(self, row: Row, edit values: [F64]) {
  edit window = values[..@reach + 1]
  for k in 0..lanes { window[min(k * @step, @reach)] = row[k] }
}
