// The quantities in a column share its geometry, so they're worked on side by side, one in each
// lane of a vector.

pub const lanes = 8

// One layer's values of several quantities.
pub type Row = [F64; lanes]

// The same quantities in each layer of a column.
pub type Batch = List<Row>

// One quantity's value in each layer.
pub spec fn lane(rows: [Row], k: Int) -> [F64] {
  require 0 <= k < lanes

  rows.map(row => row[k])
}

// The largest thickness, and the largest magnitude of a value. It leaves room for their sums.
export const max_magnitude = 1e300

// Unlike `min` and `max`, which take care over NaNs and signed zeros, these are one instruction.
pub inline fn lesser(a: F64, b: F64) -> F64 {
  if a < b { a } else { b }
}

pub inline fn greater(a: F64, b: F64) -> F64 {
  if a > b { a } else { b }
}

// Widens each lane's range to take in its value in `row`.
pub inline fn widen(edit low: Row, edit high: Row, row: Row) {
  claim every k in 0..lanes {
    identical((low[k], high[k]), (lesser(row[k], (old low)[k]), greater(row[k], (old high)[k])))
  }

  for k in 0..lanes {
    (low[k], high[k]) = (lesser(row[k], low[k]), greater(row[k], high[k]))
  }
}
