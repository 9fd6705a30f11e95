const ones = [1.0; 12]

fn layering(layers: Int, column_stride: Int = 0, layer_stride: Int = 0) -> Layering {
  Layering { thickness: ones, layers, column_stride, layer_stride }
}

// It has 2 columns and 3 quantities.
fn strided(column_stride: Int, quantity_stride: Int, layer_stride: Int) -> Layout {
  Layout { columns: 2, quantities: 3, column_stride, quantity_stride, layer_stride }
}

test "an array's axes may be in any order, and it needs no room to spare" {
  (column, quantity, layer) =
    each((12, 4, 1), (12, 1, 3), (4, 8, 1), (1, 8, 2), (3, 1, 6), (1, 2, 6))
  layout = strided(column, quantity, layer)
  expect check(layering(4), layering(4), layout, 24) succeeds
  expect check(layering(4), layering(4), layout, 23) fails :values_too_short
}

test "the values need room for the longer layering" {
  (before, after) = each((4, 5), (5, 4))
  expect check(layering(before), layering(after), strided(3, 1, 6), 24) fails :values_too_short
  expect check(layering(before), layering(after), strided(12, 4, 1), 99) fails :values_overlap
}

test "each layering has to fit its own array" {
  layout = strided(18, 6, 1)
  expect check(layering(6, 6, 1), layering(6, 1, 2), layout, 36) succeeds
  expect check(layering(6, 7, 1), layering(6), layout, 36) fails :thickness_too_short
  expect check(layering(6), layering(6, 2, 2), layout, 36) fails :thickness_too_short
}

test "counts and strides are checked, however large" {
  layout = strided(12, 4, 1)
  layers = each(-1, 0, max_layers + 1)
  expect check(layering(4), layering(layers), layout, 24) fails :bad_layer_count

  bad = each(-1, Int.min_value(), Int.max_value())
  expect check(layering(4, bad), layering(4), layout, 24) fails :bad_count_or_stride
  expect check(layering(4), layering(4), strided(12, bad, 1), 24) fails :bad_count_or_stride
  expect check(
    layering(4),
    layering(4),
    Layout { ..layout, columns: bad },
    24,
  ) fails :bad_count_or_stride

  // The last index would wrap round to 0 in 64 bits.
  wrapping = Layout { ..strided(1 << 32, 4, 1), columns: (1 << 32) + 1 }
  expect check(layering(4), layering(4), wrapping, 24) fails :values_too_short
}

test "a call with no columns or no quantities needs no values" {
  layout = strided(12, 4, 1)
  expect check(layering(4), layering(4), Layout { ..layout, columns: 0 }, 0) succeeds
  expect check(layering(4), layering(4), Layout { ..layout, quantities: 0 }, 0) succeeds
}

test "no small layout that's accepted gives two values one place" {
  layers = each(1..4)
  for strides in 0..1000 {
    layout = strided(strides / 100, strides / 10 % 10, strides % 10)
    check(layering(layers), layering(1), layout, 30) catch _ { continue }

    places = List.filled_by(6 * layers, i => layout.index(i % 2, i / 2 % 3, i / 6))
    expect Set.of(places).size == places.size and places.all(place => 0 <= place < 30)
  }
}
