import ./helpers { bits, packed, packed_layout, remapped }

test "merged layers get their average by thickness" {
  expect remapped([1.0, 3.0, 2.0, 2.0], [4.0, 4.0], [8.0, 4.0, 1.0, 2.0]) == [5.0, 1.5]
}

test "a steady slope stays one in the inner layers, and the end layers are flat" {
  values = remapped([2.0; 4], [1.0; 8], [1.0, 3.0, 5.0, 7.0])
  for layer, wanted in [1.0, 1.0, 2.5, 3.5, 4.5, 5.5, 7.0, 7.0] {
    expect values[layer].is_near(wanted, 1e-14)
  }
}

test "a sharp front doesn't overshoot" {
  expect remapped([2.0; 4], [1.0, 2.0, 2.0, 3.0], [0.0, 0.0, 1.0, 1.0]) == [0.0, 0.0, 0.5, 1.0]
}

test "an even quantity stays exactly even" {
  expect remapped([0.1, 0.7, 0.2], [0.3, 0.3, 0.4], [287.3; 3]) == [287.3; 3]
}

test "identical layerings keep every bit, even in layers with no air" {
  thickness = [0.1, 0.0, 0.7, 1e-9, 0.2]
  values = [-0.0, 99.0, 5e-324, 0.1, -3e200]
  expect bits(remapped(thickness, thickness, values)) == bits(values)
}

test "an old layer with no air has no say, and a new one gets the value at its depth" {
  junk = each(1e9, F64.nan())
  values = remapped([2.0, 0.0, 2.0, 2.0], [3.0, 0.0, 3.0], [1.0, junk, 3.0, 5.0])
  for layer, wanted in [1.5, 3.0, 4.5] { expect values[layer].is_near(wanted, 1e-14) }
}

test "bad columns are listed and left untouched, and the rest are remapped" {
  before = [1.0, 3.0, 1.0, 3.0, 1.0, -3.0, 1.0, 3.0]
  after = [2.0, 2.001, 2.0, 2.0, 2.0, 2.0, 2.0, 2.0]
  var values = [8.0, 4.0, 8.0, 4.0, 8.0, 4.0, 8.0, 4.0]
  expect remap(packed(before, 4), packed(after, 4), edit values, packed_layout(4, 1, 2)) == [
    Refusal { column: 0, reason: :totals_disagree },
    Refusal { column: 2, reason: :bad_thickness },
  ]
  expect values == [8.0, 4.0, 6.0, 4.0, 8.0, 4.0, 6.0, 4.0]
}

test "one bad value, in any quantity, leaves its whole column untouched" {
  start = List.filled_by(38, i => F64(i))
  var values = copy start
  place = each(0..38)
  values[place] = each(F64.nan(), -F64.infinity(), 1.1e300)
  refusals = remap(packed([1.0, 3.0]), packed([2.0, 2.0]), edit values, packed_layout(1, 19, 2))
  expect refusals == [Refusal { column: 0, reason: :bad_value }]
  values[place] = start[place]
  expect values == start
}

test "a bad layout changes nothing" {
  var values = [8.0, 4.0, 8.0]
  expect remap(
    packed([1.0, 3.0, 1.0, 3.0], 2),
    packed([2.0; 4], 2),
    edit values,
    packed_layout(2, 1, 2),
  ) fails :values_too_short
  expect values == [8.0, 4.0, 8.0]
}

test "a column may have any number of quantities" {
  quantities = each(8, 9, 65, 1000)
  var values = List.filled_by(2 * quantities, i => F64(i / 2 + 8 - 4 * (i % 2)))
  layout = packed_layout(1, quantities, 2)
  expect remap(packed([1.0, 3.0]), packed([2.0, 2.0]), edit values, layout) == []
  expect values == List.filled_by(2 * quantities, i => F64(i / 2 + 6 - 2 * (i % 2)))
}

test "a column that was rounded to single precision is moved, given a tolerance" {
  before = [F64(F32(100.1)), F64(F32(299.9))]
  values = remapped(before, [200.0, 200.0], [8.0, 4.0], tolerance: 1e-6)
  expect values[0].is_near(6.002, 1e-6) and values[1] == 4.0
}

test "so is a shallow column that was cut from large pressures" {
  values = remapped([999.9 - 999.6, 1000.0 - 999.9], [0.2, 0.2], [8.0, 4.0], tolerance: 1e-12)
  expect values[0].is_near(8.0, 1e-9) and values[1].is_near(6.0, 1e-9)
}
