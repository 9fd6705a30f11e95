import ./helpers { bits, packed, packed_layout, remap_within, remapped }

test "merged layers get their average by thickness" {
  expect remapped([1.0, 3.0, 2.0, 2.0], [4.0, 4.0], [8.0, 4.0, 1.0, 2.0]) == [5.0, 1.5]
}

test "a steady slope stays one in the inner layers, and the end layers are flat" {
  values = remapped([2.0; 4], [1.0; 8], [1.0, 3.0, 5.0, 7.0])
  for layer, wanted in [1.0, 1.0, 2.5, 3.5, 4.5, 5.5, 7.0, 7.0] {
    expect values[layer].is_near(wanted, 1e-14)
  }
}

test "a sharp front doesn't overshoot" {
  expect remapped([2.0; 4], [1.0, 2.0, 2.0, 3.0], [0.0, 0.0, 1.0, 1.0]) == [0.0, 0.0, 0.5, 1.0]
}

test "an even quantity stays exactly even" {
  expect remapped([0.1, 0.7, 0.2], [0.3, 0.3, 0.4], [287.3; 3]) == [287.3; 3]
}

test "identical layerings keep every bit, even in layers with no air" {
  thickness = [0.1, 0.0, 0.7, 1e-9, 0.2]
  values = [-0.0, 99.0, 5e-324, 0.1, -3e200]
  expect bits(remapped(thickness, thickness, values)) == bits(values)
}

test "an old layer with no air has no say, and a new one gets the value at its depth" {
  junk = each(1e9, F64.nan())
  values = remapped([2.0, 0.0, 2.0, 2.0], [3.0, 0.0, 3.0], [1.0, junk, 3.0, 5.0])
  for layer, wanted in [1.5, 3.0, 4.5] { expect values[layer].is_near(wanted, 1e-14) }
}

test "an empty new layer that lies just on a jump gets the value from one side of it" {
  expect remapped([1.0, 2.0], [1.0, 0.0, 2.0], [3.0, 5.0]) == [3.0, 3.0, 5.0]
  expect remapped([2.0, 1.0], [2.0, 0.0, 1.0], [3.0, 5.0]) == [3.0, 5.0, 5.0]
}

test "bad columns are listed and left untouched, and the rest are remapped" {
  before = [1.0, 3.0, 1.0, 3.0, 1.0, -3.0, 1.0, 3.0]
  after = [2.0, 2.001, 2.0, 2.0, 2.0, 2.0, 2.0, 2.0]
  var values = [8.0, 4.0, 8.0, 4.0, 8.0, 4.0, 8.0, 4.0]
  expect remap(packed(before, 4), packed(after, 4), edit values, packed_layout(4, 1, 2)) == [
    Refusal { column: 0, reason: :totals_disagree },
    Refusal { column: 2, reason: :bad_thickness },
  ]
  expect values == [8.0, 4.0, 6.0, 4.0, 8.0, 4.0, 6.0, 4.0]
}

test "a column with several faults is listed once: for a thickness, else its totals, else a value" {
  (before, after) = ([1.0, -3.0, 1.0, 3.0, 1.0, 3.0], [2.0, 3.0, 2.0, 3.0, 2.0, 2.0])
  wanted = [
    Refusal { column: 0, reason: :bad_thickness },
    Refusal { column: 1, reason: :totals_disagree },
    Refusal { column: 2, reason: :bad_value },
  ]
  (quantities, listed) = each((1, 3), (0, 2))
  var values = [F64.nan(), 4.0, F64.nan(), 4.0, F64.nan(), 4.0]
  expect remap(packed(before, 3), packed(after, 3), edit values, packed_layout(3, quantities, 2))
    == wanted[..listed]
}

test "one bad value, in any quantity, leaves its whole column untouched" {
  start = List.filled_by(38, i => F64(i))
  var values = copy start
  place = each(0..38)
  values[place] = each(F64.nan(), -F64.infinity(), 1.1e300)
  refusals = remap(packed([1.0, 3.0]), packed([2.0, 2.0]), edit values, packed_layout(1, 19, 2))
  expect refusals == [Refusal { column: 0, reason: :bad_value }]
  values[place] = start[place]
  expect values == start
}

test "a bad layout changes nothing" {
  var values = [8.0, 4.0, 8.0]
  expect remap(
    packed([1.0, 3.0, 1.0, 3.0], 2),
    packed([2.0; 4], 2),
    edit values,
    packed_layout(2, 1, 2),
  ) fails :values_too_short
  expect values == [8.0, 4.0, 8.0]
}

test "a column may have any number of quantities" {
  quantities = each(8, 9, 65, 1000)
  var values = List.filled_by(2 * quantities, i => F64(i / 2 + 8 - 4 * (i % 2)))
  layout = packed_layout(1, quantities, 2)
  expect remap(packed([1.0, 3.0]), packed([2.0, 2.0]), edit values, layout) == []
  expect values == List.filled_by(2 * quantities, i => F64(i / 2 + 6 - 2 * (i % 2)))
}

test "a column that was rounded to single precision is moved, given a tolerance" {
  (before, after) = ([F64(F32(100.1)), F64(F32(299.9))], [200.0, 200.0])
  start = [8.0, 4.0, before[0], before[1], 287.3, 287.3, after[0], after[1]]
  layout = Layout { ..packed_layout(1, 2, 2), quantity_stride: 4 }
  var grid = Grid(packed(before), packed(after), layout), array = copy start
  if each(false, true) {
    (grid.before.thickness, grid.after.thickness) = (:among_values(2), :among_values(6))
  }

  expect remap_grid(grid, edit array) == [Refusal { column: 0, reason: :totals_disagree }]
  expect bits(array) == bits(start)

  grid.tolerance = 1e-6
  expect remap_grid(grid, edit array) == []
  expect array[0].is_near(6.002, 1e-6) and bits(array[1..]) == bits(start[1..])
}

test "a shallow column that was cut from large pressures is moved, given a tolerance" {
  (before, after) = ([999.9 - 999.6, 1000.0 - 999.9], [0.2, 0.2])
  var values = [8.0, 4.0]
  expect remap(packed(before), packed(after), edit values, packed_layout(1, 1, 2))
    == [Refusal { column: 0, reason: :totals_disagree }]

  end = remapped(before, after, values, tolerance: 1e-12)
  expect end[0].is_near(8.0, 1e-9) and end[1].is_near(6.0, 1e-9)
}

const three_columns = [8.0, 4.0, 8.0, 4.0, 8.0, 4.0]

// Their new totals are over the old by 1/1024, under by as much, and over by twice that.
fn remap_three_columns(edit values: [F64], tolerance: F64) -> List<Refusal> {
  (before, after) = ([512.0; 6], [513.0, 512.0, 511.0, 512.0, 514.0, 512.0])
  remap_within(packed(before, 3), packed(after, 3), edit values, packed_layout(3, 1, 2), tolerance)
}

test "totals may differ by the tolerance either way, and the thickest new layer takes that up" {
  var values = three_columns
  expect remap_three_columns(edit values, 1.0 / 1024.0)
    == [Refusal { column: 2, reason: :totals_disagree }]
  for place, wanted in [8.0, 4.0, 8.0, 2056.0 / 513.0] {
    expect values[place].is_near(wanted, 1e-12)
  }

  expect values[4..] == [8.0, 4.0]
}

test "if new layers tie for the thickest, the first takes up the difference, either way up" {
  (before, after, start) = ([1.0, 1.0, 1.0, 1.08], [2.0, 2.0], [0.0, 0.0, 100.0, 100.0])
  end = remapped(before, after, start, tolerance: 0.05)
  expect end[0].is_near(50.0 / 13.0, 1e-12) and end[1] == 100.0
  expect remapped(before.reversed(), after, start.reversed(), tolerance: 0.05) == [100.0, 0.0]
}

test "a surface pressure that's added up in floats needs a tolerance that grows with the layers" {
  old_layers: List<F32> = List.filled(137, F32(99991.0) / 137.0)
  var surface: F32 = 0.0
  for part in old_layers { surface += part }
  edges = List.filled_by(138, k => surface * (F32(k) / 137.0))
  before = old_layers.map(part => F64(part))
  after = List.filled_by(137, k => F64(edges[k + 1] - edges[k]))

  var values = [1.0; 137]
  expect remap_within(packed(before), packed(after), edit values, packed_layout(1, 1, 137), 1e-6)
    == [Refusal { column: 0, reason: :totals_disagree }]
  expect remapped(before, after, values, tolerance: 137.0 * F64(F32.epsilon())) == [1.0; 137]
}

test "a bad tolerance fails the call and changes nothing" {
  var values = three_columns
  bad = each(-1e-9, -5e-324, F64.nan(), 0.06, 0.05 + 1e-17, F64.infinity())
  expect remap_three_columns(edit values, bad) fails :bad_tolerance
  expect bits(values) == bits(three_columns)
  expect remap_three_columns(edit values, 0.05) == []
  expect remap_three_columns(edit values, -0.0).size == 3
}

test "a finite fill value in a layer with air is data" {
  expect remapped([1.0, 3.0], [2.0, 2.0], [9.97e36, 0.0]) == [9.97e36 / 2.0, 0.0]
}
