import ./air
import ./helpers { bits, packed_layout }

fn among_values(start: Int, column_stride: Int = 0) -> PlacedLayering {
  PlacedLayering { thickness: :among_values(start), layers: 2, column_stride, layer_stride: 1 }
}

const standard = [2.0, 2.0]
const structs = [1.0, 3.0, 8.0, 4.0, 3.0, 1.0, 8.0, 4.0]

// In `structs`, each of two columns has its old thicknesses and then its values.
fn struct_grid(first_thickness: Int) -> Grid {
  Grid {
    before: among_values(first_thickness, 4),
    after: PlacedLayering { ..among_values(0), thickness: :apart(standard) },
    first_value: 2,
    layout: Layout { ..packed_layout(2, 1, 2), column_stride: 4 },
    tolerance: 0.0,
  }
}

test "the old thicknesses may lie between the columns" {
  var array = structs
  expect air.remap_grid(struct_grid(0), edit array) == []
  expect array == [1.0, 3.0, 6.0, 4.0, 3.0, 1.0, 8.0, 6.0]
}

test "both layerings may lie among the quantities" {
  var array = [280.0, 240.0, 100.0, 300.0, 8.0, 4.0, 200.0, 200.0]
  layout = Layout { ..packed_layout(1, 2, 2), quantity_stride: 4 }
  grid = Grid {
    before: among_values(2),
    after: among_values(6),
    first_value: 0,
    layout,
    tolerance: 0.0,
  }

  expect air.remap_grid(grid, edit array) == []
  expect array == [260.0, 240.0, 100.0, 300.0, 6.0, 4.0, 200.0, 200.0]
}

test "old and new thicknesses may share places" {
  var array = [1.0, 4.0, 1.0, 8.0, 4.0]
  layout = packed_layout(1, 1, 2)
  grid = Grid {
    before: among_values(1),
    after: among_values(0),
    first_value: 3,
    layout,
    tolerance: 0.0,
  }

  expect air.remap_grid(grid, edit array) == []
  expect array == [1.0, 4.0, 1.0, 8.0, 7.0]
}

test "a thickness on a value, or outside the array, fails the call and changes nothing" {
  var array = structs
  expect air.remap_grid(struct_grid(1), edit array) fails :thickness_on_value
  expect air.remap_grid(struct_grid(each(3, 7, 9, 1 << 56)), edit array) fails :thickness_too_short
  bad = each(-1, Int.min_value(), Int.max_value())
  expect air.remap_grid(struct_grid(bad), edit array) fails :bad_count_or_stride
  expect bits(array) == bits(structs)
}

test "the values have the longer layering's places, whichever that is" {
  short = PlacedLayering { ..among_values(1), layers: 1 }
  (before, after) = each((short, among_values(2)), (among_values(2), short))
  grid = Grid { before, after, first_value: 0, layout: packed_layout(1, 1, 2), tolerance: 0.0 }
  expect grid.check([1.0; 4]) fails :thickness_on_value
}

test "the values have to begin and end inside the array" {
  grid = struct_grid(0)
  expect Grid { ..grid, first_value: each(3, 8, 9, 1 << 56) }.check(structs) fails :values_too_short
  bad = each(-1, Int.min_value(), Int.max_value())
  expect Grid { ..grid, first_value: bad }.check(structs) fails :bad_count_or_stride
}

test "a call with no columns uses no thicknesses, and one with no quantities has no values" {
  grid = Grid { ..struct_grid(1), first_value: each(2, 99) }
  expect Grid { ..grid, layout: Layout { ..grid.layout, columns: 0 } }.check([]) succeeds
  expect Grid { ..grid, layout: Layout { ..grid.layout, quantities: 0 } }.check(structs) succeeds
}

test "in a call with no columns, the values may begin beyond the array, but not before it" {
  grid = Grid { ..struct_grid(0), layout: packed_layout(0, 1, 2) }
  var array = [8.0, 4.0]
  expect air.remap_grid(Grid { ..grid, first_value: -1 }, edit array) fails :bad_count_or_stride
  expect air.remap_grid(Grid { ..grid, first_value: 99 }, edit array) == []
}

test "the largest tolerance goes by the number of new layers alone" {
  (one, two) = (PlacedLayering { ..among_values(0), layers: 1 }, among_values(0))
  grid = Grid { ..struct_grid(0), tolerance: 0.1 }
  expect Grid { ..grid, before: two, after: one }.check(structs) succeeds
  expect Grid { ..grid, before: one, after: two }.check(structs) fails :bad_tolerance
  expect Grid { ..grid, layout: packed_layout(0, 0, 2) }.check([]) fails :bad_tolerance
}
