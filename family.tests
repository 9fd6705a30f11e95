import math { pi }
import ./air { Refusal }
import ./grid { Grid, PlacedLayering }
import ./helpers {
  are_near, bits, evenly, packed, packed_layout, remapped, remapped_family, remapped_together,
}
import ./layout { Layout }

test "members may be in any order, and a family may have one or none" {
  (several, one) = (evenly([4, 0, 2]), evenly([1]))
  expect check(
    [Family { members: several }, Family { members: [] }, Family { members: one }],
    5,
  ) succeeds
  expect check([], 0) succeeds
}

test "a member has to be one of the call's quantities" {
  members = evenly([0, each(3, -1, Int.min_value(), Int.max_value())])
  expect check([Family { members }], 3) fails :no_such_quantity
}

test "a quantity may only be named once" {
  (repeating, one, other) = (evenly([0, 1, 0]), evenly([0, 1]), evenly([1, 2]))
  expect check([Family { members: repeating }], 3) fails :quantity_named_twice
  expect check([Family { members: one }, Family { members: other }], 3) fails :quantity_named_twice
}

test "a weight's magnitude has to be from 1e-9 to 1e9, even in a family of one" {
  sign = each(1.0, -1.0)
  good = [Member { quantity: 0, weight: sign * each(1e-9, 1e9) }]
  expect check([Family { members: good }], 1) succeeds

  weight = sign * each(0.0, F64.nan(), F64.infinity(), 2e9, 1e-10, 1e9 + 2e-7, 1e-9 - 2e-25)
  bad = [Member { quantity: 0, weight }]
  expect check([Family { members: bad }], 1) fails :bad_weight
}

const thirds = [2.0, 2.0, 2.0]
const halves = [3.0, 3.0]

// They add up to 100 in each layer.
const shares: List<List<F64>> = [[0.0, 30.0, 90.0], [40.0, 70.0, 10.0], [60.0, 0.0, 0.0]]
const moved_shares = [10.0, 70.0, 50.0, 30.0, 40.0, 0.0]

fn joined(series: [List<F64>]) -> List<F64> { series.flat_map(values => copy values) }

test "shares that add up to 100 still do" {
  expect are_near(joined(remapped_family(thirds, halves, shares, [1.0; 3])), moved_shares)
}

test "a quantity that's in no family, or alone in one, gets its usual bits" {
  (a, b, c) = (evenly([0]), evenly([1]), evenly([2]))
  families = [Family { members: a }, Family { members: b }, Family { members: c }]
  end = joined(remapped_together(thirds, halves, shares, families[..each(0..4)]))
  expect bits(end) == bits(shares.flat_map(start => remapped(thirds, halves, start)))
  expect are_near(end, [6.25, 73.75, 50.0, 30.0, 40.0, 0.0])
}

test "two families may lie anywhere among the quantities, and be named in either order" {
  var start = List.filled(12, shares[0])
  (start[0], start[4]) = ([20.0, 35.0, 5.0], shares[2])
  (start[11], start[2]) = ([30.0, 30.0, 90.0], [0.0, 30.0, 90.0])
  var gases = evenly([9, 0, 4]), waters = evenly([11, 2])
  (gases[1].weight, waters[1].weight) = (2.0, -1.0)
  families = [Family { members: gases }, Family { members: waters }]
  end = remapped_together(thirds, halves, start, families)
  expect are_near(end[9] + end[0] + end[4], [10.0, 70.0, 25.0, 15.0, 40.0, 0.0])
  expect are_near(end[11] + end[2], [30.0, 70.0, 10.0, 70.0])
  for other in [1, 3, 5, 6, 7, 8, 10] {
    expect bits(end[other]) == bits(remapped(thirds, halves, shares[0]))
  }

  turned = remapped_together(thirds, halves, start, [families[1], families[0]])
  expect bits(joined(turned)) == bits(joined(end))
}

test "the largest and smallest values may have the largest and smallest weights" {
  (unit, weight) = (each(1e298, 1e-300), each(1e9, 1e-9, -1e9))
  start = shares.map(series => series.map(value => value * unit))
  end = joined(remapped_family(thirds, halves, start, [weight; 3]))
  expect are_near(end, moved_shares.map(value => value * unit), 1e-12 * unit)
}

test "straight lines stay straight, and a tiny noisy member hardly disturbs them" {
  (before, after) = ([2.0; 6], [2.0, 3.0, 2.0, 2.0, 1.0, 2.0])
  start: List<List<F64>> = [
    [0.1, 0.2, 0.3, 0.4, 0.5, 0.6],
    [0.05, 0.1, 0.15, 0.2, 0.25, 0.3],
    [0.85, 0.7, 0.55, 0.4, 0.25, 0.1],
    [0.0, 1e-9, 0.0, 1e-9, 0.0, 1e-9],
  ]
  wanted: List<List<F64>> = [
    [0.1, 0.225, 0.35, 0.45, 0.525, 0.6],
    [0.05, 0.1125, 0.175, 0.225, 0.2625, 0.3],
    [0.85, 0.6625, 0.475, 0.325, 0.2125, 0.1],
  ]
  expect are_near(joined(remapped_family(before, after, start[..3], [1.0; 3])), joined(wanted))
  expect are_near(
    joined(remapped_family(before, after, start, [1.0; 4])[..3]),
    joined(wanted),
    1e-8,
  )
}

test "a family may have its thicknesses among the values, a tolerance and columns that are listed" {
  nan = F64.nan()
  values = shares.flat_map(series => [series[0], nan, series[1], series[2]])
  var start =
    [3.000003, 4.0, 3.0].flat_map(last => copy [2.0, 0.0, 2.0, 2.0, 3.0, last][..] + values)
  start[2 * 18 + 6 + 4] = nan
  before = PlacedLayering {
    thickness: :among_values(0),
    layers: 4,
    column_stride: 18,
    layer_stride: 1,
  }

  grid = Grid {
    before,
    after: PlacedLayering { ..before, thickness: :among_values(4), layers: 2 },
    first_value: 6,
    layout: Layout { ..packed_layout(3, 3, 4), column_stride: 18 },
    tolerance: 1e-6,
  }

  members = evenly([0, 1, 2])
  var array = copy start
  expect air.remap_families(grid, [Family { members }], edit array)
    == [Refusal { column: 1, reason: :totals_disagree }, Refusal { column: 2, reason: :bad_value }]
  expect are_near([6, 7, 10, 11, 14, 15].map(place => array[place]), moved_shares, 1e-4)
  expect are_near([6, 7].map(at => array[at] + array[at + 4] + array[at + 8]), [100.0; 2], 1e-10)
  expect bits(array[..6]) == bits(start[..6]) and bits(array[18..]) == bits(start[18..])
}

test "smooth shares keep their sum and their shapes through 100 round trips" {
  a = List.filled_by(72, k => (1.0 + (F64(k - 36) / 4.0).tanh()) / 2.0)
  b = List.filled_by(72, k => (1.0 - a[k]) * (-(F64(k - 30) / 6.0).powi(2)).exp())
  start = [a, b, List.filled_by(72, k => 1.0 - a[k] - b[k])]
  standard = [1.0; 72]
  var drifted = copy standard, end = copy start[..]
  (drifted[0], drifted[71]) = (1.25, 0.75)
  for _ in 0..100 {
    end = remapped_family(standard, drifted, end, [1.0; 3])
    end = remapped_family(drifted, standard, end, [1.0; 3])
  }

  expect are_near(List.filled_by(72, k => end[0][k] + end[1][k] + end[2][k]), [1.0; 72], 1e-9)

  // This is the cost in accuracy that README.md states.
  for share in 0..3 {
    expect List.filled_by(72, k => (end[share][k] - start[share][k]).abs()).sum() / 72.0 < 0.0043
  }
}

// Returns why a call on `shares` fails. It mustn't change them.
fn failure(families: [Family], columns: Size) -> BadLayout? {
  var values = joined(shares)
  grid = Grid(packed(thirds), packed(halves), packed_layout(columns, 3, 3))
  _ = air.remap_families(grid, families, edit values) catch problem {
    if bits(values) != bits(joined(shares)) { panic("changed") }
    return problem
  }

  none
}

test "a bad family fails the call and changes nothing, even with no columns" {
  columns = each(1, 0)
  (stray, repeating) = (evenly([0, each(3, -1)]), evenly([0, 1, 0]))
  expect failure([Family { members: stray }], columns) == :no_such_quantity
  expect failure([Family { members: repeating }], columns) == :quantity_named_twice

  var one = evenly([0, 1]), other = evenly([1, 2])
  expect failure([Family { members: one }, Family { members: other }], columns)
    == :quantity_named_twice

  one[1].weight = each(0.0, F64.nan(), F64.infinity(), 2e9, -1e-10)
  expect failure([Family { members: one }], columns) == :bad_weight
}

test "a call names a bad tolerance before a bad weight, and changes nothing for either" {
  (before, after, members) = ([1.0, 3.0], [2.0, 2.0], [Member { quantity: 0, weight: 0.0 }])
  (grid, families) =
    (Grid(packed(before), packed(after), packed_layout(1, 1, 2)), [Family { members }])
  var values = [8.0, 4.0]
  expect air.remap_families(
    Grid { ..grid, tolerance: -1.0 },
    families,
    edit values,
  ) fails :bad_tolerance
  expect air.remap_families(grid, families, edit values) fails :bad_weight
  expect values == [8.0, 4.0]
}

test "an empty family changes no bit" {
  members = evenly([0, 1, 2])
  end = remapped_together(thirds, halves, shares, [Family { members: [] }, Family { members }])
  expect bits(joined(end)) == bits(joined(remapped_family(thirds, halves, shares, [1.0; 3])))
}

test "a family keeps its bits in identical layerings" {
  expect bits(joined(remapped_family(thirds, thirds, shares, [1.0; 3]))) == bits(joined(shares))
}

test "a call with no columns takes no memory for its quantities" {
  members = evenly([0, (1 << 56) - 1])
  layout = Layout { ..packed_layout(0, 1, 3), quantities: 1 << 56 }
  var values = List<F64>()
  expect air.remap_families(
    Grid(packed(thirds), packed(halves), layout),
    [Family { members }],
    edit values,
  ) == []
}

test "rounding in two large members that cancel doesn't flatten a small one, even where they're 0" {
  (line, trough) = ([0.0, 1e-20, 2e-20], [1.0, 0.0, 1.0])
  end = remapped_family(thirds, halves, [line, trough, trough], [1.0, 1.0, -1.0])
  expect bits(end[0]) == bits(remapped(thirds, halves, line))
}

test "the noise that a run leaves in a constant sum doesn't flatten a trace" {
  (standard, members) = ([1000.0; 72], evenly([0, 1]))
  var drifted = copy standard
  (drifted[0], drifted[71]) = (1010.0, 990.0)

  // The shares are 1 - x and x, and the copy of x is in no family.
  peak = each(1e-13, 1e-12)
  x = List.filled_by(72, k => peak * (pi * F64(k) / 71.0).sin().powi(2))
  var end: List<List<F64>> = [x.map(share => 1.0 - share), x, x]
  for _ in 0..10_000 {
    end = remapped_together(standard, drifted, end, [Family { members }])
    end = remapped_together(drifted, standard, end, [Family { members }])
    expect bits(end[1]) == bits(end[2])
  }
}
