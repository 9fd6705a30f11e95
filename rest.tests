// Tests what stays in a column at rest, and what's still moved.
import ./air { Refusal }
import ./family { Family, Member }
import ./grid { Grid, PlacedLayering }
import ./helpers {
  are_near, bits, evenly, packed, packed_layout, remapped, remapped_family, remapped_together,
}
import ./layout { Layout }

const ones = [1.0; 4]
const peak = [0.0, 1000.0, 0.0, 0.0]
const d = F64(1.0).ldexp(-48)  // It's 4 ε H, for `ones`.

test "layerings that differ by rounding keep every bit" {
  (cut, direct) = ([0.1, 0.20000000000000004, 0.29999999999999993], [0.1, 0.2, 0.3])
  (before, after) = each((cut, direct), (direct, cut))
  var values = [0.0, 10.0, 0.0]
  expect air.remap(packed(before), packed(after), edit values, packed_layout(1, 1, 3)) == []
  expect bits(values) == bits([0.0, 10.0, 0.0])
}

test "a column is at rest with a difference of exactly 4 ε H, either way and in every layer" {
  after = each([1.0 + d, 1.0 - d, 1.0, 1.0], [1.0 + d; 4], [1.0 - d; 4])
  expect bits(remapped(ones, after, peak, each(0.0, 1e-6))) == bits(peak)
}

test "a column that differs by just over 4 ε H is moved, whatever the tolerance" {
  e = d + F64.epsilon()
  expect bits(remapped(ones, [1.0 + e, 1.0 - e, 1.0, 1.0], peak, each(0.0, 1e-6)))
    == bits([3.774758283725518e-12, 1000.0, 0.0, 0.0])
}

test "one layer that differs by over 4 ε H gets its column moved, wherever it is" {
  var after = [1.0 + d, 1.0 - d, 1.0 + d, 1.0 - d]
  layer = each(0..4)
  after[layer] = 1.0 + each(-1.0, 1.0) * (d + F64.epsilon())
  start = [0.0, 1000.0, 0.0, 1000.0]
  expect remapped(ones, after, start) != start
}

test "a column with another number of layers is moved" {
  expect bits(remapped(ones, [1.0 + d, 1.0 - d, 1.0, 1.0, 0.0], peak))
    == bits([3.5527136788004884e-12, 1000.0, 0.0, 0.0, 0.0])
  expect remapped([1.0, 1.0, 1.0, 1.0, 0.0], [1.0 + d, 1.0 - d, 1.0, 1.0], peak[..] + [0.0])[0]
    > 0.0
}

test "the limit for rest is no wider where 4 ε H is subnormal" {
  // It's 0.75 of the smallest double in the first column, and exactly that double in the second.
  (under, enough) = (F64(3.0).ldexp(-1027), F64(1.0).ldexp(-1025))
  expect remapped([under; 2], [under + 5e-324, under - 5e-324], [0.0, 1.0])[0] > 0.0
  expect remapped([enough; 2], [enough + 5e-324, enough - 5e-324], [0.0, 1.0]) == [0.0, 1.0]
}

test "a column at rest is still checked, and may lie among others" {
  resting = [1.0 + d, 1.0 - d, 1.0, 1.0]
  after = resting[..] + [1.5, 0.5, 1.0, 1.0] + resting + [1.0, 1.0, 1.0, 2.0]
  start = ones[..] + peak + ones + peak + ones + [0.0, 1000.0, 0.0, F64.nan()] + ones + peak
  grid = Grid {
    before: PlacedLayering {
      thickness: :among_values(0),
      layers: 4,
      column_stride: 8,
      layer_stride: 1,
    },
    after: PlacedLayering {
      thickness: :apart(after),
      layers: 4,
      column_stride: 4,
      layer_stride: 1,
    },
    first_value: 4,
    layout: Layout { ..packed_layout(4, 1, 4), column_stride: 8 },
    tolerance: 0.0,
  }

  var array = copy start
  expect air.remap_grid(grid, edit array)
    == [Refusal { column: 2, reason: :bad_value }, Refusal { column: 3, reason: :totals_disagree }]
  expect are_near(array[12..16], [1000.0 / 3.0, 1000.0, 0.0, 0.0])
  expect bits(array[..12]) == bits(start[..12]) and bits(array[16..]) == bits(start[16..])
}

test "a thickness that's negative by no more than rounding is still bad" {
  var values = [1.0, 2.0]
  expect air.remap(packed([1.0, 0.0]), packed([1.0, -1e-17]), edit values, packed_layout(1, 1, 2))
    == [Refusal { column: 0, reason: :bad_thickness }]
}

test "a family at rest keeps its bits, and so does a quantity beside it" {
  start: List<List<F64>> = [
    [0.0, 30.0, 90.0],
    [40.0, 70.0, 10.0],
    [60.0, 0.0, 0.0],
    [-0.0, 5.0, 7.0],
  ]
  (after, members) = ([2.0 + d / 2.0, 2.0, 2.0 - d / 2.0], evenly([0, 1, 2]))
  end = remapped_together([2.0; 3], after, start, [Family { members }])
  expect end.map(bits) == start.map(bits)
}

test "layers that were cut from pressures keep their bits through 100 round trips" {
  edges = List.filled_by(73, k => 100000.0 * (F64(k) / 72.0))
  (cut, direct) = (List.filled_by(72, k => edges[k + 1] - edges[k]), [100000.0 / 72.0; 72])
  start = List.filled_by(72, k => F64(k % 2))
  var values = copy start
  for _ in 0..100 {
    values = remapped(cut, direct, values)
    expect bits(values) == bits(start)
    values = remapped(direct, cut, values)
    expect bits(values) == bits(start)
  }
}

test "at rest, a layer that has no air and had none keeps whatever it held" {
  start = [0.0, each(F64.nan(), 99.0), 1.0]
  expect bits(remapped([2.0, 0.0, 2.0], [2.0 + d, 0.0, 2.0 - d], start)) == bits(start)
}

const thin = [1.0, 1e-18, 1.0]

test "a tracer that's all in a thin layer that changes is conserved, and the other quantities stay" {
  after = [1.0, 2e-18, 1.0]
  var start = List.filled_by(11, quantity => copy [0.1, 0.7, F64(quantity)][..])
  (place, sign) = (each(0, 7, 8, 10), each(1.0, -1.0))
  start[place] = [0.0, sign, 0.0]
  var wanted = copy start
  wanted[place][1] = sign / 2.0
  expect remapped_together(thin, after, start, [], each(0.0, 0.03)) == wanted
}

test "a tracer that's all in a thin layer isn't lost when that layer loses its air" {
  expect remapped(thin, [1.0, 0.0, 1.0], [0.0, 1.0, 0.0]).has(1e-18)
}

test "a tracer stays if its own layers don't change, or if their changes cancel" {
  before = [1.0, 1e-18, 2e-18, 1e-18, 1.0]
  start = each([0.0, 0.0, 0.0, 1.0, 0.0], [0.0, 1.0, 1.0, 0.0, 0.0])
  expect bits(remapped(before, [1.0, 2e-18, 1e-18, 1e-18, 1.0], start)) == bits(start)
}

test "at rest, a quantity that changes sign has the wider bound, so it stays" {
  start = [-1e-30, 1.0, 0.0]
  expect remapped(thin, [1.0, 2e-18, 1.0], start) == start
}

test "at rest, the largest values and thicknesses don't hide a change in the total" {
  (before, after) = ([1e300, 1e280, 1e300], [1e300, 2e280, 1e300])
  expect remapped(before, after, [0.0, 1e300, 0.0]) == [0.0, 5e299, 0.0]
  expect remapped(before, after, [1e300, -0.0, 1e299]) == [1e300, 0.0, 1e299]
}

test "an empty layer that gains air gets the profile's value, whatever it held" {
  junk = each(F64.nan(), F64.infinity(), 9.97e36, 5.1, 0.0, 3.0, 4.0, 5.0)
  expect remapped([1.0, 0.0, 1.0], thin, [3.0, junk, 5.0]) == [3.0, 3.0, 5.0]
}

test "an empty layer that gains air gets its members' profiles, even if its old sum was in range" {
  (before, after) = ([1.0, 0.0, 1.0, 1.0], [1.0, 1e-18, 1.0, 1.0])
  start: List<List<F64>> = [[0.3, each(0.4, 0.7, 0.3, 0.4 + 1e-12), 0.7, 5.0], [0.7, 0.6, 0.3, 0.0]]
  end = remapped_family(before, after, start, [1.0; 2])
  expect (end[0][1], end[1][1]) == (0.3, 0.7)
}

test "a family stays where a thin layer changes, whatever the size of its values and weights" {
  (unit, weight) = (each(1.0, 1e298, 1e-300), each(1.0, -1e9, 1e-9))
  start: List<List<F64>> = [
    [0.0, 30.0 * unit, 90.0 * unit],
    [100.0 * unit, 70.0 * unit, 10.0 * unit],
  ]
  end = remapped_family(thin, [1.0, 2e-18, 1.0], start, [weight; 2])
  expect end.map(bits) == start.map(bits)
}

test "a member that has to be moved takes its family with it, if the sum needs that" {
  (unit, weight) = (each(1.0, F64(1.0).ldexp(996)), each(1.0, -1e9, 1e-9))
  start: List<List<F64>> = [[0.0, unit, 0.0], [unit, 0.0, unit], [0.0, 0.0, 0.0], [1.0, 2.0, 3.0]]
  members = [Member { quantity: 1, weight }, Member { quantity: 0, weight }]
  others = evenly([2, 3])
  families = [Family { members }, Family { members: others }]
  end = remapped_together(thin, [1.0, 2e-18, 1.0], start, families)
  expect end[0] == [0.0, unit / 2.0, 0.0] and end[1] == [unit, unit / 2.0, unit]
  expect end[2..] == start[2..]
}

test "a member that has to be moved leaves its family behind, if the sum allows that" {
  start: List<List<F64>> = [[0.0, 1e-9, 0.0], [0.0, 5.0, 10.0]]
  expect remapped_family(thin, [1.0, 2e-18, 1.0], start, [1.0; 2]) == [[0.0, 5e-10, 0.0], start[1]]
}

test "at rest, a tiny member may decide whether its family is moved" {
  z = each(0.0, 1e-10)
  start: List<List<F64>> = [[0.2, 0.9, 0.2], [0.8, 0.1 - z, 0.8], [0.0, z, 0.0]]
  end = remapped_family(thin, [1.0, 2e-18, 1.0], start, [1.0; 3])
  if z == 0.0 {
    expect end.map(bits) == start.map(bits)
  } else {
    expect are_near([end[0][1], end[1][1]], [0.55, 0.45], 1e-9)
  }
}

test "a family of one stays or is moved just as its quantity would by itself" {
  (before, after) = (each([1.0, 0.0, 1.0, 1.0], [1.0, 2e-18, 1.0, 1.0]), [1.0, 1e-18, 1.0, 1.0])
  start: List<List<F64>> = [[1.0, 4.0, 1.0, 5.0]]
  expect remapped_family(before, after, start, [1.0]) == [remapped(before, after, start[0])]
}

const gapped = [1.0, 1.0, 0.0, 1.0, 1.0]
const filled = [1.0, 1.0, 1e-18, 1.0, 1.0]

test "what an empty layer held doesn't become data when it gains air" {
  end = remapped(gapped, filled, [290.0, 280.0, each(260.0, 270.0, 0.0, F64.nan()), 270.0, 260.0])
  expect end == [290.0, 280.0, 275.0, 270.0, 260.0]
  expect are_near(remapped(filled, [1.0, 0.5, 0.5, 0.5, 0.5, 1.0], end), [
    290.0, 282.5, 277.5, 272.5, 267.5, 260.0,
  ])
}

test "what a family held in an empty layer doesn't become data when it gains air" {
  start: List<List<F64>> = [[0.2, 0.4, 0.8, 0.6, 0.8], [0.8, 0.6, 0.2, 0.4, 0.2]]
  end = remapped_family(gapped, filled, start, [1.0; 2])
  expect are_near([end[0][2], end[1][2]], [0.5; 2], 1e-15)
}

test "if an empty layer gains air, every layer of its column is moved" {
  end = remapped(gapped, [1.0 + d, 1.0 - d, 1e-18, 1.0, 1.0], [0.0, 1000.0, 260.0, 0.0, 0.0])
  expect bits(end) == bits([3.5527136788004884e-12, 1000.0, 1000.0, 0.0, 0.0])
}

test "a column is at rest though a layer remains empty, or becomes so" {
  (spike, heat) = ([0.0, 1000.0, 260.0, 0.0, 0.0], [290.0, 280.0, 260.0, 270.0, 260.0])
  expect bits(remapped(gapped, [1.0 + d, 1.0 - d, 0.0, 1.0, 1.0], spike)) == bits(spike)
  expect bits(remapped(filled, gapped, heat)) == bits(heat)
}

test "neighboring columns may be still, nearly still, drifted and listed, with a family" {
  afters: List<List<F64>> = [[1.0, 1e-18, 1.0], [1.0, 2e-18, 1.0], [0.5, 1.0, 0.5], [1.0, 1.0, 1.0]]
  start = [0.0, 1.0, 0.0, 1.0, 0.0, 1.0, 3.0, 9.0, 5.0]
  ends = [
    start,
    [0.0, 0.5, 0.0, 1.0, 0.5, 1.0, 3.0, 9.0, 5.0],
    [0.0, 1e-18, 0.0, 1.0, 1.0, 1.0, 3.0, 4.0, 5.0],
    start,
  ]

  // They're laid out by quantity, layer and then column, so they fill one tile and part of the
  // next.
  layout = Layout {
    columns: 20,
    quantities: 3,
    column_stride: 1,
    quantity_stride: 60,
    layer_stride: 20,
  }

  before = List.filled_by(60, at => thin[at % 3])
  after = List.filled_by(60, at => afters[at / 3 % 4][at % 3])
  (grid, members) = (Grid(packed(before, 20), packed(after, 20), layout), evenly([0, 1]))
  var values = List.filled_by(180, at => start[at / 20])
  expect air.remap_families(grid, [Family { members }], edit values)
    == [3, 7, 11, 15, 19].map(column => Refusal { column, reason: :totals_disagree })
  expect bits(values) == bits(List.filled_by(180, at => ends[at % 4][at / 20]))
}
