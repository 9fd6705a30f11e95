// Tries conservation and the range, for a quantity by itself.
import math
import random
import ../helpers { bits, remapped }
import ./bounds { is_conserved, keeps_range }
import ./draw {
  Pattern, Spacing, at_the_tolerance, banded, drawn_tolerance, quantity, scaled, thicknesses,
  total_off_by,
}

test "totals are conserved, and no value leaves the column's range" (seed: u32) {
  var rng = random.new(seed)
  for trial in 0..112 {
    before = scaled(thicknesses(edit rng, Spacing.all[trial % 4], 1 + rng.below(20)), 1e5)
    shape = thicknesses(edit rng, Spacing.all[trial / 4 % 4], 1 + rng.below(20))

    // The totals are up to three quarters of the tolerance apart.
    mismatch = F64(rng.between(-3, 3) * (before.size + shape.size)) * F64.epsilon()
    after = scaled(shape, 1e5 * (1.0 + mismatch))
    start = quantity(edit rng, Pattern.all[trial / 16], before.size)
    end = remapped(before, after, start)
    expect is_conserved(before, after, start, end)
    expect keeps_range(before, after, start, end)
    if before == after { expect bits(end) == bits(start) }  // Even in a layer with no air.
  }
}

test "totals are conserved when the thicknesses disagree by the whole tolerance" (seed: u32) {
  var rng = random.new(seed)
  for trial in 0..112 {
    before = scaled(thicknesses(edit rng, Spacing.all[trial % 4], 1 + rng.below(20)), 1e5)
    shape = scaled(thicknesses(edit rng, Spacing.all[trial / 4 % 4], 1 + rng.below(20)), 1e5)
    after = at_the_tolerance(before, shape, if rng.chance(0.5) { 1.0 } else { -1.0 })
    start = quantity(edit rng, Pattern.all[trial / 16], before.size)
    expect is_conserved(before, after, start, remapped(before, after, start))
  }
}

test "whatever the tolerance, a column within it keeps its range and the stated bound" (seed: u32) {
  var rng = random.new(seed)
  for trial in 0..112 {
    before = scaled(thicknesses(edit rng, Spacing.all[trial % 4], 1 + rng.below(20)), 1e5)
    shape = thicknesses(edit rng, Spacing.all[trial / 4 % 4], 1 + rng.below(20))
    tolerance = drawn_tolerance(edit rng, shape.size)
    fraction = [-1.0, 1.0, 2.0 * rng.float() - 1.0][rng.below(3)]
    after = scaled(shape, total_off_by(fraction, before, tolerance))
    start = quantity(edit rng, Pattern.all[trial / 16], before.size)
    end = remapped(before, after, start, tolerance)
    expect is_conserved(before, after, start, end, tolerance)
    expect keeps_range(before, after, start, end)
  }
}

test "totals are conserved in very thin layers between thick ones" (seed: u32) {
  var rng = random.new(seed)

  // With extreme values, the totals themselves wouldn't fit in a double.
  for pattern in [Pattern.noise, :wave, :steps, :rising, :spike, :faint] {
    (before, after) = banded(edit rng)
    start = quantity(edit rng, pattern, before.size)
    expect is_conserved(before, after, start, remapped(before, after, start))
  }
}

test "a tracer that's all in a very thin layer is conserved, wherever that is" {
  var before = List.filled(6, 0.1), start = List.filled(6, 0.0)
  place = each(0..6)
  (before[place], start[place]) = (1e-18, 1.0)
  after = [1e-17, 0.15, 0.2, 0.15 + each(-2e-15, 0.0, 2e-15), 1e-17]
  expect math.exact_dot(after, remapped(before, after, start)).is_near(1e-18, 1e-31)
}

test "totals are conserved in a column whose thicknesses are all subnormal" {
  before = [2.0, 0.0, 7.0, 0.0, 13.0, 2.0].map(part => part.ldexp(-1046))
  after = [3.0, 6.0, 3.0, 8.0, 4.0].map(part => part.ldexp(-1046))
  start = [0.0, 0.1, 0.1, 0.1, 0.2, 0.2]
  expect is_conserved(before, after, start, remapped(before, after, start))
}
