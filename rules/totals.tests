// Tries conservation and the range, for a quantity by itself.
import math
import random
import ../helpers { bits, remapped }
import ./bounds { is_conserved, keeps_range }
import ./draw {
  Trial, at_the_rounding_limit, banded, drawn_tolerance, drawn_trial, moderate_patterns, quantity,
  scaled, total_off_by, trials,
}

test "totals are conserved, and no value leaves the column's range" (seed: u32) {
  var rng = random.new(seed)
  for number in 0..trials {
    Trial { before, shape, start } = drawn_trial(edit rng, number)

    // The totals are apart by up to three quarters of what's allowed for rounding.
    mismatch = F64(rng.between(-3, 3) * (before.size + shape.size)) * F64.epsilon()
    after = scaled(shape, 1e5 * (1.0 + mismatch))
    end = remapped(before, after, start)
    expect is_conserved(before, after, start, end)
    expect keeps_range(before, after, start, end)
    if before == after { expect bits(end) == bits(start) }  // Even in a layer with no air.
  }
}

test "totals are conserved when the thicknesses disagree by all that's allowed for rounding" (
  seed: u32,
) {
  var rng = random.new(seed)
  for number in 0..trials {
    Trial { before, shape, start } = drawn_trial(edit rng, number)
    after = at_the_rounding_limit(edit rng, before, scaled(shape, 1e5))
    expect is_conserved(before, after, start, remapped(before, after, start))
  }
}

test "whatever the tolerance, a column within it keeps its range and the stated bound" (seed: u32) {
  var rng = random.new(seed)
  for number in 0..trials {
    Trial { before, shape, start } = drawn_trial(edit rng, number)
    tolerance = drawn_tolerance(edit rng, shape.size)
    fraction = [-1.0, 1.0, 2.0 * rng.float() - 1.0][rng.below(3)]
    after = scaled(shape, total_off_by(fraction, before, tolerance))
    end = remapped(before, after, start, tolerance)
    expect is_conserved(before, after, start, end, tolerance)
    expect keeps_range(before, after, start, end)
  }
}

test "totals are conserved in very thin layers between thick ones" (seed: u32) {
  var rng = random.new(seed)
  for pattern in moderate_patterns {
    (before, after) = banded(edit rng)
    start = quantity(edit rng, pattern, before.size)
    expect is_conserved(before, after, start, remapped(before, after, start))
  }
}

test "a tracer that's all in a very thin layer is conserved, wherever that is" {
  var before = List.filled(6, 0.1), start = List.filled(6, 0.0)
  place = each(0..6)
  (before[place], start[place]) = (1e-18, 1.0)
  after = [1e-17, 0.15, 0.2, 0.15 + each(-2e-15, 0.0, 2e-15), 1e-17]
  expect math.exact_dot(after, remapped(before, after, start)).is_near(1e-18, 1e-31)
}

test "totals are conserved in a column whose thicknesses are all subnormal" {
  before = [2.0, 0.0, 7.0, 0.0, 13.0, 2.0].map(part => part.ldexp(-1046))
  after = [3.0, 6.0, 3.0, 8.0, 4.0].map(part => part.ldexp(-1046))
  start = [0.0, 0.1, 0.1, 0.1, 0.2, 0.2]
  expect is_conserved(before, after, start, remapped(before, after, start))
}
