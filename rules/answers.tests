// Compares a quantity's answers with the plain version's, with exact ones and with each other.
import random
import ../helpers { bits, remapped }
import ../plain
import ./bounds { has_stayed, largest_with_air, with_air }
import ./draw {
  Pattern, Spacing, banded, drawn_tolerance, moderate_patterns, one_of, quantity, scaled,
  thicknesses, total_off_by,
}

test "a quantity's answers are the plain version's" (seed: u32) {
  var rng = random.new(seed)
  for pattern in moderate_patterns {
    before = thicknesses(edit rng, :uneven, 1 + rng.below(14))
    after = scaled(thicknesses(edit rng, :uneven, 1 + rng.below(14)), before.sum())
    start = quantity(edit rng, pattern, before.size)
    end = remapped(before, after, start)
    tolerance = 1e-12 * (start.map(value => value.abs()).max() else 0.0)
    for layer, wanted in plain.Profile(before, start).averages(after) {
      expect end[layer].is_near(wanted, tolerance)
    }
  }
}

test "with a tolerance, the answers are the plain version's, whose thickest layer takes up the rest" (
  seed: u32,
) {
  var rng = random.new(seed)
  for pattern in moderate_patterns {
    before = thicknesses(edit rng, :uneven, 1 + rng.below(14))
    shape = thicknesses(edit rng, if rng.chance(0.5) { :even } else { :uneven }, 1 + rng.below(14))
    tolerance = drawn_tolerance(edit rng, shape.size)
    after = scaled(shape, total_off_by(2.0 * rng.float() - 1.0, before, tolerance))
    start = quantity(edit rng, pattern, before.size)
    end = remapped(before, after, start, tolerance)
    for layer, wanted in plain.Profile(before, start).averages(after) {
      expect end[layer].is_near(wanted, 1e-12 * largest_with_air(before, start))
    }
  }
}

// Returns whether each answer is the plain version's, give or take 1e-13 of the largest value and
// what moving its layer by `slip` would do. A layer with no air may be on either side of a jump.
// A quantity that stays as it is, at rest, has no such answers.
fn matches_plain(before: [F64], after: [F64], start: [F64], slip: F64) -> Bool {
  end = remapped(before, after, start)
  if has_stayed(before, after, start, end) { return true }

  profile = plain.Profile(before, start)
  tries = [(0.0, 1), (0.0, -1), (slip, 0), (-slip, 0)].map(
    ((moved, nudge)) => profile.averages(after, moved, nudge)
  )
  tolerance = 1e-13 * largest_with_air(before, start) + 1e-320
  for layer, value in end {
    is_between = tries.any(wanted => wanted[layer] - tolerance <= value)
      and tries.any(wanted => value <= wanted[layer] + tolerance)
    if not is_between { return false }
  }

  true
}

test "the answers are the plain version's in long columns and thin or empty layers, in any unit" (
  seed: u32,
) {
  var rng = random.new(seed)
  for trial in 0..16 {
    most = if trial == seed % 16 { 140 } else { 10 }
    total = F64(10.0).powi(rng.between(-280, 299))
    before = scaled(thicknesses(edit rng, Spacing.all[trial % 4], 1 + rng.below(most)), total)
    after = scaled(thicknesses(edit rng, Spacing.all[trial / 4], 1 + rng.below(most)), total)
    start = quantity(edit rng, one_of(edit rng, Pattern.all), before.size)

    // Rounding moves a layer a little for each edge between it and its end of the column.
    slip = F64(before.size + after.size) * F64.epsilon()
    expect matches_plain(before, after, start, slip)
  }
}

test "the answers are the plain version's in very thin layers between thick ones" (seed: u32) {
  var rng = random.new(seed)
  for pattern in Pattern.all {
    (before, after) = banded(edit rng)
    start = quantity(edit rng, pattern, before.size)
    expect matches_plain(before, after, start, 0.0)
  }
}

// Returns the worst error in the middle of a column of e^z, between two wavy layerings.
fn smooth_error(layers: Size) -> F64 {
  (before, start) = exponential_column(layers, 0.3)
  (after, exact) = exponential_column(layers, -0.2)
  end = remapped(before, after, start)
  List.filled_by(layers / 2, i => (end[layers / 4 + i] - exact[layers / 4 + i]).abs()).max()
    else 0.0
}

fn exponential_column(layers: Size, bend: F64) -> (List<F64>, List<F64>) {
  depths = List.filled_by(layers + 1, i => F64(i) / F64(layers)).map(x => x + bend * x * (1.0 - x))
  thickness = List.filled_by(layers, i => depths[i + 1] - depths[i])
  (thickness, List.filled_by(layers, i => depths[i].exp() * thickness[i].expm1() / thickness[i]))
}

test "a smooth quantity's error falls with the cube of the number of layers" {
  layers = each(16, 32, 64, 128, 256, 1024)
  expect smooth_error(layers) < 0.0055 / F64(layers).powi(3)
}

test "a rising quantity still rises" (seed: u32) {
  var rng = random.new(seed)
  for trial in 0..16 {
    before = thicknesses(edit rng, Spacing.all[trial % 4], 12)
    after = scaled(thicknesses(edit rng, Spacing.all[trial / 4], 15), before.sum())
    end = remapped(before, after, quantity(edit rng, :rising, 12))
    for layer in 1..15 { expect end[layer] >= end[layer - 1] - 1e-13 }
  }
}

test "what an old layer with no air holds makes no difference" (seed: u32) {
  var rng = random.new(seed)
  for junk in [F64.nan(), F64.infinity(), -1e300, 0.0] {
    before = thicknesses(edit rng, :gappy, 12)
    after = scaled(thicknesses(edit rng, :gappy, 13), before.sum())
    start = quantity(edit rng, :wave, 12)
    spoiled = List.filled_by(12, layer => if before[layer] > 0.0 { start[layer] } else { junk })
    expect bits(remapped(before, after, spoiled))
      == bits(remapped(with_air(before, before), after, with_air(before, start)))
  }
}

test "the unit of thickness doesn't matter, up to the ends of its range" {
  unit = each(F64(1.0).ldexp(993), 5e-324)
  (before, after) = ([1.0, 3.0, 2.0, 5.0, 1.0], [2.0, 1.0, 6.0, 3.0])
  start = [-1e300, -1e299, 3e299, 9e299, 1e300]
  expect remapped(before.map(part => part * unit), after.map(part => part * unit), start)
    == remapped(before, after, start)
}

// Returns whether a column gets the same answers upside down, in the new layers that have air.
fn is_the_same_upside_down(before: [F64], after: [F64], start: [F64], tolerance: F64) -> Bool {
  end = with_air(after, remapped(before, after, start))
  turned =
    with_air(after, remapped(before.reversed(), after.reversed(), start.reversed()).reversed())
  allowed = tolerance * largest_with_air(before, start) + 1e-320
  every layer in 0..end.size { turned[layer].is_near(end[layer], allowed) }
}

test "the layers may run from the ground up" (seed: u32) {
  var rng = random.new(seed)
  for pattern in Pattern.all {
    (before, after) = banded(edit rng)
    expect is_the_same_upside_down(before, after, quantity(edit rng, pattern, before.size), 1e-14)

    // Here sums are rounded, and if new layers tie for the thickest, another takes that up.
    drifted = thicknesses(edit rng, :uneven, 1 + rng.below(20))
    spacing = if rng.chance(0.5) { Spacing.even } else { :uneven }
    standard = scaled(thicknesses(edit rng, spacing, 1 + rng.below(20)), drifted.sum())
    expect is_the_same_upside_down(
      drifted,
      standard,
      quantity(edit rng, pattern, drifted.size),
      1e-12,
    )
  }
}
