// Tries the rules in NOTES.md on generated columns.
import math
import random { Rng }
import ./air
import ./family { Family, Member }
import ./grid { Grid }
import ./helpers { are_near, bits, packed, packed_layout, remap_within, remapped, remapped_family }
import ./layout { Layering, Layout }
import ./plain

type Spacing = even | uneven | wild | gappy
type Pattern = noise | wave | steps | rising | spike | faint | extreme

fn thicknesses(edit rng: Rng, spacing: Spacing, layers: Size) -> List<F64> {
  var thickness = List.filled_by(layers, _ => match spacing {
    :even => 1.0
    :uneven => 0.1 + rng.float()
    :wild => F64(10.0).pow(40.0 * rng.float() - 20.0)
    :gappy => if rng.chance(0.5) { 0.0 } else { rng.float() }
  })

  if thickness.sum() == 0.0 { thickness[rng.below(layers)] = 1.0 }
  thickness
}

fn scaled(thickness: [F64], total: F64) -> List<F64> {
  sum = math.exact_sum(thickness)
  thickness.map(part => part / sum * total)
}

fn quantity(edit rng: Rng, pattern: Pattern, layers: Size) -> List<F64> {
  place = rng.below(layers)
  List.filled_by(layers, layer => match pattern {
    :noise => rng.normal()
    :wave => 250.0 + 40.0 * (F64(layer + place) / 3.0).sin()
    :steps => 0.1 * F64((layer + place) / 3 % 3)
    :rising => F64(layer) + rng.float()
    :spike => if layer == place { 1.0 } else { 0.0 }
    :faint => F64(10.0).pow(-30.0 * rng.float())
    :extreme => [-1e300, 1e300, 0.0, 5e-324, 1.0][rng.below(5)]
  })
}

// Returns the items of the layers that have air. No rule counts the others.
fn with_air(thickness: [F64], items: [F64]) -> List<F64> {
  var kept = List<F64>()
  for layer, item in items {
    if thickness[layer] > 0.0 { kept.push(item) }
  }

  kept
}

fn largest_with_air(thickness: [F64], values: [F64]) -> F64 {
  with_air(thickness, values).map(value => value.abs()).max() else 0.0
}

// The bound that README.md states.
fn conservation_bound(before: [F64], after: [F64], start: [F64], tolerance: F64) -> F64 {
  values = with_air(before, start)
  largest = largest_with_air(before, start)
  var scale = largest
  if values.all(value => value >= 0.0) or values.all(value => value <= 0.0) {
    scale = min(scale, math.exact_dot(before, start).abs() / (after.max() else 0.0))
  }

  fraction = 16.0 * F64(before.size + after.size) * F64.epsilon() + 2.0 * tolerance
  before.sum() * (fraction * scale + 1e-300 * (1.0 + largest))
}

fn is_conserved(
  before: [F64],
  after: [F64],
  start: [F64],
  end: [F64],
  tolerance: F64 = 0.0,
  part_of_bound: F64 = 1.0,
) -> Bool {
  // `exact_dot` rounds what a product has under 5e-324, so a tiny column is measured in a smaller
  // unit. That's exact, and scales both sides alike.
  shift = max(-before.sum().frexp().1, 0)
  (from, to) = (before.map(part => part.ldexp(shift)), after.map(part => part.ldexp(shift)))
  change = math.exact_dot(to + from, end + start.map(value => -value))
  change.abs() <= part_of_bound * conservation_bound(from, to, start, tolerance)
}

// Returns whether the column is at rest, and the quantity kept its bits.
fn has_stayed(before: [F64], after: [F64], start: [F64], end: [F64]) -> Bool {
  bits(end) == bits(start) and plain.is_at_rest(before, after)
}

// Only a layer that has no air, and had none, may keep a value that's out of range.
fn keeps_range(before: [F64], after: [F64], start: [F64], end: [F64]) -> Bool {
  (values, stayed) = (with_air(before, start), has_stayed(before, after, start, end))
  every layer in 0..end.size {
    is_in_range(end[layer], values) or (stayed and before[layer] == 0.0 and after[layer] == 0.0)
  }
}

test "totals are conserved, and no value leaves the column's range" (seed: u32) {
  var rng = random.new(seed)
  for trial in 0..112 {
    before = scaled(thicknesses(edit rng, Spacing.all[trial % 4], 1 + rng.below(20)), 1e5)
    shape = thicknesses(edit rng, Spacing.all[trial / 4 % 4], 1 + rng.below(20))

    // The totals are up to three quarters of the tolerance apart.
    mismatch = F64(rng.between(-3, 3) * (before.size + shape.size)) * F64.epsilon()
    after = scaled(shape, 1e5 * (1.0 + mismatch))
    start = quantity(edit rng, Pattern.all[trial / 16], before.size)
    end = remapped(before, after, start)
    expect is_conserved(before, after, start, end)
    expect keeps_range(before, after, start, end)
    if before == after { expect bits(end) == bits(start) }  // Even in a layer with no air.
  }
}

// Returns `after` with its thickest layer changed by as much as the totals may disagree.
fn at_the_tolerance(before: [F64], after: [F64], direction: F64) -> List<F64> {
  var stretched = copy after
  thickest = after.find_max_by(part => part) else panic("no layers")
  tolerance = 4.0 * F64(before.size + after.size) * F64.epsilon() * before.sum()
  stretched[thickest] += direction * 1.25 * tolerance
  while (stretched.sum() - before.sum()).abs() > tolerance {
    stretched[thickest] -= direction * F64.epsilon() * before.sum()
  }

  stretched
}

test "totals are conserved when the thicknesses disagree by the whole tolerance" (seed: u32) {
  var rng = random.new(seed)
  for trial in 0..112 {
    before = scaled(thicknesses(edit rng, Spacing.all[trial % 4], 1 + rng.below(20)), 1e5)
    shape = scaled(thicknesses(edit rng, Spacing.all[trial / 4 % 4], 1 + rng.below(20)), 1e5)
    after = at_the_tolerance(before, shape, if rng.chance(0.5) { 1.0 } else { -1.0 })
    start = quantity(edit rng, Pattern.all[trial / 16], before.size)
    expect is_conserved(before, after, start, remapped(before, after, start))
  }
}

// Half are the largest that a call may give. The rest are anywhere down to less than the rounding.
fn drawn_tolerance(edit rng: Rng, new_layers: Size) -> F64 {
  0.1 / F64(new_layers) * if rng.chance(0.5) { 1.0 } else { F64(10.0).pow(-16.0 * rng.float()) }
}

// Returns `before`'s total, moved by this fraction of what the tolerance allows.
fn total_off_by(fraction: F64, before: [F64], tolerance: F64) -> F64 {
  before.sum() * (1.0 + fraction * tolerance)
}

fn is_listed(before: [F64], after: [F64], tolerance: F64) -> Bool {
  var values = List.filled(max(before.size, after.size), 1.0)
  layout = packed_layout(1, 1, values.size)
  refusals = remap_within(packed(before), packed(after), edit values, layout, tolerance) catch _ {
    panic("layout")
  }

  refusals == [air.Refusal { column: 0, reason: :totals_disagree }]
}

test "whatever the tolerance, a column within it keeps its range and the stated bound" (seed: u32) {
  var rng = random.new(seed)
  for trial in 0..112 {
    before = scaled(thicknesses(edit rng, Spacing.all[trial % 4], 1 + rng.below(20)), 1e5)
    shape = thicknesses(edit rng, Spacing.all[trial / 4 % 4], 1 + rng.below(20))
    tolerance = drawn_tolerance(edit rng, shape.size)
    fraction = [-1.0, 1.0, 2.0 * rng.float() - 1.0][rng.below(3)]
    after = scaled(shape, total_off_by(fraction, before, tolerance))
    start = quantity(edit rng, Pattern.all[trial / 16], before.size)
    end = remapped(before, after, start, tolerance)
    expect is_conserved(before, after, start, end, tolerance)
    expect keeps_range(before, after, start, end)
  }
}

test "in any unit, a column is listed just when its totals differ by over the tolerance" (
  seed: u32,
) {
  var rng = random.new(seed)
  for trial in 0..100 {
    // The totals are whole numbers and the tolerance is in 1024ths, so the rule can be worked out
    // exactly. Rounding adds too little to it to count.
    layers = 1 + rng.below(3)
    (total, parts) =
      ([1024, 1 + rng.below(40), 1 + rng.below(4000)][trial % 3], rng.below(103 / layers))
    gap = total * parts / 1024 + rng.below(2)
    other = if rng.chance(0.5) { total + gap } else { total - gap }
    unit = F64(1.0).ldexp(if rng.chance(0.5) { -1074 } else { rng.between(-1074, 980) })
    before = [F64(total / 3) * unit, F64(total - total / 3) * unit]
    after = List.filled_by(layers, layer => F64((other + layer) / layers) * unit)
    tolerance = F64(parts) / 1024.0
    is_sound = gap * 1024 <= total * parts
    expect is_listed(before, after, tolerance) == not is_sound
    if is_sound {
      start = quantity(edit rng, :spike, 2)
      expect is_conserved(
        before,
        after,
        start,
        remapped(before, after, start, tolerance),
        tolerance,
      )
    }
  }
}

test "a column that needs no tolerance gets the same bits with one" (seed: u32) {
  var rng = random.new(seed)
  for trial in 0..16 {
    before = scaled(thicknesses(edit rng, Spacing.all[trial % 4], 1 + rng.below(20)), 1e5)
    shape = scaled(thicknesses(edit rng, Spacing.all[trial / 4], 1 + rng.below(20)), 1e5)
    after = at_the_tolerance(before, shape, if rng.chance(0.5) { 1.0 } else { -1.0 })
    start = quantity(edit rng, Pattern.all[rng.below(7)], before.size)
    expect bits(remapped(before, after, start, drawn_tolerance(edit rng, after.size)))
      == bits(remapped(before, after, start))
  }
}

fn single(x: F64) -> F64 { F64(F32(x)) }

// Returns the differences of the pressures at the layers' edges, with each result rounded by
// `round`.
fn cut_from_pressures(top: F64, thickness: [F64], round: fn(F64) -> F64) -> List<F64> {
  edges = List.filled_by(thickness.size + 1, edge => round(top + math.exact_sum(thickness[..edge])))
  List.filled_by(thickness.size, layer => round(edges[layer + 1] - edges[layer]))
}

test "the tolerances that README.md advises are wide enough" (seed: u32) {
  var rng = random.new(seed)
  for trial in 0..10 {
    ground = 5e4 + 6e4 * rng.float()
    total = ground * if trial % 2 == 0 { 1.0 - 0.1 * rng.float() } else { 0.01 + 0.1 * rng.float() }
    before = scaled(thicknesses(edit rng, :uneven, 1 + rng.below(72)), total)
    after = scaled(thicknesses(edit rng, :uneven, 1 + rng.below(72)), total)
    expect not is_listed(before.map(single), after.map(single), 1e-6)

    // The new layers are cut as the old ones are, or else are exact.
    top = ground - total
    in_singles = if trial % 2 == 0 { 1e-6 } else { 3.0 * F64(1.0).ldexp(-23) * ground / total }
    drifted = cut_from_pressures(top, before, single)
    expect not is_listed(drifted, after, in_singles)
    expect not is_listed(drifted, cut_from_pressures(top, after, single), in_singles)

    in_doubles = 3.0 * F64.epsilon() * ground / total
    expect not is_listed(cut_from_pressures(top, before, x => x), after, in_doubles)
  }
}

test "what an old layer with no air holds makes no difference" (seed: u32) {
  var rng = random.new(seed)
  for junk in [F64.nan(), F64.infinity(), -1e300, 0.0] {
    before = thicknesses(edit rng, :gappy, 12)
    after = scaled(thicknesses(edit rng, :gappy, 13), before.sum())
    start = quantity(edit rng, :wave, 12)
    spoiled = List.filled_by(12, layer => if before[layer] > 0.0 { start[layer] } else { junk })
    expect bits(remapped(before, after, spoiled))
      == bits(remapped(with_air(before, before), after, with_air(before, start)))
  }
}

test "a tracer that's all in a very thin layer is conserved, wherever that is" {
  var before = List.filled(6, 0.1), start = List.filled(6, 0.0)
  place = each(0..6)
  (before[place], start[place]) = (1e-18, 1.0)
  after = [1e-17, 0.15, 0.2, 0.15 + each(-2e-15, 0.0, 2e-15), 1e-17]
  expect math.exact_dot(after, remapped(before, after, start)).is_near(1e-18, 1e-31)
}

test "the unit of thickness doesn't matter, up to the ends of its range" {
  unit = each(F64(1.0).ldexp(993), 5e-324)
  (before, after) = ([1.0, 3.0, 2.0, 5.0, 1.0], [2.0, 1.0, 6.0, 3.0])
  start = [-1e300, -1e299, 3e299, 9e299, 1e300]
  expect remapped(before.map(part => part * unit), after.map(part => part * unit), start)
    == remapped(before, after, start)
}

test "a rising quantity still rises" (seed: u32) {
  var rng = random.new(seed)
  for trial in 0..16 {
    before = thicknesses(edit rng, Spacing.all[trial % 4], 12)
    after = scaled(thicknesses(edit rng, Spacing.all[trial / 4], 15), before.sum())
    end = remapped(before, after, quantity(edit rng, :rising, 12))
    for layer in 1..15 { expect end[layer] >= end[layer - 1] - 1e-13 }
  }
}

test "the answers are the plain version's" (seed: u32) {
  var rng = random.new(seed)
  for pattern in [Pattern.noise, :wave, :steps, :rising, :spike, :faint] {
    before = thicknesses(edit rng, :uneven, 1 + rng.below(14))
    after = scaled(thicknesses(edit rng, :uneven, 1 + rng.below(14)), before.sum())
    start = quantity(edit rng, pattern, before.size)
    end = remapped(before, after, start)
    tolerance = 1e-12 * (start.map(value => value.abs()).max() else 0.0)
    for layer, wanted in plain.Profile(before, start).averages(after) {
      expect end[layer].is_near(wanted, tolerance)
    }
  }
}

test "with a tolerance they're still the plain version's, whose thickest layer takes up the rest" (
  seed: u32,
) {
  var rng = random.new(seed)
  for pattern in [Pattern.noise, :wave, :steps, :rising, :spike, :faint] {
    before = thicknesses(edit rng, :uneven, 1 + rng.below(14))
    shape = thicknesses(edit rng, if rng.chance(0.5) { :even } else { :uneven }, 1 + rng.below(14))
    tolerance = drawn_tolerance(edit rng, shape.size)
    after = scaled(shape, total_off_by(2.0 * rng.float() - 1.0, before, tolerance))
    start = quantity(edit rng, pattern, before.size)
    end = remapped(before, after, start, tolerance)
    for layer, wanted in plain.Profile(before, start).averages(after) {
      expect end[layer].is_near(wanted, 1e-12 * largest_with_air(before, start))
    }
  }
}

// Returns whether each answer is the plain version's, give or take 1e-13 of the largest value and
// what moving its layer by `slip` would do. A layer with no air may be on either side of a jump.
// A quantity that stays as it is, at rest, has no such answers.
fn matches_plain(before: [F64], after: [F64], start: [F64], slip: F64) -> Bool {
  end = remapped(before, after, start)
  if has_stayed(before, after, start, end) { return true }

  profile = plain.Profile(before, start)
  tries = [(0.0, 1), (0.0, -1), (slip, 0), (-slip, 0)].map(
    ((moved, nudge)) => profile.averages(after, moved, nudge)
  )
  tolerance = 1e-13 * largest_with_air(before, start) + 1e-320
  for layer, value in end {
    is_between = tries.any(wanted => wanted[layer] - tolerance <= value)
      and tries.any(wanted => value <= wanted[layer] + tolerance)
    if not is_between { return false }
  }

  true
}

test "they're the plain version's in long columns and thin or empty layers, in any unit" (
  seed: u32,
) {
  var rng = random.new(seed)
  for trial in 0..16 {
    most = if trial == seed % 16 { 140 } else { 10 }
    total = F64(10.0).powi(rng.between(-280, 299))
    before = scaled(thicknesses(edit rng, Spacing.all[trial % 4], 1 + rng.below(most)), total)
    after = scaled(thicknesses(edit rng, Spacing.all[trial / 4], 1 + rng.below(most)), total)
    start = quantity(edit rng, Pattern.all[rng.below(7)], before.size)

    // Rounding moves a layer a little for each edge between it and its end of the column.
    slip = F64(before.size + after.size) * F64.epsilon()
    expect matches_plain(before, after, start, slip)
  }
}

// Returns two layerings of a few bands of air, whose sizes are anywhere in the range of doubles.
// They share the bands' edges, and no sum within a band is rounded.
fn banded(edit rng: Rng) -> (List<F64>, List<F64>) {
  var layerings = [List<F64>(), List<F64>()]
  for _ in 0..1 + rng.below(5) {
    unit = F64(1.0).ldexp(rng.between(-1074, 990))
    for edit thickness in layerings {
      var left = 24
      while left > 0 {
        part = min(left, rng.below(16))
        thickness.push(F64(part) * unit)
        left -= part
      }
    }
  }

  (layerings[0], layerings[1])
}

test "they're the plain version's in very thin layers between thick ones" (seed: u32) {
  var rng = random.new(seed)
  for pattern in Pattern.all {
    (before, after) = banded(edit rng)
    start = quantity(edit rng, pattern, before.size)
    expect matches_plain(before, after, start, 0.0)
  }
}

test "totals are conserved in very thin layers between thick ones" (seed: u32) {
  var rng = random.new(seed)

  // With extreme values, the totals themselves wouldn't fit in a double.
  for pattern in [Pattern.noise, :wave, :steps, :rising, :spike, :faint] {
    (before, after) = banded(edit rng)
    start = quantity(edit rng, pattern, before.size)
    expect is_conserved(before, after, start, remapped(before, after, start))
  }
}

test "totals are conserved in a column whose thicknesses are all subnormal" {
  before = [2.0, 0.0, 7.0, 0.0, 13.0, 2.0].map(part => part.ldexp(-1046))
  after = [3.0, 6.0, 3.0, 8.0, 4.0].map(part => part.ldexp(-1046))
  start = [0.0, 0.1, 0.1, 0.1, 0.2, 0.2]
  expect is_conserved(before, after, start, remapped(before, after, start))
}

// Returns whether a column gets the same answers upside down, in the new layers that have air.
fn is_the_same_upside_down(before: [F64], after: [F64], start: [F64], tolerance: F64) -> Bool {
  end = with_air(after, remapped(before, after, start))
  turned =
    with_air(after, remapped(before.reversed(), after.reversed(), start.reversed()).reversed())
  allowed = tolerance * largest_with_air(before, start) + 1e-320
  every layer in 0..end.size { turned[layer].is_near(end[layer], allowed) }
}

test "the layers may run from the ground up" (seed: u32) {
  var rng = random.new(seed)
  for pattern in Pattern.all {
    (before, after) = banded(edit rng)
    expect is_the_same_upside_down(before, after, quantity(edit rng, pattern, before.size), 1e-14)

    // Here sums are rounded, and if new layers tie for the thickest, another takes that up.
    drifted = thicknesses(edit rng, :uneven, 1 + rng.below(20))
    spacing = if rng.chance(0.5) { Spacing.even } else { :uneven }
    standard = scaled(thicknesses(edit rng, spacing, 1 + rng.below(20)), drifted.sum())
    expect is_the_same_upside_down(
      drifted,
      standard,
      quantity(edit rng, pattern, drifted.size),
      1e-12,
    )
  }
}

// Returns the worst error in the middle of a column of e^z, between two wavy layerings.
fn smooth_error(layers: Size) -> F64 {
  (before, start) = exponential_column(layers, 0.3)
  (after, exact) = exponential_column(layers, -0.2)
  end = remapped(before, after, start)
  List.filled_by(layers / 2, i => (end[layers / 4 + i] - exact[layers / 4 + i]).abs()).max()
    else 0.0
}

fn exponential_column(layers: Size, bend: F64) -> (List<F64>, List<F64>) {
  depths = List.filled_by(layers + 1, i => F64(i) / F64(layers)).map(x => x + bend * x * (1.0 - x))
  thickness = List.filled_by(layers, i => depths[i + 1] - depths[i])
  (thickness, List.filled_by(layers, i => depths[i].exp() * thickness[i].expm1() / thickness[i]))
}

test "a smooth quantity's error falls with the cube of the number of layers" {
  layers = each(16, 32, 64, 128, 256, 1024)
  expect smooth_error(layers) < 0.0055 / F64(layers).powi(3)
}

test "in any layout, each quantity gets its own answer and nothing else changes" (seed: u32) {
  var rng = random.new(seed)
  (columns, quantities) = (1 + rng.below(36), 1 + rng.below(19))
  (old_layers, new_layers) = (1 + rng.below(6), 1 + rng.below(6))
  (strides, size) = drawn_strides(edit rng, [columns, quantities, max(old_layers, new_layers)])

  var values = List.filled_by(size, _ => rng.normal())
  var wanted = copy values, refused = List<Int>()
  var befores = List.filled(old_layers * columns, 0.0), afters = List<F64>()
  for column in 0..columns {
    before = thicknesses(edit rng, Spacing.all[rng.below(4)], old_layers)
    is_sound = rng.chance(0.8)
    total = before.sum() * if is_sound { 1.0 } else { 1.0 + 1e-12 }
    after = scaled(thicknesses(edit rng, Spacing.all[rng.below(4)], new_layers), total)
    for layer, part in before { befores[layer * columns + column] = part }
    afters.extend(after)
    if not is_sound {
      refused.push(column)
      continue
    }

    for kind in 0..quantities {
      first = column * strides[0] + kind * strides[1]
      start = List.filled_by(old_layers, layer => values[first + layer * strides[2]])
      for layer, value in remapped(before, after, start) {
        wanted[first + layer * strides[2]] = value
      }
    }
  }

  [column_stride, quantity_stride, layer_stride] = strides
  refusals = air.remap(
    Layering { thickness: befores, layers: old_layers, column_stride: 1, layer_stride: columns },
    packed(afters, columns),
    edit values,
    Layout { columns, quantities, column_stride, quantity_stride, layer_stride },
  )
  expect refusals.map(refusal => Int(refusal.column)) == refused
  expect bits(values) == bits(wanted)
}

// Returns two layerings of a column at rest. Each layer is as it was, or off by nearly up to 4 ε H,
// or by about as much of its own thickness as the bound allows. But in half of them an empty layer
// may gain air, and then the column isn't at rest.
fn resting(edit rng: Rng, spacing: Spacing) -> (List<F64>, List<F64>) {
  total = if rng.chance(0.5) { 1e5 } else { F64(10.0).powi(rng.between(-250, 6)) }
  before = scaled(thicknesses(edit rng, spacing, 1 + rng.below(12)), total)
  limit = 4.0 * F64.epsilon() * before.sum()
  may_gain_air = rng.chance(0.5)
  after = before.map(part => {
    if part == 0.0 and not may_gain_air { return part }
    most = [0.0, limit, min(limit, 400.0 * F64.epsilon() * part)][rng.below(3)]
    max(part + 0.8 * most * (2.0 * rng.float() - 1.0), 0.0)
  })

  (before, after)
}

// Returns whether the old values would keep the range, and use no more than `part` of the bound.
fn could_stay(before: [F64], after: [F64], start: [F64], part: F64) -> Bool {
  keeps_range(before, after, start, start) and is_conserved(before, after, start, start, 0.0, part)
}

test "at rest, a quantity keeps its bits unless that would break its range or its total" (
  seed: u32,
) {
  var rng = random.new(seed)
  for trial in 0..56 {
    (before, after) = resting(edit rng, Spacing.all[trial % 4])
    start = quantity(edit rng, Pattern.all[trial / 8], before.size)
    end = remapped(before, after, start)
    expect keeps_range(before, after, start, end) and is_conserved(before, after, start, end)
    expect bits(remapped(before, after, start, drawn_tolerance(edit rng, after.size))) == bits(end)
    if plain.is_at_rest(before, after) and could_stay(before, after, start, 0.875) {
      expect bits(end) == bits(start)
    } else if not has_stayed(before, after, start, end) {
      // One more old layer, with no air, changes nothing but that the column isn't at rest.
      expect bits(end) == bits(remapped(before + [0.0], after, start + [0.0]))
    }
  }
}

// A family's weights, and each member's old values.
data Tracers { weights: List<F64>, start: List<List<F64>> }

fn drawn_weight(edit rng: Rng) -> F64 {
  magnitude = [1.0, 1.0, 0.5 + rng.float(), 1e-9, 1e9, F64(10.0).powi(rng.between(-8, 8))]
  magnitude[rng.below(6)] * if rng.chance(0.3) { -1.0 } else { 1.0 }
}

// Most families have members of about one size once they're weighted, so that each has a say. In
// half of those, the last member makes the sum constant, or a pattern of its own.
fn tracers(edit rng: Rng, count: Size, layers: Size) -> Tracers {
  weights = List.filled_by(count, _ => drawn_weight(edit rng))
  if rng.chance(0.25) {
    start = List.filled_by(count, _ => quantity(edit rng, Pattern.all[rng.below(7)], layers))
    return Tracers { weights, start }
  }

  var parts = List.filled_by(count, _ => quantity(edit rng, Pattern.all[rng.below(6)], layers))
  if rng.chance(0.5) {
    whole = if rng.chance(0.5) { List.filled(layers, 1.0) } else { parts[count - 1] }
    parts[count - 1] = List.filled_by(layers, layer => {
      whole[layer] - parts[..count - 1].sum(part => part[layer])
    })
  }

  unit = [1.0, 1.0, 1e286, 1e-300][rng.below(4)]
  Tracers {
    weights,
    start: List.filled_by(count, i => parts[i].map(part => part * unit / weights[i])),
  }
}

// Returns each layer's sum, in units of 2^exponent.
fn sums(weights: [F64], members: [List<F64>], exponent: Int) -> List<F64> {
  List.filled_by(members[0].size, layer => {
    math.exact_dot(weights, members.map(values => values[layer].ldexp(-exponent)))
  })
}

// A family's old and new sums, and the bound that README.md states, in a unit that they fit in.
data Outcome { old_sums: List<F64>, new_sums: List<F64>, bound: F64 }

fn Tracers.outcome(self, before: [F64], end: [List<F64>]) -> Outcome {
  largest = @start.map(values => largest_with_air(before, values))
  exponent = (largest.max() else 0.0).frexp().1
  magnitudes = @weights.map(weight => weight.abs())
  rounding = 16.0 * F64(before.size + end[0].size + @weights.size) * F64.epsilon()
  Outcome {
    old_sums: sums(@weights, @start.map(values => with_air(before, values)), exponent),
    new_sums: sums(@weights, end, exponent),
    bound: rounding * math.exact_dot(magnitudes, largest.map(value => value.ldexp(-exponent)))
      + F64(1e-310).ldexp(-exponent) * magnitudes.sum(),
  }
}

fn is_in_range(x: F64, values: [F64], margin: F64 = 0.0) -> Bool {
  values.any(low => low - margin <= x) and values.any(high => x <= high + margin)
}

test "a family's sum keeps its range, and each member its own range and total" (seed: u32) {
  var rng = random.new(seed)
  for trial in 0..32 {
    before = scaled(thicknesses(edit rng, Spacing.all[trial % 4], 1 + rng.below(12)), 1e5)
    shape = thicknesses(edit rng, Spacing.all[trial / 4 % 4], 1 + rng.below(12))
    tolerance = if trial < 16 { 0.0 } else { drawn_tolerance(edit rng, shape.size) }
    after = scaled(shape, total_off_by([-1.0, 1.0][rng.below(2)], before, tolerance))
    drawn = tracers(edit rng, 2 + rng.below(if trial % 7 == 0 { 20 } else { 3 }), before.size)
    end = remapped_family(before, after, drawn.start, drawn.weights, tolerance)
    outcome = drawn.outcome(before, end)
    is_at_rest = plain.is_at_rest(before, after)
    for layer, sum in outcome.new_sums {
      expect is_in_range(sum, outcome.old_sums, outcome.bound)
        or (is_at_rest and before[layer] == 0.0 and after[layer] == 0.0)
    }

    for member, start in drawn.start {
      expect is_conserved(before, after, start, end[member], tolerance)
      expect keeps_range(before, after, start, end[member])
    }
  }
}

test "at rest, a family keeps every rule, and its bits too if that breaks none" (seed: u32) {
  var rng = random.new(seed)
  for trial in 0..24 {
    (before, after) = resting(edit rng, Spacing.all[trial % 4])
    drawn = tracers(edit rng, 2 + rng.below(if trial % 7 == 0 { 10 } else { 3 }), before.size)
    end = remapped_family(before, after, drawn.start, drawn.weights)
    outcome = drawn.outcome(before, end)
    for layer, sum in outcome.new_sums {
      expect is_in_range(sum, outcome.old_sums, outcome.bound)
        or (before[layer] == 0.0 and after[layer] == 0.0)
    }

    padded = drawn.start.map(values => values + [0.0])
    moved = remapped_family(before + [0.0], after, padded, drawn.weights)
    for member, start in drawn.start {
      expect keeps_range(before, after, start, end[member])
      expect is_conserved(before, after, start, end[member])
      expect has_stayed(before, after, start, end[member])
        or bits(end[member]) == bits(moved[member])
    }

    if plain.is_at_rest(before, after)
        and drawn.start.all(start => could_stay(before, after, start, 0.875)) {
      expect end.map(bits) == drawn.start.map(bits)
    }
  }
}

test "at rest or not, no answer in a layer with air depends on what an empty old layer held" (
  seed: u32,
) {
  var rng = random.new(seed)
  for trial in 0..12 {
    (before, nearby) = resting(edit rng, :gappy)
    far = scaled(thicknesses(edit rng, :gappy, before.size), before.sum())
    after = if trial % 3 == 0 { far } else { nearby }

    // What's stale is the likeliest to pass for data if it's what some other layer has.
    drawn = tracers(edit rng, 1 + rng.below(3), before.size)
    like = rng.below(before.size)
    (stale, blank) =
      (drawn.emptied(before, values => values[like]), drawn.emptied(before, _ => F64.nan()))
    for member, end in remapped_family(before, after, stale, drawn.weights) {
      wanted = remapped_family(before, after, blank, drawn.weights)[member]
      expect bits(with_air(after, end)) == bits(with_air(after, wanted))
      expect bits(with_air(after, remapped(before, after, stale[member])))
        == bits(with_air(after, remapped(before, after, blank[member])))
    }
  }
}

// Returns each member's values, with what `junk` makes of them in the layers that have no air.
fn Tracers.emptied(self, thickness: [F64], junk: fn([F64]) -> F64) -> List<List<F64>> {
  @start.map(values => {
    List.filled_by(values.size, layer => if thickness[layer] > 0.0 {
      values[layer]
    } else {
      junk(values)
    })
  })
}

// `samples` has nine for each old layer. Returns whether they run one way between its neighbors.
fn has_no_wiggles(means: [F64], samples: [F64], margin: F64) -> Bool {
  every layer in 0..means.size {
    near = means[max(layer - 1, 0)..min(layer + 2, means.size)]
    inside = samples[9 * layer..][..9]
    inside.all(sample => is_in_range(sample, near, margin)) and every i in 1..8 {
      is_in_range(inside[i], [inside[i - 1], inside[i + 1]], margin)
    }
  }
}

test "within an old layer, neither a family's sum nor a member overshoots or turns back" (
  seed: u32,
) {
  var rng = random.new(seed)
  for _ in 0..12 {
    // The new layers sample each old one just inside its edges, and in between.
    before = List.filled_by(3 + rng.below(6), _ => F64(1 + rng.below(9)))
    parts = [1.0, 255.0, 512.0, 1024.0, 512.0, 1024.0, 512.0, 255.0, 1.0]
    after = before.flat_map(whole => parts.map(part => whole * part / 4096.0))
    drawn = tracers(edit rng, 2 + rng.below(4), before.size)
    end = remapped_family(before, after, drawn.start, drawn.weights)
    outcome = drawn.outcome(before, end)
    expect has_no_wiggles(outcome.old_sums, outcome.new_sums, outcome.bound)
    for member, start in drawn.start {
      expect has_no_wiggles(start, end[member], 1e-14 * largest_with_air(before, start) + 1e-320)
    }
  }
}

fn uneven_layerings(edit rng: Rng) -> (List<F64>, List<F64>) {
  before = thicknesses(edit rng, :uneven, 3 + rng.below(12))
  (before, scaled(thicknesses(edit rng, :uneven, 1 + rng.below(14)), before.sum()))
}

test "a family's answers are the plain version's" (seed: u32) {
  var rng = random.new(seed)
  for _ in 0..3 {
    (before, after) = uneven_layerings(edit rng)
    start = List.filled_by(2 + rng.below(3), _ => {
      quantity(edit rng, [Pattern.noise, :steps, :rising, :spike][rng.below(4)], before.size)
    })

    weights = start.map(_ => (0.5 + rng.float()) * if rng.chance(0.5) { -1.0 } else { 1.0 })
    end = remapped_family(before, after, start, weights)
    profiles = plain.as_family(start.map(values => plain.Profile(before, values)), weights)
    for member, profile in profiles { expect are_near(end[member], profile.averages(after)) }
  }
}

test "members whose profiles already add up to the sum's get their usual answers" (seed: u32) {
  var rng = random.new(seed)
  for pattern in [Pattern.noise, :wave, :steps, :rising, :spike, :faint] {
    // Each is the same shape, stretched and shifted.
    (before, after) = uneven_layerings(edit rng)
    shape = quantity(edit rng, pattern, before.size)
    start = List.filled_by(2 + rng.below(9), _ => {
      (stretch, shift) = (rng.normal(), rng.normal())
      shape.map(value => stretch * value + shift)
    })

    end = remapped_family(before, after, start, start.map(_ => drawn_weight(edit rng)))
    for member, values in start {
      tolerance = 1e-14 * largest_with_air(before, values)
      expect are_near(end[member], remapped(before, after, values), tolerance)
    }
  }
}

test "a tiny member disturbs the others by about its own size, however noisy it is" (seed: u32) {
  var rng = random.new(seed)
  for _ in 0..16 {
    (before, after) = uneven_layerings(edit rng)
    start = List.filled_by(1 + rng.below(4), _ => {
      quantity(edit rng, [Pattern.noise, :steps, :rising, :spike][rng.below(4)], before.size)
    })

    (weights, size) = (start.map(_ => 1.0), F64(10.0).powi(rng.between(-9, -2)))
    noise = List.filled_by(before.size, _ => rng.float())
    end = remapped_family(before, after, start + [noise], weights + [size])
    for member, wanted in remapped_family(before, after, start, weights) {
      expect are_near(end[member], wanted, 4.0 * size)
    }
  }
}

test "rounding noise in a constant sum doesn't flatten even a member that's smaller than it" (
  seed: u32,
) {
  var rng = random.new(seed)
  for size in [1e-15, 1e-16, 1e-17, 1e-30] {
    (before, after) = uneven_layerings(edit rng)
    trace = quantity(edit rng, :rising, before.size).map(value => size * value)
    most = List.filled_by(before.size, layer => 0.7 + 1e-16 * F64(layer))
    rest = List.filled_by(before.size, layer => 1.0 - most[layer] - trace[layer])
    end = remapped_family(before, after, [trace, most, rest], [1.0; 3])
    expect bits(end[0]) == bits(remapped(before, after, trace))
  }
}

test "nor does the noise of many calls, up to a part of the bound that grows with the layers" (
  seed: u32,
) {
  var rng = random.new(seed)
  for trial in 0..8 {
    before = thicknesses(edit rng, Spacing.all[trial % 4], 3 + rng.below(140))
    after = scaled(thicknesses(edit rng, :uneven, 1 + rng.below(140)), before.sum())

    // The traces have one shape, so that nothing but noise keeps the profiles from adding up.
    shape = quantity(edit rng, Pattern.all[rng.below(6)], before.size)
    traces = List.filled_by(1 + rng.below(3), _ => {
      size = F64(10.0).powi(rng.between(-18, -6))
      shape.map(value => size * value)
    })

    // It's an eighth of what README.md lets pass, since a slope can be several times a jump.
    noise = F64(with_air(before, before).size + traces.size + 1) * F64.epsilon() / 2.0
    rest = List.filled_by(before.size, layer => {
      1.0 + (noise * rng.float() - traces.sum(trace => trace[layer]))
    })

    start = traces + [rest]
    end = remapped_family(before, after, start, List.filled(start.size, drawn_weight(edit rng)))
    for member, values in start {
      expect bits(end[member]) == bits(remapped(before, after, values))
    }
  }
}

test "what's let pass as noise keeps the bound on a sum, even in a column of few layers" (
  seed: u32,
) {
  var rng = random.new(seed)
  for _ in 0..40 {
    // The two members all but cancel, and their slopes are anywhere from noise to well past it.
    before = thicknesses(edit rng, :uneven, 3 + rng.below(3))
    size = F64.epsilon() * F64(2.0).pow(12.0 * rng.float())
    start = [1.0, -1.0].map(base => {
      quantity(edit rng, if base > 0.0 { :rising } else { :noise }, before.size)
        .map(value => base + base * size * value)
    })

    // The bound is narrowest with few new layers, and a thin one shows the profile at a point.
    depth = rng.float()
    after = scaled([depth, 1e-6, 1.0 - depth], before.sum())
    drawn = Tracers { weights: [1.0; 2], start }
    outcome = drawn.outcome(before, remapped_family(before, after, start, drawn.weights))
    for sum in outcome.new_sums { expect is_in_range(sum, outcome.old_sums, outcome.bound) }
  }
}

test "a tiny member that tips a sum over the limit for noise still hardly disturbs the others" (
  seed: u32,
) {
  var rng = random.new(seed)
  before = thicknesses(edit rng, :uneven, 140)
  after = scaled(thicknesses(edit rng, :uneven, 140), before.sum())

  // The second member's slopes are about as large as the limit, and the first only widens that.
  limit = 4.0 * F64(before.size + 2) * F64.epsilon()
  start = [
    List.filled_by(before.size, layer => 1.0 + 8.0 * limit * F64(layer % 2)),
    List.filled_by(before.size, layer => 2.0 * limit * (F64(layer) + rng.float())),
  ]
  size = limit / 50.0
  tiny = List.filled_by(before.size, layer => size * (F64(layer % 4) + rng.float()) / 4.0)
  end = remapped_family(before, after, start + [tiny], [1.0; 3])
  for member, wanted in remapped_family(before, after, start, [1.0; 2]) {
    expect are_near(end[member], wanted, 4.0 * size)
  }
}

test "a family's layers may run from the ground up" (seed: u32) {
  var rng = random.new(seed)
  for _ in 0..8 {
    (before, after) = uneven_layerings(edit rng)
    start = List.filled_by(2 + rng.below(4), _ => quantity(edit rng, :noise, before.size))
    weights = start.map(_ => 0.5 + rng.float())
    upside_down = start.map(values => values.reversed())
    turned = remapped_family(before.reversed(), after.reversed(), upside_down, weights)
    for member, end in remapped_family(before, after, start, weights) {
      expect are_near(turned[member].reversed(), end)
    }
  }
}

// Returns strides for axes of these counts, in any order and with gaps, and the size of the array.
fn drawn_strides(edit rng: Rng, counts: [Int; 3]) -> ([Int; 3], Int) {
  var axes = [0, 1, 2], strides = [0, 0, 0], size = 1 + rng.below(2)
  rng.shuffle(edit axes)
  for axis in axes {
    (strides[axis], size) = (size, size * counts[axis] + rng.below(3))
  }

  (strides, size)
}

test "in any layout, each family gets its own answer, and the same columns are listed" (seed: u32) {
  var rng = random.new(seed)
  (columns, quantities) = (1 + rng.below(20), 1 + rng.below(19))
  (old_layers, new_layers) = (1 + rng.below(6), 1 + rng.below(6))
  (strides, size) = drawn_strides(edit rng, [columns, quantities, max(old_layers, new_layers)])
  [column_stride, quantity_stride, layer_stride] = strides
  layout = Layout { columns, quantities, column_stride, quantity_stride, layer_stride }

  var groups = List.filled(1 + rng.below(5), List<Member>())
  for quantity in 0..quantities {
    if rng.chance(0.8) {
      groups[rng.below(groups.size)].push(Member { quantity, weight: rng.float() - 1.5 })
    }
  }

  for edit members in groups { rng.shuffle(edit members) }

  var befores = List<F64>(), afters = List<F64>()
  for _ in 0..columns {
    before = thicknesses(edit rng, Spacing.all[rng.below(4)], old_layers)
    total = before.sum() * if rng.chance(0.8) { 1.0 } else { 1.0 + 1e-12 }
    befores.extend(before)
    afters.extend(scaled(thicknesses(edit rng, Spacing.all[rng.below(4)], new_layers), total))
  }

  grid = Grid(packed(befores, columns), packed(afters, columns), layout)
  start = List.filled_by(size, _ => if rng.chance(0.002) { F64.nan() } else { rng.normal() })
  var wanted = copy start, values = copy start
  refusals = air.remap_grid(grid, edit wanted)
  for column in 0..columns {
    if refusals.any(refusal => refusal.column == column) { continue }
    for members in groups {
      end = remapped_family(
        befores[column * old_layers..][..old_layers],
        afters[column * new_layers..][..new_layers],
        members.map(member => {
          List.filled_by(old_layers, layer => start[layout.index(column, member.quantity, layer)])
        }),
        members.map(member => member.weight),
      )
      for i, member in members {
        for layer, value in end[i] { wanted[layout.index(column, member.quantity, layer)] = value }
      }
    }
  }

  var families = List<Family>()
  for members in groups { families.push(Family { members }) }
  expect air.remap_families(grid, families, edit values) == refusals
  expect bits(values) == bits(wanted)
}
