// Tries which columns a tolerance lets through, and that it does nothing else.
import math
import random
import ../air
import ../helpers { bits, packed, packed_layout, remap_within, remapped }
import ./bounds { is_conserved }
import ./draw {
  Pattern, Spacing, at_the_rounding_limit, drawn_tolerance, one_of, quantity, scaled, thicknesses,
}

fn is_listed(before: [F64], after: [F64], tolerance: F64) -> Bool {
  var values = List.filled(max(before.size, after.size), 1.0)
  layout = packed_layout(1, 1, values.size)
  refusals = remap_within(packed(before), packed(after), edit values, layout, tolerance) catch _ {
    panic("layout")
  }

  refusals == [air.Refusal { column: 0, reason: :totals_disagree }]
}

test "in any unit, a column is listed just when its totals differ by over the tolerance" (
  seed: u32,
) {
  var rng = random.new(seed)
  for trial in 0..100 {
    // The totals are whole numbers and the tolerance is in 1024ths, so the rule can be worked out
    // exactly. Rounding adds too little to it to count.
    layers = 1 + rng.below(3)
    (total, parts) =
      ([1024, 1 + rng.below(40), 1 + rng.below(4000)][trial % 3], rng.below(103 / layers))
    gap = total * parts / 1024 + rng.below(2)
    other = if rng.chance(0.5) { total + gap } else { total - gap }
    unit = F64(1.0).ldexp(if rng.chance(0.5) { -1074 } else { rng.between(-1074, 980) })
    before = [F64(total / 3) * unit, F64(total - total / 3) * unit]
    after = List.filled_by(layers, layer => F64((other + layer) / layers) * unit)
    tolerance = F64(parts) / 1024.0
    is_sound = gap * 1024 <= total * parts
    expect is_listed(before, after, tolerance) == not is_sound
    if is_sound {
      start = quantity(edit rng, :spike, 2)
      expect is_conserved(
        before,
        after,
        start,
        remapped(before, after, start, tolerance),
        tolerance,
      )
    }
  }
}

test "a column that needs no tolerance gets the same bits with one" (seed: u32) {
  var rng = random.new(seed)
  for trial in 0..16 {
    before = scaled(thicknesses(edit rng, Spacing.all[trial % 4], 1 + rng.below(20)), 1e5)
    shape = scaled(thicknesses(edit rng, Spacing.all[trial / 4], 1 + rng.below(20)), 1e5)
    after = at_the_rounding_limit(edit rng, before, shape)
    start = quantity(edit rng, one_of(edit rng, Pattern.all), before.size)
    expect bits(remapped(before, after, start, drawn_tolerance(edit rng, after.size)))
      == bits(remapped(before, after, start))
  }
}

fn single(x: F64) -> F64 { F64(F32(x)) }

// Returns the differences of the pressures at the layers' edges, with each result rounded by
// `round`.
fn cut_from_pressures(top: F64, thickness: [F64], round: fn(F64) -> F64) -> List<F64> {
  edges = List.filled_by(thickness.size + 1, edge => round(top + math.exact_sum(thickness[..edge])))
  List.filled_by(thickness.size, layer => round(edges[layer + 1] - edges[layer]))
}

test "the tolerances that README.md advises are wide enough" (seed: u32) {
  var rng = random.new(seed)
  for trial in 0..10 {
    ground = 5e4 + 6e4 * rng.float()
    total = ground * if trial % 2 == 0 { 1.0 - 0.1 * rng.float() } else { 0.01 + 0.1 * rng.float() }
    before = scaled(thicknesses(edit rng, :uneven, 1 + rng.below(72)), total)
    after = scaled(thicknesses(edit rng, :uneven, 1 + rng.below(72)), total)
    expect not is_listed(before.map(single), after.map(single), 1e-6)

    // The new layers are cut as the old ones are, or else are exact.
    top = ground - total
    in_singles = if trial % 2 == 0 { 1e-6 } else { 3.0 * F64(1.0).ldexp(-23) * ground / total }
    drifted = cut_from_pressures(top, before, single)
    expect not is_listed(drifted, after, in_singles)
    expect not is_listed(drifted, cut_from_pressures(top, after, single), in_singles)

    in_doubles = 3.0 * F64.epsilon() * ground / total
    expect not is_listed(cut_from_pressures(top, before, x => x), after, in_doubles)
  }
}

test "the tolerance that README.md advises is wide enough if the surface pressure is a sum of floats" (
  seed: u32,
) {
  var rng = random.new(seed)
  for spacing in [Spacing.even, :uneven] {
    (layers, ground) = (1 + rng.below(200), 5e4 + 6e4 * rng.float())
    before = scaled(thicknesses(edit rng, spacing, layers), ground).map(single)
    var surface = 0.0
    for part in before { surface = single(surface + part) }
    after = cut_from_pressures(0.0, scaled(thicknesses(edit rng, spacing, layers), surface), single)
    expect not is_listed(before, after, F64(layers) * F64(F32.epsilon()))
  }
}
