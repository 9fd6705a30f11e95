// Tries a family's sum, and how far its members give way for it.
import random
import ../helpers { are_near, bits, remapped, remapped_family }
import ../plain
import ./bounds { is_conserved, is_in_range, keeps_range, largest_with_air, outcome_of, with_air }
import ./draw {
  Pattern, Spacing, Tracers, drawn_tolerance, drawn_weight, moderate_patterns, one_of, quantity,
  scaled, thicknesses, total_off_by, tracers, uneven_layerings,
}

test "a family's sum keeps its range, and each member its own range and total" (seed: u32) {
  var rng = random.new(seed)
  for trial in 0..32 {
    before = scaled(thicknesses(edit rng, Spacing.all[trial % 4], 1 + rng.below(12)), 1e5)
    shape = thicknesses(edit rng, Spacing.all[trial / 4 % 4], 1 + rng.below(12))
    tolerance = if trial < 16 { 0.0 } else { drawn_tolerance(edit rng, shape.size) }
    after = scaled(shape, total_off_by([-1.0, 1.0][rng.below(2)], before, tolerance))
    drawn = tracers(edit rng, 2 + rng.below(if trial % 7 == 0 { 20 } else { 3 }), before.size)
    end = remapped_family(before, after, drawn.start, drawn.weights, tolerance)
    outcome = outcome_of(drawn, before, end)
    is_at_rest = plain.is_at_rest(before, after)
    for layer, sum in outcome.new_sums {
      expect is_in_range(sum, outcome.old_sums, outcome.bound)
        or (is_at_rest and before[layer] == 0.0 and after[layer] == 0.0)
    }

    for member, start in drawn.start {
      expect is_conserved(before, after, start, end[member], tolerance)
      expect keeps_range(before, after, start, end[member])
    }
  }
}

// `samples` has nine for each old layer. Returns whether they run one way between its neighbors.
fn has_no_wiggles(means: [F64], samples: [F64], margin: F64) -> Bool {
  every layer in 0..means.size {
    near = means[max(layer - 1, 0)..min(layer + 2, means.size)]
    inside = samples[9 * layer..][..9]
    inside.all(sample => is_in_range(sample, near, margin)) and every i in 1..8 {
      is_in_range(inside[i], [inside[i - 1], inside[i + 1]], margin)
    }
  }
}

test "within an old layer, neither a family's sum nor a member overshoots or turns back" (
  seed: u32,
) {
  var rng = random.new(seed)
  for _ in 0..12 {
    // The new layers sample each old one just inside its edges, and in between.
    before = List.filled_by(3 + rng.below(6), _ => F64(1 + rng.below(9)))
    parts = [1.0, 255.0, 512.0, 1024.0, 512.0, 1024.0, 512.0, 255.0, 1.0]
    after = before.flat_map(whole => parts.map(part => whole * part / 4096.0))
    drawn = tracers(edit rng, 2 + rng.below(4), before.size)
    end = remapped_family(before, after, drawn.start, drawn.weights)
    outcome = outcome_of(drawn, before, end)
    expect has_no_wiggles(outcome.old_sums, outcome.new_sums, outcome.bound)
    for member, start in drawn.start {
      expect has_no_wiggles(start, end[member], 1e-14 * largest_with_air(before, start) + 1e-320)
    }
  }
}

test "a family's answers are the plain version's" (seed: u32) {
  var rng = random.new(seed)
  for _ in 0..3 {
    (before, after) = uneven_layerings(edit rng)
    start = List.filled_by(2 + rng.below(3), _ => {
      quantity(edit rng, [Pattern.noise, :steps, :rising, :spike][rng.below(4)], before.size)
    })

    weights = start.map(_ => (0.5 + rng.float()) * if rng.chance(0.5) { -1.0 } else { 1.0 })
    end = remapped_family(before, after, start, weights)
    profiles = plain.as_family(start.map(values => plain.Profile(before, values)), weights)
    for member, profile in profiles { expect are_near(end[member], profile.averages(after)) }
  }
}

test "members whose profiles already add up to the sum's get their usual answers" (seed: u32) {
  var rng = random.new(seed)
  for pattern in moderate_patterns {
    // Each is the same shape, stretched and shifted.
    (before, after) = uneven_layerings(edit rng)
    shape = quantity(edit rng, pattern, before.size)
    start = List.filled_by(2 + rng.below(9), _ => {
      (stretch, shift) = (rng.normal(), rng.normal())
      shape.map(value => stretch * value + shift)
    })

    end = remapped_family(before, after, start, start.map(_ => drawn_weight(edit rng)))
    for member, values in start {
      tolerance = 1e-14 * largest_with_air(before, values)
      expect are_near(end[member], remapped(before, after, values), tolerance)
    }
  }
}

test "a family's layers may run from the ground up" (seed: u32) {
  var rng = random.new(seed)
  for _ in 0..8 {
    (before, after) = uneven_layerings(edit rng)
    start = List.filled_by(2 + rng.below(4), _ => quantity(edit rng, :noise, before.size))
    weights = start.map(_ => 0.5 + rng.float())
    upside_down = start.map(values => values.reversed())
    turned = remapped_family(before.reversed(), after.reversed(), upside_down, weights)
    for member, end in remapped_family(before, after, start, weights) {
      expect are_near(turned[member].reversed(), end)
    }
  }
}

test "a tiny member disturbs the others by about its own size, however noisy it is" (seed: u32) {
  var rng = random.new(seed)
  for _ in 0..16 {
    (before, after) = uneven_layerings(edit rng)
    start = List.filled_by(1 + rng.below(4), _ => {
      quantity(edit rng, [Pattern.noise, :steps, :rising, :spike][rng.below(4)], before.size)
    })

    (weights, size) = (start.map(_ => 1.0), F64(10.0).powi(rng.between(-9, -2)))
    noise = List.filled_by(before.size, _ => rng.float())
    end = remapped_family(before, after, start + [noise], weights + [size])
    for member, wanted in remapped_family(before, after, start, weights) {
      expect are_near(end[member], wanted, 4.0 * size)
    }
  }
}

test "rounding noise in a constant sum doesn't flatten even a member that's smaller than it" (
  seed: u32,
) {
  var rng = random.new(seed)
  for size in [1e-15, 1e-16, 1e-17, 1e-30] {
    (before, after) = uneven_layerings(edit rng)
    trace = quantity(edit rng, :rising, before.size).map(value => size * value)
    most = List.filled_by(before.size, layer => 0.7 + 1e-16 * F64(layer))
    rest = List.filled_by(before.size, layer => 1.0 - most[layer] - trace[layer])
    end = remapped_family(before, after, [trace, most, rest], [1.0; 3])
    expect bits(end[0]) == bits(remapped(before, after, trace))
  }
}

test "the noise of many calls in a sum flattens no member, up to a limit that grows with the layers" (
  seed: u32,
) {
  var rng = random.new(seed)
  for trial in 0..8 {
    before = thicknesses(edit rng, Spacing.all[trial % 4], 3 + rng.below(140))
    after = scaled(thicknesses(edit rng, :uneven, 1 + rng.below(140)), before.sum())

    // The traces have one shape, so that nothing but noise keeps the profiles from adding up.
    shape = quantity(edit rng, one_of(edit rng, moderate_patterns), before.size)
    traces = List.filled_by(1 + rng.below(3), _ => {
      size = F64(10.0).powi(rng.between(-18, -6))
      shape.map(value => size * value)
    })

    // It's an eighth of what README.md lets pass, since a slope can be several times a jump.
    noise = F64(with_air(before, before).size + traces.size + 1) * F64.epsilon() / 2.0
    rest = List.filled_by(before.size, layer => {
      1.0 + (noise * rng.float() - traces.sum(trace => trace[layer]))
    })

    start = traces + [rest]
    end = remapped_family(before, after, start, List.filled(start.size, drawn_weight(edit rng)))
    for member, values in start {
      expect bits(end[member]) == bits(remapped(before, after, values))
    }
  }
}

test "what's let pass as noise keeps the bound on a sum, even in a column of few layers" (
  seed: u32,
) {
  var rng = random.new(seed)
  for _ in 0..40 {
    // The two members all but cancel, and their slopes are anywhere from noise to well past it.
    before = thicknesses(edit rng, :uneven, 3 + rng.below(3))
    size = F64.epsilon() * F64(2.0).pow(12.0 * rng.float())
    start = [1.0, -1.0].map(base => {
      quantity(edit rng, if base > 0.0 { :rising } else { :noise }, before.size)
        .map(value => base + base * size * value)
    })

    // The bound is narrowest with few new layers, and a thin one shows the profile at a point.
    depth = rng.float()
    after = scaled([depth, 1e-6, 1.0 - depth], before.sum())
    drawn = Tracers { weights: [1.0; 2], start }
    outcome = outcome_of(drawn, before, remapped_family(before, after, start, drawn.weights))
    for sum in outcome.new_sums { expect is_in_range(sum, outcome.old_sums, outcome.bound) }
  }
}

test "a tiny member that tips a sum over the limit for noise still hardly disturbs the others" (
  seed: u32,
) {
  var rng = random.new(seed)
  before = thicknesses(edit rng, :uneven, 140)
  after = scaled(thicknesses(edit rng, :uneven, 140), before.sum())

  // The second member's slopes are about as large as the limit, and the first only widens that.
  limit = 4.0 * F64(before.size + 2) * F64.epsilon()
  start = [
    List.filled_by(before.size, layer => 1.0 + 8.0 * limit * F64(layer % 2)),
    List.filled_by(before.size, layer => 2.0 * limit * (F64(layer) + rng.float())),
  ]
  size = limit / 50.0
  tiny = List.filled_by(before.size, layer => size * (F64(layer % 4) + rng.float()) / 4.0)
  end = remapped_family(before, after, start + [tiny], [1.0; 3])
  for member, wanted in remapped_family(before, after, start, [1.0; 2]) {
    expect are_near(end[member], wanted, 4.0 * size)
  }
}
