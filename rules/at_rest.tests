// Tries which quantities stay in a column at rest, in a family or not.
import random
import ../helpers { bits, remapped, remapped_family }
import ../plain
import ./bounds { has_stayed, is_conserved, is_in_range, keeps_range, outcome_of, with_air }
import ./draw {
  Pattern, Spacing, Tracers, drawn_tolerance, quantity, resting, scaled, thicknesses, tracers,
}

// Returns whether the old values would keep the range, and use no more than `part` of the bound.
fn could_stay(before: [F64], after: [F64], start: [F64], part: F64) -> Bool {
  keeps_range(before, after, start, start) and is_conserved(before, after, start, start, 0.0, part)
}

test "at rest, a quantity keeps its bits unless that would break its range or its total" (
  seed: u32,
) {
  var rng = random.new(seed)
  for trial in 0..56 {
    (before, after) = resting(edit rng, Spacing.all[trial % 4])
    start = quantity(edit rng, Pattern.all[trial / 8], before.size)
    end = remapped(before, after, start)
    expect keeps_range(before, after, start, end) and is_conserved(before, after, start, end)
    expect bits(remapped(before, after, start, drawn_tolerance(edit rng, after.size))) == bits(end)
    if plain.is_at_rest(before, after) and could_stay(before, after, start, 0.875) {
      expect bits(end) == bits(start)
    } else if not has_stayed(before, after, start, end) {
      // One more old layer, with no air, changes nothing but that the column isn't at rest.
      expect bits(end) == bits(remapped(before + [0.0], after, start + [0.0]))
    }
  }
}

test "at rest, a family keeps every rule, and its bits too if that breaks none" (seed: u32) {
  var rng = random.new(seed)
  for trial in 0..24 {
    (before, after) = resting(edit rng, Spacing.all[trial % 4])
    drawn = tracers(edit rng, 2 + rng.below(if trial % 7 == 0 { 10 } else { 3 }), before.size)
    end = remapped_family(before, after, drawn.start, drawn.weights)
    outcome = outcome_of(drawn, before, end)
    for layer, sum in outcome.new_sums {
      expect is_in_range(sum, outcome.old_sums, outcome.bound)
        or (before[layer] == 0.0 and after[layer] == 0.0)
    }

    padded = drawn.start.map(values => values + [0.0])
    moved = remapped_family(before + [0.0], after, padded, drawn.weights)
    for member, start in drawn.start {
      expect keeps_range(before, after, start, end[member])
      expect is_conserved(before, after, start, end[member])
      expect has_stayed(before, after, start, end[member])
        or bits(end[member]) == bits(moved[member])
    }

    if plain.is_at_rest(before, after)
        and drawn.start.all(start => could_stay(before, after, start, 0.875)) {
      expect end.map(bits) == drawn.start.map(bits)
    }
  }
}

// Returns each member's values, with what `junk` makes of them in the layers that have no air.
fn emptied(drawn: Tracers, thickness: [F64], junk: fn([F64]) -> F64) -> List<List<F64>> {
  drawn.start.map(values => {
    List.filled_by(values.size, layer => if thickness[layer] > 0.0 {
      values[layer]
    } else {
      junk(values)
    })
  })
}

test "at rest or not, no answer in a layer with air depends on what an empty old layer held" (
  seed: u32,
) {
  var rng = random.new(seed)
  for trial in 0..12 {
    (before, nearby) = resting(edit rng, :gappy)
    far = scaled(thicknesses(edit rng, :gappy, before.size), before.sum())
    after = if trial % 3 == 0 { far } else { nearby }

    // What's stale is the likeliest to pass for data if it's what some other layer has.
    drawn = tracers(edit rng, 1 + rng.below(3), before.size)
    like = rng.below(before.size)
    (stale, blank) =
      (emptied(drawn, before, values => values[like]), emptied(drawn, before, _ => F64.nan()))
    for member, end in remapped_family(before, after, stale, drawn.weights) {
      wanted = remapped_family(before, after, blank, drawn.weights)[member]
      expect bits(with_air(after, end)) == bits(with_air(after, wanted))
      expect bits(with_air(after, remapped(before, after, stale[member])))
        == bits(with_air(after, remapped(before, after, blank[member])))
    }
  }
}
