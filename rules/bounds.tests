// Checks answers against the bounds that README.md states. It calls nothing of the library's.
import math
import ../helpers { bits }
import ../plain
import ./draw { Tracers }

// Returns the items of the layers that have air. No rule counts the others.
pub fn with_air(thickness: [F64], items: [F64]) -> List<F64> {
  var kept = List<F64>()
  for layer, item in items {
    if thickness[layer] > 0.0 { kept.push(item) }
  }

  kept
}

pub fn largest_with_air(thickness: [F64], values: [F64]) -> F64 {
  with_air(thickness, values).map(value => value.abs()).max() else 0.0
}

pub fn is_in_range(x: F64, values: [F64], margin: F64 = 0.0) -> Bool {
  values.any(low => low - margin <= x) and values.any(high => x <= high + margin)
}

// The bound that README.md states.
fn conservation_bound(before: [F64], after: [F64], start: [F64], tolerance: F64) -> F64 {
  values = with_air(before, start)
  largest = largest_with_air(before, start)
  var scale = largest
  if values.all(value => value >= 0.0) or values.all(value => value <= 0.0) {
    scale = min(scale, math.exact_dot(before, start).abs() / (after.max() else 0.0))
  }

  fraction = 16.0 * F64(before.size + after.size) * F64.epsilon() + 2.0 * tolerance
  before.sum() * (fraction * scale + 1e-300 * (1.0 + largest))
}

pub fn is_conserved(
  before: [F64],
  after: [F64],
  start: [F64],
  end: [F64],
  tolerance: F64 = 0.0,
  part_of_bound: F64 = 1.0,
) -> Bool {
  // `exact_dot` rounds what a product has under 5e-324, so a tiny column is measured in a smaller
  // unit. That's exact, and scales both sides alike.
  shift = max(-before.sum().frexp().1, 0)
  (from, to) = (before.map(part => part.ldexp(shift)), after.map(part => part.ldexp(shift)))
  change = math.exact_dot(to + from, end + start.map(value => -value))
  change.abs() <= part_of_bound * conservation_bound(from, to, start, tolerance)
}

// Returns whether the column is at rest, and the quantity kept its bits.
pub fn has_stayed(before: [F64], after: [F64], start: [F64], end: [F64]) -> Bool {
  bits(end) == bits(start) and plain.is_at_rest(before, after)
}

// Only a layer that has no air, and had none, may keep a value that's out of range.
pub fn keeps_range(before: [F64], after: [F64], start: [F64], end: [F64]) -> Bool {
  (values, stayed) = (with_air(before, start), has_stayed(before, after, start, end))
  every layer in 0..end.size {
    is_in_range(end[layer], values) or (stayed and before[layer] == 0.0 and after[layer] == 0.0)
  }
}

// Returns each layer's sum, in units of 2^exponent.
fn sums(weights: [F64], members: [List<F64>], exponent: Int) -> List<F64> {
  List.filled_by(members[0].size, layer => {
    math.exact_dot(weights, members.map(values => values[layer].ldexp(-exponent)))
  })
}

// A family's old and new sums, and the bound that README.md states, in a unit that they fit in.
pub data Outcome { old_sums: List<F64>, new_sums: List<F64>, bound: F64 }

pub fn outcome_of(drawn: Tracers, before: [F64], end: [List<F64>]) -> Outcome {
  largest = drawn.start.map(values => largest_with_air(before, values))
  exponent = (largest.max() else 0.0).frexp().1
  magnitudes = drawn.weights.map(weight => weight.abs())
  rounding = 16.0 * F64(before.size + end[0].size + drawn.weights.size) * F64.epsilon()
  Outcome {
    old_sums: sums(drawn.weights, drawn.start.map(values => with_air(before, values)), exponent),
    new_sums: sums(drawn.weights, end, exponent),
    bound: rounding * math.exact_dot(magnitudes, largest.map(value => value.ldexp(-exponent)))
      + F64(1e-310).ldexp(-exponent) * magnitudes.sum(),
  }
}
