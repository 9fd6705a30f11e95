// What's left as it is in a column at rest. It's a matter of rounding, so it's only given in
// doubles.

// Each new thickness is within 4 ε H of the old one.
pub spec fn is_at_rest(before: [F64], after: [F64]) -> Bool {
  before.size == after.size and every layer in 0..before.size {
    is_rounding(after[layer] - before[layer], total_of(before))
  }
}

// And it's within 8 N ε of the old one, as a fraction of that. So any values at all can stay.
pub spec fn is_still(before: [F64], after: [F64]) -> Bool {
  opaque

  before.size <= 1_000_000 and is_at_rest(before, after) and every layer in 0..before.size {
    is_rounding(after[layer] - before[layer], 4.0 * F64(before.size) * before[layer])
  }
}

// It's `|change| <= 4 ε whole`, with no product that's rounded.
spec fn is_rounding(change: F64, whole: F64) -> Bool {
  change.abs() * (0.25 / F64.epsilon()) <= whole
}

// The sum in doubles, from the top down.
pub spec fn total_of(thickness: [F64]) -> F64 {
  last = thickness.last() else return 0.0
  total_of(thickness[..thickness.size - 1]) + last
}
