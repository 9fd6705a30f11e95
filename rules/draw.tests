// Draws the layerings, quantities and families that the other tests in this folder try.
import math
import random { Rng }

pub type Spacing = even | uneven | wild | gappy
pub type Pattern = noise | wave | steps | rising | spike | faint | extreme

// These leave out `extreme`, for the tests that scale values or add them up, which could overflow.
pub const moderate_patterns = [Pattern.noise, :wave, :steps, :rising, :spike, :faint]

pub fn one_of(edit rng: Rng, patterns: [Pattern]) -> Pattern { patterns[rng.below(patterns.size)] }

pub fn thicknesses(edit rng: Rng, spacing: Spacing, layers: Size) -> List<F64> {
  var thickness = List.filled_by(layers, _ => match spacing {
    :even => 1.0
    :uneven => 0.1 + rng.float()
    :wild => F64(10.0).pow(40.0 * rng.float() - 20.0)
    :gappy => if rng.chance(0.5) { 0.0 } else { rng.float() }
  })

  if thickness.sum() == 0.0 { thickness[rng.below(layers)] = 1.0 }
  thickness
}

pub fn scaled(thickness: [F64], total: F64) -> List<F64> {
  sum = math.exact_sum(thickness)
  thickness.map(part => part / sum * total)
}

pub fn quantity(edit rng: Rng, pattern: Pattern, layers: Size) -> List<F64> {
  place = rng.below(layers)
  List.filled_by(layers, layer => match pattern {
    :noise => rng.normal()
    :wave => 250.0 + 40.0 * (F64(layer + place) / 3.0).sin()
    :steps => 0.1 * F64((layer + place) / 3 % 3)
    :rising => F64(layer) + rng.float()
    :spike => if layer == place { 1.0 } else { 0.0 }
    :faint => F64(10.0).pow(-30.0 * rng.float())
    :extreme => [-1e300, 1e300, 0.0, 5e-324, 1.0][rng.below(5)]
  })
}

// A column's old layers and values. Its new layers have this shape, once they're scaled to a total.
pub data Trial { before: List<F64>, shape: List<F64>, start: List<F64> }

// This many trials try each spacing of the old layers with each of the new, and each pattern.
pub const trials = 4 * 4 * 7

pub fn drawn_trial(edit rng: Rng, number: Size) -> Trial {
  before = scaled(thicknesses(edit rng, Spacing.all[number % 4], 1 + rng.below(20)), 1e5)
  shape = thicknesses(edit rng, Spacing.all[number / 4 % 4], 1 + rng.below(20))
  Trial { start: quantity(edit rng, Pattern.all[number / 16], before.size), before, shape }
}

pub fn uneven_layerings(edit rng: Rng) -> (List<F64>, List<F64>) {
  before = thicknesses(edit rng, :uneven, 3 + rng.below(12))
  (before, scaled(thicknesses(edit rng, :uneven, 1 + rng.below(14)), before.sum()))
}

// Returns two layerings of a few bands of air, whose sizes are anywhere in the range of doubles.
// They share the bands' edges, and no sum within a band is rounded.
pub fn banded(edit rng: Rng) -> (List<F64>, List<F64>) {
  var layerings = [List<F64>(), List<F64>()]
  for _ in 0..1 + rng.below(5) {
    unit = F64(1.0).ldexp(rng.between(-1074, 990))
    for edit thickness in layerings {
      var left = 24
      while left > 0 {
        part = min(left, rng.below(16))
        thickness.push(F64(part) * unit)
        left -= part
      }
    }
  }

  (layerings[0], layerings[1])
}

// Returns two layerings of a column at rest. Each layer is as it was, or off by nearly up to 4 ε H,
// or by about as much of its own thickness as the bound allows. But in half of them an empty layer
// may gain air, and then the column isn't at rest.
pub fn resting(edit rng: Rng, spacing: Spacing) -> (List<F64>, List<F64>) {
  total = if rng.chance(0.5) { 1e5 } else { F64(10.0).powi(rng.between(-250, 6)) }
  before = scaled(thicknesses(edit rng, spacing, 1 + rng.below(12)), total)
  limit = 4.0 * F64.epsilon() * before.sum()
  may_gain_air = rng.chance(0.5)
  after = before.map(part => {
    if part == 0.0 and not may_gain_air { return part }
    most = [0.0, limit, min(limit, 400.0 * F64.epsilon() * part)][rng.below(3)]
    max(part + 0.8 * most * (2.0 * rng.float() - 1.0), 0.0)
  })

  (before, after)
}

// Returns `after` with its thickest layer changed, either way, by all that's allowed for rounding
// in the totals.
pub fn at_the_rounding_limit(edit rng: Rng, before: [F64], after: [F64]) -> List<F64> {
  direction = if rng.chance(0.5) { 1.0 } else { -1.0 }
  var stretched = copy after
  thickest = after.find_max_by(part => part) else panic("no layers")
  limit = 4.0 * F64(before.size + after.size) * F64.epsilon() * before.sum()
  stretched[thickest] += direction * 1.25 * limit
  while (stretched.sum() - before.sum()).abs() > limit {
    stretched[thickest] -= direction * F64.epsilon() * before.sum()
  }

  stretched
}

// Half are the largest that a call may give. The rest are anywhere down to less than the rounding.
pub fn drawn_tolerance(edit rng: Rng, new_layers: Size) -> F64 {
  0.1 / F64(new_layers) * if rng.chance(0.5) { 1.0 } else { F64(10.0).pow(-16.0 * rng.float()) }
}

// Returns `before`'s total, moved by this fraction of what the tolerance allows.
pub fn total_off_by(fraction: F64, before: [F64], tolerance: F64) -> F64 {
  before.sum() * (1.0 + fraction * tolerance)
}

// A family's weights, and each member's old values.
pub data Tracers { weights: List<F64>, start: List<List<F64>> }

pub fn drawn_weight(edit rng: Rng) -> F64 {
  magnitude = [1.0, 1.0, 0.5 + rng.float(), 1e-9, 1e9, F64(10.0).powi(rng.between(-8, 8))]
  magnitude[rng.below(6)] * if rng.chance(0.3) { -1.0 } else { 1.0 }
}

// Most families have members of about one size once they're weighted, so that each has a say. In
// half of those, the last member makes the sum constant, or a pattern of its own.
pub fn tracers(edit rng: Rng, count: Size, layers: Size) -> Tracers {
  weights = List.filled_by(count, _ => drawn_weight(edit rng))
  if rng.chance(0.25) {
    start = List.filled_by(count, _ => quantity(edit rng, one_of(edit rng, Pattern.all), layers))
    return Tracers { weights, start }
  }

  var parts =
    List.filled_by(count, _ => quantity(edit rng, one_of(edit rng, moderate_patterns), layers))
  if rng.chance(0.5) {
    whole = if rng.chance(0.5) { List.filled(layers, 1.0) } else { parts[count - 1] }
    parts[count - 1] = List.filled_by(layers, layer => {
      whole[layer] - parts[..count - 1].sum(part => part[layer])
    })
  }

  unit = [1.0, 1.0, 1e286, 1e-300][rng.below(4)]
  Tracers {
    weights,
    start: List.filled_by(count, i => parts[i].map(part => part * unit / weights[i])),
  }
}
