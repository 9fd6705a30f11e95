// The method as a textbook gives it, for one quantity, and then for a family. It calls nothing of
// the library's. Depths and edge values are worked out exactly, so it's accurate however thin or
// uneven the layers are.
import big { Integer }
import math

// The depths of a layer's edges, as `counted` gives them.
data Span { top: Integer, bottom: Integer }

// The old layers that have air. Each one's parabola is given by its mean and its edge values.
pub type Profile { spans: List<Span>, means: List<F64>, edges: List<(F64, F64)> }

pub fn Profile.new(thickness: [F64], values: [F64]) -> Profile {
  var spans = List<Span>(), means = List<F64>()
  for layer, span in stacked(thickness) {
    if thickness[layer] > 0.0 {
      spans.push(span)
      means.push(values[layer])
    }
  }

  inner = List.filled_by(means.size - 1, layer => edge_value(spans, means, layer + 1))
  edges = List.filled_by(means.size, layer => {
    mean = means[layer]
    if 0 < layer < inner.size {
      limited(inner[layer - 1], mean, inner[layer])
    } else {
      (mean, mean)
    }
  })

  Profile { spans, means, edges }
}

// Returns the average over each new layer. The thickest takes up any difference in the totals.
//
// The others can each be moved away from their end of the column, by the fraction `slip` of their
// distance from it, and then down by `nudge` of `counted`'s units.
pub fn Profile.averages(self, after: [F64], slip: F64 = 0.0, nudge: Int = 0) -> List<F64> {
  thickest = after.find_max_by(part => part) else panic("no layers")
  spans = stacked(after)
  ground = @spans[@spans.size - 1].bottom
  excess = ground.sub(spans[after.size - 1].bottom)
  List.filled_by(after.size, layer => {
    span = spans[layer]
    if layer == thickest {
      return @average(Span { ..span, bottom: span.bottom.add(excess) })
    }

    shift = if layer < thickest {
      counted(slip * after[..layer].sum())
    } else {
      excess.sub(counted(slip * after[layer + 1..].sum()))
    }

    moved = shift.add_int(nudge)
    @average(Span { top: span.top.add(moved), bottom: span.bottom.add(moved) })
  })
}

// A span with no thickness gets the value at its depth.
fn Profile.average(self, span: Span) -> F64 {
  var sum = 0.0
  for layer, source in @spans {
    (top, bottom) = (source.nearest(span.top), source.nearest(span.bottom))
    if span.top == span.bottom {
      is_reached = span.top.compare(source.bottom) <= 0 or layer == @spans.size - 1
      if is_reached { return @average_in(layer, top, top) }
    } else if top != bottom {
      sum += ratio(bottom.sub(top), span.thickness()) * @average_in(layer, top, bottom)
    }
  }

  sum
}

fn Profile.average_in(self, layer: Size, top: Integer, bottom: Integer) -> F64 {
  span = @spans[layer]
  (x, y) =
    (ratio(top.sub(span.top), span.thickness()), ratio(bottom.sub(span.top), span.thickness()))
  (left, right) = @edges[layer]
  curve = 6.0 * @means[layer] - 3.0 * (left + right)
  left + (x + y) / 2.0 * (right - left + curve) - (x * x + x * y + y * y) / 3.0 * curve
}

// Returns the profiles of a family's members, once they've given way as their sum needs. It makes
// no allowance for rounding, or for sums that overflow.
pub fn as_family(profiles: [Profile], weights: [F64]) -> List<Profile> {
  var eased = copy profiles
  sums = List.filled_by(profiles[0].means.size, layer => {
    math.exact_dot(weights, profiles.map(profile => profile.means[layer]))
  })

  for layer in 1..sums.size - 1 {
    tops = List.filled_by(weights.size, i => weights[i] * profiles[i].slope(layer, 0.0))
    bottoms = List.filled_by(weights.size, i => weights[i] * profiles[i].slope(layer, 1.0))
    (top, bottom) = allowed_slopes(sums[layer - 1..layer + 2], tops.sum(), bottoms.sum())
    (new_tops, new_bottoms) = (given_way(tops, top), given_way(bottoms, bottom))
    for i, edit profile in eased {
      profile.edges[layer] =
        edges_of(profile.means[layer], new_tops[i] / weights[i], new_bottoms[i] / weights[i])
    }
  }

  eased
}

fn Profile.slope(self, layer: Size, depth: F64) -> F64 {
  (left, right) = @edges[layer]
  right - left + (6.0 * @means[layer] - 3.0 * (left + right)) * (1.0 - 2.0 * depth)
}

// The edge values of the parabola that has this mean, and these slopes at its edges.
fn edges_of(mean: F64, top: F64, bottom: F64) -> (F64, F64) {
  (mean - top / 3.0 - bottom / 6.0, mean + top / 6.0 + bottom / 3.0)
}

// The slopes that the middle one of three sums may keep.
fn allowed_slopes(sums: [F64], top: F64, bottom: F64) -> (F64, F64) {
  if sums[0] > sums[1] > sums[2] {
    mirrored = allowed_slopes(sums.map(sum => -sum), -top, -bottom)
    return (-mirrored.0, -mirrored.1)
  }

  if not sums[0] < sums[1] < sums[2] or (top <= 0.0 and bottom <= 0.0) { return (0.0, 0.0) }
  (left, right) = edges_of(0.0, max(top, 0.0), max(bottom, 0.0))
  kept = min(1.0, min((sums[0] - sums[1]) / left, (sums[2] - sums[1]) / right))
  (kept * max(top, 0.0), kept * max(bottom, 0.0))
}

// Shrinks the slopes that go one way, all alike, until the whole lot add up to `wanted`.
fn given_way(slopes: [F64], wanted: F64) -> List<F64> {
  direction = if slopes.sum() > wanted { 1.0 } else { -1.0 }
  others = slopes.filter(slope => slope * direction <= 0.0).sum()
  giving = slopes.filter(slope => slope * direction > 0.0).sum()
  slopes.map(slope => if slope * direction > 0.0 {
    slope * (wanted - others) / giving
  } else {
    slope
  })
}

// Colella and Woodward's equation 1.10.
fn limited(left: F64, mean: F64, right: F64) -> (F64, F64) {
  if not (left < mean < right or left > mean > right) { return (mean, mean) }

  lean = (mean - (left + right) / 2.0) / (right - left)
  if lean > 1.0 / 6.0 { return (3.0 * mean - 2.0 * right, right) }
  if lean < -1.0 / 6.0 { return (left, 3.0 * mean - 2.0 * left) }
  (left, right)
}

// The slope, at the top of layer `edge`, of the polynomial through the running amounts at the
// nearest edges. It's kept between the means on its two sides.
fn edge_value(spans: [Span], means: [F64], edge: Size) -> F64 {
  first = max(edge - 2, 0)
  var depths: List<Integer> = [spans[first].top], amounts: List<Integer> = [counted(0.0)]
  for layer in first..min(edge + 2, means.size) {
    depths.push(spans[layer].bottom)
    amounts.push(amounts[layer - first].add(spans[layer].thickness().mul(counted(means[layer]))))
  }

  here = edge - first
  var numerator = Integer.from_int(0), denominator = Integer.from_int(1)
  for i in 0..depths.size {
    if i == here { continue }
    var over = amounts[i].sub(amounts[here]), under = depths[i].sub(depths[here])
    for j in 0..depths.size {
      if j != i and j != here {
        (over, under) = (over.mul(depths[here].sub(depths[j])), under.mul(depths[i].sub(depths[j])))
      }
    }

    numerator = numerator.mul(under).add(over.mul(denominator))
    denominator = denominator.mul(under)
  }

  slope = ratio(numerator, denominator.mul(counted(1.0)))
  slope.clamp(min(means[edge - 1], means[edge]), max(means[edge - 1], means[edge]))
}

// Returns whether each new thickness is within 4 ε H of the old one, and no empty layer gains air.
pub fn is_at_rest(before: [F64], after: [F64]) -> Bool {
  limit = counted(before.sum()).mul_int(4)
  before.size == after.size and every layer in 0..before.size {
    counted(after[layer]).sub(counted(before[layer])).abs().shl(52).compare(limit) <= 0
      and not (before[layer] == 0.0 and after[layer] > 0.0)
  }
}

fn stacked(thickness: [F64]) -> List<Span> {
  var spans = List<Span>(), top = counted(0.0)
  for part in thickness {
    bottom = top.add(counted(part))
    spans.push(Span { top, bottom })
    top = bottom
  }

  spans
}

fn Span.thickness(self) -> Integer { @bottom.sub(@top) }

fn Span.nearest(self, depth: Integer) -> Integer {
  if depth.compare(@top) < 0 { @top } else if depth.compare(@bottom) > 0 { @bottom } else { depth }
}

// Returns `x` in units of 2^-1126. Every double is a whole number of those.
fn counted(x: F64) -> Integer {
  (fraction, exponent) = x.frexp()
  (Integer.from_float(fraction.ldexp(53)) else panic("not finite")).shl(exponent + 1073)
}

fn ratio(a: Integer, b: Integer) -> F64 { a.divide_to_float(b) else panic("no such ratio") }
