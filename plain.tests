// The method as a textbook gives it, for one quantity. It calls nothing of the library's. Depths
// and edge values are worked out exactly, so it's accurate however thin or uneven the layers are.
import big { Integer }

// The depths of a layer's edges, as `counted` gives them.
data Span { top: Integer, bottom: Integer }

// The old layers that have air. Each one's parabola is given by its mean and its edge values.
pub type Profile { spans: List<Span>, means: List<F64>, edges: List<(F64, F64)> }

pub fn Profile.new(thickness: [F64], values: [F64]) -> Profile {
  var spans = List<Span>(), means = List<F64>()
  for layer, span in stacked(thickness) {
    if thickness[layer] > 0.0 {
      spans.push(span)
      means.push(values[layer])
    }
  }

  inner = List.filled_by(means.size - 1, layer => edge_value(spans, means, layer + 1))
  edges = List.filled_by(means.size, layer => {
    mean = means[layer]
    if 0 < layer < inner.size {
      limited(inner[layer - 1], mean, inner[layer])
    } else {
      (mean, mean)
    }
  })

  Profile { spans, means, edges }
}

// Returns the average over each new layer. The thickest takes up any difference in the totals.
//
// The others can each be moved away from their end of the column, by the fraction `slip` of their
// distance from it, and then down by `nudge` of `counted`'s units.
pub fn Profile.averages(self, after: [F64], slip: F64 = 0.0, nudge: Int = 0) -> List<F64> {
  thickest = after.find_max_by(part => part) else panic("no layers")
  spans = stacked(after)
  ground = @spans[@spans.size - 1].bottom
  excess = ground.sub(spans[after.size - 1].bottom)
  List.filled_by(after.size, layer => {
    span = spans[layer]
    if layer == thickest {
      return @average(Span { ..span, bottom: span.bottom.add(excess) })
    }

    shift = if layer < thickest {
      counted(slip * after[..layer].sum())
    } else {
      excess.sub(counted(slip * after[layer + 1..].sum()))
    }

    moved = shift.add_int(nudge)
    @average(Span { top: span.top.add(moved), bottom: span.bottom.add(moved) })
  })
}

// A span with no thickness gets the value at its depth.
fn Profile.average(self, span: Span) -> F64 {
  var sum = 0.0
  for layer, source in @spans {
    (top, bottom) = (source.nearest(span.top), source.nearest(span.bottom))
    if span.top == span.bottom {
      is_reached = span.top.compare(source.bottom) <= 0 or layer == @spans.size - 1
      if is_reached { return @average_in(layer, top, top) }
    } else if top != bottom {
      sum += ratio(bottom.sub(top), span.thickness()) * @average_in(layer, top, bottom)
    }
  }

  sum
}

fn Profile.average_in(self, layer: Size, top: Integer, bottom: Integer) -> F64 {
  span = @spans[layer]
  (x, y) =
    (ratio(top.sub(span.top), span.thickness()), ratio(bottom.sub(span.top), span.thickness()))
  (left, right) = @edges[layer]
  curve = 6.0 * @means[layer] - 3.0 * (left + right)
  left + (x + y) / 2.0 * (right - left + curve) - (x * x + x * y + y * y) / 3.0 * curve
}

// Colella and Woodward's equation 1.10.
fn limited(left: F64, mean: F64, right: F64) -> (F64, F64) {
  if not (left < mean < right or left > mean > right) { return (mean, mean) }

  lean = (mean - (left + right) / 2.0) / (right - left)
  if lean > 1.0 / 6.0 { return (3.0 * mean - 2.0 * right, right) }
  if lean < -1.0 / 6.0 { return (left, 3.0 * mean - 2.0 * left) }
  (left, right)
}

// The slope, at the top of layer `edge`, of the polynomial through the running amounts at the
// nearest edges. It's kept between the means on its two sides.
fn edge_value(spans: [Span], means: [F64], edge: Size) -> F64 {
  first = max(edge - 2, 0)
  var depths: List<Integer> = [spans[first].top], amounts: List<Integer> = [counted(0.0)]
  for layer in first..min(edge + 2, means.size) {
    depths.push(spans[layer].bottom)
    amounts.push(amounts[layer - first].add(spans[layer].thickness().mul(counted(means[layer]))))
  }

  here = edge - first
  var numerator = Integer.from_int(0), denominator = Integer.from_int(1)
  for i in 0..depths.size {
    if i == here { continue }
    var over = amounts[i].sub(amounts[here]), under = depths[i].sub(depths[here])
    for j in 0..depths.size {
      if j != i and j != here {
        (over, under) = (over.mul(depths[here].sub(depths[j])), under.mul(depths[i].sub(depths[j])))
      }
    }

    numerator = numerator.mul(under).add(over.mul(denominator))
    denominator = denominator.mul(under)
  }

  slope = ratio(numerator, denominator.mul(counted(1.0)))
  slope.clamp(min(means[edge - 1], means[edge]), max(means[edge - 1], means[edge]))
}

fn stacked(thickness: [F64]) -> List<Span> {
  var spans = List<Span>(), top = counted(0.0)
  for part in thickness {
    bottom = top.add(counted(part))
    spans.push(Span { top, bottom })
    top = bottom
  }

  spans
}

fn Span.thickness(self) -> Integer { @bottom.sub(@top) }

fn Span.nearest(self, depth: Integer) -> Integer {
  if depth.compare(@top) < 0 { @top } else if depth.compare(@bottom) > 0 { @bottom } else { depth }
}

// Returns `x` in units of 2^-1126. Every double is a whole number of those.
fn counted(x: F64) -> Integer {
  (fraction, exponent) = x.frexp()
  (Integer.from_float(fraction.ldexp(53)) else panic("not finite")).shl(exponent + 1073)
}

fn ratio(a: Integer, b: Integer) -> F64 { a.divide_to_float(b) else panic("no such ratio") }
