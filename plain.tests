// The method as a textbook gives it, for one quantity. It calls nothing of the library's. It
// measures depths from the column's top, so it's only accurate if no layer is very thin.

pub fn remap(before: [F64], after: [F64], means: [F64]) -> List<F64> {
  List.filled_by(after.size, layer => {
    (top, bottom) = (after[..layer].sum(), after[..layer + 1].sum())
    (amount_above(before, means, bottom) - amount_above(before, means, top)) / after[layer]
  })
}

fn amount_above(thickness: [F64], means: [F64], depth: F64) -> F64 {
  var amount = 0.0
  for layer, mean in means {
    x = ((depth - thickness[..layer].sum()) / thickness[layer]).clamp(0.0, 1.0)
    if x == 0.0 { break }
    (left, right) = if x < 1.0 { limited_edges(thickness, means, layer) } else { (mean, mean) }
    curve = 6.0 * mean - 3.0 * (left + right)
    amount += thickness[layer] * x * (left + x * (right - left + curve) / 2.0 - x * x * curve / 3.0)
  }

  amount
}

// Colella and Woodward's equation 1.10.
fn limited_edges(thickness: [F64], means: [F64], layer: Size) -> (F64, F64) {
  mean = means[layer]
  if layer == 0 or layer == means.size - 1 { return (mean, mean) }

  left = edge_value(thickness, means, layer)
  right = edge_value(thickness, means, layer + 1)
  if (right - mean) * (mean - left) <= 0.0 { return (mean, mean) }

  rise = right - left
  lean = rise * (mean - (left + right) / 2.0)
  if lean > rise * rise / 6.0 { return (3.0 * mean - 2.0 * right, right) }
  if lean < -rise * rise / 6.0 { return (left, 3.0 * mean - 2.0 * left) }
  (left, right)
}

// The slope, at the top of layer `edge`, of the polynomial through the running amounts at the
// nearest edges. It's kept between the means on its two sides.
fn edge_value(thickness: [F64], means: [F64], edge: Size) -> F64 {
  first = max(edge - 2, 0)
  var depths: List<F64> = [0.0], amounts: List<F64> = [0.0]
  for layer in first..min(edge + 2, means.size) {
    depths.push(depths[layer - first] + thickness[layer])
    amounts.push(amounts[layer - first] + thickness[layer] * means[layer])
  }

  here = edge - first
  var slope = 0.0
  for i in 0..depths.size {
    if i == here { continue }
    var term = (amounts[i] - amounts[here]) / (depths[i] - depths[here])
    for j in 0..depths.size {
      if j != i and j != here { term *= (depths[here] - depths[j]) / (depths[i] - depths[j]) }
    }

    slope += term
  }

  slope.clamp(min(means[edge - 1], means[edge]), max(means[edge - 1], means[edge]))
}
