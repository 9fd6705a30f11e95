import random

fn fitted(thickness: [F64], means: [F64]) -> List<Parabola> {
  edges = List.filled_by(thickness.size - 1, layer => edge_weights(thickness, layer))
  var parabolas = List.filled(means.size, Parabola.zero())
  fit(means.map(mean => [mean; lanes]), edges, edit parabolas, proof_only(thickness))
  parabolas
}

fn Parabola.average(self, top: F64, bottom: F64) -> F64 {
  weights = rise_weights(top, bottom)
  @mean[0] + weights.upper * @upper_rise[0] + weights.lower * @lower_rise[0]
}

fn Parabola.at(self, depth: F64) -> F64 { @average(depth, depth) }

test "even layers get the textbook's weights" {
  weights = edge_weights([3.0, 3.0, 3.0, 3.0], 1)
  expect weights.above.is_near(1.0 / 12.0, 1e-15)
  expect weights.across.is_near(0.5, 1e-15)
  expect weights.below.is_near(-1.0 / 12.0, 1e-15)
}

test "a rising parabola is rebuilt in each inner layer, though the layers are uneven" {
  // These are the means of 3z², between the depths 1, 2, 4, 5, 8 and 10.
  tops = [1.0, 2.0, 4.0, 5.0, 8.0]
  thickness = [1.0, 2.0, 1.0, 3.0, 2.0]
  parabolas = fitted(thickness, [7.0, 28.0, 61.0, 129.0, 244.0])
  layer = each(1..4)
  depth = each(0.0, 0.3, 1.0)
  z = tops[layer] + depth * thickness[layer]
  expect parabolas[layer].at(depth).is_near(3.0 * z * z, 1e-12)
}

test "an edge with two layers on each side is exact for a cubic" {
  // These are the means of 4z³, between the same depths.
  parabolas = fitted([1.0, 2.0, 1.0, 3.0, 2.0], [15.0, 120.0, 369.0, 1157.0, 2952.0])
  expect parabolas[2].at(0.0).is_near(256.0, 1e-11)
  expect parabolas[2].at(1.0).is_near(500.0, 1e-11)
}

test "peaks, troughs and the end layers are flat" {
  for parabola in fitted([1.0, 2.0, 3.0, 4.0], [1.0, 5.0, 2.0, 3.0]) {
    expect parabola.upper_rise[0] == 0.0 and parabola.lower_rise[0] == 0.0
  }
}

test "a parabola keeps its layer's mean, and runs one way between its neighbors" (seed: u32) {
  var rng = random.new(seed)
  thickness = List.filled_by(8, _ => F64(10.0).powi(rng.between(-6, 6)))
  means = List.filled_by(8, _ => rng.float())
  parabolas = fitted(thickness, means)
  for layer in 1..7 {
    parabola = parabolas[layer]
    expect parabola.average(0.0, 1.0) == means[layer]
    parts = 0.25 * parabola.average(0.0, 0.25) + 0.75 * parabola.average(0.25, 1.0)
    expect parts.is_near(means[layer], 1e-15)

    samples = List.filled_by(11, step => parabola.at(F64(step) / 10.0))
    low = min(means[layer], min(means[layer - 1], means[layer + 1])) - 1e-15
    high = max(means[layer], max(means[layer - 1], means[layer + 1])) + 1e-15
    direction = (means[layer + 1] - means[layer - 1]).sign()
    expect samples.all(sample => low <= sample <= high)
    for step in 1..11 {
      expect direction * (samples[step] - samples[step - 1]) >= -1e-15
    }
  }
}
