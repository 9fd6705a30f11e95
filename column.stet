// Remaps all the quantities of one column, a batch of them at a time.
import ./geometry { Geometry }
import ./layout { Layout }
import ./overlap { Piece }
import ./profile { Parabola }
import ./rows { Row, lanes, max_magnitude, lesser, greater }

// Its lists are used again for each column.
pub type Column {
  // Each batch's values in the old layers that have air, one batch after another.
  means: List<Row> = [],
  // One batch's parabolas, and then its values in the new layers.
  parabolas: List<Parabola> = [],
  results: List<Row>,
}

pub fn Column.new(new_layers: Size) -> Column {
  Column { results: List.filled(new_layers, [0.0; lanes]) }
}

// Copies a column's values in, and returns whether they're all sound.
pub simd fn Column.read(
  edit self,
  values: [F64],
  layout: Layout,
  column: Size,
  sources: [Size],
) -> Bool {
  @means.clear()
  for batch in 0..layout.quantities.ceil_div(lanes) {
    for layer in sources {
      var row = [0.0; lanes]
      for k in 0..lanes {
        row[k] = values[layout.index(column, quantity(layout, batch, k), layer)]
      }

      @means.push(row)
    }
  }

  var unsound = [0.0; lanes]
  for row in @means {
    for k in 0..lanes {
      unsound[k] = if row[k].abs() <= max_magnitude { unsound[k] } else { 1.0 }
    }
  }

  not unsound.has(1.0)
}

// Spare lanes in the last batch repeat the last quantity, and so need no case of their own.
inline fn quantity(layout: Layout, batch: Int, lane: Int) -> Int {
  min(batch * lanes + lane, layout.quantities - 1)
}

// Writes the column that was just read back into `values`, on its new layers.
pub fn Column.write(edit self, edit values: [F64], layout: Layout, column: Size, shape: Geometry) {
  layers = shape.sources.size
  @parabolas.grow_to(layers, Parabola.zero())
  for batch in 0..layout.quantities.ceil_div(lanes) {
    means = @means[batch * layers..][..layers]
    profile.fit(means, shape.edges, edit @parabolas[..layers])
    integrate(@parabolas[..layers], shape.pieces, edit @results)
    keep_in_range(means, edit @results)
    for layer, row in @results {
      for k in 0..lanes {
        values[layout.index(column, quantity(layout, batch, k), layer)] = row[k]
      }
    }
  }
}

// Sets each new layer to the average of the parabolas over its pieces.
simd fn integrate(parabolas: [Parabola], pieces: [Piece], edit results: [Row]) {
  results.fill([0.0; lanes])
  for piece in pieces {
    weights = profile.rise_weights(piece.top, piece.bottom)
    parabola = parabolas[piece.source]
    var sum = results[piece.target]
    for k in 0..lanes {
      offset = weights.upper * parabola.upper_rise[k] + weights.lower * parabola.lower_rise[k]
      sum[k] += piece.share * (parabola.mean[k] + offset)
    }

    results[piece.target] = sum
  }
}

// An exact average couldn't leave the old range, but a rounded one can, in its last few bits. That
// would be enough to make moisture negative.
simd fn keep_in_range(means: [Row], edit results: [Row]) {
  require means.size > 0

  var low = means[0], high = means[0]
  for row in means {
    for k in 0..lanes {
      (low[k], high[k]) = (lesser(row[k], low[k]), greater(row[k], high[k]))
    }
  }

  for edit row in results {
    for k in 0..lanes { row[k] = lesser(greater(row[k], low[k]), high[k]) }
  }
}
