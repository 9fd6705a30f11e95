// Why a column's thicknesses can still be read once the columns before it have been written.
part of grid

pub proof fn keeps_thicknesses(grid: Grid, layering: PlacedLayering, start: [F64], end: [F64]) {
  require start.size <= 1 << 48,
    grid.changes_only_new_layers(start, end),
    not grid.is_on_a_value(layering)
  claim every column in 0..grid.layout.columns {
    identical(layering.within(end).of(column), layering.within(start).of(column))
  }
}
