import ./air
import ./family { Family, Member }
import ./grid { Grid }
import ./layout { Layering, Layout }

// A layering whose columns lie one after another.
pub fn packed(thickness: [F64], columns: Size = 1) -> Layering {
  layers = thickness.size / columns
  Layering { thickness, layers, column_stride: layers, layer_stride: 1 }
}

// A layout whose layers are side by side, and whose columns lie one after another.
pub fn packed_layout(columns: Size, quantities: Size, layers: Size) -> Layout {
  Layout {
    columns,
    quantities,
    column_stride: quantities * layers,
    quantity_stride: layers,
    layer_stride: 1,
  }
}

// Remaps with a tolerance, and with the thicknesses in arrays of their own.
pub fn remap_within(
  before: Layering,
  after: Layering,
  edit values: [F64],
  layout: Layout,
  tolerance: F64,
) -> List<air.Refusal> {
  air.remap_grid(Grid { ..Grid(before, after, layout), tolerance }, edit values)
}

// Remaps one quantity in one column, which mustn't be refused.
pub fn remapped(before: [F64], after: [F64], old_values: [F64], tolerance: F64 = 0.0) -> List<F64> {
  var values = copy old_values
  values.grow_to(after.size, F64.nan())
  layout = packed_layout(1, 1, values.size)
  refusals = remap_within(packed(before), packed(after), edit values, layout, tolerance) catch _ {
    panic("layout")
  }

  if not refusals.is_empty() { panic("refused: {refusals}") }
  values.truncate(after.size)
  values
}

pub fn bits(values: [F64]) -> List<u64> { values.map(value => value.bits()) }

// These quantities, each with a weight of 1.
pub fn evenly(quantities: [Int]) -> List<Member> {
  quantities.map(quantity => Member { quantity, weight: 1.0 })
}

// Remaps one column, which mustn't be refused. `start` has each quantity's old values.
pub fn remapped_together(
  before: [F64],
  after: [F64],
  start: [List<F64>],
  families: [Family],
  tolerance: F64 = 0.0,
) -> List<List<F64>> {
  layers = max(before.size, after.size)
  var values = start.flat_map(series => series + List.filled(layers - series.size, F64.nan()))
  layout = packed_layout(1, start.size, layers)
  grid = Grid { ..Grid(packed(before), packed(after), layout), tolerance }
  refusals = air.remap_families(grid, families, edit values) catch _ { panic("layout") }
  if not refusals.is_empty() { panic("refused: {refusals}") }
  List.filled_by(start.size, quantity => copy values[quantity * layers..][..after.size])
}

// The same, where all the quantities are one family with these weights.
pub fn remapped_family(
  before: [F64],
  after: [F64],
  start: [List<F64>],
  weights: [F64],
  tolerance: F64 = 0.0,
) -> List<List<F64>> {
  members = List.filled_by(start.size, quantity => Member { quantity, weight: weights[quantity] })
  remapped_together(before, after, start, [Family { members }], tolerance)
}

pub fn are_near(values: [F64], wanted: [F64], tolerance: F64 = 1e-12) -> Bool {
  values.size == wanted.size
    and every i in 0..values.size { values[i].is_near(wanted[i], tolerance) }
}
