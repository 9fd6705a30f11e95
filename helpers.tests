import ./air
import ./family { Member }
import ./grid { Grid }
import ./layout { Layering, Layout }

// A layering whose columns lie one after another.
pub fn packed(thickness: [F64], columns: Size = 1) -> Layering {
  layers = thickness.size / columns
  Layering { thickness, layers, column_stride: layers, layer_stride: 1 }
}

// A layout whose layers are side by side, and whose columns lie one after another.
pub fn packed_layout(columns: Size, quantities: Size, layers: Size) -> Layout {
  Layout {
    columns,
    quantities,
    column_stride: quantities * layers,
    quantity_stride: layers,
    layer_stride: 1,
  }
}

// Remaps with a tolerance, and with the thicknesses in arrays of their own.
pub fn remap_within(
  before: Layering,
  after: Layering,
  edit values: [F64],
  layout: Layout,
  tolerance: F64,
) -> List<air.Refusal> {
  air.remap_grid(Grid { ..Grid(before, after, layout), tolerance }, edit values)
}

// Remaps one quantity in one column, which mustn't be refused.
pub fn remapped(before: [F64], after: [F64], old_values: [F64], tolerance: F64 = 0.0) -> List<F64> {
  var values = copy old_values
  values.grow_to(after.size, F64.nan())
  layout = packed_layout(1, 1, values.size)
  refusals = remap_within(packed(before), packed(after), edit values, layout, tolerance) catch _ {
    panic("layout")
  }

  if not refusals.is_empty() { panic("refused: {refusals}") }
  values.truncate(after.size)
  values
}

pub fn bits(values: [F64]) -> List<u64> { values.map(value => value.bits()) }

// These quantities, each with a weight of 1.
pub fn evenly(quantities: [Int]) -> List<Member> {
  quantities.map(quantity => Member { quantity, weight: 1.0 })
}
