// Describes a call whose thicknesses may lie in the same array as its values.

import ./layout { Layering, Layout, BadLayout }

// Where a layering's first thickness is.
pub type Place =
  // At the start of an array of its own, which mustn't overlap the array of values.
  | apart([F64])
  // At this index in the array of values.
  | among_values(Int)

// A `Layering` that may lie before the values, after them or in their gaps. The old and new ones
// may share places with each other, but not with a value.
pub data PlacedLayering { thickness: Place, layers: Int, column_stride: Int, layer_stride: Int }

// Where the model's numbers are, and how exact its thicknesses are.
pub data Grid {
  before: PlacedLayering,
  after: PlacedLayering,
  // The index in the array that `layout` counts from.
  first_value: Int,
  layout: Layout,
  // How far a column's two totals may differ beyond rounding in doubles, as a fraction of the old
  // one. Leave it 0 if they're exact, and give 1e-6 for single precision.
  tolerance: F64,
}

// The grid whose thicknesses are in arrays of their own, and which has no tolerance.
pub inline fn Grid.new(before: Layering, after: Layering, layout: Layout) -> Grid {
  Grid { before: apart(before), after: apart(after), first_value: 0, layout, tolerance: 0.0 }
}

inline fn apart(layering: Layering) -> PlacedLayering {
  PlacedLayering {
    thickness: :apart(layering.thickness),
    layers: layering.layers,
    column_stride: layering.column_stride,
    layer_stride: layering.layer_stride,
  }
}

// The part of the array from `start` on. It's empty if `start` is outside the array, which only a
// call that uses nothing there gets away with.
pub inline fn tail(array: [F64], start: Int) -> [F64] { array[tail_start(start, array.size)..] }

pub inline fn tail_start(start: Int, size: Size) -> Size {
  if 0 <= start <= size { start } else { size }
}

pub inline fn PlacedLayering.within(self, array: [F64]) -> Layering {
  thickness = match @thickness {
    :apart(own) => own
    :among_values(start) => tail(array, start)
  }

  Layering {
    thickness,
    layers: @layers,
    column_stride: @column_stride,
    layer_stride: @layer_stride,
  }
}

// Fails unless every thickness and value is inside its array, and each value has a place of its
// own, where there's no thickness either. It also checks the tolerance.
pub inline fn Grid.check(self, array: [F64]) fails BadLayout {
  if not (is_size(@first_value) and @before.has_sound_start() and @after.has_sound_start()) {
    fail :bad_count_or_stride
  }

  layout.check(@before.within(array), @after.within(array), @layout, tail(array, @first_value).size)
  if @covers(@before) or @covers(@after) { fail :thickness_on_value }

  // The thickest new layer takes up the difference, and this keeps that to about a tenth of it.
  if not 0.0 <= @tolerance <= 0.1 / F64(@after.layers) { fail :bad_tolerance }
}

fn is_size(number: Int) -> Bool { Size.of(number) is not none }

fn PlacedLayering.has_sound_start(self) -> Bool {
  if @thickness is :among_values(start) { is_size(start) } else { true }
}

// Returns whether a value has the place of one of these thicknesses.
inline fn Grid.covers(self, layering: PlacedLayering) -> Bool {
  :among_values(start) = layering.thickness else return false
  if @layout.columns == 0 or @layout.quantities == 0 { return false }

  places = layout.Places(@layout, max(@before.layers, @after.layers))
  for column in 0..@layout.columns {
    for layer in 0..layering.layers {
      index = start + column * layering.column_stride + layer * layering.layer_stride
      if places.has(index - @first_value) { return true }
    }
  }

  false
}
