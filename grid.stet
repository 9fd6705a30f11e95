// Describes a call whose thicknesses may lie in the same array as its values.
part proofs/grid

import ./layout { Layering, Layout, BadLayout }

// Where a layering's first thickness is.
pub type Place =
  // At the start of an array of its own, which mustn't overlap the array of values.
  | apart([F64])
  // At this index in the array of values.
  | among_values(Int)

// A `Layering` that may lie before the values, after them or in their gaps. The old and new ones
// may share places with each other, but not with a value.
pub data PlacedLayering { thickness: Place, layers: Int, column_stride: Int, layer_stride: Int }

// Where the model's numbers are, and how exact its thicknesses are.
pub data Grid {
  before: PlacedLayering,
  after: PlacedLayering,
  // The index in the array that `layout` counts from.
  first_value: Int,
  layout: Layout,
  // How far a column's two totals may differ beyond rounding in doubles, as a fraction of the old
  // one. Leave it 0 if they're exact, and give 1e-6 for single precision. That's too small if the
  // surface pressure is added up in floats, so then give the number of layers times FLT_EPSILON.
  tolerance: F64,
}

// The grid whose thicknesses are in arrays of their own, and which has no tolerance.
pub inline fn Grid.new(before: Layering, after: Layering, layout: Layout) -> Grid {
  Grid { before: apart(before), after: apart(after), first_value: 0, layout, tolerance: 0.0 }
}

inline fn apart(layering: Layering) -> PlacedLayering {
  PlacedLayering {
    thickness: :apart(layering.thickness),
    layers: layering.layers,
    column_stride: layering.column_stride,
    layer_stride: layering.layer_stride,
  }
}

// The part of the array from `start` on. It's empty if `start` is outside the array, which only a
// call that uses nothing there gets away with.
pub inline fn tail(array: [F64], start: Int) -> [F64] { array[tail_start(start, array.size)..] }

pub inline fn tail_start(start: Int, size: Size) -> Size {
  if 0 <= start <= size { start } else { size }
}

// The same layering, as a view of the array that it's in.
pub inline fn PlacedLayering.within(self, array: [F64]) -> Layering {
  thickness = match @thickness {
    :apart(own) => own
    :among_values(start) => tail(array, start)
  }

  Layering {
    thickness,
    layers: @layers,
    column_stride: @column_stride,
    layer_stride: @layer_stride,
  }
}

// A call has this fault. It may have others too.
pub spec fn Grid.has_fault(self, fault: BadLayout, array: [F64]) -> Bool {
  require array.size <= 1 << 48

  @layout.has_fault(
    fault,
    @before.within(array),
    @after.within(array),
    tail(array, @first_value).size,
  )
    or match fault {
      :bad_count_or_stride => not (0 <= @first_value <= 1 << 56
        and @before.starts_in_range()
        and @after.starts_in_range())
      :thickness_on_value => @is_on_a_value(@before) or @is_on_a_value(@after)
      :bad_tolerance => @after.layers > 0 and not 0.0 <= @tolerance <= 0.1 / F64(@after.layers)
      :bad_layer_count | :thickness_too_short | :values_too_short | :values_overlap => false
      :no_such_quantity | :quantity_named_twice | :bad_weight => false
    }
}

pub spec fn Grid.has_no_fault(self, array: [F64]) -> Bool {
  require array.size <= 1 << 48

  every fault in BadLayout.all { not @has_fault(fault, array) }
}

spec fn PlacedLayering.starts_in_range(self) -> Bool {
  if @thickness is :among_values(start) { 0 <= start <= 1 << 56 } else { true }
}

// One of these thicknesses is where the layout puts a value.
pub spec fn Grid.is_on_a_value(self, layering: PlacedLayering) -> Bool {
  :among_values(start) = layering.thickness else return false
  any column in 0..@layout.columns {
    any layer in 0..layering.layers {
      index = start + column * layering.column_stride + layer * layering.layer_stride
      @layout.has_value_at(index - @first_value, max(@before.layers, @after.layers))
    }
  }
}

// Fails unless every thickness and value is inside its array, and each value has a place of its
// own, where there's no thickness either. It also checks the tolerance.
pub inline fn Grid.check(self, array: [F64]) fails BadLayout {
  spec before = @before.within(array)
  spec after = @after.within(array)
  spec layers = max(@before.layers, @after.layers)

  claim succeeds == @has_no_fault(array)
  claim if fails fault { @has_fault(fault, array) }
  claim if succeeds { before.fits(@layout.columns) and after.fits(@layout.columns) }
  claim if succeeds {
    @layout.fits(layers, tail(array, @first_value).size) and @layout.is_one_to_one(layers)
  }

  claim if succeeds and @layout.columns > 0 { @layout.quantities * @before.layers <= array.size }

  if not (is_size(@first_value) and @before.has_sound_start() and @after.has_sound_start()) {
    fail :bad_count_or_stride
  }

  layout.check(@before.within(array), @after.within(array), @layout, tail(array, @first_value).size)
  if @covers(@before) or @covers(@after) { fail :thickness_on_value }

  // The thickest new layer takes up the difference, and this keeps that to about a tenth of it.
  if not 0.0 <= @tolerance <= 0.1 / F64(@after.layers) { fail :bad_tolerance }
}

fn is_size(number: Int) -> Bool { Size.of(number) is not none }

fn PlacedLayering.has_sound_start(self) -> Bool {
  if @thickness is :among_values(start) { is_size(start) } else { true }
}

// Returns whether a value has the place of one of these thicknesses.
inline fn Grid.covers(self, layering: PlacedLayering) -> Bool {
  spec layers = max(@before.layers, @after.layers)

  proved require @layout.has_sizes(),
    0 <= @first_value <= 1 << 56,
    0 < layering.layers <= layers <= 1_000_000
  proved require @layout.columns == 0 or @layout.quantities == 0 or @layout.nests(layers)
  proved require layering.starts_in_range(), layering.column_stride >= 0, layering.layer_stride >= 0
  proved require @layout.columns == 0
    or (@layout.columns - 1) * layering.column_stride
        + (layering.layers - 1) * layering.layer_stride
      <= 1 << 56
  claim result == @is_on_a_value(layering)

  :among_values(start) = layering.thickness else return false
  if @layout.columns == 0 or @layout.quantities == 0 { return false }

  places = layout.Places(@layout, max(@before.layers, @after.layers))
  for column in 0..@layout.columns {
    for layer in 0..layering.layers {
      index = start + column * layering.column_stride + layer * layering.layer_stride
      if places.has(index - @first_value) { return true }
    }
  }

  false
}

// The two arrays differ only in the columns' new layers.
pub spec fn Grid.changes_only_new_layers(self, start: [F64], end: [F64]) -> Bool {
  end.size == start.size and every index in 0..end.size {
    identical(end[index], start[index]) or @layout.has_value_at(index - @first_value, @after.layers)
  }
}
