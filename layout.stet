// Says where the model keeps its numbers, and checks that against the sizes of its arrays.

part proofs/layout

// The most layers that a column may have. With many more, the rounding that's allowed in its total
// could be as thick as its thickest layer.
export const max_layers = 1_000_000

// The thickness of each layer of each column, in any unit of mass, such as pascals. Strides count
// doubles. A `column_stride` of 0 gives every column the same layers.
pub data Layering { thickness: [F64], layers: Int, column_stride: Int, layer_stride: Int }

// Where the values are: at `column * column_stride + quantity * quantity_stride + layer *
// layer_stride`. There has to be room for as many layers as the longer layering has.
pub data Layout {
  columns: Int,
  quantities: Int,
  column_stride: Int,
  quantity_stride: Int,
  layer_stride: Int,
}

// Why a whole call was turned down.
pub type BadLayout =
  // A layering has no layers, or more than `max_layers`.
  | bad_layer_count
  // A count, a stride or a starting index is negative, or larger than any array.
  | bad_count_or_stride
  // A layering reaches past the end of its array.
  | thickness_too_short
  // The layout reaches past the end of the values.
  | values_too_short
  // The strides of the values don't nest as an array's do, so two values could share a place.
  | values_overlap
  // A thickness is in a place that the layout gives to a value, in the longer layering's layers.
  | thickness_on_value
  // The tolerance is negative, a NaN or over 0.1 divided by the number of new layers.
  | bad_tolerance
  // A family has a member that isn't one of the call's quantities.
  | no_such_quantity
  // A quantity is named twice, in one family or in two.
  | quantity_named_twice
  // A member's weight is a NaN, or its magnitude is outside 1e-9 to 1e9.
  | bad_weight

// A call with separate arrays, no tolerance and no families has this fault. It may have others too.
pub spec fn Layout.has_fault(
  self,
  fault: BadLayout,
  before: Layering,
  after: Layering,
  value_count: Int,
) -> Bool {
  layers = max(before.layers, after.layers)
  has_values = @columns > 0 and @quantities > 0
  match fault {
    :bad_layer_count => not (1 <= before.layers <= 1_000_000 and 1 <= after.layers <= 1_000_000)
    :bad_count_or_stride => not (@has_sizes() and before.has_sizes() and after.has_sizes())
    :thickness_too_short => before.overruns(@columns) or after.overruns(@columns)
    :values_too_short =>
      has_values and @place(@columns - 1, @quantities - 1, layers - 1) >= value_count
    :values_overlap => has_values and not @nests(layers)
    :thickness_on_value | :bad_tolerance => false
    :no_such_quantity | :quantity_named_twice | :bad_weight => false
  }
}

// A call has none of those faults.
pub spec fn Layout.has_no_fault(self, before: Layering, after: Layering, value_count: Int) -> Bool {
  every fault in BadLayout.all { not @has_fault(fault, before, after, value_count) }
}

spec fn Layering.has_sizes(self) -> Bool {
  0 <= @column_stride <= 1 << 56 and 0 <= @layer_stride <= 1 << 56
}

spec fn Layering.overruns(self, columns: Int) -> Bool {
  columns > 0 and (columns - 1) * @column_stride + (@layers - 1) * @layer_stride >= @thickness.size
}

// The three axes nest in some order. Each is a count and a stride.
pub spec fn Layout.nests(self, layers: Int) -> Bool {
  (c, q, l) = ((@columns, @column_stride), (@quantities, @quantity_stride), (layers, @layer_stride))
  nest(c, q, l) or nest(c, l, q) or nest(q, c, l) or nest(q, l, c) or nest(l, c, q) or nest(l, q, c)
}

// A step along each axis passes all that the axes inside it can reach, unless it takes no steps.
spec fn nest(outer: (Int, Int), middle: (Int, Int), inner: (Int, Int)) -> Bool {
  inner_reach = (inner.0 - 1) * inner.1
  middle_reach = (middle.0 - 1) * middle.1
  (inner.0 == 1 or inner.1 > 0)
    and (middle.0 == 1 or middle.1 > inner_reach)
    and (outer.0 == 1 or outer.1 > middle_reach + inner_reach)
}

// Every thickness of this many columns is inside the array.
pub spec fn Layering.fits(self, columns: Int) -> Bool {
  1 <= @layers <= max_layers
    and @column_stride >= 0
    and @layer_stride >= 0
    and (columns <= 0
      or (columns - 1) * @column_stride + (@layers - 1) * @layer_stride < @thickness.size)
}

// One column's thicknesses, from the top down.
pub spec fn Layering.of(self, column: Int) -> [F64] {
  range_list(0, @layers)
    .map(layer => @thickness.get(column * @column_stride + layer * @layer_stride) else F64.nan())
}

pub inline fn Layering.at(self, column: Int, layer: Int) -> F64 {
  proved require @fits(column + 1), column >= 0, 0 <= layer < @layers
  claim identical(result, @of(column)[layer])

  @thickness[column * @column_stride + layer * @layer_stride]
}

pub spec fn Layout.place(self, column: Int, quantity: Int, layer: Int) -> Int {
  column * @column_stride + quantity * @quantity_stride + layer * @layer_stride
}

pub spec fn Layout.has_sizes(self) -> Bool {
  0 <= @columns <= 1 << 56
    and 0 <= @quantities <= 1 << 56
    and 0 <= @column_stride <= 1 << 56
    and 0 <= @quantity_stride <= 1 << 56
    and 0 <= @layer_stride <= 1 << 56
}

// Every value in this many layers is inside an array of this size.
pub spec fn Layout.fits(self, layers: Int, size: Int) -> Bool {
  @has_sizes() and every column in 0..@columns {
    every quantity in 0..@quantities {
      every layer in 0..layers { 0 <= @place(column, quantity, layer) < size }
    }
  }
}

// The item at `index` is one of a column's values, in its top `layers` layers.
pub spec fn Layout.is_in_column(self, index: Int, column: Int, layers: Int) -> Bool {
  any quantity in 0..@quantities {
    any layer in 0..layers { index == @place(column, quantity, layer) }
  }
}

// The item at `index` is one of any column's values, in its top `layers` layers.
pub spec fn Layout.has_value_at(self, index: Int, layers: Int) -> Bool {
  any column in 0..@columns { @is_in_column(index, column, layers) }
}

pub spec fn Layout.value(self, values: [F64], column: Int, quantity: Int, layer: Int) -> F64 {
  values.get(@place(column, quantity, layer)) else F64.nan()
}

// One quantity's values in a column's top `layers` layers.
pub spec fn Layout.series(self, values: [F64], column: Int, quantity: Int, layers: Int) -> [F64] {
  range_list(0, layers).map(layer => @value(values, column, quantity, layer))
}

// In a column's layers that have air, every value is a number that can be worked with.
pub spec fn Layout.has_sound_values(self, values: [F64], column: Int, thickness: [F64]) -> Bool {
  every quantity in 0..@quantities {
    every layer in 0..thickness.size {
      if thickness[layer] > 0.0 { @value(values, column, quantity, layer).abs() <= 1e300 }
    }
  }
}

// Among a column's layers that have air, this quantity is no more than `x` in one, and no less in
// one. So `x` is in its range, and isn't a NaN.
pub spec fn Layout.is_in_range(
  self,
  x: F64,
  values: [F64],
  column: Int,
  quantity: Int,
  thickness: [F64],
) -> Bool {
  (any layer in 0..thickness.size {
    thickness[layer] > 0.0 and @value(values, column, quantity, layer) <= x
  })
    and any layer in 0..thickness.size {
      thickness[layer] > 0.0 and @value(values, column, quantity, layer) >= x
    }
}

// A column has the same bits in both arrays, in its top `layers` layers.
pub spec fn Layout.is_untouched(self, column: Int, layers: Int, start: [F64], end: [F64]) -> Bool {
  every quantity in 0..@quantities {
    every layer in 0..layers {
      identical(@value(end, column, quantity, layer), @value(start, column, quantity, layer))
    }
  }
}

// No two values in this many layers share a place.
pub spec fn Layout.is_one_to_one(self, layers: Int) -> Bool {
  every column in 0..@columns {
    every quantity in 0..@quantities {
      every layer in 0..layers { @is_alone(column, quantity, layer, layers) }
    }
  }
}

spec fn Layout.is_alone(self, column: Int, quantity: Int, layer: Int, layers: Int) -> Bool {
  every c in 0..@columns {
    every q in 0..@quantities {
      every l in 0..layers {
        @place(c, q, l) != @place(column, quantity, layer)
          or (c == column and q == quantity and l == layer)
      }
    }
  }
}

pub inline fn Layout.index(self, column: Int, quantity: Int, layer: Int) -> Int {
  proved require @has_sizes(), column >= 0, quantity >= 0, layer >= 0
  proved require @place(column, quantity, layer) <= 1 << 56
  claim result == @place(column, quantity, layer)

  column * @column_stride + quantity * @quantity_stride + layer * @layer_stride
}

// Fails unless every thickness and value is inside its array, and each value has a place of its
// own.
pub fn check(before: Layering, after: Layering, layout: Layout, value_count: Size) fails BadLayout {
  claim succeeds == layout.has_no_fault(before, after, value_count)
  claim if fails fault { layout.has_fault(fault, before, after, value_count) }
  claim if succeeds { before.fits(layout.columns) and after.fits(layout.columns) }
  claim if succeeds { layout.fits(max(before.layers, after.layers), value_count) }
  claim if succeeds { layout.is_one_to_one(max(before.layers, after.layers)) }
  claim if succeeds and layout.columns > 0 { layout.quantities * before.layers <= value_count }

  check_layering(before, layout.columns)
  check_layering(after, layout.columns)

  columns = axis(layout.columns, layout.column_stride)
  quantities = axis(layout.quantities, layout.quantity_stride)
  layers = axis(max(before.layers, after.layers), layout.layer_stride)
  if columns.count == 0 or quantities.count == 0 { return }
  if columns.reach() + quantities.reach() + layers.reach() >= value_count { fail :values_too_short }
  if not (columns.clears(quantities, layers)
      and quantities.clears(columns, layers)
      and layers.clears(columns, quantities)) {
    fail :values_overlap
  }

  proof nested_is_one_to_one(layout, columns, quantities, layers)
}

fn check_layering(layering: Layering, column_count: Int) fails BadLayout {
  if not 1 <= layering.layers <= max_layers { fail :bad_layer_count }

  columns = axis(column_count, layering.column_stride)
  layers = axis(layering.layers, layering.layer_stride)
  if columns.count > 0 and columns.reach() + layers.reach() >= layering.thickness.size {
    fail :thickness_too_short
  }
}

// The places that a layout gives to values. Each axis steps past all that those inside it can
// reach.
pub type Places { outer: Axis, middle: Axis, inner: Axis }
  claim nest(
    (@outer.count, @outer.stride),
    (@middle.count, @middle.stride),
    (@inner.count, @inner.stride),
  )
  claim @outer.count > 0 and @middle.count > 0 and @inner.count > 0

spec fn Places.place(self, i: Int, j: Int, k: Int) -> Int {
  i * @outer.stride + j * @middle.stride + k * @inner.stride
}

pub spec fn Places.includes(self, index: Int) -> Bool {
  any i in 0..@outer.count {
    any j in 0..@middle.count {
      any k in 0..@inner.count { index == @place(i, j, k) }
    }
  }
}

pub fn Places.new(layout: Layout, layers: Size) -> Places {
  proved require layout.has_sizes(), layout.columns > 0, layout.quantities > 0, layers > 0
  proved require layout.nests(layers)
  claim every index: Int { result.includes(index) == layout.has_value_at(index, layers) }

  var outer = Axis { count: layout.columns, stride: layout.column_stride }
  var middle = Axis { count: layout.quantities, stride: layout.quantity_stride }
  var inner = Axis { count: layers, stride: layout.layer_stride }
  if outer.stride < middle.stride { swap(edit outer, edit middle) }
  if middle.stride < inner.stride { swap(edit middle, edit inner) }
  if outer.stride < middle.stride { swap(edit outer, edit middle) }
  Places { outer, middle, inner }
}

pub fn Places.has(self, index: Int) -> Bool {
  claim result == @includes(index)

  if index < 0 { return false }

  (i, in_outer) = @outer.split(index)
  (j, in_middle) = @middle.split(in_outer)
  (k, rest) = @inner.split(in_middle)
  prove index == @place(i, j, k) + rest
  rest == 0
}

// Returns the last item that isn't beyond `index`, and how far `index` is past it.
inline fn Axis.split(self, index: Int) -> (Int, Int) {
  proved require @count > 0, index >= 0
  claim 0 <= result.0 < @count and result.1 >= 0 and index == result.0 * @stride + result.1
  claim result.0 == @count - 1 or result.1 < @stride or @stride == 0

  if index < @stride or @stride == 0 { return (0, index) }
  item = min(index / @stride, @count - 1)
  (item, index - item * @stride)
}

data Axis { count: Size, stride: Size }

fn axis(count: Int, stride: Int) -> Axis fails BadLayout {
  Axis {
    count: Size.of(count) else fail :bad_count_or_stride,
    stride: Size.of(stride) else fail :bad_count_or_stride,
  }
}

// Returns the distance from the first item to the last.
fn Axis.reach(self) -> i128 { i128(@count - 1) * i128(@stride) }

// Returns whether one step along this axis passes all that the axes with no longer steps can reach.
fn Axis.clears(self, one: Axis, other: Axis) -> Bool {
  @count <= 1 or @stride > @inner_reach(one) + @inner_reach(other)
}

fn Axis.inner_reach(self, other: Axis) -> i128 {
  if other.stride <= @stride { other.reach() } else { 0 }
}
