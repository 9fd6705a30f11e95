// Why strides that nest give each value a place of its own.
part of layout

proof fn nested_is_one_to_one(layout: Layout, a: Axis, b: Axis, c: Axis) {
  require a.clears(b, c), b.clears(a, c), c.clears(a, b)
  require a.count == layout.columns, a.stride == layout.column_stride
  require b.count == layout.quantities, b.stride == layout.quantity_stride
  require c.stride == layout.layer_stride
  claim layout.is_one_to_one(c.count)
}
