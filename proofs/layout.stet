// Why strides that nest give each value a place of its own.
part of layout

proof fn nested_is_one_to_one(layout: Layout, a: Axis, b: Axis, c: Axis) {
  require a.clears(b, c), b.clears(a, c), c.clears(a, b)
  require a.count == layout.columns, a.stride == layout.column_stride
  require b.count == layout.quantities, b.stride == layout.quantity_stride
  require c.stride == layout.layer_stride
  claim layout.is_one_to_one(c.count)

  prove every i in 1 - a.count..a.count {
    every j in 1 - b.count..b.count {
      every k in 1 - c.count..c.count {
        layout.place(i, j, k) != 0 or (i == 0 and j == 0 and k == 0)
      }
    }
  } by {
    steps_never_cancel(a, b, c, i, j, k)
  }
}

// If three axes clear each other, then steps along them only cancel out when there are none.
proof fn steps_never_cancel(a: Axis, b: Axis, c: Axis, i: Int, j: Int, k: Int) {
  require a.clears(b, c), b.clears(a, c), c.clears(a, b)
  require -a.count < i < a.count, -b.count < j < b.count, -c.count < k < c.count
  claim if i * a.stride + j * b.stride + k * c.stride == 0 { i == 0 and j == 0 and k == 0 }

  steps_are_bounded(a, i)
  steps_are_bounded(b, j)
  steps_are_bounded(c, k)
}

proof fn steps_are_bounded(along: Axis, steps: Int) {
  require -along.count < steps < along.count
  claim -along.reach() <= steps * along.stride <= along.reach()
  claim steps == 0 or steps * along.stride >= along.stride or steps * along.stride <= -along.stride
}
