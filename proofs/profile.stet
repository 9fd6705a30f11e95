// The terms that tie `fit`'s loops to the method.
part of profile

// These are what `fit` should carry into a layer from the one above.
spec fn is_carried(rise: F64, jump: F64, thickness: [F64], means: [F64], layer: Int) -> Bool {
  require thickness.size == means.size, 0 <= layer < means.size

  identical(rise, method.rise_from_edge(thickness, means, layer))
    and identical(jump, method.jump_into(means, layer))
}
