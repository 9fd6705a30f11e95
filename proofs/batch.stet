// The terms that tie a batch's lanes to the method.
part of batch

spec fn profile_in(parabolas: [Parabola], k: Int) -> [method_profile.Parabola<F64>] {
  require 0 <= k < lanes

  parabolas.map(parabola => parabola.lane(k))
}

// Each new layer has what these pieces bring to it.
spec fn is_gathered(results: [Row], pieces: [Piece], parabolas: [Parabola]) -> Bool {
  every layer, row in results {
    every k in 0..lanes {
      identical(row[k], method.gathered(described(pieces), profile_in(parabolas, k), layer))
    }
  }
}
