import ./helpers { packed }

fn reason_for(before: [F64], after: [F64], tolerance: F64 = 0.0) -> Reason? {
  var geometry = Geometry(before.size, after.size)
  geometry.read(packed(before), packed(after), 0, tolerance)
}

test "totals may differ by rounding, and by no more" {
  expect reason_for([0.1, 0.2], [0.3]) is none

  // With four layers in all, that's 16 epsilons of the total.
  step = each(-1.0, 1.0) * F64.epsilon()
  expect reason_for([0.5, 0.5], [0.25, 0.75 + 16.0 * step]) is none
  expect reason_for([0.5, 0.5], [0.25, 0.75 + 17.0 * step]) == :totals_disagree
}

test "a tolerance adds to what's allowed for rounding, as a fraction of the old total" {
  (side, tolerance) = (each(-1.0, 1.0), 1.0 / 64.0)
  edge = 0.75 + side * (tolerance + 16.0 * F64.epsilon())
  expect reason_for([0.5, 0.5], [0.25, edge], tolerance) is none
  expect reason_for([0.5, 0.5], [0.25, edge + side * F64.epsilon()], tolerance) == :totals_disagree
}

test "a tolerance is no wider in a subnormal column" {
  expect reason_for([6.0 * 5e-324], [7.0 * 5e-324], 0.1) == :totals_disagree
  expect reason_for([10.0 * 5e-324], [11.0 * 5e-324], 0.1) is none
}

test "air can't come from nothing, or vanish" {
  tolerance = each(0.0, 0.1)
  expect reason_for([0.0], [5e-324], tolerance) == :totals_disagree
  expect reason_for([5e-324], [0.0], tolerance) == :totals_disagree
  expect reason_for([0.0, 0.0], [0.0], tolerance) == :bad_thickness
}

test "a thickness has to be a number that isn't negative" {
  bad = each(-1e-300, F64.nan(), F64.infinity(), 1.1e300)
  expect reason_for([1.0, bad], [1.0]) == :bad_thickness
  expect reason_for([1.0], [bad, 1.0]) == :bad_thickness
}

test "old layers with no air are left out" {
  var geometry = Geometry(4, 1)
  expect geometry.read(packed([0.0, 1.0, -0.0, 3.0]), packed([4.0]), 0, 0.0) is none
  geometry.weigh()
  expect geometry.sources == [1, 3]
  expect geometry.edges.size == 1
  expect geometry.pieces.map(piece => piece.share) == [0.25, 0.75]
}
