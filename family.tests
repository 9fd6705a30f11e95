import ./helpers { evenly }

test "members may be in any order, and a family may have one or none" {
  (several, one) = (evenly([4, 0, 2]), evenly([1]))
  expect check(
    [Family { members: several }, Family { members: [] }, Family { members: one }],
    5,
  ) succeeds
  expect check([], 0) succeeds
}

test "a member has to be one of the call's quantities" {
  members = evenly([0, each(3, -1, Int.min_value(), Int.max_value())])
  expect check([Family { members }], 3) fails :no_such_quantity
}

test "a quantity may only be named once" {
  (repeating, one, other) = (evenly([0, 1, 0]), evenly([0, 1]), evenly([1, 2]))
  expect check([Family { members: repeating }], 3) fails :quantity_named_twice
  expect check([Family { members: one }, Family { members: other }], 3) fails :quantity_named_twice
}

test "a weight's magnitude has to be from 1e-9 to 1e9, even in a family of one" {
  sign = each(1.0, -1.0)
  good = [Member { quantity: 0, weight: sign * each(1e-9, 1e9) }]
  expect check([Family { members: good }], 1) succeeds

  weight = sign * each(0.0, F64.nan(), F64.infinity(), 2e9, 1e-10, 1e9 + 2e-7, 1e-9 - 2e-25)
  bad = [Member { quantity: 0, weight }]
  expect check([Family { members: bad }], 1) fails :bad_weight
}
