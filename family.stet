// Says which of a call's quantities belong together, and checks that.
import ./layout { BadLayout, Layering, Layout }
import ./method/column { new_value }
import ./method/family as method

// One of the call's quantities, counted from 0, and what it's multiplied by in its family's sum.
pub data Member { quantity: Int, weight: F64 }

// Quantities whose sum of weight times value should make no new extremes.
pub data Family { members: [Member] }

// A call with this many quantities has this fault in its families. It may have others too.
pub spec fn has_fault(families: [Family], fault: BadLayout, quantities: Int) -> Bool {
  match fault {
    :no_such_quantity => any family in families {
      any member in family.members { not 0 <= member.quantity < quantities }
    }
    :quantity_named_twice => not are_unique_in_call(families)
    :bad_weight => any family in families {
      any member in family.members { not 1e-9 <= member.weight.abs() <= 1e9 }
    }
    else => false
  }
}

pub spec fn has_no_fault(families: [Family], quantities: Int) -> Bool {
  every fault in BadLayout.all { not has_fault(families, fault, quantities) }
}

// No two members, of one family or of two, are the same quantity.
pub spec fn are_unique_in_call(families: [Family]) -> Bool {
  every f, family in families {
    every g, other in families {
      every i, member in family.members {
        every j, rival in other.members { member.quantity != rival.quantity or (f == g and i == j) }
      }
    }
  }
}

// No two of one family's members are the same quantity.
pub spec fn are_unique_in_family(members: [Member]) -> Bool {
  every i, member in members {
    every j, rival in members { member.quantity != rival.quantity or i == j }
  }
}

pub spec fn includes(members: [Member], quantity: Int) -> Bool {
  any member in members { member.quantity == quantity }
}

// The quantity is in a family, and not alone there.
pub spec fn is_tied(families: [Family], quantity: Int) -> Bool {
  any family in families {
    family.members.size > 1 and includes(family.members, quantity)
  }
}

// Its weight, and its values in a column's top `layers` layers.
pub spec fn Member.in_column(
  self,
  values: [F64],
  layout: Layout,
  column: Int,
  layers: Int,
) -> method.Member<F64> {
  method.Member { weight: @weight, values: layout.series(values, column, @quantity, layers) }
}

// `x` has the bits that the method gives a quantity in a new layer. They come from nothing but the
// column's thicknesses, and that quantity's values in it, or its family's values and weights.
pub spec fn is_answer(
  x: F64,
  families: [Family],
  before: Layering,
  after: Layering,
  values: [F64],
  layout: Layout,
  column: Int,
  quantity: Int,
  layer: Int,
) -> Bool {
  opaque

  (from, to) = (before.of(column), after.of(column))
  if not is_tied(families, quantity) {
    return identical(
      x,
      new_value(from, to, layout.series(values, column, quantity, before.layers), layer),
    )
  }

  every family in families {
    members = family.members.map(member => member.in_column(values, layout, column, before.layers))
    every i, member in family.members {
      if member.quantity == quantity and members.size > 1 {
        identical(x, method.member_value(from, to, members, members[i], layer))
      }
    }
  }
}

pub spec fn scale_of(members: [Member]) -> F64 {
  1.0 / method.total_magnitude(members.map(member => member.weight))
}

// Returns what to multiply the weights by so that their magnitudes add up to 1. No sum can then
// overflow.
pub inline fn scale(members: [Member]) -> F64 {
  claim identical(result, scale_of(members))

  var total = 0.0
  for done, member in members {
    invariant identical(total, method.total_magnitude(members[..done].map(each => each.weight)))

    total += member.weight.abs()
  }

  1.0 / total
}

// Fails unless each member is a quantity of its own, with a weight that's allowed.
pub inline fn check(families: [Family], quantities: Int) fails BadLayout {
  claim succeeds == has_no_fault(families, quantities)
  claim if fails fault { has_fault(families, fault, quantities) }

  // A flag for each quantity won't do, since a call with no columns may have any number of those.
  var named = Set<Int>()
  for f, family in families {
    invariant every quantity: Int {
      named.has(quantity) == any earlier in families[..f] { includes(earlier.members, quantity) }
    }

    for i, member in family.members {
      invariant are_unique_in_family(family.members[..i])
      invariant every done in family.members[..i] {
        0 <= done.quantity < quantities
          and 1e-9 <= done.weight.abs() <= 1e9
          and every earlier in families[..f] { not includes(earlier.members, done.quantity) }
      }

      invariant every quantity: Int {
        named.has(quantity)
          == (includes(family.members[..i], quantity)
            or any earlier in families[..f] { includes(earlier.members, quantity) })
      }

      if not 0 <= member.quantity < quantities { fail :no_such_quantity }
      if not named.add(member.quantity) { fail :quantity_named_twice }
      if not 1e-9 <= member.weight.abs() <= 1e9 { fail :bad_weight }
    }
  }
}
