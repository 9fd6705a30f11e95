// Says which of a call's quantities belong together, and checks that.
import ./layout { BadLayout }

// One of the call's quantities, counted from 0, and what it's multiplied by in its family's sum.
pub data Member { quantity: Int, weight: F64 }

// Quantities whose sum of weight times value should make no new extremes.
pub data Family { members: [Member] }

// A call with this many quantities has this fault in its families. It may have others too.
pub spec fn has_fault(families: [Family], fault: BadLayout, quantities: Int) -> Bool {
  match fault {
    :no_such_quantity => any family in families {
      any member in family.members { not 0 <= member.quantity < quantities }
    }
    :quantity_named_twice => not are_distinct(families)
    :bad_weight => any family in families {
      any member in family.members { not 1e-9 <= member.weight.abs() <= 1e9 }
    }
    else => false
  }
}

pub spec fn have_no_fault(families: [Family], quantities: Int) -> Bool {
  every fault in BadLayout.all { not has_fault(families, fault, quantities) }
}

// No two members, of one family or of two, are the same quantity.
pub spec fn are_distinct(families: [Family]) -> Bool {
  every f, family in families {
    every g, other in families {
      every i, member in family.members {
        every j, rival in other.members { member.quantity != rival.quantity or (f == g and i == j) }
      }
    }
  }
}

// Fails unless each member is a quantity of its own, with a weight that's allowed.
pub inline fn check(families: [Family], quantities: Int) fails BadLayout {
  claim succeeds == have_no_fault(families, quantities)
  claim if fails fault { has_fault(families, fault, quantities) }

  // A flag for each quantity won't do, since a call with no columns may have any number of those.
  var named = Set<Int>()
  for family in families {
    for member in family.members {
      if not 0 <= member.quantity < quantities { fail :no_such_quantity }
      if not named.add(member.quantity) { fail :quantity_named_twice }
      if not 1e-9 <= member.weight.abs() <= 1e9 { fail :bad_weight }
    }
  }
}
