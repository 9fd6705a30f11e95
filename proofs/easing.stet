// The terms that tie a run of layers to the method.
part of easing

spec fn Strip.curve(self, j: Int) -> method_profile.Parabola<F64> {
  require 0 <= j < lanes

  method_profile.Parabola { mean: @mean[j], upper_rise: @upper_rise[j], lower_rise: @lower_rise[j] }
}

spec fn Strip.term(self, weight: F64, j: Int) -> method.Term<F64> {
  require 0 <= j < lanes

  method.Term { weight, above: @above[j], curve: @curve(j), below: @below[j] }
}

spec fn Sides.lane(self, j: Int) -> method.Sides<F64> {
  require 0 <= j < lanes

  method.Sides { rising: @rising[j], falling: @falling[j] }
}

spec fn Sum.lane(self, j: Int) -> method.Sum<F64> {
  require 0 <= j < lanes

  method.Sum {
    top: @top.lane(j),
    bottom: @bottom.lane(j),
    jump_above: @jump_above[j],
    jump_below: @jump_below[j],
    magnitude: @magnitude[j],
  }
}

spec fn Cuts.lane(self, j: Int) -> method.Cuts<F64> {
  require 0 <= j < lanes

  method.Cuts { top: @top.lane(j), bottom: @bottom.lane(j) }
}

// One quantity's parabola in one layer, where `profiles` has each batch's.
pub spec fn curve_of(
  profiles: [List<Parabola>],
  quantity: Int,
  layer: Int,
) -> method_profile.Parabola<F64> {
  nowhere = method_profile.Parabola { mean: 0.0, upper_rise: 0.0, lower_rise: 0.0 }
  if quantity < 0 { return nowhere }
  parabolas = profiles.get(quantity / lanes) else return nowhere
  parabola = parabolas.get(layer) else return nowhere
  parabola.lane(quantity % lanes)
}

pub spec fn have_room(members: [Member], profiles: [List<Parabola>], layers: Int) -> Bool {
  (every member in members { 0 <= member.quantity < profiles.size * lanes })
    and every parabolas in profiles { layers <= parabolas.size }
}

pub spec fn have_same_shape(one: [List<Parabola>], other: [List<Parabola>]) -> Bool {
  one.size == other.size and every batch in 0..one.size { one[batch].size == other[batch].size }
}

pub spec fn term_of(
  member: Member,
  scale: F64,
  profiles: [List<Parabola>],
  layers: Int,
  layer: Int,
) -> method.Term<F64> {
  method.Term {
    weight: member.weight * scale,
    above: curve_of(profiles, member.quantity, max(layer - 1, 0)).mean,
    curve: curve_of(profiles, member.quantity, layer),
    below: curve_of(profiles, member.quantity, min(layer + 1, layers - 1)).mean,
  }
}

pub spec fn terms_of(
  members: [Member],
  scale: F64,
  profiles: [List<Parabola>],
  layers: Int,
  layer: Int,
) -> [method.Term<F64>] {
  members.map(member => term_of(member, scale, profiles, layers, layer))
}

// Nothing differs but the members' rises, in the layers from `top` to `bottom`.
pub spec fn changes_only(
  members: [Member],
  start: [List<Parabola>],
  end: [List<Parabola>],
  layers: Int,
  top: Int,
  bottom: Int,
) -> Bool {
  every quantity in 0..start.size * lanes {
    every layer in 0..layers {
      (was, now) = (curve_of(start, quantity, layer), curve_of(end, quantity, layer))
      identical(now.mean, was.mean)
        and (identical(now, was) or (top <= layer < bottom and family.includes(members, quantity)))
    }
  }
}

// The members have been eased in the top `count` layers.
pub spec fn is_eased(
  members: [Member],
  scale: F64,
  start: [List<Parabola>],
  end: [List<Parabola>],
  layers: Int,
  count: Int,
) -> Bool {
  changes_only(members, start, end, layers, 0, count)
    and has_eased_members(members, scale, start, end, layers, count)
}

pub spec fn has_eased_members(
  members: [Member],
  scale: F64,
  start: [List<Parabola>],
  end: [List<Parabola>],
  layers: Int,
  count: Int,
) -> Bool {
  every member in members {
    every layer in 0..min(count, layers) {
      identical(
        curve_of(end, member.quantity, layer),
        method.eased(
          terms_of(members, scale, start, layers, layer),
          term_of(member, scale, start, layers, layer),
          layers,
        ),
      )
    }
  }
}

// The members have taken these cuts in the run of layers from `first`.
spec fn is_applied(
  cuts: Cuts,
  members: [Member],
  scale: F64,
  start: [List<Parabola>],
  end: [List<Parabola>],
  layers: Int,
  first: Int,
) -> Bool {
  changes_only(members, start, end, layers, first, first + lanes) and every member in members {
    every layer in first..min(first + lanes, layers) {
      identical(
        curve_of(end, member.quantity, layer),
        term_of(member, scale, start, layers, layer).applied(cuts.lane(layer - first)),
      )
    }
  }
}

// Easing the layers above makes no difference to those below.
proof fn terms_are_kept(
  members: [Member],
  scale: F64,
  start: [List<Parabola>],
  end: [List<Parabola>],
  layers: Int,
  first: Size,
) {
  require have_room(members, start, layers), changes_only(members, start, end, layers, 0, first)
  claim every layer in first..layers {
    every member in members {
      identical(
        term_of(member, scale, end, layers, layer),
        term_of(member, scale, start, layers, layer),
      )
    }
  }

  claim every layer in first..layers {
    identical(
      terms_of(members, scale, end, layers, layer),
      terms_of(members, scale, start, layers, layer),
    )
  }
}

// Each of these families that has several members has been eased, and nothing else has changed.
pub spec fn are_eased(
  families: [Family],
  start: [List<Parabola>],
  end: [List<Parabola>],
  layers: Int,
) -> Bool {
  (every each in families {
    each.members.size <= 1
      or has_eased_members(each.members, scale_of(each.members), start, end, layers, layers)
  })
    and every quantity in 0..start.size * lanes {
      family.is_tied(families, quantity) or every layer in 0..layers {
        identical(curve_of(end, quantity, layer), curve_of(start, quantity, layer))
      }
    }
}

// Families share no members, so easing one makes no difference to another.
proof fn one_more_family(
  families: [Family],
  done: Size,
  start: [List<Parabola>],
  middle: [List<Parabola>],
  end: [List<Parabola>],
  layers: Int,
) {
  spec members = families[done].members
  spec scale = scale_of(members)

  require done < families.size, family.are_unique_in_call(families), middle.size == start.size
  require every each in families { have_room(each.members, start, layers) }
  require are_eased(families[..done], start, middle, layers)
  require if members.size > 1 {
    is_eased(members, scale, middle, end, layers, layers)
  } else {
    identical(end, middle)
  }

  claim are_eased(families[..done + 1], start, end, layers)

  if members.size > 1 {
    // No earlier family has any of its members, so their parabolas are still as they were fitted.
    prove every member in members { not family.is_tied(families[..done], member.quantity) }
    prove every layer in 0..layers {
      identical(
        terms_of(members, scale, middle, layers, layer),
        terms_of(members, scale, start, layers, layer),
      )
    }
  }
}
