// Eases the parabolas of a family's members, just until their sum runs one way between its
// neighbors.
//
// A parabola is fixed by its mean and its slopes at its two edges, and it runs one way if those
// have one sign. Easing either slope toward 0 keeps the mean and shrinks both rises, so a member
// keeps its own rules. The sum's slopes are the sums of the members', so each edge can be mended by
// itself.
import ./family { Member }
import ./profile { Parabola, limited }
import ./rows { lanes, lesser, greater }

// One member's parabola in one layer, without its mean.
data Rises { upper: F64, lower: F64 }

// These are half of the slopes, in a layer of thickness 1. Three times the upper rise is twice the
// top one plus the bottom one, and the other way around for the lower rise.
inline fn Rises.top_slope(self) -> F64 { 2.0 * @upper - @lower }
inline fn Rises.bottom_slope(self) -> F64 { 2.0 * @lower - @upper }

// An amount for the members whose weighted slopes rise at one edge, and one for those whose fall.
data Sides { rising: F64 = 0.0, falling: F64 = 0.0 }

inline fn Sides.with_slope(self, slope: F64) -> Sides {
  Sides { rising: @rising + greater(slope, 0.0), falling: @falling + greater(-slope, 0.0) }
}

inline fn Sides.net(self) -> F64 { @rising - @falling }

// Returns the fraction of its slopes that each side has to give up, to bring their sum to `wanted`.
// Only the side that's in excess gives way, and its members do so in proportion to their slopes.
inline fn Sides.cuts(self, wanted: F64, noise: F64) -> Sides {
  excess = @net() - wanted
  Sides {
    rising: if excess > noise { excess / @rising } else { 0.0 },
    falling: if -excess > noise { -excess / @falling } else { 0.0 },
  }
}

inline fn Sides.of(self, slope: F64) -> F64 {
  if slope > 0.0 { @rising } else if slope < 0.0 { @falling } else { 0.0 }
}

// What a family's members add up to in one layer, once they're weighted.
data Sum {
  top: Sides = Sides {},
  bottom: Sides = Sides {},
  // These add up the members' jumps. A jump between two sums would lose a small member's to
  // rounding.
  jump_above: F64 = 0.0,
  jump_below: F64 = 0.0,
  // The size of what's added up, here and in the two neighbors, which its rounding goes by.
  magnitude: F64 = 0.0,
}

inline fn Sum.with_member(
  self,
  weight: F64,
  above: F64,
  mean: F64,
  below: F64,
  rises: Rises,
) -> Sum {
  largest = greater(greater(magnitude(above), magnitude(below)), magnitude(mean))
  Sum {
    top: @top.with_slope(weight * rises.top_slope()),
    bottom: @bottom.with_slope(weight * rises.bottom_slope()),
    jump_above: @jump_above + weight * (mean - above),
    jump_below: @jump_below + weight * (below - mean),
    magnitude: @magnitude + magnitude(weight) * largest,
  }
}

// The fractions of their slopes that the members give up in one layer.
data Cuts { top: Sides, bottom: Sides }

inline fn Sum.cuts(self, members: Size) -> Cuts {
  // A slope is dropped unless it goes the way of both jumps. Then the two shrink together, until
  // neither rise passes its neighbor.
  (above, below) = (3.0 * @jump_above, 3.0 * @jump_below)
  top = going_with(going_with(@top.net(), above), below)
  bottom = going_with(going_with(@bottom.net(), above), below)
  kept = lesser(fitting(2.0 * top + bottom, above), fitting(2.0 * bottom + top, below))

  // Rounding alone can make this much of a slope, which would flatten a member that's smaller
  // still.
  noise = 2.0 * F64(members) * F64.epsilon() * @magnitude + 1e-320
  Cuts { top: @top.cuts(kept * top, noise), bottom: @bottom.cuts(kept * bottom, noise) }
}

inline fn going_with(slope: F64, jump: F64) -> F64 {
  if jump > 0.0 { greater(slope, 0.0) } else { lesser(slope, 0.0) }
}

// Returns the fraction of `x` that's no larger than `limit`.
inline fn fitting(x: F64, limit: F64) -> F64 {
  if magnitude(limit) < magnitude(x) { magnitude(limit) / magnitude(x) } else { 1.0 }
}

inline fn magnitude(x: F64) -> F64 { greater(x, -x) }

inline fn Cuts.are_needed(self) -> Bool {
  @top.rising > 0.0 or @top.falling > 0.0 or @bottom.rising > 0.0 or @bottom.falling > 0.0
}

inline fn Cuts.applied(self, weight: F64, rises: Rises) -> Rises {
  top = @top.of(weight * rises.top_slope()) * rises.top_slope()
  bottom = @bottom.of(weight * rises.bottom_slope()) * rises.bottom_slope()

  // The limits only undo rounding.
  upper = limited(rises.upper - (2.0 * top + bottom) * (1.0 / 3.0), rises.upper)
  lower = limited(rises.lower - (2.0 * bottom + top) * (1.0 / 3.0), rises.lower)
  Rises { upper: limited(upper, 2.0 * lower), lower: limited(lower, 2.0 * upper) }
}

// Eases one family. `profiles` has each batch's parabolas, of which the top `layers` are in use.
pub simd fn ease(members: [Member], edit profiles: [List<Parabola>], layers: Size) {
  proved require every member in members { 0 <= member.quantity < profiles.size * lanes }
  proved require every parabolas in profiles { layers <= parabolas.size }

  // The weights' magnitudes are scaled to add up to 1, so that no sum can overflow.
  var total = 0.0
  for member in members { total += magnitude(member.weight) }
  scale = 1.0 / total

  for layer in 0..layers {
    cuts = summed(members, scale, profiles, layer, layers).cuts(members.size)
    if cuts.are_needed() { apply(cuts, members, scale, edit profiles, layer) }
  }
}

inline fn summed(
  members: [Member],
  scale: F64,
  profiles: [List<Parabola>],
  layer: Size,
  layers: Size,
) -> Sum {
  var sum = Sum {}
  for member in members {
    parabolas = profiles[member.quantity / lanes]
    k = member.quantity % lanes
    sum = sum.with_member(
      member.weight * scale,
      parabolas[max(layer - 1, 0)].mean[k],
      parabolas[layer].mean[k],
      parabolas[min(layer + 1, layers - 1)].mean[k],
      Rises { upper: parabolas[layer].upper_rise[k], lower: parabolas[layer].lower_rise[k] },
    )
  }

  sum
}

inline fn apply(
  cuts: Cuts,
  members: [Member],
  scale: F64,
  edit profiles: [List<Parabola>],
  layer: Size,
) {
  for member in members {
    edit parabola = profiles[member.quantity / lanes][layer]
    k = member.quantity % lanes
    rises = Rises { upper: parabola.upper_rise[k], lower: parabola.lower_rise[k] }
    eased = cuts.applied(member.weight * scale, rises)
    (parabola.upper_rise[k], parabola.lower_rise[k]) = (eased.upper, eased.lower)
  }
}
