// What all the quantities in a column share: its layers, and the weights that follow from them.
import ./layout { Layering, Layout }
import ./method/column { picked, with_air }
import ./method/pieces { cut }
import ./method/rest as method { total_of }
import ./overlap { Piece }
import ./profile { EdgeWeights }
import ./rows { max_magnitude }

// Why a column was left untouched.
pub type Reason =
  // Its old and new thickness totals differ by more than rounding and the tolerance can explain.
  | totals_disagree
  // A thickness is negative, a NaN or over `max_magnitude`, or the column has no air at all.
  | bad_thickness
  // In a layer that has air, a value is a NaN, or its magnitude is over `max_magnitude`.
  | bad_value

// How far a column's new layers are from its old ones. It's at rest if there are as many of them,
// each is within 4 ε H of its old thickness, and no empty one gains air.
pub type Motion =
  // It's at rest, and no layer changes by over 8 N ε of its own thickness. Then any values can
  // stay, since they use about half of the bound on their total at most.
  | still
  // It's at rest, but some layer changes by more, so not all values are sure to stay.
  | nearly_still
  // It isn't at rest.
  | drifted

pub spec fn Motion.describes(self, before: [F64], after: [F64]) -> Bool {
  (self is :still) == method.is_still(before, after)
    and (self is :drifted) == not method.is_at_rest(before, after)
}

// Why a column should be refused, if it should.
pub spec fn fault(
  before: Layering,
  after: Layering,
  values: [F64],
  layout: Layout,
  tolerance: F64,
  column: Int,
) -> Reason? {
  opaque

  if thickness_fault(before.of(column), after.of(column), tolerance) is some(reason) {
    return reason
  }

  if layout.has_sound_values(values, column, before.of(column)) { none } else { :bad_value }
}

// What's wrong with a column's old and new thicknesses, if anything.
pub spec fn thickness_fault(before: [F64], after: [F64], tolerance: F64) -> Reason? {
  if not (are_thicknesses(before) and are_thicknesses(after)) { return :bad_thickness }

  (total, gap) = (total_of(before), (total_of(after) - total_of(before)).abs())
  rounding = 4.0 * F64(before.size + after.size) * F64.epsilon()
  if gap > rounding * total and (tolerance == 0.0 or is_over(gap, rounding + tolerance, total)) {
    return :totals_disagree
  }

  if total == 0.0 { :bad_thickness } else { none }
}

// It's `gap > fraction * total`, in a unit where the product isn't subnormal.
spec fn is_over(gap: F64, fraction: F64, total: F64) -> Bool {
  if total >= 1.0 { return gap > fraction * total }
  gap * two_to_the_128 > fraction * (total * two_to_the_128)
}

const two_to_the_128 = F64(1.0).ldexp(128)

spec fn are_thicknesses(numbers: [F64]) -> Bool {
  every x in numbers { 0.0 <= x <= 1e300 }
}

// Its lists are used again for each column.
pub type Geometry {
  pub readonly before: List<F64> = [],
  pub readonly after: List<F64> = [],
  pub readonly old_total: F64 = 0.0,
  pub readonly motion: Motion = :drifted,
  // The old layers that have air, and their thicknesses. The weights count only these layers.
  pub readonly sources: List<Size> = [],
  pub readonly source_thickness: List<F64> = [],
  pub readonly edges: List<EdgeWeights> = [],
  pub readonly pieces: List<Piece> = [],
}

// Makes room for any column with these numbers of layers, so that none of its lists has to grow.
pub fn Geometry.new(old_layers: Size, new_layers: Size) -> Geometry {
  var geometry = Geometry {}
  geometry.before.reserve(old_layers)
  geometry.after.reserve(new_layers)
  geometry.sources.reserve(old_layers)
  geometry.source_thickness.reserve(old_layers)
  geometry.edges.reserve(old_layers)
  geometry.pieces.reserve(old_layers + new_layers)  // Each piece ends an old layer or a new one.
  geometry
}

// It holds a column that `read` accepted, which has these numbers of layers.
pub spec fn Geometry.is_read(self, old_layers: Int, new_layers: Int) -> Bool {
  @after.size == new_layers
    and new_layers > 0
    and 0 < @sources.size <= old_layers
    and @source_thickness.size == @sources.size
    and every layer in @sources { layer < old_layers }
}

// These are just the layers that have air.
pub spec fn are_sources(layers: [Size], thickness: [F64]) -> Bool {
  (every layer in layers { layer < thickness.size and thickness[layer] > 0.0 })
    and every layer in 0..thickness.size {
      if thickness[layer] > 0.0 {
        any source in layers { source == layer }
      }
    }
}

// It holds these thicknesses.
pub spec fn Geometry.describes(self, before: [F64], after: [F64]) -> Bool {
  @sources == with_air(before, before.size)
    and identical(@source_thickness[..], picked(before, @sources))
    and identical(@before[..], before)
    and identical(@after[..], after)
    and identical(@old_total, total_of(before))
    and @motion.describes(before, after)
}

pub spec fn Geometry.is_weighed(self) -> Bool {
  @edges.size + 1 == @sources.size
    and overlap.are_within(@pieces, @sources.size, @after.size)
    and @source_thickness.size == @sources.size
    and @after.size > 0
    and profile.are_weights_for(@edges, @source_thickness)
    and identical(overlap.described(@pieces), cut(@source_thickness, @after))
}

// Reads a column's thicknesses, and returns what's wrong with them, if anything.
pub inline fn Geometry.read(
  edit self,
  before: Layering,
  after: Layering,
  column: Size,
  tolerance: F64,
) -> Reason? {
  proved require before.fits(column + 1), after.fits(column + 1)
  claim result == thickness_fault(before.of(column), after.of(column), tolerance)
  claim if result is none { are_sources(@sources, before.of(column)) }
  claim if result is none { @describes(before.of(column), after.of(column)) }
  claim if result is none { @is_read(before.layers, after.layers) }

  old_total = read_thickness(before, column, edit @before) else return :bad_thickness
  new_total = read_thickness(after, column, edit @after) else return :bad_thickness
  if disagree(old_total, new_total, before.layers + after.layers, tolerance) {
    return :totals_disagree
  }

  if old_total == 0.0 { return :bad_thickness }

  @old_total = old_total
  @motion = motion_of(@before, @after, old_total)
  @sources.clear()
  @source_thickness.clear()
  for layer, thickness in @before {
    invariant @sources == with_air(@before, layer)
    invariant identical(@source_thickness[..], picked(@before, @sources))

    if thickness > 0.0 {
      @sources.push(layer)
      @source_thickness.push(thickness)
    }
  }

  none
}

// Returns whether the totals of this many old and new layers differ by more than is allowed.
fn disagree(old_total: F64, new_total: F64, layers: Int, tolerance: F64) -> Bool {
  gap = (new_total - old_total).abs()
  rounding = 4.0 * F64(layers) * F64.epsilon()
  is_past_rounding = gap > rounding * old_total
  if not is_past_rounding or tolerance == 0.0 { return is_past_rounding }

  // A subnormal product can round to twice its size, and a gap that wide would break the bound on a
  // quantity's total. So a small column is scaled up, which is exact.
  if old_total >= 1.0 { return gap > (rounding + tolerance) * old_total }
  gap * two_to_the_128 > (rounding + tolerance) * (old_total * two_to_the_128)
}

// Returns the total, or none if a thickness is bad.
fn read_thickness(layering: Layering, column: Size, edit into: List<F64>) -> F64? {
  proved require layering.fits(column + 1)
  claim (result is not none) == are_thicknesses(layering.of(column))
  claim if result is some(total) { identical(total, total_of(into)) and total >= 0.0 }
  claim if result is not none { identical(into[..], layering.of(column)) }
  claim if result is some(total) {
    total == 0.0 or any thickness in into { thickness > 0.0 }
  }

  into.clear()
  var total = 0.0
  for layer in 0..layering.layers {
    thickness = layering.at(column, layer)
    if not 0.0 <= thickness <= max_magnitude { return none }
    into.push(thickness)
    total += thickness
  }

  total
}

fn motion_of(before: [F64], after: [F64], old_total: F64) -> Motion {
  proved require are_thicknesses(before), before.size <= 1_000_000
  proved require identical(old_total, total_of(before)), old_total >= 0.0
  claim result.describes(before, after)

  if before.size != after.size { return :drifted }

  // The top layers are often fixed, and this is the quickest way past them.
  var first: Size = 0
  while first < before.size and before[first] == after[first] {
    invariant first <= before.size
    invariant every done in 0..first {
      method.is_slight(before, after, done) and method.is_near(before, after, done)
    }

    first += 1
  }

  var motion = Motion.still
  for layer in first..before.size {
    invariant motion is not :drifted
      and every done in 0..layer { method.is_near(before, after, done) }
    invariant (motion is :still) == every done in 0..layer { method.is_slight(before, after, done) }

    change = after[layer] - before[layer]
    if not is_rounding(change, old_total) { return :drifted }
    if before[layer] == 0.0 and after[layer] > 0.0 { return :drifted }  // It has no value to keep.
    if not is_rounding(change, 4.0 * F64(before.size) * before[layer]) { motion = :nearly_still }
  }

  motion
}

// Returns whether `change` is within 4 ε of `whole`. It scales up, since 4 ε `whole` could be
// subnormal, and so be rounded.
inline fn is_rounding(change: F64, whole: F64) -> Bool {
  change.abs() * (0.25 / F64.epsilon()) <= whole
}

// Works out the weights for the column that `read` last accepted.
pub inline fn Geometry.weigh(edit self) {
  proved require @after.size > 0, @sources.size > 0, @source_thickness.size == @sources.size
  claim @is_weighed()
  claim identical(self, Geometry { ..old self, edges: @edges, pieces: @pieces })

  @edges.clear()
  for layer in 0..@source_thickness.size - 1 {
    @edges.push(profile.edge_weights(@source_thickness, layer))
  }

  overlap.cut(@source_thickness, @after, edit @pieces)
}
