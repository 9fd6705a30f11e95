// Laws about the three calls in air.stet, and about the method that they're proved to follow.
// Nothing calls them.
import ./air { Refusal }
import ./family { Family }
import ./geometry { fault }
import ./grid { Grid, PlacedLayering }
import ./layout { Layering, Layout }
import ./method/arithmetic { Arithmetic }
import ./method/column { averaged, gathered, new_value, picked, remapped, with_air }
import ./method/family as method { eased_profile }
import ./method/fraction { Fraction, ratio }
import ./method/pieces { cut }
import ./method/profile { Parabola, parabola, parabolas, rise_from_edge, rise_to_edge }
import ./method/rest as method_rest { can_stay, is_at_rest, is_still, sum_holds }
import ./method/terms {
  added, agree_in_air, members_agree_in_air, are_layerings, can_be_cut, eased_in, is_family,
  is_toward, is_true_piece, own_in, runs_between, shares_of, sum_in, total, values_in, weights_of,
}
import ./proofs/empty
import ./proofs/exact/averages
import ./proofs/exact/bounds
import ./proofs/exact/family as family_lemmas
import ./proofs/exact/members as member_lemmas
import ./proofs/exact/range
import ./proofs/exact/tiling { Tally, cut_is_exact, one_unit, one_unit_counts_once }
import ./proofs/exact/totals
import ./proofs/rounded
import ./rest

// No ordinary array is turned down. That's a `double values[planes][rows][width]`, with the three
// axes in any order and any room to spare along each.
pub proof fn arrays_are_accepted(
  before: Layering,
  after: Layering,
  layout: Layout,
  planes: Size,
  rows: Size,
  width: Size,
) {
  spec c = (layout.columns, layout.column_stride)
  spec q = (layout.quantities, layout.quantity_stride)
  spec l = (max(before.layers, after.layers), layout.layer_stride)
  spec orders = [(c, q, l), (c, l, q), (q, c, l), (q, l, c), (l, c, q), (l, q, c)]

  require layout.columns > 0, layout.quantities > 0, planes * rows * width <= 1 << 56
  require is_array(before, layout.columns), is_array(after, layout.columns)
  require any (outer, middle, inner) in orders {
    (outer.0 <= planes and middle.0 <= rows and inner.0 <= width)
      and (outer.1, middle.1, inner.1) == (rows * width, width, 1)
  }

  claim layout.has_no_fault(before, after, planes * rows * width)
}

// The thicknesses are a `double [layers]` for all columns, a `double [columns][layers]` or a
// `double [layers][columns]`.
spec fn is_array(layering: Layering, columns: Int) -> Bool {
  strides = (layering.column_stride, layering.layer_stride)
  count = if strides == (0, 1) { layering.layers } else { columns * layering.layers }
  1 <= layering.layers <= 1_000_000
    and layering.thickness.size >= count
    and (strides == (0, 1) or strides == (layering.layers, 1) or strides == (1, columns))
}

// Identical layerings are still, so every call leaves them as they are.
pub proof fn identical_layerings_are_still(before: [F64], after: [F64]) {
  require before == after, before.size <= 1_000_000, every part in before { 0.0 <= part <= 1e300 }
  claim is_still(before, after)

  rounded.total_is_not_negative(before)
}

// A call's arguments, and one quantity in one of its columns.
pub data Sample {
  before: Layering,
  after: Layering,
  values: List<F64>,
  layout: Layout,
  column: Int,
  quantity: Int,
}

// Two calls that have the same thicknesses and values for a quantity in a column give it the same
// bits, unless one refuses that column. Their layouts, and all else in them, may differ.
pub fn answers_depend_on_nothing_else(one: Sample, other: Sample) -> ProofOnly<Bool> {
  claim if succeeds { result }

  var one_end = copy one.values, other_end = copy other.values
  one_refusals = air.remap(one.before, one.after, edit one_end, one.layout)
  other_refusals = air.remap(other.before, other.after, edit other_end, other.layout)
  proof_only(
    if one.is_accepted(one_refusals)
        and other.is_accepted(other_refusals)
        and identical(one.inputs(), other.inputs()) {
      identical(one.series(one_end, one.after.layers), other.series(other_end, other.after.layers))
    } else {
      true
    }
  )
}

// Nor does the answer in a layer with air depend on what the old layers with no air held.
pub fn empty_layers_are_ignored(one: Sample, other: Sample) -> ProofOnly<Bool> {
  claim if succeeds { result }

  var one_end = copy one.values, other_end = copy other.values
  one_refusals = air.remap(one.before, one.after, edit one_end, one.layout)
  other_refusals = air.remap(other.before, other.after, edit other_end, other.layout)
  spec (before, after, values) = one.inputs()
  spec (other_before, other_after, other_values) = other.inputs()
  proof if agree_in_air(before, values, other_values) {
    empty.quantity_is_the_same(before, after, values, other_values)
  }

  proof_only(
    if one.is_accepted(one_refusals)
        and other.is_accepted(other_refusals)
        and identical((before, after), (other_before, other_after))
        and agree_in_air(before, values, other_values) {
      agree_in_air(after, one.series(one_end, after.size), other.series(other_end, after.size))
    } else {
      true
    }
  )
}

spec fn Sample.is_accepted(self, refusals: [Refusal]) -> Bool {
  0 <= @column < @layout.columns
    and 0 <= @quantity < @layout.quantities
    and every refusal in refusals { refusal.column != @column }
}

spec fn Sample.inputs(self) -> ([F64], [F64], [F64]) {
  (@before.of(@column), @after.of(@column), @series(@values, @before.layers))
}

spec fn Sample.series(self, values: [F64], layers: Int) -> [F64] {
  @layout.series(values, @column, @quantity, layers)
}

// A call lists the same columns, and gives the values the same bits, as one that's handed copies of
// its thicknesses in arrays of their own.
pub fn is_as_if_copied_out(
  grid: Grid,
  array: [F64],
  before: Layering,
  after: Layering,
) -> ProofOnly<Bool> {
  require 0 <= grid.first_value <= array.size
  claim if succeeds { result }

  copied = Grid { ..Grid(before, after, grid.layout), tolerance: grid.tolerance }
  var end = copy array, copied_end = copy array[grid.first_value..]
  refusals = air.remap_grid(grid, edit end)
  copied_refusals = air.remap_grid(copied, edit copied_end)
  spec layout = grid.layout
  spec are_copies = is_copy(before, grid.before, array, layout.columns)
    and is_copy(after, grid.after, array, layout.columns)
  spec values = array[grid.first_value..]
  prove if are_copies {
    every column in 0..layout.columns {
      identical(before.of(column), grid.before.within(array).of(column))
        and identical(after.of(column), grid.after.within(array).of(column))
    }
  }

  prove if are_copies {
    every column in 0..layout.columns {
      fault(before, after, values, layout, grid.tolerance, column) == fault(
        grid.before.within(array),
        grid.after.within(array),
        values,
        layout,
        grid.tolerance,
        column,
      )
    }
  }

  proof_only(
    if are_copies {
      (every refusal in refusals { copied_refusals.has(refusal) })
        and (every refusal in copied_refusals { refusals.has(refusal) })
        and every column in 0..layout.columns {
          layout.is_untouched(column, after.layers, copied_end, end[grid.first_value..])
        }
    } else {
      true
    }
  )
}

// It finds the thicknesses by itself, and not as the code does.
spec fn is_copy(copied: Layering, placed: PlacedLayering, array: [F64], columns: Int) -> Bool {
  copied.layers == placed.layers and every column in 0..columns {
    identical(
      copied.of(column),
      range_list(0, placed.layers).map(layer => {
        offset = column * placed.column_stride + layer * placed.layer_stride
        match placed.thickness {
          :apart(own) => own.get(offset) else F64.nan()
          :among_values(start) => array.get(start + offset) else F64.nan()
        }
      }),
    )
  }
}

// A column that's moved with no tolerance is moved with any, and gets the same bits.
pub fn tolerance_changes_no_answer(grid: Grid, array: [F64], column: Size) -> ProofOnly<Bool> {
  require 0 <= grid.first_value <= array.size, column < grid.layout.columns
  claim if succeeds { result }

  var end = copy array, strict_end = copy array
  refusals = air.remap_grid(grid, edit end)
  strict_refusals = air.remap_grid(Grid { ..grid, tolerance: 0.0 }, edit strict_end)
  proof_only(
    if every refusal in strict_refusals { refusal.column != column } {
      (every refusal in refusals { refusal.column != column })
        and grid.layout.is_untouched(
          column,
          grid.after.layers,
          strict_end[grid.first_value..],
          end[grid.first_value..],
        )
    } else {
      true
    }
  )
}

// Families list no column that wouldn't be listed without them, and the other way around. A
// quantity that's in no family, or alone in one, gets the same bits too.
pub fn families_change_nothing_else(
  grid: Grid,
  families: [Family],
  array: [F64],
  column: Size,
  quantity: Size,
) -> ProofOnly<Bool> {
  require 0 <= grid.first_value <= array.size,
    column < grid.layout.columns,
    quantity < grid.layout.quantities
  claim if succeeds { result }

  var end = copy array, plain_end = copy array
  refusals = air.remap_families(grid, families, edit end)
  plain_refusals = air.remap_grid(grid, edit plain_end)
  spec is_alone = every each in families {
    each.members.size == 1 or every member in each.members { member.quantity != quantity }
  }

  spec (before, after) = (grid.before.within(array), grid.after.within(array))
  spec (values, layout) = (array[grid.first_value..], grid.layout)
  prove if is_alone { not family.is_tied(families, quantity) }
  prove if is_alone
      and not is_still(before.of(column), after.of(column))
      and not rest.stays([], before.of(column), after.of(column), values, layout, column, quantity)
      and (every refusal in refusals { refusal.column != column }) {
    every layer in 0..after.layers {
      identical(
        layout.value(end[grid.first_value..], column, quantity, layer),
        new_value(
          before.of(column),
          after.of(column),
          layout.series(values, column, quantity, before.layers),
          layer,
        ),
      )
    }
  }

  prove if is_alone {
    every layer in 0..after.layers {
      identical(
        layout.value(end[grid.first_value..], column, quantity, layer),
        layout.value(plain_end[grid.first_value..], column, quantity, layer),
      )
    }
  }

  proof_only(
    (every refusal in refusals { plain_refusals.has(refusal) })
      and (every refusal in plain_refusals { refusals.has(refusal) })
      and (not is_alone
        or identical(
          grid.layout.series(end[grid.first_value..], column, quantity, grid.after.layers),
          grid.layout.series(plain_end[grid.first_value..], column, quantity, grid.after.layers),
        ))
  )
}

// A call's arguments, and one family in one of its columns.
pub data FamilySample { grid: Grid, families: [Family], array: List<F64>, column: Int, family: Int }

// Two calls that have the same thicknesses in a column, and the same values, weights and order for
// a family, give its members the same bits, unless one refuses that column. All else may differ.
pub fn families_depend_on_nothing_else(
  one: FamilySample,
  other: FamilySample,
  member: Size,
  layer: Size,
) -> ProofOnly<Bool> {
  require one.is_sound(member, layer), other.is_sound(member, layer)
  claim if succeeds { result }

  (first, second) = (one.moved(member, layer), other.moved(member, layer))
  proof_only(
    first is none
      or second is none
      or not identical(one.inputs(), other.inputs())
      or identical(first, second)
  )
}

// Nor does a member's answer in a layer with air depend on what any member held in the old layers
// with no air.
pub fn families_ignore_empty_layers(
  one: FamilySample,
  other: FamilySample,
  member: Size,
  layer: Size,
) -> ProofOnly<Bool> {
  require one.is_sound(member, layer), other.is_sound(member, layer)
  claim if succeeds { result }

  (first, second) = (one.moved(member, layer), other.moved(member, layer))
  spec (before, after, members) = one.inputs()
  spec (other_before, other_after, other_members) = other.inputs()
  prove if members_agree_in_air(before, members, other_members) and after[layer] > 0.0 {
    identical(
      answer((before, after, members), member, layer),
      answer((before, after, other_members), member, layer),
    )
  } by {
    empty.quantity_is_the_same(before, after, members[member].values, other_members[member].values)
    empty.member_is_the_same(before, after, members, other_members, member, layer)
    empty.sum_holds_alike(before, after, members, other_members)
  }

  proof_only(
    if identical((before, after), (other_before, other_after))
        and members_agree_in_air(before, members, other_members)
        and after[layer] > 0.0 {
      first is none or second is none or identical(first, second)
    } else {
      true
    }
  )
}

// Returns a member's new value in one layer, or none if its column is refused.
fn FamilySample.moved(self, member: Size, layer: Size) -> F64? {
  require @is_sound(member, layer)
  claim if succeeds {
    result is none or identical(result, answer(@inputs(), member, layer))
  }

  var end = copy @array
  refusals = air.remap_families(@grid, @families, edit end)
  if refusals.any(refusal => refusal.column == @column) { return none }
  quantity = @families[@family].members[member].quantity
  spec (before, after, members) = @inputs()
  spec x = @grid.layout.value(end[@grid.first_value..], @column, quantity, layer)
  prove family.is_tied(@families, quantity) == (members.size > 1)
  spec (values, layout) = (@array[@grid.first_value..], @grid.layout)
  spec own = members[member]
  prove identical(own.values[..], layout.series(values, @column, quantity, @grid.before.layers))
  spec does_stay = is_still(before, after)
    or rest.stays(@families, before, after, values, layout, @column, quantity)
  prove every f, each in @families { family.includes(each.members, quantity) == (f == @family) }
  prove rest.must_move_all_members(
    @families[@family].members,
    before,
    after,
    values,
    layout,
    @column,
  ) == (members.size > 1 and not sum_holds(before, after, members))
  prove does_stay == member_stays(@inputs(), member)
  prove if not does_stay {
    family.is_answer(
      x,
      @families,
      @grid.before.within(@array),
      @grid.after.within(@array),
      values,
      layout,
      @column,
      quantity,
      layer,
    )
  }

  prove if does_stay { layer < own.values.size and identical(x, own.values[layer]) }

  prove if not does_stay and members.size > 1 {
    identical(x, method.member_value(before, after, members, own, layer))
  }

  end[@grid.first_value..][@grid.layout.index(@column, quantity, layer)]
}

spec fn answer(inputs: ([F64], [F64], [method.Member<F64>]), member: Int, layer: Int) -> F64 {
  (before, after, members) = inputs
  own = members.get(member) else return F64.nan()
  if member_stays(inputs, member) { return own.values.get(layer) else F64.nan() }
  if members.size == 1 { return new_value(before, after, own.values, layer) }
  method.member_value(before, after, members, own, layer)
}

spec fn member_stays(inputs: ([F64], [F64], [method.Member<F64>]), member: Int) -> Bool {
  (before, after, members) = inputs
  own = members.get(member) else return false
  is_still(before, after)
    or (is_at_rest(before, after)
      and can_stay(before, after, own.values)
      and (members.size == 1 or sum_holds(before, after, members)))
}

fn FamilySample.is_sound(self, member: Size, layer: Size) -> Bool {
  0 <= @grid.first_value <= @array.size
    and 0 <= @column < @grid.layout.columns
    and 0 <= @family < @families.size
    and member < @families[@family].members.size
    and layer < @grid.after.layers
}

spec fn FamilySample.inputs(self) -> ([F64], [F64], [method.Member<F64>]) {
  require 0 <= @family < @families.size, 0 <= @grid.first_value <= @array.size

  (
    @grid.before.within(@array).of(@column),
    @grid.after.within(@array).of(@column),
    @families[@family].members.map(
      member => member.in_column(
        @array[@grid.first_value..],
        @grid.layout,
        @column,
        @grid.before.layers,
      )
    ),
  )
}

// In doubles, each of a parabola's rises goes the way of the jump to that neighbor's mean, and no
// further. And neither is over twice the other, which would turn the parabola back in its layer.
pub proof fn rises_are_limited(thickness: [F64], means: [F64], layer: Int) {
  spec curve = parabola(thickness, means, layer)
  spec (upper, lower) = (curve.upper_rise, curve.lower_rise)

  require thickness.size == means.size, 0 <= layer < means.size
  require every mean in means { mean.abs() <= 1e300 }

  claim is_toward(upper, means[layer] - means[max(layer - 1, 0)])
  claim is_toward(lower, means[min(layer + 1, means.size - 1)] - means[layer])
  claim is_toward(upper, 2.0 * lower), is_toward(lower, 2.0 * upper)

  if layer > 0 { rounded.edge_is_between(thickness, means, layer - 1) }
  if layer < means.size - 1 {
    rounded.edge_is_between(thickness, means, layer)
    rounded.limits_agree(
      rise_from_edge(thickness, means, layer),
      rise_to_edge(thickness, means, layer),
    )
  }
}

// That holds for a family's members too.
pub proof fn eased_rises_are_limited(
  thickness: [F64],
  members: [method.Member<F64>],
  member: method.Member<F64>,
  layer: Int,
) {
  spec (curve, means) = (method.eased_parabola(thickness, members, member, layer), member.values)
  spec (upper, lower) = (curve.upper_rise, curve.lower_rise)

  require thickness.size == means.size, 0 <= layer < means.size
  require every mean in means { mean.abs() <= 1e300 }

  claim is_toward(upper, means[layer] - means[max(layer - 1, 0)])
  claim is_toward(lower, means[min(layer + 1, means.size - 1)] - means[layer])
  claim is_toward(upper, 2.0 * lower), is_toward(lower, 2.0 * upper)

  term = member.term(method.scale_of(members), thickness, layer)
  rises_are_limited(thickness, means, layer)
  rounded.easing_only_shrinks(method.terms(thickness, members, layer), term, thickness.size)
}

// In exact arithmetic, the pieces use up each old layer: each unit of its air is in just one.
pub proof fn pieces_use_up_old_layers(
  before: [Fraction],
  after: [Fraction],
  source: Int,
  depth: Int,
) {
  require can_be_cut(before, after),
    0 <= source < before.size,
    0 <= depth < before[source].numerator
  claim cut(before, after).count(piece => {
    piece.source == source and piece.top.numerator <= depth < piece.bottom.numerator
  }) == 1

  tally = one_unit(before, source, depth)
  cut_is_exact(before, after, tally, 0)
  one_unit_counts_once(before, source, depth)
  prove every piece in cut(before, after) {
    tally.at(piece.source, piece.bottom.numerator) - tally.at(piece.source, piece.top.numerator)
      == if piece.source == source and piece.top.numerator <= depth < piece.bottom.numerator {
        1
      } else {
        0
      }
  }
}

// And they fill each new layer: its shares add up to 1, and each has the air that its piece took.
pub proof fn pieces_fill_new_layers(before: [Fraction], after: [Fraction], target: Int) {
  spec pieces = cut(before, after)

  require can_be_cut(before, after), 0 <= target < after.size

  claim every piece in pieces { is_true_piece(piece, before, after) }
  claim shares_of(pieces, target) == max(after[target].numerator, 1)

  cut_is_exact(before, after, Tally { totals: [] }, target)
}

// In exact arithmetic, a parabola keeps its layer's mean, wherever the layer is cut in two.
pub proof fn parabola_keeps_its_mean(curve: Parabola<Fraction>, above: Int, below: Int) {
  spec whole = above + below
  spec (top, middle, bottom) = (ratio(0, whole), ratio(above, whole), ratio(whole, whole))
  spec upper_part = ratio(above, whole).times(curve.average(top, middle))
  spec lower_part = ratio(below, whole).times(curve.average(middle, bottom))

  require whole > 0

  claim upper_part.plus(lower_part).is_equal_to(curve.mean)

  totals.parts_make_the_mean(curve, above, whole)
}

// In exact arithmetic, the profile doesn't overshoot. A parabola's value at any depth, and its
// average between any two, is in the range of its own layer's mean and its neighbors'.
pub proof fn profile_does_not_overshoot(
  thickness: [Fraction],
  means: [Fraction],
  layer: Int,
  top: Int,
  bottom: Int,
  whole: Int,
) {
  spec average = parabola(thickness, means, layer).average(ratio(top, whole), ratio(bottom, whole))
  spec near = [means[max(layer - 1, 0)], means[layer], means[min(layer + 1, means.size - 1)]]

  require thickness.size == means.size,
    0 <= layer < means.size,
    0 <= top <= bottom <= whole,
    whole > 0

  claim any mean in near { mean.is_at_most(average) }
  claim any mean in near { average.is_at_most(mean) }

  bounds.parabolas_are_tame(thickness, means)
  prove identical(parabolas(thickness, means)[layer], parabola(thickness, means, layer))
  bounds.average_is_bounded(parabola(thickness, means, layer), near[0], near[2], top, bottom, whole)
}

// So the last step, which limits each average to its column's range, only ever undoes rounding.
pub proof fn limiting_changes_nothing(
  thickness: [Fraction],
  after: [Fraction],
  means: [Fraction],
  layer: Int,
) {
  spec average = gathered(cut(thickness, after), parabolas(thickness, means), layer)

  require can_be_cut(thickness, after), thickness.size == means.size, 0 <= layer < after.size

  claim averaged(thickness, after, means, layer).is_equal_to(average)

  bounds.parabolas_are_tame(thickness, means)
  averages.is_already_within(thickness, after, means, parabolas(thickness, means), layer)
}

// In exact arithmetic, a column's total stays exactly the same, whatever its values are, and though
// old or new layers may have no air.
pub proof fn totals_are_conserved(before: [Fraction], after: [Fraction], values: [Fraction]) {
  spec ends = remapped(before, after, values)

  require are_layerings(before, after), values.size == before.size

  claim total(after, ends, after.size).is_equal_to(total(before, values, before.size))

  sources = with_air(before, before.size)
  (thickness, means) = (picked(before, sources), picked(values, sources))
  totals.air_is_kept(before, before.size)
  bounds.parabolas_are_tame(thickness, means)
  prove every layer, end in ends { identical(end, averaged(thickness, after, means, layer)) }
  totals.totals_agree(before, after, values, parabolas(thickness, means), ends)
}

// So does a member's, whatever its family and their weights are.
pub proof fn members_are_conserved(
  before: [Fraction],
  after: [Fraction],
  members: [method.Member<Fraction>],
  member: method.Member<Fraction>,
) {
  spec ends = member.remapped(before, after, members)

  require are_layerings(before, after), member.values.size == before.size

  claim total(after, ends, after.size).is_equal_to(total(before, member.values, before.size))

  sources = with_air(before, before.size)
  (thickness, others) = (picked(before, sources), members.map(each => each.in_layers(sources)))
  totals.air_is_kept(before, before.size)
  member_lemmas.eased_is_tame(thickness, others, member.in_layers(sources))
  profile = eased_profile(thickness, others, member.in_layers(sources))
  totals.totals_agree(before, after, member.values, profile, ends)
}

// In exact arithmetic, a member's profile doesn't overshoot either.
pub proof fn members_do_not_overshoot(
  thickness: [Fraction],
  members: [method.Member<Fraction>],
  member: method.Member<Fraction>,
  layer: Int,
  top: Int,
  bottom: Int,
  whole: Int,
) {
  spec (curve, means) = (eased_profile(thickness, members, member)[layer], member.values)
  spec average = curve.average(ratio(top, whole), ratio(bottom, whole))
  spec near = [means[max(layer - 1, 0)], means[layer], means[min(layer + 1, means.size - 1)]]

  require thickness.size == means.size,
    0 <= layer < means.size,
    0 <= top <= bottom <= whole,
    whole > 0

  claim any mean in near { mean.is_at_most(average) }
  claim any mean in near { average.is_at_most(mean) }

  member_lemmas.eased_is_tame(thickness, members, member)
  bounds.average_is_bounded(curve, near[0], near[2], top, bottom, whole)
}

// Nor does a family's sum. Its value at any depth in an old layer, and its average between any two,
// is in the range of that layer's sum and its neighbors'.
pub proof fn sum_does_not_overshoot(
  thickness: [Fraction],
  members: [method.Member<Fraction>],
  layer: Int,
  top: Int,
  bottom: Int,
  whole: Int,
) {
  spec parts = eased_in(thickness, members, layer)
    .map(curve => curve.average(ratio(top, whole), ratio(bottom, whole)))
  spec average = total(weights_of(members), parts, members.size)
  spec near = [
    sum_in(members, max(layer - 1, 0)),
    sum_in(members, layer),
    sum_in(members, min(layer + 1, thickness.size - 1)),
  ]

  require is_family(members, thickness.size),
    0 <= layer < thickness.size,
    0 <= top <= bottom <= whole,
    whole > 0

  claim any sum in near { sum.is_at_most(average) }
  claim any sum in near { average.is_at_most(sum) }

  family_lemmas.sum_is_bounded(thickness, members, layer, top, bottom, whole)
}

// The members' parabolas add up to one that runs one way between its neighbors. If their own ones
// did already, none of them gives way.
pub proof fn members_give_way_as_needed(
  thickness: [Fraction],
  members: [method.Member<Fraction>],
  layer: Int,
) {
  spec (own, eased) = (own_in(thickness, members, layer), eased_in(thickness, members, layer))
  spec above = sum_in(members, max(layer - 1, 0))
  spec below = sum_in(members, min(layer + 1, thickness.size - 1))

  require is_family(members, thickness.size), 0 <= layer < thickness.size

  claim runs_between(added(weights_of(members), eased, members.size), above, below)
  claim if runs_between(added(weights_of(members), own, members.size), above, below) {
    every i in 0..members.size {
      identical(eased[i].mean, own[i].mean)
        and eased[i].upper_rise.is_equal_to(own[i].upper_rise)
        and eased[i].lower_rise.is_equal_to(own[i].lower_rise)
    }
  }

  family_lemmas.sum_is_tame(thickness, members, layer)
  if runs_between(added(weights_of(members), own, members.size), above, below) {
    prove every i in 0..members.size {
      identical(eased[i].mean, own[i].mean)
        and eased[i].upper_rise.is_equal_to(own[i].upper_rise)
        and eased[i].lower_rise.is_equal_to(own[i].lower_rise)
    } by {
      family_lemmas.is_left_alone(thickness, members, layer, i)
    }
  }
}

// In exact arithmetic, a family's sum in any new layer, with air or without, is in the range that
// it had in the old layers with air.
pub proof fn sum_stays_in_range(
  before: [Fraction],
  after: [Fraction],
  members: [method.Member<Fraction>],
  layer: Int,
) {
  spec ends = members.map(member => method.member_value(before, after, members, member, layer))
  spec sum = total(weights_of(members), ends, members.size)

  require are_layerings(before, after), is_family(members, before.size), 0 <= layer < after.size

  claim any source in with_air(before, before.size) { sum_in(members, source).is_at_most(sum) }
  claim any source in with_air(before, before.size) { sum.is_at_most(sum_in(members, source)) }

  sources = with_air(before, before.size)
  (thickness, kept) = (picked(before, sources), members.map(each => each.in_layers(sources)))
  totals.air_is_kept(before, before.size)
  prove identical(weights_of(kept), weights_of(members))
  prove every i, source in sources { identical(values_in(kept, i), values_in(members, source)) }
  prove every i, source in sources { identical(sum_in(kept, i), sum_in(members, source)) }
  range.sum_is_in_range(thickness, after, kept, ends, layer)
}
