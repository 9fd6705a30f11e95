// Tries calls with many columns and quantities, with their axes in any order.
import random { Rng }
import ../air
import ../family { Family, Member }
import ../grid { Grid }
import ../helpers { bits, packed, remapped, remapped_family }
import ../layout { Layering, Layout }
import ./draw { Spacing, scaled, thicknesses }

// Returns strides for axes of these counts, in any order and with gaps, and the size of the array.
fn drawn_strides(edit rng: Rng, counts: [Int; 3]) -> ([Int; 3], Int) {
  var axes = [0, 1, 2], strides = [0, 0, 0], size = 1 + rng.below(2)
  rng.shuffle(edit axes)
  for axis in axes {
    (strides[axis], size) = (size, size * counts[axis] + rng.below(3))
  }

  (strides, size)
}

// A call's layout, the size of its array and each column's thicknesses. The totals disagree in the
// columns that are `spoiled`.
data Drawn {
  layout: Layout,
  size: Int,
  befores: List<List<F64>>,
  afters: List<List<F64>>,
  spoiled: List<Int>,
}

fn drawn_call(edit rng: Rng, most_columns: Size) -> Drawn {
  (columns, quantities) = (1 + rng.below(most_columns), 1 + rng.below(19))
  (old_layers, new_layers) = (1 + rng.below(6), 1 + rng.below(6))
  (strides, size) = drawn_strides(edit rng, [columns, quantities, max(old_layers, new_layers)])
  [column_stride, quantity_stride, layer_stride] = strides
  layout = Layout { columns, quantities, column_stride, quantity_stride, layer_stride }

  var drawn = Drawn { layout, size, befores: [], afters: [], spoiled: [] }
  for column in 0..columns {
    before = thicknesses(edit rng, Spacing.all[rng.below(4)], old_layers)
    is_sound = rng.chance(0.8)
    total = before.sum() * if is_sound { 1.0 } else { 1.0 + 1e-12 }
    drawn.befores.push(before)
    drawn.afters.push(scaled(thicknesses(edit rng, Spacing.all[rng.below(4)], new_layers), total))
    if not is_sound { drawn.spoiled.push(column) }
  }

  drawn
}

// It finds a value by itself, and not as the library does.
fn Drawn.place(self, column: Int, quantity: Int, layer: Int) -> Int {
  column * @layout.column_stride + quantity * @layout.quantity_stride + layer * @layout.layer_stride
}

// Returns a quantity's values in a column's old layers.
fn Drawn.series(self, values: [F64], column: Int, quantity: Int) -> List<F64> {
  List.filled_by(@befores[column].size, layer => values[@place(column, quantity, layer)])
}

fn Drawn.store(self, series: [F64], edit values: [F64], column: Int, quantity: Int) {
  for layer, value in series { values[@place(column, quantity, layer)] = value }
}

test "in any layout, each quantity gets its own answer and nothing else changes" (seed: u32) {
  var rng = random.new(seed)
  drawn = drawn_call(edit rng, 36)
  (layout, columns) = (drawn.layout, drawn.layout.columns)
  var values = List.filled_by(drawn.size, _ => rng.normal()), wanted = copy values
  for column in 0..columns {
    if drawn.spoiled.has(column) { continue }
    for quantity in 0..layout.quantities {
      start = drawn.series(values, column, quantity)
      end = remapped(drawn.befores[column], drawn.afters[column], start)
      drawn.store(end, edit wanted, column, quantity)
    }
  }

  // The old thicknesses are laid out by layer, and the new ones by column.
  layers = drawn.befores[0].size
  befores = List.filled_by(layers * columns, at => drawn.befores[at % columns][at / columns])
  before = Layering { thickness: befores, layers, column_stride: 1, layer_stride: columns }
  afters = drawn.afters.join([])
  refusals = air.remap(before, packed(afters, columns), edit values, layout)
  expect refusals.map(refusal => Int(refusal.column)) == drawn.spoiled
  expect bits(values) == bits(wanted)
}

test "in any layout, each family gets its own answer, and the same columns are listed" (seed: u32) {
  var rng = random.new(seed)
  drawn = drawn_call(edit rng, 20)
  (layout, columns) = (drawn.layout, drawn.layout.columns)
  var groups = List.filled(1 + rng.below(5), List<Member>())
  for quantity in 0..layout.quantities {
    if rng.chance(0.8) {
      groups[rng.below(groups.size)].push(Member { quantity, weight: rng.float() - 1.5 })
    }
  }

  for edit members in groups { rng.shuffle(edit members) }

  (befores, afters) = (drawn.befores.join([]), drawn.afters.join([]))
  grid = Grid(packed(befores, columns), packed(afters, columns), layout)
  start = List.filled_by(drawn.size, _ => if rng.chance(0.002) { F64.nan() } else { rng.normal() })
  var wanted = copy start, values = copy start
  refusals = air.remap_grid(grid, edit wanted)
  for column in 0..columns {
    if refusals.any(refusal => refusal.column == column) { continue }
    for members in groups {
      end = remapped_family(
        drawn.befores[column],
        drawn.afters[column],
        members.map(member => drawn.series(start, column, member.quantity)),
        members.map(member => member.weight),
      )
      for i, member in members { drawn.store(end[i], edit wanted, column, member.quantity) }
    }
  }

  var families = List<Family>()
  for members in groups { families.push(Family { members }) }
  expect air.remap_families(grid, families, edit values) == refusals
  expect bits(values) == bits(wanted)
}
