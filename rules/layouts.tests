// Tries calls with many columns and quantities, with their axes in any order.
import random { Rng }
import ../air
import ../family { Family, Member }
import ../grid { Grid }
import ../helpers { bits, packed, remapped, remapped_family }
import ../layout { Layering, Layout }
import ./draw { Spacing, scaled, thicknesses }

// Returns strides for axes of these counts, in any order and with gaps, and the size of the array.
fn drawn_strides(edit rng: Rng, counts: [Int; 3]) -> ([Int; 3], Int) {
  var axes = [0, 1, 2], strides = [0, 0, 0], size = 1 + rng.below(2)
  rng.shuffle(edit axes)
  for axis in axes {
    (strides[axis], size) = (size, size * counts[axis] + rng.below(3))
  }

  (strides, size)
}

test "in any layout, each quantity gets its own answer and nothing else changes" (seed: u32) {
  var rng = random.new(seed)
  (columns, quantities) = (1 + rng.below(36), 1 + rng.below(19))
  (old_layers, new_layers) = (1 + rng.below(6), 1 + rng.below(6))
  (strides, size) = drawn_strides(edit rng, [columns, quantities, max(old_layers, new_layers)])

  var values = List.filled_by(size, _ => rng.normal())
  var wanted = copy values, refused = List<Int>()
  var befores = List.filled(old_layers * columns, 0.0), afters = List<F64>()
  for column in 0..columns {
    before = thicknesses(edit rng, Spacing.all[rng.below(4)], old_layers)
    is_sound = rng.chance(0.8)
    total = before.sum() * if is_sound { 1.0 } else { 1.0 + 1e-12 }
    after = scaled(thicknesses(edit rng, Spacing.all[rng.below(4)], new_layers), total)
    for layer, part in before { befores[layer * columns + column] = part }
    afters.extend(after)
    if not is_sound {
      refused.push(column)
      continue
    }

    for kind in 0..quantities {
      first = column * strides[0] + kind * strides[1]
      start = List.filled_by(old_layers, layer => values[first + layer * strides[2]])
      for layer, value in remapped(before, after, start) {
        wanted[first + layer * strides[2]] = value
      }
    }
  }

  [column_stride, quantity_stride, layer_stride] = strides
  refusals = air.remap(
    Layering { thickness: befores, layers: old_layers, column_stride: 1, layer_stride: columns },
    packed(afters, columns),
    edit values,
    Layout { columns, quantities, column_stride, quantity_stride, layer_stride },
  )
  expect refusals.map(refusal => Int(refusal.column)) == refused
  expect bits(values) == bits(wanted)
}

test "in any layout, each family gets its own answer, and the same columns are listed" (seed: u32) {
  var rng = random.new(seed)
  (columns, quantities) = (1 + rng.below(20), 1 + rng.below(19))
  (old_layers, new_layers) = (1 + rng.below(6), 1 + rng.below(6))
  (strides, size) = drawn_strides(edit rng, [columns, quantities, max(old_layers, new_layers)])
  [column_stride, quantity_stride, layer_stride] = strides
  layout = Layout { columns, quantities, column_stride, quantity_stride, layer_stride }

  var groups = List.filled(1 + rng.below(5), List<Member>())
  for quantity in 0..quantities {
    if rng.chance(0.8) {
      groups[rng.below(groups.size)].push(Member { quantity, weight: rng.float() - 1.5 })
    }
  }

  for edit members in groups { rng.shuffle(edit members) }

  var befores = List<F64>(), afters = List<F64>()
  for _ in 0..columns {
    before = thicknesses(edit rng, Spacing.all[rng.below(4)], old_layers)
    total = before.sum() * if rng.chance(0.8) { 1.0 } else { 1.0 + 1e-12 }
    befores.extend(before)
    afters.extend(scaled(thicknesses(edit rng, Spacing.all[rng.below(4)], new_layers), total))
  }

  grid = Grid(packed(befores, columns), packed(afters, columns), layout)
  start = List.filled_by(size, _ => if rng.chance(0.002) { F64.nan() } else { rng.normal() })
  var wanted = copy start, values = copy start
  refusals = air.remap_grid(grid, edit wanted)
  for column in 0..columns {
    if refusals.any(refusal => refusal.column == column) { continue }
    for members in groups {
      end = remapped_family(
        befores[column * old_layers..][..old_layers],
        afters[column * new_layers..][..new_layers],
        members.map(member => {
          List.filled_by(old_layers, layer => start[layout.index(column, member.quantity, layer)])
        }),
        members.map(member => member.weight),
      )
      for i, member in members {
        for layer, value in end[i] { wanted[layout.index(column, member.quantity, layer)] = value }
      }
    }
  }

  var families = List<Family>()
  for members in groups { families.push(Family { members }) }
  expect air.remap_families(grid, families, edit values) == refusals
  expect bits(values) == bits(wanted)
}
