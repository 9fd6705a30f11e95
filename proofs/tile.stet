// The terms and lemmas that tie a tile to the columns that it copies.
part of tile

import ../overlap

spec fn is_row_of(
  row: Row,
  values: [F64],
  layout: Layout,
  column: Int,
  quantity: Int,
  layer: Int,
) -> Bool {
  every k in 0..lanes {
    identical(row[k], layout.value(values, column, min(quantity + k, layout.quantities - 1), layer))
  }
}

// `gather` has copied each row that comes before this batch, layer and slot.
spec fn is_gathered(
  slots: [List<Batch>],
  values: [F64],
  layout: Layout,
  first: Int,
  count: Int,
  layers: Int,
  batch: Int,
  layer: Int,
  slot: Int,
) -> Bool {
  every s, column in slots {
    every b, rows in column {
      every l, row in rows {
        if s < count
            and l < layers
            and (b < batch or (b == batch and (l < layer or (l == layer and s < slot)))) {
          is_row_of(row, values, layout, first + s, b * lanes, l)
        }
      }
    }
  }
}

// `scatter` has copied each row that comes before this batch, layer and item of `moved`.
spec fn Tile.is_scattered(
  self,
  values: [F64],
  layout: Layout,
  first: Int,
  moved: [Size],
  layers: Int,
  batch: Int,
  layer: Int,
  done: Int,
) -> Bool {
  every i, slot in moved {
    every q in 0..layout.quantities {
      every l in 0..layers {
        if q / lanes < batch or (q / lanes == batch and (l < layer or (l == layer and i < done))) {
          identical(layout.value(values, first + slot, q, l), @value(slot, q, l))
        }
      }
    }
  }
}

// `copied` has a slot's first `count` batches, one after another.
pub spec fn Tile.is_copied(self, slot: Int, layers: Int, copied: [Row], count: Int) -> Bool {
  0 <= slot < @slots.size
    and 0 <= layers <= @layers
    and count <= @batches
    and copied.size == count * layers
    and every batch in 0..count {
      identical(copied[batch * layers..][..layers], @slots[slot][batch][..layers])
    }
}

// Testing a column's copy tests each of its quantities.
pub proof fn copy_is_as_sound(
  tile: Tile,
  slot: Size,
  values: [F64],
  layout: Layout,
  column: Int,
  layers: Int,
  sources: [Size],
) {
  require layout.has_sizes(),
    tile.suits(layout, layers),
    tile.holds(slot, values, layout, column, layers)
  require every layer in sources { layer < layers }
  claim tile.is_sound(slot, sources) == every quantity in 0..layout.quantities {
    every layer in sources { layout.value(values, column, quantity, layer).abs() <= 1e300 }
  }

  prove every quantity in 0..layout.quantities {
    every layer in sources {
      identical(
        tile.slots[slot][quantity / lanes][layer][quantity % lanes],
        layout.value(values, column, quantity, layer),
      )
    }
  }
}

// A slot's values are in the range that each quantity has in a column of `values`.
pub spec fn Tile.is_in_range(
  self,
  slot: Int,
  layers: Int,
  values: [F64],
  layout: Layout,
  column: Int,
  thickness: [F64],
) -> Bool {
  every quantity in 0..layout.quantities {
    every layer in 0..layers {
      layout.is_in_range(@value(slot, quantity, layer), values, column, quantity, thickness)
    }
  }
}

// A slot's new values are in the range that each lane had in that slot of `start`.
pub spec fn Tile.keeps_range(self, start: Tile, slot: Int, geometry: Geometry) -> Bool {
  @is_shaped_like(start)
    and 0 <= slot < @slots.size
    and geometry.after.size <= @layers
    and every index, rows in @slots[slot] {
      every layer in 0..geometry.after.size {
        every k in 0..lanes {
          batches.is_in_range(rows[layer][k], start.slots[slot][index], geometry.sources, k)
        }
      }
    }
}

// What's in the range of a column's copy is in the range of the column.
pub proof fn copy_has_same_range(
  start: Tile,
  end: Tile,
  slot: Size,
  geometry: Geometry,
  values: [F64],
  layout: Layout,
  column: Int,
  thickness: [F64],
) {
  require layout.has_sizes(), start.suits(layout, geometry.after.size), end.is_shaped_like(start)
  require start.holds(slot, values, layout, column, thickness.size),
    are_sources(geometry.sources, thickness)
  require end.keeps_range(start, slot, geometry)
  claim end.is_in_range(slot, geometry.after.size, values, layout, column, thickness)
}

// A slot has the method's answers for a column of `values`.
pub spec fn Tile.has_answers(
  self,
  slot: Int,
  families: [Family],
  before: Layering,
  after: Layering,
  values: [F64],
  layout: Layout,
  column: Int,
) -> Bool {
  every quantity in 0..layout.quantities {
    every layer in 0..after.layers {
      x = @value(slot, quantity, layer)
      family.is_answer(x, families, before, after, values, layout, column, quantity, layer)
    }
  }
}

// The answers for a column's copy are those for the column.
pub proof fn copy_has_same_answers(
  start: Tile,
  end: Tile,
  slot: Size,
  geometry: Geometry,
  before: Layering,
  after: Layering,
  values: [F64],
  layout: Layout,
  column: Int,
) {
  require layout.has_sizes(), start.suits(layout, after.layers), end.is_shaped_like(start)
  require start.holds(slot, values, layout, column, before.layers)
  require geometry.is_read(before.layers, after.layers),
    geometry.describes(before.of(column), after.of(column))
  require every index, rows in end.slots[slot] {
    batches.is_remapped(geometry, start.slots[slot][index], rows)
  }

  claim end.has_answers(slot, [], before, after, values, layout, column)

  prove every quantity in 0..layout.quantities {
    identical(
      picked(lane(start.slots[slot][quantity / lanes], quantity % lanes), geometry.sources),
      picked(layout.series(values, column, quantity, before.layers), geometry.sources),
    )
  }
}

// There's room for this many parabolas in each batch.
spec fn Tile.fits_in(self, profiles: [List<Parabola>], layers: Int) -> Bool {
  profiles.size == @batches and every parabolas in profiles { layers <= parabolas.size }
}

pub spec fn Scratch.suits(self, tile: Tile, layers: Int, families: [Family]) -> Bool {
  layers <= min(@means.size, @parabolas.size)
    and (families.is_empty() or tile.fits_in(@profiles, layers))
}

pub spec fn Scratch.is_shaped_like(self, other: Scratch) -> Bool {
  @means.size == other.means.size
    and @parabolas.size == other.parabolas.size
    and easing.have_same_shape(@profiles, other.profiles)
}

pub spec fn Tile.has_members(self, families: [Family]) -> Bool {
  every each in families {
    every member in each.members { 0 <= member.quantity < @batches * lanes }
  }
}

// A quantity's values in the old layers that have air.
spec fn Tile.means(self, slot: Int, geometry: Geometry, quantity: Int) -> [F64] {
  geometry.sources.map(layer => @value(slot, quantity, layer))
}

spec fn Tile.member(
  self,
  slot: Int,
  geometry: Geometry,
  member: Member,
) -> method_family.Member<F64> {
  method_family.Member { weight: member.weight, values: @means(slot, geometry, member.quantity) }
}

// The first `count` batches have the parabolas that their quantities get by themselves.
spec fn Tile.is_fitted(
  self,
  slot: Int,
  geometry: Geometry,
  profiles: [List<Parabola>],
  count: Int,
) -> Bool {
  geometry.is_weighed()
    and 0 <= slot < @slots.size
    and count <= @batches
    and @fits_in(profiles, geometry.sources.size)
    and every index in 0..count {
      every k in 0..lanes {
        every layer in 0..geometry.sources.size {
          identical(
            profiles[index][layer].lane(k),
            method_profile.parabola(
              geometry.source_thickness,
              picked(lane(@slots[slot][index], k), geometry.sources),
              layer,
            ),
          )
        }
      }
    }
}

// A quantity has the averages of this profile, in the range that it had in `start`.
spec fn Tile.has_averages(
  self,
  start: Tile,
  slot: Int,
  geometry: Geometry,
  quantity: Int,
  profile: [method_profile.Parabola<F64>],
) -> Bool {
  geometry.is_weighed() and every layer in 0..geometry.after.size {
    identical(
      @value(slot, quantity, layer),
      within(
        start.means(slot, geometry, quantity),
        gathered(overlap.described(geometry.pieces), profile, layer),
      ),
    )
  }
}

// A slot has the method's answers for that slot of `start`.
pub spec fn Tile.is_remapped(
  self,
  start: Tile,
  slot: Int,
  geometry: Geometry,
  families: [Family],
) -> Bool {
  opaque

  thickness = geometry.source_thickness
  geometry.is_weighed()
    and (every quantity in 0..start.batches * lanes {
      family.is_tied(families, quantity)
        or @has_averages(
          start,
          slot,
          geometry,
          quantity,
          method_profile.parabolas(thickness, start.means(slot, geometry, quantity)),
        )
    })
    and every each in families {
      members = each.members.map(member => start.member(slot, geometry, member))
      each.members.size <= 1 or every member in each.members {
        @has_averages(
          start,
          slot,
          geometry,
          member.quantity,
          method_family.eased_profile(thickness, members, start.member(slot, geometry, member)),
        )
      }
    }
}

spec fn profile_of(
  profiles: [List<Parabola>],
  quantity: Int,
  layers: Int,
) -> [method_profile.Parabola<F64>] {
  range_list(0, layers).map(layer => easing.curve_of(profiles, quantity, layer))
}

// Every quantity has the parabolas that it gets by itself.
spec fn Tile.has_own_profiles(
  self,
  slot: Int,
  geometry: Geometry,
  profiles: [List<Parabola>],
) -> Bool {
  geometry.is_weighed() and every quantity in 0..@batches * lanes {
    every layer in 0..geometry.sources.size {
      identical(
        easing.curve_of(profiles, quantity, layer),
        method_profile.parabola(geometry.source_thickness, @means(slot, geometry, quantity), layer),
      )
    }
  }
}

proof fn family_is_eased(
  tile: Tile,
  slot: Int,
  geometry: Geometry,
  members: [Member],
  fitted: [List<Parabola>],
  eased: [List<Parabola>],
) {
  spec (thickness, layers) = (geometry.source_thickness, geometry.sources.size)
  spec described = members.map(member => tile.member(slot, geometry, member))
  spec scale = family.scale_of(members)

  require tile.has_own_profiles(slot, geometry, fitted)
  require every member in members { 0 <= member.quantity < tile.batches * lanes }
  require easing.has_eased_members(members, scale, fitted, eased, layers, layers)

  claim every member in members {
    identical(
      profile_of(eased, member.quantity, layers),
      method_family.eased_profile(thickness, described, tile.member(slot, geometry, member)),
    )
  }

  prove identical(described.map(member => member.weight), members.map(member => member.weight))
  prove every layer in 0..layers {
    every member in members {
      identical(
        easing.term_of(member, scale, fitted, layers, layer),
        tile.member(slot, geometry, member).term(scale, thickness, layer),
      )
    }
  }

  prove every layer in 0..layers {
    identical(
      easing.terms_of(members, scale, fitted, layers, layer),
      method_family.terms(thickness, described, layer),
    )
  }
}

// Fitting, easing and averaging are the steps of the method.
proof fn halves_make_the_method(
  start: Tile,
  end: Tile,
  slot: Size,
  geometry: Geometry,
  families: [Family],
  fitted: [List<Parabola>],
  eased: [List<Parabola>],
) {
  spec layers = geometry.sources.size

  require start.is_fitted(slot, geometry, fitted, start.batches), start.has_members(families)
  require every layer in geometry.sources { layer < start.layers }
  require easing.are_eased(families, fitted, eased, layers), start.fits_in(eased, layers)
  require end.is_shaped_like(start),
    every index in 0..start.batches {
      batches.is_averaged(
        geometry,
        eased[index][..layers],
        start.slots[slot][index],
        end.slots[slot][index],
      )
    }

  claim end.is_remapped(start, slot, geometry, families)

  prove every quantity in 0..start.batches * lanes {
    identical(
      start.means(slot, geometry, quantity),
      picked(lane(start.slots[slot][quantity / lanes], quantity % lanes), geometry.sources),
    )
  }

  prove every quantity in 0..start.batches * lanes {
    identical(
      profile_of(eased, quantity, layers),
      batches.profile_in(eased[quantity / lanes][..layers], quantity % lanes),
    )
  }

  prove every quantity in 0..start.batches * lanes {
    family.is_tied(families, quantity)
      or identical(
        profile_of(eased, quantity, layers),
        method_profile.parabolas(geometry.source_thickness, start.means(slot, geometry, quantity)),
      )
  }

  prove every each in families {
    if each.members.size > 1 {
      every member in each.members {
        identical(
          profile_of(eased, member.quantity, layers),
          method_family.eased_profile(
            geometry.source_thickness,
            each.members.map(other => start.member(slot, geometry, other)),
            start.member(slot, geometry, member),
          ),
        )
      }
    }
  } by {
    family_is_eased(start, slot, geometry, each.members, fitted, eased)
  }
}

// The same goes for the answers in families.
pub proof fn copy_has_same_families(
  start: Tile,
  end: Tile,
  slot: Size,
  geometry: Geometry,
  families: [Family],
  before: Layering,
  after: Layering,
  values: [F64],
  layout: Layout,
  column: Int,
) {
  spec sources = geometry.sources

  require layout.has_sizes(), start.suits(layout, after.layers), end.is_shaped_like(start)
  require start.holds(slot, values, layout, column, before.layers)
  require geometry.is_read(before.layers, after.layers),
    geometry.describes(before.of(column), after.of(column))
  require family.has_no_fault(families, layout.quantities),
    end.is_remapped(start, slot, geometry, families)

  claim end.has_answers(slot, families, before, after, values, layout, column)

  prove every quantity in 0..layout.quantities {
    identical(
      start.means(slot, geometry, quantity),
      picked(layout.series(values, column, quantity, before.layers), sources),
    )
  }

  prove every each in families {
    every member in each.members {
      identical(
        start.member(slot, geometry, member),
        member.in_column(values, layout, column, before.layers).in_layers(sources),
      )
    }
  }

  prove every each in families {
    identical(
      each.members.map(member => start.member(slot, geometry, member)),
      each.members
        .map(member => member.in_column(values, layout, column, before.layers))
        .map(member => member.in_layers(sources)),
    )
  }
}

// A slot has the method's answers for that slot of `start`, with families or without, and no new
// extremes.
pub spec fn Tile.is_moved(
  self,
  start: Tile,
  slot: Int,
  geometry: Geometry,
  families: [Family],
) -> Bool {
  @keeps_range(start, slot, geometry)
    and if families.is_empty() {
      every index, rows in @slots[slot] {
        batches.is_remapped(geometry, start.slots[slot][index], rows)
      }
    } else {
      @is_remapped(start, slot, geometry, families)
    }
}

// Writing some of a layer's quantities leaves every other value alone.
proof fn leaves_other_values(
  layout: Layout,
  layers: Int,
  start: [F64],
  end: [F64],
  column: Int,
  quantity: Int,
  count: Int,
  layer: Int,
) {
  require layout.is_one_to_one(layers), end.size == start.size
  require 0 <= column < layout.columns,
    0 <= quantity,
    quantity + count <= layout.quantities,
    0 <= layer < layers
  require every index in 0..end.size {
    identical(end[index], start[index])
      or any q in quantity..quantity + count { index == layout.place(column, q, layer) }
  }

  claim every c in 0..layout.columns {
    every q in 0..layout.quantities {
      every l in 0..layers {
        (c == column and quantity <= q < quantity + count and l == layer)
          or identical(layout.value(end, c, q, l), layout.value(start, c, q, l))
      }
    }
  }
}
