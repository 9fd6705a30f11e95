// What a call was asked to do, once that's been checked.
import ./family { Family }
import ./geometry { Geometry, Reason, are_sources, fault }
import ./grid { Grid, tail }
import ./layout { Layering }
import ./method/rest as method
import ./tile { Tile }

pub type Call {
  pub readonly grid: Grid,
  pub readonly families: [Family],
  // The model's array as it was before the call. It takes no room, since only proofs use it.
  pub readonly start: ProofOnly<List<F64>>,
}
  claim @start.size <= 1 << 48

pub inline fn Call.new(grid: Grid, families: [Family], array: [F64]) -> Call {
  from grid, families

  Call { grid, families, start: proof_only(array) }
}

pub spec fn Call.before(self) -> Layering { @grid.before.within(@start) }
pub spec fn Call.after(self) -> Layering { @grid.after.within(@start) }
pub spec fn Call.values(self) -> [F64] { tail(@start, @grid.first_value) }

// It has columns, and has passed its checks.
pub spec fn Call.is_checked(self) -> Bool {
  (layout, layers) = (@grid.layout, max(@grid.before.layers, @grid.after.layers))
  layout.columns > 0
    and 0 <= @grid.first_value
    and @before().fits(layout.columns)
    and @after().fits(layout.columns)
    and layout.fits(layers, @values().size)
    and layout.is_one_to_one(layers)
    and layout.quantities * @grid.before.layers <= @start.size
    and not (@grid.is_on_a_value(@grid.before) or @grid.is_on_a_value(@grid.after))
    and family.has_no_fault(@families, layout.quantities)
}

// Why a column should be refused, if it should.
pub spec fn Call.fault(self, column: Int) -> Reason? {
  fault(@before(), @after(), @values(), @grid.layout, @grid.tolerance, column)
}

pub spec fn Call.is_still(self, column: Int) -> Bool {
  method.is_still(@before().of(column), @after().of(column))
}

// `geometry` holds this column, whose thicknesses and values are sound.
pub spec fn Call.is_accepted(self, column: Int, geometry: Geometry) -> Bool {
  (before, after) = (@before().of(column), @after().of(column))
  geometry.is_read(@grid.before.layers, @grid.after.layers)
    and geometry.describes(before, after)
    and are_sources(geometry.sources, before)
    and @grid.layout.has_sound_values(@values(), column, before)
}

// A slot has the values that a column began with.
pub spec fn Call.is_gathered(self, column: Int, tile: Tile, slot: Int) -> Bool {
  tile.holds(slot, @values(), @grid.layout, column, @grid.before.layers)
}

// A slot has the method's answers for a column, and no new extremes.
pub spec fn Call.is_moved(self, column: Int, tile: Tile, slot: Int) -> Bool {
  tile.has_answers(slot, @families, @before(), @after(), @values(), @grid.layout, column)
    and tile.is_in_range(
      slot,
      @grid.after.layers,
      @values(),
      @grid.layout,
      column,
      @before().of(column),
    )
}

pub spec fn Call.suits(self, tile: Tile) -> Bool {
  tile.suits(@grid.layout, max(@grid.before.layers, @grid.after.layers))
}
