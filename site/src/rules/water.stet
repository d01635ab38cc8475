// All the water in the valley, counted in barrels. One barrel covers a cell a millimeter deep, so
// a cell's count is also its depth. Other modules decide where water should go, and can only move
// it by these methods.
import ./grid { Cell, cell_count, column_of, columns }

pub type Water {
  pub readonly depths: List<Int>,
  pub readonly arrived: Int = 0,
  pub readonly meltwater: Int = 0,
  pub readonly departed: Int = 0,
} where depths.size == cell_count
  // Every barrel that flowed in or melted is still in some cell, or has flowed out.
  claim @depths.sum() + @departed == @arrived + @meltwater
  claim every depth in @depths { depth >= 0 }

// Whether one cell has gained this many barrels since `before`, and no other has changed.
spec fn Water.has_gained(self, before: Water, cell: Cell, barrels: Int) -> Bool {
  every other, depth in before.depths {
    @depths[other] == depth + if other == cell { barrels } else { 0 }
  }
}

pub fn Water.new() -> Water {
  claim result.arrived == 0 and result.meltwater == 0 and result.departed == 0

  Water { depths: List.filled(cell_count, 0) }
}

// Lets water in from upstream.
pub fn Water.admit(edit self, cell: Cell, barrels: Size) {
  claim @has_gained(old self, cell, barrels) and @arrived == old @arrived + barrels
  claim @meltwater == old @meltwater and @departed == old @departed

  @depths[cell] += barrels
  @arrived += barrels
}

pub fn Water.add_meltwater(edit self, cell: Cell, barrels: Size) {
  claim @has_gained(old self, cell, barrels) and @meltwater == old @meltwater + barrels
  claim @arrived == old @arrived and @departed == old @departed

  @depths[cell] += barrels
  @meltwater += barrels
}

// Moves as much as is wanted, or all that the cell has if that's less.
pub fn Water.pour(edit self, from: Cell, to: Cell, wanted: Size) {
  // Water has to pass through every column on its way down the valley.
  proved require (column_of(from) - column_of(to)).abs() <= 1

  spec moved = if from == to { 0 } else { min(wanted, old @depths[from]) }
  claim @depths[from] == old @depths[from] - moved and @depths[to] == old @depths[to] + moved
  claim every other, depth in old @depths {
    other == from or other == to or @depths[other] == depth
  }

  claim @arrived == old @arrived and @meltwater == old @meltwater and @departed == old @departed

  barrels = min(wanted, @depths[from])
  @depths[from] -= barrels
  @depths[to] += barrels
}

// Lets water out of the valley.
pub fn Water.release(edit self, cell: Cell, wanted: Size) {
  // No other method counts water as gone downstream, and this one takes it only from the lower end.
  proved require column_of(cell) == columns - 1

  spec gone = min(wanted, old @depths[cell])
  claim @has_gained(old self, cell, -gone) and @departed == old @departed + gone
  claim @arrived == old @arrived and @meltwater == old @meltwater

  barrels = min(wanted, @depths[cell])
  @depths[cell] -= barrels
  @departed += barrels
}
