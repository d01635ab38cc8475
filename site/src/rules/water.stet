// All the water in the valley, counted in barrels. One barrel covers a cell a millimeter deep, so
// a cell's count is also its depth. Other modules decide where water should go, and can only move
// it by these methods.
import ./grid { Cell, cell_count }

pub type Water {
  pub readonly depths: List<Int>,
  pub readonly arrived: Int = 0,
  pub readonly meltwater: Int = 0,
  pub readonly departed: Int = 0,
} where depths.size == cell_count
  // Every barrel that flowed in or melted is still in some cell, or has flowed out.
  claim @depths.sum() + @departed == @arrived + @meltwater
  claim every depth in @depths { depth >= 0 }

pub fn Water.new() -> Water { Water { depths: List.filled(cell_count, 0) } }

// Lets water in from upstream.
pub fn Water.admit(edit self, cell: Cell, barrels: Size) {
  claim @depths[cell] == old @depths[cell] + barrels and @arrived == old @arrived + barrels

  @depths[cell] += barrels
  @arrived += barrels
}

pub fn Water.add_meltwater(edit self, cell: Cell, barrels: Size) {
  claim @depths[cell] == old @depths[cell] + barrels and @meltwater == old @meltwater + barrels

  @depths[cell] += barrels
  @meltwater += barrels
}

// Moves as much as is wanted, or all that the cell has if that's less.
pub fn Water.pour(edit self, from: Cell, to: Cell, wanted: Size) {
  claim from == to or @depths[to] == old @depths[to] + min(wanted, old @depths[from])

  barrels = min(wanted, @depths[from])
  @depths[from] -= barrels
  @depths[to] += barrels
}

// Lets water out of the valley.
pub fn Water.release(edit self, cell: Cell, wanted: Size) {
  claim @departed == old @departed + min(wanted, old @depths[cell])

  barrels = min(wanted, @depths[cell])
  @depths[cell] -= barrels
  @departed += barrels
}
