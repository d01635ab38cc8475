// The places and the plays that the tests of sandbags share.
import ../rules/grid { Cell, cell_at }
import ./world { World }

pub fn cell(column: Int, row: Int) -> Cell { cell_at(column, row) else panic("no such cell") }

// The corners of a wall round the eastern half of Alderby.
pub const wall: List<(Int, Int)> = [(24, 8), (24, 13), (32, 13), (36, 17), (40, 17)]

// The three lowest houses that the wall leaves out.
pub const ringed: List<(Int, Int)> = [(22, 13), (15, 13), (15, 29)]

pub fn order_wall(edit world: World) {
  corners = wall.map(((column, row)) => cell(column, row))
  for k in 1..corners.size {
    expect world.choose_run(corners[k - 1], corners[k]) is :lay(_)
  }
}

pub fn sides_of(column: Int, row: Int) -> List<Cell> {
  [cell(column, row - 1), cell(column + 1, row), cell(column, row + 1), cell(column - 1, row)]
}

pub fn order_ring(edit world: World, column: Int, row: Int) {
  for side in sides_of(column, row) { expect world.choose_run(side, side) == :lay(1) }
}

pub fn order_wall_and_rings(edit world: World) {
  order_wall(edit world)
  for (column, row) in ringed { order_ring(edit world, column, row) }
}
