// The posts and the bags that tests set up, and the cells where they go.
import ../river/world { World }
import ../rules/grid { Cell, cell_at, column_of, row_of }

// A cell's column and row.
pub type Place = (Int, Int)

pub fn cell(column: Int, row: Int) -> Cell { cell_at(column, row) else panic("no such cell") }

pub fn place_of(at: Cell) -> Place { (column_of(at), row_of(at)) }

// Just below the bend, where a fence catches its ice.
pub const below_bend = 52

// Plants or pulls two posts, which divide the river into three gaps.
pub fn toggle_fence(edit world: World, column: Int = below_bend) {
  for row in [-2, 2] {
    expect world.toggle_post(world.valley.midstream[column] + row * grid.columns)
  }
}

// The corners of a wall round the eastern half of Alderby.
pub const wall: List<Place> = [(24, 8), (24, 13), (32, 13), (36, 17), (40, 17)]

// The three lowest houses that the wall leaves out.
pub const ringed: List<Place> = [(22, 13), (15, 13), (15, 29)]

pub fn order_wall(edit world: World, corners: [Place] = wall) {
  cells = corners.map(((column, row)) => cell(column, row))
  for k in 1..cells.size { expect world.choose_run(cells[k - 1], cells[k]) is :lay(_) }
}

pub fn sides_of(column: Int, row: Int) -> List<Cell> {
  [cell(column, row - 1), cell(column + 1, row), cell(column, row + 1), cell(column - 1, row)]
}

pub fn order_ring(edit world: World, column: Int, row: Int) {
  for side in sides_of(column, row) { expect world.choose_run(side, side) == :lay(1) }
}

pub fn order_wall_and_rings(edit world: World) {
  order_wall(edit world)
  for (column, row) in ringed { order_ring(edit world, column, row) }
}

pub fn take_up_bag(edit world: World, column: Int, row: Int) {
  expect world.choose_run(cell(column, row), cell(column, row)) == :take_up(1)
}
