// The valley is a grid of square cells, numbered in rows from the northwest corner. The river runs
// from west to east.

pub const columns = 84
pub const rows = 48
pub const cell_count = columns * rows

pub type Cell = Int where 0 <= it < cell_count

pub fn column_of(cell: Cell) -> Int { cell % columns }

pub fn row_of(cell: Cell) -> Int { cell / columns }

pub fn cell_at(column: Int, row: Int) -> Cell? {
  if 0 <= column < columns and 0 <= row < rows { row * columns + column } else { none }
}

// Two cells touch if they share a side or a corner.
pub fn touches(a: Cell, b: Cell) -> Bool {
  // The grid doesn't wrap around, so nothing is west of the first column or east of the last.
  spec has_west = a % columns > 0
  spec has_east = a % columns < columns - 1
  claim result
    == ((b - a).abs() == columns
      or (has_west and (b == a - 1 or (b - (a - 1)).abs() == columns))
      or (has_east and (b == a + 1 or (b - (a + 1)).abs() == columns)))

  a != b and (column_of(a) - column_of(b)).abs() <= 1 and (row_of(a) - row_of(b)).abs() <= 1
}

const steps: [(Int, Int); 8] = [
  (0, -1), (0, 1), (-1, 0), (1, 0), (-1, -1), (-1, 1), (1, -1), (1, 1),
]

// The cells that touch this one. Those that share a side come first.
pub fn neighbors(cell: Cell) -> List<Cell> {
  claim every other in 0..cell_count { result.has(other) == touches(cell, other) }

  steps.filter_map(((east, south)) => cell_at(column_of(cell) + east, row_of(cell) + south))
}

// The cells that share a side with this one, which are all that its water can flow to.
pub fn sides(cell: Cell) -> List<Cell> {
  claim every other in result { (column_of(cell) - column_of(other)).abs() <= 1 }

  neighbors(cell)
    .filter(other => column_of(other) == column_of(cell) or row_of(other) == row_of(cell))
}
