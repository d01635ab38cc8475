test "a cell's neighbors are exactly the cells that touch it" (cell: Cell) {
  around = neighbors(cell)
  for other in 0..cell_count { expect around.has(other) == touches(cell, other) }
}

test "the grid doesn't wrap around at its edges" {
  expect neighbors(0).sorted() == [1, columns, columns + 1]
  expect not touches(columns - 1, columns)
  expect cell_at(columns, 0) is none and cell_at(0, -1) is none
}
