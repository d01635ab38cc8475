import ../helpers/defenses { cell }
import ../rules/grid { touches }

test "a run has a cell for each step along its longer direction" {
  expect between(cell(3, 2), cell(3, 2)) == [cell(3, 2)]
  expect between(cell(5, 1), cell(3, 3)) == [cell(5, 1), cell(4, 2), cell(3, 3)]
  expect between(cell(0, 0), cell(1, 3)) == [cell(0, 0), cell(0, 1), cell(1, 2), cell(1, 3)]
  expect between(cell(83, 47), cell(0, 0)).size == 84
}

test "a run is straight, has no gap, and is the same from either end" (from: Cell, to: Cell) {
  run = between(from, to)
  expect run == between(to, from).reversed()
  for k in 1..run.size { expect touches(run[k - 1], run[k]) }

  // No cell is more than half a cell off the line.
  (east, south) = (column_of(to) - column_of(from), row_of(to) - row_of(from))
  for at in run {
    off = (column_of(at) - column_of(from)) * south - (row_of(at) - row_of(from)) * east
    expect off.abs() * 2 <= max(east.abs(), south.abs())
  }
}

test "a run is refused for the river, then for a house, and then for want of bags" {
  valley = Valley()
  var bags = Bags()
  bags.order(between(cell(20, 4), cell(53, 4)))
  expect outcome_of(between(cell(30, 10), cell(30, 20)), bags, valley) == :in_river
  expect outcome_of(between(cell(4, 12), cell(12, 12)), bags, valley) == :house_in_way
  expect outcome_of(between(cell(50, 10), cell(56, 10)), bags, valley) == :too_few(7, 6)
  expect outcome_of(between(cell(50, 10), cell(55, 10)), bags, valley) == :lay(6)
}

test "a cell that has a bag costs nothing, and a run of them is taken up" {
  valley = Valley()
  var bags = Bags()
  bags.order(between(cell(20, 4), cell(53, 4)))
  bags.lay_next()
  expect outcome_of(between(cell(20, 4), cell(59, 4)), bags, valley) == :lay(6)
  expect outcome_of(between(cell(20, 4), cell(28, 4)), bags, valley) == :take_up(9)
}
