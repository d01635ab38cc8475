test "water is counted as it arrives, moves and leaves" {
  var water = Water()
  water.admit(0, 100)
  water.add_meltwater(1, 7)
  water.pour(0, 1, 30)
  water.release(1, 12)
  expect water.depths[..3] == [70, 25, 0]
  expect (water.arrived, water.meltwater, water.departed) == (100, 7, 12)
}

test "a cell can't give more than it has" {
  var water = Water()
  water.admit(0, 10)
  water.pour(0, 1, 99)
  expect water.depths[..2] == [0, 10]
  water.release(1, 99)
  expect water.departed == 10
}
