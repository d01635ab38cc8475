const outlet = columns - 1

test "water is counted as it arrives, moves and leaves" {
  var water = Water()
  water.admit(outlet - 1, 100)
  water.add_meltwater(outlet, 7)
  water.pour(outlet - 1, outlet, 30)
  water.release(outlet, 12)
  expect water.depths[outlet - 1..outlet + 2] == [70, 25, 0]
  expect (water.arrived, water.meltwater, water.departed) == (100, 7, 12)
}

test "a cell can't give more than it has" {
  var water = Water()
  water.admit(outlet - 1, 10)
  water.pour(outlet - 1, outlet, 99)
  expect water.depths[outlet - 1..outlet + 1] == [0, 10]
  water.release(outlet, 99)
  expect water.departed == 10
}
