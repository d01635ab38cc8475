fn run(edit world: World, seconds: Int) {
  for _ in 0..seconds * steps_per_second { world.step() }
}

test "by the end of the year, all the ice has melted or gone downstream" {
  var world = World(1)
  run(edit world, 239)
  expect world.ice.floes.is_empty()
  expect world.ice.melted > 0 and world.ice.departed > 0
}
