import ../river/current

test "a gauge never shows nothing to spare while there's still some" {
  expect [431, 1, 0].map(gauge) == ["44 cm to spare", "1 cm to spare", "Water at the doors"]
}

fn report(world: World) -> List<Text> {
  ["{verdict(world)}", damage(:upper, world), damage(:lower, world)]
}

test "the report names the village that has flooded, and counts its houses" {
  set_time_limit(2m)
  var world = World.under_way(16)
  expect report(world) == ["Not a wet floor in the valley", "All 12 houses dry", "All 9 houses dry"]
  while world.flooded_in(:upper) == 0 { world.step() }
  expect report(world) == ["Alderby took the flood", "1 of 12 houses flooded", "All 9 houses dry"]
  while world.steps < 218 * current.steps_per_second { world.step() }
  expect report(world)
    == ["Both villages are bailing out", "11 of 12 houses flooded", "9 of 9 houses flooded"]
  expect headline(false, true) == "Netherby took the surge"
}
