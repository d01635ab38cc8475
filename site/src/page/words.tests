test "the advice follows a jam from its first arch to its surge, and on to the end of the spring" {
  set_time_limit(2m)
  var world = World(1), seen = List<Situation>()
  for _ in 0..220 * current.steps_per_second {
    world.step()
    if situation(world) != :choked and not seen.has(situation(world)) {
      seen.push(situation(world))
    }
  }

  expect seen == [:running, :jammed, :dammed, :moving, :surging, :melting, :over]
}

test "a gauge never shows nothing to spare while there's still some" {
  expect [431, 1, 0].map(gauge) == ["44 cm to spare", "1 cm to spare", "Water at the doors"]
}
