test "the advice follows a jam from its first arch to its surge, and on to the end of the spring" {
  set_time_limit(2m)
  var world = World(1), seen = List<Situation>()
  for _ in 0..220 * current.steps_per_second {
    world.step()
    if situation(world) != :choked and not seen.has(situation(world)) {
      seen.push(situation(world))
    }
  }

  expect seen == [:running, :jammed, :dammed, :moving, :surging, :melting, :over]
}

test "the advice is urgent when the water behind the player's posts floods Alderby" {
  set_time_limit(2m)
  var world = World.under_way(12)
  for row in [-2, 2] {
    expect world.toggle_post(world.valley.midstream[52] + row * grid.columns)
  }

  while world.flooded_in(:upper) == 0 {
    due = world.ice.arches.first_where(found => {
      jams.site_of(found, world.ice) == :bend
        and world.steps - found.formed_at >= 4 * current.steps_per_second
    })

    if due is some(oldest) { world.dig(oldest.keystone) }
    world.step()
  }

  expect situation(world).is_urgent
}

test "a gauge never shows nothing to spare while there's still some" {
  expect [431, 1, 0].map(gauge) == ["44 cm to spare", "1 cm to spare", "Water at the doors"]
}
