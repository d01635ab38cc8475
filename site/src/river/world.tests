import ../rules/grid

fn run(edit world: World, seconds: Int) {
  for _ in 0..seconds * steps_per_second { world.step() }
}

test "by the end of the year, all the ice has melted or gone downstream" {
  var world = World(1)
  run(edit world, 239)
  expect world.ice.floes.is_empty()
  expect world.ice.melted > 0 and world.ice.departed > 0
}

fn run_until(edit world: World, seconds: Int, is_done: fn(World) -> Bool) -> Bool {
  for _ in 0..seconds * steps_per_second {
    if is_done(world) { return true }
    world.step()
  }

  false
}

fn arch_at(site: jams.Site, world: World) -> Arch? {
  world.ice.arches.first_where(arch => jams.site_of(arch, world.ice) == site)
}

fn stage_at(column: Int, world: World) -> Int { current.stage(world.water, world.valley, column) }

const meadow = 30 * grid.columns + 26

test "left alone, the bend jams, floods the meadow, bursts, and leaves ice on the fields" {
  var world = World(each(1..=4))
  expect run_until(edit world, 40, now => arch_at(:bend, now) is not none)
  expect run_until(edit world, 30, now => now.water.depths[meadow] > 100)
  expect run_until(edit world, 90, now => arch_at(:bend, now) is none)
  expect run_until(edit world, 40, now => stage_at(74, now) > 300)
  run(edit world, 20)
  expect world.ice.total(:stranded) > 0
}
