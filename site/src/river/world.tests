fn run(edit world: World, seconds: Int) {
  for _ in 0..seconds * steps_per_second { world.step() }
}

test "by the end of the year, all the ice has melted or gone downstream" {
  var world = World(1)
  run(edit world, 239)
  expect world.ice.floes.is_empty()
  expect world.ice.melted > 0 and world.ice.departed > 0
}

fn run_until(edit world: World, seconds: Int, is_done: fn(World) -> Bool) -> Bool {
  for _ in 0..seconds * steps_per_second {
    if is_done(world) { return true }
    world.step()
  }

  false
}

fn arch_at(site: jams.Site, world: World) -> Arch? {
  world.ice.arches.first_where(arch => jams.site_of(arch, world.ice) == site)
}

fn stage_at(column: Int, world: World) -> Int { current.stage(world.water, world.valley, column) }

const meadow = 30 * grid.columns + 26

test "left alone, the bend jams, floods the meadow, bursts, and leaves ice on the fields" {
  var world = World(each(1..=4))
  expect run_until(edit world, 40, now => arch_at(:bend, now) is not none)
  expect run_until(edit world, 30, now => now.water.depths[meadow] > 100)
  expect run_until(edit world, 90, now => arch_at(:bend, now) is none)
  expect run_until(edit world, 40, now => stage_at(74, now) > 300)
  run(edit world, 20)
  expect world.ice.total(:stranded) > 0
}

fn jammed_world(seed: Int) -> (World, Arch) {
  var world = World(seed)
  expect run_until(edit world, 40, now => arch_at(:bend, now) is not none)
  first = arch_at(:bend, world) else panic("no jam")
  (world, first)
}

test "the digger lifts a keystone out, the arch falls, and the load is tipped out again" {
  (start, first) = jammed_world(1)
  var world = start
  world.dig(first.keystone)
  expect run_until(edit world, 15, now => now.ice.total(:in_bucket) >= arch.packed)
  expect not world.ice.arches.has(first)
  expect world.jams.cracks.any(crack => crack.cell == first.keystone)
  expect (world.digger.at - valley.center_of(first.keystone)).length() < 4
  expect run_until(edit world, 3, now => now.ice.total(:in_bucket) == 0)
}

// Two posts divide the river beside the lower meadow into three gaps.
fn toggle_fence(edit world: World) {
  for row in [-2, 2] {
    expect world.toggle_post(world.valley.midstream[61] + row * grid.columns)
  }
}

test "posts catch the ice from a broken jam, and let it go when they're pulled" {
  var world = jammed_world(each(1..=3)).0
  toggle_fence(edit world)
  expect run_until(edit world, 100, now => arch_at(:posts, now) is not none)
  toggle_fence(edit world)
  expect world.ice.footings.posts.is_empty() and arch_at(:posts, world) is none
}
