import ../river/current { steps_per_second }
import ../rules/grid

test "the advice follows a jam from its first arch to its surge, and on to the end of the spring" {
  set_time_limit(2m)
  var world = World(1), seen = List<Situation>()
  var advice = Advice(world)
  for _ in 0..220 * steps_per_second {
    world.step()
    advice.follow(world)
    if advice.shown != :choked and not seen.has(advice.shown) { seen.push(advice.shown) }
  }

  expect seen == [:running, :jammed, :dammed, :moving, :surging, :melting, :over]
}

// A player may plant two posts in one column as the page opens, and may go for each keystone in
// the bend some seconds after it locks.
data Play { spring: Int, fence: Int? = none, digs_after: Int? = none }

fn Play.start(self) -> World {
  var world = World.under_way(@spring)
  if @fence is some(column) {
    for row in [-2, 2] {
      expect world.toggle_post(world.valley.midstream[column] + row * grid.columns)
    }
  }

  world
}

fn Play.step(self, edit world: World, edit advice: Advice) {
  due = world.ice.arches.first_where(arch => {
    @digs_after is some(delay)
      and jams.site_of(arch, world.ice) == :bend
      and world.steps - arch.formed_at >= delay * steps_per_second
  })

  if due is some(oldest) { world.dig(oldest.keystone) }
  world.step()
  advice.follow(world)
}

test "the advice is urgent when the water behind the player's posts floods Alderby" {
  set_time_limit(2m)
  play = Play { spring: 12, fence: 52, digs_after: 4 }
  var world = play.start()
  var advice = Advice(world)
  while world.flooded_in(:upper) == 0 { play.step(edit world, edit advice) }
  expect advice.shown.is_urgent
}

test "however a spring is played, the advice can be read, doesn't waver, and is urgent in a flood" {
  set_time_limit(10m)
  play = Play {
    spring: each(12, 15),
    fence: each(none, some(28), some(52), some(80)),
    digs_after: each(none, some(4)),
  }

  var world = play.start()
  var advice = Advice(world), stood = 0

  // These are the changes of line since an arch last locked or fell, so the water made them all.
  var changes = Set<(Situation, Situation)>()
  for _ in 0..225 * steps_per_second {
    (was, arch_count) = (advice.shown, world.ice.arches.size)
    play.step(edit world, edit advice)
    stood += 1
    expect advice.shown.is_urgent or not world.houses.any(house => house.is_awash(world.water))
    if world.ice.arches.size != arch_count { changes = Set() }
    if advice.shown == was { continue }

    expect stood >= 2 * steps_per_second or (advice.shown.is_urgent and not was.is_urgent)
    expect not changes.has((was, advice.shown))
    changes.add((was, advice.shown))
    stood = 0
  }
}
