import ./current { steps_per_second }
import ./world { World }

test "a village's room to spare falls as the river rises, and runs out as its first house floods" {
  set_time_limit(5m)
  var world = World.under_way(each(11..=18))
  var readings = Village.all.map(_ => List<Int>())
  while Village.all.any(village => world.flooded_in(village) == 0) {
    for village in Village.all {
      spare = freeboard(village, world.water, world.valley)
      homes = world.houses.filter(home => home.village == village)
      expect (spare > 0) != homes.any(home => home.is_awash(world.water))
      if world.flooded_in(village) == 0 { readings[Int(village)].push(spare) }
    }

    world.step()
  }

  for spares in readings {
    expect spares[0] > 100

    // At normal speed, even the slowest page draws a frame in this last quarter of a second.
    expect spares[spares.size - steps_per_second.ceil_div(4)..].all(spare => spare <= 40)
    expect spares.any(spare => 40 < spare <= 100)
  }
}

test "a village has less to spare for every rise of the river in its bed" {
  (valley, village) = (Valley(), each(Village.upper, Village.lower))
  var water = Water()
  current.fill(edit water, valley)
  usual = freeboard(village, water, valley)
  for rise in 1..=50 {
    for cell, height in valley.heights {
      if height < rise { water.admit(cell, 1) }
    }

    expect freeboard(village, water, valley) == usual - rise
  }
}

test "water that gathers at any one house uses up the room, even if the river is low" {
  valley = Valley()
  for home in dry_houses {
    var water = Water()
    current.fill(edit water, valley)
    water.add_meltwater(home.cell, doorstep)
    expect 0 < freeboard(home.village, water, valley) <= 40
    water.add_meltwater(home.cell, 1)
    expect freeboard(home.village, water, valley) <= 0
  }
}
