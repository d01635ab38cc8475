import ../helpers/defenses {
  Place, cell, order_wall, order_wall_and_rings, place_of, take_up_bag, toggle_fence, wall,
}
import ../helpers/play { Playable }
import ./current { steps_per_second }
import ./world { World }

test "a village's room to spare falls as the river rises, and runs out as its first house floods" {
  set_time_limit(5m)
  var world = World.under_way(each(11..=18))
  var readings = Village.all.map(_ => List<Int>())
  while Village.all.any(village => world.flooded_in(village) == 0) {
    for village in Village.all {
      spare = freeboard(village, world.water, world.valley, world.bags)
      expect (spare > 0) != village.houses().any(home => home.is_awash(world.water))
      if world.flooded_in(village) == 0 { readings[Int(village)].push(spare) }
    }

    world.step()
  }

  for spares in readings {
    expect spares[0] > 100

    // At normal speed, even the slowest page draws a frame in this last quarter of a second.
    expect spares[spares.size - steps_per_second.ceil_div(4)..].all(spare => spare <= 40)
    expect spares.any(spare => 40 < spare <= 100)
  }
}

test "a village has less to spare for every rise of the river in its bed" {
  (valley, village) = (Valley(), each(Village.upper, Village.lower))
  var water = Water()
  current.fill(edit water, valley)
  usual = freeboard(village, water, valley, Bags())
  for rise in 1..=50 {
    for cell, height in valley.heights {
      if height < rise { water.admit(cell, 1) }
    }

    expect freeboard(village, water, valley, Bags()) == usual - rise
  }
}

test "water that gathers at any one house uses up the room, even if the river is low" {
  valley = Valley()
  for home in all_houses {
    var water = Water()
    current.fill(edit water, valley)
    water.add_meltwater(home.cell, doorstep)
    expect 0 < freeboard(home.village, water, valley, Bags()) <= 40
    water.add_meltwater(home.cell, 1)
    expect freeboard(home.village, water, valley, Bags()) <= 0
  }
}

// A slow, plain account of how far a still river can rise before it's over a house's doorstep.
fn rise_that_floods(home: House, valley: Valley, bags: Bags) -> Int {
  var rise = valley.heights[home.cell] + 40
  loop {
    var wet = Set.of([home.cell]), edge: List<Cell> = [home.cell]
    while edge.pop() is some(cell) {
      if valley.is_channel[cell] { return rise }
      for (east, south) in [(1, 0), (-1, 0), (0, 1), (0, -1)] {
        next = grid.cell_at(column_of(cell) + east, row_of(cell) + south) else continue
        top = valley.heights[next] + if bags.laid.has(next) { 800 } else { 0 }
        if top <= rise and wet.add(next) { edge.push(next) }
      }
    }

    rise += 1
  }
}

// The river is still, at its usual level, and every bag that was ordered has been laid.
fn room_at(column: Int, row: Int, world: World) -> Int {
  var bags = copy world.bags
  for _ in 0..40 { bags.lay_next() }
  home = house(:upper, column, row)
  room = home.freeboard(world.water, world.valley, bags)
  expect room == rise_that_floods(home, world.valley, bags)
  room
}

test "a house's room goes by the lowest way over or round the bags" {
  var world = World(1)
  ground = copy world.valley.heights
  bare = room_at(26, 12, world)
  order_wall_and_rings(edit world)
  expect room_at(26, 12, world) == ground[cell(26, 13)] + 800
  expect room_at(22, 13, world) == ground[cell(22, 14)] + 800
  expect room_at(11, 12, world) == ground[cell(11, 12)] + 40

  // The water can now go round the wall's end, and over the ground just behind it.
  expect world.choose_run(cell(24, 8), cell(24, 10)) == :take_up(3)
  expect room_at(26, 12, world) == ground[cell(25, 10)]
  take_up_bag(edit world, 28, 13)
  expect room_at(26, 12, world) == bare
}

test "bags that are only ordered, or that shelter no house, leave every figure as it was" {
  var world = World.under_way(12)
  order_wall(edit world)
  var stray = Bags()
  stray.order([cell(50, 10), cell(15, 28), cell(75, 21)])
  for _ in 0..3 { stray.lay_next() }
  for home in all_houses {
    usual = home.freeboard(world.water, world.valley, Bags())
    expect home.freeboard(world.water, world.valley, world.bags) == usual
    expect home.freeboard(world.water, world.valley, stray) == usual
  }
}

// What Alderby has to spare, 21 seconds into the first jam.
fn spare_in_flood(take start: World) -> Int {
  var world = start
  world.run_to_jam()
  world.run(21s)
  freeboard(:upper, world.water, world.valley, world.bags)
}

test "bags leave Alderby room to spare in a flood that would be at its doors" {
  var bare = World.under_way(12), walled = World.under_way(12)
  order_wall_and_rings(edit walled)
  expect spare_in_flood(bare) == 0 and spare_in_flood(walled) >= 50
}

test "a walled house's room runs out just before the water gets in" {
  set_time_limit(5m)
  var world = World.under_way(each(11, 12))
  order_wall_and_rings(edit world)

  // The jams on these posts raise the river over every bag.
  toggle_fence(edit world)

  home = each(house(:upper, 22, 13), house(:upper, 15, 29), house(:upper, 26, 12))
  var spares = List<Int>()
  while world.water.depths[home.cell] == 0 and not world.season().is_over() {
    spares.push(home.freeboard(world.water, world.valley, world.bags))
    world.step()
  }

  expect spares[spares.size - steps_per_second.ceil_div(4)..].all(spare => spare <= 40)

  // It takes a few seconds for a trickle over the wall to cross the ground behind it.
  expect spares[..spares.size - 5 * steps_per_second].all(spare => spare > 1)
}

fn laid(cells: [Cell]) -> Bags {
  var bags = Bags()
  bags.order(cells)
  for _ in cells { bags.lay_next() }
  bags
}

test "a ring shuts off its own house, and a bag that's out of the way shuts off none" {
  valley = Valley()
  for home in all_houses {
    ring = laid(grid.sides(home.cell))
    expect all_houses.filter(other => other.is_shut_off(valley, ring)) == [home]
    expect not home.is_shut_off(valley, laid([0]))
  }
}

// The places of the houses that are shut off by a wall through these corners.
fn shut_off_by(corners: [Place]) -> List<Place> {
  var world = World(1)
  order_wall(edit world, corners: corners)
  bags = laid(world.bags.ordered)
  shut_off = all_houses.filter(home => home.is_shut_off(world.valley, bags))
  shut_off.map(home => place_of(home.cell))
}

test "a wall shuts off the houses whose water can't run round it, downhill or down the valley" {
  // The doorstep at (25, 9) is higher than the lowest bag, but a pond is slow to drain over that.
  expect shut_off_by(wall) == [(25, 9), (26, 12), (30, 12), (32, 9), (34, 13), (37, 16)]

  // Water gathers at the lower end, so that's the one that has to be closed.
  expect shut_off_by(wall[2..]) == [(34, 13), (37, 16)]
  expect shut_off_by(wall[..3]).is_empty()

  // This is three sides of a ring, with the bank for a fourth.
  expect shut_off_by([(21, 13), (22, 14), (23, 13)]) == [(22, 13)]
  expect shut_off_by([(21, 13), (22, 12), (23, 13)]).is_empty()
}

test "the river reaches a ringed house just when it's over the lowest bag, however full the ring" {
  (valley, home, lowest) = (Valley(), house(:upper, 22, 13), cell(22, 14))
  (bags, over) = (laid(grid.sides(home.cell)), each(-300, 0, 1, 50))
  var water = Water()
  for cell in 0..grid.cell_count {
    if bags.lifts[cell] > 0 or cell == home.cell { continue }
    water.admit(cell, max(valley.heights[lowest] + 800 + over - valley.heights[cell], 0))
  }

  water.admit(lowest, 10)
  water.admit(home.cell, each(50, 400))
  expect home.is_reached(water, valley, bags) == (over > 0)
}
