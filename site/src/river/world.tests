import ../helpers/defenses {
  cell, order_ring, order_wall, order_wall_and_rings, place_of, sides_of, take_up_bag, toggle_fence,
}
import ../helpers/play { Playable }
import ../helpers/sides as helpers { Sides }

test "by the end of the year, all the ice has melted or gone downstream" {
  set_time_limit(2m)
  var world = World(1)
  world.run(239s)
  expect world.ice.floes.is_empty()
  expect world.ice.melted > 0 and world.ice.departed > 0
}

const meadow = 30 * grid.columns + 26

test "left alone, the bend jams, floods the meadow, bursts, and leaves ice on the fields" {
  set_time_limit(2m)
  var world = World(each(1..=4))
  world.run_to_jam()
  expect world.run_until(30s, now => now.water.depths[meadow] > 100)
  world.run_out_jam()
  expect world.run_until(40s, now => now.flooded_in(:lower) >= 5)
  world.run(20s)
  expect world.ice.total(:stranded) > 0
}

fn jammed_world(seed: Int) -> World {
  var world = World(seed)
  world.run_to_jam()
  world
}

fn first_arch(world: World) -> Arch { jams.oldest_arch(:bend, world.ice) else panic("no jam") }

test "the digger lifts a keystone out, the arch falls, and the load is tipped out again" {
  var world = jammed_world(1)
  first = first_arch(world)
  world.dig(first.keystone)
  expect world.run_until(15s, now => now.ice.total(:in_bucket) >= arch.packed)
  expect not world.ice.arches.has(first)
  expect world.jams.cracks.any(crack => crack.cell == first.keystone)
  expect (world.digger.at - valley.center_of(first.keystone)).length() < 4
  expect world.run_until(3s, now => now.ice.total(:in_bucket) == 0)
}

test "a post can be planted in all the open river below the bridge, and nowhere else" {
  var world = World(1)
  for cell in 0..grid.cell_count {
    is_allowed = world.valley.is_channel[cell] and grid.column_of(cell) >= 20
    expect world.toggle_post(cell) == is_allowed
    if is_allowed {
      expect world.ice.footings.posts == [cell] and world.toggle_post(cell)
    }

    expect world.ice.footings.posts.is_empty()
  }
}

test "posts catch the ice from a broken jam, and let it go when they're pulled" {
  var world = jammed_world(each(1..=3))
  toggle_fence(edit world)
  expect world.run_until(100s, now => jams.has_arch(:posts, now.ice))
  toggle_fence(edit world)
  expect world.ice.footings.posts.is_empty() and not jams.has_arch(:posts, world.ice)
}

// The barrels of ice that come into the valley in each of the first three springs.
fn ice_brought(take start: World) -> List<Int> {
  var world = start, brought = List<Int>()
  for year in 1..=3 {
    while world.steps < year * year_steps { world.step() }
    brought.push(world.ice.arrived - brought.sum())
  }

  brought
}

test "five posts across the river, as far upstream as they can go, don't keep the ice away" {
  set_time_limit(4m)
  bare = World.under_way(11)
  var fenced = copy bare

  // The river is eleven cells wide below the bridge, so the row can stand in three places.
  aside = each(0, -1, 1)

  // The window begins at column 2.
  for column in 2..grid.columns {
    fenced = bare
    for row in -4..=4 by 2 {
      _ = fenced.toggle_post(bare.valley.midstream[column] + (row + aside) * grid.columns)
    }

    if fenced.ice.footings.posts.size == 5 { break }
  }

  expect fenced.ice.footings.posts.size == 5
  with_posts = ice_brought(fenced)
  for year, barrels in ice_brought(bare) { expect with_posts[year] * 10 >= barrels * 9 }
}

// No two floes in a spring have the same shape, so it serves to follow them.
fn shapes_above(column: Int, world: World) -> List<F32> {
  afloat = world.ice.floes.filter(floe => floe.state == :afloat)
  afloat.filter(floe => grid.column_of(floe.cell) < column).map(floe => floe.pose.shape)
}

fn shapes_in(cells: [Bool], world: World) -> List<u32> {
  world.ice.floes.filter(floe => cells[floe.cell]).map(floe => floe.pose.shape.bits())
}

test "no floe that's behind the bend's first arch gets below it until the last has fallen" {
  set_time_limit(2m)
  var world = jammed_world(each(11..=18))
  first = first_arch(world)
  sides = Sides(first)
  jam = Set.of(shapes_in(sides.behind, world))
  expect jam.size > 250
  while world.is_jammed() {
    expect shapes_in(sides.below, world).count(shape => jam.has(shape)) == 0
    world.step()
  }
}

test "a jam keeps its ice while an arch stands, and lets it all go once the last is dug out" {
  set_time_limit(2m)
  var world = jammed_world(each(1..=3))
  world.run(8s)
  jam = world.ice.floes
    .filter(floe => world.jams.held[floe.cell] and grid.column_of(floe.cell) > 30)
    .map(floe => floe.pose.shape)

  world.run(4s)

  // Ice that waits at an arch's end may be stranded there, as one floe is in #2.
  waiting = world.ice.floes.filter(floe => grid.column_of(floe.cell) < 50)
  expect jam.size > 50 and waiting.count(floe => jam.has(floe.pose.shape)) == jam.size

  world.run_out_jam(player: :watchful(0s))
  world.run(200ms)
  for cell, is_stuck in world.jams.held { expect not is_stuck or grid.column_of(cell) < 30 }

  // The cracked ice can't lock again for 22 seconds, which is time enough to get away.
  expect not world.run_until(21s, now => now.is_jammed())
  expect shapes_above(50, world).count(shape => jam.has(shape)) == 0
}

// Whether the rules would stop a floe going east from any cell in these columns, on land or not.
fn is_barred_in(first: Int, last: Int, world: World) -> Bool {
  for cell in 0..grid.cell_count {
    if first <= grid.column_of(cell) <= last and world.ice.bars(cell, cell + 1) { return true }
  }

  false
}

test "a jam that's dug out in high water is let go at once, at the banks too, and flows away" {
  set_time_limit(2m)
  var world = jammed_world(12)
  world.run(15s)
  jam = world.ice.floes.filter(
    floe => world.jams.held[floe.cell] and grid.column_of(floe.cell) > 30
  )
  expect jam.size > 200 and jam.any(floe => not world.valley.is_channel[floe.cell])
  while world.is_jammed() {
    expect is_barred_in(30, 55, world)
    world.take_turn(:watchful(0s), 0)
  }

  expect not is_barred_in(0, 82, world)
  world.run(200ms)
  for cell, is_stuck in world.jams.held { expect not is_stuck or grid.column_of(cell) < 30 }

  world.run(21s)
  left = shapes_above(50, world)
  expect jam.count(floe => left.has(floe.pose.shape)) == 0
}

// Plays as `run_until` does, and checks the count at every step.
fn run_counting(edit world: World, limit: Duration, is_done: fn(World) -> Bool) -> Bool {
  world.run_until(limit, now => {
    here = now.ice.total(:afloat) + now.ice.total(:stranded)
    expect here + now.ice.melted + now.ice.departed == now.ice.arrived
    expect now.water.depths.sum() + now.water.departed == now.water.arrived + now.ice.melted
    is_done(now)
  })
}

test "a jam that holds all its ice still lets water by, floods Alderby, bursts and strands floes" {
  set_time_limit(2m)
  var world = jammed_world(12)
  expect run_counting(edit world, 30s, now => now.water.depths[meadow] > 100)
  expect run_counting(edit world, 30s, now => now.flooded_in(:upper) > 0)
  expect world.is_jammed()
  expect world.current.velocity(world.valley.midstream[48]).x > 0.5
  expect run_counting(edit world, 30s, now => not now.is_jammed())
  expect not run_counting(edit world, 20s, _ => false)
  expect world.ice.floes.any(floe => {
    floe.state == :stranded and grid.column_of(floe.cell) < 33 and grid.row_of(floe.cell) > 26
  })
}

test "a jam that's cut early floods nobody" {
  var world = jammed_world(each(1..=3))
  world.run(40s, player: :glancing(4s))
  expect world.flooded() == [0, 0]
}

test "a spring with nobody at work floods both villages, which start the next one dry" {
  set_time_limit(2m)
  var world = World(each(1..=2))
  world.run(230s)
  expect world.flooded().all(count => count >= 3)
  world.run(11s)
  expect world.flooded() == [0, 0]
}

test "a house that's still awash as the next spring begins is flooded in that one too" {
  var world = World(1)
  world.steps = year_steps - 2
  world.water.admit(world.houses[0].cell, 1000)
  world.houses[1].was_flooded = true
  world.step()
  expect world.flooded() == [2, 0]
  world.water.admit(world.houses[12].cell, 1000)
  world.step()
  expect world.flooded() == [1, 1] and not world.houses[1].was_flooded
}

test "an address always brings the same flood" {
  set_time_limit(2m)
  var world = World.under_way(11)
  world.run(220s)
  expect world.flooded() == [8, 9]
}

test "a jam that's cut late floods most of the lower village, and posts save nearly all of it" {
  var bare = jammed_world(each(1..=3))
  bare.run(28s)
  var fenced = copy bare
  toggle_fence(edit fenced)
  bare.run(30s, player: :glancing(0s))
  fenced.run(30s, player: :glancing(0s))
  expect bare.flooded_in(:lower) >= 5 and fenced.flooded_in(:lower) <= 1
}

test "the digger goes round the houses, and gets to any cell" (
  first: grid.Cell,
  second: grid.Cell,
) {
  var ice = Ice(Footings(_ => none)), machine = Digger()
  dry = Water()
  for cell in [first, second] {
    machine.send(cell)
    for _ in 0..45 * steps_per_second {
      _ = machine.step(edit ice, dry)
      expect villages.all_houses.all(
        house => (valley.center_of(house.cell) - machine.at).length() > 1
      )
    }

    expect machine.target is none
  }
}

test "during a jam the sheep leave the flooded meadow, and onlookers climb the crag" {
  var world = jammed_world(1)
  world.run(28s)
  expect world.water.depths[meadow] > 300
  for walker in world.folk.walkers {
    expect valley.cell_under(walker.at) is some(cell) and world.water.depths[cell] < 60
  }

  expect world.folk.walkers.count(walker => (walker.at - folk.lookout).length() < 3) >= 5
}

data Move { is_post: Bool, column: u8, row: u8 }

test "the hardest spring stands up to any play" (seed: u8, moves: [Move; 8]) {
  set_time_limit(10m)
  var world = World(seed)
  world.steps = 4 * year_steps
  for column in 0..600 {
    drift.launch(edit world.ice, world.valley, column % 80, edit world.rng)
  }

  for move in moves {
    cell =
      world.valley.midstream[move.column % grid.columns] + (Int(move.row % 11) - 5) * grid.columns
    if move.is_post { _ = world.toggle_post(cell) } else { world.dig(cell) }
    world.run(400ms)
    expect world.ice.floes.all(floe => (floe.pose.offset - 0.5).max_abs_component() <= 0.5)
  }
}

type Reach = Int where -6 <= it <= 6
data Choice { from: Cell, east: Reach, south: Reach, is_repeated: Bool }

test "any runs of bags, in a flood over the whole valley, keep the count and the store" (
  choices: [Choice; 6],
  rise: u8,
) {
  set_time_limit(10m)
  var world = World(1)
  for cell in 0..grid.cell_count {
    world.water.admit(cell, max(Int(rise) * 20 - max(world.valley.heights[cell], 0), 0))
  }

  for choice in choices {
    (column, row) = (grid.column_of(choice.from), grid.row_of(choice.from))
    to = grid.cell_at(column + choice.east, row + choice.south) else choice.from
    outcome = world.choose_run(choice.from, to)
    world.run(400ms)
    if choice.is_repeated and outcome is :lay(_) {
      expect world.choose_run(to, choice.from) is :take_up(_)
    }

    placed = Set.of(world.bags.ordered + world.bags.laid)
    expect world.bags.in_store + placed.size == 40
    expect placed.all(cell => not world.valley.is_channel[cell])
    expect world.houses.all(house => not placed.has(house.cell))
    expect world.water.depths.sum() + world.water.departed == world.water.arrived + world.ice.melted
    for village in Village.all {
      expect villages.freeboard(village, world.water, world.valley, world.bags)
        >= villages.freeboard(village, world.water, world.valley, Bags())
    }
  }
}

// The houses that a first spring floods, as the page plays it.
fn first_spring(number: Int, delay: Duration) -> List<Int> {
  var world = World.under_way(number)
  world.run(221s, player: :glancing(delay))
  world.flooded()
}

test "digging within three seconds keeps a first spring dry, where waiting two more doesn't" {
  set_time_limit(4m)
  (number, when_slow) = each((23, [0, 1]), (38, [2, 2]))
  expect first_spring(number, delay: 2s) == [0, 0]
  expect first_spring(number, delay: 4s) == when_slow
}

test "prompt digging can keep both villages dry through the hardest spring, but doesn't always" {
  set_time_limit(2m)
  (seed, houses) = each((1, [0, 0]), (13, [0, 1]))
  var world = World(seed)
  world.steps = 4 * year_steps
  world.run(225s, player: :glancing(2s))
  expect world.flooded() == houses
}

test "villagers lay five bags a second from the first end, and ordering them moves no water" {
  var world = World.under_way(11)
  before = copy world.water
  order_wall(edit world)
  expect world.bags.in_store == 18 and world.bags.laid.is_empty() and world.water == before
  world.run(2s)
  expect world.bags.laid
    == runs.between(cell(24, 8), cell(24, 13)) + runs.between(cell(25, 13), cell(28, 13))
  world.run(3s)
  expect world.bags.laid.size == 22 and world.bags.in_store == 18
}

// The places of Alderby's flooded houses, fifteen seconds after the first jam has burst.
fn flooded_by_burst(take start: World) -> List<(Int, Int)> {
  var world = start
  world.run_to_jam()
  world.run_out_jam()
  world.run(15s)
  wet = world.houses.filter(house => house.village == :upper and house.was_flooded)
  wet.map(house => place_of(house.cell))
}

test "a wall keeps the first jam's flood from the houses behind it, unless it has a gap" {
  set_time_limit(4m)
  var world = World.under_way(each(11..=18))
  expect flooded_by_burst(world).size == 8
  order_wall(edit world)
  walled = flooded_by_burst(world)
  expect walled.size == 3 and walled.all(((column, _)) => column < 24)
  world.run(5s)
  take_up_bag(edit world, 28, 13)
  breached = flooded_by_burst(world)
  expect (walled + [(26, 12), (30, 12)]).all(place => breached.has(place))
}

fn defended(number: Int) -> World {
  var world = World.under_way(number)
  order_wall_and_rings(edit world)
  toggle_fence(edit world)
  world
}

// The houses that have flooded fifteen seconds after the first jam is gone.
fn cut_late(take start: World) -> List<Int> {
  var world = start
  world.run_to_jam()
  world.run(18s)
  world.run_out_jam(player: :watchful(0s))
  world.run(15s)
  world.flooded()
}

test "with bags and posts, a cut after 18 seconds keeps both villages dry" {
  set_time_limit(4m)
  expect List.filled_by(8, k => cut_late(defended(11 + k))).count(houses => houses == [0, 0]) >= 7
}

test "bags and posts don't save a spring that's left alone, and its count adds up" {
  set_time_limit(4m)
  var world = defended(11)
  low_bag = cell(26, 13)
  expect not run_counting(edit world, 10s, _ => false)
  expect run_counting(edit world, 200s, now => now.water.depths[low_bag] > 40)
  expect run_counting(edit world, 200s, now => now.season().is_over())
  expect world.flooded().all(count => count > 0)
  expect world.houses.any(house => house.cell == cell(26, 12) and house.was_flooded)
}

test "a house that's ringed in a flood stays counted, and the bags last through the winter" {
  set_time_limit(4m)
  var world = World.under_way(12)
  (home, ring) = (cell(15, 29), sides_of(15, 29))
  expect world.run_until(60s, now => now.water.depths[home] > 40)
  order_ring(edit world, 15, 29)
  expect not run_counting(edit world, 3s, _ => false)
  expect ring.all(side => world.water.depths[side] == 0)
  expect run_counting(edit world, 200s, now => now.season().is_over())
  expect world.houses.any(house => house.cell == home and house.was_flooded)
  expect run_counting(edit world, 30s, now => now.season().year == 2)
  expect world.bags.laid == ring and world.bags.in_store == 36
}

test "ringing a house just ahead of the flood doesn't throw water over its doorstep" {
  set_time_limit(2m)
  var world = World.under_way(12)
  (column, row) = each((22, 13), (15, 13), (15, 29))
  (home, margin) = (cell(column, row), each(150, 80))
  expect world.run_until(60s, now => {
    current.stage(now.water, now.valley, column) > now.valley.heights[home] - margin
  })

  // The side that's deepest in the water comes first.
  for side in sides_of(column, row).sorted_by(side => world.valley.heights[side]) {
    expect world.choose_run(side, side) == :lay(1)
  }

  expect not world.run_until(3s, now => now.water.depths[home] > 40)
}

test "a bag's cell is left dry, and no water goes to a house or onto another bag" {
  var world = World(1)
  (home, hemmed) = (cell(26, 12), cell(26, 11))
  others = grid.sides(hemmed).filter(side => side != home)[..each(2, 3)].list()
  for cell in others + [hemmed] { expect world.choose_run(cell, cell) == :lay(1) }
  world.water.admit(hemmed, 500)
  for _ in 0..4 { lay_bag(edit world.bags, edit world.water, world.valley) }
  expect (others + [hemmed, home]).all(cell => world.water.depths[cell] == 0)
}

test "trying again undoes the flood and the digger's work, and gives the same spring again" {
  set_time_limit(2m)
  then = jammed_world(11)
  var world = copy then
  world.run(45s, player: :glancing(25s))
  first_go = copy world
  expect first_go.flooded().all(count => count > 0) and first_go.digger != then.digger
  world.try_again_from(then)
  expect world.steps == then.steps and world.flooded() == [0, 0] and world.digger == then.digger
  expect world.ice == then.ice and world.water == then.water
  world.run(45s, player: :glancing(25s))
  expect world.ice == first_go.ice and world.water == first_go.water
  expect world.houses == first_go.houses and world.folk.walkers == first_go.folk.walkers
}

test "trying again keeps five posts that have all been moved, and drops the arches on the old ones" {
  set_time_limit(2m)
  var world = jammed_world(1)
  toggle_fence(edit world)
  for column in 70..73 { expect world.toggle_post(world.valley.midstream[column]) }
  expect world.run_until(100s, now => jams.has_arch(:posts, now.ice))
  then = copy world
  for post in then.ice.footings.posts { expect world.toggle_post(post) }
  moved = world.valley.midstream[60..65].list()
  for post in moved { expect world.toggle_post(post) }
  world.run(2s)
  world.try_again_from(then)
  expect world.ice.footings.posts == moved and world.ice.floes == then.ice.floes
  expect world.ice.arches == then.ice.arches.filter(arch => jams.site_of(arch, then.ice) != :posts)
}

test "trying again from a flood leaves no water on a newer bag, and throws none into a house" {
  set_time_limit(2m)
  var world = jammed_world(11)
  world.run(26s)
  then = copy world
  order_wall_and_rings(edit world)
  world.run(6s)
  bags = copy world.bags
  expect bags.ordered.size == 4 and bags.laid.count(bag => then.water.depths[bag] > 100) > 10
  world.try_again_from(then)
  expect world.bags == bags and bags.laid.all(bag => world.water.depths[bag] == 0)
  expect world.water.depths.sum() == then.water.depths.sum() and world.houses == then.houses
  for house in world.houses {
    expect world.water.depths[house.cell] == then.water.depths[house.cell]
  }
}
