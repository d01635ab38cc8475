import random
import ../advice/lines { Line }
import ../helpers/defenses { cell, order_ring, order_wall, take_up_bag }
import ../helpers/play { Playable, Player, opening, steps_in }
import ../rules/grid
import ./sitting { Sitting }

fn steps_until(edit sitting: Sitting, line: Line) -> Int {
  start = sitting.world.steps
  expect sitting.run_until(1m, now => now.advice.shown == line)
  sitting.world.steps - start
}

fn keystone_of(sitting: Sitting) -> grid.Cell? {
  jams.oldest_arch(:bend, sitting.world.ice)?.keystone
}

fn check_first_jam(sitting: Sitting) {
  expect sitting.world.steps == opening + 195 and sitting.is_jammed()
  expect sitting.world.ice.arrived == 57_080 and sitting.world.water.arrived == 1_514_432
  expect sitting.flooded() == [0, 0] and sitting.advice.shown == :jammed
}

test "a jam that was missed comes again just as it did, with no word of its surge" {
  set_time_limit(2m)
  var sitting = Sitting(11)
  sitting.run_to(3s)
  expect not sitting.try_again() and sitting.world.steps == opening + 90
  sitting.run_to(55s)
  expect sitting.flooded() == [8, 9]
  for _ in 0..2 {
    expect sitting.try_again()
    check_first_jam(sitting)

    // These come to 19.2 and 29.1 seconds.
    expect steps_until(edit sitting, :jam_floods_upper) == 577
      and steps_until(edit sitting, :surging) == 296
  }
}

test "a jam that's tried again can be dug out in time" {
  set_time_limit(2m)
  var sitting = Sitting(11)
  sitting.run_to(55s)
  expect sitting.try_again()
  sitting.run(3s)
  sitting.world.dig(keystone_of(sitting) else panic("no jam"))
  sitting.run(47s)
  expect sitting.flooded() == [0, 0]
}

test "a wall that was laid too late is there for the next try" {
  set_time_limit(2m)
  var sitting = Sitting(11)
  sitting.run_to(62s)
  order_wall(edit sitting.world)
  sitting.run_to(70s)
  expect sitting.try_again()
  check_first_jam(sitting)
  expect sitting.world.bags.laid.size == 22 and sitting.world.bags.in_store == 18
  sitting.run(45s)
  expect sitting.world.flooded_in(:upper) == 3
}

test "it goes to the latest jam of this spring, with the houses that had flooded by then" {
  set_time_limit(4m)
  var sitting = Sitting(11)
  for (time, step, ice) in [(80s, 2157, 162_629), (80s, 2157, 162_629), (210s, 4197, 278_737)] {
    sitting.run_to(time)
    expect sitting.try_again() and sitting.world.steps == opening + step
    expect sitting.world.ice.arrived == ice and sitting.flooded() == [8, 9]
  }

  while sitting.world.season().year == 1 {
    expect sitting.latest_jam.can_try_again()
    sitting.step()
  }

  while not sitting.is_jammed() {
    expect not sitting.try_again()
    sitting.step()
  }

  began = sitting.world.steps
  sitting.run(1s)
  expect sitting.try_again() and sitting.world.steps == began
}

test "an arch that melts through and locks again begins no new jam" {
  set_time_limit(2m)
  var sitting = Sitting(7), has_fallen = false
  sitting.run_to(171s)
  began = sitting.latest_jam.outset?.world.steps
  for _ in 0..steps_in(6s) {
    sitting.step()
    has_fallen = has_fallen or not sitting.is_jammed()
  }

  expect has_fallen and sitting.is_jammed()
  expect sitting.try_again() and sitting.world.steps == began
}

test "an arch begins a jam after two clear seconds, and not a step sooner" {
  var sitting = Sitting(11)
  sitting.run_to_jam()
  (clear, is_new) = each((0, false), (59, false), (60, true))
  var latest_jam = LatestJam { arch_seen: sitting.world.steps - clear - 1 }
  latest_jam.follow(sitting.world, sitting.advice)
  expect latest_jam.can_try_again() == is_new
}

test "the advice doesn't speak of trapped water if the ring has since been opened" {
  set_time_limit(2m)
  var sitting = Sitting(11)
  sitting.run_to(34s)
  order_ring(edit sitting.world, 34, 13)
  sitting.run_to(80s)
  expect sitting.try_again() and sitting.advice.shown == :upper_trapped_and_jammed
  take_up_bag(edit sitting.world, 34, 14)
  expect sitting.try_again() and sitting.advice.shown == :upper_flooded_and_jammed
  expect steps_until(edit sitting, :jammed) <= steps_in(3s)
}

const flooded_and_jammed =
  "There's floodwater in Alderby, and the bend has jammed. Send the digger."

test "the advice names the jam that's tried again, once the posts that flooded Alderby are pulled" {
  set_time_limit(2m)
  var sitting = Sitting(11)
  sitting.run_to(50s)
  order_wall(edit sitting.world)
  for time in [5s, 80s] {
    sitting.run(time)
    for row in [25, 29] { expect sitting.world.toggle_post(cell(52, row)) }
    expect sitting.try_again()
  }

  expect sitting.is_jammed()
  expect sitting.advice.shown.text == flooded_and_jammed and sitting.advice.shown.is_urgent
}

// The first jam leaves water in a ring, which is opened about when the second begins, at 71.9.
fn with_ring_opened_at(time: Duration) -> Sitting {
  var sitting = Sitting(11)
  sitting.run_to(34s)
  order_ring(edit sitting.world, 34, 13)
  sitting.run_to(time)
  take_up_bag(edit sitting.world, 34, 14)
  sitting.step()
  sitting
}

test "the advice names the bend's jam when water is let out of a ring" {
  set_time_limit(2m)
  expect with_ring_opened_at(75s).advice.shown.text == flooded_and_jammed
}

test "a try with no change doesn't bring back the line that there's no jam" {
  set_time_limit(2m)
  var sitting = with_ring_opened_at(71s)
  sitting.run_to_jam()
  expect sitting.advice.shown == :upper_flooded
  sitting.run_to(80s)
  expect sitting.try_again() and sitting.advice.shown.text == flooded_and_jammed
}

fn check_same_spring(sitting: Sitting, first_go: World) {
  expect sitting.world.water == first_go.water and sitting.world.ice == first_go.ice
  expect sitting.world.houses == first_go.houses and sitting.world.bags == first_go.bags
}

test "bags that were waiting on dry ground as the jam began wait again, and the spring is the same" {
  set_time_limit(2m)
  var sitting = Sitting(11)
  sitting.run_to(5s)
  order_wall(edit sitting.world)
  sitting.run_to_jam()
  bags = copy sitting.world.bags
  var unbroken = copy sitting
  unbroken.run_to(45s)
  for (time, laid) in [(8s, 15), (45s, 22), (45s, 22)] {
    sitting.run_to(time)
    expect sitting.world.bags.laid.size == laid
    expect sitting.try_again() and sitting.world.bags == bags and bags.laid.size == 7
    sitting.run_to(45s)
    check_same_spring(sitting, unbroken.world)
    expect sitting.try_again()
  }
}

// The lower meadow is still under water as the second jam begins.
fn with_bags_waiting_in_water() -> Sitting {
  var sitting = Sitting(11)
  sitting.run_to(71s)
  expect sitting.world.choose_run(cell(53, 32), cell(67, 32)) == :lay(15)
  sitting.run_to(100s)
  sitting
}

test "bags that were waiting in the water as the jam began wait again, so the spring is the same" {
  set_time_limit(2m)
  var sitting = with_bags_waiting_in_water()
  first_go = copy sitting.world
  for _ in 0..2 {
    expect sitting.try_again()
    sitting.run_to(100s)
    check_same_spring(sitting, first_go)
  }

  expect sitting.try_again() and sitting.world.bags.ordered.size == 11
}

test "those bags stay laid if the player has changed anything" {
  set_time_limit(2m)
  var sitting = with_bags_waiting_in_water()
  if each(true, false) {
    expect sitting.world.toggle_post(cell(52, 25))
  } else {
    expect sitting.world.choose_run(cell(50, 10), cell(50, 10)) == :lay(1)
  }

  bags = copy sitting.world.bags
  expect sitting.try_again() and sitting.world.bags == bags and bags.laid.size == 15
}

test "an early try, while the villagers are still laying, leaves the next jam as it was" {
  set_time_limit(2m)
  var sitting = Sitting(11)
  sitting.run_to(6.25s)
  order_wall(edit sitting.world)
  expect sitting.world.choose_run(cell(14, 14), cell(21, 14)) == :lay(8)
  sitting.run(1.5s)
  tries_early = each(false, true)
  if tries_early { expect sitting.try_again() }
  bags = copy sitting.world.bags

  sitting.run_to(85s)
  expect sitting.try_again()
  expect sitting.world.ice.arrived == 160_299 and sitting.world.water.arrived == 3_197_470
  if tries_early { expect bags.laid.size == 1 and bags.ordered.size == 29 }
}

test "a wall that was waiting on dry ground waits again, unless a post has been planted since" {
  set_time_limit(2m)
  var sitting = Sitting(11)
  sitting.run_to(70s)
  order_wall(edit sitting.world)
  sitting.run_to(80s)
  (plants, waiting) = each((false, 13), (true, 0))
  if plants { expect sitting.world.toggle_post(cell(52, 25)) }
  expect sitting.try_again() and sitting.world.steps == opening + 2157
  expect sitting.world.bags.ordered.size == waiting and sitting.world.bags.laid.size == 22 - waiting
}

test "a post that's planted and pulled again is no change" {
  set_time_limit(2m)
  var sitting = Sitting(11)
  sitting.run_to(70s)
  order_wall(edit sitting.world)
  sitting.run_to(79s)
  expect sitting.world.toggle_post(cell(52, 25))
  sitting.run(500ms)
  expect sitting.world.toggle_post(cell(52, 25))
  sitting.run_to(80s)
  expect sitting.try_again()
  expect sitting.world.bags.laid.size == 9 and sitting.world.bags.ordered.size == 13
}

test "a run that's taken up and ordered again is a change only if it's from the other end" {
  set_time_limit(2m)
  (west, east) = (cell(50, 10), cell(70, 10))
  (from, to, laid, ordered) = each((west, east, 9, 12), (east, west, 21, 0))
  var sitting = Sitting(11)
  sitting.run_to(70s)
  expect sitting.world.choose_run(west, east) == :lay(21)
  sitting.run_to(76s)
  expect sitting.world.choose_run(west, east) == :take_up(21)
  expect sitting.world.choose_run(from, to) == :lay(21)
  sitting.run_to(82s)
  expect sitting.try_again()
  expect sitting.world.bags.laid.size == laid and sitting.world.bags.ordered.size == ordered
}

// A run of bags somewhere near the water, or a post in the river.
fn meddle(edit world: World, edit rng: random.Rng) {
  column = rng.between(22, 74)
  middle = grid.row_of(world.valley.midstream[column])
  if rng.chance(0.25) {
    _ = world.toggle_post(cell(column, middle))
    return
  }

  row = middle + rng.between(5, 11) * if rng.chance(0.5) { 1 } else { -1 }
  _ = world.choose_run(cell(column, row), cell(column + rng.below(9), row))
}

test "whatever was ordered just before a jam, the same play gives the same spring" {
  set_time_limit(10m)
  seed = each(0..24)
  var sitting = Sitting(11), rng = random.new(seed)
  sitting.run_to(if seed % 2 == 0 { 6s } else { 71s })
  for _ in 0..6 { meddle(edit sitting.world, edit rng) }

  // A post in the bend can put its jam off. Once that's cut, no other can begin for 22 seconds.
  expect sitting.run_until(4m, now => now.is_jammed())
  (began, player) = (sitting.world.steps, Player.absent(1s * rng.below(20)))
  sitting.run(22s, player: player)
  first_go = copy sitting.world
  expect sitting.try_again() and sitting.world.steps == began
  sitting.run(22s, player: player)
  check_same_spring(sitting, first_go)
}

fn placed(world: World) -> List<List<grid.Cell>> {
  [world.ice.footings.posts, world.bags.laid + world.bags.ordered]
}

test "however the posts and bags are changed, each try is at the moment that a plain diary gives" {
  set_time_limit(10m)
  spring = each(0..12)
  var sitting = Sitting(spring), rng = random.new(spring)

  // The diary has an entry for each step that hasn't been undone, saying if the bend had an arch.
  // It looks for one itself, so as to share nothing with the code that it checks.
  var diary = List.filled(opening + 1, false), then: World? = none
  for _ in 0..5 {
    for _ in 0..rng.between(1, 80) * steps_per_second {
      if rng.chance(0.004) { meddle(edit sitting.world, edit rng) }
      if rng.chance(0.001) and keystone_of(sitting) is some(keystone) {
        sitting.world.dig(keystone)
      }

      sitting.step()
      is_jammed =
        sitting.world.ice.arches.any(arch => jams.site_of(arch, sitting.world.ice) == :bend)
      if diary.size % 7200 == 0 { then = none }
      if is_jammed and not diary[diary.size - 60..].has(true) { then = sitting.world }
      diary.push(is_jammed)
    }

    before = placed(sitting.world)
    expect sitting.try_again() == (then is not none) and placed(sitting.world) == before
    start = then else continue
    world = sitting.world
    expect world.steps == start.steps and world.houses == start.houses
    expect world.ice.floes == start.ice.floes and world.digger == start.digger
    expect world.water.depths.sum() == start.water.depths.sum()
    diary.truncate(start.steps + 1)
  }
}
