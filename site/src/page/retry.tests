import ../river/helpers { cell, order_ring, order_wall }
import ../river/villages { Village }
import ./advice { Situation }
import ../rules/grid

// A spring as the page plays it.
data Sitting { world: World, advice: Advice, retry: Retry = Retry() }

// The page opens this many steps into the first spring.
const opening = 18 * steps_per_second

fn Sitting.new(spring: Int) -> Sitting {
  world = World.under_way(spring)
  Sitting { advice: Advice(world), world }
}

fn Sitting.step(edit self) {
  @world.step()
  @advice.follow(@world)
  @retry.follow(@world, @advice)
}

fn Sitting.run(edit self, seconds: Int) {
  for _ in 0..seconds * steps_per_second { @step() }
}

// Plays on until this many seconds after the page opened.
fn Sitting.run_to(edit self, seconds: Int) {
  while @world.steps < opening + seconds * steps_per_second { @step() }
}

// Returns the number of steps that it took.
fn Sitting.run_until(edit self, line: Situation) -> Int {
  start = @world.steps
  while @advice.shown != line { @step() }
  @world.steps - start
}

fn Sitting.try_again(edit self) -> Bool { @retry.go_back(edit @world, edit @advice) }

fn Sitting.flooded(self) -> List<Int> { Village.all.map(village => @world.flooded_in(village)) }

fn Sitting.keystone(self) -> grid.Cell? {
  @world.ice.arches.first_where(arch => jams.site_of(arch, @world.ice) == :bend)?.keystone
}

fn check_first_jam(sitting: Sitting) {
  expect sitting.world.steps == opening + 195 and sitting.keystone() is not none
  expect sitting.world.ice.arrived == 57_080 and sitting.world.water.arrived == 1_514_432
  expect sitting.flooded() == [0, 0] and sitting.advice.shown == :jammed
}

test "a jam that was missed comes again just as it did, with no word of its surge" {
  set_time_limit(2m)
  var sitting = Sitting(11)
  sitting.run_to(3)
  expect not sitting.try_again() and sitting.world.steps == opening + 90
  sitting.run_to(55)
  expect sitting.flooded() == [8, 9]
  for _ in 0..2 {
    expect sitting.try_again()
    check_first_jam(sitting)

    // These come to 19.2 and 29.1 seconds.
    expect sitting.run_until(:jam_floods_upper) == 577 and sitting.run_until(:surging) == 296
  }
}

test "a jam that's tried again can be dug out in time" {
  set_time_limit(2m)
  var sitting = Sitting(11)
  sitting.run_to(55)
  expect sitting.try_again()
  sitting.run(3)
  sitting.world.dig(sitting.keystone() else panic("no jam"))
  sitting.run(47)
  expect sitting.flooded() == [0, 0]
}

test "a wall that was laid too late is there for the next try" {
  set_time_limit(2m)
  var sitting = Sitting(11)
  sitting.run_to(62)
  order_wall(edit sitting.world)
  sitting.run_to(70)
  expect sitting.try_again()
  check_first_jam(sitting)
  expect sitting.world.bags.laid.size == 22 and sitting.world.bags.in_store == 18
  sitting.run(45)
  expect sitting.world.flooded_in(:upper) == 3
}

test "it goes to the latest jam of this spring, with the houses that had flooded by then" {
  set_time_limit(4m)
  var sitting = Sitting(11)
  for (seconds, step, ice) in [(80, 2157, 162_629), (80, 2157, 162_629), (210, 4197, 278_737)] {
    sitting.run_to(seconds)
    expect sitting.try_again() and sitting.world.steps == opening + step
    expect sitting.world.ice.arrived == ice and sitting.flooded() == [8, 9]
  }

  while sitting.world.season().year == 1 {
    expect sitting.retry.is_offered()
    sitting.step()
  }

  while sitting.keystone() is none {
    expect not sitting.try_again()
    sitting.step()
  }

  began = sitting.world.steps
  sitting.run(1)
  expect sitting.try_again() and sitting.world.steps == began
}

test "an arch that melts through and locks again begins no new jam" {
  set_time_limit(2m)
  var sitting = Sitting(7), has_fallen = false
  sitting.run_to(171)
  began = sitting.retry.outset?.world.steps
  for _ in 0..6 * steps_per_second {
    sitting.step()
    has_fallen = has_fallen or sitting.keystone() is none
  }

  expect has_fallen and sitting.keystone() is not none
  expect sitting.try_again() and sitting.world.steps == began
}

test "an arch begins a jam after two clear seconds, and not a step sooner" {
  var sitting = Sitting(11)
  _ = sitting.run_until(:jammed)
  (clear, is_new) = each((0, false), (59, false), (60, true))
  var retry = Retry { arch_seen: sitting.world.steps - clear - 1 }
  retry.follow(sitting.world, sitting.advice)
  expect retry.is_offered() == is_new
}

test "the advice doesn't speak of trapped water if the ring has since been opened" {
  set_time_limit(2m)
  var sitting = Sitting(11)
  sitting.run_to(34)
  order_ring(edit sitting.world, 34, 13)
  sitting.run_to(80)
  expect sitting.try_again() and sitting.advice.shown == :upper_trapped_and_jammed
  expect sitting.world.choose_run(cell(34, 14), cell(34, 14)) == :take_up(1)
  expect sitting.try_again() and sitting.advice.shown == :upper_flooded
  expect sitting.run_until(:jammed) <= 3 * steps_per_second
}
