import random
import ../helpers/defenses {
  Place, cell, order_ring, order_wall, order_wall_and_rings, sides_of, take_up_bag, toggle_fence,
}
import ../helpers/play { Playable, Player, steps_in, with_fence, with_wall_and_rings }
import ../rules/grid { Cell }
import ./sitting { Sitting }

const prompt = Player.watchful(4s)

// The line that's shown after each step.
fn lines_during(edit sitting: Sitting, time: Duration, player: Player = :idle) -> List<Line> {
  var lines = List<Line>()
  for step in 0..steps_in(time) {
    sitting.take_turn(player, step)
    lines.push(sitting.advice.shown)
  }

  lines
}

// Each line that a spring shows, in the order that they first come, but for the bridge's.
fn lines_of(take start: Sitting, player: Player) -> List<Line> {
  var sitting = start, seen = List<Line>()
  for line in lines_during(edit sitting, 220s, player: player) {
    if line != :choked and not seen.has(line) { seen.push(line) }
  }

  seen
}

test "the advice follows a jam from its first arch to its surge, and on to the end of the spring" {
  set_time_limit(2m)
  expect lines_of(Sitting(1), :idle) == [
    :running, :jammed, :dammed, :jam_floods_upper, :surging, :lower_flooded,
    :lower_flooded_and_jammed, :melting, :over,
  ]
  expect lines_of(Sitting(12), prompt) == [:running, :jammed, :moving, :melting, :over]
}

// The advice at the moment that a village's first house floods.
fn first_warning(take start: Sitting, player: Player, village: Village) -> Line {
  var sitting = start
  expect sitting.run_until(220s, now => now.world.flooded_in(village) > 0, player: player)
  sitting.advice.shown
}

test "the advice blames the posts when the water behind them floods a village" {
  set_time_limit(2m)
  warning = first_warning(with_fence(12, 52), prompt, :upper)
  expect warning.is_urgent and warning.text.starts_with("Your posts are holding the water back")

  // Here the bend has jammed again, but holds back little.
  expect first_warning(with_fence(15, 52), prompt, :upper) == :posts_flood_upper
  for fence in [67, 80] {
    expect first_warning(with_fence(12, fence), prompt, :lower) == :posts_flood_lower
  }
}

test "the advice doesn't blame the posts for what the bend does" {
  set_time_limit(2m)
  expect first_warning(with_fence(12, 52), :idle, :upper) == :jam_floods_upper
  expect first_warning(Sitting(12), :idle, :lower) == :lower_flooded
}

test "the advice stays as it is when an arch melts through and locks again" {
  set_time_limit(2m)
  var sitting = Sitting(7), has_fallen = false
  sitting.run_to(171s)
  for _ in 0..steps_in(6s) {
    sitting.step()
    has_fallen = has_fallen or sitting.world.ice.arches.is_empty()
    expect sitting.advice.shown == :jam_floods_upper
  }

  expect has_fallen
}

test "a line that has been read changes as soon as the posts are pulled, even in a pause" {
  var sitting = with_fence(12, 52)
  sitting.run_to(20s, player: prompt)
  expect sitting.advice.shown == :caught
  toggle_fence(edit sitting.world)
  sitting.advice.follow(sitting.world)
  expect sitting.advice.shown == :moving
}

// What a player should be able to see if a line is true. A flood has reached a village if its sign
// has next to nothing to spare. `high_water_seen` is the latest step when the bend held back high
// water.
fn is_true(line: Line, world: World, high_water_seen: Int?) -> Bool {
  sites = world.ice.arches.map(arch => jams.site_of(arch, world.ice))
  reached = Village.all.filter(
    village => villages.freeboard(village, world.water, world.valley, world.bags) <= 30
  )
  has_bags = not world.bags.laid.is_empty()
  match line {
    :jammed | :dammed => sites.has(:bend)
    :caught => sites.has(:posts)
    :choked => sites.has(:bridge)
    :running | :melting => sites.is_empty()
    :moving => not sites.has(:bend)
    :over => world.season().is_over()
    :surging => current.stage(world.water, world.valley, 58) > 150
      or (high_water_seen is some(step) and 0 < world.steps - step <= steps_in(12s))
    :jam_floods_upper | :upper_flooded_and_jammed => reached.has(:upper) and sites.has(:bend)
    :posts_flood_upper => reached.has(:upper) and sites.has(:posts)
    :bridge_floods_upper => reached.has(:upper) and sites.has(:bridge)
    :upper_flooded => reached.has(:upper) and not sites.has(:bend)
    :posts_flood_lower | :posts_spill_lower => reached.has(:lower) and sites.has(:posts)
    :lower_flooded => reached.has(:lower)
    :lower_flooded_and_jammed => reached.has(:lower) and sites.has(:bend)
    :upper_trapped | :upper_trapped_and_jammed => reached.has(:upper) and has_bags
    :lower_trapped | :lower_trapped_and_jammed => reached.has(:lower) and has_bags
  }
}

test "however a spring is played, the advice can be read, doesn't waver, and is urgent in a flood" {
  set_time_limit(10m)
  var sitting = with_fence(each(12, 15), each(none, some(28), some(52), some(80)))
  player = each(Player.idle, prompt)
  var stood = 0, untrue_for = 0, high_water_seen: Int? = none

  // These are the changes of line since an arch last locked or fell, so the water made them all.
  var changes = Set<(Line, Line)>()
  for step in 0..steps_in(225s) {
    (was, arch_count) = (sitting.advice.shown, sitting.world.ice.arches.size)
    sitting.take_turn(player, step)
    world = sitting.world
    line = sitting.advice.shown
    stood += 1
    expect line.is_urgent or sitting.wet_places().is_empty()
    if bend_head(world) is some(head) and (head > 600 or line == :jam_floods_upper) {
      high_water_seen = world.steps
    }

    untrue_for = if is_true(line, world, high_water_seen) { 0 } else { untrue_for + 1 }
    expect stood < steps_in(2s) or untrue_for <= steps_in(500ms)
    if world.ice.arches.size != arch_count { changes = Set() }
    if line == was { continue }

    expect stood >= steps_in(2s) or (line.is_urgent and not was.is_urgent)
    expect untrue_for == 0 and not changes.has((was, line))
    changes.add((was, line))
    stood = 0
  }
}

// The lines that are shown at each step of the ten seconds after the first jam's last arch falls.
fn lines_after_first_jam(take start: Sitting, player: Player) -> List<Line> {
  var sitting = start
  sitting.run_to_jam()
  sitting.run_out_jam(player: player)
  lines_during(edit sitting, 10s, player: player)
}

test "a surge is named within three seconds of high water being let go, until it arrives" {
  set_time_limit(4m)
  player = each(Player.idle, Player.watchful(8s), Player.watchful(18s))
  lines = lines_after_first_jam(Sitting(each(11..=14)), player)
  expect lines[steps_in(3s) - 1..steps_in(6s)].all(line => line == :surging)
  expect lines[steps_in(6s)..].all(line => line is :surging | :lower_flooded)
}

test "no surge is named for low water, or with posts below the bend, but posts above don't count" {
  set_time_limit(2m)
  expect not lines_after_first_jam(Sitting(12), prompt).has(:surging)
  expect not lines_after_first_jam(with_fence(12, 52), :watchful(18s)).has(:surging)
  lines = lines_after_first_jam(with_fence(12, 21), :watchful(18s))
  expect lines[..steps_in(3s)].has(:surging)
}

test "every surge of a spring is named in time, whatever else is flooded" {
  set_time_limit(4m)
  var sitting = with_fence(each(11..=14), each(none, some(28))), due: Int? = none
  for step in 0..steps_in(220s) {
    was_high = sitting.is_jammed() and sitting.advice.shown.text.starts_with("The water is high")
    sitting.step()
    if sitting.is_jammed() or sitting.advice.shown == :surging {
      due = none
    } else if was_high {
      due = step + steps_in(3s)
    }

    expect due != step
  }
}

test flood_line {
  :held(:bridge), :dry, true, false, false       => :bridge_floods_upper
  :held(:bend), :held(:posts), true, true, false => :jam_floods_upper
  :held(:posts), :held(:posts), true, true, true => :posts_spill_lower
  :free, :dry, true, false, true                 => :upper_flooded_and_jammed
  :free, :free, false, true, false               => :lower_flooded
  :dry, :dry, true, true, true                   => none
}

// Each line of a year with no play, and the step after the page opens at which it comes.
fn timetable(spring: Int) -> List<(Int, Line)> {
  var sitting = Sitting(spring), changes = List<(Int, Line)>()
  for step in 1..steps_in(222s) {
    was = sitting.advice.shown
    sitting.step()
    if sitting.advice.shown != was { changes.push((step, sitting.advice.shown)) }
  }

  changes
}

test "with no bags and no play, each line comes at its usual moment" {
  set_time_limit(2m)
  expect timetable(11) == [
    (195, :jammed), (461, :dammed), (772, :jam_floods_upper), (1068, :surging),
    (1270, :lower_flooded), (1914, :running), (2157, :jammed), (2425, :dammed),
    (2683, :jam_floods_upper), (3048, :surging), (3236, :lower_flooded), (3974, :running),
    (4197, :jammed), (4452, :dammed), (4707, :jam_floods_upper), (5645, :surging),
    (5724, :lower_flooded), (6480, :over),
  ]
  expect timetable(12) == [
    (93, :jammed), (432, :dammed), (707, :jam_floods_upper), (1014, :surging),
    (1220, :lower_flooded), (1842, :running), (2181, :jammed), (2507, :dammed),
    (2746, :jam_floods_upper), (3114, :surging), (3304, :lower_flooded),
    (3987, :lower_flooded_and_jammed), (4047, :jammed), (4272, :dammed), (4495, :jam_floods_upper),
    (4878, :surging), (5062, :lower_flooded), (5798, :melting), (6000, :over),
  ]
}

// Orders a ring some time after its house floods, and a fifth of a second to see that it has.
fn ring_late(edit sitting: Sitting, column: Int, row: Int, after: Duration) {
  expect sitting.run_until(1m, now => now.wet_places().has((column, row)))
  sitting.run(after + 200ms)
  order_ring(edit sitting.world, column, row)
}

const trapped_in_alderby =
  "Your bags have trapped water in Alderby. Take one up once the river is down."

test "a jam is blamed for water that's coming over a ring, and not for what it has left there" {
  set_time_limit(2m)
  var sitting = with_wall_and_rings(11)
  sitting.run_to(40s)
  expect sitting.advice.shown.text
    == "The water is high behind the jam, and has reached Alderby. Plant posts, then cut it."
  sitting.run_to(78s)
  expect sitting.advice.shown.text
    == "Your bags have trapped water in Alderby, and the bend has jammed. Send the digger."
  sitting.run_to(85s)
  expect sitting.advice.shown.text
    == "The water is high behind the jam. Plant posts just below the bend before you cut it."
  expect sitting.wet_places() == [(22, 13)]
  sitting.run_to(98s)
  expect sitting.advice.shown.text == Line.jam_floods_upper.text
}

test "Netherby's flood comes before water that's trapped in Alderby, and posts aren't blamed" {
  set_time_limit(2m)
  var sitting = with_wall_and_rings(11)
  for row in [20, 23] { expect sitting.world.toggle_post(cell(52, row)) }
  sitting.run_to(60s)
  line = sitting.advice.shown.text
  expect sitting.wet_places().size == 10 and sitting.wet_places()[0] == (22, 13)
  expect line == "The flood has reached Netherby."
}

test "the advice names water that a late ring has trapped, until a bag is taken up" {
  set_time_limit(2m)
  var sitting = Sitting(11)
  ring_late(edit sitting, 34, 13, 6s)
  sitting.run_to(66s)
  expect sitting.advice.shown.text == trapped_in_alderby
  expect (sitting.world.water.depths[cell(34, 13)] + 5) / 10 == 12
  take_up_bag(edit sitting.world, 34, 14)
  sitting.run_to(69s)
  expect sitting.advice.shown.text == Line.running.text and sitting.wet_places().is_empty()
  expect sitting.world.houses.any(house => house.cell == cell(34, 13) and house.was_flooded)
}

test "the advice names water that's trapped in Netherby, or in Alderby if it's in both" {
  set_time_limit(2m)
  var sitting = Sitting(11)
  is_in_both = each(false, true)
  if is_in_both { ring_late(edit sitting, 34, 13, 6s) }
  ring_late(edit sitting, 71, 19, 4s)
  sitting.run_to(67s)
  expect sitting.advice.shown.text
    == if is_in_both {
      trapped_in_alderby
    } else {
      "Your bags have trapped water in Netherby. Take one up once the river is down."
    }

  expect sitting.wet_places() == if is_in_both { [(34, 13), (71, 19)] } else { [(71, 19)] }
}

// The first jam has left water in the ring at (22, 13), and the second is about to begin.
fn before_second_jam() -> Sitting {
  var sitting = with_wall_and_rings(11)
  sitting.run_to(68s)
  sitting
}

// This player cuts the second jam while it's low.
const low_cutter = Player.watchful(3s)

test "no surge is named for cutting a low jam, while a ring has water in it" {
  set_time_limit(2m)
  var sitting = before_second_jam()
  expect not lines_during(edit sitting, 7s, player: low_cutter).has(:surging)
  expect sitting.is_jammed()
  expect not lines_during(edit sitting, 10s, player: low_cutter).has(:surging)
  expect not sitting.is_jammed() and sitting.advice.shown.text == trapped_in_alderby
  expect not lines_during(edit sitting, 17s, player: low_cutter).has(:surging)
  expect not sitting.advice.shown.is_urgent and sitting.wet_places().is_empty()
}

test "water that's let out of a ring isn't blamed on a low jam, and names no surge" {
  set_time_limit(2m)
  var sitting = before_second_jam()
  sitting.run_to(75s, player: low_cutter)
  (column, row) = each((22, 14), (23, 13))
  take_up_bag(edit sitting.world, column, row)
  lines = lines_during(edit sitting, 10s, player: low_cutter)
  expect not lines.has(:jam_floods_upper) and not lines.has(:surging)
  expect not sitting.advice.shown.is_urgent and sitting.wet_places().is_empty()
}

test "ripples at a bag's top don't make the advice waver" {
  set_time_limit(5m)

  // In each of these, the posts keep the river at about the top of the ring at (22, 13).
  late = Player.watchful(25s)
  (spring, fence, player) =
    each((11, 52, late), (17, 52, Player.idle), (30, 52, Player.idle), (38, 28, late))
  var sitting = with_fence(spring, fence)
  order_wall_and_rings(edit sitting.world)
  var changes = Map<(Line, Line), Int>()
  for step in 0..steps_in(200s) {
    was = sitting.advice.shown
    sitting.take_turn(player, step)
    line = sitting.advice.shown
    if (was.flood == :upper) == (line.flood == :upper) { continue }
    if changes.get((line, was)) is some(earlier) { expect step - earlier >= steps_in(4s) }
    changes[(was, line)] = step
  }

  expect changes.any((change, _) => change.1 == :upper_trapped)
}

const spilling =
  "Water is spilling past your posts into Netherby. Pulling them now would send a surge."

const pull_them_up =
  "Your posts are holding the water back, and it has reached Netherby. Pull them up."

// The advice follows each post at once, as it does in the page.
fn toggle_posts(edit sitting: Sitting, places: [Place]) {
  for (column, row) in places {
    expect sitting.world.toggle_post(cell(column, row))
    sitting.advice.follow(sitting.world)
  }
}

test "the advice warns against pulling posts that have caught a surge above Netherby" {
  set_time_limit(2m)
  var sitting = Sitting(11)
  toggle_posts(edit sitting, [(62, 19), (62, 23)])
  sitting.run_to(50s)
  expect sitting.advice.shown.text == spilling and sitting.advice.shown.is_urgent
  sitting.run_to(70s)
  expect sitting.world.flooded_in(:lower) == 2
}

test "the advice says to pull posts that are level with Netherby, which spares most of it" {
  set_time_limit(2m)
  (pulls, flooded) = each((true, 2), (false, 9))
  posts = [(76, 24), (76, 28)]
  var sitting = Sitting(11)
  toggle_posts(edit sitting, posts)
  sitting.run_to(8.7s)
  sitting.world.dig(cell(45, 33))
  sitting.run_to(34s)
  expect sitting.advice.shown.text == pull_them_up
  sitting.run_to(35s)
  if pulls { toggle_posts(edit sitting, posts) }
  sitting.run_to(70s)
  expect sitting.world.flooded_in(:lower) == flooded
}

test "the advice says to pull posts from column 66 on, and not in column 65" {
  set_time_limit(2m)
  (fence, line) = each((65, spilling), (66, pull_them_up))
  lines = lines_of(with_fence(11, fence), :idle).map(shown => Text(shown.text))
  expect lines.filter(shown => shown == spilling or shown == pull_them_up) == [line]
}

test "the warning against pulling stays when its arch melts through and locks again" {
  set_time_limit(2m)
  var sitting = with_fence(11, 70), has_fallen = false
  toggle_posts(edit sitting, [(62, 19), (62, 23)])
  sitting.run_to(190s)
  for _ in 0..steps_in(500ms) {
    sitting.step()
    has_fallen = has_fallen or not would_pulling_surge(sitting.world.ice)
    expect sitting.advice.shown.text == spilling and jams.has_arch(:posts, sitting.world.ice)
  }

  expect has_fallen and would_pulling_surge(sitting.world.ice)
}

// The rest is a slow, plain account of trapped water, and what the advice may say of it. Levels
// here are true ones, which allow for the valley's fall of 20 mm a column.
fn true_bed(place: Cell, world: World) -> Int {
  world.valley.heights[place]
    + (if world.bags.laid.has(place) { 800 } else { 0 })
    - 20 * column_of(place)
}

fn true_level(place: Cell, world: World) -> Int {
  true_bed(place, world) + world.water.depths[place]
}

// The cells round a pond that spreads from a house at some level, or none if it finds the river.
fn shore_of(home: Cell, level: Int, world: World) -> List<Cell>? {
  var seen = Set.of([home]), edge: List<Cell> = [home], shore = List<Cell>()
  while edge.pop() is some(place) {
    if world.valley.is_channel[place] { return none }
    for next in grid.sides(place).filter(side => seen.add(side)) {
      if true_bed(next, world) < level { edge.push(next) } else { shore.push(next) }
    }
  }

  shore
}

// The house's water is a pond with a dry shore, part of which is bags.
fn is_plainly_trapped(home: Cell, world: World) -> Bool {
  shore = shore_of(home, true_level(home, world), world) else return false
  shore.any(place => world.bags.laid.has(place))
    and shore.all(place => world.water.depths[place] == 0)
}

// The river is well above the doorstep, and whatever is in the way.
fn is_plainly_reached(home: Cell, world: World) -> Bool {
  level = true_level(world.valley.midstream[column_of(home)], world) - 100
  level > true_bed(home, world) + 40 and shore_of(home, level, world) is none
}

// The steps for which each of these has been so in a village.
data Spells { trapped: Int = 0, reached: Int = 0, dry: Int = 0 }

fn Spells.next(self, village: Village, world: World) -> Spells {
  homes = world.houses.filter(house => house.village == village).map(house => house.cell)
  wet = homes.filter(home => world.water.depths[home] > 40)
  is_trapped = not wet.is_empty() and wet.all(home => is_plainly_trapped(home, world))
  Spells {
    trapped: if is_trapped { @trapped + 1 } else { 0 },
    reached: if wet.any(home => is_plainly_reached(home, world)) { @reached + 1 } else { 0 },
    dry: if homes.all(home => world.water.depths[home] <= 30) { @dry + 1 } else { 0 },
  }
}

// Now and then the player rings a wet house, perhaps on just three sides, or takes up a bag.
fn meddle(edit sitting: Sitting, edit rng: random.Rng) {
  if rng.chance(0.003) and rng.choice(sitting.wet_places()) is some((column, row)) {
    gap = rng.below(8)
    for k, side in sides_of(column, row) {
      if k != gap and not sitting.world.bags.has(side) { _ = sitting.world.choose_run(side, side) }
    }
  }

  if rng.chance(0.0005) and rng.choice(sitting.world.bags.laid) is some(laid) {
    bag = copy laid
    expect sitting.world.choose_run(bag, bag) == :take_up(1)
  }
}

test "wherever the bags go, only the river's own water is blamed on a jam or names a surge" {
  set_time_limit(10m)
  spring = each(0..32)
  fences: List<Int?> = [none, 28, 52, 80]
  var sitting = with_fence(spring, fences[spring % 4]), rng = random.new(spring)
  if rng.chance(0.5) { order_wall(edit sitting.world) }

  // This ring is the first to be overtopped.
  order_ring(edit sitting.world, 22, 13)
  var spells = [Spells {}, Spells {}], high_water_seen: Int? = none, player = Player.idle
  for step in 0..steps_in(110s) {
    if step == steps_in(60s) { player = :watchful(1s * rng.below(16)) }
    meddle(edit sitting, edit rng)
    was = sitting.advice.shown
    sitting.take_turn(player, step)
    world = sitting.world
    line = sitting.advice.shown
    expect line.is_urgent or sitting.wet_places().is_empty()
    for k, village in Village.all {
      spells[k] = spells[k].next(village, world)
      names_bags = line.text.starts_with("Your bags have trapped water in {village.title}")
      if spells[k].trapped > steps_in(2s) {
        expect names_bags or line == :surging or not line.text.contains(village.title)
      }

      if spells[k].reached > steps_in(4s) or spells[k].dry > steps_in(3s) { expect not names_bags }
    }

    is_jam_flooding = line == :jam_floods_upper and spells[0].trapped <= steps_in(2s)
    if bend_head(world) is some(head) and (head > 600 or is_jam_flooding) {
      high_water_seen = world.steps
    }

    if line == :surging and was != :surging { expect is_true(line, world, high_water_seen) }
  }
}

test "the advice names ice at the bridge, until the bend jams" {
  set_time_limit(2m)
  var sitting = Sitting(1)
  sitting.run_to(70s)
  expect sitting.advice.shown.text
    == "Ice has locked against the bridge. The digger can cut it free."
  expect not sitting.advice.shown.is_urgent
  sitting.run_to(80s)
  expect sitting.advice.shown.text
    == "The bend has jammed. Send the digger to the cell where the lines meet."
}

test "the line about water that's trapped in Netherby gives way to one that asks for the digger" {
  set_time_limit(2m)
  var sitting = Sitting(11)
  sitting.run_to(46.5s)
  order_ring(edit sitting.world, 71, 19)
  sitting.run_to(62s)
  line = sitting.advice.shown.text
  expect line == "Your bags have trapped water in Netherby. Take one up once the river is down."
  expect sitting.run_until(20s, now => now.advice.shown.text != line)
  expect sitting.advice.shown.is_urgent and sitting.is_jammed()
  expect sitting.advice.shown.text
    == "Your bags have trapped water in Netherby, and the bend has jammed. Send the digger."
}
