import random
import ../river/current { steps_per_second }
import ../river/defenses {
  cell, order_ring, order_wall, order_wall_and_rings, place_of, sides_of, take_up_bag, toggle_fence,
}
import ../rules/grid { Cell }

// A player may plant two posts in one column as the page opens, and may go for each keystone in
// the bend some seconds after it locks.
data Play { spring: Int, fence: Int? = none, digs_after: Int? = none }

fn Play.start(self) -> World {
  var world = World.under_way(@spring)
  if @fence is some(column) { toggle_fence(edit world, column: column) }
  world
}

fn Play.step(self, edit world: World, edit advice: Advice) {
  due = world.ice.arches.first_where(arch => {
    @digs_after is some(delay)
      and jams.site_of(arch, world.ice) == :bend
      and world.steps - arch.formed_at >= delay * steps_per_second
  })

  if due is some(oldest) { world.dig(oldest.keystone) }
  world.step()
  advice.follow(world)
}

// Each line that a spring shows, in the order that they first come.
fn lines_of(play: Play) -> List<Situation> {
  var world = play.start(), seen = List<Situation>()
  var advice = Advice(world)
  for _ in 0..220 * steps_per_second {
    if advice.shown != :choked and not seen.has(advice.shown) { seen.push(advice.shown) }
    play.step(edit world, edit advice)
  }

  seen
}

test "the advice follows a jam from its first arch to its surge, and on to the end of the spring" {
  set_time_limit(2m)
  expect lines_of(Play { spring: 1 }) == [
    :running, :jammed, :dammed, :jam_floods_upper, :surging, :lower_flooded,
    :lower_flooded_and_jammed, :melting, :over,
  ]
  expect lines_of(Play { spring: 12, digs_after: 4 })
    == [:running, :jammed, :moving, :melting, :over]
}

// The advice at the moment that a village's first house floods.
fn first_warning(play: Play, village: Village) -> Situation {
  var world = play.start()
  var advice = Advice(world)
  while world.flooded_in(village) == 0 { play.step(edit world, edit advice) }
  advice.shown
}

test "the advice blames the posts when the water behind them floods a village" {
  set_time_limit(2m)
  warning = first_warning(Play { spring: 12, fence: 52, digs_after: 4 }, :upper)
  expect warning.is_urgent and warning.advice.starts_with("Your posts are holding the water back")

  // Here the bend has jammed again, but holds back little.
  expect first_warning(Play { spring: 15, fence: 52, digs_after: 4 }, :upper) == :posts_flood_upper
  for fence in [67, 80] {
    expect first_warning(Play { spring: 12, fence, digs_after: 4 }, :lower) == :posts_flood_lower
  }
}

test "the advice doesn't blame the posts for what the bend does" {
  set_time_limit(2m)
  expect first_warning(Play { spring: 12, fence: 52 }, :upper) == :jam_floods_upper
  expect first_warning(Play { spring: 12 }, :lower) == :lower_flooded
}

test "the advice stays as it is when an arch melts through and locks again" {
  set_time_limit(2m)
  play = Play { spring: 7 }
  var world = play.start()
  var advice = Advice(world), has_fallen = false
  for _ in 0..171 * steps_per_second { play.step(edit world, edit advice) }
  for _ in 0..6 * steps_per_second {
    play.step(edit world, edit advice)
    has_fallen = has_fallen or world.ice.arches.is_empty()
    expect advice.shown == :jam_floods_upper
  }

  expect has_fallen
}

test "a line that has been read changes as soon as the posts are pulled, even in a pause" {
  play = Play { spring: 12, fence: 52, digs_after: 4 }
  var world = play.start()
  var advice = Advice(world)
  for _ in 0..20 * steps_per_second { play.step(edit world, edit advice) }
  expect advice.shown == :caught
  for post in copy world.ice.footings.posts { expect world.toggle_post(post) }
  advice.follow(world)
  expect advice.shown == :moving
}

// What a player should be able to see if a line is true. A flood has reached a village if its sign
// has next to nothing to spare. `high_water_seen` is the latest step when the bend held back high
// water.
fn is_true(line: Situation, world: World, high_water_seen: Int?) -> Bool {
  sites = world.ice.arches.map(arch => jams.site_of(arch, world.ice))
  reached = Village.all.filter(
    village => villages.freeboard(village, world.water, world.valley, world.bags) <= 30
  )
  has_bags = not world.bags.laid.is_empty()
  match line {
    :jammed | :dammed => sites.has(:bend)
    :caught => sites.has(:posts)
    :choked => sites.has(:bridge)
    :running | :melting => sites.is_empty()
    :moving => not sites.has(:bend)
    :over => world.season().is_over()
    :surging => current.stage(world.water, world.valley, 58) > 150
      or (high_water_seen is some(step) and 0 < world.steps - step <= 12 * steps_per_second)
    :jam_floods_upper | :upper_flooded_and_jammed => reached.has(:upper) and sites.has(:bend)
    :posts_flood_upper => reached.has(:upper) and sites.has(:posts)
    :bridge_floods_upper => reached.has(:upper) and sites.has(:bridge)
    :upper_flooded => reached.has(:upper) and not sites.has(:bend)
    :posts_flood_lower | :posts_spill_lower => reached.has(:lower) and sites.has(:posts)
    :lower_flooded => reached.has(:lower)
    :lower_flooded_and_jammed => reached.has(:lower) and sites.has(:bend)
    :upper_trapped | :upper_trapped_and_jammed => reached.has(:upper) and has_bags
    :lower_trapped | :lower_trapped_and_jammed => reached.has(:lower) and has_bags
  }
}

test "however a spring is played, the advice can be read, doesn't waver, and is urgent in a flood" {
  set_time_limit(10m)
  play = Play {
    spring: each(12, 15),
    fence: each(none, some(28), some(52), some(80)),
    digs_after: each(none, some(4)),
  }

  var world = play.start()
  var advice = Advice(world), stood = 0, untrue_for = 0, high_water_seen: Int? = none

  // These are the changes of line since an arch last locked or fell, so the water made them all.
  var changes = Set<(Situation, Situation)>()
  for _ in 0..225 * steps_per_second {
    (was, arch_count) = (advice.shown, world.ice.arches.size)
    play.step(edit world, edit advice)
    stood += 1
    expect advice.shown.is_urgent or not world.houses.any(house => house.is_awash(world.water))
    if bend_head(world) is some(head) and (head > 600 or advice.shown == :jam_floods_upper) {
      high_water_seen = world.steps
    }

    untrue_for = if is_true(advice.shown, world, high_water_seen) { 0 } else { untrue_for + 1 }
    expect stood < 2 * steps_per_second or untrue_for <= steps_per_second / 2
    if world.ice.arches.size != arch_count { changes = Set() }
    if advice.shown == was { continue }

    expect stood >= 2 * steps_per_second or (advice.shown.is_urgent and not was.is_urgent)
    expect untrue_for == 0 and not changes.has((was, advice.shown))
    changes.add((was, advice.shown))
    stood = 0
  }
}

// The lines that are shown at each step of the ten seconds after the first jam's last arch falls.
fn lines_after_first_jam(play: Play) -> List<Situation> {
  var world = play.start()
  var advice = Advice(world)
  while not jams.has_arch(:bend, world.ice) { play.step(edit world, edit advice) }
  while jams.has_arch(:bend, world.ice) { play.step(edit world, edit advice) }
  var lines = List<Situation>()
  for _ in 0..10 * steps_per_second {
    play.step(edit world, edit advice)
    lines.push(advice.shown)
  }

  lines
}

test "a surge is named within three seconds of high water being let go, until it arrives" {
  set_time_limit(4m)
  lines =
    lines_after_first_jam(Play { spring: each(11..=14), digs_after: each(none, some(8), some(18)) })
  expect lines[3 * steps_per_second - 1..6 * steps_per_second].all(line => line == :surging)
  expect lines[6 * steps_per_second..].all(line => line is :surging | :lower_flooded)
}

test "no surge is named for low water, or with posts below the bend, but posts above don't count" {
  set_time_limit(2m)
  expect not lines_after_first_jam(Play { spring: 12, digs_after: 4 }).has(:surging)
  expect not lines_after_first_jam(Play { spring: 12, fence: 52, digs_after: 18 }).has(:surging)
  expect lines_after_first_jam(Play { spring: 12, fence: 21, digs_after: 18 })[..3
      * steps_per_second]
    .has(:surging)
}

test "every surge of a spring is named in time, whatever else is flooded" {
  set_time_limit(4m)
  play = Play { spring: each(11..=14), fence: each(none, some(28)) }
  var world = play.start()
  var advice = Advice(world), due: Int? = none
  for _ in 0..220 * steps_per_second {
    was_high =
      jams.has_arch(:bend, world.ice) and advice.shown.advice.starts_with("The water is high")
    play.step(edit world, edit advice)
    if jams.has_arch(:bend, world.ice) or advice.shown == :surging {
      due = none
    } else if was_high {
      due = world.steps + 3 * steps_per_second
    }

    expect due != world.steps
  }
}

test flood_warning {
  :held(:bridge), :dry, true, false       => :bridge_floods_upper
  :held(:bend), :held(:posts), true, true => :jam_floods_upper
  :free, :free, false, true               => :lower_flooded
  :dry, :dry, true, true                  => none
}

// Each line of a year with no play, and the step after the page opens at which it comes.
fn timetable(spring: Int) -> List<(Int, Situation)> {
  var world = World.under_way(spring)
  var advice = Advice(world), changes = List<(Int, Situation)>()
  for step in 1..222 * steps_per_second {
    was = advice.shown
    world.step()
    advice.follow(world)
    if advice.shown != was { changes.push((step, advice.shown)) }
  }

  changes
}

test "with no bags and no play, each line comes at its usual moment" {
  set_time_limit(2m)
  expect timetable(11) == [
    (195, :jammed), (461, :dammed), (772, :jam_floods_upper), (1068, :surging),
    (1270, :lower_flooded), (1914, :running), (2157, :jammed), (2425, :dammed),
    (2683, :jam_floods_upper), (3048, :surging), (3236, :lower_flooded), (3974, :running),
    (4197, :jammed), (4452, :dammed), (4707, :jam_floods_upper), (5645, :surging),
    (5724, :lower_flooded), (6480, :over),
  ]
  expect timetable(12) == [
    (93, :jammed), (432, :dammed), (707, :jam_floods_upper), (1014, :surging),
    (1220, :lower_flooded), (1842, :running), (2181, :jammed), (2507, :dammed),
    (2746, :jam_floods_upper), (3114, :surging), (3304, :lower_flooded),
    (3987, :lower_flooded_and_jammed), (4047, :jammed), (4272, :dammed), (4495, :jam_floods_upper),
    (4878, :surging), (5062, :lower_flooded), (5798, :melting), (6000, :over),
  ]
}

// A spring as the page plays it, with the step at which the page opened.
data Sitting { play: Play, world: World, advice: Advice, opened_at: Int }

fn Sitting.new(play: Play) -> Sitting {
  world = play.start()
  Sitting { play, advice: Advice(world), opened_at: world.steps, world }
}

// They're ordered a quarter of a second in. A few steps either way make another spring of it.
fn Sitting.with_wall_and_rings(play: Play) -> Sitting {
  var sitting = Sitting(play)
  sitting.run(steps_per_second / 4)
  order_wall_and_rings(edit sitting.world)
  sitting
}

fn Sitting.step(edit self) { @play.step(edit @world, edit @advice) }

fn Sitting.run(edit self, steps: Int) {
  for _ in 0..steps { @step() }
}

// Plays on until this many seconds after the page opened.
fn Sitting.line_at(edit self, seconds: Int) -> Text {
  @run(@opened_at + seconds * steps_per_second - @world.steps)
  @advice.shown.advice
}

fn Sitting.wet_places(self) -> List<(Int, Int)> {
  wet = @world.houses.filter(house => house.is_awash(@world.water))
  wet.map(house => place_of(house.cell))
}

// Orders a ring some seconds after its house floods, and a fifth of a second to see that it has.
fn Sitting.ring_late(edit self, column: Int, row: Int, seconds: Int) {
  while not @wet_places().has((column, row)) { @step() }
  @run(seconds * steps_per_second + steps_per_second / 5)
  order_ring(edit @world, column, row)
}

const trapped_in_alderby =
  "Your bags have trapped water in Alderby. Take one up once the river is down."

test "a jam is blamed for water that's coming over a ring, and not for what it has left there" {
  set_time_limit(2m)
  var sitting = Sitting.with_wall_and_rings(Play { spring: 11 })
  expect sitting.line_at(40)
    == "The water is high behind the jam, and has reached Alderby. Plant posts, then cut it."
  expect sitting.line_at(78)
    == "Your bags have trapped water in Alderby, and the bend has jammed. Send the digger."
  expect sitting.line_at(85)
    == "The water is high behind the jam. Plant posts just below the bend before you cut it."
  expect sitting.wet_places() == [(22, 13)]
  expect sitting.line_at(98) == Situation.jam_floods_upper.advice
}

test "Netherby's flood comes before water that's trapped in Alderby, and posts aren't blamed" {
  set_time_limit(2m)
  var sitting = Sitting.with_wall_and_rings(Play { spring: 11 })
  for row in [20, 23] { expect sitting.world.toggle_post(cell(52, row)) }
  line = sitting.line_at(60)
  expect sitting.wet_places().size == 10 and sitting.wet_places()[0] == (22, 13)
  expect line == "The flood has reached Netherby."
}

test "the advice names water that a late ring has trapped, until a bag is taken up" {
  set_time_limit(2m)
  var sitting = Sitting(Play { spring: 11 })
  sitting.ring_late(34, 13, seconds: 6)
  expect sitting.line_at(66) == trapped_in_alderby
  expect (sitting.world.water.depths[cell(34, 13)] + 5) / 10 == 12
  take_up_bag(edit sitting.world, 34, 14)
  expect sitting.line_at(69) == Situation.running.advice and sitting.wet_places().is_empty()
  expect sitting.world.houses.any(house => house.cell == cell(34, 13) and house.was_flooded)
}

test "the advice names water that's trapped in Netherby, or in Alderby if it's in both" {
  set_time_limit(2m)
  var sitting = Sitting(Play { spring: 11 })
  is_in_both = each(false, true)
  if is_in_both { sitting.ring_late(34, 13, seconds: 6) }
  sitting.ring_late(71, 19, seconds: 4)
  expect sitting.line_at(67)
    == if is_in_both {
      trapped_in_alderby
    } else {
      "Your bags have trapped water in Netherby. Take one up once the river is down."
    }

  expect sitting.wet_places() == if is_in_both { [(34, 13), (71, 19)] } else { [(71, 19)] }
}

// Every line that's shown until this many seconds after the page opened.
fn Sitting.lines_until(edit self, seconds: Int) -> Set<Situation> {
  var lines = Set<Situation>()
  while @world.steps < @opened_at + seconds * steps_per_second {
    @step()
    lines.add(@advice.shown)
  }

  lines
}

// The first jam has left water in the ring at (22, 13), and the second will be cut while it's low.
fn before_second_jam() -> Sitting {
  var sitting = Sitting.with_wall_and_rings(Play { spring: 11 })
  _ = sitting.line_at(68)
  sitting.play.digs_after = 3
  sitting
}

test "no surge is named for cutting a low jam, while a ring has water in it" {
  set_time_limit(2m)
  var sitting = before_second_jam()
  expect not sitting.lines_until(75).has(:surging) and jams.has_arch(:bend, sitting.world.ice)
  expect not sitting.lines_until(85).has(:surging) and not jams.has_arch(:bend, sitting.world.ice)
  expect sitting.line_at(85) == trapped_in_alderby
  expect not sitting.lines_until(102).has(:surging)
  expect not sitting.advice.shown.is_urgent and sitting.wet_places().is_empty()
}

test "water that's let out of a ring isn't blamed on a low jam, and names no surge" {
  set_time_limit(2m)
  var sitting = before_second_jam()
  _ = sitting.line_at(75)
  (column, row) = each((22, 14), (23, 13))
  take_up_bag(edit sitting.world, column, row)
  lines = sitting.lines_until(85)
  expect not lines.has(:jam_floods_upper) and not lines.has(:surging)
  expect not sitting.advice.shown.is_urgent and sitting.wet_places().is_empty()
}

test "ripples at a bag's top don't make the advice waver" {
  set_time_limit(5m)

  // In each of these, the posts keep the river at about the top of the ring at (22, 13).
  var sitting = Sitting(
    each(
      Play { spring: 11, fence: 52, digs_after: 25 },
      Play { spring: 17, fence: 52 },
      Play { spring: 30, fence: 52 },
      Play { spring: 38, fence: 28, digs_after: 25 },
    )
  )
  order_wall_and_rings(edit sitting.world)
  var changes = Map<(Situation, Situation), Int>()
  for step in 0..200 * steps_per_second {
    was = sitting.advice.shown
    sitting.step()
    line = sitting.advice.shown
    if (flood_of(was) == :upper) == (flood_of(line) == :upper) { continue }
    if changes.get((line, was)) is some(earlier) { expect step - earlier >= 4 * steps_per_second }
    changes[(was, line)] = step
  }

  expect changes.any((change, _) => change.1 == :upper_trapped)
}

const spilling =
  "Water is spilling past your posts into Netherby. Pulling them now would send a surge."

const pull_them_up =
  "Your posts are holding the water back, and it has reached Netherby. Pull them up."

fn Sitting.toggle_posts(edit self, places: [(Int, Int)]) {
  for (column, row) in places {
    expect @world.toggle_post(cell(column, row))
    @advice.follow(@world)
  }
}

test "the advice warns against pulling posts that have caught a surge above Netherby" {
  set_time_limit(2m)
  var sitting = Sitting(Play { spring: 11 })
  sitting.toggle_posts([(62, 19), (62, 23)])
  expect sitting.line_at(50) == spilling and sitting.advice.shown.is_urgent
  _ = sitting.line_at(70)
  expect sitting.world.flooded_in(:lower) == 2
}

test "the advice says to pull posts that are level with Netherby, which spares most of it" {
  set_time_limit(2m)
  (pulls, flooded) = each((true, 2), (false, 9))
  posts = [(76, 24), (76, 28)]
  var sitting = Sitting(Play { spring: 11 })
  sitting.toggle_posts(posts)
  sitting.run(87 * steps_per_second / 10)
  sitting.world.dig(cell(45, 33))
  expect sitting.line_at(34) == pull_them_up
  _ = sitting.line_at(35)
  if pulls { sitting.toggle_posts(posts) }
  _ = sitting.line_at(70)
  expect sitting.world.flooded_in(:lower) == flooded
}

test "the advice says to pull posts from column 66 on, and not in column 65" {
  set_time_limit(2m)
  (fence, line) = each((65, spilling), (66, pull_them_up))
  lines = lines_of(Play { spring: 11, fence }).map(shown => Text(shown.advice))
  expect lines.filter(shown => shown == spilling or shown == pull_them_up) == [line]
}

test "the warning against pulling stays when its arch melts through and locks again" {
  set_time_limit(2m)
  var sitting = Sitting(Play { spring: 11, fence: 70 }), has_fallen = false
  sitting.toggle_posts([(62, 19), (62, 23)])
  _ = sitting.line_at(190)
  for _ in 0..steps_per_second / 2 {
    sitting.step()
    has_fallen = has_fallen or not would_pulling_surge(sitting.world)
    expect sitting.advice.shown.advice == spilling and jams.has_arch(:posts, sitting.world.ice)
  }

  expect has_fallen and would_pulling_surge(sitting.world)
}

// The rest is a slow, plain account of trapped water, and what the advice may say of it. Levels
// here are true ones, which allow for the valley's fall of 20 mm a column.
fn true_bed(place: Cell, world: World) -> Int {
  world.valley.heights[place]
    + (if world.bags.laid.has(place) { 800 } else { 0 })
    - 20 * column_of(place)
}

fn true_level(place: Cell, world: World) -> Int {
  true_bed(place, world) + world.water.depths[place]
}

// The cells round a pond that spreads from a house at some level, or none if it finds the river.
fn shore_of(home: Cell, level: Int, world: World) -> List<Cell>? {
  var seen = Set.of([home]), edge: List<Cell> = [home], shore = List<Cell>()
  while edge.pop() is some(place) {
    if world.valley.is_channel[place] { return none }
    for next in grid.sides(place).filter(side => seen.add(side)) {
      if true_bed(next, world) < level { edge.push(next) } else { shore.push(next) }
    }
  }

  shore
}

// The house's water is a pond with a dry shore, part of which is bags.
fn is_plainly_trapped(home: Cell, world: World) -> Bool {
  shore = shore_of(home, true_level(home, world), world) else return false
  shore.any(place => world.bags.laid.has(place))
    and shore.all(place => world.water.depths[place] == 0)
}

// The river is well above the doorstep, and whatever is in the way.
fn is_plainly_reached(home: Cell, world: World) -> Bool {
  level = true_level(world.valley.midstream[column_of(home)], world) - 100
  level > true_bed(home, world) + 40 and shore_of(home, level, world) is none
}

// The steps for which each of these has been so in a village.
data Spells { trapped: Int = 0, reached: Int = 0, dry: Int = 0 }

fn Spells.next(self, village: Village, world: World) -> Spells {
  homes = world.houses.filter(house => house.village == village).map(house => house.cell)
  wet = homes.filter(home => world.water.depths[home] > 40)
  is_trapped = not wet.is_empty() and wet.all(home => is_plainly_trapped(home, world))
  Spells {
    trapped: if is_trapped { @trapped + 1 } else { 0 },
    reached: if wet.any(home => is_plainly_reached(home, world)) { @reached + 1 } else { 0 },
    dry: if homes.all(home => world.water.depths[home] <= 30) { @dry + 1 } else { 0 },
  }
}

// Now and then the player rings a wet house, perhaps on just three sides, or takes up a bag.
fn Sitting.meddle(edit self, edit rng: random.Rng) {
  if rng.chance(0.003) and rng.choice(@wet_places()) is some((column, row)) {
    gap = rng.below(8)
    for k, side in sides_of(column, row) {
      if k != gap and not @world.bags.has(side) { _ = @world.choose_run(side, side) }
    }
  }

  if rng.chance(0.0005) and rng.choice(@world.bags.laid) is some(laid) {
    bag = copy laid
    expect @world.choose_run(bag, bag) == :take_up(1)
  }
}

test "wherever the bags go, only the river's own water is blamed on a jam or names a surge" {
  set_time_limit(10m)
  spring = each(0..32)
  fences: List<Int?> = [none, 28, 52, 80]
  var sitting = Sitting(Play { spring, fence: fences[spring % 4] }), rng = random.new(spring)
  if rng.chance(0.5) { order_wall(edit sitting.world) }

  // This ring is the first to be overtopped.
  order_ring(edit sitting.world, 22, 13)
  var spells = [Spells {}, Spells {}], high_water_seen: Int? = none
  for step in 0..110 * steps_per_second {
    if step == 60 * steps_per_second { sitting.play.digs_after = rng.below(16) }
    sitting.meddle(edit rng)
    was = sitting.advice.shown
    sitting.step()
    world = sitting.world
    line = sitting.advice.shown
    expect line.is_urgent or sitting.wet_places().is_empty()
    for k, village in Village.all {
      spells[k] = spells[k].next(village, world)
      names_bags = line.advice.starts_with("Your bags have trapped water in {village.title}")
      if spells[k].trapped > 2 * steps_per_second {
        expect names_bags or line == :surging or not line.advice.contains(village.title)
      }

      if spells[k].reached > 4 * steps_per_second or spells[k].dry > 3 * steps_per_second {
        expect not names_bags
      }
    }

    is_jam_flooding = line == :jam_floods_upper and spells[0].trapped <= 2 * steps_per_second
    if bend_head(world) is some(head) and (head > 600 or is_jam_flooding) {
      high_water_seen = world.steps
    }

    if line == :surging and was != :surging { expect is_true(line, world, high_water_seen) }
  }
}

test "the advice names ice at the bridge, until the bend jams" {
  set_time_limit(2m)
  var sitting = Sitting(Play { spring: 1 })
  expect sitting.line_at(70) == "Ice has locked against the bridge. The digger can cut it free."
  expect not sitting.advice.shown.is_urgent
  expect sitting.line_at(80)
    == "The bend has jammed. Send the digger to the cell where the lines meet."
}

test "the line about water that's trapped in Netherby gives way to one that asks for the digger" {
  set_time_limit(2m)
  var sitting = Sitting(Play { spring: 11 })
  sitting.run(93 * steps_per_second / 2)
  order_ring(edit sitting.world, 71, 19)
  line = sitting.line_at(62)
  expect line == "Your bags have trapped water in Netherby. Take one up once the river is down."
  while sitting.advice.shown.advice == line { sitting.step() }
  expect sitting.advice.shown.is_urgent and jams.has_arch(:bend, sitting.world.ice)
  expect sitting.advice.shown.advice
    == "Your bags have trapped water in Netherby, and the bend has jammed. Send the digger."
}
