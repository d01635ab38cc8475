// A slow, plain account of trapped water, and what the advice may say of it. It shares no code
// with floods.stet.
import random
import ../helpers/defenses { cell, order_ring, order_wall, sides_of }
import ../helpers/play { Playable, Player, steps_in, with_fence }
import ../page/sitting { Sitting }
import ../river/villages { Village }
import ../river/world { World }
import ../rules/grid { Cell, column_of }
import ./alarms { bend_head }
import ./lines { is_true }

// Levels here are true ones, which allow for the valley's fall of 20 mm a column.
fn true_bed(place: Cell, world: World) -> Int {
  world.valley.heights[place]
    + (if world.bags.laid.has(place) { 800 } else { 0 })
    - 20 * column_of(place)
}

fn true_level(place: Cell, world: World) -> Int {
  true_bed(place, world) + world.water.depths[place]
}

// The cells round a pond that spreads from a house at some level, or none if it finds the river.
fn shore_of(home: Cell, level: Int, world: World) -> List<Cell>? {
  var seen = Set.of([home]), edge: List<Cell> = [home], shore = List<Cell>()
  while edge.pop() is some(place) {
    if world.valley.is_channel[place] { return none }
    for next in grid.sides(place).filter(side => seen.add(side)) {
      if true_bed(next, world) < level { edge.push(next) } else { shore.push(next) }
    }
  }

  shore
}

// The house's water is a pond with a dry shore, part of which is bags.
fn is_plainly_trapped(home: Cell, world: World) -> Bool {
  shore = shore_of(home, true_level(home, world), world) else return false
  shore.any(place => world.bags.laid.has(place))
    and shore.all(place => world.water.depths[place] == 0)
}

// The river is well above the doorstep, and whatever is in the way.
fn is_plainly_reached(home: Cell, world: World) -> Bool {
  level = true_level(world.valley.midstream[column_of(home)], world) - 100
  level > true_bed(home, world) + 40 and shore_of(home, level, world) is none
}

// The steps for which each of these has been so in a village.
data Spells { trapped: Int = 0, reached: Int = 0, dry: Int = 0 }

fn Spells.next(self, village: Village, world: World) -> Spells {
  homes = world.houses.filter(house => house.village == village).map(house => house.cell)
  wet = homes.filter(home => world.water.depths[home] > 40)
  is_trapped = not wet.is_empty() and wet.all(home => is_plainly_trapped(home, world))
  Spells {
    trapped: if is_trapped { @trapped + 1 } else { 0 },
    reached: if wet.any(home => is_plainly_reached(home, world)) { @reached + 1 } else { 0 },
    dry: if homes.all(home => world.water.depths[home] <= 30) { @dry + 1 } else { 0 },
  }
}

// Now and then the player rings a wet house, perhaps on just three sides, or takes up a bag.
fn meddle(edit sitting: Sitting, edit rng: random.Rng) {
  if rng.chance(0.003) and rng.choice(sitting.wet_places()) is some((column, row)) {
    gap = rng.below(8)
    for k, side in sides_of(column, row) {
      if k != gap and not sitting.world.bags.has(side) { _ = sitting.world.choose_run(side, side) }
    }
  }

  if rng.chance(0.0005) and rng.choice(sitting.world.bags.laid) is some(laid) {
    bag = copy laid
    expect sitting.world.choose_run(bag, bag) == :take_up(1)
  }
}

test "wherever the bags go, only the river's own water is blamed on a jam or names a surge" {
  set_time_limit(10m)
  spring = each(0..32)
  fences: List<Int?> = [none, 28, 52, 80]
  var sitting = with_fence(spring, fences[spring % 4]), rng = random.new(spring)
  if rng.chance(0.5) { order_wall(edit sitting.world) }

  // This ring is the first to be overtopped.
  order_ring(edit sitting.world, 22, 13)
  var spells = [Spells {}, Spells {}], high_water_seen: Int? = none, player = Player.idle
  for step in 0..steps_in(110s) {
    if step == steps_in(60s) { player = :watchful(1s * rng.below(16)) }
    meddle(edit sitting, edit rng)
    was = sitting.advice.shown
    sitting.take_turn(player, step)
    world = sitting.world
    line = sitting.advice.shown
    expect line.is_urgent or sitting.wet_places().is_empty()
    for k, village in Village.all {
      spells[k] = spells[k].next(village, world)
      names_bags = line.text.starts_with("Your bags have trapped water in {village.title}")
      if spells[k].trapped > steps_in(2s) {
        expect names_bags or line == :surging or not line.text.contains(village.title)
      }

      if spells[k].reached > steps_in(4s) or spells[k].dry > steps_in(3s) { expect not names_bags }
    }

    is_jam_flooding = line == :jam_floods_upper and spells[0].trapped <= steps_in(2s)
    if bend_head(world) is some(head) and (head > 600 or is_jam_flooding) {
      high_water_seen = world.steps
    }

    if line == :surging and was != :surging { expect is_true(line, world, high_water_seen) }
  }
}
