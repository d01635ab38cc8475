// Whether a village is flooded, and whether that's the river or only water that the bags have
// trapped.
import ../river/current
import ../river/jams { Site }
import ../river/villages { House, Village }
import ../river/world { World }
import ./blame { jam_to_blame }
import ./harms { has_only_trapped_water }
import ./lines { Line }

// Water laps on and off a doorstep, so a flood isn't over until there are this many millimeters to
// spare.
const safe_freeboard = 30

// Ripples lap over a bag's top, so the river has to stay below it or above it for this long before
// the advice changes its mind.
pub const lapping_steps = 2 * current.steps_per_second

// Trapped water laps too, so it hasn't gone until it's this many millimeters below the doorsteps.
const soaked_margin = 10

// A flood is either held on a village by a jam, or free to run off.
pub type Flood = dry | held(Site) | free

// Whether a flood is only water that the bags have trapped, or that has since been let out of them.
// `seen` is the latest step at which the river was getting to none of it.
pub type Pool = open | trapped(seen: Int) | let_out

// What's known of the water in one village.
pub data Watch { flood: Flood = :dry, pool: Pool = :open }

pub fn Watch.is_trapped(self) -> Bool { @pool is :trapped(_) }

// The flood that the river answers for.
pub fn Watch.river_flood(self) -> Flood {
  match @pool {
    :open => @flood
    :trapped(_) => :dry
    :let_out => :free
  }
}

pub fn Watch.updated(self, village: Village, world: World, shown: Line) -> Watch {
  claim if has_only_trapped_water(village, world) { result.is_trapped() }

  flood = flood_in(village, world, @flood)
  if flood == :dry { return Watch {} }

  homes = village.houses()
  wet = homes.filter(home => home.is_awash(world.water))
  if not wet.is_empty() {
    return Watch { flood, pool: pool_at(wet, world, @pool, shown.flood == village) }
  }

  has_soaked_away =
    homes.all(home => world.water.depths[home.cell] <= villages.doorstep - soaked_margin)
  if @pool != :open and has_soaked_away { Watch {} } else { Watch { flood, pool: @pool } }
}

// `is_named` says that the advice is still speaking of the river's flood at these houses.
fn pool_at(wet: [House], world: World, was: Pool, is_named: Bool) -> Pool {
  is_shut_off = wet.all(home => home.is_shut_off(world.valley, world.bags))
  if was == :open and not is_shut_off { return :open }
  if not wet.any(home => home.is_reached(world.water, world.valley, world.bags)) {
    return if is_shut_off { :trapped(world.steps) } else { :let_out }
  }

  may_be_ripple = was is :trapped(seen) and world.steps - seen < lapping_steps
  if is_shut_off and may_be_ripple and not is_named { was } else { :open }
}

fn flood_in(village: Village, world: World, was: Flood) -> Flood {
  spare = villages.freeboard(village, world.water, world.valley, world.bags)
  if spare >= safe_freeboard or (spare > 0 and was == :dry) { return :dry }
  blamed: Site? = if was is :held(site) { site } else { none }
  if jam_to_blame(village, world, blamed) is some(site) { :held(site) } else { :free }
}
