// Keeps the moment when the bend's latest jam began, so that the player can try it again.
import ../river/current { bed, steps_per_second }
import ../river/jams
import ../river/world { World, steps_per_bag }
import ../rules/grid { Cell }
import ./advice { Advice }

// An arch that locks before the bend has had none for this long is part of the same jam.
const clear_steps = 2 * steps_per_second

// `has_wet_gap` says that water got to the cell of a bag that was waiting then, before it was laid.
data Outset { world: World, advice: Advice, has_wet_gap: Bool = false }

// `arch_seen` is the latest step at which the bend had an arch.
pub type Retry { outset: Outset? = none, arch_seen: Int? = none }

pub fn Retry.new() -> Retry { Retry {} }

pub fn Retry.is_offered(self) -> Bool { @outset is not none }

// Call this after each step, once the advice has followed it.
pub fn Retry.follow(edit self, world: World, advice: Advice) {
  if @outset is some(outset) and outset.world.season().year != world.season().year {
    @outset = none
  }

  if world.ice.arches.any(arch => jams.site_of(arch, world.ice) == :bend) {
    is_same_jam = @arch_seen is some(step) and world.steps - step <= clear_steps
    if not is_same_jam { @outset = Outset { world, advice } }
    @arch_seen = world.steps
  }

  if edit @outset is some(outset) { outset.watch_gaps(world) }
}

fn Outset.watch_gaps(edit self, now: World) {
  for turn, cell in @world.bags.ordered {
    is_gap = now.steps - @world.steps <= (turn + 1) * steps_per_bag
    if is_gap and is_getting_wet(cell, now) { @has_wet_gap = true }
  }
}

// Whether a cell has water, or could get some from beside it or from a floe. If not, a bag there
// changes nothing.
fn is_getting_wet(cell: Cell, world: World) -> Bool {
  depths = world.water.depths[..]
  is_above = grid.sides(cell).any(side => {
    depths[side] > 0
      and bed(world.valley, world.bags, side) + depths[side] > world.valley.heights[cell]
  })

  depths[cell] > 0 or is_above or world.ice.floes.any(floe => floe.cell == cell)
}

// Returns false if this spring has had no jam.
pub fn Retry.go_back(edit self, edit world: World, edit advice: Advice) -> Bool {
  edit outset = @outset else return false
  if not has_same_plan(world, outset.world) {
    world.go_back(outset.world)
    advice = outset.advice.reconsidered(world)
  } else if outset.has_wet_gap {
    // The spring has to come out the same, which it wouldn't if those bags were there any sooner.
    (world, advice) = (copy outset.world, copy outset.advice)
  } else {
    // Any bags that are still waiting will be laid sooner now, and later tries have to match this
    // one.
    world.go_back(outset.world)
    (outset.world, advice) = (world, outset.advice)
  }

  @arch_seen = world.steps
  true
}

// Whether the player has changed no post or bag. The villagers' laying one is no change.
fn has_same_plan(now: World, then: World) -> Bool {
  now.ice.footings.posts == then.ice.footings.posts
    and now.bags.laid + now.bags.ordered == then.bags.laid + then.bags.ordered
}
