// Keeps the moment when the bend's latest jam began, so that the player can try it again.
import ../river/current { steps_per_second }
import ../river/jams
import ../river/world { World }
import ./advice { Advice }

// An arch that locks before the bend has had none for this long is part of the same jam.
const clear_steps = 2 * steps_per_second

data Outset { world: World, advice: Advice }

// `arch_seen` is the latest step at which the bend had an arch.
pub type Retry { outset: Outset? = none, arch_seen: Int? = none }

pub fn Retry.new() -> Retry { Retry {} }

pub fn Retry.is_offered(self) -> Bool { @outset is not none }

// Call this after each step, once the advice has followed it.
pub fn Retry.follow(edit self, world: World, advice: Advice) {
  if @outset is some(outset) and outset.world.season().year != world.season().year {
    @outset = none
  }

  if not world.ice.arches.any(arch => jams.site_of(arch, world.ice) == :bend) { return }
  is_same_jam = @arch_seen is some(step) and world.steps - step <= clear_steps
  if not is_same_jam { @outset = Outset { world, advice } }
  @arch_seen = world.steps
}

// Returns false if this spring has had no jam.
pub fn Retry.go_back(edit self, edit world: World, edit advice: Advice) -> Bool {
  outset = @outset else return false
  is_unchanged = has_same_plan(world, outset.world)
  world.go_back(outset.world)
  advice = if is_unchanged { outset.advice } else { outset.advice.reconsidered(world) }
  @arch_seen = world.steps
  true
}

// Whether the player has changed no post or bag. The villagers' laying one is no change.
fn has_same_plan(now: World, then: World) -> Bool {
  now.ice.footings.posts == then.ice.footings.posts
    and now.bags.laid + now.bags.ordered == then.bags.laid + then.bags.ordered
}
