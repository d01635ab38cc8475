// Keeps the moment when the bend's latest jam began, so that the player can try it again.
import ../advice/advice { Advice }
import ../advice/harms { is_misleading }
import ../river/current { steps_per_second }
import ../river/jams
import ../river/season { year_steps }
import ../river/villages
import ../river/world { World, is_only_pushed_aside }
import ../rules/grid

// An arch that locks before the bend has had none for this long is part of the same jam.
const clear_steps = 2 * steps_per_second

type Outset { world: World, advice: Advice }
  claim is_warned(@world, @advice)

spec fn is_warned(world: World, advice: Advice) -> Bool {
  advice.shown.is_urgent or not villages.all_houses.any(house => house.is_awash(world.water))
}

// `arch_seen` is the latest step at which the bend had an arch.
pub type LatestJam { outset: Outset? = none, arch_seen: Int? = none }

pub fn LatestJam.new() -> LatestJam { LatestJam {} }

pub fn LatestJam.can_try_again(self) -> Bool { @outset is not none }

// Call this after each step, once the advice has followed it.
pub fn LatestJam.follow(edit self, world: World, advice: Advice) {
  proved require is_warned(world, advice)

  // The moment that's kept is in this spring. It's this one if a jam begins, and otherwise stays.
  spec has_arch = any arch in world.ice.arches { jams.site_of(arch, world.ice) == :bend }
  spec was_clear = not (old @arch_seen is some(step) and world.steps - step <= 60)
  claim @arch_seen == if has_arch { some(world.steps) } else { old @arch_seen }
  claim if has_arch and was_clear {
    @outset is some(kept) and identical(kept.world, world) and identical(kept.advice, advice)
  } else if old @outset is some(was) and was.world.steps / year_steps == world.steps / year_steps {
    @outset is some(kept)
      and identical(kept.world, was.world)
      and identical(kept.advice, was.advice)
  } else {
    @outset is none
  }

  if @outset is some(outset) and outset.world.season().year != world.season().year {
    @outset = none
  }

  if jams.has_arch(:bend, world.ice) {
    is_same_jam = @arch_seen is some(step) and world.steps - step <= clear_steps
    if not is_same_jam { @outset = Outset { world, advice } }
    @arch_seen = world.steps
  }
}

// Returns false if this spring has had no jam.
pub fn LatestJam.try_again(edit self, edit world: World, edit advice: Advice) -> Bool {
  claim result == (old @outset is not none)
  claim if not result {
    identical(world, old world) and identical(advice, old advice)
  }

  // Trying again never changes which cells have the player's posts and bags.
  claim world.ice.footings.posts == old world.ice.footings.posts
  claim every cell in 0..grid.cell_count { world.bags.has(cell) == (old world).bags.has(cell) }

  // It's the moment when the jam began, with just the houses that had flooded by then. It will be
  // next time too.
  claim if old @outset is some(then) {
    is_same_moment(world, then.world) and is_warned(world, advice)
  }

  claim identical(@outset, old @outset) and if result { @arch_seen == world.steps }

  // The game pauses on this line, so it mustn't mislead.
  claim if result { not is_misleading(advice.shown, world) }

  // With any post or bag changed, each bag stays laid or ordered.
  claim if old @outset is some(then) and not has_same_posts_and_bags(old world, then.world) {
    identical(world.bags, old world.bags)
  }

  // With the same posts and bags, it's the very same world, and so the same play has the same end.
  claim if old @outset is some(then) and has_same_posts_and_bags(old world, then.world) {
    identical(world, then.world)
      and (identical(advice, then.advice) or is_misleading(then.advice.shown, world))
  }

  outset = @outset else return false
  if has_same_posts_and_bags(world, outset.world) {
    // Bags that were waiting wait again, since laying them any sooner could change the spring.
    (world, advice) = (copy outset.world, outset.advice.resumed(outset.world))
  } else {
    world.try_again_from(outset.world)
    advice = outset.advice.reconsidered(world)
  }

  @arch_seen = world.steps
  true
}

spec fn is_same_moment(now: World, then: World) -> Bool {
  now.steps == then.steps
    and now.houses == then.houses
    and identical(now.digger, then.digger)
    and identical(now.ice.floes, then.ice.floes)
    and now.ice.has_counts_of(then.ice)
    and is_only_pushed_aside(now.water, then.water)
}

// Whether the player has changed no post or bag. The villagers' laying one is no change.
fn has_same_posts_and_bags(now: World, then: World) -> Bool {
  claim if now.ice.footings.posts == then.ice.footings.posts and identical(now.bags, then.bags) {
    result
  }

  now.ice.footings.posts == then.ice.footings.posts
    and now.bags.laid + now.bags.ordered == then.bags.laid + then.bags.ordered
}
