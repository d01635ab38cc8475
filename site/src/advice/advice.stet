// The line of advice that's showing, and when it gives way to the one that choice.stet picks.
import ../river/current
import ../river/jams
import ../river/villages { Village }
import ../river/world { World }
import ./alarms { Alarms, bend_head, surge_column, surge_stage }
import ./choice { line_for }
import ./floods { lapping_steps }
import ./harms { blames_jam_for, has_only_trapped_water, is_misleading }
import ./lines { Line, would_pulling_surge }

const reading_steps = 2 * current.steps_per_second

// An arch that melts through often locks again at once, so a line about a jam outlasts it by this
// long.
const relocking_steps = current.steps_per_second / 2

// `shown` is the line that the player sees, and `since` is the step when that began. `jam_seen` is
// the latest at which any jam that it speaks of was standing, and `flood_seen` the latest at which
// any flood that it speaks of was more than trapped water.
pub type Advice {
  pub readonly shown: Line,
  since: Int,
  jam_seen: Int,
  flood_seen: Int,
  alarms: Alarms,
}

pub fn Advice.new(world: World) -> Advice {
  claim if villages.all_houses.any(house => house.is_awash(world.water)) { result.shown.is_urgent }
  claim not is_misleading(result.shown, world)

  first_advice(world, Alarms {}.updated(world, :running))
}

// The advice for the same moment with other posts or bags, which the line may no longer fit.
pub fn Advice.reconsidered(self, world: World) -> Advice {
  claim if villages.all_houses.any(house => house.is_awash(world.water)) { result.shown.is_urgent }
  claim not is_misleading(result.shown, world)
  claim every village: Village {
    not (has_only_trapped_water(village, world) and blames_jam_for(village, result.shown))
  }

  first_advice(world, @alarms.updated(world, @shown))
}

// The advice for coming back to the very same moment. A line that was only being left up to be read
// begins again, and an arch that had just locked can make two of them misleading. The line isn't
// chosen afresh, since that would change when the later ones come.
pub fn Advice.resumed(self, world: World) -> Advice {
  claim identical(result, Advice { ..self, shown: result.shown })
  claim (result.shown == @shown) == not is_misleading(@shown, world)
  claim not is_misleading(result.shown, world) and result.shown.is_urgent == @shown.is_urgent

  shown = match @shown {
    :upper_flooded if jams.has_arch(:bend, world.ice) => Line.upper_flooded_and_jammed
    :posts_flood_lower if would_pulling_surge(world.ice) => Line.posts_spill_lower
    else => @shown
  }

  Advice { ..self, shown }
}

fn first_advice(world: World, alarms: Alarms) -> Advice {
  now = world.steps
  Advice { shown: line_for(world, alarms), since: now, jam_seen: now, flood_seen: now, alarms }
}

// Call this after each change to the world.
pub fn Advice.follow(edit self, world: World) {
  // The advice is never calm while water is over a doorstep.
  claim if villages.all_houses.any(house => house.is_awash(world.water)) { @shown.is_urgent }

  // No line begins while it would mislead.
  claim if @shown != old @shown { not is_misleading(@shown, world) }

  // A line stands for two seconds, unless it's calm and an urgent one replaces it.
  claim @since == if @shown == old @shown { old @since } else { world.steps }
  claim if @shown != old @shown and world.steps - old @since < 2 * current.steps_per_second {
    @shown.is_urgent and not (old @shown).is_urgent
  }

  // Where all of a village's wet doorsteps have trapped water, no line that blames a jam or posts
  // for it begins, and none stays for two seconds after the last step when there was other water.
  claim every village: Village {
    if has_only_trapped_water(village, world) and blames_jam_for(village, @shown) {
      @shown == old @shown
        and @flood_seen == old @flood_seen
        and world.steps - max(@since, @flood_seen) < 2 * current.steps_per_second
    }
  }

  // Trapped water alone names no surge. That takes a river that's up below the bend, or the fall
  // of a jam that held a high head, or that a line was calling high.
  claim if @shown == :surging and old @shown != :surging {
    (@alarms.let_go_at is some(step) and world.steps - step < 12 * current.steps_per_second)
      or current.stage(world.water, world.valley, surge_column) > surge_stage * 3 / 4
  }

  claim if @alarms.let_go_at is not none and @alarms.let_go_at != old @alarms.let_go_at {
    @alarms.let_go_at == world.steps
      and (old @alarms.is_dammed or (old @shown) is :dammed | :jam_floods_upper)
  }

  claim if @alarms.is_dammed or (@shown == :dammed and old @shown != :dammed) {
    bend_head(world) is some(head) and head > 600
  }

  // For three seconds after the bend lets go of high water, only the surge can replace a line.
  claim if @alarms.let_go_at is some(step) and world.steps - step < 3 * current.steps_per_second {
    @shown == :surging or @shown == old @shown
  }

  @alarms = @alarms.updated(world, @shown)
  due = line_for(world, @alarms)
  if due != @shown and (@may_give_way(world) or (due.is_urgent and not @shown.is_urgent)) {
    (@shown, @since) = (due, world.steps)
  }

  if not @has_lost_jam(world) { @jam_seen = world.steps }
  if not @has_lost_flood() { @flood_seen = world.steps }
}

fn Advice.has_lost_jam(self, world: World) -> Bool {
  @shown.jam is some(jam) and not jam.is_standing(world.ice)
}

fn Advice.has_lost_flood(self) -> Bool {
  @shown.flood is some(village) and @alarms.watch(village).is_trapped()
}

// A jam that went with no step passing had its post pulled, and won't lock again.
fn Advice.may_give_way(self, world: World) -> Bool {
  if world.steps - @since < reading_steps { return false }
  if @has_lost_flood() { return world.steps - @flood_seen >= lapping_steps }
  may_relock = @has_lost_jam(world) and 0 < world.steps - @jam_seen <= relocking_steps
  not may_relock
}
