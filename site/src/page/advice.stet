// The line of advice, and when it changes.
import ../river/current
import ../river/jams { Site }
import ../river/villages
import ../river/world { World }

// Cutting a jam that holds back more than this many millimeters is likely to flood the lower
// village.
const dangerous_head = 800

// A surge is announced when the river below the bend is this many millimeters above its usual
// level.
const surge_stage = 230
const surge_column = 58

pub table Situation | is_urgent: Bool | advice: Str {
  running           | false           | "The ice is running. Watch the bend, where the river narrows."
  jammed            | false           | "The bend has jammed. Send the digger to the cell where the lines meet."
  dammed            | true            | "The water is high behind the jam. Plant posts just below the bend before you cut it."
  surging           | true            | "A surge is running down toward Netherby."
  moving            | false           | "The jam has let go, and the ice is on the move."
  caught            | false           | "Your posts are holding ice. Pull them one at a time to let it go gently."
  choked            | false           | "Ice has locked against the bridge. The digger can cut it free."
  melting           | false           | "The last of the ice is melting."
  over              | false           | "The ice is out. Soon it will be winter again."
}

// `shown` is the situation that the player is being told of, and `since` the step when that began.
pub type Advice { pub readonly shown: Situation, since: Int }

pub fn Advice.new(world: World) -> Advice { Advice { shown: situation(world), since: world.steps } }

// Call this after each change to the world.
pub fn Advice.follow(edit self, world: World) {
  // The advice is never calm while water is over a doorstep.
  claim if villages.dry_houses.any(house => house.is_awash(world.water)) { @shown.is_urgent }

  // A line stands for two seconds, unless it's calm and an urgent one replaces it.
  claim @since == if @shown == old @shown { old @since } else { world.steps }
  claim if @shown != old @shown and world.steps - old @since < 2 * current.steps_per_second {
    @shown.is_urgent and not (old @shown).is_urgent
  }

  due = situation(world)
  if due != @shown { (@shown, @since) = (due, world.steps) }
}

fn situation(world: World) -> Situation {
  if world.season().is_over() { return :over }
  if head_at(:bend, world) is some(head) {
    return if head > dangerous_head { :dammed } else { :jammed }
  }

  if head_at(:posts, world) is not none { return :caught }
  if current.stage(world.water, world.valley, surge_column) > surge_stage { return :surging }
  if world.jams.cracks.any(crack => crack.site == :bend) { return :moving }
  if head_at(:bridge, world) is not none { return :choked }
  if world.season().floes_per_second() < 1 { :melting } else { :running }
}

fn head_at(site: Site, world: World) -> Int? {
  found = try world.ice.arches.first_where(arch => jams.site_of(arch, world.ice) == site)
  jams.head(found, world.water, world.valley)
}
