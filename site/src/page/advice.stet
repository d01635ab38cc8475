// The line of advice, and when it changes.
import ../river/current
import ../river/jams { Site }
import ../river/villages { Village }
import ../river/world { World }
import ../rules/arch { Arch }
import ../rules/grid { column_of }

// Cutting a jam that holds back more than this many millimeters is likely to flood the lower
// village.
const dangerous_head = 800

// A surge is announced when the river below the bend is this many millimeters above its usual
// level.
const surge_stage = 230
const surge_column = 58

// That can be too late, so one is also announced when the bend lets go of high
// water. At first it comes before any other line, and it may take this long to reach Netherby.
const announcing_steps = 3 * current.steps_per_second
const surging_steps = 12 * current.steps_per_second

// A jam that holds back no more than this many millimeters isn't blamed for a flood.
const harmless_head = 150

// A jam can back the river up this far, and spill it over the meadows to this far downstream.
const backwater_columns = 30
const spill_columns = 14

// Water laps on and off a doorstep, so a flood isn't over until there are this many millimeters to
// spare.
const safe_freeboard = 30

const reading_steps = 2 * current.steps_per_second

// An arch that melts through often locks again at once, so a line about a jam outlasts it by this
// long.
const relocking_steps = current.steps_per_second / 2

pub table Situation        | is_urgent: Bool | advice: Str {
  running                  | false           | "The ice is running. Watch the bend, where the river narrows."
  jammed                   | false           | "The bend has jammed. Send the digger to the cell where the lines meet."
  dammed                   | true            | "The water is high behind the jam. Plant posts just below the bend before you cut it."
  surging                  | true            | "A surge is running down toward Netherby."
  moving                   | false           | "The jam has let go, and the ice is on the move."
  caught                   | false           | "Your posts are holding ice. Pull them one at a time to let it go gently."
  choked                   | false           | "Ice has locked against the bridge. The digger can cut it free."
  melting                  | false           | "The last of the ice is melting."
  over                     | false           | "The ice is out. Soon it will be winter again."
  jam_floods_upper         | true            | "The water is high behind the jam, and has reached Alderby. Plant posts, then cut it."
  posts_flood_upper        | true            | "Your posts are holding the water back, and it has reached Alderby. Pull one at a time."
  bridge_floods_upper      | true            | "Ice at the bridge is holding the water back, and it has reached Alderby. Cut it free."
  upper_flooded            | true            | "There's floodwater in Alderby, but no jam is holding it there."
  posts_flood_lower        | true            | "Your posts are holding the water back, and it has reached Netherby. Pull them up."
  lower_flooded            | true            | "The flood has reached Netherby."
  lower_flooded_and_jammed | true            | "There's floodwater in Netherby, and a jam in the bend is holding back more."
}

// The jam that a line speaks of.
table jam_of(line: Situation) -> Site? {
  :jammed or :dammed or :jam_floods_upper or :lower_flooded_and_jammed => :bend
  :caught or :posts_flood_upper or :posts_flood_lower => :posts
  :choked or :bridge_floods_upper => :bridge
  else                            => none
}

// `shown` is the situation that the player is being told of. `since` is the step when that began,
// and `jam_seen` is the latest at which any jam that it speaks of was standing.
pub type Advice { pub readonly shown: Situation, since: Int, jam_seen: Int, alarms: Alarms }

pub fn Advice.new(world: World) -> Advice {
  claim if villages.dry_houses.any(house => house.is_awash(world.water)) { result.shown.is_urgent }

  alarms = Alarms {}.updated(world, :running)
  Advice { shown: situation(world, alarms), since: world.steps, jam_seen: world.steps, alarms }
}

// Call this after each change to the world.
pub fn Advice.follow(edit self, world: World) {
  // The advice is never calm while water is over a doorstep.
  claim if villages.dry_houses.any(house => house.is_awash(world.water)) { @shown.is_urgent }

  // A line stands for two seconds, unless it's calm and an urgent one replaces it.
  claim @since == if @shown == old @shown { old @since } else { world.steps }
  claim if @shown != old @shown and world.steps - old @since < 2 * current.steps_per_second {
    @shown.is_urgent and not (old @shown).is_urgent
  }

  // For three seconds after the bend lets go of high water, only the surge can replace a line.
  claim if @alarms.let_go_at is some(step) and world.steps - step < 3 * current.steps_per_second {
    @shown == :surging or @shown == old @shown
  }

  @alarms = @alarms.updated(world, @shown)
  due = situation(world, @alarms)
  if due != @shown and (@may_give_way(world) or (due.is_urgent and not @shown.is_urgent)) {
    (@shown, @since) = (due, world.steps)
  }

  if not @has_lost_jam(world) { @jam_seen = world.steps }
}

fn Advice.has_lost_jam(self, world: World) -> Bool {
  jam_of(@shown) is some(site) and head_at(site, world) is none
}

// A jam that went with no step passing had its post pulled, and won't lock again.
fn Advice.may_give_way(self, world: World) -> Bool {
  may_relock = @has_lost_jam(world) and 0 < world.steps - @jam_seen <= relocking_steps
  world.steps - @since >= reading_steps and not may_relock
}

// A flood is either held on a village by a jam, or free to run off.
type Flood = dry | held(Site) | free

// The water ripples, so it takes less to keep each of these alarms going than to start it.
// `dam_column` is where the bend's jam stands, and `let_go_at` is the step when it let a surge go.
data Alarms {
  dam_column: Int? = none,
  let_go_at: Int? = none,
  is_dammed: Bool = false,
  is_surging: Bool = false,
  upper: Flood = :dry,
  lower: Flood = :dry,
}

fn Alarms.updated(self, world: World, shown: Situation) -> Alarms {
  below_bend = current.stage(world.water, world.valley, surge_column)
  dam_column = arch_at(:bend, world).map(arch => column_of(arch.keystone))
  Alarms {
    dam_column,
    let_go_at: if dam_column is not none {
      none
    } else if @lets_surge_go(world, shown) {
      world.steps
    } else {
      @let_go_at
    },
    is_dammed: head_at(:bend, world) is some(head) and is_high(head, dangerous_head, @is_dammed),
    is_surging: is_high(below_bend, surge_stage, @is_surging),
    upper: flood_in(:upper, world, @upper),
    lower: flood_in(:lower, world, @lower),
  }
}

// Whether the jam that last stood in the bend held high water, and has no post below it.
fn Alarms.lets_surge_go(self, world: World, shown: Situation) -> Bool {
  column = @dam_column else return false
  was_high = @is_dammed or shown is :dammed | :jam_floods_upper
  was_high and world.ice.footings.posts.all(post => column_of(post) <= column)
}

fn Alarms.has_let_go_within(self, steps: Int, world: World) -> Bool {
  @let_go_at is some(step) and world.steps - step < steps
}

// Once a level has passed its mark, it counts as high until it's a quarter below it.
fn is_high(level: Int, mark: Int, was_high: Bool) -> Bool {
  level > if was_high { mark * 3 / 4 } else { mark }
}

fn flood_in(village: Village, world: World, was: Flood) -> Flood {
  spare = villages.freeboard(village, world.water, world.valley, world.bags)
  if spare >= safe_freeboard or (spare > 0 and was == :dry) { return :dry }
  if jam_to_blame(village, world, was) is some(site) { :held(site) } else { :free }
}

// A jam's head takes in that of any jam just above it. So of those that hold back most of the
// water, the one that's farthest upstream gets the blame. It keeps it until it falls or is outdone.
fn jam_to_blame(village: Village, world: World, was: Flood) -> Site? {
  dams = dams_near(village, world)
  mark = max((try dams.map(dam => dam.head).max()) * 2 / 3, harmless_head)
  high = dams.filter(dam => is_high(dam.head, mark, was == :held(dam.site)))
  suspects = if high.is_empty() { dams } else { high }
  if was is :held(site) and suspects.any(dam => dam.site == site) { return site }
  high.min_by(dam => dam.column)?.site
}

data Dam { site: Site, column: Int, head: Int }

fn dams_near(village: Village, world: World) -> List<Dam> {
  dams = world.ice.arches.map(arch => Dam {
    site: jams.site_of(arch, world.ice),
    column: column_of(arch.keystone),
    head: jams.head(arch, world.water, world.valley),
  })

  homes = world.houses.filter(house => house.village == village)
  dams.filter(
    dam => homes.any(
      home => -backwater_columns <= column_of(home.cell) - dam.column <= spill_columns
    )
  )
}

// Where both villages are flooded, a jam that the player can do something about comes first.
table flood_warning(upper: Flood, lower: Flood, is_jammed: Bool, is_surging: Bool) -> Situation? {
  :dry           | :dry          | _     | _     => none
  :held(:bend)   | _             | _     | _     => :jam_floods_upper
  _              | :held(:posts) | _     | _     => :posts_flood_lower
  :held(:posts)  | _             | _     | _     => :posts_flood_upper
  :held(:bridge) | _             | _     | _     => :bridge_floods_upper
  :free          | :dry          | _     | true  => :surging
  :free          | :dry          | _     | false => :upper_flooded
  _              | _             | true  | _     => :lower_flooded_and_jammed
  _              | _             | false | _     => :lower_flooded
}

fn situation(world: World, alarms: Alarms) -> Situation {
  if alarms.has_let_go_within(announcing_steps, world) { return :surging }

  is_surging = alarms.is_surging or alarms.has_let_go_within(surging_steps, world)
  is_jammed = head_at(:bend, world) is not none
  if flood_warning(alarms.upper, alarms.lower, is_jammed, is_surging) is some(warning) {
    return warning
  }

  if world.season().is_over() { return :over }
  if is_jammed {
    return if alarms.is_dammed { :dammed } else { :jammed }
  }

  if head_at(:posts, world) is not none { return :caught }
  if is_surging { return :surging }
  if world.jams.cracks.any(crack => crack.site == :bend) { return :moving }
  if head_at(:bridge, world) is not none { return :choked }
  if world.season().floes_per_second() < 1 { :melting } else { :running }
}

fn arch_at(site: Site, world: World) -> Arch? {
  world.ice.arches.first_where(arch => jams.site_of(arch, world.ice) == site)
}

fn head_at(site: Site, world: World) -> Int? {
  jams.head(try arch_at(site, world), world.water, world.valley)
}
