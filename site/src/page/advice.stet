// The line of advice, and when it changes.
import ../river/current
import ../river/jams { Site }
import ../river/villages { House, Village }
import ../river/world { World }
import ../rules/grid { column_of }
import ../rules/ice { Ice }

// Cutting a jam that holds back more than this many millimeters is likely to flood the lower
// village.
const dangerous_head = 800

// A surge is announced when the river below the bend is this many millimeters above its usual
// level.
const surge_stage = 230
const surge_column = 58

// That can be too late, so one is also announced when the bend lets go of high
// water. At first it comes before any other line, and it may take this long to reach Netherby.
const announcing_steps = 3 * current.steps_per_second
const surging_steps = 12 * current.steps_per_second

// A jam that holds back no more than this many millimeters isn't blamed for a flood.
const harmless_head = 150

// A jam can back the river up this far, and spill it over the meadows to this far downstream.
const backwater_columns = 30
const spill_columns = 14

// As a rule of thumb, pulling posts that hold ice west of this column makes Netherby's flood worse.
const safe_pulling_column = 66

// Water laps on and off a doorstep, so a flood isn't over until there are this many millimeters to
// spare.
const safe_freeboard = 30

const reading_steps = 2 * current.steps_per_second

// An arch that melts through often locks again at once, so a line about a jam outlasts it by this
// long.
const relocking_steps = current.steps_per_second / 2

// Ripples lap over a bag's top, so the river has to stay below it or above it for this long before
// the advice changes its mind.
const lapping_steps = 2 * current.steps_per_second

// Trapped water laps too, so it hasn't gone until it's this many millimeters below the doorsteps.
const soaked_margin = 10

// `jam` is the jam that a line speaks of, and `flood` the village that it says the river has
// flooded. Trapped water isn't the river's.
pub table Line             | is_urgent: Bool | jam: Jam?      | flood: Village? | text: Str {
  running                  | false           | none           | none            | "The ice is running. Watch the bend, where the river narrows."
  jammed                   | false           | :bend          | none            | "The bend has jammed. Send the digger to the cell where the lines meet."
  dammed                   | true            | :bend          | none            | "The water is high behind the jam. Plant posts just below the bend before you cut it."
  surging                  | true            | none           | none            | "A surge is running down toward Netherby."
  moving                   | false           | none           | none            | "The jam has let go, and the ice is on the move."
  caught                   | false           | :posts         | none            | "Your posts are holding ice. Pull them one at a time to let it go gently."
  choked                   | false           | :bridge        | none            | "Ice has locked against the bridge. The digger can cut it free."
  melting                  | false           | none           | none            | "The last of the ice is melting."
  over                     | false           | none           | none            | "The ice is out. Soon it will be winter again."
  jam_floods_upper         | true            | :bend          | :upper          | "The water is high behind the jam, and has reached Alderby. Plant posts, then cut it."
  posts_flood_upper        | true            | :posts         | :upper          | "Your posts are holding the water back, and it has reached Alderby. Pull one at a time."
  bridge_floods_upper      | true            | :bridge        | :upper          | "Ice at the bridge is holding the water back, and it has reached Alderby. Cut it free."
  upper_flooded            | true            | none           | :upper          | "There's floodwater in Alderby, but no jam is holding it there."
  upper_flooded_and_jammed | true            | :bend          | :upper          | "There's floodwater in Alderby, and the bend has jammed. Send the digger."
  posts_flood_lower        | true            | :posts         | :lower          | "Your posts are holding the water back, and it has reached Netherby. Pull them up."
  posts_spill_lower        | true            | :western_posts | :lower          | "Water is spilling past your posts into Netherby. Pulling them now would send a surge."
  lower_flooded            | true            | none           | :lower          | "The flood has reached Netherby."
  lower_flooded_and_jammed | true            | :bend          | :lower          | "There's floodwater in Netherby, and a jam in the bend is holding back more."
  upper_trapped            | true            | none           | none            | "Your bags have trapped water in Alderby. Take one up once the river is down."
  upper_trapped_and_jammed | true            | :bend          | none            | "Your bags have trapped water in Alderby, and the bend has jammed. Send the digger."
  lower_trapped            | true            | none           | none            | "Your bags have trapped water in Netherby. Take one up once the river is down."
  lower_trapped_and_jammed | true            | :bend          | none            | "Your bags have trapped water in Netherby, and the bend has jammed. Send the digger."
}

// The ice on the western posts is a jam of its own, whatever any other posts are holding.
pub type Jam = bend | bridge | posts | western_posts

pub fn Jam.is_standing(self, ice: Ice) -> Bool {
  match self {
    :bend => jams.has_arch(:bend, ice)
    :bridge => jams.has_arch(:bridge, ice)
    :posts => jams.has_arch(:posts, ice)
    :western_posts => would_pulling_surge(ice)
  }
}

pub fn would_pulling_surge(ice: Ice) -> Bool {
  ice.arches.any(arch => [arch.from, arch.to].any(foot => {
    ice.footings.posts.has(foot) and column_of(foot) < safe_pulling_column
  }))
}

// `shown` is the line that the player sees, and `since` is the step when that
// began. `jam_seen` is the latest at which any jam that it speaks of was standing, and `flood_seen`
// the latest at which any flood that it speaks of was more than trapped water.
pub type Advice {
  pub readonly shown: Line,
  since: Int,
  jam_seen: Int,
  flood_seen: Int,
  alarms: Alarms,
}

pub fn Advice.new(world: World) -> Advice {
  claim if villages.all_houses.any(house => house.is_awash(world.water)) { result.shown.is_urgent }
  claim not is_misleading(result.shown, world)

  first_advice(world, Alarms {}.updated(world, :running))
}

// The advice for the same moment with other posts or bags, which the line may no longer fit.
pub fn Advice.reconsidered(self, world: World) -> Advice {
  claim if villages.all_houses.any(house => house.is_awash(world.water)) { result.shown.is_urgent }
  claim not is_misleading(result.shown, world)
  claim every village: Village {
    not (has_only_trapped_water(village, world) and blames_jam_for(village, result.shown))
  }

  first_advice(world, @alarms.updated(world, @shown))
}

// The advice for coming back to the very same moment. A line that was only being left up to be read
// begins again, so it has to allow for any arch that had locked since it was chosen.
pub fn Advice.resumed(self, world: World) -> Advice {
  claim identical(result, Advice { ..self, shown: result.shown })
  claim (result.shown == @shown) == not is_misleading(@shown, world)
  claim not is_misleading(result.shown, world) and result.shown.is_urgent == @shown.is_urgent

  shown = match @shown {
    :upper_flooded if jams.has_arch(:bend, world.ice) => Line.upper_flooded_and_jammed
    :posts_flood_lower if would_pulling_surge(world.ice) => Line.posts_spill_lower
    else => @shown
  }

  Advice { ..self, shown }
}

fn first_advice(world: World, alarms: Alarms) -> Advice {
  now = world.steps
  Advice { shown: line_for(world, alarms), since: now, jam_seen: now, flood_seen: now, alarms }
}

// Call this after each change to the world.
pub fn Advice.follow(edit self, world: World) {
  // The advice is never calm while water is over a doorstep.
  claim if villages.all_houses.any(house => house.is_awash(world.water)) { @shown.is_urgent }

  // No line begins while it would mislead.
  claim if @shown != old @shown { not is_misleading(@shown, world) }

  // A line stands for two seconds, unless it's calm and an urgent one replaces it.
  claim @since == if @shown == old @shown { old @since } else { world.steps }
  claim if @shown != old @shown and world.steps - old @since < 2 * current.steps_per_second {
    @shown.is_urgent and not (old @shown).is_urgent
  }

  // Where all of a village's wet doorsteps have trapped water, no line that blames a jam or posts
  // for it begins, and none stays for two seconds after the last step when there was other water.
  claim every village: Village {
    if has_only_trapped_water(village, world) and blames_jam_for(village, @shown) {
      @shown == old @shown
        and @flood_seen == old @flood_seen
        and world.steps - max(@since, @flood_seen) < 2 * current.steps_per_second
    }
  }

  // Trapped water alone names no surge. That takes a river that's up below the bend, or the fall
  // of a jam that held a high head, or that a line was calling high.
  claim if @shown == :surging and old @shown != :surging {
    (@alarms.let_go_at is some(step) and world.steps - step < 12 * current.steps_per_second)
      or current.stage(world.water, world.valley, surge_column) > surge_stage * 3 / 4
  }

  claim if @alarms.let_go_at is not none and @alarms.let_go_at != old @alarms.let_go_at {
    @alarms.let_go_at == world.steps
      and (old @alarms.is_dammed or (old @shown) is :dammed | :jam_floods_upper)
  }

  claim if @alarms.is_dammed or (@shown == :dammed and old @shown != :dammed) {
    bend_head(world) is some(head) and head > 600
  }

  // For three seconds after the bend lets go of high water, only the surge can replace a line.
  claim if @alarms.let_go_at is some(step) and world.steps - step < 3 * current.steps_per_second {
    @shown == :surging or @shown == old @shown
  }

  @alarms = @alarms.updated(world, @shown)
  due = line_for(world, @alarms)
  if due != @shown and (@may_give_way(world) or (due.is_urgent and not @shown.is_urgent)) {
    (@shown, @since) = (due, world.steps)
  }

  if not @has_lost_jam(world) { @jam_seen = world.steps }
  if not @has_lost_flood() { @flood_seen = world.steps }
}

// These go by the words that the player reads, and not by the table's other columns, so that the
// claims also cover any new line that says the same. Rewording could leave them with no line to
// cover, which the `expect` would catch.
const pulling_lines = Line.all.filter(line => line.text.contains("Pull them up"))
const no_jam_lines = Line.all.filter(line => line.text.contains("no jam"))

expect pulling_lines == [:posts_flood_lower] and no_jam_lines == [:upper_flooded]

// Whether a line says to pull up the posts while an arch stands on one that's west of column 66, or
// that there's no jam while the bend has an arch.
pub spec fn is_misleading(line: Line, world: World) -> Bool {
  any arch in world.ice.arches {
    (no_jam_lines.has(line) and jams.site_of(arch, world.ice) == :bend)
      or (pulling_lines.has(line) and any post in world.ice.footings.posts {
        column_of(post) < 66 and (arch.from == post or arch.to == post)
      })
  }
}

spec fn has_only_trapped_water(village: Village, world: World) -> Bool {
  homes = villages.all_houses.filter(home => home.village == village)
  wet = homes.filter(home => home.is_awash(world.water))
  not wet.is_empty() and every home in wet {
    home.is_shut_off(world.valley, world.bags)
      and not home.is_reached(world.water, world.valley, world.bags)
  }
}

spec fn blames_jam_for(village: Village, line: Line) -> Bool {
  match village {
    :upper => line is :jam_floods_upper | :posts_flood_upper | :bridge_floods_upper
      or line == :upper_flooded_and_jammed
    :lower => line is :posts_flood_lower | :posts_spill_lower | :lower_flooded_and_jammed
  }
}

fn Advice.has_lost_jam(self, world: World) -> Bool {
  @shown.jam is some(jam) and not jam.is_standing(world.ice)
}

fn Advice.has_lost_flood(self) -> Bool {
  @shown.flood is some(village) and @alarms.watch(village).is_trapped()
}

// A jam that went with no step passing had its post pulled, and won't lock again.
fn Advice.may_give_way(self, world: World) -> Bool {
  if world.steps - @since < reading_steps { return false }
  if @has_lost_flood() { return world.steps - @flood_seen >= lapping_steps }
  may_relock = @has_lost_jam(world) and 0 < world.steps - @jam_seen <= relocking_steps
  not may_relock
}

// A flood is either held on a village by a jam, or free to run off.
type Flood = dry | held(Site) | free

// Whether a flood is only water that the bags have trapped, or that has since been let out of them.
// `seen` is the latest step at which the river was getting to none of it.
type Pool = open | trapped(seen: Int) | let_out

// What's known of the water in one village.
data Watch { flood: Flood = :dry, pool: Pool = :open }

fn Watch.is_trapped(self) -> Bool { @pool is :trapped(_) }

// The flood that the river answers for.
fn Watch.river_flood(self) -> Flood {
  match @pool {
    :open => @flood
    :trapped(_) => :dry
    :let_out => :free
  }
}

// The water ripples, so it takes less to keep each of these alarms going than to start it.
// `dam_column` is where the bend's jam stands, and `let_go_at` is the step when it let a surge go.
data Alarms {
  dam_column: Int? = none,
  let_go_at: Int? = none,
  is_dammed: Bool = false,
  is_surging: Bool = false,
  upper: Watch = Watch {},
  lower: Watch = Watch {},
}

fn Alarms.updated(self, world: World, shown: Line) -> Alarms {
  below_bend = current.stage(world.water, world.valley, surge_column)
  dam_column = jams.oldest_arch(:bend, world.ice).map(arch => column_of(arch.keystone))
  Alarms {
    dam_column,
    let_go_at: if dam_column is not none {
      none
    } else if @lets_surge_go(world, shown) {
      world.steps
    } else {
      @let_go_at
    },
    is_dammed: bend_head(world) is some(head) and is_high(head, dangerous_head, @is_dammed),
    is_surging: is_high(below_bend, surge_stage, @is_surging),
    upper: @upper.updated(:upper, world, shown),
    lower: @lower.updated(:lower, world, shown),
  }
}

fn Alarms.watch(self, village: Village) -> Watch {
  if village == :upper { @upper } else { @lower }
}

// Whether the jam that last stood in the bend held high water, and has no post below it.
fn Alarms.lets_surge_go(self, world: World, shown: Line) -> Bool {
  column = @dam_column else return false
  was_high = @is_dammed or shown is :dammed | :jam_floods_upper
  was_high and world.ice.footings.posts.all(post => column_of(post) <= column)
}

fn Alarms.has_let_go_within(self, steps: Int, world: World) -> Bool {
  @let_go_at is some(step) and world.steps - step < steps
}

// Once a level has passed its mark, it counts as high until it's a quarter below it.
fn is_high(level: Int, mark: Int, was_high: Bool) -> Bool {
  level > if was_high { mark * 3 / 4 } else { mark }
}

fn Watch.updated(self, village: Village, world: World, shown: Line) -> Watch {
  claim if has_only_trapped_water(village, world) { result.is_trapped() }

  flood = flood_in(village, world, @flood)
  if flood == :dry { return Watch {} }

  homes = village.houses()
  wet = homes.filter(home => home.is_awash(world.water))
  if not wet.is_empty() {
    return Watch { flood, pool: pool_at(wet, world, @pool, shown.flood == village) }
  }

  has_soaked_away =
    homes.all(home => world.water.depths[home.cell] <= villages.doorstep - soaked_margin)
  if @pool != :open and has_soaked_away { Watch {} } else { Watch { flood, pool: @pool } }
}

// `is_named` says that the advice is still speaking of the river's flood at these houses.
fn pool_at(wet: [House], world: World, was: Pool, is_named: Bool) -> Pool {
  is_shut_off = wet.all(home => home.is_shut_off(world.valley, world.bags))
  if was == :open and not is_shut_off { return :open }
  if not wet.any(home => home.is_reached(world.water, world.valley, world.bags)) {
    return if is_shut_off { :trapped(world.steps) } else { :let_out }
  }

  may_be_ripple = was is :trapped(seen) and world.steps - seen < lapping_steps
  if is_shut_off and may_be_ripple and not is_named { was } else { :open }
}

fn flood_in(village: Village, world: World, was: Flood) -> Flood {
  spare = villages.freeboard(village, world.water, world.valley, world.bags)
  if spare >= safe_freeboard or (spare > 0 and was == :dry) { return :dry }
  if jam_to_blame(village, world, was) is some(site) { :held(site) } else { :free }
}

// A jam's head takes in that of any jam just above it. So of those that hold back most of the
// water, the one that's farthest upstream gets the blame. It keeps it until it falls or is outdone.
fn jam_to_blame(village: Village, world: World, was: Flood) -> Site? {
  dams = dams_near(village, world)
  mark = max((try dams.map(dam => dam.head).max()) * 2 / 3, harmless_head)
  high = dams.filter(dam => is_high(dam.head, mark, was == :held(dam.site)))
  suspects = if high.is_empty() { dams } else { high }
  if was is :held(site) and suspects.any(dam => dam.site == site) { return site }
  high.min_by(dam => dam.column)?.site
}

data Dam { site: Site, column: Int, head: Int }

fn dams_near(village: Village, world: World) -> List<Dam> {
  dams = world.ice.arches.map(arch => Dam {
    site: jams.site_of(arch, world.ice),
    column: column_of(arch.keystone),
    head: jams.head(arch, world.water, world.valley),
  })

  dams.filter(
    dam => village.houses()
      .any(home => -backwater_columns <= column_of(home.cell) - dam.column <= spill_columns)
  )
}

// The first line that applies is chosen, and every urgent one comes before the calm ones.
pub fn line_for(world: World, alarms: Alarms) -> Line {
  claim not is_misleading(result, world)

  if alarms.has_let_go_within(announcing_steps, world) { return :surging }

  is_jammed = jams.has_arch(:bend, world.ice)
  is_surging = alarms.is_surging or alarms.has_let_go_within(surging_steps, world)
  (upper, lower) = (alarms.upper.river_flood(), alarms.lower.river_flood())
  if flood_line(upper, lower, is_jammed, is_surging, would_pulling_surge(world.ice)) is some(line) {
    return line
  }

  // High water that has reached no house isn't named once the spring is over.
  (is_over, is_caught) = (world.season().is_over(), jams.has_arch(:posts, world.ice))
  if is_jammed and alarms.is_dammed and not is_over { return :dammed }
  if is_surging and not (is_jammed or is_caught or is_over) { return :surging }

  if trapped_line(alarms.upper.is_trapped(), alarms.lower.is_trapped(), is_jammed) is some(line) {
    return line
  }

  if is_over { return :over }
  if is_jammed { return :jammed }
  if is_caught { return :caught }
  if world.jams.cracks.any(crack => crack.site == :bend) { return :moving }
  if jams.has_arch(:bridge, world.ice) { return :choked }
  if world.season().floes_per_second() < 1 { :melting } else { :running }
}

// Where both villages are flooded, a jam that the player can do something about comes first.
table flood_line(
  upper: Flood,
  lower: Flood,
  is_jammed: Bool,
  is_surging: Bool,
  pulling_surges: Bool,
) -> Line? {
  :dry           | :dry          | _     | _     | _     => none
  :held(:bend)   | _             | _     | _     | _     => :jam_floods_upper
  _              | :held(:posts) | _     | _     | true  => :posts_spill_lower
  _              | :held(:posts) | _     | _     | false => :posts_flood_lower
  :held(:posts)  | _             | _     | _     | _     => :posts_flood_upper
  :held(:bridge) | _             | _     | _     | _     => :bridge_floods_upper
  :free          | :dry          | _     | true  | _     => :surging
  :free          | :dry          | true  | false | _     => :upper_flooded_and_jammed
  :free          | :dry          | false | false | _     => :upper_flooded
  _              | _             | true  | _     | _     => :lower_flooded_and_jammed
  _              | _             | false | _     | _     => :lower_flooded
}

table trapped_line(in_upper: Bool, in_lower: Bool, is_jammed: Bool) -> Line? {
  false | false | _     => none
  true  | _     | true  => :upper_trapped_and_jammed
  true  | _     | false => :upper_trapped
  false | true  | true  => :lower_trapped_and_jammed
  false | true  | false => :lower_trapped
}

// How much higher the water stands above the bend's jam than below it, if it has one.
fn bend_head(world: World) -> Int? {
  jams.head(try jams.oldest_arch(:bend, world.ice), world.water, world.valley)
}
