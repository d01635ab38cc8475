// Which line fits the valley as it is now. advice.stet decides when it's shown.
import ../river/current
import ../river/jams
import ../river/world { World }
import ./alarms { Alarms }
import ./floods { Flood }
import ./harms { is_misleading }
import ./lines { Line, would_pulling_surge }

// When the bend lets go of high water, the surge at first comes before any other line, and it may
// take this long to reach Netherby.
const announcing_steps = 3 * current.steps_per_second
const surging_steps = 12 * current.steps_per_second

// The first line that applies is chosen, and every urgent one comes before the calm ones.
pub fn line_for(world: World, alarms: Alarms) -> Line {
  claim not is_misleading(result, world)

  if alarms.has_let_go_within(announcing_steps, world) { return :surging }

  is_jammed = jams.has_arch(:bend, world.ice)
  is_surging = alarms.is_surging or alarms.has_let_go_within(surging_steps, world)
  (upper, lower) = (alarms.upper.river_flood(), alarms.lower.river_flood())
  if flood_line(upper, lower, is_jammed, is_surging, would_pulling_surge(world.ice)) is some(line) {
    return line
  }

  // High water that has reached no house isn't named once the spring is over.
  (is_over, is_caught) = (world.season().is_over(), jams.has_arch(:posts, world.ice))
  if is_jammed and alarms.is_dammed and not is_over { return :dammed }
  if is_surging and not (is_jammed or is_caught or is_over) { return :surging }

  if trapped_line(alarms.upper.is_trapped(), alarms.lower.is_trapped(), is_jammed) is some(line) {
    return line
  }

  if is_over { return :over }
  if is_jammed { return :jammed }
  if is_caught { return :caught }
  if world.jams.cracks.any(crack => crack.site == :bend) { return :moving }
  if jams.has_arch(:bridge, world.ice) { return :choked }
  if world.season().floes_per_second() < 1 { :melting } else { :running }
}

// Where both villages are flooded, a jam that the player can do something about comes first.
table flood_line(
  upper: Flood,
  lower: Flood,
  is_jammed: Bool,
  is_surging: Bool,
  pulling_surges: Bool,
) -> Line? {
  :dry           | :dry          | _     | _     | _     => none
  :held(:bend)   | _             | _     | _     | _     => :jam_floods_upper
  _              | :held(:posts) | _     | _     | true  => :posts_spill_lower
  _              | :held(:posts) | _     | _     | false => :posts_flood_lower
  :held(:posts)  | _             | _     | _     | _     => :posts_flood_upper
  :held(:bridge) | _             | _     | _     | _     => :bridge_floods_upper
  :free          | :dry          | _     | true  | _     => :surging
  :free          | :dry          | true  | false | _     => :upper_flooded_and_jammed
  :free          | :dry          | false | false | _     => :upper_flooded
  _              | _             | true  | _     | _     => :lower_flooded_and_jammed
  _              | _             | false | _     | _     => :lower_flooded
}

table trapped_line(in_upper: Bool, in_lower: Bool, is_jammed: Bool) -> Line? {
  false | false | _     => none
  true  | _     | true  => :upper_trapped_and_jammed
  true  | _     | false => :upper_trapped
  false | true  | true  => :lower_trapped_and_jammed
  false | true  | false => :lower_trapped
}
