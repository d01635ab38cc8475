// What the page says about the world.
import ../river/current
import ../river/jams { Site }
import ../river/villages { Village }
import ../river/world { World }
import ../rules/arch { packed }
import ../rules/grid { Cell }

// Cutting a jam that holds back more than this many millimeters is likely to flood the lower
// village.
const dangerous_head = 800

// A surge is announced when the river below the bend is this many millimeters above its usual
// level.
const surge_stage = 230
const surge_column = 58

pub table Situation | is_urgent: Bool | advice: Str {
  running           | false           | "The ice is running. Watch the bend, where the river narrows."
  jammed            | false           | "The bend has jammed. Send the digger to the cell where the lines meet."
  dammed            | true            | "The water is high behind the jam. Plant posts just below the bend before you cut it."
  surging           | true            | "A surge is running down toward Netherby."
  moving            | false           | "The jam has let go, and the ice is on the move."
  caught            | false           | "Your posts are holding ice. Pull them one at a time to let it go gently."
  choked            | false           | "Ice has locked against the bridge. The digger can cut it free."
  melting           | false           | "The last of the ice is melting."
  over              | false           | "The ice is out. Soon it will be winter again."
}

pub fn situation(world: World) -> Situation {
  if world.season().is_over() { return :over }
  if head_at(:bend, world) is some(head) {
    return if head > dangerous_head { :dammed } else { :jammed }
  }

  if head_at(:posts, world) is not none { return :caught }
  if current.stage(world.water, world.valley, surge_column) > surge_stage { return :surging }
  if world.jams.cracks.any(crack => crack.site == :bend) { return :moving }
  if head_at(:bridge, world) is not none { return :choked }
  if world.season().floes_per_second() < 1 { :melting } else { :running }
}

fn head_at(site: Site, world: World) -> Int? {
  found = try world.ice.arches.first_where(arch => jams.site_of(arch, world.ice) == site)
  jams.head(found, world.water, world.valley)
}

// There's nothing to say of a cell that has no ice afloat.
pub fn describe(cell: Cell, world: World) -> Text? {
  barrels = world.ice.thickness[cell]
  if barrels == 0 { return none }
  if world.ice.locked[cell] {
    return "Locked in {jams.arches_through(cell, world.ice).with_noun("arch", "arches")}"
  }

  if barrels >= packed { "Packed, but holding nothing" } else { "Loose ice" }
}

pub fn gauge(freeboard: Int) -> Text {
  if freeboard > 0 { "{freeboard.ceil_div(10)} cm to spare" } else { "Water at the doors" }
}

pub fn damage(village: Village, world: World) -> Text {
  (flooded, houses) =
    (world.flooded_in(village), world.houses.count(house => house.village == village))
  if flooded == 0 { "All {houses} houses dry" } else { "{flooded} of {houses} houses flooded" }
}

pub table verdict(upper_flooded: Bool, lower_flooded: Bool) -> Str {
  false | false => "Not a wet floor in the valley"
  true  | false => "Alderby took the flood"
  false | true  => "Netherby took the surge"
  true  | true  => "Both villages are bailing out"
}
