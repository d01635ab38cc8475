// What the page says about the world.
import ../river/jams
import ../river/runs { Outcome }
import ../river/villages { Village }
import ../river/world { World }
import ../rules/arch { packed }
import ../rules/grid { Cell }

// There's nothing to say of a cell that has no ice afloat.
pub fn describe(cell: Cell, world: World) -> Text? {
  barrels = world.ice.thickness[cell]
  if barrels == 0 { return none }
  if world.ice.locked[cell] {
    return "Locked in {jams.arches_through(cell, world.ice).with_noun("arch", "arches")}"
  }

  if barrels >= packed { "Packed, but holding nothing" } else { "Loose ice" }
}

pub fn label(outcome: Outcome) -> Text {
  match outcome {
    :lay(count) => "Lay {bags(count)}"
    :take_up(count) => "Take up {bags(count)}"
    :in_river => "Sandbags can't go in the river."
    :house_in_way => "A house is in the way."
    :too_few(needed, left) => "That takes {bags(needed)}, and you have {left}."
  }
}

pub fn bags(count: Int) -> Text { count.with_noun("bag", "bags") }

pub fn gauge(freeboard: Int) -> Text {
  claim (result == "Water at the doors") == (freeboard <= 0)

  if freeboard > 0 { "{freeboard.ceil_div(10)} cm to spare" } else { "Water at the doors" }
}

pub fn damage(village: Village, world: World) -> Text {
  (flooded, houses) = (world.flooded_in(village), village.houses().size)
  if flooded == 0 { "All {houses} houses dry" } else { "{flooded} of {houses} houses flooded" }
}

pub fn verdict(world: World) -> Str {
  claim (result == "Not a wet floor in the valley")
    == world.houses.all(house => not house.was_flooded)

  headline(world.flooded_in(:upper) > 0, world.flooded_in(:lower) > 0)
}

table headline(upper_flooded: Bool, lower_flooded: Bool) -> Str {
  false | false => "Not a wet floor in the valley"
  true  | false => "Alderby took the flood"
  false | true  => "Netherby took the surge"
  true  | true  => "Both villages are bailing out"
}
