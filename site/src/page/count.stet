// Where every barrel that has come into the valley is now.
import ../river/world { World }
import ../rules/ice { totals_add_up }

pub data Entry { key label: Text, barrels: Int }

pub fn ice_now(world: World) -> List<Entry> {
  claim result.sum(entry => entry.barrels) == world.ice.arrived

  proof totals_add_up(world.ice)
  [
    Entry { label: "Afloat", barrels: world.ice.total(:afloat) },
    Entry { label: "Stranded", barrels: world.ice.total(:stranded) },
    Entry { label: "In the bucket", barrels: world.ice.total(:in_bucket) },
    Entry { label: "Melted", barrels: world.ice.melted },
    Entry { label: "Gone downstream", barrels: world.ice.departed },
  ]
}

pub fn water_now(world: World) -> List<Entry> {
  claim result.sum(entry => entry.barrels) == world.water.arrived + world.water.meltwater

  var in_river = 0, on_land = 0
  for cell, depth in world.water.depths {
    invariant in_river + on_land == world.water.depths[..cell].sum()

    if world.valley.is_channel[cell] { in_river += depth } else { on_land += depth }
  }

  [
    Entry { label: "In the river", barrels: in_river },
    Entry { label: "Over the banks", barrels: on_land },
    Entry { label: "Gone downstream", barrels: world.water.departed },
  ]
}
