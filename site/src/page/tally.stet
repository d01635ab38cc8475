// The count of every barrel that has come into the valley, and of where they all are now.
import ../river/world { World }
import ./game

data Entry { key label: Text, barrels: Int }

fn ice_now(world: World) -> List<Entry> {
  [
    Entry { label: "Afloat", barrels: world.ice.total(:afloat) },
    Entry { label: "Stranded", barrels: world.ice.total(:stranded) },
    Entry { label: "In the bucket", barrels: world.ice.total(:in_bucket) },
    Entry { label: "Melted", barrels: world.ice.melted },
    Entry { label: "Gone downstream", barrels: world.ice.departed },
  ]
}

fn water_now(world: World) -> List<Entry> {
  var in_river = 0, on_land = 0
  for cell, depth in world.water.depths {
    if world.valley.is_channel[cell] { in_river += depth } else { on_land += depth }
  }

  [
    Entry { label: "In the river", barrels: in_river },
    Entry { label: "Over the banks", barrels: on_land },
    Entry { label: "Gone downstream", barrels: world.water.departed },
  ]
}

pub view Tally() {
  <details class="panel tally">
    <summary>"The count, in barrels"</summary>
    <dl id="ice">
      <Row label="Ice that came" barrels={game.world.ice.arrived} class="source"/>
      for entry in ice_now(game.world) { <Row label={entry.label} barrels={entry.barrels}/> }
    </dl>
    <dl id="water">
      <Row label="Water that came" barrels={game.world.water.arrived} class="source"/>
      <Row label="Meltwater" barrels={game.world.water.meltwater} class="source"/>
      for entry in water_now(game.world) { <Row label={entry.label} barrels={entry.barrels}/> }
    </dl>
  </details>
}

view Row(label: Str, barrels: Int, ...div) {
  <div ...><dt>{label}</dt><dd>{barrels.with_commas()}</dd></div>
}
