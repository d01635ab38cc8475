// The panel that shows the count.
import ./count
import ./game

pub view Tally() {
  <details class="panel tally">
    <summary>"The count, in barrels"</summary>
    <div class="figures">
      <dl id="ice">
        <Row label="Ice that came" barrels={game.sitting.world.ice.arrived} class="source"/>
        for entry in count.ice_now(game.sitting.world) {
          <Row label={entry.label} barrels={entry.barrels}/>
        }
      </dl>
      <dl id="water">
        <Row label="Water that came" barrels={game.sitting.world.water.arrived} class="source"/>
        <Row label="Meltwater" barrels={game.sitting.world.water.meltwater} class="source"/>
        for entry in count.water_now(game.sitting.world) {
          <Row label={entry.label} barrels={entry.barrels}/>
        }
      </dl>
    </div>
  </details>
}

view Row(label: Str, barrels: Int, ...div) {
  <div ...><dt>{label}</dt><dd>{barrels.with_commas()}</dd></div>
}
