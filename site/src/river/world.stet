// Everything that happens in the valley, one step at a time. It knows nothing of the page or the
// GPU.
import random { Rng }
import ../rules/arch { Arch }
import ../rules/footings { Footings }
import ../rules/grid { Cell }
import ../rules/ice { Ice }
import ../rules/water { Water }
import ./current { Current, step_seconds, steps_per_second }
import ./digger { Digger }
import ./drift
import ./folk { Folk }
import ./jams { Jams }
import ./season { Season, year_steps }
import ./valley { Valley }
import ./villages { House, Village }

pub type World {
  pub readonly valley: Valley,
  pub readonly ice: Ice,
  pub readonly water: Water,
  pub readonly current: Current = Current(),
  pub readonly jams: Jams = Jams(),
  pub readonly digger: Digger = Digger(),
  pub readonly houses: List<House> = villages.dry_houses,
  pub readonly folk: Folk = Folk(),
  pub readonly steps: Int = 0,
  rng: Rng,
}
  // Melting gives the water just what it takes from the ice.
  claim @ice.melted == @water.meltwater

// Whatever has come into the valley, as ice or as water, is still there or has gone downstream.
pub proof fn nothing_is_lost(world: World) {
  spec here = world.water.depths.sum() + world.ice.floes.sum(floe => floe.size)
  spec gone = world.water.departed + world.ice.departed
  claim here + gone == world.water.arrived + world.ice.arrived
}

pub fn World.new(seed: Int) -> World {
  valley = Valley()
  var water = Water()
  current.fill(edit water, valley)
  World {
    ice: Ice(Footings(cell => valley.footing_at(cell))),
    water,
    valley,
    rng: random.new(seed),
  }
}

// The page opens on a world whose first run of ice is already nearing the bend.
pub fn World.under_way(seed: Int) -> World {
  var world = World(seed)
  for _ in 0..18 * steps_per_second { world.step() }
  world
}

pub fn World.season(self) -> Season { Season(@steps) }

pub fn World.strain(self, arch: Arch) -> F32 { jams.strain(arch, @ice, @water, @valley, @steps) }

// The houses that have been flooded this spring.
pub fn World.flooded_in(self, village: Village) -> Int {
  @houses.count(house => house.village == village and house.was_flooded)
}

pub fn World.dig(edit self, cell: Cell) { @digger.send(cell) }

// Pulls up the post in a cell, or plants one. Returns false if it can't do either.
pub fn World.toggle_post(edit self, cell: Cell) -> Bool {
  if not @ice.footings.posts.has(cell) { return @ice.plant_post(cell) }
  @ice.pull_post(cell)
  true
}

pub fn World.step(edit self) {
  @steps += 1
  @current.step(edit @water, @valley, drift.drag(@ice, @jams.held), @season().inflow())
  if @rng.chance(@season().floes_per_second() * step_seconds) {
    drift.launch(edit @ice, @valley, 0, edit @rng)
  }

  drift.step(edit @ice, @water, @current, @jams.held)
  @work_digger()
  @thaw()
  @folk.step(@water, @ice.arches.any(arch => jams.site_of(arch, @ice) == :bend))
  if @steps % 6 == 3 { @jams.step(edit @ice, @water, @valley, @steps, edit @rng) }
  if @steps % 6 == 0 { @current.soak(edit @water, @valley) }
  if @steps % year_steps == 0 { @houses = villages.dry_houses }
  for edit house in @houses {
    house.was_flooded = house.was_flooded or house.is_awash(@water)
  }
}

fn World.work_digger(edit self) {
  standing = @ice.arches.filter(arch => @digger.target is some(cell) and arch.chain.has(cell))
  if @digger.step(edit @ice, @water) is some(dug) and standing.first() is some(broken) {
    @jams.crack(dug, jams.site_of(broken, @ice), @steps)
  }
}

// Each floe has its turn to melt once a second.
fn World.thaw(edit self) {
  warmth = @season().warmth()
  for index in reverse 0..@ice.floes.size {
    if (index + @steps) % steps_per_second != 0 { continue }
    @melt(index, (warmth + @rng.float()).floor().to_int_clamped(0, 99))
  }
}

// A floe that's all gone is taken off the list.
fn World.melt(edit self, index: Size, wanted: Size) {
  barrels = @ice.melt(index, wanted)
  @water.add_meltwater(@ice.floes[index].cell, barrels)
  if @ice.floes[index].size == 0 { @ice.forget(index) }
}
