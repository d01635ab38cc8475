// Everything that happens in the valley, one step at a time. It knows nothing of the page or the
// GPU.
import random { Rng }
import ../rules/arch { Arch }
import ../rules/bags { Bags }
import ../rules/footings { Footings }
import ../rules/grid { Cell }
import ../rules/held { is_held }
import ../rules/ice { Ice }
import ../rules/water { Water }
import ./current { Current, step_seconds, steps_per_second }
import ./digger { Digger }
import ./drift
import ./folk { Folk }
import ./jams { Jams }
import ./runs { Outcome }
import ./season { Season, year_steps }
import ./valley { Valley }
import ./villages { House, Village }

// The villagers lay five bags a second.
pub const steps_per_bag = steps_per_second / 5

// The valley as one step left it.
spec data Snapshot { ice: Ice, water: Water }

// `past` has a snapshot of the start and of each step since. Only proofs see it, so it's never
// built.
pub type World {
  pub readonly valley: Valley,
  pub readonly ice: Ice,
  pub readonly water: Water,
  pub readonly current: Current = Current(),
  pub readonly jams: Jams = Jams(),
  pub readonly digger: Digger = Digger(),
  pub readonly bags: Bags = Bags(),
  pub readonly houses: List<House>,
  pub readonly folk: Folk = Folk(),
  pub readonly steps: Int = 0,
  rng: Rng,
  past: ProofOnly<List<Snapshot>>,
}
  // Melting gives the water just what it takes from the ice.
  claim @ice.melted == @water.meltwater
  claim @steps >= 0 and @past.size == @steps + 1 and identical(@past[@steps].water, @water)
  // The houses never change, but each is marked just if water has been over its doorstep this year.
  claim @houses.size == villages.all_houses.size
  claim every k, home in villages.all_houses {
    @houses[k] == House { ..home, was_flooded: has_flooded(home.cell, @past) }
  }
  // The jams hold just the ice that was behind a standing arch when they were last looked over.
  claim every cell in 0..grid.cell_count {
    @jams.held[cell] == is_held(cell, @past[last_look(@steps)].ice)
  }
  // Each bag that's ordered or laid is on land, and not in a house's cell.
  claim every cell in 0..grid.cell_count {
    if @bags.has(cell) {
      not @valley.is_channel[cell] and every home in villages.all_houses { home.cell != cell }
    }
  }

// The jams are looked over at the start, and then at steps 3, 9, 15 and so on.
spec fn last_look(now: Int) -> Int { max(now - (now + 3) % 6, 0) }

// Whether the water in a cell has been over 4 cm deep at any step since this spring began.
spec fn has_flooded(cell: Cell, past: [Snapshot]) -> Bool {
  require past.size > 0

  now = past.size - 1
  any step in now - now % year_steps..=now { past[step].water.depths[cell] > 40 }
}

// Whatever has come into the valley, as ice or as water, is still there or has gone downstream.
pub proof fn nothing_is_lost(world: World) {
  spec here = world.water.depths.sum() + world.ice.floes.sum(floe => floe.size)
  spec gone = world.water.departed + world.ice.departed
  claim here + gone == world.water.arrived + world.ice.arrived
}

// A jam lets go within a fifth of a second. Ice is only held if, at one of the last six steps, it
// was pressed up behind an arch that was standing then.
pub proof fn held_ice_is_let_go(world: World, cell: Cell) {
  spec earliest = max(world.steps + 1 - steps_per_second / 5, 0)
  claim if world.jams.held[cell] {
    any step in earliest..=world.steps {
      is_held(cell, world.past[step].ice) and not world.past[step].ice.arches.is_empty()
    }
  }

  held.needs_an_arch(cell, world.past[last_look(world.steps)].ice)
}

pub fn World.new(seed: Int) -> World {
  valley = Valley()
  var water = Water()
  current.fill(edit water, valley)
  ice = Ice(Footings(cell => valley.footing_at(cell)))
  var houses = villages.all_houses
  villages.mark_floods(edit houses, water)
  prove every cell in 0..grid.cell_count { not is_held(cell, ice) }

  spec start = Snapshot { ice, water }
  World { ice, water, valley, houses, rng: random.new(seed), past: proof_only([start]) }
}

// The page opens on a world whose first run of ice is already nearing the bend.
pub fn World.under_way(seed: Int) -> World {
  var world = World(seed)
  for _ in 0..18 * steps_per_second { world.step() }
  world
}

pub fn World.season(self) -> Season { Season(@steps) }

pub fn World.strain(self, arch: Arch) -> F32 { jams.strain(arch, @ice, @water, @valley, @steps) }

// The houses that have been flooded this spring.
pub fn World.flooded_in(self, village: Village) -> Int {
  claim result
    == villages.all_houses.count(home => home.village == village and has_flooded(home.cell, @past))

  @houses.count(house => house.village == village and house.was_flooded)
}

pub fn World.dig(edit self, cell: Cell) {
  claim identical(self, World { ..old self, digger: @digger }) and @digger.target == cell

  @digger.send(cell)
}

// Pulls up the post in a cell, or plants one. Returns false if it can't do either.
pub fn World.toggle_post(edit self, cell: Cell) -> Bool {
  spec was = old @ice.footings
  spec may_plant = was.fixed[cell] is none and grid.column_of(cell) > 19 and was.posts.size < 5
  claim result == (was.posts.has(cell) or may_plant)
  claim identical(@past, old @past) and identical(@ice.floes, old @ice.floes)
  claim every other in 0..grid.cell_count {
    @ice.footings.posts.has(other)
      == (old @ice.footings.posts.has(other) != (result and other == cell))
  }

  if not @ice.footings.posts.has(cell) { return @ice.plant_post(cell) }
  @ice.pull_post(cell)
  true
}

// Orders a run of bags, takes it up or refuses it, and says which it did.
pub fn World.choose_run(edit self, from: Cell, to: Cell) -> Outcome {
  // It changes nothing but the bags, so it neither makes nor loses a barrel.
  claim identical(self, World { ..old self, bags: @bags })

  // A run is refused whole, just if it meets the river or a house, or there are too few bags.
  spec cells = runs.between(from, to)
  claim result.is_refused()
    == (cells.any(cell => @valley.is_channel[cell])
      or villages.all_houses.any(home => cells.has(home.cell))
      or cells.count(cell => not (old @bags).has(cell)) > old @bags.in_store)
  claim if result.is_refused() { identical(@bags, old @bags) }

  // Otherwise its cells all have bags, or have all lost them, and the other cells are as they were.
  claim every cell in 0..grid.cell_count {
    @bags.has(cell)
      == if cells.has(cell) and not result.is_refused() {
        result is :lay(_)
      } else {
        (old @bags).has(cell)
      }
  }

  run = runs.between(from, to)
  outcome = runs.outcome_of(run, @bags, @valley)
  match outcome {
    :lay(_) => @bags.order(run)
    :take_up(_) => @bags.take_up(run)
    else => {}
  }

  outcome
}

// Takes the valley back to an earlier moment, but for the posts and the bags.
pub fn World.try_again_from(edit self, then: World) {
  require @valley == then.valley and @ice.footings.fixed == then.ice.footings.fixed
  claim identical(@bags, old @bags) and identical(@ice.footings, old @ice.footings)
  claim identical(self, World { ..then, ice: @ice, water: @water, bags: @bags, past: @past })

  // The floes are where they were, and only an arch whose post has gone is missing.
  claim identical(@ice.floes, then.ice.floes) and @ice.has_counts_of(then.ice)
  claim @ice.arches == then.ice.arches.filter(arch => arch.is_footed(@ice.footings))

  // Newer bags only push water aside, and never into a house.
  claim is_only_pushed_aside(@water, then.water)
  claim if @bags.laid == then.bags.laid { identical(@water, then.water) }
  claim if @ice.footings.posts == then.ice.footings.posts and identical(@bags, then.bags) {
    identical(self, then)
  }

  var ice = then.ice, water = then.water
  ice.stand_among(@ice.footings)
  for cell in @bags.laid {
    if not then.bags.laid.has(cell) { run_off(cell, edit water, @bags, @valley) }
  }

  spec past = then.past[..then.steps] + [Snapshot { ice: then.past[then.steps].ice, water }]
  self = World { ..then, valley: @valley, ice, water, bags: @bags, past: proof_only(past) }
}

// Whether the water's count is as it was, and so is its depth at every doorstep.
pub spec fn is_only_pushed_aside(water: Water, before: Water) -> Bool {
  water.arrived == before.arrived
    and water.meltwater == before.meltwater
    and water.departed == before.departed
    and every home in villages.all_houses { water.depths[home.cell] == before.depths[home.cell] }
}

pub fn World.step(edit self) {
  claim identical(@past, old @past + [Snapshot { ice: @ice, water: @water }])

  // Once the river has been filled, new ice and water come in only at the valley's upper end.
  claim before Ice.admit(_, cell, _, _) { grid.column_of(cell) == 0 }
  claim before Water.admit(_, cell, _) { grid.column_of(cell) == 0 }

  // No other ice than what the jams hold is stopped by them, or holds the water back.
  claim before drift.step(_, _, _, marks) { marks == old @jams.held }
  claim before Current.step(_, _, _, _, drags, _) {
    every cell, drag in drags { drag == 0 or (old @jams.held)[cell] }
  }

  // Only the player moves a bag to or from the store, so they all stay through the winter.
  claim every cell in 0..grid.cell_count { @bags.has(cell) == (old @bags).has(cell) }

  // Nor does time change the posts, or the order of the bags, so that's only the player's doing.
  claim @ice.footings.posts == old @ice.footings.posts
  claim @bags.laid + @bags.ordered == old @bags.laid + old @bags.ordered

  // No water flows onto a bag from a cell where it stands no higher than the bag's top.
  claim before Water.pour(pool, from, to, barrels) {
    if barrels > 0 and (old @bags.laid).has(to) {
      (old @valley).heights[from] + (old @bags).lifts[from] + pool.depths[from]
        > (old @valley).heights[to] + 800
    }
  }

  @steps += 1
  today = Season(@steps)
  @current.step(edit @water, @valley, @bags, drift.drag(@ice, @jams.held), today.inflow())
  if @rng.chance(today.floes_per_second() * step_seconds) {
    drift.launch(edit @ice, @valley, 0, edit @rng)
  }

  drift.step(edit @ice, @water, @current, @jams.held)
  work_digger(edit @digger, edit @ice, @water, edit @jams, @steps)
  thaw(edit @ice, edit @water, @steps, edit @rng)
  @folk.step(@water, jams.has_arch(:bend, @ice))
  if @steps % 6 == 3 { @jams.step(edit @ice, @water, @valley, @steps, edit @rng) }
  if @steps % 6 == 0 { @current.soak(edit @water, @valley) }
  if @steps % steps_per_bag == 0 { lay_bag(edit @bags, edit @water, @valley) }
  if @steps % year_steps == 0 { @houses = villages.all_houses }
  villages.mark_floods(edit @houses, @water)
  @past = proof_only(@past + [Snapshot { ice: @ice, water: @water }])
}

// The world's claims don't hold partway through a step, so these helpers take just its parts.
fn work_digger(edit machine: Digger, edit ice: Ice, water: Water, edit record: Jams, now: Int) {
  standing = ice.arches.filter(arch => machine.target is some(cell) and arch.chain.has(cell))
  if machine.step(edit ice, water) is some(dug) and standing.first() is some(broken) {
    record.crack(dug, jams.site_of(broken, ice), now)
  }
}

fn lay_bag(edit store: Bags, edit water: Water, land: Valley) {
  // Laying a bag neither makes nor loses a barrel.
  claim water.depths.sum() == old water.depths.sum() and water.meltwater == old water.meltwater
  claim water.arrived == old water.arrived and water.departed == old water.departed

  cell = store.ordered.first() else return
  run_off(cell, edit water, store, land)
  store.lay_next()
}

// A cell's water runs off to the open ground beside it that's below its surface. If it were lifted
// on a new bag, it would pour off every side, and flood a house that the river hadn't reached.
fn run_off(cell: Cell, edit water: Water, store: Bags, land: Valley) {
  claim if villages.all_houses.all(home => home.cell != cell) {
    is_only_pushed_aside(water, old water)
  }

  depth = water.depths[cell]
  outlets = grid.sides(cell).filter(side => {
    store.lifts[side] == 0
      and land.heights[side] < land.heights[cell] + depth
      and villages.all_houses.all(home => home.cell != side)
  })

  for side in outlets { water.pour(cell, side, depth.ceil_div(outlets.size)) }

  // With nowhere to run, it goes through the ground to the river, as puddles do.
  if outlets.is_empty() {
    water.pour(cell, land.midstream[grid.column_of(cell)], depth)
  }
}

// Each floe has its turn to melt once a second, and one that's all gone is taken off the list.
fn thaw(edit ice: Ice, edit water: Water, now: Int, edit rng: Rng) {
  claim water.meltwater - old water.meltwater == ice.melted - old ice.melted

  // Meltwater appears only where there was ice.
  claim every cell in 0..grid.cell_count {
    water.depths[cell] == (old water).depths[cell]
      or any floe in (old ice).floes { floe.cell == cell }
  }

  warmth = Season(now).warmth()
  for index in reverse 0..ice.floes.size {
    invariant every floe in ice.floes {
      any was in (old ice).floes { was.cell == floe.cell }
    }

    if (index + now) % steps_per_second != 0 { continue }
    barrels = ice.melt(index, (warmth + rng.float()).floor().to_int_clamped(0, 99))
    water.add_meltwater(ice.floes[index].cell, barrels)
    if ice.floes[index].size == 0 { ice.forget(index) }
  }
}
