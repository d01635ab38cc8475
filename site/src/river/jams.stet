// The life of a jam: an arch locks, gains braces as ice crowds in behind it, and at last bursts
// under the water that it's holding back.
import random { Rng }
import ../rules/arch { Arch }
import ../rules/footings { bridge_column }
import ../rules/grid { Cell, cell_count, column_of }
import ../rules/held
import ../rules/ice { Ice }
import ../rules/water { Water }
import ./chains
import ./current { stage, step_seconds, steps_per_second }
import ./valley { Valley }

// After a crack, the ice in the columns around it is too unsettled to lock for a while.
const unsettled_steps = 22 * steps_per_second
const unsettled_columns = 12

const most_arches_per_keystone = 5

// A place where an arch broke, and the step at which it did.
pub data Crack { cell: Cell, site: Site, at: Int }

// `held` marks the cells of every jam: its arches, and the loose ice that's pressed up against
// them.
pub type Jams {
  pub readonly cracks: List<Crack> = [],
  pub readonly held: List<Bool> = List.filled(cell_count, false),
} where held.size == cell_count

pub fn Jams.new() -> Jams { Jams {} }

pub fn Jams.crack(edit self, cell: Cell, site: Site, now: Int) {
  @cracks.push(Crack { cell, site, at: now })
}

// The world calls this five times a second.
pub fn Jams.step(edit self, edit ice: Ice, water: Water, valley: Valley, now: Int, edit rng: Rng) {
  claim ice.melted == old ice.melted
  claim every cell in 0..cell_count { @held[cell] == held.is_held(cell, ice) }

  @cracks.retain(crack => now - crack.at < unsettled_steps)
  for cell in 0..cell_count {
    if not valley.is_channel[cell] or not chains.is_loose_pack(cell, ice) { continue }
    arch = propose(cell, ice, now, edit rng) else continue
    if @is_settled(arch.keystone, site_of(arch, ice)) { _ = ice.lock(arch) }
  }

  overloaded = ice.arches.filter(arch => strain(arch, ice, water, valley, now) >= 1)
  if overloaded.first() is some(arch) {
    @crack(arch.keystone, site_of(arch, ice), now)
    ice.crush(arch.keystone)
  }

  @held = held.cells_in(ice)
}

fn Jams.is_settled(self, cell: Cell, site: Site) -> Bool {
  @cracks.all(
    crack => crack.site != site
      or (column_of(crack.cell) - column_of(cell)).abs() > unsettled_columns
  )
}

// What, if anything, should lock from this cell now.
fn propose(cell: Cell, ice: Ice, now: Int, edit rng: Rng) -> Arch? {
  if rng.chance(0.03) and rng.choice(ice.arches) is some(arch) {
    is_apart = column_of(arch.keystone) - column_of(cell) >= 2
    return if is_apart and arches_through(arch.keystone, ice) < most_arches_per_keystone {
      chains.brace_from(cell, arch, ice)
    } else {
      none
    }
  }

  found = try chains.arch_from(cell, ice, now)
  if rng.chance(chance_of_locking(found, ice)) { found } else { none }
}

// The piers are shaped to shed ice, and none locks under the bridge, where the player couldn't see
// it. Where a gap has an arch already, there's seldom a second, and never a third.
fn chance_of_locking(arch: Arch, ice: Ice) -> F64 {
  if arch.chain.any(cell => column_of(cell) - bridge_column is 0..=1) { return 0 }

  rivals = Set.of(
    ice.arches.filter(other => spans_same_gap(arch, other, ice)).map(other => other.keystone)
  )
  match rivals.size {
    0 => if site_of(arch, ice) == :bridge { 0.004 } else { 0.5 }
    1 => 0.003
    else => 0
  }
}

fn spans_same_gap(a: Arch, b: Arch, ice: Ice) -> Bool {
  feet = [ice.footings.at(a.from), ice.footings.at(a.to)]
  feet.has(ice.footings.at(b.from)) and feet.has(ice.footings.at(b.to))
}

// `strength` is the head of water, in millimeters, that would burst a new arch there. It dwindles
// to nothing over the arch's lifetime, which is in seconds.
pub table Site | strength: F32 | lifetime: F32 {
  bend         | 2200          | 80
  bridge       | 2000          | 60
  posts        | 5000          | 300
}

pub fn site_of(arch: Arch, ice: Ice) -> Site {
  match (ice.footings.at(arch.from), ice.footings.at(arch.to)) {
    (some(:post(_)), _) | (_, some(:post(_))) => :posts
    (some(:pier(_)), _) | (_, some(:pier(_))) => :bridge
    else => :bend
  }
}

pub fn has_arch(site: Site, ice: Ice) -> Bool {
  claim result == any arch in ice.arches { site_of(arch, ice) == site }

  ice.arches.any(arch => site_of(arch, ice) == site)
}

pub fn oldest_arch(site: Site, ice: Ice) -> Arch? {
  claim (result is not none) == has_arch(site, ice)

  ice.arches.first_where(arch => site_of(arch, ice) == site)
}

pub fn arches_through(cell: Cell, ice: Ice) -> Int {
  ice.arches.count(arch => arch.chain.has(cell))
}

// How much higher the water stands above a jam than below it, in millimeters.
pub fn head(arch: Arch, water: Water, valley: Valley) -> Int {
  column = column_of(arch.keystone)
  max(stage(water, valley, column - 10) - stage(water, valley, column + 4), 0)
}

// An arch bursts when this reaches 1.0.
pub fn strain(arch: Arch, ice: Ice, water: Water, valley: Valley, now: Int) -> F32 {
  site = site_of(arch, ice)
  F32(head(arch, water, valley)) / site.strength
    + F32(now - arch.formed_at) * step_seconds / site.lifetime
}
