// All the ice in the valley. Other modules decide what should happen to it, and can only change it
// by these methods, so the claims here hold whatever they do.
import ./arch { Arch, packed }
import ./barrier { is_past, joins_the_banks }
import ./floe { Floe, Pose, State }
import ./footings { Footings }
import ./grid { Cell, cell_count, column_of, columns, touches }

// No more than this many barrels of ice can crowd into a cell.
pub const full = 1150

// `thickness` has the barrels of ice that are afloat in each cell.
pub type Ice {
  pub readonly floes: List<Floe> = [],
  pub readonly thickness: List<Int>,
  pub readonly footings: Footings,
  pub readonly arches: List<Arch> = [],
  pub readonly locked: List<Bool>,
  pub readonly arrived: Int = 0,
  pub readonly melted: Int = 0,
  pub readonly departed: Int = 0,
} where thickness.size == cell_count and locked.size == cell_count
  // Every barrel that arrived is still in some floe, or has melted, or has gone downstream.
  claim @floes.sum(floe => floe.size) + @melted + @departed == @arrived
  claim every cell in 0..cell_count { @thickness[cell] == @floes.sum(floe => floe.share_of(cell)) }
  claim every barrels in @thickness { barrels <= 1150 }
  // A cell is locked just when an arch runs through it, and every arch is whole.
  claim every cell in 0..cell_count { @locked[cell] == @arches.any(arch => arch.chain.has(cell)) }
  claim every arch in @arches { arch.is_joined() and arch.is_footed(@footings) }
  claim every arch in @arches { arch.is_packed(@thickness) }

// This is the brief's rule in its own words: ice is locked only while a packed chain connects it to
// a bank or a pier. A post counts as a pier.
pub proof fn locked_ice_is_chained(ice: Ice, cell: Cell) {
  claim if ice.locked[cell] {
    any arch in ice.arches {
      arch.chain.has(cell)
        and (ice.footings.fixed[arch.from] is not none or ice.footings.posts.has(arch.from))
        and touches(arch.from, arch.chain[0])
        and (every k in 1..arch.chain.size { touches(arch.chain[k - 1], arch.chain[k]) })
        and (every link in arch.chain { ice.floes.sum(floe => floe.share_of(link)) >= packed })
    }
  }
}

// The methods' claims use these to say what they leave alone. The floes decide `thickness`
// and the arches decide `locked`, so nothing needs to be said of those.
pub spec fn Ice.has_counts_of(self, before: Ice) -> Bool {
  @arrived == before.arrived and @melted == before.melted and @departed == before.departed
}

spec fn Ice.has_arches_of(self, before: Ice) -> Bool {
  @arches == before.arches and identical(@footings, before.footings)
}

spec fn Ice.has_floes_of(self, before: Ice, except: Int) -> Bool {
  @floes.size == before.floes.size
    and every index, floe in before.floes { index == except or identical(@floes[index], floe) }
}

spec fn Ice.lacks_floe_of(self, before: Ice, gone: Int) -> Bool {
  @floes.size == before.floes.size - 1 and every index, floe in @floes {
    identical(floe, before.floes[if index == gone { @floes.size } else { index }])
  }
}

// Whether just those arches have fallen whose chains are no longer packed.
spec fn Ice.has_unbroken_arches_of(self, before: Ice) -> Bool {
  @arches == before.arches.filter(arch => arch.is_packed(@thickness))
    and identical(@footings, before.footings)
}

// Whether the same arches stand, and none of their cells has lost any ice.
pub spec fn Ice.keeps_locked_ice_of(self, before: Ice) -> Bool {
  @arches == before.arches and every cell in 0..cell_count {
    @locked[cell] == before.locked[cell]
      and (not @locked[cell] or @thickness[cell] >= before.thickness[cell])
  }
}

pub fn Ice.new(take footings: Footings) -> Ice {
  claim result.floes.is_empty() and result.arches.is_empty()
  claim result.arrived == 0 and result.melted == 0 and result.departed == 0

  Ice { thickness: List.filled(cell_count, 0), footings, locked: List.filled(cell_count, false) }
}

pub fn Ice.has_room(self, cell: Cell, size: Size) -> Bool { @thickness[cell] + size <= full }

// Whether a move would take a floe past an arch that joins one bank to the other. This asks the
// arches that stand now, so nothing is barred from the moment that they fall.
pub fn Ice.bars(self, from: Cell, to: Cell) -> Bool {
  claim result == any arch in @arches {
    joins_the_banks(arch, @footings)
      and is_past(to, arch, @footings)
      and not is_past(from, arch, @footings)
  }

  @arches.any(arch => is_past(to, arch, @footings) and not is_past(from, arch, @footings))
}

// The barrels of ice that are in one state.
pub fn Ice.total(self, state: State) -> Int {
  claim result == barrels_in(@floes, state)

  @floes.sum(floe => if floe.state == state { floe.size } else { 0 })
}

spec fn barrels_in(floes: [Floe], state: State) -> Int {
  floes.filter(floe => floe.state == state).sum(floe => floe.size)
}

pub proof fn totals_add_up(ice: Ice) {
  claim barrels_in(ice.floes, :afloat)
      + barrels_in(ice.floes, :stranded)
      + barrels_in(ice.floes, :in_bucket)
    == ice.floes.sum(floe => floe.size)
}

// Lets a floe in from upstream, if there's room for it.
pub fn Ice.admit(edit self, cell: Cell, size: Size, pose: Pose = Pose {}) {
  claim if (old @thickness)[cell] + size <= full {
    identical(@floes, old @floes + [Floe { size, cell, state: :afloat, pose }])
  } else {
    identical(self, old self)
  }

  claim @melted == old @melted and @departed == old @departed and @has_arches_of(old self)

  if not @has_room(cell, size) { return }
  @floes.push(Floe { size, cell, pose })
  @thickness[cell] += size
  @arrived += size
}

// Moves a floe within its cell, or into one that touches it. Returns false if it can't go there.
pub fn Ice.shift(edit self, index: Size, to: Cell, pose: Pose) -> Bool {
  require index < @floes.size

  spec was = old @floes[index]
  spec has_room = (old @thickness)[to] + was.size <= full
  spec way_is_open =
    to == was.cell or (touches(was.cell, to) and has_room and not old @bars(was.cell, to))

  // Locked ice stays put, and any other floating ice goes wherever it has room and isn't barred.
  claim result == (was.state == :afloat and not (old @locked)[was.cell] and way_is_open)
  claim if result {
    identical(@floes[index], Floe { ..was, cell: to, pose })
  } else {
    identical(self, old self)
  }

  claim @has_floes_of(old self, except: index)
    and @has_counts_of(old self)
    and @has_arches_of(old self)
  claim @keeps_locked_ice_of(old self)

  // No floe gets past an arch that joins the banks. Only `tip` gives a floe a new cell otherwise.
  claim every arch in @arches {
    is_past(was.cell, arch, @footings) or not is_past(@floes[index].cell, arch, @footings)
  }

  (from, size) = (@floes[index].cell, @floes[index].size)
  if @floes[index].state != :afloat or @locked[from] { return false }
  if to != from and not (touches(from, to) and @has_room(to, size)) { return false }
  if to != from and @bars(from, to) { return false }
  @floes[index] = Floe { size, cell: to, pose }
  @thickness[from] -= size
  @thickness[to] += size
  true
}

// Leaves a loose floe lying where it is.
pub fn Ice.strand(edit self, index: Size) {
  require index < @floes.size

  spec was = old @floes[index]
  claim if was.state == :afloat and not (old @locked)[was.cell] {
    identical(@floes[index], Floe { ..was, state: :stranded })
  } else {
    identical(self, old self)
  }

  claim @has_floes_of(old self, except: index)
    and @has_counts_of(old self)
    and @has_arches_of(old self)
  claim @keeps_locked_ice_of(old self)

  if @floes[index].state != :afloat or @locked[@floes[index].cell] { return }
  @reduce(index, Floe { ..@floes[index], state: :stranded })
}

// Floats a stranded floe again, if its cell has room.
pub fn Ice.refloat(edit self, index: Size) {
  require index < @floes.size

  spec was = old @floes[index]
  claim if was.state == :stranded and (old @thickness)[was.cell] + was.size <= full {
    identical(@floes[index], Floe { ..was, state: :afloat })
  } else {
    identical(self, old self)
  }

  claim @has_floes_of(old self, except: index)
    and @has_counts_of(old self)
    and @has_arches_of(old self)
  claim @keeps_locked_ice_of(old self)

  (cell, size) = (@floes[index].cell, @floes[index].size)
  if @floes[index].state != :stranded or not @has_room(cell, size) { return }
  @floes[index].state = :afloat
  @thickness[cell] += size
}

// Lifts all of a cell's floating ice into the digger's bucket.
pub fn Ice.scoop(edit self, cell: Cell) {
  claim @thickness[cell] == 0 and not @locked[cell] and @has_counts_of(old self)
  claim @floes.size == old @floes.size
  claim every index, was in old @floes {
    identical(
      @floes[index],
      if was.floats_in(cell) { Floe { ..was, state: :in_bucket } } else { was },
    )
  }

  // The other cells keep their ice, and the arches that don't run through this one stand.
  claim every other in 0..cell_count {
    other == cell or @thickness[other] == (old @thickness)[other]
  }

  claim @arches == (old @arches).filter(arch => not arch.chain.has(cell))
  claim identical(@footings, old @footings)

  for index in 0..@floes.size {
    invariant every other in 0..cell_count {
      other == cell or @thickness[other] == (old @thickness)[other]
    }

    invariant @arches == (old @arches).filter(arch => arch.is_packed(@thickness))

    spec before = @thickness
    if @floes[index].floats_in(cell) { @reduce(index, Floe { ..@floes[index], state: :in_bucket }) }
    proof thinning_twice(old @arches, before, @thickness)
  }

  proof filter_same(
    old @arches,
    arch => arch.is_packed(@thickness),
    arch => not arch.chain.has(cell),
  )
}

// Tips a floe out of the bucket, and leaves it lying in a cell.
pub fn Ice.tip(edit self, index: Size, cell: Cell) {
  require index < @floes.size and @floes[index].state == :in_bucket
  claim identical(@floes[index], Floe { ..old @floes[index], cell, state: :stranded })
  claim @has_floes_of(old self, except: index)
    and @has_counts_of(old self)
    and @has_arches_of(old self)
  claim @thickness == old @thickness

  @reduce(index, Floe { ..@floes[index], cell, state: :stranded })
}

// Melts some of a floe, and returns how many barrels that came to.
pub fn Ice.melt(edit self, index: Size, wanted: Size) -> Size {
  require index < @floes.size
  claim result == min(wanted, old @floes[index].size) and @melted == old @melted + result
  claim @floes[index].size == old @floes[index].size - result
  claim @floes[index].cell == old @floes[index].cell
    and @floes[index].state == old @floes[index].state
  claim @has_floes_of(old self, except: index) and @has_unbroken_arches_of(old self)
  claim @departed == old @departed

  barrels = min(wanted, @floes[index].size)
  @reduce(index, Floe { ..@floes[index], size: @floes[index].size - barrels })
  barrels
}

// Takes a floe that has melted away off the list. The last floe takes its index.
pub fn Ice.forget(edit self, index: Size) {
  require index < @floes.size
  proved require @floes[index].size == 0
  claim @lacks_floe_of(old self, index) and @has_counts_of(old self) and @has_arches_of(old self)

  _ = @floes.swap_remove(index)
}

// Lets a loose floe out of the valley. The last floe takes its index.
pub fn Ice.release(edit self, index: Size) {
  require index < @floes.size

  // No other method counts ice as gone downstream, and this one takes it only from the lower end.
  proved require @floes[index].state == :afloat and column_of(@floes[index].cell) == columns - 1

  spec was = old @floes[index]
  claim if (old @locked)[was.cell] {
    identical(self, old self)
  } else {
    @lacks_floe_of(old self, index) and @departed == old @departed + was.size
  }

  claim @melted == old @melted and @has_arches_of(old self)
  claim @keeps_locked_ice_of(old self)

  if @locked[@floes[index].cell] { return }
  @reduce(index, Floe { ..@floes[index], state: :stranded })
  @departed += @floes.swap_remove(index).size
}

// Locks an arch, if it's really there.
pub fn Ice.lock(edit self, take arch: Arch) -> Bool {
  claim result == (arch.is_joined() and arch.is_footed(@footings) and arch.is_packed(@thickness))
  claim if result {
    every cell in arch.chain { @locked[cell] }
  }

  claim @arches == if result { old @arches + [arch] } else { old @arches }
  claim identical(@floes, old @floes)
    and identical(@footings, old @footings)
    and @has_counts_of(old self)

  if not (arch.is_joined() and arch.is_footed(@footings) and arch.is_packed(@thickness)) {
    return false
  }

  @arches.push(arch)
  @locked = cells_of(@arches)
  true
}

// Brings down every arch that runs through a cell.
pub fn Ice.crush(edit self, cell: Cell) {
  claim not @locked[cell]
  claim @arches == (old @arches).filter(arch => not arch.chain.has(cell))
  claim identical(@floes, old @floes)
    and identical(@footings, old @footings)
    and @has_counts_of(old self)

  @arches.retain(arch => not arch.chain.has(cell))
  @locked = cells_of(@arches)
}

pub fn Ice.plant_post(edit self, cell: Cell) -> Bool {
  claim result
    == (old @footings.at(cell) is none and column_of(cell) > 19 and old @footings.posts.size < 5)
  claim @footings.posts == if result { old @footings.posts + [cell] } else { old @footings.posts }
  claim identical(@floes, old @floes) and @arches == old @arches and @has_counts_of(old self)

  @footings.plant(cell)
}

// Any arch that stood against the post falls with it.
pub fn Ice.pull_post(edit self, cell: Cell) {
  claim every other in 0..cell_count {
    @footings.posts.has(other) == (other != cell and old @footings.posts.has(other))
  }

  claim @arches == (old @arches).filter(arch => arch.is_footed(@footings))
  claim every arch in old @arches {
    arch.is_footed(@footings)
      != (old @footings.posts.has(cell) and (arch.from == cell or arch.to == cell))
  }

  claim identical(@floes, old @floes) and @has_counts_of(old self)

  @footings.pull(cell)
  @arches.retain(arch => arch.is_footed(@footings))
  @locked = cells_of(@arches)
}

// Stands the ice among other posts. Any arch that has lost its footing falls.
pub fn Ice.stand_among(edit self, take footings: Footings) {
  claim identical(@footings, footings)
  claim @arches == (old @arches).filter(arch => arch.is_footed(@footings))
  claim identical(@floes, old @floes) and @has_counts_of(old self)
  claim if identical(@footings, old @footings) { identical(self, old self) }

  @footings = footings
  @arches.retain(arch => arch.is_footed(@footings))
  @locked = cells_of(@arches)
}

// Replaces a floe with what remains of it, which is no larger, and floats nowhere new. Whatever it
// has lost in size has melted.
fn Ice.reduce(edit self, index: Size, take remains: Floe) {
  require index < @floes.size and remains.size <= @floes[index].size
  require remains.state != :afloat or @floes[index].floats_in(remains.cell)

  // Just those arches fall whose chains have broken.
  claim @arches == (old @arches).filter(arch => arch.is_packed(@thickness))

  cell = @floes[index].cell
  @thickness[cell] -= @floes[index].share_of(cell) - remains.share_of(cell)
  @melted += @floes[index].size - remains.size
  @floes[index] = remains
  if @locked[cell] and @thickness[cell] < packed {
    @arches.retain(arch => arch.is_packed(@thickness))
    @locked = cells_of(@arches)
  }
}

// An arch that's packed in thinner ice was packed before it thinned.
proof fn thinning_twice(arches: [Arch], thick: [Int], thin: [Int]) {
  require thick.size == cell_count and thin.size == cell_count
  require every cell in 0..cell_count { thin[cell] <= thick[cell] }
  claim arches.filter(arch => arch.is_packed(thick)).filter(arch => arch.is_packed(thin))
    == arches.filter(arch => arch.is_packed(thin))
}

fn cells_of(arches: [Arch]) -> List<Bool> {
  List.filled_by(cell_count, cell => arches.any(arch => arch.chain.has(cell)))
}
