// All the ice in the valley. Other modules decide what should happen to it, and can only change it
// by these methods, so the claims here hold whatever they do.
import ./floe { Floe, Pose, State }
import ./grid { Cell, cell_count }

// No more than this many barrels of ice can crowd into a cell.
pub const full = 900

// `thickness` has the barrels of ice that are afloat in each cell.
pub type Ice {
  pub readonly floes: List<Floe> = [],
  pub readonly thickness: List<Int>,
  pub readonly arrived: Int = 0,
  pub readonly melted: Int = 0,
  pub readonly departed: Int = 0,
} where thickness.size == cell_count
  // Every barrel that arrived is still in some floe, or has melted, or has gone downstream.
  claim @floes.sum(floe => floe.size) + @melted + @departed == @arrived
  claim every cell in 0..cell_count { @thickness[cell] == @floes.sum(floe => floe.share_of(cell)) }
  claim every barrels in @thickness { barrels <= full }

pub fn Ice.new() -> Ice { Ice { thickness: List.filled(cell_count, 0) } }

pub fn Ice.has_room(self, cell: Cell, size: Size) -> Bool { @thickness[cell] + size <= full }

// The barrels of ice that are in one state.
pub fn Ice.total(self, state: State) -> Int {
  @floes.sum(floe => if floe.state == state { floe.size } else { 0 })
}

// Lets a floe in from upstream, if there's room for it.
pub fn Ice.admit(edit self, cell: Cell, size: Size, pose: Pose = Pose {}) {
  if not @has_room(cell, size) { return }
  @floes.push(Floe { size, cell, pose })
  @thickness[cell] += size
  @arrived += size
}

// Moves a floe within its cell, or into one that touches it. Returns false if it can't go there.
pub fn Ice.shift(edit self, index: Size, to: Cell, pose: Pose) -> Bool {
  require index < @floes.size

  (from, size) = (@floes[index].cell, @floes[index].size)
  if @floes[index].state != :afloat { return false }
  if to != from and not (grid.touches(from, to) and @has_room(to, size)) { return false }
  @floes[index] = Floe { size, cell: to, pose }
  @thickness[from] -= size
  @thickness[to] += size
  true
}

// Takes a floe out of the water or the bucket, and leaves it lying in a cell.
pub fn Ice.strand(edit self, index: Size, cell: Cell) {
  require index < @floes.size

  @reduce(index, Floe { ..@floes[index], cell, state: :stranded })
}

// Floats a stranded floe again, if its cell has room.
pub fn Ice.refloat(edit self, index: Size) {
  require index < @floes.size

  (cell, size) = (@floes[index].cell, @floes[index].size)
  if @floes[index].state != :stranded or not @has_room(cell, size) { return }
  @floes[index].state = :afloat
  @thickness[cell] += size
}

// Lifts all of a cell's floating ice into the digger's bucket.
pub fn Ice.scoop(edit self, cell: Cell) {
  claim @thickness[cell] == 0

  for index in 0..@floes.size {
    if @floes[index].floats_in(cell) { @reduce(index, Floe { ..@floes[index], state: :in_bucket }) }
  }
}

// Melts some of a floe, and returns how many barrels that came to.
pub fn Ice.melt(edit self, index: Size, wanted: Size) -> Size {
  require index < @floes.size
  claim result == min(wanted, old @floes[index].size) and @melted == old @melted + result

  barrels = min(wanted, @floes[index].size)
  @reduce(index, Floe { ..@floes[index], size: @floes[index].size - barrels })
  barrels
}

// Lets a floe out of the valley. The last floe takes its index.
pub fn Ice.release(edit self, index: Size) {
  require index < @floes.size
  claim @departed == old @departed + old @floes[index].size

  @strand(index, @floes[index].cell)
  @departed += @floes.swap_remove(index).size
}

// Replaces a floe with what remains of it, which is no larger, and floats nowhere new. Whatever it
// has lost in size has melted.
fn Ice.reduce(edit self, index: Size, take remains: Floe) {
  require index < @floes.size and remains.size <= @floes[index].size
  require remains.state != :afloat or @floes[index].floats_in(remains.cell)

  cell = @floes[index].cell
  @thickness[cell] -= @floes[index].share_of(cell) - remains.share_of(cell)
  @melted += @floes[index].size - remains.size
  @floes[index] = remains
}
