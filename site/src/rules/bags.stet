// The sandbags. Each one is in store, ordered for a cell, or laid there.
import ./grid { Cell, cell_count }

pub const bag_count = 40

// In millimeters.
pub const bag_height = 800

// `ordered` is in the order that they'll be laid, and `laid` in the order that they were. `lifts`
// says how much each cell's ground is raised.
pub type Bags {
  pub readonly in_store: Int = bag_count,
  pub readonly ordered: List<Cell> = [],
  pub readonly laid: List<Cell> = [],
  pub readonly lifts: List<Int> = List.filled(cell_count, 0),
} where lifts.size == cell_count
  claim @in_store >= 0 and @in_store + @ordered.size + @laid.size == 40
  // No cell has two bags.
  claim are_distinct(@ordered) and are_distinct(@laid)
  claim every cell in @ordered { not @laid.has(cell) }
  // A bag stands 80 cm high once it's laid, and not before.
  claim every cell in 0..cell_count {
    @lifts[cell] == if @laid.has(cell) { 800 } else { 0 }
  }

pub spec fn are_distinct(cells: [Cell]) -> Bool {
  every later in 0..cells.size {
    every earlier in 0..later { cells[earlier] != cells[later] }
  }
}

pub fn Bags.new() -> Bags { Bags {} }

pub fn Bags.has(self, cell: Cell) -> Bool { @ordered.has(cell) or @laid.has(cell) }

// The cells of a run that have no bag yet.
pub fn Bags.gaps_in(self, run: [Cell]) -> List<Cell> { run.filter(cell => not @has(cell)) }

pub fn Bags.order(edit self, run: [Cell]) {
  proved require are_distinct(run) and @gaps_in(run).size <= @in_store
  claim @ordered == old @ordered + old @gaps_in(run) and @laid == old @laid

  gaps = @gaps_in(run)
  @in_store -= gaps.size
  @ordered.extend(gaps)
}

// Lays the bag that has waited longest, if there is one.
pub fn Bags.lay_next(edit self) {
  spec count = min(old @ordered.size, 1)
  claim @laid == old @laid + (old @ordered)[..count] and @ordered == (old @ordered)[count..]

  if @ordered.is_empty() { return }
  cell = @ordered.remove(0)
  @laid.push(cell)
  @lifts[cell] = bag_height
}

pub fn Bags.take_up(edit self, run: [Cell]) {
  // The other bags stay as they were.
  claim @ordered == (old @ordered).filter(cell => not run.has(cell))
  claim @laid == (old @laid).filter(cell => not run.has(cell))

  @ordered.retain(cell => not run.has(cell))
  @laid.retain(cell => not run.has(cell))
  @in_store = bag_count - @ordered.size - @laid.size
  @lifts = List.filled_by(cell_count, cell => if run.has(cell) { 0 } else { @lifts[cell] })
}
