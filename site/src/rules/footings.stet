// The things that ice can lock against: the banks, the bridge's piers and the player's posts.
import ./grid { Cell, cell_count, column_of }

pub const post_count = 5
pub const bridge_column = 18

// The bridge's deck covers its own column and the next.
pub fn is_below_bridge(cell: Cell) -> Bool { column_of(cell) > bridge_column + 1 }

// Each whole bank is one footing, so no arch can have both of its feet on the same side.
pub type Footing = north_bank | south_bank | pier(number: Int) | post(cell: Cell)

pub type Footings { pub readonly fixed: List<Footing?>, pub readonly posts: List<Cell> = [] }
  where fixed.size == cell_count
  claim @posts.size <= 5
  // A post has a cell of open river to itself.
  claim every post in @posts { @fixed[post] is none }
  // No post stands upstream of the bridge, or under its deck, which covers columns 18 and 19.
  claim every post in @posts { column_of(post) > 19 }
  claim every later in 0..@posts.size {
    every earlier in 0..later { @posts[earlier] != @posts[later] }
  }

pub fn Footings.new(fixed_at: fn(Cell) -> Footing?) -> Footings {
  Footings { fixed: List.filled_by(cell_count, cell => fixed_at(cell)) }
}

pub fn Footings.at(self, cell: Cell) -> Footing? {
  claim result
    == if @fixed[cell] is none and @posts.has(cell) { Footing.post(cell) } else { @fixed[cell] }

  if @posts.has(cell) { Footing.post(cell) } else { @fixed[cell] }
}

// Returns false if the cell is taken or isn't below the bridge, or if there's no post left.
pub fn Footings.plant(edit self, cell: Cell) -> Bool {
  claim result == (old @at(cell) is none and is_below_bridge(cell) and old @posts.size < post_count)
  claim @posts == if result { old @posts + [cell] } else { old @posts }
  claim identical(@fixed, old @fixed)

  if @at(cell) is not none or not is_below_bridge(cell) or @posts.size == post_count {
    return false
  }

  @posts.push(cell)
  true
}

pub fn Footings.pull(edit self, cell: Cell) {
  // The other posts stay, as do the banks and the piers.
  claim every other in 0..cell_count {
    @posts.has(other) == (other != cell and old @posts.has(other))
  }

  claim identical(@fixed, old @fixed)

  @posts.retain(post => post != cell)
}
