// An arch is a chain of packed cells that's wedged between two footings.
import ./footings { Footings }
import ./grid { Cell, cell_count, touches }

// A cell's ice is packed once it comes to this many barrels.
pub const packed = 300

// The chain runs from a cell beside `from` to a cell beside `to`. `keystone` is where later arches
// will join it, and `formed_at` is a count of steps. No rule here depends on those two.
pub data Arch { from: Cell, chain: List<Cell>, to: Cell, keystone: Cell = 0, formed_at: Int = 0 }

// Whether the chain runs from one foot to the other without a gap.
pub fn Arch.is_joined(self) -> Bool {
  claim result
    == (@chain.size > 0
      and touches(@from, @chain[0])
      and touches(@chain[@chain.size - 1], @to)
      and every k in 1..@chain.size { touches(@chain[k - 1], @chain[k]) })

  for k in 1..@chain.size {
    if not touches(@chain[k - 1], @chain[k]) { return false }
  }

  @chain.size > 0 and touches(@from, @chain[0]) and touches(@chain[@chain.size - 1], @to)
}

pub fn Arch.is_footed(self, footings: Footings) -> Bool {
  // Each foot is on a bank, a pier or a post, and they aren't both on the same one.
  claim result
    == ((footings.fixed[@from] is not none or footings.posts.has(@from))
      and (footings.fixed[@to] is not none or footings.posts.has(@to))
      and footings.at(@from) != footings.at(@to))

  (first, second) = (footings.at(@from), footings.at(@to))
  first is not none and second is not none and first != second
}

pub fn Arch.is_packed(self, thickness: [Int]) -> Bool {
  require thickness.size == cell_count
  claim result == every cell in @chain { thickness[cell] >= 300 }

  @chain.all(cell => thickness[cell] >= packed)
}
