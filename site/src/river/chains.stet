// Searches the packed ice for chains that could lock. These are only proposals, which `Ice.lock`
// checks.
import ../rules/arch { Arch, packed }
import ../rules/footings { Footing }
import ../rules/grid { Cell, neighbors }
import ../rules/ice { Ice }
import ./valley { center_of }

// An arch whose feet are farther apart than this would buckle, so ice only jams in narrow places.
pub const widest_gap: F32 = 6.75

// These are counts of cells.
const longest_span = 7
const longest_brace = 8

// An arch that has one end in this cell. Its thickest cell is its keystone.
pub fn arch_from(start: Cell, ice: Ice, now: Int) -> Arch? {
  from = try foot_beside(start, ice, except: none)
  footing = ice.footings.at(from)
  chain = try shortest_chain(
    start,
    ice,
    longest_span,
    cell => foot_beside(cell, ice, except: footing) is not none,
  )
  to = try foot_beside(try chain.last(), ice, except: footing)
  if (center_of(from) - center_of(to)).length() > widest_gap { return none }

  crown = if chain.size > 2 { chain[1..chain.size - 1] } else { chain[..] }
  Arch { from, chain, to, keystone: try crown.max_by(cell => ice.thickness[cell]), formed_at: now }
}

// A second arch, which runs from this cell to the first one's keystone, and shares the rest of its
// way across. Only digging out a cell that they share will bring both down.
pub fn brace_from(start: Cell, arch: Arch, ice: Ice) -> Arch? {
  from = try foot_beside(start, ice, except: none)
  strut = try shortest_chain(start, ice, longest_brace, cell => grid.touches(cell, arch.keystone))
  middle = try arch.chain.find(arch.keystone)
  if ice.footings.at(from) == ice.footings.at(arch.from) {
    Arch { ..arch, from, chain: strut + arch.chain[middle..] }
  } else if ice.footings.at(from) == ice.footings.at(arch.to) {
    Arch { ..arch, chain: arch.chain[..middle + 1] + strut.reversed(), to: from }
  } else {
    none
  }
}

fn foot_beside(cell: Cell, ice: Ice, except: Footing?) -> Cell? {
  neighbors(cell)
    .first_where(other => ice.footings.at(other) is some(footing) and footing != except)
}

pub fn is_loose_pack(cell: Cell, ice: Ice) -> Bool {
  ice.thickness[cell] >= packed and not ice.locked[cell] and ice.footings.at(cell) is none
}

// A search by breadth, through packed cells that aren't locked yet.
fn shortest_chain(start: Cell, ice: Ice, longest: Int, is_end: fn(Cell) -> Bool) -> List<Cell>? {
  var chains = Deque<List<Cell>>(), seen = Set.of([start])
  chains.push_back([start])
  while chains.pop_front() is some(chain) {
    last = chain[chain.size - 1]
    if is_end(last) { return chain }
    if chain.size == longest { continue }
    for next in neighbors(last) {
      if seen.has(next) or not is_loose_pack(next, ice) { continue }
      seen.add(next)
      chains.push_back(chain + [next])
    }
  }

  none
}
