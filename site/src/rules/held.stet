// The ice that a jam holds: its arches, and the loose ice that's pressed up behind them. Only this
// ice sticks in a crowd and dams the water.
import ./arch { packed }
import ./grid { Cell, cell_count, column_of, neighbors, touches }
import ./ice { Ice }

part proofs/held

// Ice presses on a cell if it touches it, is at least half packed, and isn't downstream of it.
spec fn presses_on(ahead: Cell, behind: Cell, ice: Ice) -> Bool {
  touches(ahead, behind) and ice.thickness[behind] >= 150 and column_of(behind) <= column_of(ahead)
}

// Whether a cell is locked, or presses on a locked one through no more than this many links.
spec fn reaches_arch(cell: Cell, ice: Ice, links: Int) -> Bool {
  if ice.locked[cell] { return true }
  links > 0 and any ahead in 0..cell_count {
    presses_on(ahead, cell, ice) and reaches_arch(ahead, ice, links - 1)
  }
}

spec data Links { count: Int }

pub spec fn is_held(cell: Cell, ice: Ice) -> Bool {
  opaque

  any links: Links { reaches_arch(cell, ice, links.count) }
}

// An arch holds its own cells, and holds nothing downstream of them. With no arch, nothing is held.
pub proof fn needs_an_arch(cell: Cell, ice: Ice) {
  claim if ice.locked[cell] { is_held(cell, ice) }
  claim if is_held(cell, ice) {
    any arch in ice.arches {
      any link in arch.chain { column_of(cell) <= column_of(link) }
    }
  }

  prove every links: Links {
    if reaches_arch(cell, ice, links.count) {
      any arch in ice.arches {
        any link in arch.chain { column_of(cell) <= column_of(link) }
      }
    }
  } by {
    arch_is_ahead(cell, ice, links.count)
  }
}

pub fn cells_in(ice: Ice) -> List<Bool> {
  claim result.size == cell_count
  claim every cell in 0..cell_count { result[cell] == is_held(cell, ice) }

  var held = ice.locked, edge = ice.arches.flat_map(arch => arch.chain)
  prove every cell in 0..cell_count {
    if held[cell] { is_held(cell, ice) }
  } by {
    locked_is_held(cell, ice)
  }

  while edge.pop() is some(cell) {
    // Only held ice is marked, and the search has spread from each mark that isn't waiting its
    // turn.
    invariant is_sound(held, ice)
    invariant every waiting in edge { held[waiting] }
    invariant every other in 0..cell_count { edge.has(other) or has_spread(other, held, ice) }

    around = neighbors(cell)
    for at, next in around {
      invariant is_sound(held, ice) and held[cell]
      invariant every waiting in edge { held[waiting] }
      invariant every other in 0..cell_count {
        other == cell or edge.has(other) or has_spread(other, held, ice)
      }

      invariant every seen in around[..at] { held[seen] or not presses_on(cell, seen, ice) }

      if held[next] or ice.thickness[next] < packed / 2 or column_of(next) > column_of(cell) {
        continue
      }

      proof pressing_is_held(cell, next, ice)
      held[next] = true
      edge.push(next)
    }
  }

  prove every cell in 0..cell_count {
    if is_held(cell, ice) { held[cell] }
  } by {
    none_is_missed(cell, held, ice)
  }

  held
}
