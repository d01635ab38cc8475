// An arch that joins one bank to the other divides the valley's ice in two. The line between them
// follows its chain, and goes straight on from each foot to the valley's edge, so that no flood is
// high enough to carry a floe round it.
import ./arch { Arch }
import ./footings { Footings }
import ./grid { Cell, column_of, columns, row_of, touches }

part proofs/barrier

// The arch's northern foot and then its southern, if it joins one bank to the other.
fn feet_on_banks(arch: Arch, footings: Footings) -> (Cell, Cell)? {
  match (footings.fixed[arch.from], footings.fixed[arch.to]) {
    (some(:north_bank), some(:south_bank)) => (arch.from, arch.to)
    (some(:south_bank), some(:north_bank)) => (arch.to, arch.from)
    else => none
  }
}

pub spec fn joins_the_banks(arch: Arch, footings: Footings) -> Bool {
  feet = [footings.fixed[arch.from], footings.fixed[arch.to]]
  feet.has(some(:north_bank)) and feet.has(some(:south_bank))
}

// Whether a cell is on the line itself.
fn is_level(cell: Cell, arch: Arch, footings: Footings) -> Bool {
  (north, south) = feet_on_banks(arch, footings) else return false
  arch.chain.has(cell)
    or (column_of(cell) == column_of(north) and row_of(cell) <= row_of(north))
    or (column_of(cell) == column_of(south) and row_of(cell) >= row_of(south))
}

// Whether a cell is on the line's downstream side. A chain can double back, so this asks if the way
// west from the cell, along its southern edge, crosses the line an odd number of times.
pub fn is_past(cell: Cell, arch: Arch, footings: Footings) -> Bool {
  // An arch that ends at a pier or a post closes only its own gap.
  claim if result { joins_the_banks(arch, footings) }

  (north, south) = feet_on_banks(arch, footings) else return false
  if is_level(cell, arch, footings) { return false }

  crosses_north = row_of(cell) < row_of(north) and column_of(north) < column_of(cell)
  crosses_south = row_of(cell) >= row_of(south) and column_of(south) < column_of(cell)
  (crosses_north != crosses_south) != crosses_oddly(cell, arch, arch.chain.size + 1)
}

// The arch's cells in order, with a foot at each end.
fn joint(arch: Arch, number: Size) -> Cell {
  if number == 0 { arch.from } else { arch.chain.get(number - 1) else arch.to }
}

// Whether the way west from a cell crosses an odd number of the links up to this joint.
fn crosses_oddly(cell: Cell, arch: Arch, last: Size) -> Bool {
  if last == 0 { return false }
  (a, b) = (joint(arch, last - 1), joint(arch, last))
  crosses = row_of(a) != row_of(b) and is_west_of(min(a, b), cell)
  crosses != crosses_oddly(cell, arch, last - 1)
}

fn is_west_of(cell: Cell, other: Cell) -> Bool {
  row_of(cell) == row_of(other) and column_of(cell) < column_of(other)
}

// This says what `is_past` means, whatever shape the arch has. The valley's upper end isn't past
// it, its lower end is, and the answer changes nowhere but at the line.
pub proof fn divides_the_valley(arch: Arch, footings: Footings, cell: Cell, next: Cell) {
  require arch.is_joined() and joins_the_banks(arch, footings)

  spec is_off_line = not is_level(cell, arch, footings)
  spec shares_a_side = next == cell + columns or (next == cell + 1 and column_of(next) > 0)
  claim if column_of(cell) == 0 { not is_past(cell, arch, footings) }
  claim if column_of(cell) == columns - 1 { is_past(cell, arch, footings) == is_off_line }
  claim if shares_a_side and is_off_line and not is_level(next, arch, footings) {
    is_past(cell, arch, footings) == is_past(next, arch, footings)
  }

  crossings_agree(arch, footings, cell, next, arch.chain.size + 1)
}
