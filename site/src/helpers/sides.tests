// A slow, plain account of an arch's two sides, which shares no code with the rules.
import ../rules/arch { Arch }
import ../rules/grid { Cell, cell_at, cell_count, column_of, columns, row_of, rows }

// `behind` and `below` mark the cells on each side. Those that are level with the arch are in
// neither: its own, and those that lie straight back from each of its feet.
pub data Sides { behind: List<Bool>, below: List<Bool> }

pub fn Sides.new(arch: Arch) -> Sides {
  (north, south) = (min(arch.from, arch.to), max(arch.from, arch.to))
  var level = Set.of(arch.chain)
  for row in 0..=row_of(north) { level.add(row * columns + column_of(north)) }
  for row in row_of(south)..rows { level.add(row * columns + column_of(south)) }
  Sides { behind: flood(0, level), below: flood(columns - 1, level) }
}

fn flood(start: Cell, wall: Set<Cell>) -> List<Bool> {
  var reached = List.filled(cell_count, false), edge: List<Cell> = [start]
  while edge.pop() is some(cell) {
    if reached[cell] or wall.has(cell) { continue }
    reached[cell] = true
    for (east, south) in [(1, 0), (-1, 0), (0, 1), (0, -1)] {
      if cell_at(column_of(cell) + east, row_of(cell) + south) is some(next) { edge.push(next) }
    }
  }

  reached
}
