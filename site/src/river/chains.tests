import ../rules/footings { Footings }
import ../rules/grid { columns, row_of }

// The picture's rows lie between the two banks, and each # is a packed cell.
fn river_of(picture: [Str]) -> Ice {
  var ice = Ice(Footings(cell => {
    if row_of(cell) == 0 { return some(Footing.north_bank) }
    if row_of(cell) > picture.size { some(Footing.south_bank) } else { none }
  }))

  for row, line in picture {
    for column, mark in line.bytes {
      ice.admit(cell(column, row + 1), if mark == '#' { packed } else { packed - 1 })
    }
  }

  ice
}

fn cell(column: Int, row: Int) -> Cell { row * columns + column }

test "an arch follows packed ice from bank to bank, round corners too" {
  var ice = river_of(["#..", ".#.", ".#.", "#.."])
  found = arch_from(cell(0, 1), ice, 0) else panic("no arch")
  expect found.chain == [cell(0, 1), cell(1, 2), cell(1, 3), cell(0, 4)]
  expect ice.lock(found)
}

test "no arch crosses a gap, or a river that's too wide" {
  expect arch_from(cell(0, 1), river_of(["#", "#", ".", "#"]), 0) is none
  expect arch_from(cell(0, 1), river_of(["#"; 5]), 0) is not none
  expect arch_from(cell(0, 1), river_of(["#"; 6]), 0) is none
}

test "a braced arch survives the loss of a leg, but not of its keystone" {
  var ice = river_of(["#..#", ".#.#", "..##", "...#", "...#"])
  ice.admit(cell(3, 4), 100)
  first = arch_from(cell(3, 1), ice, 0) else panic("no arch")
  expect first.keystone == cell(3, 4) and ice.lock(first)
  brace = brace_from(cell(0, 1), first, ice) else panic("no brace")
  expect ice.lock(brace)
  ice.scoop(cell(3, 2))
  expect ice.arches == [brace]
  ice.scoop(first.keystone)
  expect ice.arches.is_empty()
}
