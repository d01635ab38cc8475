import ./footings { Footing }

// Rows 2 to 5 are the river, and row 4 has a pier in column 5.
fn river() -> Footings {
  Footings(cell => match row_of(cell) {
    0..=1 => some(Footing.north_bank)
    2..=5 => if cell == at(5, 4) { some(Footing.pier(0)) } else { none }
    else => some(Footing.south_bank)
  })
}

fn at(column: Int, row: Int) -> Cell { row * columns + column }

// A # is a cell of the arch's chain, and a > is a cell that's past it.
fn picture_of(arch: Arch) -> List<Text> {
  footings = river()
  List.filled_by(8, row => {
    cells = List.filled_by(7, column => at(column, row))
    cells
      .map(cell => {
        if is_past(cell, arch, footings) { ">" } else if arch.chain.has(cell) { "#" } else { "." }
      })
      .join("")
  })
}

test "an arch's line runs on over both banks, and follows a chain that doubles back" {
  chain = [at(1, 2), at(1, 3), at(2, 4), at(3, 3), at(4, 4), at(4, 5)]
  expected: List<Text> = [
    "..>>>>>",
    "..>>>>>",
    ".#>>>>>",
    ".#>#>>>",
    "..#.#>>",
    "....#>>",
    "....>>>",
    "....>>>",
  ]
  expect picture_of(Arch { from: at(1, 1), chain, to: at(3, 6) }) == expected
  expect picture_of(Arch { from: at(3, 6), chain: chain.reversed(), to: at(1, 1) }) == expected
}

test "nothing is past an arch that ends at a pier" {
  picture = picture_of(Arch { from: at(5, 1), chain: [at(5, 2), at(5, 3)], to: at(5, 4) })
  expect not picture.any(row => row.has('>'))
}
