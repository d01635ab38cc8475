import ./arch { Arch }
import ./footings { Footing, Footings }
import ./grid { columns, row_of }

// The picture's three rows lie between two banks, and an arch crosses them in column 3. A # is half
// packed, and a - is a barrel short of that. In the answer, each cell that's held is an H.
fn held_in(picture: [Str], digs: Bool = false) -> List<Text> {
  var ice = Ice(Footings(cell => match row_of(cell) {
    0 => some(Footing.north_bank)
    4 => some(Footing.south_bank)
    else => none
  }))

  for row, line in picture {
    for column, mark in line.bytes {
      ice.admit((row + 1) * columns + column, match mark {
        'A' => 300
        '#' => 150
        else => 149
      })
    }
  }

  chain = List.filled_by(3, row => Cell((row + 1) * columns + 3))
  expect ice.lock(Arch { from: 3, chain, to: 4 * columns + 3 })
  if digs { ice.scoop(chain[0]) }
  held = cells_in(ice)
  List.filled_by(3, row => {
    held[(row + 1) * columns..][..5].map(is_held => if is_held { "H" } else { "." }).join("")
  })
}

test "a jam holds the ice that's pressed up behind it, but none that's thin, apart or downstream" {
  expect held_in(["--#A#", "-#-A#", "#--A#"]) == ["..HH.", ".H.H.", "H..H."]
  expect held_in(["#-#A-", "#--A-", "#-#A-"]) == ["..HH.", "...H.", "..HH."]
}

test "nothing is held once the arch is dug out" {
  expect held_in(["###A#"; 3], digs: true) == ["....."; 3]
}
