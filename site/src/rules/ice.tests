import ./footings { Footing }

// The first row has a bank at cell 30 and a pier at cell 34, which are below the bridge.
fn open_water() -> Ice {
  Ice(Footings(cell => match cell {
    30 => some(Footing.north_bank)
    34 => some(Footing.pier(0))
    else => none
  }))
}

const span = Arch { from: 30, chain: [31, 32, 33], to: 34 }

fn packed_span() -> Ice {
  var ice = open_water()
  for cell in span.chain { ice.admit(cell, 300) }
  ice
}

test "ice thickens where it crowds, until the cell is full" {
  var ice = open_water()
  for _ in 0..2 { ice.admit(0, 400) }
  ice.admit(1, 400)
  expect ice.shift(0, 1, Pose {})
  expect not ice.shift(1, 1, Pose {})
  expect ice.thickness[..2] == [400, 800]
}

test "a floe can't skip a cell" {
  var ice = open_water()
  ice.admit(0, 100)
  expect not ice.shift(0, 2, Pose {})
}

test "stranded ice stays where it is until it floats again" {
  var ice = open_water()
  ice.admit(0, 100)
  ice.strand(0)
  expect not ice.shift(0, 1, Pose {})
  ice.refloat(0)
  expect ice.shift(0, 1, Pose {})
}

test "every barrel is afloat, stranded, in the bucket, melted or gone" {
  var ice = open_water()
  for k in 0..4 { ice.admit(columns - 4 + k, 100 + k * 10) }
  ice.strand(1)
  ice.scoop(columns - 2)
  ice.release(3)
  expect ice.melt(0, 7) == 7 and ice.melt(1, 5) == 5
  expect State.all.map(state => ice.total(state)) == [93, 105, 120]
  expect (ice.melted, ice.departed, ice.arrived) == (12, 130, 460)
}

test "locked ice stays put, and moves again when one cell of its chain is dug out" {
  var ice = packed_span()
  expect ice.lock(span)
  expect not ice.shift(0, 31 + grid.columns, Pose {})
  ice.scoop(33)
  expect ice.shift(0, 31 + grid.columns, Pose {})
}

test "no floe passes an arch from bank to bank, at a corner or an end, until it's dug out" {
  (from, to) = (columns + 30, 4 * columns + 31)
  var ice = Ice(Footings(cell => {
    if cell < 2 * columns { return some(Footing.north_bank) }
    if cell < 4 * columns { none } else { some(Footing.south_bank) }
  }))

  chain: List<Cell> = [from + columns, to - columns]
  far_south = (grid.rows - 1) * columns + 31
  (start, end) =
    each((chain[1] - 1, chain[0] + 1), (30, 31), (to, to + 1), (far_south, far_south + 1))
  for cell in [start] + chain { ice.admit(cell, 300) }
  expect ice.lock(Arch { from, chain, to })
  expect not ice.shift(0, end, Pose {}) and not ice.locked[start] and ice.total(:afloat) == 900
  ice.scoop(chain[0])
  expect ice.shift(0, end, Pose {})
}

test "an arch falls when one barrel too many melts" {
  var ice = packed_span()
  expect ice.lock(span)
  expect ice.melt(1, 1) == 1
  expect not ice.locked.has(true)
}

test "a chain doesn't lock with a gap, a missing foot, or both feet on one bank" {
  var ice = packed_span()
  expect not ice.lock(Arch { ..span, chain: [31, 33] })
  expect not ice.lock(Arch { from: 30, chain: [31, 32], to: 33 })
  expect not ice.lock(Arch { from: 30, chain: [31], to: 30 })
  expect not ice.lock(Arch { ..span, chain: [] })
}

test "a post holds an arch until it's pulled" {
  var ice = packed_span()
  expect ice.plant_post(33)
  expect ice.lock(Arch { from: 30, chain: [31, 32], to: 33 })
  ice.pull_post(33)
  expect ice.arches.is_empty()
}

test "there are five posts, and none goes on a bank or on another post" {
  var ice = open_water()
  expect not ice.plant_post(30)
  expect ice.plant_post(20) and not ice.plant_post(20)
  for cell in 21..25 { expect ice.plant_post(cell) }
  expect not ice.plant_post(25)
}

test "pulling one post leaves the others, and the arches that stand against them" {
  var ice = packed_span()
  (left, right) = (Arch { from: 30, chain: [31], to: 32 }, Arch { from: 34, chain: [33], to: 117 })
  expect ice.plant_post(32) and ice.plant_post(117)
  expect ice.lock(left) and ice.lock(right)
  ice.pull_post(32)
  expect ice.footings.posts == [117] and ice.arches == [right]
}
