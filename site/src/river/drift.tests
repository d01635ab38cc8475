import ../helpers/sides as helpers { Sides }
import ../rules/arch { Arch }
import ../rules/bags { Bags }
import ../rules/footings { Footings }
import ./current { steps_per_second }

type Reach {
  valley: Valley,
  ice: Ice,
  water: Water,
  bags: Bags = Bags(),
  current: Current = Current(),
}

fn Reach.new() -> Reach {
  valley = Valley()
  var reach = Reach { ice: Ice(Footings(cell => valley.footing_at(cell))), water: Water(), valley }
  current.fill(edit reach.water, reach.valley)
  reach
}

fn Reach.run(edit self, seconds: Int, floes_per_step: Int = 0) {
  var rng = random.new(1)
  for _ in 0..seconds * steps_per_second {
    for _ in 0..floes_per_step { launch(edit @ice, @valley, 0, edit rng) }
    held = List.filled(cell_count, @ice.arches.size > 0)
    @current.step(edit @water, @valley, @bags, drag(@ice, held), 24_000)
    step(edit @ice, @water, @current, held)
    expect @ice.floes.all(floe => (floe.pose.offset - 0.5).max_abs_component() <= 0.5)
  }
}

test "with no arch in its way, a crowd of ice goes under the bridge and round the bend" {
  var reach = Reach()
  reach.run(10, floes_per_step: 1)
  expect reach.ice.floes.all(floe => valley.pier_at(floe.cell) is none)
  reach.run(80)
  expect reach.ice.departed > reach.ice.arrived * 9 / 10 > 0
}

test "nothing gets past an arch, and the ice thickens behind it" {
  var reach = Reach()
  middle = reach.valley.midstream[44]
  chain = List.filled_by(5, k => Cell(middle + (k - 2) * columns))
  for cell in chain { reach.ice.admit(cell, packed) }
  expect reach.ice.lock(Arch { from: middle - 3 * columns, chain, to: middle + 3 * columns })
  reach.run(12, floes_per_step: 1)
  reach.run(20)
  expect reach.ice.floes.all(floe => column_of(floe.cell) <= 44) and reach.ice.departed == 0
  expect reach.ice.thickness.count(barrels => barrels > 500) > 30
}

type Column = Int where 24 <= it < 72
type Sway = Int where -1 <= it <= 1
type Flood = Int where 0 <= it <= 6000

// Locks an arch that runs south from one bank to the other, swaying east and west as it goes.
fn Reach.span(edit self, column: Column, sways: [Sway]) -> Arch {
  var from = @valley.midstream[column], chain = List<Cell>()
  while @valley.is_channel[from] { from -= columns }
  var cell = from + columns
  while @valley.is_channel[cell] {
    chain.push(cell)
    @ice.admit(cell, packed)
    cell += columns
    aside = cell + sways[chain.size % sways.size]
    if @valley.is_channel[aside] { cell = aside }
  }

  arch = Arch { from, chain, to: cell }
  expect @ice.lock(arch)
  arch
}

// Raises the water above a column by some millimeters, and scatters floes over the last of it.
fn Reach.flood_above(edit self, column: Column, rise: Flood, cells: [Bool]) {
  var rng = random.new(1)
  for cell in 0..cell_count {
    if column_of(cell) > column { continue }
    @water.admit(cell, max(rise - max(@valley.heights[cell], 0), 0))
    if column_of(cell) > column - 6 and cells[cell] {
      @ice.admit(cell, 60 + rng.below(200), Pose { shape: F32(rng.float()) })
    }
  }
}

test "no flood carries a floe past an arch that joins the banks, wherever it stands" (
  column: Column,
  sways: [Sway; 8],
  rise: Flood,
) {
  set_time_limit(4m)
  var reach = Reach()
  sides = Sides(reach.span(column, sways))
  reach.flood_above(column, rise, sides.behind)
  for _ in 0..4 {
    reach.run(1)
    expect not reach.ice.floes.any(floe => sides.below[floe.cell]) and reach.ice.departed == 0
  }
}

test "a floe is stranded on a dry field, and floats off when the field floods" {
  var reach = Reach()
  field = 30 * columns + 26
  reach.ice.admit(field, 100)
  step(edit reach.ice, reach.water, reach.current, reach.ice.locked)
  expect reach.ice.total(:stranded) == 100
  reach.water.admit(field, 300)
  step(edit reach.ice, reach.water, reach.current, reach.ice.locked)
  expect reach.ice.total(:afloat) == 100
}

test "ice that's locked at the valley's lower end stays there until its chain breaks" {
  var reach = Reach()
  cell = reach.valley.midstream[columns - 1]
  expect reach.ice.plant_post(cell - columns) and reach.ice.plant_post(cell + columns)
  reach.ice.admit(cell, packed)
  expect reach.ice.lock(Arch { from: cell - columns, chain: [cell], to: cell + columns })
  reach.run(1)
  expect reach.ice.departed == 0 and reach.ice.locked[cell]
  reach.ice.pull_post(cell - columns)
  reach.run(1)
  expect reach.ice.departed == packed
}

test "a flood carries floes against a wall, but over it only once it's well under water" {
  set_time_limit(2m)
  (depth, gets_over) = each((600, false), (1400, true))
  var reach = Reach()
  reach.valley.heights = List.filled(cell_count, 0)
  reach.water = Water()
  for cell in 0..cell_count {
    (column, row) = (column_of(cell), grid.row_of(cell))
    is_wall = column == 30 and row < 40
    if is_wall { reach.bags.order([cell]) }
    reach.bags.lay_next()
    reach.water.admit(cell, max(depth - if is_wall { 800 } else { 0 }, 0))
    if column == 29 and row is 5..=9 { reach.ice.admit(cell, 100, Pose { velocity: vec2(3, 0) }) }
  }

  reach.run(2)
  expect reach.ice.floes.any(floe => column_of(floe.cell) >= 30 and grid.row_of(floe.cell) < 15)
    == gets_over
}
