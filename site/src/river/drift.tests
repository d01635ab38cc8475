import ../rules/arch { Arch }
import ../rules/footings { Footings }
import ./current { steps_per_second }

type Reach { valley: Valley, ice: Ice, water: Water, current: Current = Current() }

fn Reach.new() -> Reach {
  valley = Valley()
  var reach = Reach { ice: Ice(Footings(cell => valley.footing_at(cell))), water: Water(), valley }
  current.fill(edit reach.water, reach.valley)
  reach
}

fn Reach.run(edit self, seconds: Int, floes_per_step: Int = 0) {
  var rng = random.new(1)
  for _ in 0..seconds * steps_per_second {
    for _ in 0..floes_per_step { launch(edit @ice, @valley, 0, edit rng) }
    held = List.filled(cell_count, @ice.arches.size > 0)
    @current.step(edit @water, @valley, drag(@ice, held), 24_000)
    step(edit @ice, @water, @current, held)
    expect @ice.floes.all(floe => (floe.pose.offset - 0.5).max_abs_component() <= 0.5)
  }
}

test "with no arch in its way, a crowd of ice goes under the bridge and round the bend" {
  var reach = Reach()
  reach.run(10, floes_per_step: 1)
  expect reach.ice.floes.all(floe => valley.pier_at(floe.cell) is none)
  reach.run(80)
  expect reach.ice.departed > reach.ice.arrived * 9 / 10 > 0
}

test "nothing gets past an arch, and the ice thickens behind it" {
  var reach = Reach()
  middle = reach.valley.midstream[44]
  chain = List.filled_by(5, k => Cell(middle + (k - 2) * columns))
  for cell in chain { reach.ice.admit(cell, packed) }
  expect reach.ice.lock(Arch { from: middle - 3 * columns, chain, to: middle + 3 * columns })
  reach.run(12, floes_per_step: 1)
  reach.run(20)
  expect reach.ice.floes.all(floe => column_of(floe.cell) <= 44) and reach.ice.departed == 0
  expect reach.ice.thickness.count(barrels => barrels > 500) > 30
}

test "a floe is stranded on a dry field, and floats off when the field floods" {
  var reach = Reach()
  field = 30 * columns + 26
  reach.ice.admit(field, 100)
  step(edit reach.ice, reach.water, reach.current, reach.ice.locked)
  expect reach.ice.total(:stranded) == 100
  reach.water.admit(field, 300)
  step(edit reach.ice, reach.water, reach.current, reach.ice.locked)
  expect reach.ice.total(:afloat) == 100
}

test "ice that's locked at the valley's lower end stays there until its chain breaks" {
  var reach = Reach()
  cell = reach.valley.midstream[columns - 1]
  expect reach.ice.plant_post(cell - columns) and reach.ice.plant_post(cell + columns)
  reach.ice.admit(cell, packed)
  expect reach.ice.lock(Arch { from: cell - columns, chain: [cell], to: cell + columns })
  reach.run(1)
  expect reach.ice.departed == 0 and reach.ice.locked[cell]
  reach.ice.pull_post(cell - columns)
  reach.run(1)
  expect reach.ice.departed == packed
}
