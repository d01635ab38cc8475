import ../rules/footings { Footings }
import ../rules/grid { columns }
import ./current { steps_per_second }

// Sends the digger to a cell of a dry valley, and returns whether it was done in time.
fn Digger.arrives(edit self, cell: Cell, seconds: F32) -> Bool {
  var ice = Ice(Footings(_ => none))
  dry = Water()
  @send(cell)
  for _ in 0..(seconds * steps_per_second).to_int_clamped() { _ = @step(edit ice, dry) }
  @target is none
}

test "the digger gets past a house that's dead ahead" {
  var machine = Digger()
  expect machine.arrives(29 * columns + 73, seconds: 20)
  expect machine.arrives(14 * columns + 78, seconds: 60)
}

test "a house that's squarely in the way costs the digger only a few seconds" (cell: Cell) {
  set_time_limit(2m)
  for house in villages.all_houses {
    heading = (center_of(cell) - center_of(house.cell)).normalize() else vec2(1, 0)
    at = villages.clear_of_houses(center_of(house.cell) - heading * 2)
    var machine = Digger { at, heading }
    expect machine.arrives(cell, seconds: (center_of(cell) - at).length() / driving_speed + 4)
  }
}

test "the digger tips its whole load within reach, on the side that's dry" {
  cell = 30 * columns + 50
  is_north_dry = each(true, false)
  var ice = Ice(Footings(_ => none)), water = Water()
  var machine = Digger { at: center_of(cell - 2) }
  for size in [200, 150] { ice.admit(cell, size) }
  for other in 0..grid.cell_count {
    if (grid.row_of(other) < 30) != is_north_dry { water.admit(other, 500) }
  }

  machine.send(cell)
  for _ in 0..6 * steps_per_second { _ = machine.step(edit ice, water) }
  expect ice.total(:stranded) == 350
  for floe in ice.floes {
    expect water.depths[floe.cell] == 0 and (center_of(floe.cell) - machine.at).length() <= reach
  }
}
