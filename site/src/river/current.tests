type Flume { valley: Valley, water: Water, current: Current = Current() }

fn Flume.new() -> Flume {
  var flume = Flume { valley: Valley(), water: Water() }
  fill(edit flume.water, flume.valley)
  flume.run(15, dam: 0)
  flume
}

// The dam holds back the water in the ten columns above the bend.
fn Flume.run(edit self, seconds: Int, dam: F32 = 0) {
  drag = List.filled_by(cell_count, cell => if cell % columns is 35..=44 { dam } else { 0 })
  for _ in 0..seconds * steps_per_second { @current.step(edit @water, @valley, drag, 24_000) }
}

fn Flume.stage_at(self, column: Int) -> Int { stage(@water, @valley, column) }

const meadow: Cell = 30 * columns + 26

test "an open river runs east, and stays within its banks" {
  flume = Flume()
  expect flume.water.depths[meadow] == 0
  for column in [5, 25, 44, 60, 75] {
    expect flume.stage_at(column).abs() < 200
    expect flume.current.velocity(flume.valley.midstream[column]).x > 1.5
  }
}

test "a dam floods the meadow above it, and sends a surge downstream when it goes" {
  var flume = Flume()
  flume.run(40, dam: 5)
  expect flume.water.depths[meadow] > 100
  low = flume.stage_at(74)
  flume.run(9)
  expect low < 0 and flume.stage_at(74) > low + 300
}

test "a puddle soaks away to the river" {
  var water = Water()
  valley = Valley()
  water.admit(meadow, 2)
  var still = Current()
  for _ in 0..3 { still.soak(edit water, valley) }
  expect water.depths[meadow] == 0 and water.depths[valley.midstream[26]] == 2
}
