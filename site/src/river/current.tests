type Flume { valley: Valley, water: Water, bags: Bags = Bags(), current: Current = Current() }

fn Flume.new() -> Flume {
  var flume = Flume { valley: Valley(), water: Water() }
  fill(edit flume.water, flume.valley)
  flume.run(15, dam: 0)
  flume
}

// The dam holds back the water in the ten columns above the bend.
fn Flume.run(edit self, seconds: Int, dam: F32 = 0) {
  drag = List.filled_by(cell_count, cell => if cell % columns is 35..=44 { dam } else { 0 })
  for _ in 0..seconds * steps_per_second {
    @current.step(edit @water, @valley, @bags, drag, 24_000)
  }
}

fn Flume.stage_at(self, column: Int) -> Int { stage(@water, @valley, column) }

const meadow: Cell = 30 * columns + 26

test "an open river runs east, and stays within its banks" {
  flume = Flume()
  expect flume.water.depths[meadow] == 0
  for column in [5, 25, 44, 60, 75] {
    expect flume.stage_at(column).abs() < 200
    expect flume.current.velocity(flume.valley.midstream[column]).x > 1.5
  }
}

test "a dam floods the meadow above it, and sends a surge downstream when it goes" {
  var flume = Flume()
  flume.run(40, dam: 5)
  expect flume.water.depths[meadow] > 100
  low = flume.stage_at(74)
  flume.run(9)
  expect low < 0 and flume.stage_at(74) > low + 300
}

test "a puddle soaks away to the river" {
  var water = Water()
  valley = Valley()
  water.admit(meadow, 2)
  var still = Current()
  for _ in 0..3 { still.soak(edit water, valley) }
  expect water.depths[meadow] == 0 and water.depths[valley.midstream[26]] == 2
}

// A level plain with no river, where a diamond of bags stands round the meadow's cell. They touch
// only at their corners. Outside it, the water is this deep.
fn Flume.with_diamond(depth: Size) -> Flume {
  var flume = Flume {
    valley: Valley { ..Valley(), heights: List.filled(cell_count, 0) },
    water: Water(),
  }

  for cell in 0..cell_count {
    distance = (cell % columns - 26).abs() + (cell / columns - 30).abs()
    if distance > 2 { flume.water.admit(cell, depth) }
    if distance == 2 { flume.bags.order([cell]) }
    flume.bags.lay_next()
  }

  flume
}

test "bags that touch at their corners keep out water that's below their tops" {
  var flume = Flume.with_diamond(700)
  flume.run(2)
  expect flume.water.depths[meadow] == 0 and flume.water.depths[meadow - 3] > 600
  expect flume.bags.laid.all(bag => flume.water.depths[bag] == 0)
}

test "water gets over the top of a wall, and through a gap in it" {
  var overtopped = Flume.with_diamond(900), breached = Flume.with_diamond(700)
  breached.bags.take_up([meadow - 2])
  overtopped.run(2)
  breached.run(2)
  expect overtopped.water.depths[meadow] > 40 and breached.water.depths[meadow] > 40
}

test "however fast it runs at a wet bag, only the water above the top gets onto it" {
  (depth, carried) = each((799, 0), (800, 0), (801, 1))
  var flume = Flume.with_diamond(depth)
  flume.water.admit(meadow - 2, 300)
  flume.current.carry(edit flume.water, flume.valley, flume.bags, meadow - 3, meadow - 2, top_speed)
  expect flume.water.depths[meadow - 2] == 300 + carried
}

test "what's on a bag runs off, and what's trapped soaks away" {
  var flume = Flume.with_diamond(0)
  flume.water.admit(meadow - 2, 300)
  flume.run(2)
  expect flume.water.depths[meadow - 2] == 0 and flume.water.depths[meadow] > 0
  for _ in 0..300 { flume.current.soak(edit flume.water, flume.valley) }
  expect flume.water.depths[meadow] == 0
}
