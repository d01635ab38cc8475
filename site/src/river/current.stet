// How the water moves. It speeds up where its surface slopes, and is slowed by the bed and by ice.
// It has momentum, so a jam that's let go sends a wave down the valley.
import shading { Vec2, abs, clamp, fract, vec2 }
import ../rules/bags { Bags }
import ../rules/grid { Cell, cell_count, columns, rows }
import ../rules/water { Water }
import ./valley { Valley, fall_per_column }

pub const steps_per_second = 30
pub const step_seconds: F32 = 1.0 / 30.0

// These are in cells, seconds and millimeters of depth. They make the river run at about three
// cells a second, and a wave at about eight.
const gravity: F32 = 0.06
const bed_friction: F32 = 130
const top_speed: F32 = 7
const outflow_speed: F32 = 3

// `east` and `south` are the speeds across those sides of each cell, in cells a second. `dither`
// decides how this step's flows are rounded to whole barrels, so that a trickle still gets
// somewhere.
pub type Current {
  east: List<F32> = List.filled(cell_count, F32(0)),
  south: List<F32> = List.filled(cell_count, F32(0)),
  dither: F32 = 0,
  // This rises to 1.0 while a cell is under water, and then slowly falls as it dries.
  pub readonly dampness: List<F32> = List.filled(cell_count, F32(0)),
}

pub fn Current.new() -> Current { Current {} }

// Fills the river to its usual level.
pub fn fill(edit water: Water, valley: Valley) {
  for cell in 0..cell_count { water.admit(cell, max(-valley.heights[cell], 0)) }
}

// How far the river is above its usual level, in millimeters.
pub fn stage(water: Water, valley: Valley, column: Int) -> Int {
  cell = valley.midstream[column.clamp(0, columns - 1)]
  valley.heights[cell] + water.depths[cell]
}

// The height of what a cell's water rests on, which is the top of its bag if one is laid there.
pub fn bed(valley: Valley, bags: Bags, cell: Cell) -> Int {
  valley.heights[cell] + bags.lifts[cell]
}

// The water's velocity at a place in a cell, which is measured from its northwest corner.
pub fn Current.velocity(self, cell: Cell, offset: Vec2 = vec2(0.5, 0.5)) -> Vec2 {
  west = @east[if cell % columns == 0 { cell } else { cell - 1 }]
  north = @south[if cell < columns { cell } else { cell - columns }]
  vec2(west + (@east[cell] - west) * offset.x, north + (@south[cell] - north) * offset.y)
}

// `drag` says how hard each cell's ice holds the water back, and `inflow` is in barrels a second.
pub fn Current.step(
  edit self,
  edit water: Water,
  valley: Valley,
  bags: Bags,
  drag: [F32],
  inflow: Int,
) {
  claim water.meltwater == old water.meltwater

  @dither = fract(@dither + 0.618)
  feed(edit water, valley, inflow)
  @accelerate(water, valley, bags, drag)
  for cell in 0..cell_count {
    if cell % columns == columns - 1 {
      water.release(cell, @barrels(@east[cell], water.depths[cell]))
    } else if @east[cell] != 0 {
      @carry(edit water, valley, bags, cell, cell + 1, @east[cell])
    }

    if @south[cell] != 0 {
      @carry(edit water, valley, bags, cell, cell + columns, @south[cell])
    }
  }
}

// The thaw comes in through the seven cells in the middle of the river's west end.
fn feed(edit water: Water, valley: Valley, inflow: Int) {
  for row in -3..=3 {
    water.admit(valley.midstream[0] + row * columns, inflow / (7 * steps_per_second))
  }
}

fn Current.accelerate(edit self, water: Water, valley: Valley, bags: Bags, drag: [F32]) {
  for row in 0..rows - 1 {
    last = row * columns + columns - 1
    for cell in row * columns..last {
      @east[cell] = next_speed(@east[cell], water, valley, bags, drag, cell, cell + 1)
      @south[cell] = next_speed(@south[cell], water, valley, bags, drag, cell, cell + columns)
    }

    @east[last] = outflow_speed * (F32(water.depths[last]) / 1000).sqrt()
  }
}

// The depth of the water that can get from one cell to the next, over the higher of their beds.
fn depth_between(water: Water, valley: Valley, bags: Bags, a: Cell, b: Cell) -> Int {
  (bed_a, bed_b) = (bed(valley, bags, a), bed(valley, bags, b))
  max(bed_a + water.depths[a], bed_b + water.depths[b]) - max(bed_a, bed_b)
}

fn next_speed(
  speed: F32,
  water: Water,
  valley: Valley,
  bags: Bags,
  drag: [F32],
  from: Cell,
  to: Cell,
) -> F32 {
  if water.depths[from] == 0 and water.depths[to] == 0 { return 0 }
  depth = depth_between(water, valley, bags, from, to)
  if depth == 0 { return 0 }

  fall = if to == from + 1 { fall_per_column } else { 0 }
  drop =
    bed(valley, bags, from) + water.depths[from] - bed(valley, bags, to) - water.depths[to] + fall
  friction = bed_friction * (abs(speed) + 0.2) / F32(depth) + (drag[from] + drag[to]) / 2
  pushed = speed + gravity * F32(drop) * step_seconds
  clamp(pushed / (1 + friction * step_seconds), -top_speed, top_speed)
}

fn Current.carry(
  self,
  edit water: Water,
  valley: Valley,
  bags: Bags,
  from: Cell,
  to: Cell,
  speed: F32,
) {
  proved require (from % columns - to % columns).abs() <= 1

  (source, sink) = if speed > 0 { (from, to) } else { (to, from) }
  var barrels = @barrels(speed, depth_between(water, valley, bags, from, to))

  // Momentum can run water up a bank, but only what stands above a bag gets onto it.
  if bags.lifts[sink] > 0 {
    above = bed(valley, bags, source) + water.depths[source] - bed(valley, bags, sink)
    barrels = min(barrels, max(above, 0))
  }

  water.pour(source, sink, barrels)
}

fn Current.barrels(self, speed: F32, depth: Int) -> Size {
  (abs(speed) * F32(depth) * step_seconds + @dither).floor().to_int_clamped(0, depth)
}

// Puddles on the land soak through the ground to the river, a barrel at a time.
pub fn Current.soak(edit self, edit water: Water, valley: Valley) {
  for cell in 0..cell_count {
    @dampness[cell] =
      clamp(@dampness[cell] + if water.depths[cell] > 5 { 0.08 } else { -0.004 }, 0, 1)
    if water.depths[cell] > 0 and not valley.is_channel[cell] {
      water.pour(cell, valley.midstream[cell % columns], 1)
    }
  }
}
