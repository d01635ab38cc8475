// The lie of the land. Heights are in millimeters above the river's usual surface, which itself
// falls steadily toward the east.
import shading { Vec2, abs, exp, floor, noise, smoothstep, vec2 }
import ../rules/footings { Footing, bridge_column }
import ../rules/grid { Cell, cell_at, cell_count, column_of, row_of }
import ./course
import ./villages

pub const fall_per_column = 20
pub const pier_rows: [Int; 2] = [18, 22]
pub const bend: Vec2 = vec2(44.5, 33.7)

// The piers reach this many cells upstream of the bridge.
const pier_length = 2

pub fn center_of(cell: Cell) -> Vec2 { vec2(F32(column_of(cell)) + 0.5, F32(row_of(cell)) + 0.5) }

pub fn cell_under(at: Vec2) -> Cell? {
  cell_at(floor(at.x).to_int_clamped(-1, 999), floor(at.y).to_int_clamped(-1, 999))
}

// A smooth bump, which is 1.0 at its top.
fn mound(at: Vec2, top: Vec2, size: Vec2) -> F32 { exp(-((at - top) / size).length_squared()) }

pub fn height_at(at: Vec2) -> F32 {
  inland = course.inland(at)

  // The river has scoured a pool at the bend, where it slows down and lets the ice crowd in.
  bed = -1050 - 1150 * mound(at, bend, vec2(5.5, 5.5))
  bed * smoothstep(0.6, -1.4, inland) + land_height(at, inland) * smoothstep(-0.2, 1.5, inland)
}

fn land_height(at: Vec2, inland: F32) -> F32 {
  meadow = 400 - smoothstep(66, 72, at.x) * 290 + inland * 30 + (noise(at * 0.22) - 0.5) * 130
  water_meadows =
    mound(at, vec2(24, 30), vec2(8, 6)) * 230 + mound(at, vec2(59, 33), vec2(8, 7)) * 320
  hillside = max(abs(at.y - 25) - 12 - noise(at * 0.11 + 7) * 5, 0)
  hills = hillside * smoothstep(0, 5, hillside) * (190 + noise(at * 0.17) * 110)
  crags = mound(at, vec2(44.5, 26.5), vec2(3, 4)) + mound(at, vec2(44.5, 39.5), vec2(6, 3.5))
  ridges = mound(at, vec2(45, 16), vec2(4.5, 9)) + mound(at, vec2(33.5, 35.5), vec2(2.6, 4))
  terrace = smoothstep(0.5, 2, inland) * smoothstep(50, 42, at.x) * smoothstep(24, 20, at.y) * 300
  meadow + terrace - water_meadows + hills + crags * 2600 + ridges * 1500
}

// What the simulation needs to know of each cell. `midstream` has a cell for each column.
pub data Valley { heights: List<Int>, is_channel: List<Bool>, midstream: List<Cell> }
  where heights.size == cell_count
    and is_channel.size == cell_count
    and midstream.size == grid.columns
    and villages.all_houses.all(home => not is_channel[home.cell])
    and every column, cell in midstream { column_of(cell) == column and is_channel[cell] }

pub fn Valley.new() -> Valley {
  Valley {
    heights: List.filled_by(cell_count, cell => height_at(center_of(cell)).to_int_clamped()),
    is_channel: List.filled_by(cell_count, cell => course.inland(center_of(cell)) < 0),
    midstream: List.filled_by(grid.columns, column => {
      cell_under(course.middle(F32(column) + 0.5)) else panic("the river leaves the valley")
    }),
  }
}

pub fn pier_at(cell: Cell) -> Int? {
  if not bridge_column - pier_length <= column_of(cell) <= bridge_column { return none }
  pier_rows.find(row_of(cell))
}

pub fn Valley.footing_at(self, cell: Cell) -> Footing? {
  if @is_channel[cell] { return pier_at(cell).map(number => Footing.pier(number)) }
  if cell < @midstream[column_of(cell)] { Footing.north_bank } else { Footing.south_bank }
}
