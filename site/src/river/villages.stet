// The two villages. A jam floods the upper one, and its surge floods the lower.
import shading { Vec2, vec2 }
import ../rules/bags { Bags }
import ../rules/grid { Cell, column_of, columns, row_of }
import ../rules/water { Water }
import ./current { stage }
import ./valley { Valley, center_of, fall_per_column }

// `sign` is where the village's name is shown. When the river runs down the window, `turned_sign`
// is at the sign's right edge. A phone has no room beside Alderby, so its sign hangs just below.
pub table Village | title: Str | sign: Vec2     | turned_sign: Vec2 {
  upper           | "Alderby"  | vec2(27, 6.8)  | vec2(35.6, 14.3)
  lower           | "Netherby" | vec2(74, 13.2) | vec2(74, 14.3)
}

// A house is flooded once the water around it is deeper than its doorstep, in millimeters.
pub const doorstep = 40

// Water on the bank that's no deeper than this has been left behind, and isn't part of the river.
const puddle = 15

pub data House { village: Village, cell: Cell, is_church: Bool = false, was_flooded: Bool = false }

fn house(village: Village, column: Int, row: Int, is_church: Bool = false) -> House {
  House { village, cell: row * columns + column, is_church }
}

// None of these is marked as flooded. A World keeps its own list, which has the marks.
pub const all_houses: List<House> = [
  house(:upper, 11, 12),
  house(:upper, 15, 13),
  house(:upper, 15, 9, is_church: true),
  house(:upper, 21, 9),
  house(:upper, 22, 13),
  house(:upper, 25, 9),
  house(:upper, 26, 12),
  house(:upper, 30, 12),
  house(:upper, 32, 9),
  house(:upper, 34, 13),
  house(:upper, 37, 16),
  house(:upper, 15, 29),
  house(:lower, 70, 16),
  house(:lower, 71, 19),
  house(:lower, 74, 16),
  house(:lower, 75, 20),
  house(:lower, 79, 20),
  house(:lower, 79, 16),
  house(:lower, 73, 33),
  house(:lower, 77, 34),
  house(:lower, 80, 33),
]

const upper_houses = all_houses.filter(home => home.village == :upper)
const lower_houses = all_houses.filter(home => home.village == :lower)

pub fn Village.houses(self) -> [House] {
  claim result == all_houses.filter(home => home.village == self)

  if self == :upper { upper_houses } else { lower_houses }
}

pub fn House.is_awash(self, water: Water) -> Bool {
  claim result == (water.depths[@cell] > 40)

  water.depths[@cell] > doorstep
}

pub fn mark_floods(edit houses: List<House>, water: Water) {
  claim houses.size == old houses.size
  claim every k, was in old houses {
    houses[k] == House { ..was, was_flooded: was.was_flooded or was.is_awash(water) }
  }

  for edit home in houses { home.was_flooded = home.was_flooded or home.is_awash(water) }
}

// The highest that the river stands between midstream and a place. A surge piles up against the
// bank, and is over it well before midstream has risen as far.
fn river_level(place: Cell, water: Water, valley: Valley) -> Int {
  var cell = valley.midstream[column_of(place)], level = stage(water, valley, column_of(place))
  while row_of(cell) != row_of(place) {
    cell += if cell < place { columns } else { -columns }
    if water.depths[cell] <= puddle { break }
    level = max(level, valley.heights[cell] + water.depths[cell])
  }

  level
}

// How far the river has to rise to get to a house by the easiest way, or `least` if that's more.
// The search spreads from the house, always by the lowest cell at its edge, until it finds the
// river.
fn House.rise_to_reach(
  self,
  least: Int,
  water: Water,
  valley: Valley,
  bed: fn(Cell) -> Int,
) -> Int {
  var edge = Heap<(Int, Cell)>(), seen = Set.of([@cell]), rise = least, cell = @cell
  while not valley.is_channel[cell] {
    for side in grid.sides(cell) {
      if seen.add(side) {
        edge.push((bed(side) - river_level(side, water, valley), side), (a, b) => a < b)
      }
    }

    (height, lowest) = edge.pop((a, b) => a < b) else panic("the valley has no river")
    (rise, cell) = (max(rise, height), lowest)
  }

  rise
}

// The lie of the land between the river and a doorstep only counts where bags add to it.
fn House.room(self, water: Water, valley: Valley, bags: Bags) -> Int {
  plain = valley.heights[@cell] + doorstep - river_level(@cell, water, valley)
  if bags.laid.is_empty() { return plain }
  walled = @rise_to_reach(plain, water, valley, cell => current.bed(valley, bags, cell))
  is_sheltered =
    walled > plain and walled > @rise_to_reach(plain, water, valley, cell => valley.heights[cell])
  if is_sheltered { walled } else { plain }
}

// Water that's already around the house uses up its share of the room, wherever it came from. The
// river takes a moment to cross the ground, so the last millimeter goes only when it's at the door.
fn House.freeboard(self, water: Water, valley: Valley, bags: Bags) -> Int {
  claim (result > 0) != @is_awash(water)

  if @is_awash(water) { return 0 }
  max(@room(water, valley, bags) * (doorstep - water.depths[@cell]) / doorstep, 1)
}

// How much higher the river could rise before it's over one of a village's doorsteps, in
// millimeters.
pub fn freeboard(village: Village, water: Water, valley: Valley, bags: Bags) -> Int {
  // There's room to spare exactly while every doorstep is above the water.
  claim (result > 0) == every home in all_houses {
    home.village != village or water.depths[home.cell] <= doorstep
  }

  spares = village.houses().map(home => home.freeboard(water, valley, bags))
  spares.min() else panic("a village has no houses")
}

// Whether there's a way from a house to the river, in steps from one cell to the next that
// `is_open` allows.
fn House.has_way_to_river(self, valley: Valley, is_open: fn(Cell, Cell) -> Bool) -> Bool {
  var edge = Deque<Cell>(), seen = Set.of([@cell]), cell = @cell
  while not valley.is_channel[cell] {
    for side in grid.sides(cell) {
      if is_open(cell, side) and seen.add(side) { edge.push_back(side) }
    }

    cell = edge.pop_front() else return false
  }

  true
}

// Whether the bags leave no open ground for water to run off the doorstep to the river. The land
// alone always leaves some. Heights follow the valley's fall, so a level pond stands higher in each
// column to the east.
pub fn House.is_shut_off(self, valley: Valley, bags: Bags) -> Bool {
  if bags.laid.is_empty() { return false }
  not @has_way_to_river(valley, (from, to) => {
    fall = (min(column_of(from), column_of(to)) - column_of(@cell)) * fall_per_column
    bags.lifts[to] == 0 and valley.heights[to] <= valley.heights[@cell] + doorstep + fall
  })
}

// Whether the river is getting to a house, over or round any bags. The water in each cell of the
// way has to stand above the bed of the next, so water that's only running out doesn't count.
pub fn House.is_reached(self, water: Water, valley: Valley, bags: Bags) -> Bool {
  @has_way_to_river(valley, (sink, source) => {
    surface = current.bed(valley, bags, source) + water.depths[source]
    water.depths[source] > 0 and surface > current.bed(valley, bags, sink)
  })
}

// Moves a place just far enough to be clear of every house.
pub fn clear_of_houses(at: Vec2) -> Vec2 {
  var clear = at
  for home in all_houses {
    away = clear - center_of(home.cell)
    clear += away.normalize_or_zero() * max(1.4 - away.length(), 0)
  }

  clear
}
