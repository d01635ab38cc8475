// The two villages. A jam floods the upper one, and its surge floods the lower.
import shading { Vec2, vec2 }
import ../rules/grid { Cell, column_of, columns }
import ../rules/water { Water }
import ./current { stage }
import ./valley { Valley, center_of }

// `sign` is where the village's name is shown.
pub table Village | title: Str | sign: Vec2 {
  upper           | "Alderby"  | vec2(27, 6.8)
  lower           | "Netherby" | vec2(74, 13.2)
}

// A house is flooded once the water around it is deeper than its doorstep, in millimeters.
const doorstep = 40

pub data House { village: Village, cell: Cell, is_church: Bool = false, was_flooded: Bool = false }

fn house(village: Village, column: Int, row: Int, is_church: Bool = false) -> House {
  House { village, cell: row * columns + column, is_church }
}

pub const dry_houses: List<House> = [
  house(:upper, 11, 12),
  house(:upper, 15, 13),
  house(:upper, 15, 9, is_church: true),
  house(:upper, 21, 9),
  house(:upper, 22, 13),
  house(:upper, 25, 9),
  house(:upper, 26, 12),
  house(:upper, 30, 12),
  house(:upper, 32, 9),
  house(:upper, 34, 13),
  house(:upper, 37, 16),
  house(:upper, 15, 29),
  house(:lower, 70, 16),
  house(:lower, 71, 19),
  house(:lower, 74, 16),
  house(:lower, 75, 20),
  house(:lower, 79, 20),
  house(:lower, 79, 16),
  house(:lower, 73, 33),
  house(:lower, 77, 34),
  house(:lower, 80, 33),
]

pub fn House.is_awash(self, water: Water) -> Bool { water.depths[@cell] > doorstep }

// How much higher the river could rise before it's over one of a village's doorsteps, in
// millimeters.
pub fn freeboard(village: Village, water: Water, valley: Valley) -> Int {
  // There's room to spare exactly while every doorstep is above the water.
  claim (result > 0) == every home in dry_houses {
    home.village != village or water.depths[home.cell] <= doorstep
  }

  margins = dry_houses.filter(home => home.village == village).map(home => {
    valley.heights[home.cell] + doorstep - stage(water, valley, column_of(home.cell))
  })

  margins.min() else panic("a village has no houses")
}

// Moves a place just far enough to be clear of every house.
pub fn clear_of_houses(at: Vec2) -> Vec2 {
  var clear = at
  for home in dry_houses {
    away = clear - center_of(home.cell)
    clear += away.normalize_or_zero() * max(1.4 - away.length(), 0)
  }

  clear
}
