// The sandbags: the walls, the outlines of those to come, the villager who lays them, and the water
// that spills over them or is trapped by them.
import shading { Rgb, Vec2, abs, fract, random, rgb, rgba, sin, vec2, white }
import ../river/current
import ../river/valley { center_of, fall_per_column }
import ../river/villages
import ../river/world { World, steps_per_bag }
import ../rules/bags { Bags }
import ../rules/grid { Cell, column_of }
import ./figures
import ./sketch { Sketch, up }

const burlap = rgb(0.74, 0.58, 0.34)
const seam = rgb(0.06, 0.035, 0.015)
const spillwater = rgb(0.02, 0.3, 0.75)
const poolwater = rgb(0.01, 0.27, 0.9)

fn add_sack(edit sketch: Sketch, at: Vec2, length: F32, color: Rgb) {
  half = vec2(length / 2 - 0.2, 0)
  sketch.line(at - half, at + half, 0.54, seam)
  sketch.line(at - half, at + half, 0.4, color * 0.6)
  sketch.line(at - half + up(0.05), at + half + up(0.05), 0.3, color)
}

// One bag of the rules is drawn as a stack that fills its cell.
pub fn add_stack(edit sketch: Sketch, cell: Cell, bags: Bags) {
  (at, color) = (sketch.place(center_of(cell)), burlap * (0.88 + random(cell) * 0.24))
  sketch.shadow(at + up(-0.2), 1, 0.5)

  // A sack plugs the corner between two that touch there, since that's tight.
  for other in grid.neighbors(cell) {
    way = sketch.place(center_of(other)) - at
    if way.y > 0 and way.x != 0 and bags.lifts[other] > 0 {
      add_sack(edit sketch, at + way / 2 + up(-0.1), 0.9, color * 0.85)
    }
  }

  add_sack(edit sketch, at + up(-0.3), 1, color * 0.75)
  for side in [F32(-0.25), 0.25] {
    add_sack(edit sketch, at + vec2(side, 0), 0.52, color * 0.87)
  }

  add_sack(edit sketch, at + up(0.25), 0.9, color)
  sketch.glow(at, 2.4, rgb(0.09, 0.05, 0.01) * sketch.scene.night)
}

// A bag shows faintly through a house that hides it, or a ring couldn't be told from one with a
// gap.
pub fn add_ghost(edit sketch: Sketch, cell: Cell) {
  at = sketch.place(center_of(cell))
  is_hidden = villages.all_houses.any(house => {
    way = at - sketch.place(center_of(house.cell))
    abs(way.x) < 1.5 and -2.5 < way.y < 0
  })

  if not is_hidden { return }
  half = vec2(0.25, 0)
  sketch.stroke(at - half, at + half, 0.56, seam.opaque() * 0.4)
  sketch.stroke(at - half, at + half, 0.42, burlap.opaque() * (0.6 - sketch.scene.night * 0.35))
}

// It has a dark edge, so that it shows on snow too.
pub fn add_outline(edit sketch: Sketch, cell: Cell) {
  at = sketch.place(center_of(cell))
  corners = [
    vec2(-0.45, 0), vec2(-0.28, -0.3), vec2(0.28, -0.3), vec2(0.45, 0), vec2(0.28, 0.3),
    vec2(-0.28, 0.3),
  ]

  for (width, color) in [(F32(0.24), seam.opaque()), (F32(0.11), rgba(1, 0.85, 0.5, 1))] {
    for k, corner in corners {
      sketch.stroke(at + corner, at + corners[(k + 1) % 6], width, color)
    }
  }
}

// A villager keeps just ahead of the wall, and swings each bag down in its turn.
pub fn add_builder(edit sketch: Sketch, world: World) {
  next = world.bags.ordered.first() else return
  from = if world.bags.laid.last() is some(last) and grid.touches(last, next) { last } else { next }
  progress = F32(world.steps % steps_per_bag) / steps_per_bag
  foot = sketch.place(center_of(from).mix(center_of(next), progress)) + vec2(0.9, 0.9)
  figures.add_person(edit sketch, foot, sin(sketch.scene.time * 11) * 0.12, 0)
  add_sack(
    edit sketch,
    (foot + vec2(-0.55, -0.55)).mix(sketch.place(center_of(next)), progress * 0.6),
    0.7,
    burlap,
  )
}

// The way that water is going over a bag, which is toward its lowest side, if any is.
pub fn spill_over(cell: Cell, world: World) -> Vec2? {
  if world.water.depths[cell] == 0 { return none }
  sides = grid.sides(cell)
  highest =
    try sides.filter(side => world.water.depths[side] > 0).max_by(side => level_of(side, world))
  lowest = try sides.min_by(side => level_of(side, world) - column_of(side) * fall_per_column)
  if level_of(highest, world) <= current.bed(world.valley, world.bags, cell) { return none }
  center_of(lowest) - center_of(cell)
}

fn level_of(cell: Cell, world: World) -> Int {
  current.bed(world.valley, world.bags, cell) + world.water.depths[cell]
}

// A sheet of water covers the bag, and white streaks race across it to a patch of foam. They're as
// bright by night, when most floods come.
pub fn add_spill(edit sketch: Sketch, cell: Cell, way: Vec2) {
  (at, ahead) = (sketch.place(center_of(cell)), sketch.place(way))
  sketch.stroke(at - ahead * 0.3, at + ahead * 0.5, 1.1, spillwater.opaque() * 0.75, blur: 0.1)
  for k in 0..4 {
    age = fract(sketch.scene.time * 1.8 + random(cell * 4 + k))
    lane = at + ahead.perpendicular() * (F32(k) - 1.5) * 0.26
    head = lane + ahead * (age * 1.2 - 0.3)
    sketch.stroke(head - ahead * 0.4, head, 0.13, white.opaque() * (1 - abs(age - 0.5)))
    sketch.stroke(
      lane + ahead * 0.85,
      lane + ahead * 0.85,
      0.25 + age * 0.3,
      white.opaque() * (1 - age * 0.7),
      blur: 0.08,
    )
  }
}

// A house hides its own cell, which is all that a ring holds. So the water is drawn in front of the
// door, brimming against the bags, and a drop hangs over the roof to catch the eye. Both are as
// bright by night.
pub fn add_pool(edit sketch: Sketch, home: Cell) {
  (at, time) = (sketch.place(center_of(home)), sketch.scene.time)
  (middle, half) = (at + up(0.05), vec2(0.15, 0))
  sketch.stroke(middle - half, middle + half, 1.4, white.opaque())
  sketch.stroke(middle - half, middle + half, 1.2, poolwater.opaque())
  for side in [F32(-1), 1] {
    ripple = middle + vec2(sin(time * 2 + side) * 0.1 + side * 0.2, side * 0.17)
    sketch.stroke(ripple - half, ripple + half, 0.09, white.opaque() * 0.45)
  }

  drop = at + up(2.5 + sin(time * 3) * 0.12)
  for (rim, color) in [(F32(0.44), seam), (F32(0.28), white), (F32(0), poolwater)] {
    sketch.taper(drop, drop + up(1.1), 1.1 + rim, rim, color.opaque())
  }
}
