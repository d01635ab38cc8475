// The houses and the bridge.
import shading { Rgb, Vec2, fract, random, rgb, sin, vec2 }
import ../river/valley { center_of, pier_rows }
import ../river/villages { House }
import ./land { road_x, snow }
import ./sketch { Sketch, up }

const paints: [Rgb; 5] = [
  rgb(0.45, 0.045, 0.03),
  rgb(0.75, 0.48, 0.14),
  rgb(0.45, 0.045, 0.03),
  rgb(0.16, 0.3, 0.4),
  rgb(0.52, 0.09, 0.04),
]

const roofs: [Rgb; 2] = [rgb(0.075, 0.08, 0.1), rgb(0.3, 0.1, 0.055)]
const whitewash = rgb(0.82, 0.78, 0.7)
const pane = rgb(0.03, 0.06, 0.1)
const stone = rgb(0.36, 0.32, 0.28)
const lamplight = rgb(1, 0.55, 0.14)

pub fn add_house(edit sketch: Sketch, house: House) {
  foot = sketch.place(center_of(house.cell)) + up(-0.6)
  width = 2.3 + random(house.cell) * 0.7
  paint = if house.is_church { whitewash } else { paints[house.cell % 5] }
  sketch.shadow(foot + up(0.9), width * 0.9, 1.1)
  sketch.block(foot, foot + up(1.15), width, whitewash)
  sketch.block(foot, foot + up(1.15), width - 0.22, paint)
  sketch.block(foot + up(0.9), foot + up(1.15), width, paint * 0.45)
  sketch.block(foot, foot + up(0.75), 0.4, roofs[0])
  for side in [F32(-0.29), 0.29] {
    add_window(edit sketch, foot + vec2(side * width, -0.38), house)
  }

  // A flood leaves its mark on the walls, and puts the stove out for the rest of the spring.
  if house.was_flooded {
    sketch.block(foot, foot + up(0.42), width, rgb(0.09, 0.065, 0.035))
  }

  add_roof(edit sketch, foot + up(1.08), width + 0.4, roofs[house.cell / 5 % 2])
  if house.is_church {
    return add_steeple(edit sketch, foot - vec2(width / 2 + 0.3, 0), house)
  }

  chimney = foot + vec2(width * 0.22, -1.85)
  sketch.block(chimney, chimney + up(0.6), 0.3, rgb(0.35, 0.16, 0.11))
  if not house.was_flooded { add_smoke(edit sketch, chimney + up(0.7)) }
}

fn add_window(edit sketch: Sketch, sill: Vec2, house: House) {
  sketch.block(sill + up(-0.06), sill + up(0.44), 0.5, whitewash)
  sketch.block(sill, sill + up(0.38), 0.35, pane)
  if house.was_flooded { return }
  sketch.block(
    sill,
    sill + up(0.38),
    0.35,
    pane.mix(lamplight / sketch.scene.light(1), sketch.scene.night),
  )
  sketch.glow(sill, 5, lamplight * sketch.scene.night * 0.08)
}

// The snow slides off from the eaves upward.
fn add_roof(edit sketch: Sketch, eaves: Vec2, width: F32, color: Rgb) {
  for row in 0..4 {
    (low, high) = (F32(row) / 4, F32(row + 1) / 4)
    cover = (1.5 + low * 3 - sketch.scene.spring * 12).clamp(0, 1)
    tiles = (color * (0.85 + low * 0.7)).mix(snow, cover)
    sketch.wedge(
      eaves + up(low * 1.1 - 0.03),
      eaves + up(high * 1.1),
      width - low * 0.7,
      width - high * 0.7,
      tiles,
    )
  }
}

fn add_steeple(edit sketch: Sketch, foot: Vec2, church: House) {
  sketch.block(foot, foot + up(2.9), 1.2, whitewash * 0.6)
  sketch.block(foot, foot + up(2.9), 1, whitewash)
  sketch.wedge(foot + up(2.85), foot + up(4.9), 1.45, 0, rgb(0.09, 0.3, 0.25))
  add_window(edit sketch, foot + up(2.1), church)
}

fn add_smoke(edit sketch: Sketch, from: Vec2) {
  for k in 0..7 {
    age = fract(sketch.scene.time * 0.2 + F32(k) / 7 + from.x)
    blown = vec2(age * age * 2 + sin(age * 6 + from.x) * 0.15, age * -2.2)
    sketch.puff(from + blown, 0.3 + age * 0.9, whitewash * 0.9, (1 - age) * min(age * 10, 0.5))
  }
}

pub fn add_bridge(edit sketch: Sketch) {
  for row in pier_rows { add_pier(edit sketch, F32(row) + 0.5) }

  (north, south) = (sketch.place(vec2(road_x, 13.6)), sketch.place(vec2(road_x, 27.4)))
  (aside, cast) = (sketch.place(vec2(0.85, 0)), sketch.scene.shadow * 0.9)
  sketch.stroke(north + cast, south + cast, 2.2, rgb(0, 0.01, 0.03).with_alpha(0.45), blur: 0.25)
  sketch.block(north, south, 1.7, stone * 0.8)
  for k in 0..28 {
    sketch.block(
      north.mix(south, F32(k) / 28),
      north.mix(south, (F32(k) + 0.85) / 28),
      1.4,
      stone * (1 + random(k) * 0.25),
    )
  }

  for edge in [aside, aside * -1] {
    sketch.line(north + edge, south + edge, 0.42, stone * 0.4)
    sketch.line(north + edge, south + edge, 0.27, stone * 1.6)
    for end in [north, south] { add_lamp(edit sketch, end + edge) }
  }
}

// A pier comes to a point upstream, to split the ice.
fn add_pier(edit sketch: Sketch, y: F32) {
  tip = sketch.place(vec2(road_x - 3.2, y))
  (shoulder, tail) = (sketch.place(vec2(road_x - 2.2, y)), sketch.place(vec2(road_x + 1.4, y)))
  for (lift, color) in [(up(-0.15), stone * 0.35), (up(0.1), stone * 1.1)] {
    sketch.wedge(tip + lift, shoulder + lift, 0, 1.05, color)
    sketch.block(shoulder + lift, tail + lift, 1.05, color)
  }
}

fn add_lamp(edit sketch: Sketch, foot: Vec2) {
  sketch.line(foot, foot + up(1), 0.12, roofs[0])
  sketch.dot(foot + up(1.05), 0.3, whitewash)
  sketch.glow(foot + up(1.05), 0.8, lamplight * sketch.scene.night * 2)
  sketch.glow(foot + up(0.4), 6, lamplight * sketch.scene.night * 0.1)
}
