// The villagers and the sheep.
import shading { Rgb, Vec2, abs, rgb, sin, smoothstep, vec2 }
import ../river/folk { Walker }
import ./sketch { Sketch, up }

const coats: [Rgb; 4] = [
  rgb(0.7, 0.04, 0.03), rgb(0.03, 0.12, 0.5), rgb(0.8, 0.42, 0.03), rgb(0.25, 0.05, 0.3),
]

const skin = rgb(0.8, 0.5, 0.36)
const soot = rgb(0.025, 0.022, 0.025)
const wool = rgb(0.88, 0.78, 0.6)

// `number` sets each one's colors and timing apart from the others'.
pub fn add_walker(edit sketch: Sketch, walker: Walker, number: Size) {
  (foot, clock) = (sketch.place(walker.at), sketch.scene.time + F32(number))
  is_moving = walker.velocity != Vec2.zero()
  stride = if is_moving { sin(clock * 11) * 0.12 } else { 0 }
  if walker.kind != :sheep { return add_person(edit sketch, foot, stride, number) }

  facing: F32 = if sketch.place(walker.goal).x < foot.x { -1 } else { 1 }
  add_sheep(
    edit sketch,
    foot,
    stride,
    facing,
    if is_moving { 0 } else { smoothstep(-0.6, -0.3, sin(clock * 0.7)) },
  )
}

pub fn add_person(edit sketch: Sketch, foot: Vec2, stride: F32, number: Size) {
  sketch.shadow(foot, 0.35, 0.7)
  for step in [stride + 0.08, -stride - 0.08] {
    sketch.line(foot + up(0.4), foot + vec2(step, 0), 0.13, soot)
  }

  sketch.wedge(foot + up(0.25), foot + up(0.8), 0.5, 0.3, coats[number % 4])
  sketch.dot(foot + up(1), 0.32, coats[(number + 1) % 4])
  sketch.dot(foot + up(0.88), 0.27, skin)

  lantern = rgb(1, 0.6, 0.18) * sketch.scene.night
  sketch.glow(foot + vec2(0.33, -0.4), 0.4, lantern * 1.5)
  sketch.glow(foot + vec2(0.33, -0.4), 3, lantern * 0.06)
}

fn add_sheep(edit sketch: Sketch, foot: Vec2, stride: F32, facing: F32, grazing: F32) {
  (body, ahead) = (foot + up(0.42 + abs(stride) * 0.4), vec2(facing, 0))
  sketch.shadow(foot, 0.6, 0.4)
  for end in [ahead, ahead * -1] {
    sketch.line(body + end * 0.22, foot + end * (0.22 + stride), 0.1, soot)
  }

  sketch.line(body - ahead * 0.2, body + ahead * 0.2, 0.58, wool * 0.55)
  sketch.line(body - ahead * 0.2 + up(0.07), body + ahead * 0.2 + up(0.07), 0.5, wool)
  neck = body + ahead * 0.48 + up(0.17 - grazing * 0.35)
  sketch.line(neck, neck + ahead * 0.1 + up(-0.08), 0.25, soot)
}
