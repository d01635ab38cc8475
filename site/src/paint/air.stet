// What's in the air: geese, falling snow, and the spray from a breaking arch. None has any state,
// since the time alone says where it is.
import shading { Vec2, direction, fract, modulo, random, rgb, sin, smoothstep, vec2, white }
import ./sketch { Sketch, up }

const plumage = rgb(0.3, 0.26, 0.22)

// A skein crosses the valley toward the north about once a minute.
pub fn add_geese(edit sketch: Sketch) {
  course = vec2(0.6, -0.8)
  leader = sketch.place(vec2(28, 72) + course * (modulo(sketch.scene.time - 8, 57) * 4))
  ahead = sketch.place(course)
  for rank in -4..=5 {
    offset = ahead.perpendicular() * F32(rank) * 1.1 - ahead * F32(rank.abs()) * 1.3
    add_goose(edit sketch, leader + offset, ahead, sin(sketch.scene.time * 7 + F32(rank)))
  }
}

fn add_goose(edit sketch: Sketch, at: Vec2, ahead: Vec2, flap: F32) {
  sketch.shadow(at + up(-4) + sketch.scene.shadow * 3, 0.35, 0.2)
  for side in [ahead.perpendicular(), ahead.perpendicular() * -1] {
    sketch.wedge(at, at + side * (0.75 + flap * 0.25) - ahead * 0.25, 0.45, 0.06, plumage)
  }

  sketch.line(at - ahead * 0.35, at + ahead * 0.15, 0.27, plumage * 2.6)
  sketch.line(at + ahead * 0.25, at + ahead * 0.65, 0.13, plumage * 0.1)
}

// `amount` runs from 0.0 to 1.0.
pub fn add_snowfall(edit sketch: Sketch, amount: F32) {
  (camera, time) = (sketch.scene.lens.camera, sketch.scene.time)
  for k in 0..(amount * 700).to_int_clamped(0, 700) {
    nearness = 0.5 + random(k)
    fallen = vec2(
      random(k + 1000) + time * 0.02 + sin(time + F32(k)) * 0.006,
      random(k + 2000) + time * 0.07 * nearness,
    )
    at = camera.top_left + fallen.map(fract) * camera.size
    sketch.stroke(at, at, nearness * 0.2, white.opaque() * 0.8, blur: 0.05)
  }
}

// A ring and a shower of splinters, `age` seconds after an arch broke here.
pub fn add_crack(edit sketch: Sketch, place: Vec2, age: F32) {
  if age > 1.5 { return }
  (at, left) = (sketch.place(place), smoothstep(1.5, 0.3, age))
  for k in 0..40 {
    (from, to) = (direction(F32(k) * 0.157), direction(F32(k + 1) * 0.157))
    sketch.stroke(
      at + from * age * 6,
      at + to * age * 6,
      0.14,
      white.opaque() * left * 0.7,
      blur: 0.1,
    )
    thrown = at + from * age * (0.5 + random(k) * 3) + up(age * (1.5 - age) * random(k + 50) * 7)
    sketch.wedge(thrown, thrown + direction(age * 9 + F32(k)) * 0.55 * left, 0.4 * left, 0, white)
  }
}
