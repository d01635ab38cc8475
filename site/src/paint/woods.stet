// Spruces on the hills, and birches lower down, which come into leaf as the spring goes on.
import shading {
  Quad, Rgb, Rgba, Vec2, abs, fract, mix, noise, random, rgb, sin, smoothstep, transparent, vec2,
}
import ../river/course
import ../river/valley
import ../river/villages
import ./land
import ./scene { Scene }

// `at` is a place in the valley, and `tone` runs from 0.0 to 1.0.
pub data Tree { at: Vec2, height: F32, tone: F32, is_birch: Bool }

pub fn plant() -> List<Tree> {
  var trees = List<Tree>()
  for k in 0..68 * 68 {
    at = vec2(F32(k % 68) + random(k), F32(k / 68) - 12 + random(k + 5000)) * 1.25
    tone = random(k + 10_000)
    if random(k + 15_000) > density(at) { continue }
    is_birch =
      noise(at * 0.17 + 40) + tone * 0.25 > smoothstep(300, 2000, valley.height_at(at)) * 0.82
    trees.push(Tree { at, height: 2.1 + random(k + 20_000) * 1.3, tone, is_birch })
  }

  trees
}

// No tree may hide the river, a road or a house.
fn density(at: Vec2) -> F32 {
  is_crowded = villages.all_houses.any(house => (valley.center_of(house.cell) - at).length() < 2.8)
  if is_crowded or course.inland(at) < 3.8 or land.road_distance(at) < 1.4 or land.is_ploughed(at) {
    return 0
  }

  0.025
    + smoothstep(1000, 1900, valley.height_at(at)) * smoothstep(0.2, 0.5, noise(at * 0.16)) * 0.8
}

pub fn Tree.quad(self, scene: Scene) -> Quad {
  Quad.rectangle(scene.lens.turn(@at) - vec2(0, @height / 2), vec2(0.76, 1.04) * @height, 0)
}

pub fn Tree.color_at(self, at: Vec2, scene: Scene) -> Rgba {
  // This is measured from the tree's foot in units of its height, with y running up.
  offset = (at - scene.lens.turn(@at)) / vec2(@height, -@height)
  swayed =
    offset - vec2(sin(scene.time * 1.3 - @at.x * 0.3 + @tone) * offset.y * offset.y * 0.025, 0)
  if @is_birch { @birch_at(swayed, scene) } else { @spruce_at(swayed, scene) }
}

fn Tree.spruce_at(self, at: Vec2, scene: Scene) -> Rgba {
  var color = (rgb(0.06, 0.035, 0.02) * scene.light(0.5)).opaque()
    * scene.cover(max(abs(at.x) - 0.025, abs(at.y - 0.1) - 0.1) * @height)
  needles = rgb(0.015, 0.075, 0.055).mix(rgb(0.05, 0.13, 0.05), @tone)
  for tier in 0..4 {
    (hem, half_width) = (0.1 + F32(tier) * 0.18 + at.x * at.x * 0.6, 0.28 - F32(tier) * 0.047)
    rise = (at.y - hem) / 0.37
    outside = max(abs(at.x) - half_width * (1 - rise), hem - at.y)
    snowy = smoothstep(0, 0.08, rise - scene.spring * 4 - 0.15 + sin(at.x * 50) * 0.05)
    surface = (needles * (1.25 + F32(tier) * 0.12 - rise * 0.9)).mix(land.snow, snowy)
    lit = surface
      * scene.light(scene.exposure(vec2(smoothstep(0.03, -0.03, at.x) - 0.5, 0.2) * 1.1))
    color = color.mix(lit.opaque(), scene.cover(outside * @height))
  }

  color
}

fn Tree.birch_at(self, at: Vec2, scene: Scene) -> Rgba {
  tufts = noise(at * 11 + @tone * 60)
  crown = ((at - vec2(0, 0.63)) * vec2(1.2, 0.95)).length() - 0.25 - tufts * 0.09
  trunk = max(abs(at.x) - 0.032 * (1 - at.y), abs(at.y - 0.42) - 0.42)
  twigs = max(abs(fract((at.y - abs(at.x) * 1.3) * 6) - 0.5) * 0.1 - 0.004, crown)
  bark = rgb(0.75, 0.72, 0.66).mix(rgb(0.1, 0.06, 0.06), smoothstep(0.55, 0.7, noise(at * 25)))
  haze = rgb(0.22, 0.1, 0.09).opaque()
    * max(scene.cover(crown * @height) * 0.35, scene.cover(twigs * @height))
  bare = haze.mix(bark.opaque(), scene.cover(trunk * @height))

  sunward = scene.exposure((vec2(0, 0.63) - at) * vec2(2.5, -2.5))
  leaves =
    rgb(0.2, 0.36, 0.04).mix(rgb(0.42, 0.5, 0.07), @tone) * (0.35 + sunward * 0.4 + tufts * 0.4)
  leafing = smoothstep(0, 0.08, scene.spring - 0.8 + tufts * 0.25 + @tone * 0.1)
  bare.mix(leaves.opaque(), leafing * scene.cover(crown * @height)) * scene.light(1).opaque()
}

pub fn Tree.shadow_quad(self, scene: Scene) -> Quad {
  foot = scene.lens.turn(@at)
  Quad.stroke(foot, foot + scene.shadow * @height * 0.7, @height * 0.27)
}

pub fn shadow_at(uv: Vec2) -> Rgba {
  rgb(0.01, 0.03, 0.1).with_alpha(smoothstep(0.5, 0.3, (uv - 0.5).length()) * 0.36)
}
