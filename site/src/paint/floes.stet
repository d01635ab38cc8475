// The ice. Each floe that's counted is drawn, with an area that's in proportion to its size.
import shading { Quad, Rgba, Vec2, abs, direction, fract, noise, rgb, smoothstep, vec2 }
import ../river/drift
import ../rules/floe { Floe }
import ../rules/ice { Ice }
import ./scene { Scene }

const snowy = rgb(0.84, 0.87, 0.9)
const glassy = rgb(0.42, 0.68, 0.78)
const muddy = rgb(0.66, 0.68, 0.64)
const broken_edge = rgb(0.13, 0.42, 0.55)

// `heaped` runs from 0.0 for a floe that lies flat to 1.0 for one that's been shoved up on others.
pub data Slab {
  at: Vec2,
  radius: F32,
  angle: F32,
  shape: F32,
  heaped: F32 = 0,
  is_stranded: Bool = false,
}

pub fn Slab.new(floe: Floe, at: Vec2) -> Slab {
  Slab { at, radius: F32(floe.size).sqrt() * 0.044, angle: floe.pose.angle, shape: floe.pose.shape }
}

// A frame falls between two steps, so each floe is drawn as it was `lag` seconds before the latest.
pub fn slabs(ice: Ice, lag: F32, scene: Scene) -> List<Slab> {
  ice.floes.filter_map(floe => {
    if floe.state == :in_bucket { return none }
    at = scene.lens.turn(drift.place_of(floe) - drift.velocity_of(floe, ice) * lag)
    Slab { ..Slab(floe, at), heaped: floe.pose.heaped, is_stranded: floe.state == :stranded }
  })
}

// The floes that the digger is carrying.
pub fn load(ice: Ice, bucket: Vec2) -> List<Slab> {
  ice.floes
    .filter(floe => floe.state == :in_bucket)
    .map(floe => Slab(floe, bucket + (floe.pose.offset - 0.5) * 0.5))
}

pub fn Slab.quad(self) -> Quad { Quad.square(@at, @radius * 1.5 + 0.3) }

// The distance to the outline of a lopsided hexagon, which is negative inside it.
fn Slab.outside(self, offset: Vec2) -> F32 {
  var distance = offset.length() - @radius * 1.45
  for side in 0..6 {
    chance = fract(@shape * (91.7 + F32(side) * 57.3))
    facing = direction(@angle + F32(side) * 1.047 + fract(chance * 13) * 0.8)
    distance = max(distance, offset.dot(facing) - @radius * (0.62 + chance * 0.6))
  }

  distance
}

pub fn Slab.color_at(self, at: Vec2, scene: Scene) -> Rgba? {
  height = 0.09 + @heaped * fract(@shape * 31) * 0.2
  (offset, on_top) = (at - @at, at - @at + vec2(0, height))
  (base, top) = (@outside(offset), @outside(on_top))
  if min(base, top) > 0.16 { return none }

  frost = noise(on_top.rotate(direction(-@angle)) * vec2(1.6, 3.4) + @shape * 90)
  bare = smoothstep(0.55, 1.1, frost * 0.5 + fract(@shape * 17) * 0.6 + @heaped * 0.1)
  rim = smoothstep(-0.09, -0.02, top)
  surface = snowy.mix(if @is_stranded { muddy } else { glassy }, bare * (1 - rim * 0.7))
  tilt = direction(@angle + @shape * 40) * (0.05 + @heaped * 0.55)
  lit = (broken_edge * scene.light(0.5)).mix(
    surface * scene.light(scene.exposure(tilt)),
    scene.cover(top),
  )

  solid = scene.cover(min(base, top))
  (lit * solid).with_alpha(max(solid, smoothstep(0.16, -0.04, base) * 0.35))
}

// Crushed ice fills the gaps between the floes in a crowd.
pub fn Slab.slush_quad(self) -> Quad {
  Quad.square(@at, (@radius + 0.6) * smoothstep(0, 0.2, @heaped))
}

pub fn Slab.slush_at(self, at: Vec2, uv: Vec2, scene: Scene) -> Rgba {
  crumbs = smoothstep(0.2, 0.7, noise((at - @at) * 7 + @shape * 50))
  (glassy * scene.light(0.6)).with_alpha(
    smoothstep(0.5, 0.2, (uv - 0.5).length()) * crumbs * @heaped * 0.6
  )
}
