// The ground: meadows, fields, roads, shingle, crags and the last of the snow.
import shading { Rgb, Vec2, abs, floor, fract, noise, rgb, sin, smoothstep, vec2 }
import ../rules/footings { bridge_column }
import ./maps { Spot }
import ./scene { Scene, mottle }

const straw = rgb(0.42, 0.31, 0.13)
const old_moss = rgb(0.25, 0.24, 0.085)
const new_grass = rgb(0.25, 0.39, 0.07)
const lush_grass = rgb(0.12, 0.29, 0.06)
const soil = rgb(0.15, 0.085, 0.05)
const gravel = rgb(0.45, 0.35, 0.24)
const shingle = rgb(0.27, 0.23, 0.18)
const granite = rgb(0.25, 0.235, 0.24)
pub const snow = rgb(0.72, 0.75, 0.8)

pub const road_x: F32 = F32(bridge_column) + 0.9

// One road crosses the bridge, and a lane leaves it for the lower village.
pub fn road_distance(at: Vec2) -> F32 {
  road = road_x + sin((at.y - 20) * 0.22) * smoothstep(10, 22, abs(at.y - 20)) * 3
  lane = 11 + smoothstep(52, 70, at.x) * 6.9 - smoothstep(12, 0, abs(at.x - 47)) * 2.5
  min(abs(at.x - road), abs(at.y - lane) + 0.2 + max(road_x - at.x, 0))
}

// The distance to the edge of the nearest ploughed field, which is negative inside it.
fn field_distance(at: Vec2) -> F32 {
  west = outside_field(at - vec2(9, 32), vec2(4, 4))
  north = outside_field(at - vec2(66, 11.5), vec2(4, 1.8))
  min(min(west, north), outside_field(at - vec2(67, 36.5), vec2(4, 2.6)))
}

fn outside_field(offset: Vec2, half_size: Vec2) -> F32 {
  beyond = aslant(offset).abs() - half_size
  max(beyond.x, beyond.y)
}

fn aslant(at: Vec2) -> Vec2 { at.rotate(vec2(0.97, -0.24)) }

pub fn is_ploughed(at: Vec2) -> Bool { field_distance(at) < 1.5 }

pub fn color(spot: Spot, scene: Scene) -> Rgb {
  (patches, grain) = (mottle(spot.at * vec2(0.2, 0.32)), mottle(spot.at * 2.3))
  var ground = grass(spot.at, patches, grain, scene)
  ground = ground.mix(
    furrows(spot.at, grain, scene),
    smoothstep(0.25, 0.1, field_distance(spot.at) + grain * 0.3),
  )
  ground =
    ground.mix(shingle * (0.6 + grain * 0.8), smoothstep(0.35, 0.2, spot.inland - grain * 0.6))
  ground = ground * (1 - spot.dampness * 0.32)
  ground = under_snow(ground, spot, patches + grain * 0.06, scene)

  verge = road_distance(spot.at) + grain * 0.25
  ground = ground.mix(
    gravel * (1.25 - verge * 0.8),
    smoothstep(0.85, 0.75, verge) * smoothstep(0, 0.8, spot.inland),
  )

  // Rock shows wherever the ground is both high and steep.
  crag = smoothstep(0.3, 0.8, spot.slope.length()) * smoothstep(0.5, 1.1, spot.height)
    * smoothstep(5, 2.5, spot.inland)
  ledges = fract(spot.height * 1.8 + grain * 0.9 + patches * 2)
  ground =
    ground.mix(granite * (0.5 + ledges * 0.9), smoothstep(0.78, 0.83, crag * 0.7 + grain * 0.5))
  ground * scene.light(scene.exposure(scene.lens.turn(spot.slope) * 0.7))
}

fn grass(at: Vec2, patches: F32, grain: F32, scene: Scene) -> Rgb {
  blend = smoothstep(0.3, 0.7, patches)
  greening = smoothstep(0.25, 0.85, scene.spring + patches * 0.3 - 0.15)
  blades = 0.76 + grain * 0.24 + noise(scene.lens.turn(at) * vec2(11, 3.5)) * 0.24
  turf = straw.mix(old_moss, blend).mix(new_grass.mix(lush_grass, blend), greening) * blades

  // Marsh marigolds and wood anemones come up in drifts.
  drifts = smoothstep(0.05, 0.2, abs(patches - 0.5)) * smoothstep(0.65, 1, scene.spring)
  petals = if patches < 0.5 { rgb(0.95, 0.7, 0.04) } else { rgb(0.85, 0.85, 0.8) }
  plot = (aslant(at) * 2).map(floor)
  stem = plot + vec2(noise(plot), noise(plot + 31)) * 0.56 + 0.22
  radius = drifts * smoothstep(0.35, 0.8, noise(plot + 77)) * 0.16 - 0.06
  turf.mix(petals, scene.cover((aslant(at) - stem / 2).length() - radius) * drifts)
}

// The fields are in strips, which sprout at different times.
fn furrows(at: Vec2, grain: F32, scene: Scene) -> Rgb {
  across = aslant(at).x
  (ridge, strip) = (sin(across * 12.566) * 0.5 + 0.5, fract(floor(across / 2) * 0.618))
  earth = soil * (0.55 + ridge * 0.4 + grain * 0.3 + strip * 0.6)
  earth.mix(new_grass, smoothstep(0.7, 1.1, scene.spring + strip * 0.4 - 0.15) * ridge)
}

// Snow lasts longest on the hills, and a flood takes it away at once. The ground is wet around it.
fn under_snow(ground: Rgb, spot: Spot, drifted: F32, scene: Scene) -> Rgb {
  thaw = scene.spring * 1.05 + spot.dampness * 0.7 + smoothstep(2.5, 0.4, spot.inland) * 0.4
  depth =
    drifted + min(spot.height, 2.2) * 0.2 - 0.5 + smoothstep(0.15, 0, scene.spring) * 0.3 - thaw
  surface = (snow * rgb(0.8, 0.87, 0.97)).mix(snow, smoothstep(0, 0.12, depth))
  (ground * (1 - smoothstep(-0.06, 0, depth) * 0.22)).mix(surface, smoothstep(0, 0.012, depth))
}
