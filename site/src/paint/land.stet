// The ground: meadows, shingle, crags and the last of the snow.
import shading { Rgb, Vec2, noise, rgb, saturate, smoothstep, vec2 }
import ./maps { Spot }
import ./scene { Scene, mottle }

const straw = rgb(0.44, 0.32, 0.14)
const old_moss = rgb(0.24, 0.23, 0.09)
const new_grass = rgb(0.27, 0.4, 0.08)
const lush_grass = rgb(0.11, 0.27, 0.07)
const shingle = rgb(0.3, 0.25, 0.19)
pub const snow = rgb(0.78, 0.79, 0.82)

pub fn color(spot: Spot, scene: Scene) -> Rgb {
  (patches, grain) = (mottle(spot.at * 0.3), mottle(spot.at * 2.3))
  var ground = grass(patches, grain, scene)
  ground =
    ground.mix(shingle * (0.6 + grain * 0.8), smoothstep(0.75, 0.55, spot.inland - grain * 0.6))
  ground = ground * (1 - spot.dampness * 0.3)

  // Snow lasts longest on the hills, and a flood takes it away at once.
  depth = patches
    + grain * 0.07
    + min(spot.height, 2.5) * 0.15
    - 0.36
    - scene.spring * 1.25
    - spot.dampness * 0.7
    - smoothstep(1.8, 0.4, spot.inland) * 0.4
  covered = ground.mix(snow * (0.93 + grain * 0.1), smoothstep(0, 0.018, depth))
  covered * scene.light(scene.exposure(scene.lens.turn(spot.slope) * 0.9))
}

fn grass(patches: F32, grain: F32, scene: Scene) -> Rgb {
  blend = smoothstep(0.3, 0.7, patches)
  greening = smoothstep(0.25, 0.9, scene.spring + patches * 0.3 - 0.15)
  straw.mix(old_moss, blend).mix(new_grass.mix(lush_grass, blend), greening) * (0.82 + grain * 0.36)
}
