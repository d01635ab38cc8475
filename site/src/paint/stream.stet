// The water, in the river or over the fields.
import shading { Rgb, Vec2, abs, exp, fract, noise, rgb, saturate, smoothstep, vec2 }
import ./maps { Spot }
import ./scene { Scene }

const shallows = rgb(0.06, 0.19, 0.22)
const deeps = rgb(0.006, 0.04, 0.085)
const foam = rgb(0.7, 0.8, 0.84)

// Lays whatever water there is over the color of the ground.
pub fn over(ground: Rgb, spot: Spot, scene: Scene) -> Rgb {
  if spot.depth < -0.02 { return ground }

  ripple = ripples(spot, scene)
  depth = max(spot.depth - 0.012 + (noise(spot.at * 1.7) - 0.5) * 0.04, 0)
  body = shallows.mix(deeps, 1 - exp(depth * -1.3)) * scene.light(1)
  reflection = scene.skylight * (0.035 + smoothstep(0.5, 0.8, ripple) * 0.085)
  water = (ground * 0.6).mix(body, 1 - exp(depth * -6) * 0.65) + reflection

  lapping = smoothstep(0.05, 0, depth - (ripple - 0.4) * spot.slope.length() * 0.4) * 0.3
  rapids = smoothstep(3.3, 5.5, spot.velocity.length())
  froth = max(lapping, smoothstep(0.72, 0.9, ripple + rapids * 0.3) * rapids * 0.7)
  ground.mix(water.mix(foam * scene.light(0.8), froth), smoothstep(0, 0.012, depth))
}

// A pattern that's carried along would be stretched without end. So two take turns, and each starts
// afresh while it's faded out.
fn ripples(spot: Spot, scene: Scene) -> F32 {
  phase = fract(scene.time * 0.8 + noise(spot.at * 0.3))
  first = wavelets(spot.at - spot.velocity * (phase - 0.5) * 1.1)
  second = wavelets(spot.at - spot.velocity * (fract(phase + 0.5) - 0.5) * 1.1 + 17)
  first + (second - first) * abs(phase * 2 - 1)
}

fn wavelets(at: Vec2) -> F32 {
  swell = noise(at * 0.7)
  noise(at * vec2(1.3, 3.2) + swell * 3) * 0.65 + noise(at * vec2(3.5, 6.5)) * 0.15 + swell * 0.2
}
