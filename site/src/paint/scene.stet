// The conditions that every shader shares. One light falls on everything, which makes the parts
// look like one place.
import shading { Rgb, Vec2, noise, rgb, saturate, smoothstep, vec2 }
import ./lens { Lens }

// `pixel` is a pixel's width in cells. `shadow` is the shadow of something one cell high, as it
// lies in the picture. `night` and `spring` run from 0.0 to 1.0.
pub data Scene {
  lens: Lens,
  pixel: F32,
  time: F32,
  sunlight: Rgb = rgb(0.72, 0.64, 0.5),
  skylight: Rgb = rgb(0.36, 0.44, 0.58),
  shadow: Vec2 = vec2(0.7, -0.35),
  night: F32 = 0,
  spring: F32 = 0.2,
}

// How much of a pixel a shape covers, given the distance to its outline, which is negative inside.
pub fn Scene.cover(self, distance: F32) -> F32 { saturate(0.5 - distance / @pixel) }

// The light on a surface. Its exposure is 1.0 if it's level, and 0.0 if it's in the shade.
pub fn Scene.light(self, exposure: F32) -> Rgb { @skylight + @sunlight * exposure }

// The exposure of a surface that climbs in this direction of the picture.
pub fn Scene.exposure(self, slope: Vec2) -> F32 { saturate(0.7 + slope.dot(@shadow)) / 0.7 }

// Noise at three scales. Turning each one hides the grid that it's made on.
pub fn mottle(at: Vec2) -> F32 {
  noise(at.rotate(vec2(0.8, 0.6))) * 0.56
    + noise(at.rotate(vec2(1.1, 2.1))) * 0.29
    + noise(at.rotate(vec2(5.1, -2.7))) * 0.15
}
