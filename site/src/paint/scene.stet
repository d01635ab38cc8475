// The conditions that every shader shares. One light falls on everything, which makes the parts
// look like one place.
import math { tau }
import shading { Rgb, Vec2, direction, noise, rgb, saturate, smoothstep, vec2 }
import ../river/season { Season, day_seconds }
import ./lens { Lens }

// `pixel` is a pixel's width in cells. `shadow` is the shadow of something one cell high, as it
// lies in the picture. `night` and `spring` run from 0.0 to 1.0.
pub data Scene {
  lens: Lens,
  pixel: F32,
  time: F32,
  sunlight: Rgb,
  skylight: Rgb,
  shadow: Vec2,
  night: F32,
  spring: F32,
}

// The year begins at sunrise. Nights are short and moonlit, since the player has to work through
// them.
pub fn Scene.new(lens: Lens, pixel: F32, season: Season, time: F32) -> Scene {
  orbit = direction(season.seconds / day_seconds * tau - 0.9)
  (day, night) = (smoothstep(-0.45, 0.35, orbit.y), smoothstep(-0.5, -0.85, orbit.y))
  Scene {
    lens,
    pixel,
    time,
    sunlight: rgb(0.8, 0.4, 0.17).mix(rgb(0.7, 0.62, 0.47), day).mix(rgb(0.09, 0.14, 0.22), night),
    skylight: rgb(0.26, 0.27, 0.44)
      .mix(rgb(0.33, 0.42, 0.58), day)
      .mix(rgb(0.07, 0.11, 0.24), night),
    shadow: vec2(orbit.x * -0.8, -0.4),
    night,
    spring: season.greenness(),
  }
}

// How much of a pixel a shape covers, given the distance to its outline, which is negative inside.
pub fn Scene.cover(self, distance: F32) -> F32 { saturate(0.5 - distance / @pixel) }

// The light on a surface. Its exposure is 1.0 if it's level, and 0.0 if it's in the shade.
pub fn Scene.light(self, exposure: F32) -> Rgb { @skylight + @sunlight * exposure }

// The exposure of a surface that climbs in this direction of the picture.
pub fn Scene.exposure(self, slope: Vec2) -> F32 { saturate(0.7 + slope.dot(@shadow)) / 0.7 }

// Noise at three scales. Turning each one hides the grid that it's made on.
pub fn mottle(at: Vec2) -> F32 {
  noise(at.rotate(vec2(0.8, 0.6))) * 0.56
    + noise(at.rotate(vec2(1.1, 2.1))) * 0.29
    + noise(at.rotate(vec2(5.1, -2.7))) * 0.15
}
