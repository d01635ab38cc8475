// The calendar. A spring lasts four days of a minute each. The ice comes in three runs, the last of
// it melts, the snow comes back, and the next spring begins.
import math { tau }
import shading { cos, exp, mix, smoothstep }
import ./current { step_seconds, steps_per_second }

pub const day_count = 4
pub const day_seconds = 60
pub const year_steps = day_count * day_seconds * steps_per_second

// The spring is over after this many seconds, and what's left of the year is winter.
const spring_seconds = 218

// The seconds at which each run of ice is at its height.
const run_peaks: [F32; 3] = [6, 76, 140]

// `year` counts from 1, and `seconds` from the start of that year.
pub data Season { year: Int, seconds: F32 }

pub fn Season.new(steps: Int) -> Season {
  Season { year: steps / year_steps + 1, seconds: F32(steps % year_steps) * step_seconds }
}

pub fn Season.day(self) -> Int {
  (@seconds / day_seconds).floor().to_int_clamped(0, day_count - 1) + 1
}

pub fn Season.is_over(self) -> Bool { @seconds >= spring_seconds }

// How far the land has got from snow, at 0.0, to flowers, at 1.0.
pub fn Season.greenness(self) -> F32 {
  growth = smoothstep(0, 20, @seconds) * 0.25 + smoothstep(20, 205, @seconds) * 0.75
  growth * smoothstep(238, spring_seconds + 6, @seconds)
}

// How hard it's snowing, from 0.0 to 1.0.
pub fn Season.snowfall(self) -> F32 {
  smoothstep(222, 228, @seconds) * smoothstep(240, 235, @seconds)
}

// Each of the first five springs is harder than the one before.
fn Season.severity(self) -> F32 { F32(min(@year, 5) - 1) / 4 }

// The barrels of water that come down the river in a second.
pub fn Season.inflow(self) -> Int {
  swell = 0.5 - cos(@seconds / (day_count * day_seconds) * tau) / 2
  (26_000 + swell * mix(2000, 4000, @severity())).to_int_clamped()
}

pub fn Season.floes_per_second(self) -> F32 {
  var rate = smoothstep(172, 160, @seconds) * 6
  for peak in run_peaks {
    rate += exp(-((@seconds - peak) / 17).powi(2)) * mix(19, 26, @severity())
  }

  rate
}

// The barrels that melt from a floe in a second.
pub fn Season.warmth(self) -> F32 { 0.25 + smoothstep(165, 210, @seconds) * 8 }
