// How the tests find things in the picture.
import test_tabs { BrowserTab, TestColor, css, wait }
import ./pixels { Chart, Pixel }

// Drawing is slow without a real GPU, so only the last frame is drawn.
pub fn look_after(tab: BrowserTab, time: Duration) {
  wait(time)
  tab.set_gpu_drawing(true)
  wait(250ms)
  tab.set_gpu_drawing(false)
}

pub fn color_at(tab: BrowserTab, pixel: Pixel) -> TestColor {
  tab.color_at(css("canvas"), pixel.x, pixel.y)
}

pub fn color_of(tab: BrowserTab, x: F64, y: F64) -> TestColor {
  color_at(tab, Chart(tab).pixel(x, y))
}

// The color this many cells above a cell's middle, whichever way up the picture is.
pub fn color_above(tab: BrowserTab, column: Int, row: Int, cells: F64) -> TestColor {
  chart = Chart(tab)
  color_at(tab, chart.middle_of((column, row)).moved(0, -cells * chart.scale))
}

// How many of the nine points in and around a place have a color of some kind.
pub fn count_near(
  tab: BrowserTab,
  x: F64,
  y: F64,
  is_wanted: fn(TestColor) -> Bool,
  spacing: F64 = 0.4,
) -> Int {
  chart = Chart(tab)
  List
    .filled_by(9, k => chart.pixel(x + F64(k % 3 - 1) * spacing, y + F64(k / 3 - 1) * spacing))
    .count(pixel => is_wanted(color_at(tab, pixel)))
}

pub fn is_water(color: TestColor) -> Bool { color.b > color.r + 25 and color.r < 110 }

pub fn is_ice(color: TestColor) -> Bool { color.r > 130 and color.b > 170 }

pub fn is_spill(color: TestColor) -> Bool { color.b > 180 and color.b > color.r + 80 }

pub fn is_stone(color: TestColor) -> Bool { 130 < color.r < 200 and 0 <= color.r - color.b < 30 }

pub fn is_red_wall(color: TestColor) -> Bool { color.r > 110 and color.r > color.g * 2 }

pub fn is_spruce(color: TestColor) -> Bool {
  color.g > color.r + 20 and color.g < 135 and color.b < color.g + 10
}

pub fn is_wool(color: TestColor) -> Bool { color.r > 220 and color.b < color.r - 15 }

pub fn is_burlap(color: TestColor) -> Bool { color.r > 180 and 35 < color.r - color.b < 80 }

pub fn is_outline(color: TestColor) -> Bool { color.r > 215 and 30 < color.r - color.b < 80 }

pub fn is_yellow(color: TestColor) -> Bool {
  color.r > 190 and color.g > 130 and color.b < color.r - 70
}

pub fn is_red(color: TestColor) -> Bool { color.r > 170 and color.g < 100 and color.b < 100 }

pub fn is_blue(color: TestColor) -> Bool { color.b > 230 and color.r < 175 }
