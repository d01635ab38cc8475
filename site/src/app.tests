import test_tabs { BrowserTab, TestColor, css, open_blank_tab, open_tab, wait }

with test_tabs

fn open_valley() -> BrowserTab {
  tab = open_blank_tab()
  tab.add_gpu()
  tab.resize(960, 600)
  tab.set_frame_rate(4)
  tab.set_gpu_drawing(false)
  tab.visit("/")
  look_after(tab, 1s)
  tab
}

// Drawing is slow without a real GPU, so only the last frame is drawn.
fn look_after(tab: BrowserTab, time: Duration) {
  wait(time)
  tab.set_gpu_drawing(true)
  wait(250ms)
  tab.set_gpu_drawing(false)
}

// A window of 960 by 600 has twelve pixels to a cell.
fn color_of(tab: BrowserTab, x: F64, y: F64) -> TestColor {
  tab.color_at(css("canvas"), (x - 2.0) * 12.0, (y - 1.5) * 12.0)
}

fn is_water(color: TestColor) -> Bool { color.b > color.r + 25 and color.r < 110 }

fn is_ice(color: TestColor) -> Bool { color.r > 130 and color.b > 170 }

test "the river is drawn in its bed, and the meadow is dry" {
  set_time_limit(4m)
  tab = open_valley()
  expect is_water(color_of(tab, 60, 21))
  expect not is_water(color_of(tab, 60, 32))
}

fn is_stone(color: TestColor) -> Bool { 130 < color.r < 200 and 0 <= color.r - color.b < 30 }

fn is_red_wall(color: TestColor) -> Bool { color.r > 110 and color.r > color.g * 2 }

fn is_spruce(color: TestColor) -> Bool {
  color.g > color.r + 20 and color.g < 135 and color.b < color.g + 10
}

test "the bridge crosses the river, both villages have houses, and the hills have trees" {
  set_time_limit(4m)
  tab = open_valley()
  expect count_near(tab, 18.9, 20.5, is_stone) >= 5
  expect count_near(tab, 45, 46, is_spruce, spacing: 2) >= 2
  expect count_near(tab, 26.5, 12.7, is_red_wall) >= 2
  expect count_near(tab, 75.5, 20.7, is_red_wall) >= 2
}

test "ice comes down the river" {
  set_time_limit(4m)
  tab = open_valley()
  look_after(tab, 5s)
  expect List.filled_by(10, k => k + 3).count(x => is_ice(color_of(tab, F64(x), 19))) >= 2
}

fn click_on(tab: BrowserTab, x: F64, y: F64) {
  tab.point_at(css("canvas"), (x - 2.0) * 12.0, (y - 1.5) * 12.0)
  tab.pointer_down()
  tab.pointer_up()
}

// How many of the nine points in and around a place have a color of some kind.
fn count_near(
  tab: BrowserTab,
  x: F64,
  y: F64,
  is_wanted: fn(TestColor) -> Bool,
  spacing: F64 = 0.4,
) -> Int {
  List
    .filled_by(9, k => color_of(tab, x + F64(k % 3 - 1) * spacing, y + F64(k / 3 - 1) * spacing))
    .count(color => is_wanted(color))
}

fn is_yellow(color: TestColor) -> Bool {
  color.r > 190 and color.g > 130 and color.b < color.r - 70
}

fn is_red(color: TestColor) -> Bool { color.r > 170 and color.g < 100 and color.b < 100 }

test "the digger drives to where it's sent, and a post stands where it's planted" {
  set_time_limit(4m)
  tab = open_valley()
  expect count_near(tab, 36.5, 37.7, is_yellow) >= 3
  click_on(tab, 26.5, 38.5)
  tab.click("5 posts")
  click_on(tab, 26.5, 30.5)
  expect tab.is_visible("A post has to stand in the open river.")
  click_on(tab, 60.5, 21.5)
  expect tab.is_visible("4 posts")
  look_after(tab, 4s)
  expect count_near(tab, 36.5, 37.7, is_yellow) == 0 and count_near(tab, 30, 38.5, is_yellow) >= 3
  expect is_red(color_of(tab, 60.5, 20.4))
  click_on(tab, 60.5, 21.5)
  look_after(tab, 0s)
  expect tab.is_visible("5 posts") and not is_red(color_of(tab, 60.5, 20.4))
}

test "on a phone the river runs down the window, and a tap finds its cell after zooming in" {
  set_time_limit(4m)
  tab = open_valley()

  // The panels take 144 pixels, which leaves eight to a cell.
  tab.resize(400, 784)
  look_after(tab, 0s)
  expect is_water(tab.color_at(css("canvas"), (27.0 - 1.5) * 8.0, (78.0 - 2.0) * 8.0))
  tab.click("Zoom in")
  look_after(tab, 0s)

  // The bend stays where it was, and everything else is now twice as far away.
  (bend_x, bend_y) = ((33.7 - 1.5) * 8.0, (44.5 - 2.0) * 8.0)
  (x, y) = (bend_x + (25.5 - 33.7) * 16.0, bend_y + (53.5 - 44.5) * 16.0)
  tab.click("5 posts")
  tab.finger_down(css("canvas"), x, y)
  tab.finger_up()
  look_after(tab, 0s)
  expect is_red(tab.color_at(css("canvas"), x, y - 1.1 * 16.0))
}

fn figures(tab: BrowserTab, selector: Str) -> List<Int> {
  tab.texts(css(selector)).map(text => text.replace(",", "").to_int() else panic("not a number"))
}

test "a spring that's left alone is reported, and its count adds up" {
  set_time_limit(8m)
  tab = open_valley()
  expect tab.is_visible("Spring 1, day 1 of 4") and tab.count(css(".harm, .report")) == 0
  tab.click("Hurry")
  wait(20s)
  tab.click("Pause")
  tab.click("The count, in barrels")
  [ice, afloat, stranded, in_bucket, melted, ice_gone] =
    figures(tab, "#ice dd") else panic("no ice")
  [water, meltwater, in_river, on_land, water_gone] =
    figures(tab, "#water dd") else panic("no water")
  expect ice == afloat + stranded + melted + ice_gone and afloat > stranded > in_bucket == 0
  expect water + meltwater == in_river + on_land + water_gone and in_river > on_land > 0
  expect melted == meltwater > 0

  tab.press("p")
  wait(48s)
  expect tab.is_visible("Spring 1, day 4 of 4") and tab.is_visible("Both villages are bailing out")
  [upper, lower] = tab.texts(css(".harm")) else panic("a village is dry")
  expect upper.ends_with(" of 12 houses flooded") and lower.ends_with(" of 9 houses flooded")
  expect tab.texts(css(".report p")) == ["Alderby: {upper}", "Netherby: {lower}"]
  wait(8s)
  expect tab.is_visible("Spring 2, day 1 of 4") and tab.count(css(".harm, .report")) == 0
}

test "a browser with no GPU is told so" {
  expect open_tab("/").is_visible("This page needs WebGPU.")
}
