// How the tests open the page and play it.
import test_tabs { BrowserTab, becomes_true, css, open_blank_tab, wait }
import ../river/world { World }
import ./colors { look_after }
import ./defenses { Place, place_of, ringed, sides_of, wall }
import ./pixels { Chart, Pixel }

pub const count_heading = "The count, in barrels"
pub const off_river = "A post has to stand in the open river."

pub fn open_spring(
  number: Int,
  width: Int = 960,
  height: Int = 600,
  has_touch: Bool = false,
) -> BrowserTab {
  tab = open_blank_tab()
  tab.add_gpu()
  if has_touch { tab.add_touch_screen() }
  tab.resize(width, height)
  tab.set_frame_rate(4)
  tab.set_gpu_drawing(false)
  tab.visit("/#{number}")
  tab
}

pub type Hand = mouse | keys | finger

pub fn point_at(tab: BrowserTab, pixel: Pixel) { tab.point_at(css("canvas"), pixel.x, pixel.y) }

pub fn click_at(tab: BrowserTab, pixel: Pixel) {
  point_at(tab, pixel)
  tab.pointer_down()
  tab.pointer_up()
}

pub fn click_on(tab: BrowserTab, column: Int, row: Int) {
  click_at(tab, Chart(tab).middle_of((column, row)))
}

// The finger slips this many pixels to the right before it lifts.
pub fn tap_at(tab: BrowserTab, pixel: Pixel, slip: F64 = 0) {
  tab.finger_down(css("canvas"), pixel.x, pixel.y)
  if slip != 0 { tab.finger_move(css("canvas"), pixel.x + slip, pixel.y) }
  tab.finger_up()
}

pub fn tap_on(tab: BrowserTab, column: Int, row: Int) {
  tap_at(tab, Chart(tab).middle_of((column, row)))
}

pub fn press_times(tab: BrowserTab, key: Str, times: Int) {
  for _ in 0..times { tab.press_in(css("canvas"), key) }
}

// Drags the valley as far as it will go, in a window of 960 by 600.
pub fn pan(tab: BrowserTab, right: F64, down: F64) {
  for _ in 0..7 {
    tab.point_at(css("canvas"), 480.0 - right * 240.0, 300.0 - down * 150.0)
    tab.pointer_down()
    tab.point_at(css("canvas"), 480.0 + right * 240.0, 300.0 + down * 150.0)
    tab.pointer_up()
  }

  wait(500ms)
}

// Lets the first frames be drawn, pauses, and takes a tool by its key.
pub fn pause_with_tool(tab: BrowserTab, key: Str) {
  wait(500ms)
  tab.press("p")
  tab.press(key)
}

// Chooses two cells, and returns what the label said before the second choice.
pub fn choose_run(tab: BrowserTab, from: Place, to: Place, hand: Hand = :mouse) -> Text {
  chart = Chart(tab)
  (start, end) = (chart.middle_of(from), chart.middle_of(to))
  match hand {
    :mouse => {
      click_at(tab, start)
      point_at(tab, end)
      tab.pointer_down()
    }
    :finger => {
      tap_at(tab, start)
      tab.finger_down(css("canvas"), end.x, end.y)
    }
    :keys => {
      point_at(tab, start)
      tab.press_in(css("canvas"), "enter")
      press_times(tab, "right", to.0 - from.0)
      press_times(tab, "down", to.1 - from.1)
    }
  }

  [label] = tab.texts(css(".run")) else panic("the run has no label")
  match hand {
    :mouse => tab.pointer_up()
    :finger => tab.finger_up()
    :keys => tab.press("enter")
  }

  expect tab.count(css(".run")) == 0
  label
}

pub fn order_wall(tab: BrowserTab, hand: Hand = :mouse) -> List<Text> {
  List.filled_by(4, k => choose_run(tab, wall[k], wall[k + 1], hand: hand))
}

pub fn order_ring(tab: BrowserTab, column: Int, row: Int) {
  for side in sides_of(column, row) {
    expect choose_run(tab, place_of(side), place_of(side)) == "Lay 1 bag"
  }
}

pub fn order_wall_and_rings(tab: BrowserTab) {
  _ = order_wall(tab)
  for (column, row) in ringed { order_ring(tab, column, row) }
}

// The page says this and nothing else. Then the message is given time to go.
pub fn check_refusal(tab: BrowserTab, message: Str, stock: Str = "5 posts") {
  expect tab.is_visible(message) and tab.count(css(".toast")) == 1 and tab.is_visible(stock)
  expect becomes_true(10s, () => not tab.is_visible(message))
}

pub fn figures(tab: BrowserTab, selector: Str) -> List<Int> {
  tab.texts(css(selector)).map(text => text.replace(",", "").to_int() else panic("not a number"))
}

// Pauses the page, and returns a world that has been run to the same step, so that a test knows
// where to look for things. It's only right if the player has done nothing since `start`.
pub fn pause_with_twin(tab: BrowserTab, take start: World) -> World {
  tab.click("Pause")
  look_after(tab, 0s)
  tab.click(count_heading)
  (water, ice) = (figures(tab, "#water dd"), figures(tab, "#ice dd"))
  tab.click(count_heading)
  var twin = start
  while twin.water.arrived < water[0] { twin.step() }
  expect ice[..3] == [twin.ice.arrived, twin.ice.total(:afloat), twin.ice.total(:stranded)]
  twin
}
