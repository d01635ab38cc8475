// Planting and pulling posts, by mouse, finger and keys.
import test_tabs { BrowserTab, css, wait }
import ../helpers/colors { color_at, color_of, is_red, is_water, look_after }
import ../helpers/pixels { Chart, Pixel }
import ../helpers/tabs {
  check_refusal, click_at, click_on, off_river, open_spring, pause_with_tool, point_at, press_times,
  tap_at, tap_on,
}

with test_tabs

test "on a phone the river runs down the window, and a tap finds its cell after zooming in" {
  set_time_limit(10m)
  tab = open_spring(1)
  look_after(tab, 1s)
  tab.resize(400, 784)
  look_after(tab, 0s)
  expect is_water(color_of(tab, 78, 27))
  tab.click("Zoom in")
  look_after(tab, 0s)

  chart = Chart(tab).zoomed_in()
  foot = chart.middle_of((53, 25))
  tab.click("5 posts")
  tap_at(tab, foot)
  look_after(tab, 0s)
  expect is_red(color_at(tab, foot.moved(0, -1.1 * chart.scale)))
}

test "a click just under a post's cap pulls it" {
  set_time_limit(10m)
  tab = open_spring(11, width: 1280, height: 800)
  wait(1s)
  tab.click("5 posts")
  foot = Chart(tab).middle_of((60, 21))
  click_at(tab, foot)
  expect tab.is_visible("4 posts")
  click_at(tab, foot.moved(0, -13))
  expect tab.is_visible("5 posts")
}

test "on a phone a tap on a cap pulls its post, even if it slips or there are none left" {
  set_time_limit(10m)
  none_left = "You have no posts left. Choose one to pull it up."
  tab = open_spring(11, width: 390, height: 800)
  wait(1s)
  tab.click("Zoom in")
  wait(500ms)

  chart = Chart(tab).zoomed_in()
  foot = chart.middle_of((53, 22))
  cap = foot.moved(0, -18)
  tab.click("5 posts")
  tap_at(tab, foot)
  look_after(tab, 0s)
  expect tab.is_visible("4 posts") and is_red(color_at(tab, cap))
  tap_at(tab, cap)
  expect tab.is_visible("5 posts")

  for k in 0..5 { tap_at(tab, chart.middle_of((53, 22 + k))) }
  expect tab.is_visible("0 posts")
  tap_at(tab, cap)
  expect tab.is_visible("1 post") and not tab.is_visible(none_left)
  tap_at(tab, foot)
  tap_at(tab, cap.moved(-4, 0), slip: -3)
  expect tab.is_visible("1 post") and not tab.is_visible(none_left)
  tap_at(tab, foot)
  tap_at(tab, cap.moved(-7, 0))
  expect tab.is_visible("0 posts") and tab.is_visible(none_left)
}

// Whether the pointer's white square is around the cell that has this middle, at 16 pixels to a
// cell.
fn is_marked(tab: BrowserTab, middle: Pixel) -> Bool {
  [-10.0, 9.0].all(side => color_at(tab, middle.moved(side, 0)).r > 230)
}

test "the mark shows which post will go, while the keys and the digger choose exact cells" {
  set_time_limit(10m)
  tab = open_spring(11, width: 1280, height: 800)
  wait(1s)
  tab.click("5 posts")
  (foot, above) = (Chart(tab).middle_of((60, 21)), Chart(tab).middle_of((60, 20)))
  cap = foot.moved(0, -18)
  click_at(tab, foot)
  point_at(tab, cap)
  look_after(tab, 0s)
  expect is_marked(tab, foot) and not is_marked(tab, above)
  tab.press("1")
  look_after(tab, 0s)
  expect is_marked(tab, above) and not is_marked(tab, foot)

  tab.press("2")
  tab.press_in(css("canvas"), "up")
  tab.press("enter")
  expect tab.is_visible("3 posts")
  click_at(tab, above)
  look_after(tab, 0s)
  expect tab.is_visible("4 posts") and is_red(color_at(tab, cap))
  expect not is_red(color_at(tab, above.moved(0, -18)))
}

const above_bridge = "Posts can only be planted below the bridge."

test "no click, tap or key plants a post upstream of the bridge or under it" {
  set_time_limit(10m)
  tab = open_spring(1)
  pause_with_tool(tab, "2")

  // These are at the window's edge, just above a pier, and under each half of the deck.
  for (column, row) in [(2, 19), (15, 18), (18, 20), (19, 20)] {
    click_on(tab, column, row)
    check_refusal(tab, above_bridge)
    tap_on(tab, column, row)
    check_refusal(tab, above_bridge)
  }

  // The keys go to the same four cells, from the pointer's.
  point_at(tab, Chart(tab).middle_of((19, 19)))
  for (right, down) in [(-17, 0), (13, -1), (3, 2), (1, 0)] {
    press_times(tab, if right < 0 { "left" } else { "right" }, right.abs())
    press_times(tab, if down < 0 { "up" } else { "down" }, down.abs())
    tab.press("enter")
    check_refusal(tab, above_bridge)
  }

  press_times(tab, "right", 1)
  tab.press("enter")
  expect tab.is_visible("4 posts") and tab.count(css(".toast")) == 0
  tab.click("How to play")
  expect tab.has_text(css("dialog"), "Posts can only go in the open river, below the bridge.")
}

test "above the bridge, a field, a pier and the river each keep their message with no posts left" {
  set_time_limit(10m)
  tab = open_spring(1)
  pause_with_tool(tab, "2")
  for posts_left in ["5 posts", "0 posts"] {
    if posts_left == "0 posts" {
      for k in 0..5 { click_on(tab, 56 + k * 2, 21) }
    }

    for (column, row, message) in [(8, 28, off_river), (17, 18, off_river), (8, 19, above_bridge)] {
      click_on(tab, column, row)
      check_refusal(tab, message, stock: posts_left)
    }
  }
}

test "in a tall window, a tap pulls a post by a top that stands over the bridge" {
  set_time_limit(10m)
  tab = open_spring(1, width: 400, height: 784)
  pause_with_tool(tab, "2")
  foot = Chart(tab).middle_of((20, 20))
  cap = foot.moved(0, -9)
  tap_at(tab, foot)
  look_after(tab, 0s)
  expect tab.is_visible("4 posts") and is_red(color_at(tab, cap))
  tap_at(tab, cap)
  expect tab.is_visible("5 posts") and tab.count(css(".toast")) == 0
  tap_at(tab, cap)
  check_refusal(tab, above_bridge)
}

test "a right click plants no post, and holding Enter doesn't pull the one that it planted" {
  set_time_limit(10m)
  tab = open_spring(1)
  wait(1s)
  tab.click("5 posts")
  tab.right_click(css("canvas"))
  expect not tab.is_visible(off_river)
  tab.click("5 posts")
  tab.press_in(css("canvas"), "left")
  tab.key_down("enter")
  tab.key_repeat("enter")
  tab.key_up("enter")
  expect tab.is_visible("4 posts")
}
