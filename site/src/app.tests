import shading { Vec2, vec2 }
import test_tabs { BrowserTab, TestColor, becomes_true, css, open_tab, wait }
import ./advice/lines { Line }
import ./helpers/colors {
  color_above, color_at, color_of, count_near, look_after, is_water, is_ice, is_spill, is_stone,
  is_red_wall, is_spruce, is_wool, is_burlap, is_outline, is_yellow, is_red, is_blue,
}
import ./helpers/defenses { Place, cell, place_of, sides_of, wall }
import ./helpers/pixels { Chart, Pixel }
import ./helpers/play { Playable }
import ./helpers/tabs {
  Hand, check_refusal, choose_run, click_at, click_on, count_heading, figures, off_river,
  open_spring, order_ring, order_wall, order_wall_and_rings, pan, pause_with_tool, pause_with_twin,
  point_at, press_times, tap_at, tap_on,
}
import ./helpers/windows { check_clear, check_signs, in_every_window, is_within, windows }
import ./page/words
import ./river/drift
import ./river/valley { Valley, center_of }
import ./river/world { World }
import ./rules/grid { cell_count, column_of }

with test_tabs

test "the river is drawn in its bed, and the meadow is dry" {
  set_time_limit(10m)
  tab = open_spring(1)
  look_after(tab, 1s)
  expect is_water(color_of(tab, 60, 21))
  expect not is_water(color_of(tab, 60, 32))
}

test "the bridge crosses the river, both villages have houses, and the hills have trees" {
  set_time_limit(10m)
  tab = open_spring(1)
  look_after(tab, 1s)
  expect count_near(tab, 18.9, 20.5, is_stone) >= 5
  expect count_near(tab, 45, 46, is_spruce, spacing: 2) >= 2
  expect count_near(tab, 26.5, 12.7, is_red_wall) >= 2
  expect count_near(tab, 75.5, 20.7, is_red_wall) >= 2
}

test "ice comes down the river" {
  set_time_limit(10m)
  tab = open_spring(1)
  look_after(tab, 1s)
  look_after(tab, 5s)
  expect List.filled_by(10, k => k + 3).count(x => is_ice(color_of(tab, F64(x), 19))) >= 2
}

test "the digger drives to where it's sent, and a post stands where it's planted" {
  set_time_limit(10m)
  tab = open_spring(1)
  look_after(tab, 1s)
  expect count_near(tab, 36.5, 37.7, is_yellow) >= 3
  click_on(tab, 26, 38)
  tab.click("5 posts")
  click_on(tab, 26, 30)
  expect tab.is_visible(off_river)
  click_on(tab, 60, 21)
  expect tab.is_visible("4 posts")
  look_after(tab, 4s)
  expect count_near(tab, 36.5, 37.7, is_yellow) == 0 and count_near(tab, 30, 38.5, is_yellow) >= 3
  expect is_red(color_of(tab, 60.5, 20.4))
  click_on(tab, 60, 21)
  look_after(tab, 0s)
  expect tab.is_visible("5 posts") and not is_red(color_of(tab, 60.5, 20.4))
}

test "on a phone the river runs down the window, and a tap finds its cell after zooming in" {
  set_time_limit(10m)
  tab = open_spring(1)
  look_after(tab, 1s)
  tab.resize(400, 784)
  look_after(tab, 0s)
  expect is_water(color_of(tab, 78, 27))
  tab.click("Zoom in")
  look_after(tab, 0s)

  chart = Chart(tab).zoomed_in()
  foot = chart.middle_of((53, 25))
  tab.click("5 posts")
  tap_at(tab, foot)
  look_after(tab, 0s)
  expect is_red(color_at(tab, foot.moved(0, -1.1 * chart.scale)))
}

test "the bend can be clicked in a wide, low window" {
  set_time_limit(10m)
  tab = open_spring(1, width: 1920, height: 480)
  wait(1s)
  chart = Chart(tab)
  bend = chart.spot(valley.bend)
  expect bend.overlaps(chart.canvas) and not bend.overlaps(tab.bounding_box(css(".toolbar")))
  tab.click("5 posts")
  click_at(tab, chart.pixel(valley.bend.x, valley.bend.y))
  expect tab.is_visible("4 posts")
}

test "in any window, the bend is in sight with nothing over it, and the river's ends are not" {
  set_time_limit(10m)
  (tab, land) = (open_spring(1), Valley())
  wait(1s)
  in_every_window(tab, () => {
    (chart, panels) = (Chart(tab), tab.bounding_boxes(css(".panel, .zoom")))
    for cell in 0..cell_count {
      if not land.is_channel[cell] { continue }
      spot = chart.spot(center_of(cell))
      if column_of(cell) is 0 | 83 { expect not spot.overlaps(chart.canvas) }
      if column_of(cell) is 41..=47 {
        expect spot.overlaps(chart.canvas) and not panels.any(panel => panel.overlaps(spot))
      }
    }
  })
}

test "the open count hides no house on a laptop" {
  set_time_limit(10m)
  tab = open_spring(1, width: 1280, height: 800)
  wait(1s)
  tab.click(count_heading)
  expect tab.is_visible("Over the banks")
  expect not Chart(tab).has_house_under(tab.bounding_box(css(".tally")))
}

test "the toolbar fits any window, and covers no other panel, nor the parked digger" {
  set_time_limit(10m)
  tab = open_spring(1)
  wait(1s)
  in_every_window(tab, () => {
    toolbar = tab.bounding_box(css(".toolbar"))
    expect is_within(toolbar, tab.bounding_box(css("html")))
    expect tab.bounding_boxes(css(".panel")).filter(panel => panel.overlaps(toolbar)) == [toolbar]
    digger = Chart(tab).box(vec2(36.5, 38), vec2(-1.5, -2), vec2(2.8, 1.3))
    expect not digger.overlaps(toolbar)
  })
}

test "Netherby's sign doesn't hide Alderby's, in a close look at the upper river" {
  set_time_limit(10m)
  tab = open_spring(1)
  wait(1s)
  for _ in 0..2 { tab.click("Zoom in") }
  pan(tab, 1, 0)
  expect not tab.bounding_box(css(".upper")).overlaps(tab.bounding_box(css(".lower")))
}

test "Alderby's sign stands at Alderby in a window that's nearly square" {
  set_time_limit(10m)
  tab = open_spring(1, width: 960, height: 980)
  wait(1s)
  place = Chart(tab).spot(Village.upper.sign)
  expect tab.bounding_box(css(".upper")).overlaps(place)
}

// Whether a sign is level with its village's middle along the river. When that runs down the
// window, Alderby's is level with its last house.
fn is_abreast(tab: BrowserTab, village: Village) -> Bool {
  (chart, sign) = (Chart(tab), tab.bounding_box(css(".{village.name}")))
  place = chart.spot(village.sign)
  if chart.is_turned() and village == :upper {
    sign.y <= chart.spot(vec2(37.5, 16.5)).y <= sign.y + sign.height
  } else if chart.is_turned() {
    sign.y <= place.y <= sign.y + sign.height
  } else {
    sign.x <= place.x <= sign.x + sign.width
  }
}

test "in any window both signs stand at their villages, and can be read wherever the view goes" {
  set_time_limit(10m)
  tab = open_spring(16)

  // A sign is largest while its village is flooded.
  wait(44s)
  tab.click("Pause")
  expect tab.count(css(".harm")) == 2 and tab.count(css(".lower.urgent")) == 1
  in_every_window(tab, () => {
    check_signs(tab)
    expect Village.all.all(village => is_abreast(tab, village))
  })

  for _ in 0..2 { tab.click("Zoom in") }
  for (right, down) in [(0.0, 0.0), (1.0, 1.0), (1.0, -1.0), (-1.0, 1.0), (-1.0, -1.0)] {
    tab.resize(960, 600)
    pan(tab, right, down)
    in_every_window(tab, () => check_signs(tab))
  }
}

// The river runs down these.
const tall_windows = windows.filter(((width, height)) => height > width * 5 / 4)

test "on a phone each sign is on the north bank with most of its village, and covers no house" {
  set_time_limit(10m)
  tab = open_spring(16)
  for (seconds, flooded) in [(1s, 0), (43s, 2)] {
    wait(seconds)
    tab.click("Pause")
    expect tab.count(css(".harm")) == flooded
    in_every_window(tab, () => {
      chart = Chart(tab)
      for sign in tab.bounding_boxes(css(".sign")) {
        expect sign.x + sign.width < chart.spot(vec2(0, 15.5)).x
        expect not chart.has_house_under(sign)
      }
    }, among: tall_windows)

    tab.click("Pause")
  }
}

test "a click just under a post's cap pulls it" {
  set_time_limit(10m)
  tab = open_spring(11, width: 1280, height: 800)
  wait(1s)
  tab.click("5 posts")
  foot = Chart(tab).middle_of((60, 21))
  click_at(tab, foot)
  expect tab.is_visible("4 posts")
  click_at(tab, foot.moved(0, -13))
  expect tab.is_visible("5 posts")
}

test "on a phone a tap on a cap pulls its post, even if it slips or there are none left" {
  set_time_limit(10m)
  none_left = "You have no posts left. Choose one to pull it up."
  tab = open_spring(11, width: 390, height: 800)
  wait(1s)
  tab.click("Zoom in")
  wait(500ms)

  chart = Chart(tab).zoomed_in()
  foot = chart.middle_of((53, 22))
  cap = foot.moved(0, -18)
  tab.click("5 posts")
  tap_at(tab, foot)
  look_after(tab, 0s)
  expect tab.is_visible("4 posts") and is_red(color_at(tab, cap))
  tap_at(tab, cap)
  expect tab.is_visible("5 posts")

  for k in 0..5 { tap_at(tab, chart.middle_of((53, 22 + k))) }
  expect tab.is_visible("0 posts")
  tap_at(tab, cap)
  expect tab.is_visible("1 post") and not tab.is_visible(none_left)
  tap_at(tab, foot)
  tap_at(tab, cap.moved(-4, 0), slip: -3)
  expect tab.is_visible("1 post") and not tab.is_visible(none_left)
  tap_at(tab, foot)
  tap_at(tab, cap.moved(-7, 0))
  expect tab.is_visible("0 posts") and tab.is_visible(none_left)
}

// Whether the pointer's white square is around the cell that has this middle, at 16 pixels to a
// cell.
fn is_marked(tab: BrowserTab, middle: Pixel) -> Bool {
  [-10.0, 9.0].all(side => color_at(tab, middle.moved(side, 0)).r > 230)
}

test "the mark shows which post will go, while the keys and the digger choose exact cells" {
  set_time_limit(10m)
  tab = open_spring(11, width: 1280, height: 800)
  wait(1s)
  tab.click("5 posts")
  (foot, above) = (Chart(tab).middle_of((60, 21)), Chart(tab).middle_of((60, 20)))
  cap = foot.moved(0, -18)
  click_at(tab, foot)
  point_at(tab, cap)
  look_after(tab, 0s)
  expect is_marked(tab, foot) and not is_marked(tab, above)
  tab.press("1")
  look_after(tab, 0s)
  expect is_marked(tab, above) and not is_marked(tab, foot)

  tab.press("2")
  tab.press_in(css("canvas"), "up")
  tab.press("enter")
  expect tab.is_visible("3 posts")
  click_at(tab, above)
  look_after(tab, 0s)
  expect tab.is_visible("4 posts") and is_red(color_at(tab, cap))
  expect not is_red(color_at(tab, above.moved(0, -18)))
}

test "the keys stop at the window's edge, so a post that they plant there can be clicked" {
  set_time_limit(10m)
  tab = open_spring(1)
  wait(1s)
  tab.click("5 posts")
  press_times(tab, "up", 7)
  press_times(tab, "right", 44)
  tab.press("enter")
  expect tab.is_visible("4 posts")
  click_on(tab, 81, 26)
  expect tab.is_visible("5 posts")
}

const above_bridge = "Posts can only be planted below the bridge."

test "no click, tap or key plants a post upstream of the bridge or under it" {
  set_time_limit(10m)
  tab = open_spring(1)
  pause_with_tool(tab, "2")

  // These are at the window's edge, just above a pier, and under each half of the deck.
  for (column, row) in [(2, 19), (15, 18), (18, 20), (19, 20)] {
    click_on(tab, column, row)
    check_refusal(tab, above_bridge)
    tap_on(tab, column, row)
    check_refusal(tab, above_bridge)
  }

  // The keys go to the same four cells, from the pointer's.
  point_at(tab, Chart(tab).middle_of((19, 19)))
  for (right, down) in [(-17, 0), (13, -1), (3, 2), (1, 0)] {
    press_times(tab, if right < 0 { "left" } else { "right" }, right.abs())
    press_times(tab, if down < 0 { "up" } else { "down" }, down.abs())
    tab.press("enter")
    check_refusal(tab, above_bridge)
  }

  press_times(tab, "right", 1)
  tab.press("enter")
  expect tab.is_visible("4 posts") and tab.count(css(".toast")) == 0
  tab.click("How to play")
  expect tab.has_text(css("dialog"), "Posts can only go in the open river, below the bridge.")
}

test "above the bridge, a field, a pier and the river each keep their message with no posts left" {
  set_time_limit(10m)
  tab = open_spring(1)
  pause_with_tool(tab, "2")
  for posts_left in ["5 posts", "0 posts"] {
    if posts_left == "0 posts" {
      for k in 0..5 { click_on(tab, 56 + k * 2, 21) }
    }

    for (column, row, message) in [(8, 28, off_river), (17, 18, off_river), (8, 19, above_bridge)] {
      click_on(tab, column, row)
      check_refusal(tab, message, stock: posts_left)
    }
  }
}

test "in a tall window, a tap pulls a post by a top that stands over the bridge" {
  set_time_limit(10m)
  tab = open_spring(1, width: 400, height: 784)
  pause_with_tool(tab, "2")
  foot = Chart(tab).middle_of((20, 20))
  cap = foot.moved(0, -9)
  tap_at(tab, foot)
  look_after(tab, 0s)
  expect tab.is_visible("4 posts") and is_red(color_at(tab, cap))
  tap_at(tab, cap)
  expect tab.is_visible("5 posts") and tab.count(css(".toast")) == 0
  tap_at(tab, cap)
  check_refusal(tab, above_bridge)
}

// The label that says what's in the chosen cell is beside it, unless that's at the window's edge.
fn is_cursor_well_inside(tab: BrowserTab) -> Bool {
  label = tab.bounding_box(css(".sounding"))
  200 < label.x < 800 and 100 < label.y < 500
}

test "a close view goes with the keys, and the zoom buttons keep their cell in sight" {
  set_time_limit(10m)
  tab = open_spring(1)
  wait(1s)
  tab.click("Pause")
  for _ in 0..2 { tab.click("Zoom in") }

  // Ice has gathered against this pier.
  press_times(tab, "up", 15)
  press_times(tab, "left", 29)
  wait(500ms)
  expect is_cursor_well_inside(tab)
  for button in ["Show all", "Zoom in", "Zoom in"] {
    tab.press_in(button, "enter")
    wait(500ms)
  }

  expect tab.is_disabled("Zoom in") and is_cursor_well_inside(tab)
}

test "a right click plants no post, and holding Enter doesn't pull the one that it planted" {
  set_time_limit(10m)
  tab = open_spring(1)
  wait(1s)
  tab.click("5 posts")
  tab.right_click(css("canvas"))
  expect not tab.is_visible(off_river)
  tab.click("5 posts")
  tab.press_in(css("canvas"), "left")
  tab.key_down("enter")
  tab.key_repeat("enter")
  tab.key_up("enter")
  expect tab.is_visible("4 posts")
}

test "any key that's held does what one press does, but for the arrows, which go on" {
  set_time_limit(10m)
  tab = open_spring(1)
  wait(1s)
  tab.press("p")
  tab.press("2")
  tab.press_in(css("canvas"), "up")
  for key in ["enter", "space"] + controls.commands.map(command => command.keys) {
    tab.key_down(key)
    once = tab.screen()
    tab.key_repeat(key)
    expect tab.screen() == once
    tab.key_up(key)
  }

  tab.click("Back to the river")
  tab.press("2")
  tab.focus(css("canvas"))
  tab.key_down("left")
  for _ in 0..2 { tab.key_repeat("left") }
  tab.key_up("left")
  tab.press("enter")
  expect tab.is_visible("4 posts")
  click_on(tab, 41, 32)
  expect tab.is_visible("5 posts")
}

test "a spring that's left alone is reported, and its count adds up" {
  set_time_limit(10m)
  tab = open_spring(1)
  look_after(tab, 1s)
  expect tab.is_visible("Spring 1, day 1 of 4") and tab.count(css(".harm, .report")) == 0
  tab.click("Hurry")
  wait(20s)
  tab.click("Pause")
  tab.click(count_heading)
  [ice, afloat, stranded, in_bucket, melted, ice_gone] =
    figures(tab, "#ice dd") else panic("no ice")
  [water, meltwater, in_river, on_land, water_gone] =
    figures(tab, "#water dd") else panic("no water")
  expect ice == afloat + stranded + melted + ice_gone and afloat > stranded > in_bucket == 0
  expect water + meltwater == in_river + on_land + water_gone and in_river > on_land > 0
  expect melted == meltwater > 0

  tab.press("p")
  wait(48s)
  expect tab.is_visible("Spring 1, day 4 of 4") and tab.is_visible("Both villages are bailing out")
  [upper, lower] = tab.texts(css(".harm")) else panic("a village is dry")
  expect upper.ends_with(" of 12 houses flooded") and lower.ends_with(" of 9 houses flooded")
  expect tab.texts(css(".report p")) == ["Alderby: {upper}", "Netherby: {lower}"]
  wait(8s)
  expect tab.is_visible("Spring 2, day 1 of 4") and tab.count(css(".harm, .report")) == 0
}

test "a sign is red, with water at the doors, from its first flooded house until the water has gone" {
  set_time_limit(10m)
  tab = open_spring(16)
  wait(1s)
  expect tab.count(css(".sign")) == 2 and tab.count(css(".sign.urgent")) == 0
  wait(40s)
  tab.set_frame_rate(30)
  expect becomes_true(3s, () => tab.count(css(".lower .harm")) == 1)
  expect tab.texts(css(".lower.urgent p")) == ["Water at the doors", "1 of 9 houses flooded"]
  tab.set_frame_rate(4)
  expect becomes_true(40s, () => tab.has_text(css(".lower"), "cm to spare"))
  expect tab.count(css(".lower.urgent")) == 0
}

// The lines of advice that are shown in turn over some seconds, each with whether it's red.
fn advice_during(tab: BrowserTab, seconds: Int) -> List<(Text, Bool)> {
  var lines = List<(Text, Bool)>()
  for _ in 0..seconds * 4 {
    line = (tab.texts(css(".bulletin p"))[0], tab.count(css(".bulletin.urgent")) == 1)
    if lines.last() != line { lines.push(line) }
    wait(250ms)
  }

  lines
}

test "the advice changes once as the water gets high, and stays red all through a surge" {
  set_time_limit(10m)
  tab = open_spring(12)
  wait(7s)
  rising = advice_during(tab, 15)
  expect rising.map(line => (line.0.cut('.').0, line.1))
    == [("The bend has jammed", false), ("The water is high behind the jam", true)]
  wait(15s)
  surge = advice_during(tab, 20)
  expect surge.all(line => line.1) and Set.of(surge).size == surge.size
}

fn color_under(tab: BrowserTab, at: Vec2) -> TestColor { color_of(tab, at.x, at.y) }

test "a jam's keystone is drawn where it is, and digging it out with the keys frees the jam" {
  set_time_limit(10m)
  tab = open_spring(1)
  look_after(tab, 1s)
  expect tab.has_text(css(".bulletin"), "The ice is running.")
  expect becomes_true(30s, () => tab.has_text(css(".bulletin"), "The bend has jammed."))
  wait(3s)
  twin = pause_with_twin(tab, World(1))
  keystone =
    twin.ice.arches.map(arch => center_of(arch.keystone)).max_by(at => at.x) else panic("no jam")
  expect is_blue(color_under(tab, keystone))

  point_at(tab, Chart(tab).pixel(keystone.x - 1, keystone.y))
  tab.press_in(css("canvas"), "right")
  expect tab.has_text(css(".sounding"), "Locked in ")
  tab.press("enter")
  tab.press("p")
  expect becomes_true(12s, () => tab.has_text(css(".bulletin"), "The jam has let go"))
  look_after(tab, 2s)
  expect not is_blue(color_under(tab, keystone))
}

test "floes, sheep and villagers are drawn where they are" {
  set_time_limit(10m)
  tab = open_spring(1)
  look_after(tab, 1s)
  twin = pause_with_twin(tab, World(1))
  large = twin.ice.floes.filter(floe => floe.size > 230 and drift.place_of(floe).x > 22)
  for floe in large[..6] { expect is_ice(color_under(tab, drift.place_of(floe))) }
  expect is_wool(color_under(tab, twin.folk.walkers[0].at - vec2(0, 0.5)))

  // Every fourth walker has a red coat, and these two are onlookers.
  expect [32, 36].any(k => is_red(color_under(tab, twin.folk.walkers[k].at - vec2(0, 0.45))))
  for village in Village.all {
    spare = villages.freeboard(village, twin.water, twin.valley, twin.bags).ceil_div(10)
    expect tab.texts(css(".{village.name} p")) == ["{spare} cm to spare"] and 10 < spare < 70
  }
}

test "at night the flood covers the meadow and puts out the lamps, and by day it has left ice behind" {
  set_time_limit(10m)
  tab = open_spring(1)
  look_after(tab, 1s)
  wait(35s)
  night = pause_with_twin(tab, World(1))
  expect is_water(color_of(tab, 23, 29.5)) and not is_water(color_of(tab, 60, 32))
  for house in night.houses[..7] {
    expect is_yellow(color_under(tab, center_of(house.cell) + vec2(0.77, 0.03)))
      != house.was_flooded
  }

  expect 0 < night.houses[..7].count(house => house.was_flooded) < 7
  tab.click("Pause")
  wait(31s)
  day = pause_with_twin(tab, World(1))
  stranded =
    day.ice.floes.filter(floe => floe.state == :stranded and 50 < drift.place_of(floe).x < 66)
  largest = stranded.max_by(floe => floe.size) else panic("nothing is stranded")
  expect is_ice(color_under(tab, drift.place_of(largest)))
}

test "typing another number into the address starts that spring" {
  set_time_limit(10m)
  tab = open_spring(1)
  expect becomes_true(30s, () => tab.has_text(css(".bulletin"), "The bend has jammed."))
  tab.visit("/#2")
  wait(500ms)
  expect tab.has_text(css(".bulletin"), "The ice is running.")
}

// The paused page shows just the start of this spring. Then it's played for a while.
fn check_start_and_play(tab: BrowserTab, number: Int) {
  wait(500ms)
  twin = World.under_way(number)
  expect figures(tab, "#ice dd")[..2] == [twin.ice.arrived, twin.ice.total(:afloat)]
  expect tab.is_visible("5 posts") and tab.has_text(css(".bulletin"), "The ice is running.")
  click_on(tab, 60, 21)
  tab.click("Pause")
  wait(8s)
  tab.click("Pause")
  expect tab.is_visible("4 posts")
}

test "however the page comes to a number's address, it starts that spring afresh" {
  set_time_limit(10m)
  tab = open_spring(1)
  wait(1s)
  for control in ["Pause", "5 posts", count_heading] { tab.click(control) }
  tab.visit("/#7")
  check_start_and_play(tab, 7)
  tab.back()
  check_start_and_play(tab, 1)
  tab.forward()
  check_start_and_play(tab, 7)
  tab.visit("/#7")
  check_start_and_play(tab, 7)
}

test "clicks, keys and taps each order a wall of bags, and take part of it up" {
  set_time_limit(10m)
  (hand, width, height) =
    each((Hand.mouse, 960, 600), (Hand.keys, 960, 600), (Hand.finger, 390, 800))
  tab = open_spring(11, width: width, height: height)
  pause_with_tool(tab, "3")
  expect tab.attribute("40 bags", "aria-pressed") == "true"
  expect order_wall(tab, hand: hand) == ["Lay 6 bags", "Lay 8 bags", "Lay 4 bags", "Lay 4 bags"]
  expect tab.is_visible("18 bags")
  tab.press("p")
  wait(5s)
  expect choose_run(tab, (24, 13), (32, 13), hand: hand) == "Take up 9 bags"
  expect tab.is_visible("27 bags") and tab.count(css(".toast")) == 0
}

test "a run of bags that's refused says why, and orders nothing" {
  set_time_limit(10m)
  tab = open_spring(11)
  pause_with_tool(tab, "3")
  order_wall_and_rings(tab)
  for (from, to, message) in [
    ((30, 10), (30, 20), "Sandbags can't go in the river."),
    ((10, 12), (12, 12), "A house is in the way."),
    ((50, 10), (58, 10), "That takes 9 bags, and you have 6."),
  ] {
    expect choose_run(tab, from, to) == message
    check_refusal(tab, message, stock: "6 bags")
  }

  click_on(tab, 50, 10)
  tab.press("escape")
  expect choose_run(tab, (58, 10), (58, 10)) == "Lay 1 bag" and tab.is_visible("5 bags")
}

test "another tool or address drops a half-chosen run of bags, and a drag only pans" {
  set_time_limit(10m)
  tab = open_spring(12)
  pause_with_tool(tab, "3")
  expect choose_run(tab, (50, 10), (52, 10)) == "Lay 3 bags"
  click_on(tab, 50, 12)
  tab.press("3")
  expect tab.texts(css(".run")) == ["Lay 1 bag"]
  for key in ["2", "3"] { tab.press(key) }
  expect tab.count(css(".run")) == 0

  click_on(tab, 50, 12)
  tab.click("Zoom in")
  sign = tab.bounding_box(css(".upper"))
  pan(tab, 1, 1)
  expect tab.bounding_box(css(".upper")) != sign
  expect tab.count(css(".run")) == 1 and tab.is_visible("37 bags")
  tab.visit("/#13")
  wait(500ms)
  expect tab.count(css(".run")) == 0 and tab.is_visible("40 bags")
  tab.click("How to play")
  expect tab.has_text(css("dialog"), "villagers lay a straight run between them")
}

test "Alderby's sign allows for the bags, and says when there are none to keep the water out" {
  set_time_limit(10m)
  tab = open_spring(12)
  pause_with_tool(tab, "3")
  has_bags = each(true, false)
  if has_bags { order_wall_and_rings(tab) }

  tab.press("p")
  expect becomes_true(30s, () => tab.has_text(css(".bulletin"), "The bend has jammed."))
  wait(21s)
  gauge = tab.texts(css(".upper p"))[0]
  expect if has_bags {
    gauge.strip_suffix(" cm to spare")?.to_int() is some(spare) and spare >= 5
  } else {
    gauge == "Water at the doors"
  }
}

test "the help opens at its top, in a window that's too low for it" {
  set_time_limit(10m)
  tab = open_spring(1, width: 390, height: 664)
  wait(500ms)
  tab.click("How to play")
  wait(500ms)
  expect tab.bounding_box(css("dialog h2")).y > tab.bounding_box(css("dialog")).y
}

test "the picture shows a run, then outlines, and then the bags and the villager who lays them" {
  set_time_limit(10m)
  tab = open_spring(11)
  pause_with_tool(tab, "3")
  click_on(tab, 55, 34)
  point_at(tab, Chart(tab).middle_of((63, 34)))
  look_after(tab, 0s)
  expect color_above(tab, 60, 34, 0.6).b > 220 and color_above(tab, 65, 34, 0.6).b < 200
  tab.press("escape")
  _ = order_wall(tab)
  look_after(tab, 0s)
  expect is_outline(color_above(tab, 28, 13, 0.3)) and not is_burlap(color_above(tab, 28, 13, 0))

  // The tenth bag is at (28, 13), and the villager is just past it.
  tab.press("p")
  wait(2s)
  tab.press("p")
  look_after(tab, 0s)
  expect is_burlap(color_above(tab, 28, 13, 0.25)) and is_outline(color_above(tab, 32, 13, 0.3))
  expect List.filled_by(9, k => color_of(tab, 29 + F64(k) * 0.16, 14)).any(is_red)
  tab.resize(600, 1104)
  tab.press("p")
  look_after(tab, 3s)
  expect is_burlap(color_above(tab, 28, 13, 0.25)) and not is_burlap(color_above(tab, 28, 15, 0.25))
}

test "by night the bags show against the flood, and so does the water that spills over one" {
  set_time_limit(10m)
  tab = open_spring(11)
  pause_with_tool(tab, "3")
  order_wall_and_rings(tab)
  tab.press("p")
  look_after(tab, 28s)
  (bag, flood) = (color_above(tab, 28, 13, 0.25), color_above(tab, 28, 15, 0))
  expect bag.r > 80 and bag.r > bag.b and flood.b > flood.r
  expect count_near(tab, 22.5, 14.5, is_spill) == 0
  expect becomes_true(20s, () => tab.count(css(".upper .harm")) == 1)
  look_after(tab, 0s)
  expect count_near(tab, 22.5, 14.5, is_spill) >= 3 and count_near(tab, 28.5, 13.5, is_spill) == 0
}

test "the world outlasts the loss of the GPU" {
  set_time_limit(10m)
  tab = open_spring(1)
  look_after(tab, 1s)
  tab.click("5 posts")
  click_on(tab, 60, 21)
  tab.lose_gpu(missing_for: 1s)
  look_after(tab, 5s)
  expect tab.is_visible("4 posts") and is_red(color_of(tab, 60.5, 20.4))
}

test "a browser with no GPU is told so" {
  expect open_tab("/").is_visible("This page needs WebGPU.")
}

// How many of nine points at a house's door show bright water.
fn water_at_door(tab: BrowserTab, column: Int, row: Int) -> Int {
  count_near(tab, F64(column) + 0.5, F64(row) + 0.5, is_spill, spacing: 0.3)
}

test "water that's trapped in a ring shows in the picture, until a bag is taken up" {
  set_time_limit(10m)
  tab = open_spring(11)
  pause_with_tool(tab, "3")
  tab.press("p")
  wait(34250ms)
  order_ring(tab, 34, 13)
  look_after(tab, 31s)
  harm = tab.texts(css(".upper .harm"))
  expect tab.has_text(css(".upper.urgent"), "Water at the doors")
  expect tab.texts(css(".bulletin.urgent p"))
    == ["Your bags have trapped water in Alderby. Take one up once the river is down."]
  expect water_at_door(tab, 34, 13) >= 6

  expect choose_run(tab, (34, 14), (34, 14)) == "Take up 1 bag"
  look_after(tab, 2750ms)
  expect water_at_door(tab, 34, 13) == 0 and tab.count(css(".bulletin.urgent, .upper.urgent")) == 0
  expect tab.texts(css(".upper .harm")) == harm
  tab.click("How to play")
  expect tab.has_text(css("dialog"), "take up a bag on the low side to let it out.")
}

fn order_in_both(tab: BrowserTab, edit twin: World, from: Place, to: Place) {
  outcome = twin.choose_run(cell(from.0, from.1), cell(to.0, to.1))
  expect outcome is :lay(_) and choose_run(tab, from, to) == words.label(outcome)
}

test "every wet doorstep inside the bags shows its water, by night and day and both ways up" {
  set_time_limit(10m)
  (width, height) = each((960, 600), (390, 800))
  tab = open_spring(11, width: width, height: height)
  var twin = World(11), enclosed: List<Place> = []
  tab.press("3")

  // Each village is enclosed at the height of its flood. Night has fallen by the first look.
  for (seconds, has_wall, rings, looks_after) in [
    (31s, true, [(22, 13), (15, 29)], 8s),
    (8s, false, [(71, 19), (77, 34)], 10s),
  ] {
    wait(seconds)
    twin = pause_with_twin(tab, twin)
    if has_wall {
      for k in 0..4 { order_in_both(tab, edit twin, wall[k], wall[k + 1]) }
      enclosed.extend([(25, 9), (26, 12), (30, 12), (32, 9), (34, 13), (37, 16)])
    }

    for (column, row) in rings {
      for side in sides_of(column, row) {
        order_in_both(tab, edit twin, place_of(side), place_of(side))
      }

      enclosed.push((column, row))
    }

    tab.click("Pause")
    wait(looks_after)
    twin = pause_with_twin(tab, twin)
    for house in twin.houses {
      (column, row) = place_of(house.cell)
      is_pooled = house.is_awash(twin.water) and enclosed.has((column, row))
      expect is_pooled or not rings.has((column, row))
      expect if is_pooled {
        water_at_door(tab, column, row) >= 6
      } else {
        water_at_door(tab, column, row) == 0
      }
    }

    tab.click("Pause")
  }
}

const try_again = "Try the jam again"

// "Ice that came" and "Water that came", if the count is open.
fn arrivals(tab: BrowserTab) -> List<Int> {
  [figures(tab, "#ice dd")[0], figures(tab, "#water dd")[0]]
}

fn check_first_jam(tab: BrowserTab) {
  wait(1s)
  expect tab.attribute("Pause", "aria-pressed") == "true" and tab.count(css(".harm")) == 0
  expect tab.is_visible("Spring 1, day 1 of 4") and arrivals(tab) == [57_080, 1_514_432]
  expect tab.texts(css(".bulletin p"))
    == ["The bend has jammed. Send the digger to the cell where the lines meet."]
}

fn check_no_jam_to_try(tab: BrowserTab) {
  before = tab.screen()
  tab.press("r")
  expect tab.is_disabled(try_again) and tab.screen() == before
}

test "R goes back to the first jam and pauses, as often as it's pressed" {
  set_time_limit(10m)
  tab = open_spring(11)
  tab.click(count_heading)
  wait(3s)
  check_no_jam_to_try(tab)
  wait(52s)
  expect tab.texts(css(".harm")) == ["8 of 12 houses flooded", "9 of 9 houses flooded"]
  tab.press("r")
  check_first_jam(tab)
  var twin = World.under_way(11)
  twin.run(6.5s)
  keystone = center_of(twin.ice.arches[0].keystone)
  look_after(tab, 0s)

  // A lone arch's knot is small, and a little off its cell's middle.
  expect count_near(tab, keystone.x, keystone.y, is_blue, spacing: 0.18) > 0

  tab.press("p")
  wait(19s)
  expect not tab.has_text(css(".bulletin"), "has reached Alderby")
  wait(250ms)
  expect tab.has_text(css(".bulletin"), "has reached Alderby")
  wait(9750ms)
  expect not tab.has_text(css(".bulletin"), "A surge")
  wait(250ms)
  expect tab.has_text(css(".bulletin"), "A surge")
  tab.press("r")
  check_first_jam(tab)
  tab.click("How to play")
  expect tab.has_text(css("dialog"), "press R or \"Try the jam again\"")
  expect tab.has_text(css("dialog"), "put back as it was, so bags that were waiting wait again.")
  expect tab.has_text(css("dialog"), "stay as you have them now, and laid bags stay laid.")
}

test "trying a jam again keeps the posts, the bags, the tool, the view and Hurry" {
  set_time_limit(10m)
  tab = open_spring(11)
  wait(55s)
  tab.press("2")
  for row in [25, 29] { click_on(tab, 52, row) }
  tab.click(count_heading)
  tab.press("r")
  check_first_jam(tab)
  look_after(tab, 0s)
  expect tab.attribute("3 posts", "aria-pressed") == "true"
  expect is_red(color_of(tab, 52.5, 24.4)) and is_red(color_of(tab, 52.5, 28.4))

  tab.press("3")
  _ = order_wall(tab)
  tab.press("p")
  wait(2s)
  tab.click(try_again)
  check_first_jam(tab)
  look_after(tab, 0s)
  expect is_burlap(color_above(tab, 28, 13, 0.25)) and is_outline(color_above(tab, 32, 13, 0.3))

  for control in ["Hurry", "Zoom in"] { tab.click(control) }
  wait(500ms)
  sign = tab.bounding_box(css(".upper"))
  tab.click(try_again)
  check_first_jam(tab)
  expect tab.bounding_box(css(".upper")) == sign and not tab.is_disabled("Zoom out")
  expect ["18 bags", "Hurry"].all(control => tab.attribute(control, "aria-pressed") == "true")
}

test "the latest jam can be tried again, even from the report, but not from the next spring" {
  set_time_limit(10m)
  tab = open_spring(11)
  tab.click(count_heading)
  tab.click("Hurry")
  wait(27s)
  for _ in 0..2 {
    tab.press("r")
    expect tab.is_visible("Spring 1, day 2 of 4") and arrivals(tab)[0] == 162_629
    expect tab.texts(css(".harm")) == ["8 of 12 houses flooded", "9 of 9 houses flooded"]
  }

  tab.press("p")
  wait(46s)
  expect tab.count(css(".report")) == 1
  tab.click(try_again)
  expect tab.count(css(".report")) == 0
  expect tab.is_visible("Spring 1, day 3 of 4") and arrivals(tab)[0] == 278_737

  // The button has the focus as it's disabled, and the keys still have to work.
  tab.press("p")
  wait(30s)
  expect tab.is_visible("Spring 2, day 1 of 4")
  check_no_jam_to_try(tab)
  tab.press("p")
  expect tab.attribute("Pause", "aria-pressed") == "true"
}

test "a new address has no jam to try again until its own begins" {
  set_time_limit(10m)
  tab = open_spring(11)
  wait(55s)
  expect not tab.is_disabled(try_again)
  tab.visit("/#12")
  wait(2750ms)
  check_no_jam_to_try(tab)
  wait(1s)
  tab.click(try_again)
  tab.click(count_heading)
  var twin = World.under_way(12)
  twin.run(3.1s)
  expect arrivals(tab) == [twin.ice.arrived, twin.water.arrived]
}

const phones = windows.filter(((width, height)) => min(width, height) <= 430)

test "on a phone with a touch screen every button is in sight, and a tap tries the jam again" {
  set_time_limit(10m)
  tab = open_spring(11, has_touch: true)
  wait(8s)
  in_every_window(tab, () => {
    for button in tab.bounding_boxes(css(".toolbar button")) {
      expect is_within(button, tab.bounding_box(css("html"))) and button.width >= 32
      expect tab.bounding_boxes(css(".panel")).count(panel => panel.overlaps(button)) == 1
    }
  }, among: phones)

  tab.tap(try_again)
  tab.tap(count_heading)
  check_first_jam(tab)
}

test "the page warns in red against pulling posts that hold a surge" {
  set_time_limit(10m)
  tab = open_spring(11)
  tab.press("p")
  wait(500ms)
  tab.press("2")
  for row in [19, 23] { click_on(tab, 62, row) }
  tab.press("p")
  wait(50s)
  expect tab.texts(css(".bulletin.urgent p"))
    == ["Water is spilling past your posts into Netherby. Pulling them now would send a surge."]
}

test "the page names in red the jam that's tried again, with floodwater in Alderby" {
  set_time_limit(10m)
  tab = open_spring(11)
  wait(50s)
  tab.press("3")
  _ = order_wall(tab)
  tab.press("2")
  for time in [5s, 80s] {
    wait(time)
    for row in [25, 29] { click_on(tab, 52, row) }
    tab.press("r")
    expect tab.attribute("Pause", "aria-pressed") == "true"
    tab.press("p")
  }

  expect tab.texts(css(".bulletin.urgent p"))
    == ["There's floodwater in Alderby, and the bend has jammed. Send the digger."]
}

test "on a small phone, all of the advice can be read and every button can be tapped" {
  set_time_limit(10m)
  (width, height) = each((320, 568), (568, 320))
  tab = open_spring(11, width: width, height: height, has_touch: true)
  wait(30s)
  expect tab.texts(css(".bulletin p"))
    == ["The water is high behind the jam, and has reached Alderby. Plant posts, then cut it."]
  for button in ["Pause", "Hurry", "5 posts", "40 bags", "Digger"] {
    tab.tap(button)
    expect tab.attribute(button, "aria-pressed") == "true"
    check_clear(tab, ".bulletin p, .toolbar button")
  }

  tab.tap(try_again)
  expect tab.has_text(css(".bulletin"), "The bend has jammed.")
  tab.tap("How to play")
  expect tab.is_visible("Keep both villages dry")
}

test "in any window, each line of advice can be read, up to the longest that there is" {
  set_time_limit(10m)
  tab = open_spring(11, has_touch: each(false, true))
  wait(500ms)
  tab.press("2")
  for (column, row) in [(52, 25), (52, 29), (62, 19), (62, 23)] { tap_on(tab, column, row) }

  tab.tap(count_heading)
  var seen = Set<Text>()
  for _ in 0..50 {
    wait(2s)
    if not seen.add(tab.texts(css(".bulletin p"))[0]) { continue }
    tab.press("p")
    in_every_window(tab, () => check_clear(tab, ".bulletin p, .toolbar button"))
    tab.press("p")
  }

  expect Line.all.all(line => seen.any(shown => shown.size >= line.text.size))
}

test "in any window, no message or tooltip covers the advice" {
  set_time_limit(10m)
  tab = open_spring(11, has_touch: each(false, true))
  wait(30s)
  for key in ["p", "2"] { tab.press(key) }
  press_times(tab, "up", 7)
  in_every_window(tab, () => {
    tab.press_in(css("canvas"), "enter")
    tab.press_in("Digger", "tab")
    wait(500ms)
    expect tab.is_visible(off_river) and tab.count(css(".floating-panel")) == 1
    check_clear(tab, ".bulletin p")
  })
}

// Opens the count, scrolls it from its first figure to its last, and closes it.
fn check_count(tab: BrowserTab, hand: Hand) {
  if hand == :finger { tab.tap(count_heading) } else { tab.click(count_heading) }
  for (down, figure) in [(-1.0, "#ice .source dd"), (1.0, "#water :last-child dd")] {
    if hand == :finger {
      tab.finger_down(css(".tally"), 100, 120.0 + down * 60.0)
      tab.finger_move(css(".tally"), 100, 120.0 - down * 60.0)
      tab.finger_up()
    } else {
      tab.scroll_by(css(".figures"), 0, down * 120.0)
    }

    panel = tab.bounding_box(css(".tally"))
    expect is_within(panel, tab.bounding_box(css("html")))
    expect is_within(tab.bounding_box(css(".tally summary")), panel)
    expect is_within(tab.bounding_box(css(figure)), panel)
    expect not tab.bounding_box(css(figure)).overlaps(tab.bounding_box(css(".tally summary")))
  }

  if hand == :finger { tab.tap(count_heading) } else { tab.click(count_heading) }
  expect not tab.is_visible("Over the banks")
}

test "on a phone that's on its side, the count can be read and closed" {
  set_time_limit(10m)
  (width, height) = each((800, 280), (844, 290))
  tab = open_spring(11, width: width, height: height, has_touch: true)
  wait(500ms)
  check_count(tab, :finger)
}

test "in any window, the count can be read and closed" {
  set_time_limit(10m)
  hand = each(Hand.mouse, Hand.finger)
  tab = open_spring(11, has_touch: hand == :finger)
  tab.press("p")
  in_every_window(tab, () => check_count(tab, hand))
}

// Plays #11 until its first spring has just ended, with water trapped in Alderby. The game is left
// paused, in a hurry.
fn play_to_report(tab: BrowserTab) {
  tab.press("p")
  wait(500ms)
  tab.press("3")
  order_wall_and_rings(tab)
  for key in ["f", "p"] { tab.press(key) }
  wait(67250ms)
  tab.press("p")
  expect tab.count(css(".report")) == 1 and tab.count(css(".harm")) == 2
  expect tab.has_text(css(".bulletin"), "Take one up once the river is down.")
}

test "on a phone the report leaves the signs in sight, and can be closed to take up a bag" {
  set_time_limit(10m)
  tab = open_spring(11, width: 390, height: 664)
  play_to_report(tab)
  check_signs(tab)
  check_clear(tab, ".bulletin p")
  tab.click("Close")
  expect choose_run(tab, (22, 14), (22, 14)) == "Take up 1 bag" and tab.is_visible("7 bags")

  tab.press("p")
  wait(3s)
  expect tab.is_visible("Spring 1, day 4 of 4") and tab.count(css(".report")) == 0
  wait(77s)
  expect tab.is_visible("Spring 2, day 4 of 4") and tab.count(css(".report")) == 1
}

test "in any window, the report meets no other panel, even with the count open" {
  set_time_limit(10m)
  tab = open_spring(11, has_touch: each(false, true))
  play_to_report(tab)
  in_every_window(tab, () => {
    check_clear(tab, ".report, .report button")
    check_signs(tab)
  })

  tab.tap(count_heading)
  in_every_window(tab, () => check_clear(tab, ".report, .report button"))
}

test "a tap, a click or a key closes the report and changes nothing else, and R brings it round again" {
  set_time_limit(10m)
  tab = open_spring(11, width: 320, height: 568, has_touch: true)
  play_to_report(tab)
  tap_on(tab, 50, 10)
  tab.tap(count_heading)
  for hand in [Hand.finger, Hand.mouse, Hand.keys] {
    others = css(".panel:not(.report), [aria-pressed=true]")
    before = tab.texts(others)
    match hand {
      :finger => tab.tap("Close")
      :mouse => tab.click("Close")
      :keys => {
        tab.press_in("Digger", "shift+tab")
        tab.press("enter")
      }
    }

    wait(500ms)
    expect tab.count(css(".report")) == 0 and tab.count(css(".run")) == 1
    expect tab.texts(others) == before
    for key in ["r", "p"] { tab.press(key) }
    wait(20s)
    expect becomes_true(15s, () => tab.count(css(".report")) == 1)
    tab.press("p")
  }
}

test "the river stands still while the help is open" {
  set_time_limit(10m)
  tab = open_spring(11)
  tab.click(count_heading)
  wait(3s)
  tab.click("How to play")
  before = figures(tab, ".tally dd")
  wait(20s)
  expect before.size == 11 and figures(tab, ".tally dd") == before
  tab.click("Back to the river")
  wait(2s)
  expect tab.has_text(css(".bulletin"), "The ice is running.")
  wait(3s)
  expect tab.has_text(css(".bulletin"), "The bend has jammed.")
}

test "the pointer's label says what ice is in a cell, and there's none for open water" {
  set_time_limit(10m)
  tab = open_spring(11)
  wait(8s)
  tab.press("r")
  labels: List<(Int, List<Text>)> = [
    (45, ["Locked in 1 arch"]),
    (43, ["Packed, but holding nothing"]),
    (42, ["Loose ice"]),
    (44, []),
  ]

  for (column, label) in labels {
    point_at(tab, Chart(tab).middle_of((column, 33)))
    expect tab.texts(css(".sounding")) == label
  }
}

test "each figure of the count stands beside its own label" {
  set_time_limit(10m)
  tab = open_spring(11)
  tab.click(count_heading)
  wait(8s)
  tab.press("r")
  (labels, barrels) = (tab.texts(css(".tally dt")), tab.texts(css(".tally dd")))
  expect List.filled_by(labels.size, row => "{labels[row]} {barrels[row]}") == [
    "Ice that came 57,080", "Afloat 55,086", "Stranded 345", "In the bucket 0", "Melted 1,649",
    "Gone downstream 0", "Water that came 1,514,432", "Meltwater 1,649", "In the river 870,645",
    "Over the banks 7,368", "Gone downstream 638,068",
  ]
}
