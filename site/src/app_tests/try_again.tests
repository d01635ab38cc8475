// Trying a jam again.
import test_tabs { BrowserTab, css, wait }
import ../helpers/colors {
  color_above, color_of, count_near, is_blue, is_burlap, is_outline, is_red, look_after,
}
import ../helpers/play { Playable }
import ../helpers/tabs { click_on, count_heading, figures, open_spring, order_wall }
import ../helpers/windows { in_every_window, is_within, windows }
import ../river/valley { center_of }
import ../river/world { World }

with test_tabs

const try_again = "Try the jam again"

// "Ice that came" and "Water that came", if the count is open.
fn arrivals(tab: BrowserTab) -> List<Int> {
  [figures(tab, "#ice dd")[0], figures(tab, "#water dd")[0]]
}

fn check_first_jam(tab: BrowserTab) {
  wait(1s)
  expect tab.attribute("Pause", "aria-pressed") == "true" and tab.count(css(".harm")) == 0
  expect tab.is_visible("Spring 1, day 1 of 4") and arrivals(tab) == [57_080, 1_514_432]
  expect tab.texts(css(".bulletin p"))
    == ["The bend has jammed. Send the digger to the cell where the lines meet."]
}

fn check_no_jam_to_try(tab: BrowserTab) {
  before = tab.screen()
  tab.press("r")
  expect tab.is_disabled(try_again) and tab.screen() == before
}

test "R goes back to the first jam and pauses, as often as it's pressed" {
  set_time_limit(10m)
  tab = open_spring(11)
  tab.click(count_heading)
  wait(3s)
  check_no_jam_to_try(tab)
  wait(52s)
  expect tab.texts(css(".harm")) == ["8 of 12 houses flooded", "9 of 9 houses flooded"]
  tab.press("r")
  check_first_jam(tab)
  var twin = World.under_way(11)
  twin.run(6.5s)
  keystone = center_of(twin.ice.arches[0].keystone)
  look_after(tab, 0s)

  // A lone arch's knot is small, and a little off its cell's middle.
  expect count_near(tab, keystone.x, keystone.y, is_blue, spacing: 0.18) > 0

  tab.press("p")
  wait(19s)
  expect not tab.has_text(css(".bulletin"), "has reached Alderby")
  wait(250ms)
  expect tab.has_text(css(".bulletin"), "has reached Alderby")
  wait(9750ms)
  expect not tab.has_text(css(".bulletin"), "A surge")
  wait(250ms)
  expect tab.has_text(css(".bulletin"), "A surge")
  tab.press("r")
  check_first_jam(tab)
  tab.click("How to play")
  expect tab.has_text(css("dialog"), "press R or \"Try the jam again\"")
  expect tab.has_text(css("dialog"), "put back as it was, so bags that were waiting wait again.")
  expect tab.has_text(css("dialog"), "stay as you have them now, and laid bags stay laid.")
}

test "trying a jam again keeps the posts, the bags, the tool, the view and Hurry" {
  set_time_limit(10m)
  tab = open_spring(11)
  wait(55s)
  tab.press("2")
  for row in [25, 29] { click_on(tab, 52, row) }
  tab.click(count_heading)
  tab.press("r")
  check_first_jam(tab)
  look_after(tab, 0s)
  expect tab.attribute("3 posts", "aria-pressed") == "true"
  expect is_red(color_of(tab, 52.5, 24.4)) and is_red(color_of(tab, 52.5, 28.4))

  tab.press("3")
  _ = order_wall(tab)
  tab.press("p")
  wait(2s)
  tab.click(try_again)
  check_first_jam(tab)
  look_after(tab, 0s)
  expect is_burlap(color_above(tab, 28, 13, 0.25)) and is_outline(color_above(tab, 32, 13, 0.3))

  for control in ["Hurry", "Zoom in"] { tab.click(control) }
  wait(500ms)
  sign = tab.bounding_box(css(".upper"))
  tab.click(try_again)
  check_first_jam(tab)
  expect tab.bounding_box(css(".upper")) == sign and not tab.is_disabled("Zoom out")
  expect ["18 bags", "Hurry"].all(control => tab.attribute(control, "aria-pressed") == "true")
}

test "the latest jam can be tried again, even from the report, but not from the next spring" {
  set_time_limit(10m)
  tab = open_spring(11)
  tab.click(count_heading)
  tab.click("Hurry")
  wait(27s)
  for _ in 0..2 {
    tab.press("r")
    expect tab.is_visible("Spring 1, day 2 of 4") and arrivals(tab)[0] == 162_629
    expect tab.texts(css(".harm")) == ["8 of 12 houses flooded", "9 of 9 houses flooded"]
  }

  tab.press("p")
  wait(46s)
  expect tab.count(css(".report")) == 1
  tab.click(try_again)
  expect tab.count(css(".report")) == 0
  expect tab.is_visible("Spring 1, day 3 of 4") and arrivals(tab)[0] == 278_737

  // The button has the focus as it's disabled, and the keys still have to work.
  tab.press("p")
  wait(30s)
  expect tab.is_visible("Spring 2, day 1 of 4")
  check_no_jam_to_try(tab)
  tab.press("p")
  expect tab.attribute("Pause", "aria-pressed") == "true"
}

test "a new address has no jam to try again until its own begins" {
  set_time_limit(10m)
  tab = open_spring(11)
  wait(55s)
  expect not tab.is_disabled(try_again)
  tab.visit("/#12")
  wait(2750ms)
  check_no_jam_to_try(tab)
  wait(1s)
  tab.click(try_again)
  tab.click(count_heading)
  var twin = World.under_way(12)
  twin.run(3.1s)
  expect arrivals(tab) == [twin.ice.arrived, twin.water.arrived]
}

const phones = windows.filter(((width, height)) => min(width, height) <= 430)

test "on a phone with a touch screen every button is in sight, and a tap tries the jam again" {
  set_time_limit(10m)
  tab = open_spring(11, has_touch: true)
  wait(8s)
  in_every_window(tab, () => {
    for button in tab.bounding_boxes(css(".toolbar button")) {
      expect is_within(button, tab.bounding_box(css("html"))) and button.width >= 32
      expect tab.bounding_boxes(css(".panel")).count(panel => panel.overlaps(button)) == 1
    }
  }, among: phones)

  tab.tap(try_again)
  tab.tap(count_heading)
  check_first_jam(tab)
}
