// The arrow keys, and keys that are held down.
import test_tabs { BrowserTab, css, wait }
import ../helpers/tabs { click_on, open_spring, press_times }
import ../page/controls

with test_tabs

test "the keys stop at the window's edge, so a post that they plant there can be clicked" {
  set_time_limit(10m)
  tab = open_spring(1)
  wait(1s)
  tab.click("5 posts")
  press_times(tab, "up", 7)
  press_times(tab, "right", 44)
  tab.press("enter")
  expect tab.is_visible("4 posts")
  click_on(tab, 81, 26)
  expect tab.is_visible("5 posts")
}

// The label that says what's in the chosen cell is beside it, unless that's at the window's edge.
fn is_cursor_well_inside(tab: BrowserTab) -> Bool {
  label = tab.bounding_box(css(".sounding"))
  200 < label.x < 800 and 100 < label.y < 500
}

test "a close view goes with the keys, and the zoom buttons keep their cell in sight" {
  set_time_limit(10m)
  tab = open_spring(1)
  wait(1s)
  tab.click("Pause")
  for _ in 0..2 { tab.click("Zoom in") }

  // Ice has gathered against this pier.
  press_times(tab, "up", 15)
  press_times(tab, "left", 29)
  wait(500ms)
  expect is_cursor_well_inside(tab)
  for button in ["Show all", "Zoom in", "Zoom in"] {
    tab.press_in(button, "enter")
    wait(500ms)
  }

  expect tab.is_disabled("Zoom in") and is_cursor_well_inside(tab)
}

test "any key that's held does what one press does, but for the arrows, which go on" {
  set_time_limit(10m)
  tab = open_spring(1)
  wait(1s)
  tab.press("p")
  tab.press("2")
  tab.press_in(css("canvas"), "up")
  for key in ["enter", "space"] + controls.commands.map(command => command.keys) {
    tab.key_down(key)
    once = tab.screen()
    tab.key_repeat(key)
    expect tab.screen() == once
    tab.key_up(key)
  }

  tab.click("Back to the river")
  tab.press("2")
  tab.focus(css("canvas"))
  tab.key_down("left")
  for _ in 0..2 { tab.key_repeat("left") }
  tab.key_up("left")
  tab.press("enter")
  expect tab.is_visible("4 posts")
  click_on(tab, 41, 32)
  expect tab.is_visible("5 posts")
}
