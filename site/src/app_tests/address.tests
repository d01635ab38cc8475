// The address, which chooses the spring.
import test_tabs { BrowserTab, becomes_true, css, wait }
import ../helpers/tabs { click_on, count_heading, figures, open_spring }
import ../river/world { World }

with test_tabs

test "typing another number into the address starts that spring" {
  set_time_limit(10m)
  tab = open_spring(1)
  expect becomes_true(30s, () => tab.has_text(css(".bulletin"), "The bend has jammed."))
  tab.visit("/#2")
  wait(500ms)
  expect tab.has_text(css(".bulletin"), "The ice is running.")
}

// The paused page shows just the start of this spring. Then it's played for a while.
fn check_start_and_play(tab: BrowserTab, number: Int) {
  wait(500ms)
  twin = World.under_way(number)
  expect figures(tab, "#ice dd")[..2] == [twin.ice.arrived, twin.ice.total(:afloat)]
  expect tab.is_visible("5 posts") and tab.has_text(css(".bulletin"), "The ice is running.")
  click_on(tab, 60, 21)
  tab.click("Pause")
  wait(8s)
  tab.click("Pause")
  expect tab.is_visible("4 posts")
}

test "however the page comes to a number's address, it starts that spring afresh" {
  set_time_limit(10m)
  tab = open_spring(1)
  wait(1s)
  for control in ["Pause", "5 posts", count_heading] { tab.click(control) }
  tab.visit("/#7")
  check_start_and_play(tab, 7)
  tab.back()
  check_start_and_play(tab, 1)
  tab.forward()
  check_start_and_play(tab, 7)
  tab.visit("/#7")
  check_start_and_play(tab, 7)
}
