// "How to play".
import test_tabs { css, wait }
import ../helpers/tabs { count_heading, figures, open_spring }

with test_tabs

test "the help opens at its top, in a window that's too low for it" {
  set_time_limit(10m)
  tab = open_spring(1, width: 390, height: 664)
  wait(500ms)
  tab.click("How to play")
  wait(500ms)
  expect tab.bounding_box(css("dialog h2")).y > tab.bounding_box(css("dialog")).y
}

test "the river stands still while the help is open" {
  set_time_limit(10m)
  tab = open_spring(11)
  tab.click(count_heading)
  wait(3s)
  tab.click("How to play")
  before = figures(tab, ".tally dd")
  wait(20s)
  expect before.size == 11 and figures(tab, ".tally dd") == before
  tab.click("Back to the river")
  wait(2s)
  expect tab.has_text(css(".bulletin"), "The ice is running.")
  wait(3s)
  expect tab.has_text(css(".bulletin"), "The bend has jammed.")
}
