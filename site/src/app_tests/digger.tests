// Finding a keystone, and sending the digger to it.
import test_tabs { becomes_true, css, wait }
import ../helpers/colors { color_of, count_near, is_blue, is_red, is_yellow, look_after }
import ../helpers/pixels { Chart }
import ../helpers/tabs { click_on, off_river, open_spring, pause_with_twin, point_at }
import ../river/valley { center_of }
import ../river/world { World }

with test_tabs

test "the digger drives to where it's sent, and a post stands where it's planted" {
  set_time_limit(10m)
  tab = open_spring(1)
  look_after(tab, 1s)
  expect count_near(tab, 36.5, 37.7, is_yellow) >= 3
  click_on(tab, 26, 38)
  tab.click("5 posts")
  click_on(tab, 26, 30)
  expect tab.is_visible(off_river)
  click_on(tab, 60, 21)
  expect tab.is_visible("4 posts")
  look_after(tab, 4s)
  expect count_near(tab, 36.5, 37.7, is_yellow) == 0 and count_near(tab, 30, 38.5, is_yellow) >= 3
  expect is_red(color_of(tab, 60.5, 20.4))
  click_on(tab, 60, 21)
  look_after(tab, 0s)
  expect tab.is_visible("5 posts") and not is_red(color_of(tab, 60.5, 20.4))
}

test "a jam's keystone is drawn where it is, and digging it out with the keys frees the jam" {
  set_time_limit(10m)
  tab = open_spring(1)
  look_after(tab, 1s)
  expect tab.has_text(css(".bulletin"), "The ice is running.")
  expect becomes_true(30s, () => tab.has_text(css(".bulletin"), "The bend has jammed."))
  wait(3s)
  twin = pause_with_twin(tab, World(1))
  keystone =
    twin.ice.arches.map(arch => center_of(arch.keystone)).max_by(at => at.x) else panic("no jam")
  expect is_blue(color_of(tab, keystone.x, keystone.y))

  point_at(tab, Chart(tab).pixel(keystone.x - 1, keystone.y))
  tab.press_in(css("canvas"), "right")
  expect tab.has_text(css(".sounding"), "Locked in ")
  tab.press("enter")
  tab.press("p")
  expect becomes_true(12s, () => tab.has_text(css(".bulletin"), "The jam has let go"))
  look_after(tab, 2s)
  expect not is_blue(color_of(tab, keystone.x, keystone.y))
}

test "the pointer's label says what ice is in a cell, and there's none for open water" {
  set_time_limit(10m)
  tab = open_spring(11)
  wait(8s)
  tab.press("r")
  labels: List<(Int, List<Text>)> = [
    (45, ["Locked in 1 arch"]),
    (43, ["Packed, but holding nothing"]),
    (42, ["Loose ice"]),
    (44, []),
  ]

  for (column, label) in labels {
    point_at(tab, Chart(tab).middle_of((column, 33)))
    expect tab.texts(css(".sounding")) == label
  }
}
