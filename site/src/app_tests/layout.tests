// The bend and the toolbar in windows of any shape. Each other panel has a file of its own.
import shading { vec2 }
import test_tabs { css, wait }
import ../helpers/pixels { Chart }
import ../helpers/tabs { click_at, open_spring }
import ../helpers/windows { in_every_window, is_within }
import ../river/valley { Valley, center_of }
import ../rules/grid { cell_count, column_of }

with test_tabs

test "the bend can be clicked in a wide, low window" {
  set_time_limit(10m)
  tab = open_spring(1, width: 1920, height: 480)
  wait(1s)
  chart = Chart(tab)
  bend = chart.spot(valley.bend)
  expect bend.overlaps(chart.canvas) and not bend.overlaps(tab.bounding_box(css(".toolbar")))
  tab.click("5 posts")
  click_at(tab, chart.pixel(valley.bend.x, valley.bend.y))
  expect tab.is_visible("4 posts")
}

test "in any window, the bend is in sight with nothing over it, and the river's ends are not" {
  set_time_limit(10m)
  (tab, land) = (open_spring(1), Valley())
  wait(1s)
  in_every_window(tab, () => {
    (chart, panels) = (Chart(tab), tab.bounding_boxes(css(".panel, .zoom")))
    for cell in 0..cell_count {
      if not land.is_channel[cell] { continue }
      spot = chart.spot(center_of(cell))
      if column_of(cell) is 0 | 83 { expect not spot.overlaps(chart.canvas) }
      if column_of(cell) is 41..=47 {
        expect spot.overlaps(chart.canvas) and not panels.any(panel => panel.overlaps(spot))
      }
    }
  })
}

test "the toolbar fits any window, and covers no other panel, nor the parked digger" {
  set_time_limit(10m)
  tab = open_spring(1)
  wait(1s)
  in_every_window(tab, () => {
    toolbar = tab.bounding_box(css(".toolbar"))
    expect is_within(toolbar, tab.bounding_box(css("html")))
    expect tab.bounding_boxes(css(".panel")).filter(panel => panel.overlaps(toolbar)) == [toolbar]
    digger = Chart(tab).box(vec2(36.5, 38), vec2(-1.5, -2), vec2(2.8, 1.3))
    expect not digger.overlaps(toolbar)
  })
}
