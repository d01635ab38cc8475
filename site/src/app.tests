import test_tabs { BrowserTab, TestColor, css, open_blank_tab, open_tab, wait }

with test_tabs

fn open_valley() -> BrowserTab {
  tab = open_blank_tab()
  tab.add_gpu()
  tab.resize(960, 600)
  tab.visit("/")
  wait(50ms)
  tab
}

// A window of 960 by 600 has twelve pixels to a cell.
fn color_of(tab: BrowserTab, x: F64, y: F64) -> TestColor {
  tab.color_at(css("canvas"), (x - 2.0) * 12.0, (y - 1.5) * 12.0)
}

fn is_water(color: TestColor) -> Bool { color.b > color.r + 25 and color.r < 110 }

test "the river is drawn in its bed, and the meadow is dry" {
  tab = open_valley()
  expect is_water(color_of(tab, 60, 21))
  expect not is_water(color_of(tab, 60, 32))
}

test "a browser with no GPU is told so" {
  expect open_tab("/").is_visible("This page needs WebGPU.")
}
