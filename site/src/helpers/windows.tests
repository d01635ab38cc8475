// The sizes of window that the layout is tested in, and what's asked of the panels there.
import test_tabs { BoundingBox, BrowserTab, css, wait }
import ../river/villages { Village }

// Each is a width and a height.
pub const windows: List<(Int, Int)> = [
  // Phones, upright.
  (320, 568), (360, 800), (390, 664), (390, 800), (430, 900),
  // Phones on their sides, under the browser's bars.
  (568, 320), (667, 320), (800, 280), (844, 290),
  // Tablets, laptops and halves of a screen.
  (768, 1024), (1024, 768), (1280, 800), (1366, 625), (960, 980), (960, 540), (600, 620),
  // The panels only just fit in a row.
  (640, 520), (820, 600), (1100, 700), (1180, 820), (1200, 520), (1500, 560),
  // Very narrow or very wide.
  (500, 1300), (1920, 480), (2560, 600), (3840, 950),
]

pub fn in_every_window(tab: BrowserTab, check: fn(), among: [(Int, Int)] = windows) {
  expect not among.is_empty()
  for (width, height) in among {
    tab.resize(width, height)
    wait(500ms)
    check()
  }
}

pub fn is_within(inner: BoundingBox, outer: BoundingBox) -> Bool {
  outer.x <= inner.x
    and inner.x + inner.width <= outer.x + outer.width
    and outer.y <= inner.y
    and inner.y + inner.height <= outer.y + outer.height
}

// Each match is wholly in the window and in its own panel, and overlaps nothing else.
pub fn check_clear(tab: BrowserTab, selector: Str) {
  window = tab.bounding_box(css("html"))
  panels = tab.bounding_boxes(css(".panel:not(.sounding), .toast, .floating-panel"))
  for box in tab.bounding_boxes(css(selector)) {
    met = panels.filter(panel => panel.overlaps(box))
    expect is_within(box, window) and met.size == 1 and is_within(box, met[0])
  }
}

// Each sign is wholly in the picture, and overlaps nothing but itself.
pub fn check_signs(tab: BrowserTab) {
  canvas = tab.bounding_box(css("canvas"))
  panels = tab.bounding_boxes(css(".panel:not(.sounding), .zoom button"))
  for village in Village.all {
    sign = tab.bounding_box(css(".{village.name}"))
    expect is_within(sign, canvas) and panels.filter(panel => panel.overlaps(sign)) == [sign]
  }
}
