// A browser that loses its GPU, or has none. The page's other tests are in app_tests, by subject.
import test_tabs { open_tab }
import ./helpers/colors { color_of, is_red, look_after }
import ./helpers/tabs { click_on, open_spring }

with test_tabs

test "the world outlasts the loss of the GPU" {
  set_time_limit(10m)
  tab = open_spring(1)
  look_after(tab, 1s)
  tab.click("5 posts")
  click_on(tab, 60, 21)
  tab.lose_gpu(missing_for: 1s)
  look_after(tab, 5s)
  expect tab.is_visible("4 posts") and is_red(color_of(tab, 60.5, 20.4))
}

test "a browser with no GPU is told so" {
  expect open_tab("/").is_visible("This page needs WebGPU.")
}
