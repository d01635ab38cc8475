// What the villages' signs say, and where they stand.
import shading { vec2 }
import test_tabs { BrowserTab, becomes_true, css, wait }
import ../helpers/pixels { Chart }
import ../helpers/tabs { open_spring, order_wall_and_rings, pan, pause_with_tool }
import ../helpers/windows { check_signs, in_every_window, windows }
import ../river/villages { Village }

with test_tabs

test "a sign is red, with water at the doors, from its first flooded house until the water has gone" {
  set_time_limit(10m)
  tab = open_spring(16)
  wait(1s)
  expect tab.count(css(".sign")) == 2 and tab.count(css(".sign.urgent")) == 0
  wait(40s)
  tab.set_frame_rate(30)
  expect becomes_true(3s, () => tab.count(css(".lower .harm")) == 1)
  expect tab.texts(css(".lower.urgent p")) == ["Water at the doors", "1 of 9 houses flooded"]
  tab.set_frame_rate(4)
  expect becomes_true(40s, () => tab.has_text(css(".lower"), "cm to spare"))
  expect tab.count(css(".lower.urgent")) == 0
}

test "Alderby's sign allows for the bags, and says when there are none to keep the water out" {
  set_time_limit(10m)
  tab = open_spring(12)
  pause_with_tool(tab, "3")
  has_bags = each(true, false)
  if has_bags { order_wall_and_rings(tab) }

  tab.press("p")
  expect becomes_true(30s, () => tab.has_text(css(".bulletin"), "The bend has jammed."))
  wait(21s)
  gauge = tab.texts(css(".upper p"))[0]
  expect if has_bags {
    gauge.strip_suffix(" cm to spare")?.to_int() is some(spare) and spare >= 5
  } else {
    gauge == "Water at the doors"
  }
}

test "Netherby's sign doesn't hide Alderby's, in a close look at the upper river" {
  set_time_limit(10m)
  tab = open_spring(1)
  wait(1s)
  for _ in 0..2 { tab.click("Zoom in") }
  pan(tab, 1, 0)
  expect not tab.bounding_box(css(".upper")).overlaps(tab.bounding_box(css(".lower")))
}

test "Alderby's sign stands at Alderby in a window that's nearly square" {
  set_time_limit(10m)
  tab = open_spring(1, width: 960, height: 980)
  wait(1s)
  place = Chart(tab).spot(Village.upper.sign)
  expect tab.bounding_box(css(".upper")).overlaps(place)
}

// Whether a sign is level with its village's middle along the river. When that runs down the
// window, Alderby's is level with its last house.
fn is_abreast(tab: BrowserTab, village: Village) -> Bool {
  (chart, sign) = (Chart(tab), tab.bounding_box(css(".{village.name}")))
  place = chart.spot(village.sign)
  if chart.is_turned() and village == :upper {
    sign.y <= chart.spot(vec2(37.5, 16.5)).y <= sign.y + sign.height
  } else if chart.is_turned() {
    sign.y <= place.y <= sign.y + sign.height
  } else {
    sign.x <= place.x <= sign.x + sign.width
  }
}

test "in any window both signs stand at their villages, and can be read wherever the view goes" {
  set_time_limit(10m)
  tab = open_spring(16)

  // A sign is largest while its village is flooded.
  wait(44s)
  tab.click("Pause")
  expect tab.count(css(".harm")) == 2 and tab.count(css(".lower.urgent")) == 1
  in_every_window(tab, () => {
    check_signs(tab)
    expect Village.all.all(village => is_abreast(tab, village))
  })

  for _ in 0..2 { tab.click("Zoom in") }
  for (right, down) in [(0.0, 0.0), (1.0, 1.0), (1.0, -1.0), (-1.0, 1.0), (-1.0, -1.0)] {
    tab.resize(960, 600)
    pan(tab, right, down)
    in_every_window(tab, () => check_signs(tab))
  }
}

// The river runs down these.
const tall_windows = windows.filter(((width, height)) => height > width * 5 / 4)

test "on a phone each sign is on the north bank with most of its village, and covers no house" {
  set_time_limit(10m)
  tab = open_spring(16)
  for (seconds, flooded) in [(1s, 0), (43s, 2)] {
    wait(seconds)
    tab.click("Pause")
    expect tab.count(css(".harm")) == flooded
    in_every_window(tab, () => {
      chart = Chart(tab)
      for sign in tab.bounding_boxes(css(".sign")) {
        expect sign.x + sign.width < chart.spot(vec2(0, 15.5)).x
        expect not chart.has_house_under(sign)
      }
    }, among: tall_windows)

    tab.click("Pause")
  }
}
