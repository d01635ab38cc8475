// What the picture shows of the valley and its ice.
import shading { Vec2, vec2 }
import test_tabs { BrowserTab, TestColor, css, wait }
import ../helpers/colors {
  color_of, count_near, is_ice, is_red, is_red_wall, is_spruce, is_stone, is_water, is_wool,
  is_yellow, look_after,
}
import ../helpers/tabs { open_spring, pause_with_twin }
import ../river/drift
import ../river/valley { center_of }
import ../river/villages { Village }
import ../river/world { World }

with test_tabs

test "the river is drawn in its bed, and the meadow is dry" {
  set_time_limit(10m)
  tab = open_spring(1)
  look_after(tab, 1s)
  expect is_water(color_of(tab, 60, 21))
  expect not is_water(color_of(tab, 60, 32))
}

test "the bridge crosses the river, both villages have houses, and the hills have trees" {
  set_time_limit(10m)
  tab = open_spring(1)
  look_after(tab, 1s)
  expect count_near(tab, 18.9, 20.5, is_stone) >= 5
  expect count_near(tab, 45, 46, is_spruce, spacing: 2) >= 2
  expect count_near(tab, 26.5, 12.7, is_red_wall) >= 2
  expect count_near(tab, 75.5, 20.7, is_red_wall) >= 2
}

test "ice comes down the river" {
  set_time_limit(10m)
  tab = open_spring(1)
  look_after(tab, 1s)
  look_after(tab, 5s)
  expect List.filled_by(10, k => k + 3).count(x => is_ice(color_of(tab, F64(x), 19))) >= 2
}

fn color_under(tab: BrowserTab, at: Vec2) -> TestColor { color_of(tab, at.x, at.y) }

test "floes, sheep and villagers are drawn where they are" {
  set_time_limit(10m)
  tab = open_spring(1)
  look_after(tab, 1s)
  twin = pause_with_twin(tab, World(1))
  large = twin.ice.floes.filter(floe => floe.size > 230 and drift.place_of(floe).x > 22)
  for floe in large[..6] { expect is_ice(color_under(tab, drift.place_of(floe))) }
  expect is_wool(color_under(tab, twin.folk.walkers[0].at - vec2(0, 0.5)))

  // Every fourth walker has a red coat, and these two are onlookers.
  expect [32, 36].any(k => is_red(color_under(tab, twin.folk.walkers[k].at - vec2(0, 0.45))))
  for village in Village.all {
    spare = villages.freeboard(village, twin.water, twin.valley, twin.bags).ceil_div(10)
    expect tab.texts(css(".{village.name} p")) == ["{spare} cm to spare"] and 10 < spare < 70
  }
}

test "at night the flood covers the meadow and puts out the lamps, and by day it has left ice behind" {
  set_time_limit(10m)
  tab = open_spring(1)
  look_after(tab, 1s)
  wait(35s)
  night = pause_with_twin(tab, World(1))
  expect is_water(color_of(tab, 23, 29.5)) and not is_water(color_of(tab, 60, 32))
  for house in night.houses[..7] {
    expect is_yellow(color_under(tab, center_of(house.cell) + vec2(0.77, 0.03)))
      != house.was_flooded
  }

  expect 0 < night.houses[..7].count(house => house.was_flooded) < 7
  tab.click("Pause")
  wait(31s)
  day = pause_with_twin(tab, World(1))
  stranded =
    day.ice.floes.filter(floe => floe.state == :stranded and 50 < drift.place_of(floe).x < 66)
  largest = stranded.max_by(floe => floe.size) else panic("nothing is stranded")
  expect is_ice(color_under(tab, drift.place_of(largest)))
}
