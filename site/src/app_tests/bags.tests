// Ordering sandbags, and how they and the water that they trap are drawn.
import test_tabs { BrowserTab, becomes_true, css, wait }
import ../helpers/colors {
  color_above, color_of, count_near, is_burlap, is_outline, is_red, is_spill, look_after,
}
import ../helpers/defenses { Place, cell, place_of, sides_of, wall }
import ../helpers/pixels { Chart }
import ../helpers/tabs {
  Hand, check_refusal, choose_run, click_on, open_spring, order_ring, order_wall,
  order_wall_and_rings, pan, pause_with_tool, pause_with_twin, point_at,
}
import ../page/words
import ../river/world { World }

with test_tabs

test "clicks, keys and taps each order a wall of bags, and take part of it up" {
  set_time_limit(10m)
  (hand, width, height) =
    each((Hand.mouse, 960, 600), (Hand.keys, 960, 600), (Hand.finger, 390, 800))
  tab = open_spring(11, width: width, height: height)
  pause_with_tool(tab, "3")
  expect tab.attribute("40 bags", "aria-pressed") == "true"
  expect order_wall(tab, hand: hand) == ["Lay 6 bags", "Lay 8 bags", "Lay 4 bags", "Lay 4 bags"]
  expect tab.is_visible("18 bags")
  tab.press("p")
  wait(5s)
  expect choose_run(tab, (24, 13), (32, 13), hand: hand) == "Take up 9 bags"
  expect tab.is_visible("27 bags") and tab.count(css(".toast")) == 0
}

test "a run of bags that's refused says why, and orders nothing" {
  set_time_limit(10m)
  tab = open_spring(11)
  pause_with_tool(tab, "3")
  order_wall_and_rings(tab)
  for (from, to, message) in [
    ((30, 10), (30, 20), "Sandbags can't go in the river."),
    ((10, 12), (12, 12), "A house is in the way."),
    ((50, 10), (58, 10), "That takes 9 bags, and you have 6."),
  ] {
    expect choose_run(tab, from, to) == message
    check_refusal(tab, message, stock: "6 bags")
  }

  click_on(tab, 50, 10)
  tab.press("escape")
  expect choose_run(tab, (58, 10), (58, 10)) == "Lay 1 bag" and tab.is_visible("5 bags")
}

test "another tool or address drops a half-chosen run of bags, and a drag only pans" {
  set_time_limit(10m)
  tab = open_spring(12)
  pause_with_tool(tab, "3")
  expect choose_run(tab, (50, 10), (52, 10)) == "Lay 3 bags"
  click_on(tab, 50, 12)
  tab.press("3")
  expect tab.texts(css(".run")) == ["Lay 1 bag"]
  for key in ["2", "3"] { tab.press(key) }
  expect tab.count(css(".run")) == 0

  click_on(tab, 50, 12)
  tab.click("Zoom in")
  sign = tab.bounding_box(css(".upper"))
  pan(tab, 1, 1)
  expect tab.bounding_box(css(".upper")) != sign
  expect tab.count(css(".run")) == 1 and tab.is_visible("37 bags")
  tab.visit("/#13")
  wait(500ms)
  expect tab.count(css(".run")) == 0 and tab.is_visible("40 bags")
  tab.click("How to play")
  expect tab.has_text(css("dialog"), "villagers lay a straight run between them")
}

test "the picture shows a run, then outlines, and then the bags and the villager who lays them" {
  set_time_limit(10m)
  tab = open_spring(11)
  pause_with_tool(tab, "3")
  click_on(tab, 55, 34)
  point_at(tab, Chart(tab).middle_of((63, 34)))
  look_after(tab, 0s)
  expect color_above(tab, 60, 34, 0.6).b > 220 and color_above(tab, 65, 34, 0.6).b < 200
  tab.press("escape")
  _ = order_wall(tab)
  look_after(tab, 0s)
  expect is_outline(color_above(tab, 28, 13, 0.3)) and not is_burlap(color_above(tab, 28, 13, 0))

  // The tenth bag is at (28, 13), and the villager is just past it.
  tab.press("p")
  wait(2s)
  tab.press("p")
  look_after(tab, 0s)
  expect is_burlap(color_above(tab, 28, 13, 0.25)) and is_outline(color_above(tab, 32, 13, 0.3))
  expect List.filled_by(9, k => color_of(tab, 29 + F64(k) * 0.16, 14)).any(is_red)
  tab.resize(600, 1104)
  tab.press("p")
  look_after(tab, 3s)
  expect is_burlap(color_above(tab, 28, 13, 0.25)) and not is_burlap(color_above(tab, 28, 15, 0.25))
}

test "by night the bags show against the flood, and so does the water that spills over one" {
  set_time_limit(10m)
  tab = open_spring(11)
  pause_with_tool(tab, "3")
  order_wall_and_rings(tab)
  tab.press("p")
  look_after(tab, 28s)
  (bag, flood) = (color_above(tab, 28, 13, 0.25), color_above(tab, 28, 15, 0))
  expect bag.r > 80 and bag.r > bag.b and flood.b > flood.r
  expect count_near(tab, 22.5, 14.5, is_spill) == 0
  expect becomes_true(20s, () => tab.count(css(".upper .harm")) == 1)
  look_after(tab, 0s)
  expect count_near(tab, 22.5, 14.5, is_spill) >= 3 and count_near(tab, 28.5, 13.5, is_spill) == 0
}

// How many of nine points at a house's door show bright water.
fn water_at_door(tab: BrowserTab, column: Int, row: Int) -> Int {
  count_near(tab, F64(column) + 0.5, F64(row) + 0.5, is_spill, spacing: 0.3)
}

test "water that's trapped in a ring shows in the picture, until a bag is taken up" {
  set_time_limit(10m)
  tab = open_spring(11)
  pause_with_tool(tab, "3")
  tab.press("p")
  wait(34250ms)
  order_ring(tab, 34, 13)
  look_after(tab, 31s)
  harm = tab.texts(css(".upper .harm"))
  expect tab.has_text(css(".upper.urgent"), "Water at the doors")
  expect tab.texts(css(".bulletin.urgent p"))
    == ["Your bags have trapped water in Alderby. Take one up once the river is down."]
  expect water_at_door(tab, 34, 13) >= 6

  expect choose_run(tab, (34, 14), (34, 14)) == "Take up 1 bag"
  look_after(tab, 2750ms)
  expect water_at_door(tab, 34, 13) == 0 and tab.count(css(".bulletin.urgent, .upper.urgent")) == 0
  expect tab.texts(css(".upper .harm")) == harm
  tab.click("How to play")
  expect tab.has_text(css("dialog"), "take up a bag on the low side to let it out.")
}

fn order_in_both(tab: BrowserTab, edit twin: World, from: Place, to: Place) {
  outcome = twin.choose_run(cell(from.0, from.1), cell(to.0, to.1))
  expect outcome is :lay(_) and choose_run(tab, from, to) == words.label(outcome)
}

test "every wet doorstep inside the bags shows its water, by night and day and both ways up" {
  set_time_limit(10m)
  (width, height) = each((960, 600), (390, 800))
  tab = open_spring(11, width: width, height: height)
  var twin = World(11), enclosed: List<Place> = []
  tab.press("3")

  // Each village is enclosed at the height of its flood. Night has fallen by the first look.
  for (seconds, has_wall, rings, looks_after) in [
    (31s, true, [(22, 13), (15, 29)], 8s),
    (8s, false, [(71, 19), (77, 34)], 10s),
  ] {
    wait(seconds)
    twin = pause_with_twin(tab, twin)
    if has_wall {
      for k in 0..4 { order_in_both(tab, edit twin, wall[k], wall[k + 1]) }
      enclosed.extend([(25, 9), (26, 12), (30, 12), (32, 9), (34, 13), (37, 16)])
    }

    for (column, row) in rings {
      for side in sides_of(column, row) {
        order_in_both(tab, edit twin, place_of(side), place_of(side))
      }

      enclosed.push((column, row))
    }

    tab.click("Pause")
    wait(looks_after)
    twin = pause_with_twin(tab, twin)
    for house in twin.houses {
      (column, row) = place_of(house.cell)
      is_pooled = house.is_awash(twin.water) and enclosed.has((column, row))
      expect is_pooled or not rings.has((column, row))
      expect if is_pooled {
        water_at_door(tab, column, row) >= 6
      } else {
        water_at_door(tab, column, row) == 0
      }
    }

    tab.click("Pause")
  }
}
