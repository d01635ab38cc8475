// What the advice says in the page, and that it can be read there.
import test_tabs { BrowserTab, css, wait }
import ../advice/lines { Line }
import ../helpers/tabs {
  click_on, count_heading, off_river, open_spring, order_wall, press_times, tap_on,
}
import ../helpers/windows { check_clear, in_every_window }

with test_tabs

// The lines of advice that are shown in turn over some seconds, each with whether it's red.
fn advice_during(tab: BrowserTab, seconds: Int) -> List<(Text, Bool)> {
  var lines = List<(Text, Bool)>()
  for _ in 0..seconds * 4 {
    line = (tab.texts(css(".bulletin p"))[0], tab.count(css(".bulletin.urgent")) == 1)
    if lines.last() != line { lines.push(line) }
    wait(250ms)
  }

  lines
}

test "the advice changes once as the water gets high, and stays red all through a surge" {
  set_time_limit(10m)
  tab = open_spring(12)
  wait(7s)
  rising = advice_during(tab, 15)
  expect rising.map(line => (line.0.cut('.').0, line.1))
    == [("The bend has jammed", false), ("The water is high behind the jam", true)]
  wait(15s)
  surge = advice_during(tab, 20)
  expect surge.all(line => line.1) and Set.of(surge).size == surge.size
}

test "the page warns in red against pulling posts that hold a surge" {
  set_time_limit(10m)
  tab = open_spring(11)
  tab.press("p")
  wait(500ms)
  tab.press("2")
  for row in [19, 23] { click_on(tab, 62, row) }
  tab.press("p")
  wait(50s)
  expect tab.texts(css(".bulletin.urgent p"))
    == ["Water is spilling past your posts into Netherby. Pulling them now would send a surge."]
}

test "the page names in red the jam that's tried again, with floodwater in Alderby" {
  set_time_limit(10m)
  tab = open_spring(11)
  wait(50s)
  tab.press("3")
  _ = order_wall(tab)
  tab.press("2")
  for time in [5s, 80s] {
    wait(time)
    for row in [25, 29] { click_on(tab, 52, row) }
    tab.press("r")
    expect tab.attribute("Pause", "aria-pressed") == "true"
    tab.press("p")
  }

  expect tab.texts(css(".bulletin.urgent p"))
    == ["There's floodwater in Alderby, and the bend has jammed. Send the digger."]
}

test "on a small phone, all of the advice can be read and every button can be tapped" {
  set_time_limit(10m)
  (width, height) = each((320, 568), (568, 320))
  tab = open_spring(11, width: width, height: height, has_touch: true)
  wait(30s)
  expect tab.texts(css(".bulletin p"))
    == ["The water is high behind the jam, and has reached Alderby. Plant posts, then cut it."]
  for button in ["Pause", "Hurry", "5 posts", "40 bags", "Digger"] {
    tab.tap(button)
    expect tab.attribute(button, "aria-pressed") == "true"
    check_clear(tab, ".bulletin p, .toolbar button")
  }

  tab.tap("Try the jam again")
  expect tab.has_text(css(".bulletin"), "The bend has jammed.")
  tab.tap("How to play")
  expect tab.is_visible("Keep both villages dry")
}

test "in any window, each line of advice can be read, up to the longest that there is" {
  set_time_limit(10m)
  tab = open_spring(11, has_touch: each(false, true))
  wait(500ms)
  tab.press("2")
  for (column, row) in [(52, 25), (52, 29), (62, 19), (62, 23)] { tap_on(tab, column, row) }

  tab.tap(count_heading)
  var seen = Set<Text>()
  for _ in 0..50 {
    wait(2s)
    if not seen.add(tab.texts(css(".bulletin p"))[0]) { continue }
    tab.press("p")
    in_every_window(tab, () => check_clear(tab, ".bulletin p, .toolbar button"))
    tab.press("p")
  }

  expect Line.all.all(line => seen.any(shown => shown.size >= line.text.size))
}

test "in any window, no message or tooltip covers the advice" {
  set_time_limit(10m)
  tab = open_spring(11, has_touch: each(false, true))
  wait(30s)
  for key in ["p", "2"] { tab.press(key) }
  press_times(tab, "up", 7)
  in_every_window(tab, () => {
    tab.press_in(css("canvas"), "enter")
    tab.press_in("Digger", "tab")
    wait(500ms)
    expect tab.is_visible(off_river) and tab.count(css(".floating-panel")) == 1
    check_clear(tab, ".bulletin p")
  })
}
