// The count: its figures, and that it can be read and closed.
import test_tabs { BrowserTab, css, wait }
import ../helpers/colors { look_after }
import ../helpers/pixels { Chart }
import ../helpers/tabs { Hand, count_heading, figures, open_spring }
import ../helpers/windows { in_every_window, is_within }

with test_tabs

test "a spring that's left alone is reported, and its count adds up" {
  set_time_limit(10m)
  tab = open_spring(1)
  look_after(tab, 1s)
  expect tab.is_visible("Spring 1, day 1 of 4") and tab.count(css(".harm, .report")) == 0
  tab.click("Hurry")
  wait(20s)
  tab.click("Pause")
  tab.click(count_heading)
  [ice, afloat, stranded, in_bucket, melted, ice_gone] =
    figures(tab, "#ice dd") else panic("no ice")
  [water, meltwater, in_river, on_land, water_gone] =
    figures(tab, "#water dd") else panic("no water")
  expect ice == afloat + stranded + melted + ice_gone and afloat > stranded > in_bucket == 0
  expect water + meltwater == in_river + on_land + water_gone and in_river > on_land > 0
  expect melted == meltwater > 0

  tab.press("p")
  wait(48s)
  expect tab.is_visible("Spring 1, day 4 of 4") and tab.is_visible("Both villages are bailing out")
  [upper, lower] = tab.texts(css(".harm")) else panic("a village is dry")
  expect upper.ends_with(" of 12 houses flooded") and lower.ends_with(" of 9 houses flooded")
  expect tab.texts(css(".report p")) == ["Alderby: {upper}", "Netherby: {lower}"]
  wait(8s)
  expect tab.is_visible("Spring 2, day 1 of 4") and tab.count(css(".harm, .report")) == 0
}

test "each figure of the count stands beside its own label" {
  set_time_limit(10m)
  tab = open_spring(11)
  tab.click(count_heading)
  wait(8s)
  tab.press("r")
  (labels, barrels) = (tab.texts(css(".tally dt")), tab.texts(css(".tally dd")))
  expect List.filled_by(labels.size, row => "{labels[row]} {barrels[row]}") == [
    "Ice that came 57,080", "Afloat 55,086", "Stranded 345", "In the bucket 0", "Melted 1,649",
    "Gone downstream 0", "Water that came 1,514,432", "Meltwater 1,649", "In the river 870,645",
    "Over the banks 7,368", "Gone downstream 638,068",
  ]
}

test "the open count hides no house on a laptop" {
  set_time_limit(10m)
  tab = open_spring(1, width: 1280, height: 800)
  wait(1s)
  tab.click(count_heading)
  expect tab.is_visible("Over the banks")
  expect not Chart(tab).has_house_under(tab.bounding_box(css(".tally")))
}

// Opens the count, scrolls it from its first figure to its last, and closes it.
fn check_count(tab: BrowserTab, hand: Hand) {
  if hand == :finger { tab.tap(count_heading) } else { tab.click(count_heading) }
  for (down, figure) in [(-1.0, "#ice .source dd"), (1.0, "#water :last-child dd")] {
    if hand == :finger {
      tab.finger_down(css(".tally"), 100, 120.0 + down * 60.0)
      tab.finger_move(css(".tally"), 100, 120.0 - down * 60.0)
      tab.finger_up()
    } else {
      tab.scroll_by(css(".figures"), 0, down * 120.0)
    }

    panel = tab.bounding_box(css(".tally"))
    expect is_within(panel, tab.bounding_box(css("html")))
    expect is_within(tab.bounding_box(css(".tally summary")), panel)
    expect is_within(tab.bounding_box(css(figure)), panel)
    expect not tab.bounding_box(css(figure)).overlaps(tab.bounding_box(css(".tally summary")))
  }

  if hand == :finger { tab.tap(count_heading) } else { tab.click(count_heading) }
  expect not tab.is_visible("Over the banks")
}

test "on a phone that's on its side, the count can be read and closed" {
  set_time_limit(10m)
  (width, height) = each((800, 280), (844, 290))
  tab = open_spring(11, width: width, height: height, has_touch: true)
  wait(500ms)
  check_count(tab, :finger)
}

test "in any window, the count can be read and closed" {
  set_time_limit(10m)
  hand = each(Hand.mouse, Hand.finger)
  tab = open_spring(11, has_touch: hand == :finger)
  tab.press("p")
  in_every_window(tab, () => check_count(tab, hand))
}
