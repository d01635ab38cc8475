// The report at the end of a spring.
import test_tabs { BrowserTab, becomes_true, css, wait }
import ../helpers/tabs {
  Hand, choose_run, count_heading, open_spring, order_wall_and_rings, tap_on,
}
import ../helpers/windows { check_clear, check_signs, in_every_window }

with test_tabs

// Plays #11 until its first spring has just ended, with water trapped in Alderby. The game is left
// paused, in a hurry.
fn play_to_report(tab: BrowserTab) {
  tab.press("p")
  wait(500ms)
  tab.press("3")
  order_wall_and_rings(tab)
  for key in ["f", "p"] { tab.press(key) }
  wait(67250ms)
  tab.press("p")
  expect tab.count(css(".report")) == 1 and tab.count(css(".harm")) == 2
  expect tab.has_text(css(".bulletin"), "Take one up once the river is down.")
}

test "on a phone the report leaves the signs in sight, and can be closed to take up a bag" {
  set_time_limit(10m)
  tab = open_spring(11, width: 390, height: 664)
  play_to_report(tab)
  check_signs(tab)
  check_clear(tab, ".bulletin p")
  tab.click("Close")
  expect choose_run(tab, (22, 14), (22, 14)) == "Take up 1 bag" and tab.is_visible("7 bags")

  tab.press("p")
  wait(3s)
  expect tab.is_visible("Spring 1, day 4 of 4") and tab.count(css(".report")) == 0
  wait(77s)
  expect tab.is_visible("Spring 2, day 4 of 4") and tab.count(css(".report")) == 1
}

test "in any window, the report meets no other panel, even with the count open" {
  set_time_limit(10m)
  tab = open_spring(11, has_touch: each(false, true))
  play_to_report(tab)
  in_every_window(tab, () => {
    check_clear(tab, ".report, .report button")
    check_signs(tab)
  })

  tab.tap(count_heading)
  in_every_window(tab, () => check_clear(tab, ".report, .report button"))
}

test "a tap, a click or a key closes the report and changes nothing else, and R brings it round again" {
  set_time_limit(10m)
  tab = open_spring(11, width: 320, height: 568, has_touch: true)
  play_to_report(tab)
  tap_on(tab, 50, 10)
  tab.tap(count_heading)
  for hand in [Hand.finger, Hand.mouse, Hand.keys] {
    others = css(".panel:not(.report), [aria-pressed=true]")
    before = tab.texts(others)
    match hand {
      :finger => tab.tap("Close")
      :mouse => tab.click("Close")
      :keys => {
        tab.press_in("Digger", "shift+tab")
        tab.press("enter")
      }
    }

    wait(500ms)
    expect tab.count(css(".report")) == 0 and tab.count(css(".run")) == 1
    expect tab.texts(others) == before
    for key in ["r", "p"] { tab.press(key) }
    wait(20s)
    expect becomes_true(15s, () => tab.count(css(".report")) == 1)
    tab.press("p")
  }
}
