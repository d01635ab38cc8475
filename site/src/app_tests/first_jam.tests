// README.md's example, "Your first jam".
import test_tabs { becomes_true, css, wait }
import ../helpers/defenses { cell }
import ../helpers/pixels { Chart }
import ../helpers/play { Playable }
import ../helpers/tabs { click_on, open_spring, point_at }
import ../page/sitting { Sitting }

test "README.md's example clears the first jam, with both villages dry" with test_tabs {
  set_time_limit(10m)
  tab = open_spring(11)
  expect becomes_true(7s, () => tab.has_text(css(".bulletin"), "The bend has jammed."))
  wait(5s)
  tab.press("r")
  point_at(tab, Chart(tab).middle_of((45, 33)))
  expect tab.is_visible("Locked in 1 arch")
  click_on(tab, 45, 33)
  tab.press("p")
  expect becomes_true(7s, () => tab.is_visible("The jam has let go, and the ice is on the move."))
  expect not becomes_true(50s, () => tab.count(css(".urgent, .harm")) > 0)
  expect becomes_true(20s, () => tab.has_text(css(".bulletin"), "The bend has jammed."))
}

// The arch runs from (46, 31) to (43, 35). Those that lock while the digger is on its way miss the
// first two of its five cells.
test "the example works from the middle of the arch to its end by the digger" {
  set_time_limit(2m)
  (column, row) = each((45, 33), (44, 34), (43, 35))
  var sitting = Sitting(11)
  sitting.run_to_jam()
  sitting.world.dig(cell(column, row))
  expect sitting.run_until(7s, now => now.advice.shown == :moving)
  sitting.run(50s)
  expect sitting.flooded() == [0, 0]
}
