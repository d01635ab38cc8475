import ../helpers/defenses { cell, order_ring, order_wall_and_rings, take_up_bag }
import ../helpers/play { Playable, Player, lines_during, steps_in, with_fence, with_wall_and_rings }
import ../page/sitting { Sitting }

// Orders a ring some time after its house floods, and a fifth of a second to see that it has.
fn ring_late(edit sitting: Sitting, column: Int, row: Int, after: Duration) {
  expect sitting.run_until(1m, now => now.wet_places().has((column, row)))
  sitting.run(after + 200ms)
  order_ring(edit sitting.world, column, row)
}

const trapped_in_alderby =
  "Your bags have trapped water in Alderby. Take one up once the river is down."

test "a jam is blamed for water that's coming over a ring, and not for what it has left there" {
  set_time_limit(2m)
  var sitting = with_wall_and_rings(11)
  sitting.run_to(40s)
  expect sitting.advice.shown.text
    == "The water is high behind the jam, and has reached Alderby. Plant posts, then cut it."
  sitting.run_to(78s)
  expect sitting.advice.shown.text
    == "Your bags have trapped water in Alderby, and the bend has jammed. Send the digger."
  sitting.run_to(85s)
  expect sitting.advice.shown.text
    == "The water is high behind the jam. Plant posts just below the bend before you cut it."
  expect sitting.wet_places() == [(22, 13)]
  sitting.run_to(98s)
  expect sitting.advice.shown.text == Line.jam_floods_upper.text
}

test "Netherby's flood comes before water that's trapped in Alderby, and posts aren't blamed" {
  set_time_limit(2m)
  var sitting = with_wall_and_rings(11)
  for row in [20, 23] { expect sitting.world.toggle_post(cell(52, row)) }
  sitting.run_to(60s)
  line = sitting.advice.shown.text
  expect sitting.wet_places().size == 10 and sitting.wet_places()[0] == (22, 13)
  expect line == "The flood has reached Netherby."
}

test "the advice names water that a late ring has trapped, until a bag is taken up" {
  set_time_limit(2m)
  var sitting = Sitting(11)
  ring_late(edit sitting, 34, 13, 6s)
  sitting.run_to(66s)
  expect sitting.advice.shown.text == trapped_in_alderby
  expect (sitting.world.water.depths[cell(34, 13)] + 5) / 10 == 12
  take_up_bag(edit sitting.world, 34, 14)
  sitting.run_to(69s)
  expect sitting.advice.shown.text == Line.running.text and sitting.wet_places().is_empty()
  expect sitting.world.houses.any(house => house.cell == cell(34, 13) and house.was_flooded)
}

test "the advice names water that's trapped in Netherby, or in Alderby if it's in both" {
  set_time_limit(2m)
  var sitting = Sitting(11)
  is_in_both = each(false, true)
  if is_in_both { ring_late(edit sitting, 34, 13, 6s) }
  ring_late(edit sitting, 71, 19, 4s)
  sitting.run_to(67s)
  expect sitting.advice.shown.text
    == if is_in_both {
      trapped_in_alderby
    } else {
      "Your bags have trapped water in Netherby. Take one up once the river is down."
    }

  expect sitting.wet_places() == if is_in_both { [(34, 13), (71, 19)] } else { [(71, 19)] }
}

test "the line about water that's trapped in Netherby gives way to one that asks for the digger" {
  set_time_limit(2m)
  var sitting = Sitting(11)
  sitting.run_to(46.5s)
  order_ring(edit sitting.world, 71, 19)
  sitting.run_to(62s)
  line = sitting.advice.shown.text
  expect line == "Your bags have trapped water in Netherby. Take one up once the river is down."
  expect sitting.run_until(20s, now => now.advice.shown.text != line)
  expect sitting.advice.shown.is_urgent and sitting.is_jammed()
  expect sitting.advice.shown.text
    == "Your bags have trapped water in Netherby, and the bend has jammed. Send the digger."
}

// The first jam has left water in the ring at (22, 13), and the second is about to begin.
fn before_second_jam() -> Sitting {
  var sitting = with_wall_and_rings(11)
  sitting.run_to(68s)
  sitting
}

// This player cuts the second jam while it's low.
const low_cutter = Player.watchful(3s)

test "no surge is named for cutting a low jam, while a ring has water in it" {
  set_time_limit(2m)
  var sitting = before_second_jam()
  expect not lines_during(edit sitting, 7s, player: low_cutter).has(:surging)
  expect sitting.is_jammed()
  expect not lines_during(edit sitting, 10s, player: low_cutter).has(:surging)
  expect not sitting.is_jammed() and sitting.advice.shown.text == trapped_in_alderby
  expect not lines_during(edit sitting, 17s, player: low_cutter).has(:surging)
  expect not sitting.advice.shown.is_urgent and sitting.wet_places().is_empty()
}

test "water that's let out of a ring isn't blamed on a low jam, and names no surge" {
  set_time_limit(2m)
  var sitting = before_second_jam()
  sitting.run_to(75s, player: low_cutter)
  (column, row) = each((22, 14), (23, 13))
  take_up_bag(edit sitting.world, column, row)
  lines = lines_during(edit sitting, 10s, player: low_cutter)
  expect not lines.has(:jam_floods_upper) and not lines.has(:surging)
  expect not sitting.advice.shown.is_urgent and sitting.wet_places().is_empty()
}

test "ripples at a bag's top don't make the advice waver" {
  set_time_limit(5m)

  // In each of these, the posts keep the river at about the top of the ring at (22, 13).
  late = Player.watchful(25s)
  (spring, fence, player) =
    each((11, 52, late), (17, 52, Player.idle), (30, 52, Player.idle), (38, 28, late))
  var sitting = with_fence(spring, fence)
  order_wall_and_rings(edit sitting.world)
  var changes = Map<(Line, Line), Int>()
  for step in 0..steps_in(200s) {
    was = sitting.advice.shown
    sitting.take_turn(player, step)
    line = sitting.advice.shown
    if (was.flood == :upper) == (line.flood == :upper) { continue }
    if changes.get((line, was)) is some(earlier) { expect step - earlier >= steps_in(4s) }
    changes[(was, line)] = step
  }

  expect changes.any((change, _) => change.1 == :upper_trapped)
}
