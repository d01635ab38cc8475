import ../helpers/play { Playable, Player, lines_during, prompt, steps_in, with_fence }
import ../page/sitting { Sitting }

// The lines that are shown at each step of the ten seconds after the first jam's last arch falls.
fn lines_after_first_jam(take start: Sitting, player: Player) -> List<Line> {
  var sitting = start
  sitting.run_to_jam()
  sitting.run_out_jam(player: player)
  lines_during(edit sitting, 10s, player: player)
}

test "a surge is named within three seconds of high water being let go, until it arrives" {
  set_time_limit(4m)
  player = each(Player.idle, Player.watchful(8s), Player.watchful(18s))
  lines = lines_after_first_jam(Sitting(each(11..=14)), player)
  expect lines[steps_in(3s) - 1..steps_in(6s)].all(line => line == :surging)
  expect lines[steps_in(6s)..].all(line => line is :surging | :lower_flooded)
}

test "no surge is named for low water, or with posts below the bend, but posts above don't count" {
  set_time_limit(2m)
  expect not lines_after_first_jam(Sitting(12), prompt).has(:surging)
  expect not lines_after_first_jam(with_fence(12, 52), :watchful(18s)).has(:surging)
  lines = lines_after_first_jam(with_fence(12, 21), :watchful(18s))
  expect lines[..steps_in(3s)].has(:surging)
}

test "every surge of a spring is named in time, whatever else is flooded" {
  set_time_limit(4m)
  var sitting = with_fence(each(11..=14), each(none, some(28))), due: Int? = none
  for step in 0..steps_in(220s) {
    was_high = sitting.is_jammed() and sitting.advice.shown.text.starts_with("The water is high")
    sitting.step()
    if sitting.is_jammed() or sitting.advice.shown == :surging {
      due = none
    } else if was_high {
      due = step + steps_in(3s)
    }

    expect due != step
  }
}
