import ../helpers/play { Playable, Player, prompt, with_fence }
import ../page/sitting { Sitting }
import ./lines { Line }

// The advice at the moment that a village's first house floods.
fn first_warning(take start: Sitting, player: Player, village: Village) -> Line {
  var sitting = start
  expect sitting.run_until(220s, now => now.world.flooded_in(village) > 0, player: player)
  sitting.advice.shown
}

test "the advice blames the posts when the water behind them floods a village" {
  set_time_limit(2m)
  warning = first_warning(with_fence(12, 52), prompt, :upper)
  expect warning.is_urgent and warning.text.starts_with("Your posts are holding the water back")

  // Here the bend has jammed again, but holds back little.
  expect first_warning(with_fence(15, 52), prompt, :upper) == :posts_flood_upper
  for fence in [67, 80] {
    expect first_warning(with_fence(12, fence), prompt, :lower) == :posts_flood_lower
  }
}

test "the advice doesn't blame the posts for what the bend does" {
  set_time_limit(2m)
  expect first_warning(with_fence(12, 52), :idle, :upper) == :jam_floods_upper
  expect first_warning(Sitting(12), :idle, :lower) == :lower_flooded
}
