import ../helpers/defenses { toggle_fence }
import ../helpers/play { Playable, Player, prompt, steps_in, toggle_posts, with_fence }
import ../page/sitting { Sitting }
import ./lines { is_true }

test "the advice stays as it is when an arch melts through and locks again" {
  set_time_limit(2m)
  var sitting = Sitting(7), has_fallen = false
  sitting.run_to(171s)
  for _ in 0..steps_in(6s) {
    sitting.step()
    has_fallen = has_fallen or sitting.world.ice.arches.is_empty()
    expect sitting.advice.shown == :jam_floods_upper
  }

  expect has_fallen
}

test "a line that has been read changes as soon as the posts are pulled, even in a pause" {
  var sitting = with_fence(12, 52)
  sitting.run_to(20s, player: prompt)
  expect sitting.advice.shown == :caught
  toggle_fence(edit sitting.world)
  sitting.advice.follow(sitting.world)
  expect sitting.advice.shown == :moving
}

test "however a spring is played, the advice can be read, doesn't waver, and is urgent in a flood" {
  set_time_limit(10m)
  var sitting = with_fence(each(12, 15), each(none, some(28), some(52), some(80)))
  player = each(Player.idle, prompt)
  var stood = 0, untrue_for = 0, high_water_seen: Int? = none

  // These are the changes of line since an arch last locked or fell, so the water made them all.
  var changes = Set<(Line, Line)>()
  for step in 0..steps_in(225s) {
    (was, arch_count) = (sitting.advice.shown, sitting.world.ice.arches.size)
    sitting.take_turn(player, step)
    world = sitting.world
    line = sitting.advice.shown
    stood += 1
    expect line.is_urgent or sitting.wet_places().is_empty()
    if bend_head(world) is some(head) and (head > 600 or line == :jam_floods_upper) {
      high_water_seen = world.steps
    }

    untrue_for = if is_true(line, world, high_water_seen) { 0 } else { untrue_for + 1 }
    expect stood < steps_in(2s) or untrue_for <= steps_in(500ms)
    if world.ice.arches.size != arch_count { changes = Set() }
    if line == was { continue }

    expect stood >= steps_in(2s) or (line.is_urgent and not was.is_urgent)
    expect untrue_for == 0 and not changes.has((was, line))
    changes.add((was, line))
    stood = 0
  }
}

// Each line of a year with no play, and the step after the page opens at which it comes.
fn timetable(spring: Int) -> List<(Int, Line)> {
  var sitting = Sitting(spring), changes = List<(Int, Line)>()
  for step in 1..steps_in(222s) {
    was = sitting.advice.shown
    sitting.step()
    if sitting.advice.shown != was { changes.push((step, sitting.advice.shown)) }
  }

  changes
}

test "with no bags and no play, each line comes at its usual moment" {
  set_time_limit(2m)
  expect timetable(11) == [
    (195, :jammed), (461, :dammed), (772, :jam_floods_upper), (1068, :surging),
    (1270, :lower_flooded), (1914, :running), (2157, :jammed), (2425, :dammed),
    (2683, :jam_floods_upper), (3048, :surging), (3236, :lower_flooded), (3974, :running),
    (4197, :jammed), (4452, :dammed), (4707, :jam_floods_upper), (5645, :surging),
    (5724, :lower_flooded), (6480, :over),
  ]
  expect timetable(12) == [
    (93, :jammed), (432, :dammed), (707, :jam_floods_upper), (1014, :surging),
    (1220, :lower_flooded), (1842, :running), (2181, :jammed), (2507, :dammed),
    (2746, :jam_floods_upper), (3114, :surging), (3304, :lower_flooded),
    (3987, :lower_flooded_and_jammed), (4047, :jammed), (4272, :dammed), (4495, :jam_floods_upper),
    (4878, :surging), (5062, :lower_flooded), (5798, :melting), (6000, :over),
  ]
}

test "the warning against pulling stays when its arch melts through and locks again" {
  set_time_limit(2m)
  var sitting = with_fence(11, 70), has_fallen = false
  toggle_posts(edit sitting, [(62, 19), (62, 23)])
  sitting.run_to(190s)
  for _ in 0..steps_in(500ms) {
    sitting.step()
    has_fallen = has_fallen or not would_pulling_surge(sitting.world.ice)
    expect sitting.advice.shown == :posts_spill_lower and jams.has_arch(:posts, sitting.world.ice)
  }

  expect has_fallen and would_pulling_surge(sitting.world.ice)
}
