import ../helpers/defenses { cell }
import ../helpers/play { Playable, Player, lines_during, prompt, toggle_posts, with_fence }
import ../page/sitting { Sitting }

// Each line that a spring shows, in the order that they first come, but for the bridge's.
fn lines_of(take start: Sitting, player: Player) -> List<Line> {
  var sitting = start, seen = List<Line>()
  for line in lines_during(edit sitting, 220s, player: player) {
    if line != :choked and not seen.has(line) { seen.push(line) }
  }

  seen
}

test "the advice follows a jam from its first arch to its surge, and on to the end of the spring" {
  set_time_limit(2m)
  expect lines_of(Sitting(1), :idle) == [
    :running, :jammed, :dammed, :jam_floods_upper, :surging, :lower_flooded,
    :lower_flooded_and_jammed, :melting, :over,
  ]
  expect lines_of(Sitting(12), prompt) == [:running, :jammed, :moving, :melting, :over]
}

test flood_line {
  :held(:bridge), :dry, true, false, false       => :bridge_floods_upper
  :held(:bend), :held(:posts), true, true, false => :jam_floods_upper
  :held(:posts), :held(:posts), true, true, true => :posts_spill_lower
  :free, :dry, true, false, true                 => :upper_flooded_and_jammed
  :free, :free, false, true, false               => :lower_flooded
  :dry, :dry, true, true, true                   => none
}

const spilling =
  "Water is spilling past your posts into Netherby. Pulling them now would send a surge."

const pull_them_up =
  "Your posts are holding the water back, and it has reached Netherby. Pull them up."

test "the advice warns against pulling posts that have caught a surge above Netherby" {
  set_time_limit(2m)
  var sitting = Sitting(11)
  toggle_posts(edit sitting, [(62, 19), (62, 23)])
  sitting.run_to(50s)
  expect sitting.advice.shown.text == spilling and sitting.advice.shown.is_urgent
  sitting.run_to(70s)
  expect sitting.world.flooded_in(:lower) == 2
}

test "the advice says to pull posts that are level with Netherby, which spares most of it" {
  set_time_limit(2m)
  (pulls, flooded) = each((true, 2), (false, 9))
  posts = [(76, 24), (76, 28)]
  var sitting = Sitting(11)
  toggle_posts(edit sitting, posts)
  sitting.run_to(8.7s)
  sitting.world.dig(cell(45, 33))
  sitting.run_to(34s)
  expect sitting.advice.shown.text == pull_them_up
  sitting.run_to(35s)
  if pulls { toggle_posts(edit sitting, posts) }
  sitting.run_to(70s)
  expect sitting.world.flooded_in(:lower) == flooded
}

test "the advice says to pull posts from column 66 on, and not in column 65" {
  set_time_limit(2m)
  (fence, line) = each((65, spilling), (66, pull_them_up))
  lines = lines_of(with_fence(11, fence), :idle).map(shown => Text(shown.text))
  expect lines.filter(shown => shown == spilling or shown == pull_them_up) == [line]
}

test "the advice names ice at the bridge, until the bend jams" {
  set_time_limit(2m)
  var sitting = Sitting(1)
  sitting.run_to(70s)
  expect sitting.advice.shown.text
    == "Ice has locked against the bridge. The digger can cut it free."
  expect not sitting.advice.shown.is_urgent
  sitting.run_to(80s)
  expect sitting.advice.shown.text
    == "The bend has jammed. Send the digger to the cell where the lines meet."
}
