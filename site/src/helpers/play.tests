// How the tests play the game without a page. It's the same for a bare World and for a Sitting,
// which has the advice too. All times are the river's.
import ../advice/lines { Line }
import ../page/sitting { Sitting }
import ../river/current { steps_per_second }
import ../river/jams
import ../river/villages { Village }
import ../river/world { World }
import ../rules/grid { Cell }
import ./defenses { Place, order_wall_and_rings, place_of, toggle_fence }

// The page opens this many steps into the first spring.
pub const opening = 18 * steps_per_second

pub fn steps_in(time: Duration) -> Int { time.ms() * steps_per_second / 1000 }

// All but the first send the digger to the keystone of the bend's oldest arch, on schedules that
// give different springs. None of them touches a post or a bag.
pub type Player =
  | idle
  // Looks at every step, and digs once the arch has stood this long.
  | watchful(Duration)
  // Does the same, but looks only once a second. README.md's figures come from this one.
  | glancing(Duration)
  // Is away this long from the start of the run, and then digs at every step.
  | absent(Duration)

// This one is quick enough that a jam in the bend holds back no high water.
pub const prompt = Player.watchful(4s)

// Where the player digs, this many steps into a run.
fn Player.target(self, world: World, step: Int) -> Cell? {
  match self {
    :idle => none
    :watchful(delay) => keystone_after(delay, world)
    :glancing(delay) => if step % steps_per_second == 0 {
      keystone_after(delay, world)
    } else {
      none
    }
    :absent(time) => if step >= steps_in(time) { keystone_after(0s, world) } else { none }
  }
}

fn keystone_after(delay: Duration, world: World) -> Cell? {
  due = world.ice.arches.first_where(arch => {
    jams.site_of(arch, world.ice) == :bend and world.steps - arch.formed_at >= steps_in(delay)
  })

  due?.keystone
}

pub trait Playable {
  river(self) -> read World
  send_digger(edit self, cell: Cell)
  advance(edit self)
}

pub World is Playable {
  fn river(self) -> read World { self }
  fn send_digger(edit self, cell: Cell) { @dig(cell) }
  fn advance(edit self) { @step() }
}

pub Sitting is Playable {
  fn river(self) -> read World { @world }
  fn send_digger(edit self, cell: Cell) { @world.dig(cell) }
  fn advance(edit self) { @step() }
}

// If there's a column, a fence is planted there as the page opens.
pub fn with_fence(spring: Int, fence: Int?) -> Sitting {
  var sitting = Sitting(spring)
  if fence is some(column) { toggle_fence(edit sitting.world, column: column) }
  sitting
}

// They're ordered a quarter of a second in. A few steps either way make another spring of it.
pub fn with_wall_and_rings(spring: Int) -> Sitting {
  var sitting = Sitting(spring)
  sitting.run(250ms)
  order_wall_and_rings(edit sitting.world)
  sitting
}

// The advice follows each post at once, as it does in the page.
pub fn toggle_posts(edit sitting: Sitting, places: [Place]) {
  for (column, row) in places {
    expect sitting.world.toggle_post(defenses.cell(column, row))
    sitting.advice.follow(sitting.world)
  }
}

// Gives the player a turn, and takes a step. `step` counts from the start of the run.
pub fn Playable.take_turn(edit self, player: Player, step: Int) {
  if player.target(@river(), step) is some(keystone) { @send_digger(keystone) }
  @advance()
}

pub fn Playable.run(edit self, time: Duration, player: Player = :idle) {
  for step in 0..steps_in(time) { @take_turn(player, step) }
}

// Plays on until this long after the page opened.
pub fn Playable.run_to(edit self, time: Duration, player: Player = :idle) {
  steps = opening + steps_in(time) - @river().steps
  for step in 0..steps { @take_turn(player, step) }
}

// Asks `is_done` before each step, and returns false if the time runs out first.
pub fn Playable.run_until(
  edit self,
  limit: Duration,
  is_done: fn(Self) -> Bool,
  player: Player = :idle,
) -> Bool {
  for step in 0..steps_in(limit) {
    if is_done(self) { return true }
    @take_turn(player, step)
  }

  false
}

pub fn Playable.is_jammed(self) -> Bool { jams.has_arch(:bend, @river().ice) }

// Plays on until the bend has an arch, which each run of ice soon brings.
pub fn Playable.run_to_jam(edit self) { expect @run_until(40s, now => now.is_jammed()) }

// Plays on until the bend has no arch, whether the player digs it out or it bursts.
pub fn Playable.run_out_jam(edit self, player: Player = :idle) {
  expect @run_until(90s, now => not now.is_jammed(), player: player)
}

// The number of houses that have flooded in Alderby, and in Netherby.
pub fn Playable.flooded(self) -> List<Int> {
  Village.all.map(village => @river().flooded_in(village))
}

// The houses that have water over their doorsteps now.
pub fn Playable.wet_places(self) -> List<Place> {
  wet = @river().houses.filter(house => house.is_awash(@river().water))
  wet.map(house => place_of(house.cell))
}

// The line that's shown after each step.
pub fn lines_during(edit sitting: Sitting, time: Duration, player: Player = :idle) -> List<Line> {
  var lines = List<Line>()
  for step in 0..steps_in(time) {
    sitting.take_turn(player, step)
    lines.push(sitting.advice.shown)
  }

  lines
}
