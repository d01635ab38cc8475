// The world that's being played, and all that the player can do to it.
import browser
import widgets/toasts
import ../advice/advice { Advice }
import ../paint/painter { Aim }
import ../river/current { step_seconds }
import ../river/runs
import ../river/valley
import ../river/world { World }
import ../rules/footings { is_below_bridge, post_count }
import ../rules/grid { Cell }
import ./latest_jam { LatestJam }
import ./pointer { Pointer }
import ./sitting { Sitting }
import ./words

pub type Tool = digger | posts | bags
type Pointing = nowhere | by_keys(Cell) | by_pointer(Pointer)

// An address that ends in a number, such as #7, always brings the same ice.
fn sitting_at_address() -> Sitting {
  Sitting(window.location.hash.strip_prefix("#")?.to_int() else Random.below(1_000_000))
}

pub var sitting = sitting_at_address()
pub var tool = Tool.digger
pub var is_paused = false
pub var is_fast = false
var pointing = Pointing.nowhere

// The first end of a run of bags, until the second is chosen.
pub var run_start: Cell? = none

// The seconds that have passed since the world's last step.
var unspent: F32 = 0

pub live cursor: Cell? = match @pointing {
  :nowhere => none
  :by_keys(cell) => cell
  :by_pointer(pointer) if @tool == :posts =>
    pointer.cell_for_posts(@sitting.world.ice.footings.posts)
  :by_pointer(pointer) => valley.cell_under(pointer.at)
}

// The run that a second choice would make. A finger that has lifted points nowhere, which leaves
// just the first end.
pub live run: List<Cell> = if @run_start is some(start) {
  runs.between(start, @cursor else start)
} else {
  []
}

pub live run_outcome = runs.outcome_of(@run, @sitting.world.bags, @sitting.world.valley)

pub live posts_left = post_count - @sitting.world.ice.footings.posts.size

pub live aim = Aim {
  cell: @cursor,
  is_for_post: @tool == :posts,
  run: @run,
  is_refused: @run_outcome.is_refused(),
}

pub live would_pull =
  @tool == :posts and @cursor is some(cell) and @sitting.world.ice.footings.posts.has(cell)

pub live can_try_again = @sitting.latest_jam.can_try_again()

pub live shows_report = @sitting.shows_report()

pub live lag = step_seconds - @unspent

// A browser doesn't load the page again when only the part after the # changes.
task follow_address {
  loop {
    await Window.wait_for(["popstate"])
    @sitting = sitting_at_address()
    drop_run()
  }
}

pub fn pass_time(seconds: F32) {
  // The advice sees every step before the next is taken, or the page is drawn.
  claim before World.step(_) { World.step.calls.size == Advice.follow.calls.size }
  claim after World.step(_) returned _ { Advice.follow called }

  // No jam can begin unnoticed.
  claim before World.step(_) { World.step.calls.size == LatestJam.follow.calls.size }
  claim after World.step(_) returned _ { LatestJam.follow called }

  if @is_paused { return }
  @unspent += if @is_fast { seconds * 3 } else { seconds }
  while @unspent >= step_seconds {
    @sitting.step()
    @unspent -= step_seconds
  }
}

pub fn try_again() {
  if @sitting.try_again() { (@is_paused, @unspent) = (true, 0) }
}

pub fn choose(chosen: Tool) {
  if chosen != @tool { drop_run() }
  @tool = chosen
}

pub fn drop_run() { @run_start = none }

pub fn close_report() { @sitting.has_closed_report = true }

pub fn toggle_pause() { @is_paused = not @is_paused }

pub fn toggle_speed() { @is_fast = not @is_fast }

pub fn point_with(pointer: Pointer) { @pointing = :by_pointer(pointer) }

pub fn stop_pointing() { @pointing = :nowhere }

pub fn point_at(cell: Cell) { @pointing = :by_keys(cell) }

pub fn use_tool() {
  cell = @cursor else return
  if @tool == :digger {
    @sitting.world.dig(cell)
  } else if @tool == :bags {
    choose_end(cell)
  } else if @sitting.world.ice.footings.fixed[cell] is not none {
    toasts.show("A post has to stand in the open river.")
  } else if not is_below_bridge(cell) {
    toasts.show("Posts can only be planted below the bridge.")
  } else if not @sitting.world.toggle_post(cell) {
    toasts.show("You have no posts left. Choose one to pull it up.")
  }

  @sitting.advice.follow(@sitting.world)
}

fn choose_end(cell: Cell) {
  start = @run_start else {
    @run_start = cell
    return
  }

  drop_run()
  outcome = @sitting.world.choose_run(start, cell)
  if outcome.is_refused() { toasts.show(words.label(outcome)) }
}
