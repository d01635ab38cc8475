// Everything that happens in the valley, one step at a time. It knows nothing of the page or the
// GPU.
import random { Rng }
import ../rules/footings { Footings }
import ../rules/ice { Ice }
import ../rules/water { Water }
import ./current { Current }
import ./drift
import ./valley { Valley }

pub type World {
  pub readonly valley: Valley,
  pub readonly ice: Ice,
  pub readonly water: Water,
  pub readonly current: Current = Current(),
  pub readonly steps: Int = 0,
  rng: Rng,
}

pub fn World.new(seed: Int) -> World {
  valley = Valley()
  var water = Water()
  current.fill(edit water, valley)
  World {
    ice: Ice(Footings(cell => valley.footing_at(cell))),
    water,
    valley,
    rng: random.new(seed),
  }
}

pub fn World.step(edit self) {
  @steps += 1
  @current.step(edit @water, @valley, drift.drag(@ice), 24_000)
  if @rng.chance(0.6) { drift.launch(edit @ice, @valley, 0, edit @rng) }
  drift.step(edit @ice, @water, @current)
  if @steps % 6 == 0 { current.soak(edit @water, @valley) }
}
