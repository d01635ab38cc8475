// Everything that happens in the valley, one step at a time. It knows nothing of the page or the
// GPU.
import ../rules/footings { Footings }
import ../rules/grid { cell_count }
import ../rules/ice { Ice }
import ../rules/water { Water }
import ./current { Current }
import ./valley { Valley }

pub type World {
  pub readonly valley: Valley,
  pub readonly ice: Ice,
  pub readonly water: Water,
  pub readonly current: Current = Current(),
  pub readonly steps: Int = 0,
}

pub fn World.new() -> World {
  valley = Valley()
  var water = Water()
  current.fill(edit water, valley)
  World { ice: Ice(Footings(cell => valley.footing_at(cell))), water, valley }
}

pub fn World.step(edit self) {
  @steps += 1
  @current.step(edit @water, @valley, List.filled(cell_count, F32(0)), 24_000)
  if @steps % 6 == 0 { current.soak(edit @water, @valley) }
}
