// A floe is one piece of broken ice. It's measured in the barrels of water that it would melt into.
import shading { Vec2, vec2 }
import ./grid { Cell }

pub type State = afloat | stranded | in_bucket

// How a floe lies in its cell, which matters to no rule. `offset` is measured in cells from the
// cell's northwest corner, and `shape` is a seed for the floe's outline. `heaped` goes from 0.0 to
// 1.0 as it's shoved up on other floes.
pub data Pose {
  offset: Vec2 = vec2(0.5, 0.5),
  velocity: Vec2 = Vec2.zero(),
  angle: F32 = 0,
  shape: F32 = 0,
  heaped: F32 = 0,
}

pub data Floe { size: Size, cell: Cell, state: State = :afloat, pose: Pose = Pose {} }

pub fn Floe.floats_in(self, cell: Int) -> Bool { @state == :afloat and @cell == cell }

// What this floe adds to the thickness of a cell's ice.
pub fn Floe.share_of(self, cell: Int) -> Int {
  claim result == if @state == :afloat and @cell == cell { @size } else { 0 }

  if @floats_in(cell) { @size } else { 0 }
}
