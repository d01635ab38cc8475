// The player's digger. It floats, so it can go anywhere. Sent to a cell, it drives within reach,
// hacks the ice loose, and tips it on the driest ground nearby.
import math { tau }
import shading { Vec2, direction, vec2 }
import ../rules/grid { Cell }
import ../rules/ice { Ice }
import ../rules/water { Water }
import ./current { step_seconds }
import ./valley { cell_under, center_of }
import ./villages

// These are in cells and seconds.
const reach: F32 = 3.6
const driving_speed: F32 = 3.2
const arm_speed: F32 = 4

// The barrels of ice that it can hack loose in a step.
const hacking_rate = 6

// `bucket` is measured from the digger's middle. `target` is the cell that it has been sent to, and
// `spoil` is where it's about to tip a load. `hacked` counts toward the target's thickness.
pub type Digger {
  pub readonly at: Vec2 = vec2(36.5, 38),
  pub readonly heading: Vec2 = vec2(1, 0),
  pub readonly bucket: Vec2 = vec2(2.2, 0),
  pub readonly target: Cell? = none,
  pub readonly hacked: Int = 0,
  spoil: Cell? = none,
}

pub fn Digger.new() -> Digger { Digger {} }

pub fn Digger.send(edit self, cell: Cell) {
  if @target != cell { (@target, @hacked) = (cell, 0) }
}

// Returns the cell that it has just dug out, if there is one.
pub fn Digger.step(edit self, edit ice: Ice, water: Water) -> Cell? {
  claim ice.has_counts_of(old ice)

  // It digs only where it was sent, and then empties the cell.
  claim result is none or result == old @target
  claim every cell in 0..grid.cell_count {
    ice.thickness[cell] == if result == cell { 0 } else { (old ice).thickness[cell] }
  }

  if @spoil is some(cell) {
    if @swing_to(center_of(cell) - @at) { @tip(edit ice, cell) }
    return none
  }

  cell = try @target
  offset = center_of(cell) - @at
  if offset.length() > reach {
    @drive(offset.normalize_or_zero())
    return none
  }

  if not @swing_to(offset) { return none }
  @hacked += hacking_rate
  if @hacked < ice.thickness[cell] { return none }

  if ice.thickness[cell] > 0 { @spoil = @driest_in_reach(water) else cell }
  (@target, @hacked) = (none, 0)
  ice.scoop(cell)
  cell
}

fn Digger.drive(edit self, toward: Vec2) {
  turn = @heading.cross(toward).atan2(@heading.dot(toward))
  @heading = @heading.rotate(direction(turn * 5 * step_seconds)).normalize_or_zero()
  @at = round_houses(@at, @heading * (driving_speed * step_seconds))
  _ = @swing_to(@heading * 2.2)
}

// A house that's met at a slant turns a stride along its wall. One that's met head on would just
// undo it, so then the stride is taken sideways.
fn round_houses(from: Vec2, stride: Vec2) -> Vec2 {
  slid = villages.clear_of_houses(from + stride)
  if (slid - from).length() > stride.length() / 2 { return slid }

  aside = stride.perpendicular()
  villages.clear_of_houses(if aside.dot(slid - from) < 0 { from - aside } else { from + aside })
}

// Returns true once the bucket is there.
fn Digger.swing_to(edit self, goal: Vec2) -> Bool {
  (gap, stride) = (goal - @bucket, arm_speed * step_seconds)
  @bucket += gap.normalize_or_zero() * min(gap.length(), stride)
  gap.length() <= stride
}

fn Digger.driest_in_reach(self, water: Water) -> Cell? {
  ring = List.filled_by(12, k => @at + direction(F32(k) / 12 * tau) * (reach - 0.6))
  ring.filter_map(cell_under).min_by(cell => water.depths[cell])
}

fn Digger.tip(edit self, edit ice: Ice, cell: Cell) {
  claim ice.has_counts_of(old ice) and ice.thickness == old ice.thickness
  claim every floe in ice.floes { floe.state != :in_bucket }

  for index in 0..ice.floes.size {
    if ice.floes[index].state == :in_bucket { ice.tip(index, cell) }
  }

  @spoil = none
}
