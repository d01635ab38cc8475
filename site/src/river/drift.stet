// How loose floes move. The current carries them, a crowd slows them and squeezes them sideways,
// and they run aground where the water is too shallow.
import random { Rng }
import shading { Vec2, abs, clamp, direction, fract, mix, sign, smoothstep, vec2 }
import ../rules/arch { packed }
import ../rules/barrier { is_past }
import ../rules/floe { Floe, Pose }
import ../rules/grid { Cell, cell_count, column_of, columns }
import ../rules/ice { Ice, full }
import ../rules/water { Water }
import ./current { Current, step_seconds }
import ./valley { Valley, center_of }

pub fn place_of(floe: Floe) -> Vec2 { center_of(floe.cell) + floe.pose.offset - 0.5 }

// The depth of water that a floe needs, in millimeters.
fn draft(floe: Floe) -> Int { 70 + floe.size / 2 }

// Puts a new floe somewhere across the river. Most are small, and a few nearly pack a cell alone.
pub fn launch(edit ice: Ice, valley: Valley, column: Int, edit rng: Rng) {
  cell = valley.midstream[column] + rng.between(-3, 3) * columns
  if ice.footings.at(cell) is not none { return }

  offset = vec2(F32(rng.float()), F32(rng.float()))
  pose = Pose { offset, velocity: vec2(2, 0), angle: F32(rng.float() * 6), shape: F32(rng.float()) }
  ice.admit(cell, 60 + (rng.float().powi(3) * 230).to_int_clamped(), pose)
}

// `held` marks the cells that are part of a jam.
pub fn step(edit ice: Ice, water: Water, current: Current, held: [Bool]) {
  claim ice.melted == old ice.melted

  // However the water runs, it carries no ice out of a locked cell, and so brings down no arch.
  claim ice.keeps_locked_ice_of(old ice)

  // Nor does it carry any past an arch that joins the banks. A floe is known by its shape.
  claim every arch in ice.arches {
    every floe in ice.floes {
      not is_past(floe.cell, arch, ice.footings) or any was in (old ice).floes {
        identical(was.pose.shape, floe.pose.shape) and is_past(was.cell, arch, ice.footings)
      }
    }
  }

  // Going backward lets a floe leave without disturbing those that are still to move.
  for index in reverse 0..ice.floes.size {
    floe = ice.floes[index]
    clearance = water.depths[floe.cell] - draft(floe)
    match floe.state {
      :in_bucket => {}
      :stranded => if clearance > 40 { ice.refloat(index) }
      :afloat if column_of(floe.cell) == columns - 1 => ice.release(index)
      :afloat if clearance < 0 => ice.strand(index)
      :afloat => advance(edit ice, index, next_velocity(floe, ice, water, current, held))
    }
  }
}

fn next_velocity(floe: Floe, ice: Ice, water: Water, current: Current, held: [Bool]) -> Vec2 {
  // Outside a jam, other ice only stops a floe if the next cell has no room for it.
  claim before obstacle(_, _, _, _, _, _, most) { held.get(floe.cell) == true or most == full }

  flow = current.velocity(floe.cell, floe.pose.offset)
  wander = direction(floe.pose.angle * 2) * (flow.length() * 0.07)

  // Deep water runs faster at its surface, which keeps the ice coming even in the pool above a jam.
  surface =
    flow + flow.normalize_or_zero() * smoothstep(900, 1500, F32(water.depths[floe.cell])) * 0.7
  wanted = (surface + wander) * freedom(floe, ice) + squeeze(floe.cell, ice, water)
  velocity = floe.pose.velocity.mix(wanted, 3 * step_seconds)

  // Fast water shoves ice into thicker heaps than slow water can. A crowd that nothing holds moves
  // off all together.
  shoved = packed + 130 + (flow.length() * 160).to_int_clamped(0, 350)
  limit = if held[floe.cell] { shoved } else { full }
  across = obstacle(floe, floe.pose.offset.x, velocity.x, 1, ice, water, limit)
  down = obstacle(floe, floe.pose.offset.y, velocity.y, columns, ice, water, limit)

  // A floe slides along a bank, but sticks when it runs straight into other ice.
  ahead = if abs(wanted.x) > abs(wanted.y) { across } else { down }
  if ahead == :ice and held[floe.cell] { return Vec2.zero() }
  vec2(
    if across == :nothing { velocity.x } else { 0 },
    if down == :nothing { velocity.y } else { 0 },
  )
}

// The share of the water's speed that a floe can keep up. It's less in a crowd, near a post, and
// between the bend's crags.
fn freedom(floe: Floe, ice: Ice) -> F32 {
  crowding = smoothstep(120, 600, F32(ice.thickness[floe.cell]))
  at = place_of(floe)
  var narrowness = smoothstep(7, 2.5, (at - valley.bend).length())
  for post in ice.footings.posts {
    narrowness = max(narrowness, smoothstep(4, 2, (at - center_of(post)).length()))
  }

  mix(1, 0.7, crowding) * mix(1, mix(0.65, 0.52, crowding), narrowness)
}

// Ice spreads toward whichever side has less.
fn squeeze(cell: Cell, ice: Ice, water: Water) -> Vec2 {
  east = thickness_beside(cell, -1, ice, water) - thickness_beside(cell, 1, ice, water)
  south = thickness_beside(cell, -columns, ice, water) - thickness_beside(cell, columns, ice, water)
  vec2(F32(east), F32(south)) * 0.0009
}

// A shore pushes back just as hard as it's pushed.
fn thickness_beside(cell: Cell, stride: Int, ice: Ice, water: Water) -> Int {
  other = Cell.of(cell + stride) else cell
  ice.thickness[if water.depths[other] > 200 { other } else { cell }]
}

type Obstacle = nothing | ground | ice

// What's in a floe's way along one axis, on which the next cell is `stride` away. Each floe stops
// at its own distance from an obstacle, or they'd all line up on the cells' edges.
fn obstacle(
  floe: Floe,
  offset: F32,
  speed: F32,
  stride: Int,
  ice: Ice,
  water: Water,
  limit: Int,
) -> Obstacle {
  spec ahead = floe.cell + if speed > 0 { stride } else { -stride }
  claim if result == :ice {
    0 <= ahead < cell_count and ice.thickness[ahead] + floe.size > limit
  }

  nose = offset + speed * step_seconds + sign(speed) * fract(floe.pose.shape * F32(stride)) * 0.85
  if 0 <= nose <= 1 { return :nothing }

  next = Cell.of(floe.cell + if speed > 0 { stride } else { -stride }) else return :ground
  if water.depths[next] < draft(floe) / 2 { return :ground }
  if ice.footings.at(next) is some(:pier(_) | :post(_)) { return :ground }

  // Loose ice meets an arch's line only on the banks, since in the river the line is locked.
  if ice.footings.fixed[floe.cell] is not none and ice.bars(floe.cell, next) { return :ground }
  if ice.thickness[next] + floe.size > limit { :ice } else { :nothing }
}

// A floe only passes through the sides of cells, so it can't slip between two that meet at a
// corner.
fn advance(edit ice: Ice, index: Size, velocity: Vec2) {
  (cell, pose) = (ice.floes[index].cell, ice.floes[index].pose)
  moved = pose.offset + velocity * step_seconds
  east = crossing(moved.x)
  south = if east == 0 { crossing(moved.y) } else { 0 }
  offset = vec2(moved.x - F32(east), clamp(moved.y - F32(south), 0, 1))
  angle = pose.angle + (pose.shape - 0.5) * velocity.length() * 0.5 * step_seconds
  heaped = mix(pose.heaped, smoothstep(250, 750, F32(ice.thickness[cell])), 1.5 * step_seconds)
  _ = ice.shift(index, cell + east + south * columns, Pose {
    ..pose,
    offset,
    velocity,
    angle,
    heaped,
  })
}

fn crossing(offset: F32) -> Int {
  if offset < 0 { -1 } else if offset > 1 { 1 } else { 0 }
}

// A floe keeps its last velocity when it's locked or stranded, so ask this for how it really moves.
pub fn velocity_of(floe: Floe, ice: Ice) -> Vec2 {
  if floe.state != :afloat or ice.locked[floe.cell] { Vec2.zero() } else { floe.pose.velocity }
}

// How hard each cell's ice holds the water back. Ice that's moving along with it doesn't.
pub fn drag(ice: Ice, held: [Bool]) -> List<F32> {
  claim result.size == cell_count
  claim every cell in 0..cell_count { result[cell] == 0 or (held.get(cell) == true) }

  var drags = List.filled(cell_count, F32(0))
  for floe in ice.floes {
    if floe.state != :afloat or not held[floe.cell] { continue }
    drags[floe.cell] += F32(floe.size) * 0.021
      * smoothstep(0.7, 0.1, velocity_of(floe, ice).length())
  }

  drags
}
