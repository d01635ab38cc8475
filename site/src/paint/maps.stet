// The land and the water as textures, with a pixel for each cell. Heights in them are in meters.
import gpu
import graphics { Extent, Texture }
import shading { Rgba, Vec2, floor, rgba, vec2 }
import ../river/course
import ../river/valley
import ../river/world { World }
import ../rules/grid { Cell, cell_count, columns, rows }

// The land's map goes on for this many cells beyond the simulation, for a window that shows more.
const margin = 20

fn texture_of(width: Extent, height: Extent) -> Texture {
  graphics.create_writable_texture(width, height)
}

fn upload(texture: Texture, pixels: [Rgba]) {
  (buffer, width) = (gpu.Buffer.of(pixels), texture.width)
  texture.fill((x, y) => buffer.items().get(y *% width +% x))
}

// `land` has the height, the slope, and the distance from the river. `water` has the surface's
// height, the velocity and the ground's dampness.
pub type Maps { land: Texture, water: Texture }

pub fn Maps.new() -> Maps {
  land = texture_of(columns + 2 * margin, rows + 2 * margin)
  upload(land, survey(land.width, land.height))

  Maps { land, water: texture_of(columns, rows) }
}

fn survey(width: Extent, height: Extent) -> List<Rgba> {
  places = List.filled_by(width * height, k => vec2(F32(k % width), F32(k / width)) + 0.5 - margin)
  heights = places.map(at => valley.height_at(at) / 1000)
  List.filled_by(places.size, k => {
    (row_start, last) = (k - k % width, places.size - 1)
    east = heights[min(k + 1, row_start + width - 1)] - heights[max(k - 1, row_start)]
    south = heights[if k + width > last { k } else { k + width }]
      - heights[if k < width { k } else { k - width }]
    rgba(heights[k], east / 2, south / 2, course.inland(places[k]))
  })
}

pub fn Maps.update(self, world: World) {
  upload(@water, List.filled_by(cell_count, cell => {
    velocity = world.current.velocity(cell)
    rgba(F32(surface_of(world, cell)) / 1000, velocity.x, velocity.y, world.current.dampness[cell])
  }))
}

// A dry cell carries on its wet neighbors' surface under the ground, so that the shore is drawn
// where the two really meet, and not along the cells' edges.
fn surface_of(world: World, cell: Cell) -> Int {
  heights = world.valley.heights[..]
  depths = world.water.depths[..]
  if depths[cell] > 0 { return heights[cell] + depths[cell] }

  var surface = heights[cell] - 30
  for offset in [-1, 1, -columns, columns] {
    other = Cell.of(cell + offset) else continue
    if depths[other] > 0 { surface = min(surface, heights[other] + depths[other]) }
  }

  surface
}

// All that the maps say of one place. `depth` is negative on dry land.
pub data Spot {
  at: Vec2,
  height: F32,
  slope: Vec2,
  inland: F32,
  depth: F32,
  velocity: Vec2,
  dampness: F32,
}

pub fn Maps.spot(self, at: Vec2) -> Spot {
  (land, water) = (smooth_sample(@land, at + margin), smooth_sample(@water, at))
  Spot {
    at,
    height: land.r,
    slope: land.gb(),
    inland: land.a,
    depth: water.r - land.r,
    velocity: water.gb(),
    dampness: water.a,
  }
}

// Four samples around a place round off the corners that one would leave.
fn smooth_sample(map: Texture, at: Vec2) -> Rgba {
  size = vec2(F32(map.width), F32(map.height))
  (
    map.sample((at + vec2(0.4, 0.15)) / size) + map.sample((at + vec2(-0.15, 0.4)) / size)
      + map.sample((at + vec2(-0.4, -0.15)) / size) + map.sample((at + vec2(0.15, -0.4)) / size)
  ) / 4
}
