// Which part of the valley the window shows. Places in the picture are measured in cells, as those
// in the valley are, but a tall window swaps x and y, so that the river runs down it.
import shading { Camera2d, Vec2, vec2 }
import extra/zoomable/zoom { Zoom }

// The window shows the river's whole length, but not its ends, where ice comes and goes.
const shown_length: F32 = 80

// It always shows this much of the valley's breadth, which takes in the villages and the bend. The
// style sheet trims a window that's too long for both.
const least_breadth: F32 = 36

pub data Lens { camera: Camera2d, is_turned: Bool }

// `aspect` is the window's width over its height.
pub fn Lens.new(aspect: F32) -> Lens {
  is_turned = aspect < 1
  shape = if is_turned { vec2(aspect, 1) } else { vec2(1, 1 / aspect) }
  size = shape * max(shown_length, least_breadth / min(shape.x, shape.y))

  // Most of any room that's left over goes to the southern woods, which the panels lie over.
  middle = vec2(42, 23 + (min(size.x, size.y) - least_breadth).clamp(0, 14) / 4)
  center = if is_turned { vec2(middle.y, middle.x) } else { middle }
  Lens { camera: Camera2d { top_left: center - size / 2, size }, is_turned }
}

// Enlarges the picture, and brings a point of the window to the middle.
pub fn Lens.zoomed(self, framing: Zoom) -> Lens {
  (size, focus) = (@camera.size / F32(framing.scale), vec2(F32(framing.x), F32(framing.y)))
  Lens {
    ..self,
    camera: Camera2d { top_left: @camera.top_left + @camera.size * focus - size / 2, size },
  }
}

// Takes a place or a direction from the valley to the picture, or back again.
pub fn Lens.turn(self, at: Vec2) -> Vec2 {
  if @is_turned { vec2(at.y, at.x) } else { at }
}

// The place in the valley under a point of the window, which runs from (0, 0) to (1, 1).
pub fn Lens.from_window(self, uv: Vec2) -> Vec2 { @turn(@camera.top_left + uv * @camera.size) }

pub fn Lens.to_window(self, at: Vec2) -> Vec2 { (@turn(at) - @camera.top_left) / @camera.size }
