// Where a place in the valley is on the canvas. A place is measured in cells, so the middle of the
// cell at column 60, row 21 is (60.5, 21.5).
import shading { Vec2, vec2 }
import test_tabs { BoundingBox, BrowserTab, css }
import ../paint/lens { Lens }
import ../river/valley { center_of }
import ../river/villages
import ./defenses { Place }

// This is measured from the canvas's top left corner.
pub data Pixel { x: F64, y: F64 }

pub fn Pixel.moved(self, right: F64, down: F64) -> Pixel { Pixel { x: @x + right, y: @y + down } }

// How the picture lies on the canvas. Its top left corner is `left` and `top` cells from the
// valley's, and a cell is `scale` pixels wide.
pub data Chart { canvas: BoundingBox, left: F64, top: F64, scale: F64 }

// These were worked out by hand, so that the tests in the usual windows would catch a slip in Lens.
table measured(width: Int, height: Int) -> (F64, F64, F64)? {
  960  | 600 => (2.0, 1.5, 12.0)
  1280 | 800 => (2.0, 1.5, 16.0)
  400  | 640 => (1.5, 2.0, 8.0)
  390  | 656 => (2.11, 2.0, 8.2)
  _    | _   => none
}

// The chart before any zooming. Only a canvas that hasn't been measured goes by Lens.
pub fn Chart.new(tab: BrowserTab) -> Chart {
  canvas = tab.bounding_box(css("canvas"))
  size = (canvas.width.to_int_clamped(), canvas.height.to_int_clamped())
  if measured(size.0, size.1) is some((left, top, scale)) {
    return Chart { canvas, left, top, scale }
  }

  camera = Lens(F32(canvas.width / canvas.height)).camera
  corner = camera.top_left.to_f64()
  Chart { canvas, left: corner.x, top: corner.y, scale: canvas.width / F64(camera.size.x) }
}

// The river runs down a tall canvas.
pub fn Chart.is_turned(self) -> Bool { @canvas.width < @canvas.height }

pub fn Chart.pixel(self, x: F64, y: F64) -> Pixel {
  (right, down) = if @is_turned() { (y, x) } else { (x, y) }
  Pixel { x: (right - @left) * @scale, y: (down - @top) * @scale }
}

pub fn Chart.middle_of(self, place: Place) -> Pixel {
  @pixel(F64(place.0) + 0.5, F64(place.1) + 0.5)
}

// After "Zoom in", the bend stays where it was, and everything else is twice as far from it.
pub fn Chart.zoomed_in(self) -> Chart {
  (bend, scale) = (@pixel(44.5, 33.7), @scale * 2.0)
  Chart { ..self, left: @left + bend.x / scale, top: @top + bend.y / scale, scale }
}

// The one pixel of the window that shows a place, to compare with the panels.
pub fn Chart.spot(self, at: Vec2) -> BoundingBox {
  pixel = @pixel(at.x, at.y)
  BoundingBox { x: @canvas.x + pixel.x, y: @canvas.y + pixel.y, width: 1, height: 1 }
}

// The part of the window that shows something that stands at a place. Its corners are measured in
// cells, right and down the picture.
pub fn Chart.box(self, at: Vec2, first: Vec2, last: Vec2) -> BoundingBox {
  (foot, from, size) = (@spot(at), first.to_f64() * @scale, (last - first).to_f64() * @scale)
  BoundingBox { x: foot.x + from.x, y: foot.y + from.y, width: size.x, height: size.y }
}

pub fn Chart.has_house_under(self, panel: BoundingBox) -> Bool {
  villages.all_houses.any(house => {
    first = if house.is_church { vec2(-2.6, -4.3) } else { vec2(-1.7, -1.9) }
    @box(center_of(house.cell), first, vec2(1.7, 0.6)).overlaps(panel)
  })
}
