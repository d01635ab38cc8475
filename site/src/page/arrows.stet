// Which cell the arrow keys choose.
import shading { vec2 }
import extra/gestures { Motion }
import extra/zoomable/zoom { Extent, Zoom }
import ../paint/lens { Lens }
import ../river/valley { cell_under, center_of }
import ../rules/grid { Cell, columns, rows }

// A close view keeps the cursor this far from its edges, as a share of its size, so that the
// panels don't cover it.
const margin: F32 = 0.3

// Goes right and down the picture from a cell, and brings the view along. `whole` is the lens
// before any zooming.
pub fn step(from: Cell, right: Int, down: Int, whole: Lens, edit framing: Zoom) -> Cell {
  first = whole.from_window(vec2(0, 0)).max(vec2(0, 0)) + 0.5
  last = whole.from_window(vec2(1, 1)).min(vec2(columns, rows)) - 0.5
  wanted = center_of(from) + whole.turn(vec2(F32(right), F32(down)))
  cell = cell_under(wanted.max(first).min(last)) else panic("the window shows none of the valley")

  uv = whole.zoomed(framing).to_window(center_of(cell))
  shift = (uv.max(vec2(margin, margin)).min(vec2(1 - margin, 1 - margin)) - uv).to_f64()
  frame = Extent(1, 1)
  framing.follow(Motion { x: 0.5, y: 0.5, dx: shift.x, dy: shift.y }, frame, frame, framing.scale)
  cell
}
