// Which cell the arrow keys choose.
import extra/zoomable/zoom { Zoom }
import ../paint/lens { Lens }
import ../rules/grid { Cell, cell_at, column_of, row_of }

// Goes right and down the picture from a cell. `whole` is the lens before any zooming.
pub fn step(from: Cell, right: Int, down: Int, whole: Lens, edit framing: Zoom) -> Cell {
  (east, south) = if whole.is_turned { (down, right) } else { (right, down) }
  cell_at(column_of(from) + east, row_of(from) + south) else from
}
