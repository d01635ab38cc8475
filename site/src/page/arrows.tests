import shading { vec2 }
import ../river/valley { center_of }

table Arrow | dx: Int | dy: Int {
  left      | -1      | 0
  right     | 1       | 0
  up        | 0       | -1
  down      | 0       | 1
}

data Run { arrow: Arrow, presses: u8 }

fn is_in_sight(cell: Cell, through: Lens, slack: F32) -> Bool {
  (through.to_window(center_of(cell)) - 0.5).max_abs_component() <= 0.5 + slack
}

test "an arrow goes one cell wherever the whole picture has one, and leaves the cursor in sight" (
  start: Cell,
  focus: (u8, u8),
  runs: [Run; 4],
) {
  whole = Lens(each(1.6, 2.2, 1.0, 0.6))
  var framing = Zoom(each(1.0, 1.5, 4.0), F64(focus.0) / 255, F64(focus.1) / 255), cell = start
  scale = framing.scale
  for run in runs {
    for _ in 0..run.presses {
      way = whole.turn(vec2(F32(run.arrow.dx), F32(run.arrow.dy)))
      beside = valley.cell_under(center_of(cell) + way)
      cell = step(cell, run.arrow.dx, run.arrow.dy, whole, edit framing)
      if beside is some(next) and is_in_sight(next, whole, -0.02) { expect cell == next }
      expect is_in_sight(cell, whole, 0.001) and framing.scale == scale
      expect is_in_sight(cell, whole.zoomed(framing), 0.001)
    }
  }
}
