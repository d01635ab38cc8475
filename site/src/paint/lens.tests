import ../river/valley { Valley, center_of }
import ../river/villages
import ../rules/grid { cell_count, column_of }

type Pixels = Int where 200 <= it <= 8000

test "a window of any shape shows every house, and all of the river but its ends" (
  width: Pixels,
  height: Pixels,
) {
  (whole, land) = (Lens(F32(width) / F32(height)), Valley())
  for cell in 0..cell_count {
    is_river = land.is_channel[cell] and 2 <= column_of(cell) <= 81
    if is_river or villages.all_houses.any(house => house.cell == cell) {
      expect (whole.to_window(center_of(cell)) - 0.5).max_abs_component() < 0.5
    }
  }

  // Cells stay square.
  expect (whole.camera.size.x / F32(width) / (whole.camera.size.y / F32(height)) - 1).abs() < 0.001
}
