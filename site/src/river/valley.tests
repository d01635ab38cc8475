fn cross_section(valley: Valley, column: Int) -> Text {
  List
    .filled_by(grid.rows, row => match valley.footing_at(row * grid.columns + column) {
      none => "~"
      some(:north_bank) => "n"
      some(:south_bank) => "s"
      else => "#"
    })
    .join("")
}

test "the bridge has three spans, and the river is narrow at the bend" {
  valley = Valley()
  expect cross_section(valley, bridge_column).contains("n~~~#~~~#~~~s")
  expect cross_section(valley, 44).contains("n~~~~~s")
}

test "the river's bed is under water all the way, and the hills are well above it" {
  valley = Valley()
  expect valley.midstream.all(cell => valley.heights[cell] < -1000)
  expect valley.heights[..grid.columns].all(height => height > 2000)
}

test "straight back from either bank there's only land, so an arch's line never crosses the river" {
  shape = cross_section(Valley(), each(0..grid.columns)).replace("#", "~")
  expect shape.starts_with("n") and shape.ends_with("s")
  expect not ["~n", "s~", "ns", "sn"].any(pair => shape.contains(pair))
}
