test "ice thickens where it crowds, until the cell is full" {
  var ice = Ice()
  for _ in 0..2 { ice.admit(0, 400) }
  ice.admit(1, 400)
  expect ice.shift(0, 1, Pose {})
  expect not ice.shift(1, 1, Pose {})
  expect ice.thickness[..2] == [400, 800]
}

test "a floe can't skip a cell" {
  var ice = Ice()
  ice.admit(0, 100)
  expect not ice.shift(0, 2, Pose {})
}

test "stranded ice stays where it is until it floats again" {
  var ice = Ice()
  ice.admit(0, 100)
  ice.strand(0, 0)
  expect not ice.shift(0, 1, Pose {})
  ice.refloat(0)
  expect ice.shift(0, 1, Pose {})
}

test "every barrel is afloat, stranded, in the bucket, melted or gone" {
  var ice = Ice()
  for cell in 0..4 { ice.admit(cell, 100 + cell * 10) }
  ice.strand(1, 1)
  ice.scoop(2)
  ice.release(3)
  expect ice.melt(0, 7) == 7 and ice.melt(1, 5) == 5
  expect State.all.map(state => ice.total(state)) == [93, 105, 120]
  expect (ice.melted, ice.departed, ice.arrived) == (12, 130, 460)
}
