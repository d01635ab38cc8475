test "bags leave the store as they're ordered, and are laid in that order" {
  var bags = Bags()
  bags.order([7, 6, 5])
  bags.lay_next()
  bags.order([8, 7, 6])
  expect bags.in_store == 36 and bags.laid == [7] and bags.ordered == [6, 5, 8]
  expect bags.lifts[5..9] == [0, 0, 800, 0]
  for _ in 0..5 { bags.lay_next() }
  expect bags.in_store == 36 and bags.laid == [7, 6, 5, 8] and bags.ordered.is_empty()
}

test "bags that are taken up go back to the store, whether or not they were laid" {
  var bags = Bags()
  bags.order([1, 2, 3, 4])
  for _ in 0..2 { bags.lay_next() }
  bags.take_up([2, 3])
  expect bags.in_store == 38 and bags.laid == [1] and bags.ordered == [4]
  expect bags.lifts[1..5] == [800, 0, 0, 0]
}
