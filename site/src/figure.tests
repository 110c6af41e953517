import ./helpers { cell, stall, walker }

test "a stall takes nine cells, and a person takes one" {
  expect Set.of(stall(0, 5).footprint()).size == 9
  expect walker(2, 5).footprint() == [cell(2, 5)]
}

test "footprints may touch without overlapping" {
  expect stall(0, 5).overlaps(stall(2, 7))
  expect not stall(0, 5).overlaps(stall(3, 5))
  expect stall(0, 5).overlaps(walker(-1, 4))
  expect not stall(0, 5).overlaps(walker(-1, 3))
}

test "a doorstep is just outside the side that the stall faces" {
  expect stall(0, 5).doorstep() == cell(0, 3)
  expect stall(0, 5, facing: :left).doorstep() == cell(-2, 5)
}
