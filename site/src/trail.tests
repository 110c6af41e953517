import ./helpers { cell, path_through }

test "a trail misses no cell when the pointer jumps" {
  var trail = Trail(cell(0, 10))
  for to in [cell(5, 12), cell(5, 12), cell(-1, 20)] { _ = trail.extend(to) }
  expect trail.cells == path_through([cell(0, 10), cell(5, 12), cell(-1, 20)])
}

test "a heading is clear after three cells, and until then goes from the first cell to the last" {
  var trail = Trail(cell(0, 10))
  expect trail.extend(cell(0, 12)) is none
  expect not trail.has_clear_heading() and trail.heading() == :far
  expect trail.extend(cell(0, 13)) == cell(0, 10) and trail.has_clear_heading()
}

test "after a jump, the new heading sets off where the jump began" {
  var trail = Trail(cell(0, 10))
  _ = trail.extend(cell(9, 10))
  expect trail.extend(cell(9, 20)) == cell(9, 10) and trail.heading() == :far
}
