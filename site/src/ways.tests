import ./helpers { cell, stall, walker }

test "all of an empty square can be reached" {
  // There are 14 bands of three rows, which widen from 33 cells to 59.
  expect explore([]).size == 3 * 14 * (33 + 59) / 2
}

test "a walk goes round a stall" {
  reached = explore([stall(0, 5)])
  expect reached.has(cell(0, 7)) and not reached.has(cell(1, 6))
}

test "four people shut in the cell between them, though its corners are open" {
  three = [walker(-1, 5), walker(1, 5), walker(0, 4)]
  expect explore(three).has(cell(0, 5))
  expect not explore(three + [walker(0, 6)]).has(cell(0, 5))
}

test "nothing can be reached if someone stands in the main gate" {
  expect explore([walker(0, 0)]).size == 0
}
