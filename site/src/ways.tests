import ./helpers { cell, stall, walker }

test "all of an empty square can be reached" {
  // There are 14 bands of three rows, which widen from 33 cells to 59.
  expect explore([]).size == 3 * 14 * (33 + 59) / 2
}

test "a walk goes round a stall" {
  reached = explore([stall(0, 5)])
  expect reached.has(cell(0, 7)) and not reached.has(cell(1, 6))
}

test "four people shut in the cell between them, though its corners are open" {
  three = [walker(-1, 5), walker(1, 5), walker(0, 4)]
  expect explore(three).has(cell(0, 5))
  expect not explore(three + [walker(0, 6)]).has(cell(0, 5))
}

test "nothing can be reached if someone stands in the main gate" {
  expect explore([walker(0, 0)]).size == 0
}

test "a route is unbroken, and goes round whatever is in the way" {
  figures = [stall(0, 5, facing: :far)]
  all = routes(figures)
  expect all.map(route => route[0]) == entrances + [cell(0, 7)]

  // It's seven rows back, two columns out and two in again.
  route = all[4]
  expect route.size - 1 == 11 and route.last() == main_gate
  for i in 1..route.size {
    expect route[i].distance_to(route[i - 1]) == 1 and not figures[0].covers(route[i])
  }
}
