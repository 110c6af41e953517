test "each entrance is on the edge of the square" {
  for entrance in entrances {
    expect entrance.is_in_square()
    expect Side.all.count(side => not entrance.toward(side).is_in_square()) == 1
  }
}

test "there's one entrance in each side of the square" {
  ways_out =
    entrances.flat_map(gate => Side.all.filter(side => not gate.toward(side).is_in_square()))
  expect ways_out == [Side.near, :far, :left, :right]
}

test "a step to the opposite side leads back" {
  side = each(Side.near, Side.far, Side.left, Side.right)
  expect left_gate.toward(side, steps: 3).toward(side.opposite(), steps: 3) == left_gate
}

test "a line misses no cell" {
  line = main_gate.line_to(Cell { column: -3, row: 1 })
  expect line.map(cell => (cell.column, cell.row)) == [(-1, 0), (-2, 1), (-3, 1)]
}

test "a line goes a cell at a time, and ends where it should" (a: (i8, i8), b: (i8, i8)) {
  (from, to) = (Cell { column: a.0, row: a.1 }, Cell { column: b.0, row: b.1 })
  var here = from
  for next in from.line_to(to) {
    expect max((next.column - here.column).abs(), (next.row - here.row).abs()) == 1
    here = next
  }

  expect here == to
}
