import ../helpers { cell, market_of, paint, stall, walker }

// Returns how many figures the stroke says that it took.
fn erase(edit market: Market, cells: [Cell]) -> Int {
  :eraser(eraser) = paint(edit market, :eraser, cells).work else panic("that wasn't the eraser")
  eraser.erased
}

test "the eraser takes what it touches, and nothing else" {
  figures = [stall(-2, 10), walker(1, 11), walker(2, 10), stall(0, 7)]
  var market = market_of(figures)
  expect erase(edit market, [cell(0, 10)]) == 2
  expect market.figures == figures[2..]
}

test "the eraser misses nothing when the pointer jumps" {
  figures = [walker(-11, 10), stall(0, 12), walker(4, 8), walker(11, 9)]
  var market = market_of(figures)
  expect erase(edit market, [cell(-10, 10), cell(10, 10)]) == 3
  expect market.figures == [walker(4, 8)]
}
