import ../helpers { cell, paint }

test "walkers keep near the stroke, and go its way" {
  var market = Market()
  _ = paint(edit market, :walkers, [cell(10, 20), cell(-10, 20)], seed: each(0..5))
  expect market.figures.size >= 8
  expect market.figures.all(
    it => it.kind == :walker and it.facing == :left and 19 <= it.cell.row <= 21
  )
}

test "walkers go the stroke's way, whichever that is" {
  var market = Market()
  heading = each(Side.near, Side.far, Side.left, Side.right)
  _ = paint(edit market, :walkers, [cell(3, 20), cell(3, 20).toward(heading, steps: 12)])
  expect market.figures.size >= 5 and market.figures.all(it => it.facing == heading)
}
