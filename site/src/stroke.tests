import ./ground { Side }
import ./helpers { Sway, cell, paint, stalls_among }

test "a stroke may wander anywhere, and reports just what it placed" (
  mark: Mark,
  a: (i8, i8),
  b: (i8, i8),
) {
  var market = Market()
  cells = [a, b, a].map(((column, row)) => cell(column / 4, row / 3))
  expect paint(edit market, mark, cells).placed() == market.figures
}

// At each move, the hand may go on a cell, and may sway.
type Moves = List<(Bool, Sway)> where it.size <= 12

test "however the hand wobbles, sellers face across its line and walkers go along it" (
  heading: Side,
  moves: Moves,
  is_slow: Bool,
) {
  var on_line = cell(0, 20), market = Market()
  var cells: List<Cell> = [on_line]
  for (goes_on, sway) in moves {
    if goes_on { on_line = on_line.toward(heading) }
    cells.push(on_line.toward(heading.across()[0], steps: sway))
  }

  cells.push(on_line.toward(heading, steps: 3))
  _ = paint(edit market, if is_slow { :stalls } else { :walkers }, cells)
  expect not market.figures.is_empty()
  expect stalls_among(market.figures).all(it => heading.across().has(it.facing))
  expect market.figures.all(it => it.kind != :walker or it.facing == heading)
}
