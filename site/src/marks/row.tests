// A straight row faces one side of itself, at any slant.
import ../helpers {
  Sway, cell, cells_at, market_of, paint, path_through, stall, stalls_among, walker, wobbled,
}
import ../market { Market }
import ../perspective { cell_under, middle_of }
import ../shapes

// No wall is in sight from these cells, or from their neighbors.
type OpenColumn = Int where -9 <= it <= 9
type OpenRow = Int where 9 <= it <= 32
type Spot = (OpenColumn, OpenRow)

// Positive if the stall faces to the left of a line that goes this way, and negative to the right.
fn side_of_line(stall: Figure, from: Cell, to: Cell) -> Int {
  ahead = cell(0, 0).toward(stall.facing)
  (to.column - from.column) * ahead.row - (to.row - from.row) * ahead.column
}

fn expect_one_row(from: Cell, to: Cell, path: [Cell]) {
  var market = Market()
  stroke = paint(edit market, :stalls, path)
  stalls = stalls_among(stroke.placed())
  sides = stalls.map(it => side_of_line(it, from, to))
  expect sides.all(it => it > 0) or sides.all(it => it < 0)

  // Nothing is in the way, and a stall opens at most two cells late.
  expect stroke.skipped().is_empty() and stalls.size >= 1 + from.distance_to(to) / 5
  for i in 1..stalls.size { expect stalls[i - 1].cell.distance_to(stalls[i].cell) <= 5 }
}

test "a straight row faces one side of itself, however the hand wobbles across it" (
  a: Spot,
  b: Spot,
  sways: [Sway; 24],
) {
  (from, to) = (cell(a.0, a.1), cell(b.0, b.1))
  if from == to { return }
  (line, aside) = (from.line_to(to), from.heading_to(to).across()[0])
  expect_one_row(from, to, [from] + wobbled(line[..line.size - 1], aside, sways) + [to])
}

// The corners and edges of a box, and the cells opposite them, make a line at every slant.
fn opposite_ends() -> (Cell, Cell) {
  step = each(0..36)
  (across, deep) = if step < 18 { (step - 9, -9) } else { (9, step - 27) }
  ends = (cell(across, 20 + deep), cell(-across, 20 - deep))
  if each(false, true) { (ends.1, ends.0) } else { ends }
}

test "at every slant, one cell's wobble turns nobody, wherever it comes and whichever way it goes" {
  set_time_limit(120s)
  (from, to) = opposite_ends()
  line = path_through([from, to])
  for at in 1..line.size - 1 {
    for side in Side.all {
      expect_one_row(from, to, line[..at] + [line[at].toward(side)] + line[at + 1..])
    }
  }
}

test "at every slant, a line that's straight on the screen faces one side of itself" {
  (from, to) = opposite_ends()
  (start, end, moves) = (middle_of(from), middle_of(to), each(2, 9, 40, 300))
  path = shapes.spaced(0.0, 1.0, moves).map(share => cell_under(start + (end - start) * share))
  expect_one_row(from, to, path)
}

test "a lane, a walker or another row still turns a seller, and those after follow" {
  var market =
    each(market_of([], lanes: [cell(0, 23)]), market_of([walker(0, 23)]), market_of([stall(0, 26)]))

  slant = each(0, 6)
  row = stalls_among(
    paint(edit market, :stalls, [cell(-9, 20 - slant), cell(9, 20 + slant)]).placed()
  )
  expect row.map(it => it.facing) == [Side.near, :near, :near, :far, :far, :far, :far]
}

test "a stroke that doubles back makes two rows that face each other" {
  (slant, gap, sign) = (each(0, 4, 8), each(6, 8), each(-1, 1))
  corners = [(-9, 24), (9, 24 + slant), (9, 24 + slant - gap), (-9, 24 - gap)].map(
    ((column, row)) => cell(sign * column, row)
  )
  var market = Market()
  stroke = paint(edit market, :stalls, path_through(corners))
  stalls = stalls_among(stroke.placed()).filter(it => it.cell.column * sign < 6)
  half = stalls.count(it => it.facing == :near)
  expect 4 <= half <= stalls.size - 4 and stalls[half..].all(it => it.facing == :far)
}

test "a zigzag at the start of a steep row isn't taken for a corner" {
  path = cells_at([(4, 9), (4, 12), (1, 13), (2, 14), (0, 17)])
  expect_one_row(path[0], path[4], path)
}
