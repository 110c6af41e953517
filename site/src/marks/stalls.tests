import random
import ../figure { Figure, Kind }
import ../helpers { block, cell, market_of, paint, path_through, stall, stalls_among, walker }

test "stalls stand side by side in a straight row, though the hand wobbles" {
  var market = Market()
  _ = paint(edit market, :stalls, [cell(0, 10), cell(3, 11), cell(6, 9), cell(10, 10)])
  expect stalls_among(market.figures) == [stall(0, 10), stall(3, 10), stall(6, 10), stall(9, 10)]
}

test "a second row faces the first across the aisle" {
  var market = Market()
  _ = paint(edit market, :stalls, [cell(0, 16), cell(6, 16)])
  second = paint(edit market, :stalls, [cell(0, 9), cell(6, 9)])
  expect stalls_among(second.placed()) == [0, 3, 6].map(column => stall(column, 9, facing: :far))
}

test "a row from wall to wall skips the stall that would close it" {
  var market = Market()
  stroke = paint(edit market, :stalls, [cell(-18, 10), cell(18, 10)])
  expect stalls_among(stroke.placed()).size == 12
  expect stalls_among(stroke.skipped()) == [stall(18, 10, facing: :far)]
}

test "shoppers stand at the counters, and face them" {
  var market = Market()
  _ = paint(edit market, :stalls, [cell(-9, 10), cell(9, 10)])
  shoppers = market.figures.filter(figure => figure.kind == :shopper)
  expect not shoppers.is_empty()
  expect shoppers.all(shopper => shopper.cell.row == 8 and shopper.facing == :far)
}

test "a row that runs into the distance is straight too, and faces the middle of the square" {
  var market = Market()
  _ = paint(edit market, :stalls, [cell(-8, 5), cell(-7, 8), cell(-9, 11), cell(-8, 15)])
  expect stalls_among(market.figures) == [5, 8, 11, 14].map(row => stall(-8, row, facing: :right))
}

test "a row goes on facing the way that its first stall does" {
  var market = market_of([stall(0, 16)])
  row = paint(edit market, :stalls, [cell(0, 9), cell(9, 9)])
  expect stalls_among(row.placed()) == [0, 3, 6, 9].map(column => stall(column, 9, facing: :far))
}

test "a stall that couldn't be reached on its best side is skipped, even if the other would do" {
  talkers = [8, 12].map(row => Figure { ..walker(0, row), kind: :talker })
  var market = market_of(talkers[..each(1, 2)])
  skipped = paint(edit market, :stalls, [cell(0, 10)])
  expect skipped.placed().is_empty() and stalls_among(skipped.skipped()) == [stall(0, 10)]
}

test "a stall with both sides ruled out counts as skipped only if there was room for it" {
  stalls = [stall(0, 7), stall(0, 13, facing: :far)]
  var market = market_of(stalls)
  expect stalls_among(paint(edit market, :stalls, [cell(0, 10)]).skipped()) == [stall(0, 10)]
  expect market.place(walker(1, 10)) == :placed
  expect paint(edit market, :stalls, [cell(0, 10)]).skipped().is_empty()
  expect stalls_among(market.figures) == stalls
}

test "whoever is in the aisle, a row faces it, and has a stall wherever one can open" (
  heading: Side,
  seed: u16,
) {
  // In an empty square, a row from here faces the sketcher or the middle.
  (start, aisle) = (cell(-6, 20), if heading is :left | :right { Side.near } else { Side.right })
  line = List.filled_by(13, i => start.toward(heading, steps: i))
  var rng = random.new(seed), market = Market()
  for _ in 0..rng.below(16) {
    spot = line[rng.below(line.size)].toward(aisle, steps: 1 + rng.below(3))
    _ = market.place(Figure { kind: [Kind.walker, :talker, :shopper][rng.below(3)], cell: spot })
  }

  var model = copy market, skipped = List<Cell>()
  for spot in line {
    outcome = model.place(stall(spot.column, spot.row, facing: aisle))
    if outcome == :blocks_way and skipped.all(it => it.distance_to(spot) > 2) { skipped.push(spot) }
  }

  row = paint(edit market, :stalls, line)
  expect stalls_among(market.figures) == stalls_among(model.figures)
  expect row.skipped().map(it => it.cell) == skipped
}

test "a row has no gap and no seller turned sideways, though the hand slips as it sets off" {
  var market = Market()
  stroke = paint(edit market, :stalls, [cell(0, 10), cell(0, 11), cell(9, 11)])
  expect stalls_among(market.figures) == [0, 3, 6, 9].map(column => stall(column, 10))
  expect stroke.skipped().is_empty()
}

test "a row that turns a corner turns its sellers too" {
  var market = Market()
  _ = paint(edit market, :stalls, path_through([cell(0, 10), cell(6, 10), cell(6, 16)]))
  expect stalls_among(market.figures).map(it => it.facing)
    == [Side.near, :near, :near, :left, :left]
}

test "a distant row keeps its heading, though the hand strays over five thin rows" {
  var market = Market()
  _ = paint(edit market, :stalls, [cell(0, 30), cell(3, 30), cell(6, 35), cell(12, 35)])
  expect stalls_among(market.figures).size >= 4
  expect stalls_among(market.figures).all(it => it.facing is :near | :far)
}

test "a row skips the stall that would stand on a lane, and carries on beyond it" {
  var market = market_of([], lanes: block(cell(-1, 0), cell(1, 41)))
  row = paint(edit market, :stalls, [cell(-9, 10), cell(9, 10)])
  expect stalls_among(market.figures) == [-9, -6, -3, 3, 6, 9].map(column => stall(column, 10))
  expect row.skipped().map(it => it.cell) == [cell(0, 10)]
}
