import random
import ./figure { Kind }
import ./helpers {
  Sway, block, cell, market_of, paint, path_through, reach_of, shopper, stall, stalls_among, talker,
  walker,
}

test "stalls stand side by side in a straight row, though the hand wobbles" {
  var market = Market()
  _ = paint(edit market, :stalls, [cell(0, 10), cell(3, 11), cell(6, 9), cell(10, 10)])
  expect stalls_among(market.figures) == [stall(0, 10), stall(3, 10), stall(6, 10), stall(9, 10)]
}

test "a second row faces the first across the aisle" {
  var market = Market()
  _ = paint(edit market, :stalls, [cell(0, 16), cell(6, 16)])
  second = paint(edit market, :stalls, [cell(0, 9), cell(6, 9)])
  expect stalls_among(second.placed()) == [0, 3, 6].map(column => stall(column, 9, facing: :far))
}

test "a row from wall to wall skips the stall that would close it" {
  var market = Market()
  stroke = paint(edit market, :stalls, [cell(-18, 10), cell(18, 10)])
  expect stalls_among(stroke.placed()).size == 12
  expect stalls_among(stroke.skipped()) == [stall(18, 10, facing: :far)]
}

test "shoppers stand at the counters, and face them" {
  var market = Market()
  _ = paint(edit market, :stalls, [cell(-9, 10), cell(9, 10)])
  shoppers = market.figures.filter(figure => figure.kind == :shopper)
  expect not shoppers.is_empty()
  expect shoppers.all(shopper => shopper.cell.row == 8 and shopper.facing == :far)
}

test "walkers keep near the stroke, and go its way" {
  var market = Market()
  _ = paint(edit market, :walkers, [cell(10, 20), cell(-10, 20)], seed: each(0..5))
  expect market.figures.size >= 8
  expect market.figures.all(
    it => it.kind == :walker and it.facing == :left and 19 <= it.cell.row <= 21
  )
}

test "a group is two to five people who face inward" {
  var market = Market()
  middle = cell(0, 20)
  _ = paint(edit market, :groups, [middle], seed: each(0..10))
  expect 2 <= market.figures.size <= 5
  expect market.figures.all(it => it.kind == :talker and it.facing == it.cell.heading_to(middle))
}

test "nobody is left chatting alone" {
  // These stalls leave room for just one of the ring.
  stalls = [stall(-1, 21, facing: :far), stall(1, 18)]
  var market = market_of(stalls)
  expect paint(edit market, :groups, [cell(0, 20)]).placed().is_empty()
  expect market.figures == stalls
}

test "a stroke may wander anywhere, and reports just what it placed" (
  mark: Mark,
  a: (i8, i8),
  b: (i8, i8),
) {
  var market = Market()
  cells = [a, b, a].map(((column, row)) => cell(column / 4, row / 3))
  expect paint(edit market, mark, cells).placed() == market.figures
}

test "the eraser takes what it touches, and nothing else" {
  figures = [stall(-2, 10), walker(1, 11), walker(2, 10), stall(0, 7)]
  var market = market_of(figures)
  expect paint(edit market, :eraser, [cell(0, 10)]).erased == 2
  expect market.figures == figures[2..]
}

test "a row that runs into the distance is straight too, and faces the middle of the square" {
  var market = Market()
  _ = paint(edit market, :stalls, [cell(-8, 5), cell(-7, 8), cell(-9, 11), cell(-8, 15)])
  expect stalls_among(market.figures) == [5, 8, 11, 14].map(row => stall(-8, row, facing: :right))
}

test "a row goes on facing the way that its first stall does" {
  var market = market_of([stall(0, 16)])
  row = paint(edit market, :stalls, [cell(0, 9), cell(9, 9)])
  expect stalls_among(row.placed()) == [0, 3, 6, 9].map(column => stall(column, 9, facing: :far))
}

test "a stall that couldn't be reached on its best side is skipped, even if the other would do" {
  talkers = [8, 12].map(row => Figure { ..walker(0, row), kind: :talker })
  var market = market_of(talkers[..each(1, 2)])
  skipped = paint(edit market, :stalls, [cell(0, 10)])
  expect skipped.placed().is_empty() and stalls_among(skipped.skipped()) == [stall(0, 10)]
}

test "a stall with both sides ruled out counts as skipped only if there was room for it" {
  stalls = [stall(0, 7), stall(0, 13, facing: :far)]
  var market = market_of(stalls)
  expect stalls_among(paint(edit market, :stalls, [cell(0, 10)]).skipped()) == [stall(0, 10)]
  expect market.place(walker(1, 10)) == :placed
  expect paint(edit market, :stalls, [cell(0, 10)]).skipped().is_empty()
  expect stalls_among(market.figures) == stalls
}

test "whoever is in the aisle, a row faces it, and has a stall wherever one can open" (
  heading: Side,
  seed: u16,
) {
  // In an empty square, a row from here faces the sketcher or the middle.
  (start, aisle) = (cell(-6, 20), if heading is :left | :right { Side.near } else { Side.right })
  line = List.filled_by(13, i => start.toward(heading, steps: i))
  var rng = random.new(seed), market = Market()
  for _ in 0..rng.below(16) {
    spot = line[rng.below(line.size)].toward(aisle, steps: 1 + rng.below(3))
    _ = market.place(Figure { kind: [Kind.walker, :talker, :shopper][rng.below(3)], cell: spot })
  }

  var model = copy market, skipped = List<Cell>()
  for spot in line {
    outcome = model.place(stall(spot.column, spot.row, facing: aisle))
    if outcome == :blocks_way and skipped.all(it => it.distance_to(spot) > 2) { skipped.push(spot) }
  }

  row = paint(edit market, :stalls, line)
  expect stalls_among(market.figures) == stalls_among(model.figures)
  expect row.skipped().map(it => it.cell) == skipped
}

test "walkers go the stroke's way, whichever that is" {
  var market = Market()
  heading = each(Side.near, Side.far, Side.left, Side.right)
  _ = paint(edit market, :walkers, [cell(3, 20), cell(3, 20).toward(heading, steps: 12)])
  expect market.figures.size >= 5 and market.figures.all(it => it.facing == heading)
}

test "a sweep of the groups brush leaves one every six cells" {
  var market = Market()
  _ = paint(edit market, :groups, [cell(-6, 20), cell(8, 20)])
  expect market.figures.filter(it => it.facing == :right).map(it => it.cell.column) == [-7, -1, 5]
}

test "the eraser misses nothing when the pointer jumps" {
  figures = [walker(-11, 10), stall(0, 12), walker(4, 8), walker(11, 9)]
  var market = market_of(figures)
  expect paint(edit market, :eraser, [cell(-10, 10), cell(10, 10)]).erased == 3
  expect market.figures == [walker(4, 8)]
}

test "a row has no gap and no seller turned sideways, though the hand slips as it sets off" {
  var market = Market()
  stroke = paint(edit market, :stalls, [cell(0, 10), cell(0, 11), cell(9, 11)])
  expect stalls_among(market.figures) == [0, 3, 6, 9].map(column => stall(column, 10))
  expect stroke.skipped().is_empty()
}

// At each move, the hand may go on a cell, and may sway.
type Moves = List<(Bool, Sway)> where it.size <= 12

test "however the hand wobbles, sellers face across its line and walkers go along it" (
  heading: Side,
  moves: Moves,
  is_slow: Bool,
) {
  var on_line = cell(0, 20), market = Market()
  var cells: List<Cell> = [on_line]
  for (goes_on, sway) in moves {
    if goes_on { on_line = on_line.toward(heading) }
    cells.push(on_line.toward(heading.across()[0], steps: sway))
  }

  cells.push(on_line.toward(heading, steps: 3))
  _ = paint(edit market, if is_slow { :stalls } else { :walkers }, cells)
  expect not market.figures.is_empty()
  expect stalls_among(market.figures).all(it => heading.across().has(it.facing))
  expect market.figures.all(it => it.kind != :walker or it.facing == heading)
}

test "a row that turns a corner turns its sellers too" {
  var market = Market()
  _ = paint(edit market, :stalls, path_through([cell(0, 10), cell(6, 10), cell(6, 16)]))
  expect stalls_among(market.figures).map(it => it.facing)
    == [Side.near, :near, :near, :left, :left]
}

test "two people don't chat from opposite sides of a stall" {
  var market = market_of([stall(0, 20)])
  expect paint(edit market, :groups, [cell(0, 20)], seed: each(0..40)).placed().is_empty()
}

test "whichever of a group's places are taken, everyone who joins it has someone close by" {
  middle = cell(0, 20)
  places = ring.map(((across, deep, _, _)) => walker(across, middle.row + deep))
  var bystanders = List<Figure>()
  for place in places {
    if each(false, true) { bystanders.push(place) }
  }

  for seed in 0..30 {
    var market = market_of(bystanders)
    group = paint(edit market, :groups, [middle], seed: seed).placed()
    expect group.all(a => group.any(b => 1 <= a.cell.distance_to(b.cell) <= 2))
  }
}

test "a distant row keeps its heading, though the hand strays over five thin rows" {
  var market = Market()
  _ = paint(edit market, :stalls, [cell(0, 30), cell(3, 30), cell(6, 35), cell(12, 35)])
  expect stalls_among(market.figures).size >= 4
  expect stalls_among(market.figures).all(it => it.facing is :near | :far)
}

test "a row skips the stall that would stand on a lane, and carries on beyond it" {
  var market = market_of([], lanes: block(cell(-1, 0), cell(1, 41)))
  row = paint(edit market, :stalls, [cell(-9, 10), cell(9, 10)])
  expect stalls_among(market.figures) == [-9, -6, -3, 3, 6, 9].map(column => stall(column, 10))
  expect row.skipped().map(it => it.cell) == [cell(0, 10)]
}

test "a group leaves out whoever would stand on a lane, and counts them" {
  var market = market_of([], lanes: [cell(1, 20)])
  group = paint(edit market, :groups, [cell(0, 20)])
  expect group.placed().size >= 2 and group.skipped().map(it => it.cell) == [cell(1, 20)]
}

test "Lane and Sand reach one cell from their path, wherever it goes" (a: (i8, i8), b: (i8, i8)) {
  [from, to] = [a, b].map(((column, row)) => cell(column / 4, row / 3)) else return
  var market = Market()
  laid = paint(edit market, :lane, [from, to])
  expect market.lanes == Set.of(reach_of(path_through([from, to])))
  expect laid.resurfaced == market.lanes.size

  left = market.lanes.filter(it => it.distance_to(to) > 1)
  _ = paint(edit market, :sand, [to])
  expect market.lanes == left
}

test "a cleared stall takes just the shoppers who stand right at its counter and face it" {
  facing = Side.all[each(0..4)]
  doomed = stall(0, 20, facing: facing)
  (front, sideways) = (doomed.doorstep(), facing.across()[0])
  own = Figure { kind: :shopper, cell: front.toward(sideways), facing: facing.opposite() }
  at_counter = Figure { ..own, cell: front.toward(sideways, steps: -1) }
  bystander = each(
    Figure { ..at_counter, kind: :walker },
    Figure { ..at_counter, kind: :talker },
    Figure { ..at_counter, facing },
    Figure { ..own, cell: front.toward(sideways, steps: 2) },
    Figure { ..own, cell: own.cell.toward(facing) },
    Figure { ..own, cell: doomed.cell.toward(facing, steps: -2), facing },
  )

  var market = market_of([own, doomed, bystander])
  expect paint(edit market, :lane, [doomed.cell.toward(facing, steps: -2)]).cleared == 1
  expect market.figures == [bystander]
}

test "a lane takes only the people of a group whom it touches, and no shopper or walker" {
  figures = [talker(-1, 7), talker(1, 7), stall(-3, 10), shopper(-2, 8, :far), walker(-3, 6)]
  var market = market_of(figures)
  expect paint(edit market, :lane, [cell(-2, 7)]).cleared == 0
  expect market.figures == figures[1..]
}

test "Turn takes any of a stall's nine cells, and none around them" {
  spot = cell(each(-2..=2), each(8..=12))
  var market = market_of([shopper(-1, 8, :far), stall(0, 10)])
  is_on_mat = spot.distance_to(cell(0, 10)) <= 1
  expect paint(edit market, :turn, [spot]).turned.size == if is_on_mat { 1 } else { 0 }
  expect market.figures[1].facing == if is_on_mat { Side.left } else { :near }
}
