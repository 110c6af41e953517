import random
import ../ground { Cell, entrances }
import ../helpers { cell, market_of, packed_corner, paint, shopper, stall, talker, walker }
import ../models { is_own_shopper, is_reached }

// The side that the first of these figures turns to.
fn next_side(figures: [Figure], lanes: [Cell] = []) -> Side? {
  var market = market_of(figures, lanes: lanes)
  turn_clockwise(edit market, figures[0])?.facing
}

test "a stall goes round by quarters, with a shopper at each end of its counter" {
  seller = Figure { ..stall(0, 10), look: 77 }
  var market = market_of([
    Figure { ..shopper(-1, 8, :far), look: 1 },
    seller,
    Figure { ..shopper(1, 8, :far), look: 2 },
  ])
  circle: List<(Side, Figure, Figure)> = [
    (:left, shopper(-2, 11, :right), shopper(-2, 9, :right)),
    (:far, shopper(1, 12, :near), shopper(-1, 12, :near)),
    (:right, shopper(2, 9, :left), shopper(2, 11, :left)),
    (:near, shopper(-1, 8, :far), shopper(1, 8, :far)),
  ]
  for (facing, first, second) in circle {
    (was, now) = (market.figures[1], Figure { ..seller, facing })
    expect turn_clockwise(edit market, was) == now
    expect market.figures == [Figure { ..first, look: 1 }, now, Figure { ..second, look: 2 }]
  }
}

test "whoever isn't the stall's own shopper stays where they are" {
  bystander = each(
    Figure { ..walker(1, 8), facing: :far },
    Figure { ..talker(1, 8), facing: :far },
    shopper(1, 8, :left),
    shopper(2, 8, :far),
    shopper(-2, 9, :right),
  )
  var market = market_of([stall(0, 10), bystander])
  _ = turn_clockwise(edit market, stall(0, 10))
  expect market.figures == [stall(0, 10, facing: :left), bystander]
}

test "a side is passed over for a wall or a stall in front of the counter's middle" {
  expect next_side([stall(8, 1, facing: :right)]) == :left
  expect next_side([stall(-18, 10)]) == :far
  expect next_side([stall(0, 10), stall(-3, each(9..=11))]) == :far
  expect next_side([stall(0, 10), stall(-3, 12)]) == :left
  expect next_side([stall(0, 10), stall(-3, 10), stall(0, 13, facing: :far)]) == :right
}

test "a side is passed over if someone stands at the counter, or no walk would lead there" {
  in_the_way: List<Figure> = each(
    [walker(-2, 10)],
    [talker(-2, 10)],
    [shopper(-2, 10, :far)],
    [walker(-2, 9), walker(-3, 10), walker(-2, 11)],
    [walker(-2, 9), walker(-3, 10), shopper(-1, 8, :far)],
  )
  expect next_side([stall(0, 10)] + in_the_way) == :far
}

test "a side is passed over if a shopper would have no room there" {
  expect next_side([stall(0, 10), shopper(-1, 8, :far), each(walker(-2, 11), stall(-3, 12))])
    == :far

  // The wall steps out between rows 8 and 9, so only one end of this counter has ground before it.
  expect next_side([stall(17, 9, facing: :far)]) == :right
  expect next_side([stall(17, 9, facing: :far), shopper(18, 11, :near)]) == :near
}

test "a side is passed over if a shopper would stand in an entrance, or at another's counter" {
  expect next_side([stall(1, 2, facing: :right), shopper(3, 1, :left)]) == :left
  expect next_side([stall(0, 10), shopper(-1, 8, :far), stall(-4, 11, facing: :right)]) == :far
}

test "a shopper who goes round may open the way to the new counter" {
  yard: List<Figure> = [walker(-3, 10), walker(-3, 9), walker(-3, 8), walker(-2, 7)]
  expect next_side([stall(0, 10), shopper(-1, 8, :far)] + yard) == :left
}

test "lanes neither draw a seller nor hold one" {
  expect next_side([stall(0, 10)], lanes: [cell(0, 10).toward(Side.all[each(0..4)], steps: 2)])
    == :left
}

test "Turn takes any of a stall's nine cells, and none around them" {
  spot = cell(each(-2..=2), each(8..=12))
  var market = market_of([shopper(-1, 8, :far), stall(0, 10)])
  is_on_mat = spot.distance_to(cell(0, 10)) <= 1
  :turn(outcome) = paint(edit market, :turn, [spot]).work else panic("that wasn't Turn")
  expect outcome == if is_on_mat { Turn.turned } else { :missed }
  expect market.figures[1].facing == if is_on_mat { Side.left } else { :near }
}

// The rest is a plain model, which turns the ground about the stall's middle.

fn spun(spot: Cell, middle: Cell, quarters: Int) -> Cell {
  if quarters == 0 { return spot }
  once = cell(middle.column + spot.row - middle.row, middle.row + middle.column - spot.column)
  spun(once, middle, quarters - 1)
}

fn after_quarters(figures: [Figure], seller: Figure, quarters: Int) -> List<Figure>? {
  var after = List<Figure>()
  for figure in figures {
    own_quarters = if figure == seller or is_own_shopper(figure, seller) { quarters } else { 0 }
    spot = spun(figure.cell, seller.cell, own_quarters)
    if not spot.is_in_square() { return none }
    ahead = spun(figure.cell.toward(figure.facing), seller.cell, own_quarters)
    after.push(Figure { ..figure, cell: spot, facing: spot.heading_to(ahead) })
  }

  taken = after.flat_map(it => it.footprint())
  goals = entrances + after.filter(it => it.kind == :stall).map(it => it.doorstep())
  if Set.of(taken).size < taken.size or goals.any(goal => taken.has(goal)) { return none }
  if goals.all(goal => is_reached(after, goal)) { after } else { none }
}

test "turns in a packed market agree with a plain model" (seed: u16) {
  set_time_limit(120s)
  var rng = random.new(seed)
  var market = packed_corner(edit rng)
  lanes = copy market.lanes
  for _ in 0..4 {
    stalls = market.figures.filter(it => it.kind == :stall)
    seller = stalls[rng.below(stalls.size)]
    model = [1, 2, 3].filter_map(quarters => after_quarters(market.figures, seller, quarters))
    expected = model.first() else market.figures

    expect (turn_clockwise(edit market, seller) is none) == model.is_empty()
    expect market.figures == expected and market.lanes == lanes
  }
}
