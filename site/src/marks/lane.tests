import random
import ../figure { Kind }
import ../ground { Side }
import ../helpers {
  block, cell, market_of, packed_corner, paint, path_through, reach_of, shopper, stall, talker,
  walker,
}
import ../models { is_own_shopper, is_reached }
import ../remarks
import ../stroke { Stroke }

fn lane_of(stroke: Stroke) -> Lane {
  if stroke.work is :lane(lane) { lane } else { panic("that wasn't the Lane brush") }
}

test "a seller turns right round, and keeps their place and their look" {
  facing = Side.all[each(0..4)]
  seller = Figure { ..stall(0, 20, facing: facing), look: 77 }
  var market = market_of([seller], lanes: [seller.cell.toward(facing, steps: -each(2..=4))])
  turned = Figure { ..seller, facing: facing.opposite() }
  expect turn_sellers_round(edit market) == [turned] and market.figures == [turned]
}

test "a seller stays as they are with a lane in front too, or one that's beside or too far behind" {
  lanes: List<Cell> = each([cell(0, 12), cell(0, 6)], [cell(2, 10), cell(1, 12)], [cell(0, 15)])
  var market = market_of([stall(0, 10)], lanes: lanes)
  expect turn_sellers_round(edit market).is_empty() and market.figures == [stall(0, 10)]
}

test "a seller's own shoppers leave, with whoever is at the new counter, and nobody else does" {
  in_the_way = Figure { kind: each(Kind.walker, :talker, :shopper), cell: cell(0, 12) }
  others: List<Figure> = [walker(1, 12), talker(1, 8), shopper(2, 8, :far)]
  var market =
    market_of([shopper(-1, 8, :far), in_the_way, stall(0, 10)] + others, lanes: [cell(0, 14)])
  _ = turn_sellers_round(edit market)
  expect market.figures == [stall(0, 10, facing: :far)] + others
}

test "if no walk would lead to the new counter, the seller doesn't turn, and nobody leaves" {
  people: List<Figure> = [
    shopper(1, 8, :far), walker(0, 12), walker(-1, 12), walker(1, 12), walker(0, 13),
  ]
  var market = market_of([stall(0, 10)] + people, lanes: [cell(0, 14)])
  expect turn_sellers_round(edit market).is_empty() and market.figures == [stall(0, 10)] + people
}

test "a seller turns once another's shopper has left the way, whichever of them was painted first" {
  // The shopper at (1, 12) is all that shuts in the cell behind the first stall.
  figures: List<Figure> = [
    stall(0, 10), stall(2, 14), shopper(1, 12, :far), walker(-1, 12), walker(0, 13),
  ]
  var market = market_of(each(figures, figures.reversed()), lanes: [cell(0, 12), cell(2, 16)])
  expect turn_sellers_round(edit market) == [stall(2, 14, facing: :far), stall(0, 10, facing: :far)]
}

test "any Lane stroke turns a seller who can now turn, even one that lays no lane" {
  var market = market_of([stall(0, 10)], lanes: block(cell(-1, 12), cell(1, 14)))
  spot = each(cell(0, 13), cell(12, 30), cell(0, 80))
  expect remarks.about(paint(edit market, :lane, [spot])) == "Lane laid. Turned 1 seller."
}

test "shoppers come to the turned stalls, and to no others" {
  var market = market_of([-9, -6, -3, 0, 3, 6, 9].map(column => stall(column, 10)) + [stall(0, 30)])
  _ = paint(edit market, :lane, [cell(-12, 13), cell(12, 13)], seed: each(0..5))
  shoppers = market.figures.filter(figure => figure.kind == :shopper)
  expect not shoppers.is_empty() and shoppers.all(it => it.cell.row == 12 and it.facing == :near)
}

test "Lane and Sand reach one cell from their path, wherever it goes" (a: (i8, i8), b: (i8, i8)) {
  [from, to] = [a, b].map(((column, row)) => cell(column / 4, row / 3)) else return
  var market = Market()
  laid = paint(edit market, :lane, [from, to])
  expect market.lanes == Set.of(reach_of(path_through([from, to])))
  expect lane_of(laid).new_cells == market.lanes.size

  left = market.lanes.filter(it => it.distance_to(to) > 1)
  _ = paint(edit market, :sand, [to])
  expect market.lanes == left
}

test "a cleared stall takes just the shoppers who stand right at its counter and face it" {
  facing = Side.all[each(0..4)]
  doomed = stall(0, 20, facing: facing)
  (front, sideways) = (doomed.doorstep(), facing.across()[0])
  own = Figure { kind: :shopper, cell: front.toward(sideways), facing: facing.opposite() }
  at_counter = Figure { ..own, cell: front.toward(sideways, steps: -1) }
  bystander = each(
    Figure { ..at_counter, kind: :walker },
    Figure { ..at_counter, kind: :talker },
    Figure { ..at_counter, facing },
    Figure { ..own, cell: front.toward(sideways, steps: 2) },
    Figure { ..own, cell: own.cell.toward(facing) },
    Figure { ..own, cell: doomed.cell.toward(facing, steps: -2), facing },
  )

  var market = market_of([own, doomed, bystander])
  expect lane_of(paint(edit market, :lane, [doomed.cell.toward(facing, steps: -2)])).stalls_cleared
    == 1
  expect market.figures == [bystander]
}

test "a lane takes only the people of a group whom it touches, and no shopper or walker" {
  figures = [talker(-1, 7), talker(1, 7), stall(-3, 10), shopper(-2, 8, :far), walker(-3, 6)]
  var market = market_of(figures)
  expect lane_of(paint(edit market, :lane, [cell(-2, 7)])).stalls_cleared == 0
  expect market.figures == figures[1..]
}

// The rest is a plain model of a Lane stroke, which goes by the rules in README.md.

fn ahead(stall: Figure, steps: Int) -> Cell { stall.cell.toward(stall.facing, steps: steps) }

fn sees_lane(figures: [Figure], lanes: [Cell], stall: Figure) -> Bool {
  for steps in 2..=4 {
    spot = ahead(stall, steps)
    if not spot.is_in_square() or figures.any(it => it.kind == :stall and it.covers(spot)) { break }
    if lanes.has(spot) { return true }
  }

  false
}

// The figures after one more seller has turned. It tries the last first, unlike the real code.
fn turn_one(figures: [Figure], lanes: [Cell]) -> List<Figure>? {
  for stall in figures.filter(it => it.kind == :stall).reversed() {
    about = Figure { ..stall, facing: stall.facing.opposite() }
    if sees_lane(figures, lanes, stall) or not sees_lane(figures, lanes, about) { continue }
    after = figures
      .filter(it => not is_own_shopper(it, stall) and it.cell != ahead(about, 2))
      .map(it => if it == stall { about } else { it })
    if is_reached(after, ahead(about, 2)) { return after }
  }

  none
}

test "a Lane stroke through a packed market agrees with a plain model" (seed: u16) {
  set_time_limit(120s)
  var rng = random.new(seed)
  var market = packed_corner(edit rng)
  (from, to) = (cell(rng.below(22), rng.below(17) - 1), cell(rng.below(22), rng.below(17) - 1))

  lanes = market.lanes.keys() + reach_of(path_through([from, to]))
  touched =
    market.figures.filter(it => it.kind is :stall | :talker and lanes.any(spot => it.covers(spot)))
  cleared = touched.filter(it => it.kind == :stall)
  spared = market.figures.filter(
    it => not touched.has(it) and not cleared.any(stall => is_own_shopper(it, stall))
  )
  var model = copy spared
  while turn_one(model, lanes) is some(after) { model = after }
  turned = model.filter(it => not spared.has(it))

  stroke = paint(edit market, :lane, [from, to], seed: seed)
  expect market.lanes == Set.of(lanes) and market.figures == model + stroke.placed()
  expect lane_of(stroke).stalls_cleared == cleared.size
    and lane_of(stroke).sellers_turned == turned.size
  expect stroke.placed().all(person => turned.any(stall => is_own_shopper(person, stall)))
  expect turn_one(market.figures, lanes) is none
}
