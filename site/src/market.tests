import ./helpers { cell, market_of, stall, talker, walker }

test "a figure is skipped if any of its cells is taken" {
  var market = Market()
  expect market.place(stall(0, 5)) == :placed
  expect market.place(stall(2, 7)) == :no_room
  expect market.place(walker(1, 6)) == :no_room
  expect market.place(walker(2, 6)) == :placed
  expect market.place(walker(2, 6)) == :no_room
  expect market.figures == [stall(0, 5), walker(2, 6)]
}

test "a stall can't hang over the edge of the square" {
  var market = Market()
  expect market.place(stall(17, 4)) == :no_room
  expect market.place(stall(16, 4)) == :placed
}

test "a stall is skipped if it would stand on another's doorstep" {
  var market = Market()
  expect market.place(stall(0, 8)) == :placed
  expect market.place(stall(1, 5)) == :blocks_way
  expect market.place(stall(2, 5)) == :placed
}

test "a stall is skipped if it would close the yard that another faces" {
  var market = Market()
  for figure in [stall(0, 13), stall(-3, 10, facing: :left), stall(3, 10, facing: :right)] {
    expect market.place(figure) == :placed
  }

  expect market.place(stall(0, 7)) == :blocks_way
  expect market.place(stall(1, 7)) == :placed
}

test "a row across the whole square is left with a gap" {
  var market = Market()
  for column in 2..18 by 3 {
    expect market.place(stall(-column, 7)) == :placed
    expect market.place(stall(column, 7)) == :placed
  }

  expect market.place(walker(0, 7)) == :blocks_way
}

test "nobody may stand in an entrance, and no stall may face a wall" {
  var market = Market()
  for entrance in entrances {
    expect market.place(walker(entrance.column, entrance.row)) == :blocks_way
  }

  expect market.place(stall(8, 1)) == :blocks_way
  expect market.place(stall(8, 1, facing: :far)) == :placed
}

test "a list that breaks a rule makes no market" {
  expect Market.of([stall(0, 5), walker(1, 5)]) is none
  expect Market.of([stall(0, 5), walker(0, 3)]) is none
  expect Market.of([stall(0, 5), walker(1, 3)]) is not none
}

test "walkers and shoppers may stand on a lane, but no stall or chatting person" {
  var market = market_of([], lanes: [cell(0, 5), cell(1, 5)])
  expect market.place(stall(each(-1..=2), each(4..=6))) == :on_lane
  expect market.place(talker(0, 5)) == :on_lane
  expect market.place(walker(0, 5)) == :placed
  expect market.place(Figure { kind: :shopper, cell: cell(1, 5) }) == :placed
  expect market.place(talker(0, 5)) == :no_room
  expect market.place(stall(0, 7)) == :blocks_way and market.place(stall(3, 5)) == :placed
}
