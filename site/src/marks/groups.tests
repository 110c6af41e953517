import ../helpers { cell, market_of, paint, stall, walker }

test "a group is two to five people who face inward" {
  var market = Market()
  middle = cell(0, 20)
  _ = paint(edit market, :groups, [middle], seed: each(0..10))
  expect 2 <= market.figures.size <= 5
  expect market.figures.all(it => it.kind == :talker and it.facing == it.cell.heading_to(middle))
}

test "nobody is left chatting alone" {
  // These stalls leave room for just one of the ring.
  stalls = [stall(-1, 21, facing: :far), stall(1, 18)]
  var market = market_of(stalls)
  expect paint(edit market, :groups, [cell(0, 20)]).placed().is_empty()
  expect market.figures == stalls
}

test "a sweep of the groups brush leaves one every six cells" {
  var market = Market()
  _ = paint(edit market, :groups, [cell(-6, 20), cell(8, 20)])
  expect market.figures.filter(it => it.facing == :right).map(it => it.cell.column) == [-7, -1, 5]
}

test "two people don't chat from opposite sides of a stall" {
  var market = market_of([stall(0, 20)])
  expect paint(edit market, :groups, [cell(0, 20)], seed: each(0..40)).placed().is_empty()
}

test "whichever of a group's places are taken, everyone who joins it has someone close by" {
  middle = cell(0, 20)
  places = ring.map(((across, deep, _, _)) => walker(across, middle.row + deep))
  var bystanders = List<Figure>()
  for place in places {
    if each(false, true) { bystanders.push(place) }
  }

  for seed in 0..30 {
    var market = market_of(bystanders)
    group = paint(edit market, :groups, [middle], seed: seed).placed()
    expect group.all(a => group.any(b => 1 <= a.cell.distance_to(b.cell) <= 2))
  }
}

test "a group leaves out whoever would stand on a lane, and counts them" {
  var market = market_of([], lanes: [cell(1, 20)])
  group = paint(edit market, :groups, [cell(0, 20)])
  expect group.placed().size >= 2 and group.skipped().map(it => it.cell) == [cell(1, 20)]
}
