import ./helpers { stall, walker }

test "a figure is skipped if any of its cells is taken" {
  var market = Market()
  expect market.place(stall(0, 5)) == :placed
  expect market.place(stall(2, 7)) == :no_room
  expect market.place(walker(1, 6)) == :no_room
  expect market.place(walker(2, 6)) == :placed
  expect market.place(walker(2, 6)) == :no_room
  expect market.figures == [stall(0, 5), walker(2, 6)]
}

test "a stall can't hang over the edge of the square" {
  var market = Market()
  expect market.place(stall(17, 4)) == :no_room
  expect market.place(stall(16, 4)) == :placed
}
