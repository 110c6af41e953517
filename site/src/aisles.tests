import ./helpers { cell, stall, walker }

fn best(figures: [Figure], row: Int = 10, neighbor: Side? = none) -> Side {
  facings(figures, cell(0, row), :right, neighbor)[0]
}

test "in the open, a stall faces the sketcher or the middle of the square" {
  expect best([]) == :near
  expect facings([], cell(-6, 10), :far, none) == [Side.right, Side.left]
  expect facings([], cell(6, 10), :near, none) == [Side.left, Side.right]
}

test "a stall faces the front of another across an aisle, but not its back" {
  expect best([stall(0, 16)], neighbor: :near) == :far
  expect best([stall(0, 16, facing: :far)]) == :near
  expect best([stall(0, 5)]) == :far
}

test "a stall turns to a stream of walkers, and away from a wall" {
  expect best([walker(1, 13)]) == :far
  expect best([], row: 3) == :far
}

test "other things being equal, a stall faces the same way as its neighbor" {
  expect best([], neighbor: :far) == :far
}

test "the front of another stall counts for more than all else together" {
  // The near side has walkers, open ground, the neighbor's lead and the sketcher's eye.
  expect best([stall(0, each(14..=18)), walker(1, 7)], neighbor: :near) == :far
}

test "a seller looks six cells ahead, and takes no notice of people who stand about" {
  expect best([stall(0, 18)]) == :far and best([stall(0, 19)]) == :near
  expect best([Figure { ..walker(1, 13), kind: each(:talker, :shopper) }]) == :near
}
