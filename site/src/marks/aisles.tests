import ../helpers { cell, stall, walker }

fn best(figures: [Figure], row: Int = 10, kept_side: Side? = none, lanes: [Cell] = []) -> Side? {
  best_side(figures, Set.of(lanes), cell(0, row), :right, kept_side)
}

test "in the open, a stall faces the sketcher or the middle of the square" {
  expect best([]) == :near
  expect best_side([], Set(), cell(-6, 10), :far, none) == :right
  expect best_side([], Set(), cell(6, 10), :near, none) == :left
}

test "a stall faces the front of another across an aisle, but not its back" {
  expect best([stall(0, 16)], kept_side: :near) == :far
  expect best([stall(0, 16, facing: :far)]) == :near
  expect best([stall(0, 5)]) == :far
}

test "a stall turns to a stream of walkers, and away from a wall" {
  expect best([walker(1, 13)]) == :far
  expect best([], row: 3) == :far
}

test "other things being equal, a stall faces the same way as its neighbor" {
  expect best([], kept_side: :far) == :far
}

test "the front of another stall counts for more than all else together" {
  // The near side has walkers, open ground, the row's side and the sketcher's eye.
  expect best([stall(0, each(14..=18)), walker(1, 7)], kept_side: :near) == :far
}

test "a seller looks six cells ahead, and takes no notice of people who stand about" {
  expect best([stall(0, 18)]) == :far and best([stall(0, 19)]) == :near
  expect best([Figure { ..walker(1, 13), kind: each(:talker, :shopper) }]) == :near
}

test "a wall or a stall right at the counter rules a side out, though it scores higher" {
  expect best([stall(0, 5, facing: :left)], row: 1) == :far
  expect best([stall(each(-1..=1), 7), stall(0, 14, facing: :far)]) == :far
  expect best([stall(0, 4, facing: :left)], row: 1) is none
}

test "a tie goes to the near side, or to the left" {
  expect best([stall(0, 18, facing: :far)], kept_side: :far) == :near
  expect best_side([stall(8, 10)], Set(), cell(0, 10), :far, :right) == :left
}

test "a seller sees a lane in the three cells straight ahead of the counter's middle, and no other" {
  expect best([], lanes: [cell(0, each(12..=14))]) == :far
  expect best([], lanes: [cell(0, 15), cell(-1, 12), cell(1, 12), cell(2, 10)]) == :near
  expect best_side([], Set.of([cell(-10, 10)]), cell(-6, 10), :far, none) == :left
}

test "a lane counts for more than all else together, even the front of another stall" {
  // The near side has a stall's front, walkers, open ground, the row's side and the sketcher.
  expect best([stall(0, 2, facing: :far), walker(1, 7)], kept_side: :near, lanes: [cell(0, 12)])
    == :far
}

test "with a lane on both sides, the other preferences decide" {
  lanes = [cell(0, 6), cell(0, 12)]
  expect best([], lanes: lanes) == :near and best([stall(0, 16)], lanes: lanes) == :far
}
