// The Turn brush swivels one stall where it stands, and its shoppers go round with it.
import ../figure { Figure }
import ../ground { Cell, Side }
import ../market { Market, all_fit, is_walkable }
import ./aisles

// What came of a stroke. It's `missed` until the brush lifts on a stall, and `stuck` if that stall
// has no other side to face.
pub type Turn = missed | stuck | turned

pub fn turn_stall_at(edit market: Market, cell: Cell) -> Turn {
  claim only_turns(old market, market, cell)

  stall = aisles.stall_at(market.figures, cell) else return :missed
  if turn_clockwise(edit market, stall) is none { :stuck } else { :turned }
}

// Nothing differs but the way that the stall on this cell faces, and where its own shoppers stand.
pub spec fn only_turns(was: Market, now: Market, cell: Cell) -> Bool {
  identical(now.lanes, was.lanes)
    and now.figures.size == was.figures.size
    and every i in 0..was.figures.size {
      (before, after) = (was.figures[i], now.figures[i])
      if before.kind == :stall and before.covers(cell) {
        after == Figure { ..before, facing: after.facing }
      } else if was.figures.any(stall => stall.covers(cell) and before.shops_at(stall)) {
        after.kind == :shopper and after.look == before.look
      } else {
        after == before
      }
    }
}

// `after` is the same figure as `before`, once the stall faces this side.
spec fn goes_round(before: Figure, after: Figure, stall: Figure, side: Side) -> Bool {
  turned = Figure { ..stall, facing: side }
  if before == stall { return after == turned }
  if not before.shops_at(stall) { return after == before }
  after.look == before.look and after.shops_at(turned) and every steps in -1..=1 {
    (before.cell == stall.doorstep().toward(stall.facing.clockwise(), steps: steps))
      == (after.cell == turned.doorstep().toward(side.clockwise(), steps: steps))
  }
}

spec fn all_go_round(was: [Figure], now: [Figure], stall: Figure, side: Side) -> Bool {
  now.size == was.size and every i in 0..was.size { goes_round(was[i], now[i], stall, side) }
}

spec data Crowd { figures: [Figure] }

// With the stall facing this side, everyone would have room and there would be a way through.
// Lanes play no part in it.
spec fn can_face(figures: [Figure], stall: Figure, side: Side) -> Bool {
  any crowd: Crowd {
    all_go_round(figures, crowd.figures, stall, side)
      and all_fit(crowd.figures)
      and is_walkable(crowd.figures)
  }
}

spec fn next_free_side(figures: [Figure], stall: Figure) -> Side? {
  first = stall.facing.clockwise()
  (second, third) = (first.clockwise(), first.clockwise().clockwise())
  if can_face(figures, stall, first) { return first }
  if can_face(figures, stall, second) { return second }
  if can_face(figures, stall, third) { third } else { none }
}

// Turns the stall to the next side that it can face. Returns it as it now stands, or none if every
// other side is passed over.
fn turn_clockwise(edit market: Market, stall: Figure) -> Figure? {
  require stall.kind == :stall and market.figures.has(stall)
  claim result?.facing == next_free_side(old market.figures, stall)
  claim if result is some(turned) {
    all_go_round(old market.figures, market.figures, stall, turned.facing)
  } else {
    identical(market, old market)
  }

  // Whatever the rule says, nobody is lost, and nobody else is moved.
  claim every cell: Cell {
    if stall.covers(cell) { only_turns(old market, market, cell) }
  }

  sides = [stall.facing.clockwise(), stall.facing.opposite(), stall.facing.counterclockwise()]
  for tried, side in sides {
    invariant every other in sides[..tried] { not can_face(market.figures, stall, other) }

    market = with_stall_facing(market, stall, side) else continue
    return Figure { ..stall, facing: side }
  }

  none
}

// The market's own rules refuse a wall or a stall at the counter, and anyone who's in the way.
fn with_stall_facing(market: Market, stall: Figure, side: Side) -> Market? {
  require stall.kind == :stall
  claim (result is not none) == can_face(market.figures, stall, side)
  claim if result is some(after) {
    all_go_round(market.figures, after.figures, stall, side)
      and identical(after.lanes, market.lanes)
  }

  Market.of(try all_carried_round(market.figures, stall, side), lanes: copy market.lanes)
}

// The figures keep their order, so that a whole circle brings back the very same picture.
fn all_carried_round(figures: [Figure], stall: Figure, side: Side) -> List<Figure>? {
  claim if result is some(after) { all_go_round(figures, after, stall, side) }
  claim every crowd: Crowd {
    if all_go_round(figures, crowd.figures, stall, side) {
      result is some(after) and after == crowd.figures
    }
  }

  var carried = List<Figure>()
  for figure in figures { carried.push(try carried_round(figure, stall, side)) }

  carried
}

// How a figure stands once the stall faces this side, or none if that's outside the square.
fn carried_round(figure: Figure, stall: Figure, side: Side) -> Figure? {
  claim every after: Figure { goes_round(figure, after, stall, side) == (result == after) }

  turned = Figure { ..stall, facing: side }
  if figure == stall { return turned }
  if not figure.shops_at(stall) { return figure }

  cell = turned.doorstep().toward(side.clockwise(), steps: place_at_counter(figure, stall))
  if not cell.is_in_square() { return none }
  Figure { ..figure, cell, facing: side.opposite() }
}

// How many cells a shopper stands to the seller's right.
fn place_at_counter(shopper: Figure, stall: Figure) -> Int {
  match stall.facing {
    :near => stall.cell.column - shopper.cell.column
    :left => shopper.cell.row - stall.cell.row
    :far => shopper.cell.column - stall.cell.column
    :right => stall.cell.row - shopper.cell.row
  }
}
