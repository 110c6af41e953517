// The Turn brush swivels one stall where it stands, and its shoppers go round with it.
import ./figure { Figure }
import ./ground { Side }
import ./market { Market }

// Turns the stall to the next side that it can face. Returns it as it now stands, or none if every
// other side is passed over.
pub fn turn_clockwise(edit market: Market, stall: Figure) -> Figure? {
  require stall.kind == :stall and market.figures.has(stall)

  next = stall.facing.clockwise()
  for side in [next, stall.facing.opposite(), next.opposite()] {
    // The market's own rules refuse a wall or a stall at the counter, and anyone in the way.
    figures = all_carried_round(market.figures, stall, side) else continue
    market = Market.of(figures, lanes: copy market.lanes) else continue
    return Figure { ..stall, facing: side }
  }

  none
}

// The figures keep their order, so that a whole circle brings back the very same picture.
fn all_carried_round(figures: [Figure], stall: Figure, side: Side) -> List<Figure>? {
  var carried = List<Figure>()
  for figure in figures { carried.push(try carried_round(figure, stall, side)) }

  carried
}

// How a figure stands once the stall faces this side, or none if that's outside the square.
fn carried_round(figure: Figure, stall: Figure, side: Side) -> Figure? {
  turned = Figure { ..stall, facing: side }
  if figure == stall { return turned }
  if not figure.shops_at(stall) { return figure }

  cell = turned.doorstep().toward(side.clockwise(), steps: place_at_counter(figure, stall))
  if not cell.is_in_square() { return none }
  Figure { ..figure, cell, facing: side.opposite() }
}

// How many cells a shopper stands to the seller's right.
fn place_at_counter(shopper: Figure, stall: Figure) -> Int {
  match stall.facing {
    :near => stall.cell.column - shopper.cell.column
    :left => shopper.cell.row - stall.cell.row
    :far => shopper.cell.column - stall.cell.column
    :right => stall.cell.row - shopper.cell.row
  }
}
