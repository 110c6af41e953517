// A Market is the figures that have been painted. Its claims are the rules of the square.
import ./figure { Figure }
import ./ground { Cell }

pub type Outcome = placed | no_room

pub type Market { pub readonly figures: List<Figure> }
  claim all_fit(@figures)

// Every footprint is inside the square, and no two share a cell.
pub spec fn all_fit(figures: [Figure]) -> Bool {
  every later in 0..figures.size { fits_among(figures[..later], figures[later]) }
}

pub spec fn fits_among(others: [Figure], figure: Figure) -> Bool {
  every cell: Cell {
    if figure.covers(cell) {
      cell.is_in_square() and not others.any(other => other.covers(cell))
    }
  }
}

pub fn Market.new() -> Market { Market { figures: [] } }

fn has_room(others: [Figure], figure: Figure) -> Bool {
  claim result == fits_among(others, figure)

  figure.footprint().all(cell => cell.is_in_square())
    and not others.any(other => other.overlaps(figure))
}

pub fn Market.place(edit self, figure: Figure) -> Outcome {
  claim (result == :placed) == fits_among(old @figures, figure)
  claim @figures == if result == :placed { old @figures + [figure] } else { old @figures }

  if not has_room(@figures, figure) { return :no_room }
  @figures.push(figure)
  :placed
}
