// The order in which figures are drawn. A stall is three rows deep, so it's drawn in three slices.
// Someone beside it then covers its far end, and is covered by its near end.
import ./figure { Figure }
import ./market { Market, all_fit }

// The part of a figure that stands in one row.
pub data Layer { figure: Figure, row: Int }

fn slices(figure: Figure) -> List<Layer> {
  row = figure.cell.row
  if figure.kind != :stall { return [Layer { figure, row }] }
  [Layer { figure, row: row + 1 }, Layer { figure, row }, Layer { figure, row: row - 1 }]
}

pub fn back_to_front(figures: [Figure]) -> List<Layer> {
  // Whatever is nearer is drawn later.
  claim every later in 0..result.size {
    every earlier in 0..later { result[earlier].row >= result[later].row }
  }

  // Each figure is drawn in each row that it stands in, and nothing else is drawn.
  claim every layer: Layer {
    result.has(layer) == (figures.has(layer.figure) and stands_in(layer.figure, layer.row))
  }

  // A market's rows are drawn from left to right, and no two layers have the same place.
  claim if all_fit(figures) { result.strictly_sorted(is_drawn_before) }

  layers = figures.flat_map(slices).sorted_by(layer => (-layer.row, layer.figure.cell.column))
  proof places_differ(figures)
  proof permutation_distinct(layers, figures.flat_map(slices), place_of)
  layers
}

// The same figures are drawn in the same order, whichever were painted first.
pub proof fn painting_order_makes_no_difference(a: Market, b: Market) {
  require every figure: Figure { a.figures.has(figure) == b.figures.has(figure) }
  claim back_to_front(a.figures) == back_to_front(b.figures)

  same_members_sorted(back_to_front(a.figures), back_to_front(b.figures), is_drawn_before)
}

spec fn is_drawn_before(a: Layer, b: Layer) -> Bool {
  a.row > b.row or (a.row == b.row and a.figure.cell.column < b.figure.cell.column)
}

spec fn place_of(layer: Layer) -> (Int, Int) { (layer.figure.cell.column, layer.row) }

// A layer's place is in its figure's footprint, so the sort meets no ties.
proof fn places_differ(figures: [Figure]) {
  claim if all_fit(figures) { figures.flat_map(slices).all_distinct(place_of) }

  if figures.is_empty() or not all_fit(figures) { return }
  (others, last) = (figures[..figures.size - 1], figures[figures.size - 1])
  places_differ(others)
  prove every other in others { not other.overlaps(last) }
  prove every a in others.flat_map(slices) {
    every b in slices(last) { place_of(a) != place_of(b) }
  }

  prove figures.flat_map(slices) == others.flat_map(slices) + slices(last)
}

spec fn stands_in(figure: Figure, row: Int) -> Bool {
  figure.cell.row - figure.spread() <= row <= figure.cell.row + figure.spread()
}
