// The order in which figures are drawn. A stall is three rows deep, so it's drawn in three slices.
// Someone beside it then covers its far end, and is covered by its near end.
import ./figure { Figure }

// The part of a figure that stands in one row.
pub data Layer { figure: Figure, row: Int }

fn slices(figure: Figure) -> List<Layer> {
  row = figure.cell.row
  if figure.kind != :stall { return [Layer { figure, row }] }
  [Layer { figure, row: row + 1 }, Layer { figure, row }, Layer { figure, row: row - 1 }]
}

pub fn back_to_front(figures: [Figure]) -> List<Layer> {
  // Whatever is nearer is drawn later.
  claim every later in 0..result.size {
    every earlier in 0..later { result[earlier].row >= result[later].row }
  }

  // Each figure is drawn in each row that it stands in, and nothing else is drawn.
  claim every layer: Layer {
    result.has(layer) == (figures.has(layer.figure) and stands_in(layer.figure, layer.row))
  }

  figures.flat_map(slices).sorted_by(layer => (-layer.row, layer.figure.cell.column))
}

spec fn stands_in(figure: Figure, row: Int) -> Bool {
  figure.cell.row - figure.spread() <= row <= figure.cell.row + figure.spread()
}
