import json
import random
import ./figure { Figure, Kind }
import ./ground { Cell, Side }
import ./market { Market }

pub fn cell(column: Int, row: Int) -> Cell { Cell { column, row } }

pub fn stall(column: Int, row: Int, facing: Side = :near) -> Figure {
  Figure { kind: :stall, cell: cell(column, row), facing }
}

pub fn walker(column: Int, row: Int) -> Figure { Figure { kind: :walker, cell: cell(column, row) } }

// A busy market, with figures of every kind, look and facing, painted in no order.
pub fn crowd(seed: Int, tries: Int = 150) -> Market {
  var rng = random.new(seed), market = Market()
  for _ in 0..tries {
    spot = cell(rng.below(59) - 29, rng.below(42))
    if not spot.is_in_square() { continue }
    (kind, facing) = (Kind.all[rng.below(4)], Side.all[rng.below(4)])
    _ = market.place(Figure { kind, cell: spot, facing, look: u16.wrap(rng.next()) })
  }

  market
}

// These figures, as the browser keeps them.
pub fn saved_text(figures: List<Figure>) -> Text { `{"figures":` + json.encode(figures) + `}` }
