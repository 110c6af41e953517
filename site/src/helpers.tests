import json
import random
import ./figure { Figure, Kind }
import ./ground { Cell, Side }
import ./market { Market }

pub fn cell(column: Int, row: Int) -> Cell { Cell { column, row } }

pub fn stall(column: Int, row: Int, facing: Side = :near) -> Figure {
  Figure { kind: :stall, cell: cell(column, row), facing }
}

pub fn walker(column: Int, row: Int) -> Figure { Figure { kind: :walker, cell: cell(column, row) } }

pub fn talker(column: Int, row: Int) -> Figure { Figure { kind: :talker, cell: cell(column, row) } }

pub fn shopper(column: Int, row: Int, facing: Side) -> Figure {
  Figure { kind: :shopper, cell: cell(column, row), facing }
}

// The rectangle of cells with these corners, row by row. The first is its near left one.
pub fn block(from: Cell, to: Cell) -> List<Cell> {
  var cells = List<Cell>()
  for row in from.row..=to.row {
    for column in from.column..=to.column { cells.push(cell(column, row)) }
  }

  cells
}

// The cells of the square that are within one cell of this path, row by row.
pub fn reach_of(path: [Cell]) -> List<Cell> {
  whole_square().filter(it => path.any(step => step.distance_to(it) <= 1))
}

pub fn whole_square() -> List<Cell> {
  block(cell(-30, 0), cell(30, 41)).filter(it => it.is_in_square())
}

pub fn market_of(figures: [Figure], lanes: [Cell] = []) -> Market {
  Market.of(figures, lanes: Set.of(lanes)) else panic("that market breaks a rule")
}

// A busy market, with figures of every kind, look and facing, painted in no order.
pub fn crowd(seed: Int, tries: Int = 150) -> Market {
  var rng = random.new(seed), market = Market()
  for _ in 0..tries {
    spot = cell(rng.below(59) - 29, rng.below(42))
    if not spot.is_in_square() { continue }
    (kind, facing) = (Kind.all[rng.below(4)], Side.all[rng.below(4)])
    _ = market.place(Figure { kind, cell: spot, facing, look: u16.wrap(rng.next()) })
  }

  market
}

// A market, as the browser keeps it.
pub fn saved_text(figures: List<Figure>, lanes: List<Cell> = []) -> Text {
  cells = lanes.map(it => `{"column":` + "{it.column}" + `,"row":` + "{it.row}" + `}`)
  `{"figures":` + json.encode(figures) + `,"lanes":[` + cells.join(",") + `]}`
}
