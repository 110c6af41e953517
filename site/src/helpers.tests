// Cells, figures, markets and strokes for any test. Page tests also have hand.tests and eye.tests.
import json
import random
import ./figure { Figure, Kind }
import ./ground { Cell, Side }
import ./market { Market }
import ./stroke { Mark, Stroke }

pub fn cell(column: Int, row: Int) -> Cell { Cell { column, row } }

pub fn cells_at(spots: [(Int, Int)]) -> List<Cell> {
  spots.map(((column, row)) => cell(column, row))
}

pub fn stall(column: Int, row: Int, facing: Side = :near) -> Figure {
  Figure { kind: :stall, cell: cell(column, row), facing }
}

pub fn walker(column: Int, row: Int) -> Figure { Figure { kind: :walker, cell: cell(column, row) } }

pub fn talker(column: Int, row: Int) -> Figure { Figure { kind: :talker, cell: cell(column, row) } }

pub fn shopper(column: Int, row: Int, facing: Side) -> Figure {
  Figure { kind: :shopper, cell: cell(column, row), facing }
}

// The rectangle of cells with these corners, row by row. The first is its near left one.
pub fn block(from: Cell, to: Cell) -> List<Cell> {
  var cells = List<Cell>()
  for row in from.row..=to.row {
    for column in from.column..=to.column { cells.push(cell(column, row)) }
  }

  cells
}

// Every cell on the way, going straight from each of these to the next.
pub fn path_through(corners: [Cell]) -> List<Cell> {
  var path: List<Cell> = [corners[0]]
  for i in 1..corners.size { path.extend(corners[i - 1].line_to(corners[i])) }
  path
}

// A hand may be up to a cell to either side of its line.
pub type Sway = Int where -1 <= it <= 1

pub fn wobbled(line: [Cell], aside: Side, sways: [Sway]) -> List<Cell> {
  List.filled_by(line.size, i => line[i].toward(aside, steps: sways[i]))
}

// The cells of the square that are within one cell of this path, row by row.
pub fn reach_of(path: [Cell]) -> List<Cell> {
  whole_square().filter(it => path.any(step => step.distance_to(it) <= 1))
}

pub fn whole_square() -> List<Cell> {
  block(cell(-30, 0), cell(30, 41)).filter(it => it.is_in_square())
}

pub fn market_of(figures: [Figure], lanes: [Cell] = []) -> Market {
  Market.of(figures, lanes: Set.of(lanes)) else panic("that market breaks a rule")
}

// A busy market, with figures of every kind, look and facing, painted in no order.
pub fn crowd(seed: Int, tries: Int = 150) -> Market {
  var rng = random.new(seed), market = Market()
  for _ in 0..tries {
    spot = cell(rng.below(59) - 29, rng.below(42))
    if not spot.is_in_square() { continue }
    (kind, facing) = (Kind.all[rng.below(4)], Side.all[rng.below(4)])
    _ = market.place(Figure { kind, cell: spot, facing, look: u16.wrap(rng.next()) })
  }

  market
}

// Stalls with their shoppers, and a crowd, in the corner by the main gate.
pub fn packed_corner(edit rng: random.Rng) -> Market {
  corner = block(cell(2, 0), cell(19, 14)).filter(it => it.is_in_square())
  var market = market_of([], lanes: corner.filter(_ => rng.chance(0.03)))
  for tries in 0..60 + rng.below(120) {
    (spot, facing) = (corner[rng.below(corner.size)], Side.all[rng.below(4)])
    figure = Figure {
      kind: if tries < 40 { :stall } else { Kind.all[rng.below(4)] },
      cell: spot,
      facing,
    }

    if market.place(figure) != :placed or figure.kind != :stall { continue }
    beside = figure.doorstep().toward(facing.across()[rng.below(2)])
    if beside.is_in_square() {
      _ = market.place(shopper(beside.column, beside.row, facing.opposite()))
    }
  }

  market
}

// A whole stroke, in which the pointer jumps from each of these cells to the next.
pub fn paint(edit market: Market, mark: Mark, cells: [Cell], seed: Int = 1) -> Stroke {
  var stroke = Stroke(mark, cells[0], seed)
  for next in cells[1..] { stroke.sweep(edit market, next) }
  stroke.finish(edit market)
  stroke
}

// The stalls among these figures, without their looks, so that they compare equal to `stall`'s.
pub fn stalls_among(figures: [Figure]) -> List<Figure> {
  figures.filter(figure => figure.kind == :stall).map(figure => Figure { ..figure, look: 0 })
}

// A market, as the browser keeps it.
pub fn saved_text(figures: List<Figure>, lanes: List<Cell> = []) -> Text {
  cells = lanes.map(it => `{"column":` + "{it.column}" + `,"row":` + "{it.row}" + `}`)
  `{"figures":` + json.encode(figures) + `,"lanes":[` + cells.join(",") + `]}`
}
