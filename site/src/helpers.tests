import ./figure { Figure }
import ./ground { Cell, Side }

pub fn cell(column: Int, row: Int) -> Cell { Cell { column, row } }

pub fn stall(column: Int, row: Int, facing: Side = :near) -> Figure {
  Figure { kind: :stall, cell: cell(column, row), facing }
}

pub fn walker(column: Int, row: Int) -> Figure { Figure { kind: :walker, cell: cell(column, row) } }
