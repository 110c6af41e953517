// One-point perspective, between the ground and the picture. Lengths on the ground are in cells,
// and whole numbers fall on the middles of cells.
import ./ground { Cell }
import ./shapes { Point }

pub const width = 1600.0
pub const height = 1000.0

const horizon = 122.0
const eye_height = 17.3
const distance_to_first_row = 31.0
const first_row_scale = 47.0

// How wide a cell looks in this row.
pub fn scale_at(row: F64) -> F64 {
  first_row_scale * distance_to_first_row / (distance_to_first_row + row)
}

pub fn project(column: F64, row: F64, up: F64 = 0.0) -> Point {
  scale = scale_at(row)
  Point { x: width / 2.0 + column * scale, y: horizon + (eye_height - up) * scale }
}

pub fn middle_of(cell: Cell) -> Point { project(F64(cell.column), F64(cell.row)) }

// The cell under a point, which may be outside the square. The sky counts as distant ground.
pub fn cell_under(point: Point) -> Cell {
  scale = max((point.y - horizon) / eye_height, 5.0)
  row = first_row_scale * distance_to_first_row / scale - distance_to_first_row
  column = (point.x - width / 2.0) / scale
  Cell {
    column: column.round().to_int_clamped(-999, 999),
    row: row.round().to_int_clamped(-999, 999),
  }
}

// The outline of a square that lies on the ground, and reaches `half` to each side of a cell's
// middle.
pub fn patch(cell: Cell, half: F64) -> Text {
  (column, row) = (F64(cell.column), F64(cell.row))
  shapes.polygon([
    project(column - half, row - half),
    project(column + half, row - half),
    project(column + half, row + half),
    project(column - half, row + half),
  ])
}

// The transform that stands a drawing on the ground. Drawings have their feet at the origin, and
// 40 units to a cell.
pub fn stand(column: F64, row: F64, up: F64 = 0.0) -> Text {
  "translate({project(column, row, up: up).pair()}) scale({(scale_at(row) / 40.0).to_fixed(3)})"
}
