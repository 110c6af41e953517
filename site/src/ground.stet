// The ground of the square is a grid of cells, each about as wide as a person. Row 0 is nearest to
// the sketcher, and column 0 runs up the middle to the mosque.

pub const rows = 42

pub data Cell { column: Int, row: Int }

// Sides are named as the sketcher sees them.
pub type Side = near | far | left | right

pub table Side.opposite(self) -> Side {
  :near  => :far
  :far   => :near
  :left  => :right
  :right => :left
}

// The two sides at right angles to this one.
pub fn Side.across(self) -> List<Side> {
  if self is :left | :right { [:near, :far] } else { [:left, :right] }
}

// How many columns lie on each side of column 0. The square widens toward the mosque.
pub fn half_width(row: Int) -> Int { 16 + row / 3 }

pub fn Cell.is_in_square(self) -> Bool {
  0 <= @row < rows and -half_width(@row) <= @column <= half_width(@row)
}

pub fn Cell.toward(self, side: Side, steps: Int = 1) -> Cell {
  match side {
    :near => Cell { ..self, row: @row - steps }
    :far => Cell { ..self, row: @row + steps }
    :left => Cell { ..self, column: @column - steps }
    :right => Cell { ..self, column: @column + steps }
  }
}

// A diagonal step counts as one.
pub fn Cell.distance_to(self, other: Cell) -> Int {
  max((@column - other.column).abs(), (@row - other.row).abs())
}

pub const main_gate = Cell { column: 0, row: 0 }
pub const mosque_steps = Cell { column: 0, row: 41 }
pub const left_gate = Cell { column: -22, row: 19 }
pub const right_gate = Cell { column: 22, row: 19 }
pub const entrances: List<Cell> = [main_gate, mosque_steps, left_gate, right_gate]

test "each entrance is on the edge of the square" {
  for entrance in entrances {
    expect entrance.is_in_square()
    expect Side.all.count(side => not entrance.toward(side).is_in_square()) == 1
  }
}

test "a step to the opposite side leads back" {
  side = each(Side.near, Side.far, Side.left, Side.right)
  expect left_gate.toward(side, steps: 3).toward(side.opposite(), steps: 3) == left_gate
}
