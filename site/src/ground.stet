// The ground of the square is a grid of cells, each about as wide as a person. Row 0 is nearest to
// the sketcher, and column 0 runs up the middle to the mosque.

pub const rows = 42

pub data Cell { column: Int, row: Int }

// Sides are named as the sketcher sees them.
pub type Side = near | far | left | right

pub table Side.opposite(self) -> Side {
  :near  => :far
  :far   => :near
  :left  => :right
  :right => :left
}

// A quarter turn, as the plan shows it.
pub table Side.clockwise(self) -> Side {
  :near  => :left
  :left  => :far
  :far   => :right
  :right => :near
}

pub fn Side.counterclockwise(self) -> Side { @clockwise().opposite() }

// The two sides at right angles to this one.
pub fn Side.across(self) -> List<Side> {
  if self is :left | :right { [:near, :far] } else { [:left, :right] }
}

// How many columns lie on each side of column 0. The square widens toward the mosque.
pub fn half_width(row: Int) -> Int { 16 + row / 3 }

pub fn Cell.is_in_square(self) -> Bool {
  0 <= @row < rows and -half_width(@row) <= @column <= half_width(@row)
}

pub fn Cell.toward(self, side: Side, steps: Int = 1) -> Cell {
  match side {
    :near => Cell { ..self, row: @row - steps }
    :far => Cell { ..self, row: @row + steps }
    :left => Cell { ..self, column: @column - steps }
    :right => Cell { ..self, column: @column + steps }
  }
}

// A diagonal step counts as one.
pub fn Cell.distance_to(self, other: Cell) -> Int {
  max((@column - other.column).abs(), (@row - other.row).abs())
}

// This cell and the eight around it, as far as they're in the square.
pub fn Cell.surroundings(self) -> Set<Cell> {
  claim every cell: Cell { result.has(cell) == is_in_reach(cell, self) }

  block =
    [@toward(:near), self, @toward(:far)].flat_map(it => [it.toward(:left), it, it.toward(:right)])
  Set.of(block.filter(cell => cell.is_in_square()))
}

pub spec fn is_in_reach(cell: Cell, brush: Cell) -> Bool {
  cell.is_in_square() and -1 <= cell.column - brush.column <= 1 and -1 <= cell.row - brush.row <= 1
}

// The side that `other` mostly lies on.
pub fn Cell.heading_to(self, other: Cell) -> Side {
  (across, deep) = (other.column - @column, other.row - @row)
  if across.abs() >= deep.abs() {
    return if across < 0 { :left } else { :right }
  }

  if deep < 0 { :near } else { :far }
}

// Any shorter move may be the wobble of a hand. It takes three cells if it's straight, and more on
// a slant. Rows look thin, so a hand strays over more of them than of columns.
pub fn Cell.shows_heading_to(self, other: Cell) -> Bool {
  (across, deep) = ((other.column - @column).abs(), (other.row - @row).abs())
  if across >= deep { across >= 3 + deep / 2 } else { deep >= min(3 + 2 * across, 9) }
}

// The cells along a straight line, without the one that it starts from.
pub fn Cell.line_to(self, end: Cell) -> List<Cell> {
  steps = @distance_to(end)
  List.filled_by(steps, i => Cell {
    column: @column + share(end.column - @column, i + 1, steps),
    row: @row + share(end.row - @row, i + 1, steps),
  })
}

// `length * part / whole`, to the nearest whole number.
fn share(length: Int, part: Int, whole: Int) -> Int {
  (2 * length * part + whole).floor_div(2 * whole)
}

pub const main_gate = Cell { column: 0, row: 0 }
pub const mosque_steps = Cell { column: 0, row: 41 }
pub const left_gate = Cell { column: -22, row: 19 }
pub const right_gate = Cell { column: 22, row: 19 }
pub const entrances: List<Cell> = [main_gate, mosque_steps, left_gate, right_gate]
