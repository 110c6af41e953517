// The cells that a stroke has passed over, and the way that it's heading.
import ./ground { Cell, Side }

pub type Trail { pub readonly cells: List<Cell>, clear_heading: Side? = none }
  claim not @cells.is_empty()

pub fn Trail.new(start: Cell) -> Trail { Trail { cells: [start] } }

pub fn Trail.start(self) -> Cell { @cells[0] }

// Takes in each cell on the way, however far the pointer has jumped. If the trail shows a heading
// here, this returns the cell where that sets off, which is where any corner would be.
pub fn Trail.extend(edit self, to: Cell) -> Cell? {
  from = @cells.size - 1
  @cells.extend(@cells[from].line_to(to))
  behind = try @cells.find_last_where(cell => cell.shows_heading_to(to))
  @clear_heading = @cells[behind].heading_to(to)
  @cells[min(behind, from)]
}

pub fn Trail.has_clear_heading(self) -> Bool { @clear_heading is not none }

// A trail that's too short to show a heading goes from its first cell to its last.
pub fn Trail.heading(self) -> Side {
  @clear_heading else @start().heading_to(@cells[@cells.size - 1])
}
