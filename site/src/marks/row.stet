// A row is the stalls that a stroke has laid since its last corner. They keep to one side of it,
// and take no notice of each other when they choose a side.
import ../figure { Figure }
import ../ground { Cell, Side }
import ./aisles

// A side of the row, for someone who walks along it. On a slant, near and left can be the same one.
type Hand = left | right

pub type Row {
  pub readonly start: Cell,
  pub readonly stalls: List<Figure> = [],
  // The side that the last stall faces.
  hand: Hand? = none,
}

pub fn Row.new(start: Cell) -> Row { Row { start } }

// The way that the next stall faces if it keeps to the row's side.
pub fn Row.kept_side(self, heading: Side) -> Side? {
  if try @hand == :right { heading.clockwise() } else { heading.counterclockwise() }
}

pub fn Row.add(edit self, stall: Figure, heading: Side) {
  require heading.across().has(stall.facing)
  claim @kept_side(heading) == stall.facing

  @stalls.push(stall)
  @hand = if stall.facing == heading.clockwise() { :right } else { :left }
}

// Whichever way the heading shifts along a line, the row's side is the same side of that line.
pub proof fn keeps_its_side(row: Row, end: Cell, a: Side, b: Side) {
  require goes_toward(end, a) and goes_toward(end, b)
  claim if row.kept_side(a) is some(first) and row.kept_side(b) is some(second) {
    goes_toward(end, first.clockwise()) == goes_toward(end, second.clockwise())
  }
}

// Whether a line from cell (0, 0) to this one makes any headway to that side.
spec fn goes_toward(end: Cell, side: Side) -> Bool {
  match side {
    :near => end.row < 0
    :far => end.row > 0
    :left => end.column < 0
    :right => end.column > 0
  }
}

// Why a row can't take a stall, whatever the market would say of it.
pub type Snag = no_side_to_face | crowds_the_row

pub data Proposal { stall: Figure, snag: Snag? = none }

// The row's next stall, with the brush on this cell, or none if that's outside the square. `others`
// leaves out the row's own stalls. `previous` is the stroke's latest, which may be in an earlier
// row.
pub fn Row.propose(
  self,
  others: [Figure],
  lanes: Set<Cell>,
  brush: Cell,
  heading: Side,
  previous: Figure?,
) -> Proposal? {
  cell = if previous is some(stall) { lined_up(brush, stall.cell, heading) } else { brush }
  if not cell.is_in_square() { return none }

  kept_side = @kept_side(heading) else previous?.facing
  facing = aisles.best_side(others, lanes, cell, heading, kept_side) else {
    // Even this one stands across the stroke, since skips are spaced by that.
    stall = Figure { kind: :stall, cell, facing: heading.across()[0] }
    return Proposal { stall, snag: :no_side_to_face }
  }

  stall = Figure { kind: :stall, cell, facing }
  Proposal { stall, snag: if @crowds(stall) { :crowds_the_row } else { none } }
}

// Pulls a stall into line with the previous one, if it's only a cell out.
fn lined_up(cell: Cell, previous: Cell, heading: Side) -> Cell {
  in_line = match heading {
    :left | :right => Cell { ..cell, row: previous.row }
    :near | :far => Cell { ..cell, column: previous.column }
  }

  if in_line.distance_to(cell) <= 1 { in_line } else { cell }
}

// On a slant, one stall can come to stand at the counter of the next.
fn Row.crowds(self, stall: Figure) -> Bool {
  @stalls.any(other => other.covers(stall.doorstep()) or stall.covers(other.doorstep()))
}

// Whether the stroke turns back here, or bends by over 60 degrees. No wobble takes a line three
// cells out of true.
pub fn Row.ends_at(self, corner: Cell, to: Cell) -> Bool {
  (across, deep) = (corner.column - @start.column, corner.row - @start.row)
  along = across * (to.column - corner.column) + deep * (to.row - corner.row)
  aside = (across * (to.row - corner.row) - deep * (to.column - corner.column)).abs()
  @start.shows_heading_to(corner)
    and (along < 0 or (aside >= 2 * along and aside >= 3 * @start.distance_to(to)))
}
