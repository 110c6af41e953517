// A row is the stalls that a stroke has laid since its last corner. They keep to one side of it,
// and take no notice of each other when they choose a side.
import ../figure { Figure }
import ../ground { Cell, Side }

// A side of the row, for someone who walks along it. On a slant, near and left can be the same one.
type Hand = left | right

pub type Row {
  pub readonly start: Cell,
  pub readonly stalls: List<Figure> = [],
  // The side that the last stall faces.
  hand: Hand? = none,
}

pub fn Row.new(start: Cell) -> Row { Row { start } }

// The way that the next stall faces if it keeps to the row's side.
pub fn Row.kept_side(self, heading: Side) -> Side? {
  if try @hand == :right { heading.clockwise() } else { heading.counterclockwise() }
}

pub fn Row.add(edit self, stall: Figure, heading: Side) {
  require heading.across().has(stall.facing)
  claim @kept_side(heading) == stall.facing

  @stalls.push(stall)
  @hand = if stall.facing == heading.clockwise() { :right } else { :left }
}

// Whichever way the heading shifts along a line, the row's side is the same side of that line.
pub proof fn keeps_its_side(row: Row, end: Cell, a: Side, b: Side) {
  require goes_toward(end, a) and goes_toward(end, b)
  claim if row.kept_side(a) is some(first) and row.kept_side(b) is some(second) {
    goes_toward(end, first.clockwise()) == goes_toward(end, second.clockwise())
  }
}

// Whether a line from cell (0, 0) to this one makes any headway to that side.
spec fn goes_toward(end: Cell, side: Side) -> Bool {
  match side {
    :near => end.row < 0
    :far => end.row > 0
    :left => end.column < 0
    :right => end.column > 0
  }
}

// On a slant, one stall can come to stand at the counter of the next.
pub fn Row.crowds(self, stall: Figure) -> Bool {
  @stalls.any(other => other.covers(stall.doorstep()) or stall.covers(other.doorstep()))
}

// Whether the stroke turns back here, or bends by over 60 degrees. No wobble takes a line three
// cells out of true.
pub fn Row.ends_at(self, corner: Cell, to: Cell) -> Bool {
  (across, deep) = (corner.column - @start.column, corner.row - @start.row)
  along = across * (to.column - corner.column) + deep * (to.row - corner.row)
  aside = (across * (to.row - corner.row) - deep * (to.column - corner.column)).abs()
  @start.shows_heading_to(corner)
    and (along < 0 or (aside >= 2 * along and aside >= 3 * @start.distance_to(to)))
}
