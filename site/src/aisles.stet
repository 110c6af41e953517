// Chooses which way a new stall faces, so that sellers are turned toward the aisles.
import ./figure { Figure }
import ./ground { Cell, Side }

// How many cells a seller looks ahead, from the doorstep on.
const sight = 6

// A side scores a point for each clear cell in sight, and these on top.
const for_facing_stall = 12
const for_passers_by = 6
const for_matching_neighbor = 3
const for_showing_wares = 2

// The two sides that lie across a row, the better one first. `neighbor` is the way that the row's
// last stall faces.
pub fn facings(figures: [Figure], cell: Cell, heading: Side, neighbor: Side?) -> List<Side> {
  claim every side: Side { result.has(side) == is_across(side, heading) }

  heading.across().sorted_by(side => {
    matching = if neighbor == side { for_matching_neighbor } else { 0 }
    showing = if shows_wares(cell, side) { for_showing_wares } else { 0 }
    -(outlook(figures, cell, side) + matching + showing)
  })
}

pub spec fn is_across(side: Side, heading: Side) -> Bool {
  (side is :left | :right) != (heading is :left | :right)
}

fn outlook(figures: [Figure], cell: Cell, side: Side) -> Int {
  var traffic = 0
  for clear in 0..sight {
    ahead = cell.toward(side, steps: clear + 2)
    if not ahead.is_in_square() { return clear + traffic }
    if figures.first_where(other => other.kind == :stall and other.covers(ahead)) is some(stall) {
      is_aisle = stall.facing == side.opposite()
      return clear + traffic + (if is_aisle { for_facing_stall } else { 0 })
    }

    if figures.any(other => other.kind == :walker and other.cell.distance_to(ahead) <= 1) {
      traffic = for_passers_by
    }
  }

  sight + traffic
}

// Whether the sketcher would see the front of the stall.
fn shows_wares(cell: Cell, side: Side) -> Bool {
  side == :near or side == (if cell.column < 0 { Side.right } else { Side.left })
}
