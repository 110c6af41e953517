// Chooses which way a new stall faces, so that sellers are turned toward the aisles.
import ../figure { Figure }
import ../ground { Cell, Side }
import ../market { Market, fits_among }

// How many cells a seller looks ahead, from the doorstep on.
const sight = 6

// A side scores a point for each clear cell in sight, and these on top. Each of the first two is
// worth more than all that follow it, and the clear cells too.
const for_facing_lane = 36
const for_facing_stall = 18
const for_passers_by = 6
const for_keeping_side = 3
const for_showing_wares = 2

// The side that a new stall should face, or none if both sides of the row are ruled out. `figures`
// leaves out the row's own stalls, and `kept_side` is the side that the row has kept to so far.
pub fn best_side(
  figures: [Figure],
  lanes: Set<Cell>,
  cell: Cell,
  heading: Side,
  kept_side: Side?,
) -> Side? {
  require cell.is_in_square()
  claim (result is none) == every side: Side { not may_face(figures, cell, side, heading) }
  claim if result is some(side) { is_best_side(figures, lanes, cell, side, heading, kept_side) }
  claim if result is some(side) { not turns_from_a_front(figures, lanes, cell, side, heading) }
  claim if result is some(side) { not turns_from_a_lane(figures, lanes, cell, side, heading) }
  claim if result is some(side) {
    not turns_for_nothing(figures, lanes, cell, side, heading, kept_side)
  }

  sides = heading.across().filter(side => {
    doorstep = cell.toward(side, steps: 2)
    doorstep.is_in_square() and stall_at(figures, doorstep) is none
  })

  sides.max_by(side => score(figures, lanes, cell, side, kept_side))
}

fn score(figures: [Figure], lanes: Set<Cell>, cell: Cell, side: Side, kept_side: Side?) -> Int {
  lane = if looks_onto_lane(lanes, cell, side) { for_facing_lane } else { 0 }
  keeping = if kept_side == side { for_keeping_side } else { 0 }
  showing = if shows_wares(cell, side) { for_showing_wares } else { 0 }
  lane + outlook(figures, cell, side) + keeping + showing
}

// Of the sides that a stall here may face, none scores higher.
pub spec fn is_best_side(
  figures: [Figure],
  lanes: Set<Cell>,
  cell: Cell,
  side: Side,
  heading: Side,
  kept_side: Side?,
) -> Bool {
  opaque

  may_face(figures, cell, side, heading) and every other: Side {
    if may_face(figures, cell, other, heading) {
      score(figures, lanes, cell, other, kept_side) <= score(figures, lanes, cell, side, kept_side)
    }
  }
}

// This side looks onto no lane, though one that the seller may face does.
pub spec fn turns_from_a_lane(
  figures: [Figure],
  lanes: Set<Cell>,
  cell: Cell,
  side: Side,
  heading: Side,
) -> Bool {
  opaque

  not looks_onto_lane(lanes, cell, side) and any other: Side {
    may_face(figures, cell, other, heading) and looks_onto_lane(lanes, cell, other)
  }
}

// This side looks onto no stall's front, though one that the seller may face does, and no lane
// makes up for that.
pub spec fn turns_from_a_front(
  figures: [Figure],
  lanes: Set<Cell>,
  cell: Cell,
  side: Side,
  heading: Side,
) -> Bool {
  opaque

  not sees_a_front(figures, cell, side) and any other: Side {
    may_face(figures, cell, other, heading)
      and sees_a_front(figures, cell, other)
      and (looks_onto_lane(lanes, cell, other) or not looks_onto_lane(lanes, cell, side))
  }
}

// This isn't the side that the row has kept to, though there's only open sand on both.
pub spec fn turns_for_nothing(
  figures: [Figure],
  lanes: Set<Cell>,
  cell: Cell,
  side: Side,
  heading: Side,
  kept_side: Side?,
) -> Bool {
  opaque

  kept_side is some(kept)
    and is_across(kept, heading)
    and side != kept
    and [side, kept].all(it => is_clear(figures, cell, it) and not looks_onto_lane(lanes, cell, it))
}

// No wall, stall or walker is in sight on this side.
spec fn is_clear(figures: [Figure], cell: Cell, side: Side) -> Bool {
  every gap in 0..sight {
    ahead = cell.toward(side, steps: gap + 2)
    ahead.is_in_square() and every other in figures {
      not (other.kind == :stall and other.covers(ahead))
        and not (other.kind == :walker and other.cell.distance_to(ahead) <= 1)
    }
  }
}

// Only a wall or another stall rules out a side that lies across the row. People never do.
spec fn may_face(others: [Figure], cell: Cell, side: Side, heading: Side) -> Bool {
  doorstep = cell.toward(side, steps: 2)
  is_across(side, heading)
    and doorstep.is_in_square()
    and every other in others { not (other.kind == :stall and other.covers(doorstep)) }
}

pub spec fn is_across(side: Side, heading: Side) -> Bool {
  (side is :left | :right) != (heading is :left | :right)
}

// Whether one of the three cells straight ahead of the counter's middle is lane. `cell` is the
// middle of the stall.
pub fn looks_onto_lane(lanes: Set<Cell>, cell: Cell, side: Side) -> Bool {
  lanes.has(cell.toward(side, steps: 2))
    or lanes.has(cell.toward(side, steps: 3))
    or lanes.has(cell.toward(side, steps: 4))
}

// No stall or wall can come before a lane that's so close, which is why none is looked for. Such a
// stall would reach onto the lane, and a straight line that leaves the square never comes back.
pub proof fn nothing_hides_a_lane(
  market: Market,
  stall: Figure,
  side: Side,
  nearer: Int,
  steps: Int,
) {
  require stall.kind == :stall and (market.figures.has(stall) or fits_among(market.figures, stall))
  require 2 <= nearer <= steps <= 4 and market.lanes.has(stall.cell.toward(side, steps: steps))
  claim stall.cell.toward(side, steps: nearer).is_in_square()
  claim every other in market.figures {
    not (other.kind == :stall and other.covers(stall.cell.toward(side, steps: nearer)))
  }

  prove every other in market.figures { other == stall or not other.overlaps(stall) }
}

// Whether the first stall in sight on this side faces back this way.
pub spec fn sees_a_front(figures: [Figure], cell: Cell, side: Side) -> Bool {
  any gap in 0..sight {
    (every nearer in 0..=gap { cell.toward(side, steps: nearer + 2).is_in_square() })
      and (every nearer in 0..gap {
        stall_at(figures, cell.toward(side, steps: nearer + 2)) is none
      })
      and stall_at(figures, cell.toward(side, steps: gap + 2))?.facing == side.opposite()
  }
}

pub fn stall_at(figures: [Figure], cell: Cell) -> Figure? {
  claim (result is none) == not figures.any(other => other.kind == :stall and other.covers(cell))
  claim if result is some(stall) {
    figures.has(stall) and stall.kind == :stall and stall.covers(cell)
  }

  figures.first_where(other => other.kind == :stall and other.covers(cell))
}

fn outlook(figures: [Figure], cell: Cell, side: Side) -> Int {
  claim if sees_a_front(figures, cell, side) {
    for_facing_stall <= result < sight + for_passers_by + for_facing_stall
  } else {
    0 <= result <= sight + for_passers_by
  }

  claim if is_clear(figures, cell, side) { result == sight }

  var traffic = 0
  for clear in 0..sight {
    invariant 0 <= traffic <= for_passers_by
    invariant if is_clear(figures, cell, side) { traffic == 0 }
    invariant every nearer in 0..clear {
      cell.toward(side, steps: nearer + 2).is_in_square()
        and stall_at(figures, cell.toward(side, steps: nearer + 2)) is none
    }

    ahead = cell.toward(side, steps: clear + 2)
    if not ahead.is_in_square() { return clear + traffic }
    if stall_at(figures, ahead) is some(stall) {
      is_aisle = stall.facing == side.opposite()
      return clear + traffic + (if is_aisle { for_facing_stall } else { 0 })
    }

    if figures.any(other => other.kind == :walker and other.cell.distance_to(ahead) <= 1) {
      traffic = for_passers_by
    }
  }

  sight + traffic
}

// Whether the sketcher would see the front of the stall.
fn shows_wares(cell: Cell, side: Side) -> Bool {
  side == :near or side == (if cell.column < 0 { Side.right } else { Side.left })
}
