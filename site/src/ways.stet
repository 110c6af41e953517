// Finding the way on foot. People block a way just as stalls do, and nobody squeezes diagonally
// between two corners.
import ./figure { Figure }
import ./ground { Cell, entrances, main_gate }

part proofs/ways

pub spec fn is_open(figures: [Figure], cell: Cell) -> Bool {
  cell.is_in_square() and not figures.any(figure => figure.covers(cell))
}

pub spec fn are_adjacent(a: Cell, b: Cell) -> Bool {
  (a.row == b.row and (a.column == b.column + 1 or b.column == a.column + 1))
    or (a.column == b.column and (a.row == b.row + 1 or b.row == a.row + 1))
}

// A spec type's list may be of any length.
pub spec data Walk { cells: [Cell] }

pub spec fn is_walk(figures: [Figure], walk: Walk, from: Cell, to: Cell) -> Bool {
  cells = walk.cells
  cells.size > 0
    and cells[0] == from
    and cells[cells.size - 1] == to
    and (every cell in cells { is_open(figures, cell) })
    and (every i in 1..cells.size { are_adjacent(cells[i - 1], cells[i]) })
}

pub spec fn can_walk(figures: [Figure], from: Cell, to: Cell) -> Bool {
  any walk: Walk { is_walk(figures, walk, from, to) }
}

fn taken_cells(figures: [Figure]) -> Set<Cell> {
  claim every cell: Cell {
    result.has(cell) == figures.any(figure => figure.covers(cell))
  }

  Set.of(figures.flat_map(figure => figure.footprint()))
}

fn neighbors(cell: Cell) -> List<Cell> {
  require cell.is_in_square()
  claim every other: Cell { result.has(other) == are_adjacent(cell, other) }

  [cell.toward(:far), cell.toward(:left), cell.toward(:right), cell.toward(:near)]
}

// Each cell but the main gate is mapped to a neighbor, which is in the map too.
pub spec fn leads_back(came_from: Map<Cell, Cell>) -> Bool {
  every cell, previous in came_from {
    cell == main_gate or (are_adjacent(cell, previous) and came_from.has(previous))
  }
}

// Finds every cell that can be walked to from the main gate, and maps it to the cell before it on
// a shortest walk.
pub fn explore(figures: [Figure]) -> Map<Cell, Cell> {
  claim every cell: Cell { result.has(cell) == can_walk(figures, main_gate, cell) }
  claim leads_back(result)

  taken = taken_cells(figures)
  var came_from = Map<Cell, Cell>()
  if taken.has(main_gate) { return came_from }

  came_from[main_gate] = main_gate
  var queue: List<Cell> = [main_gate], done = 0
  proof stand_still(figures, main_gate)
  while done < queue.size {
    invariant 0 <= done <= queue.size and came_from.has(main_gate)
    invariant every cell: Cell { came_from.has(cell) == queue.has(cell) }
    invariant every cell in queue { can_walk(figures, main_gate, cell) }
    invariant every i in 0..done { is_explored(figures, queue, queue[i]) }
    invariant leads_back(came_from)

    here = queue[done]
    around = neighbors(here)
    for tried, next in around {
      invariant done < queue.size and queue[done] == here and came_from.has(main_gate)
      invariant every cell: Cell { came_from.has(cell) == queue.has(cell) }
      invariant every cell in queue { can_walk(figures, main_gate, cell) }
      invariant every i in 0..done { is_explored(figures, queue, queue[i]) }
      invariant leads_back(came_from)
      invariant every cell in around[..tried] {
        if is_open(figures, cell) { queue.has(cell) }
      }

      if came_from.has(next) or not next.is_in_square() or taken.has(next) { continue }
      proof take_step(figures, main_gate, here, next)
      came_from[next] = here
      queue.push(next)
    }

    done += 1
  }

  proof no_walk_leaves(figures, queue, main_gate)
  came_from
}

// A shortest walk back to the main gate from each entrance, and from each stall's doorstep.
pub fn routes(figures: [Figure]) -> List<List<Cell>> {
  // No route passes through anyone.
  claim if is_open(figures, main_gate) {
    every route in result {
      route.size > 0 and is_walk(figures, Walk { cells: route }, route[0], main_gate)
    }
  }

  // None is missing.
  claim every end in destinations(figures) {
    if can_walk(figures, main_gate, end) {
      any route in result { route.first() == end }
    }
  }

  came_from = explore(figures)
  destinations(figures).filter_map(end => retrace(came_from, end))
}

fn destinations(figures: [Figure]) -> List<Cell> {
  claim every entrance in entrances { result.has(entrance) }
  claim every figure in figures {
    if figure.kind == :stall { result.has(figure.doorstep()) }
  }

  entrances + figures.filter(figure => figure.kind == :stall).map(stall => stall.doorstep())
}

fn retrace(came_from: Map<Cell, Cell>, end: Cell) -> List<Cell>? {
  proved require leads_back(came_from)
  claim if came_from.has(end) { result is not none }
  claim if result is some(cells) {
    cells.first() == end
      and cells.last() == main_gate
      and (every cell in cells { cell == main_gate or came_from.has(cell) })
      and (every i in 1..cells.size { are_adjacent(cells[i - 1], cells[i]) })
  }

  var route: List<Cell> = [end], here = end
  while here != main_gate {
    invariant route.first() == end and route.last() == here
    invariant if came_from.has(end) { came_from.has(here) }
    invariant every cell in route { cell == here or came_from.has(cell) }

    here = try came_from.get(here)
    route.push(here)
  }

  route
}
