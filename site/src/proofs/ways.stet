part of ways

// Whether every open neighbor of `cell` has been found.
spec fn is_explored(figures: [Figure], found: [Cell], cell: Cell) -> Bool {
  every next: Cell {
    if are_adjacent(cell, next) and is_open(figures, next) { found.has(next) }
  }
}

proof fn show_walk(figures: [Figure], walk: Walk, from: Cell, to: Cell) {
  require is_walk(figures, walk, from, to)
  claim can_walk(figures, from, to)
}

proof fn stand_still(figures: [Figure], cell: Cell) {
  require is_open(figures, cell)
  claim can_walk(figures, cell, cell)

  show_walk(figures, Walk { cells: [cell] }, cell, cell)
}

proof fn take_step(figures: [Figure], from: Cell, here: Cell, next: Cell) {
  require can_walk(figures, from, here) and are_adjacent(here, next) and is_open(figures, next)
  claim can_walk(figures, from, next)

  prove every walk: Walk {
    if is_walk(figures, walk, from, here) { can_walk(figures, from, next) }
  } by {
    show_walk(figures, Walk { cells: walk.cells + [next] }, from, next)
  }
}

// A walk that starts among cells which have all been explored can't get out of them.
proof fn no_walk_leaves(figures: [Figure], found: [Cell], from: Cell) {
  require found.has(from) and every cell in found { is_explored(figures, found, cell) }
  claim every to: Cell {
    if can_walk(figures, from, to) { found.has(to) }
  }

  prove every to: Cell {
    every walk: Walk {
      if is_walk(figures, walk, from, to) { found.has(to) }
    }
  } by {
    stays_inside(figures, found, walk, from, to, walk.cells.size - 1)
  }
}

proof fn stays_inside(
  figures: [Figure],
  found: [Cell],
  walk: Walk,
  from: Cell,
  to: Cell,
  step: Int,
) {
  require found.has(from) and every cell in found { is_explored(figures, found, cell) }
  require is_walk(figures, walk, from, to) and 0 <= step < walk.cells.size
  claim found.has(walk.cells[step])

  if step > 0 { stays_inside(figures, found, walk, from, to, step - 1) }
}

// Two walks that start at one place can be joined, by going back along the first.
pub proof fn walk_by_way_of(figures: [Figure], from: Cell, middle: Cell, to: Cell) {
  require can_walk(figures, middle, from) and can_walk(figures, middle, to)
  claim can_walk(figures, from, to)

  prove every back: Walk {
    every onward: Walk {
      if is_walk(figures, back, middle, from) and is_walk(figures, onward, middle, to) {
        can_walk(figures, from, to)
      }
    }
  } by {
    show_walk(figures, Walk { cells: back.cells.reversed() + onward.cells[1..] }, from, to)
  }
}

// Taking figures away never closes a way.
pub proof fn walks_stay_open(figures: [Figure], fewer: [Figure]) {
  require every figure in fewer { figures.has(figure) }
  claim every to: Cell {
    if can_walk(figures, main_gate, to) { can_walk(fewer, main_gate, to) }
  }
}

// Nor does turning them where they stand.
pub proof fn walks_go_by_cells(before: [Figure], after: [Figure]) {
  require every cell: Cell {
    if is_open(before, cell) { is_open(after, cell) }
  }

  claim every to: Cell {
    if can_walk(before, main_gate, to) { can_walk(after, main_gate, to) }
  }
}
