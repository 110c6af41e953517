// The parts that the plain models of Lane and Turn share. They're written apart from the code that
// those models check, so that one slip can't change both.
import ./figure { Figure }
import ./ground { Cell, Side }
import ./helpers { cell }

pub fn is_own_shopper(person: Figure, stall: Figure) -> Bool {
  counter = stall.cell.toward(stall.facing, steps: 2)
  spots = [counter] + stall.facing.across().map(side => counter.toward(side))
  person.kind == :shopper and spots.has(person.cell) and person.facing == stall.facing.opposite()
}

// Whether a walk over empty cells leads from this one to the main gate.
pub fn is_reached(figures: [Figure], goal: Cell) -> Bool {
  var seen = Set.of(figures.flat_map(it => it.footprint())), todo: List<Cell> = [goal]
  while todo.pop() is some(here) {
    if here == cell(0, 0) { return true }
    if here.is_in_square() and seen.add(here) {
      todo.extend(Side.all.map(side => here.toward(side)))
    }
  }

  false
}
