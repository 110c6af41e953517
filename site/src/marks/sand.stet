// The Sand brush turns lane back to sand.
import ../ground { Cell, is_in_reach }
import ../market { Market }

pub type Sand { pub readonly has_rubbed_out: Bool = false }

pub fn Sand.new() -> Sand { Sand {} }

pub fn Sand.paint(edit self, edit market: Market, cells: [Cell]) {
  claim market.figures == old market.figures
  claim every cell in market.lanes { (old market.lanes).has(cell) }

  for brush in cells { @rub_out_lane(edit market, brush) }
}

fn Sand.rub_out_lane(edit self, edit market: Market, middle: Cell) {
  claim every cell: Cell {
    market.lanes.has(cell) == ((old market.lanes).has(cell) and not is_in_reach(cell, middle))
  }

  cells = middle.surroundings()
  if cells.any(cell => market.lanes.has(cell)) { @has_rubbed_out = true }
  market.rub_out_lane(cells)
}
